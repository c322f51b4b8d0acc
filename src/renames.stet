// A name can be changed, but a page, a notice and a repair keep the names that they were written
// with. So each of those saves `State.renames` as it then stood, and replaced names are kept.
// Times wouldn't do for this, since two changes can share one, and a clock can be set back.
import server/backend { Tx }
import ./account
import ./names { name_key }
import ./state { State, UserName }

pub fn set_name(edit db: State, tx: Tx, user_id: Str, name: UserName) {
  // Someone who's only invited is on no record yet.
  is_invited = tx.members.get(user_id)?.invited == true
  if db.names.get(user_id) is some(present) and present != name and not is_invited {
    db.former_names.insert((user_id, db.renames), present)
    db.renames += 1
  }

  db.names.put(user_id, name)
}

// What a record calls someone, if it was written after that many renames. This adds their address
// if the name could be taken for someone else's.
pub fn name_at(db: State, user_id: Str, renames: Int) -> Text {
  name = bare_name_at(db, user_id, renames)
  if could_be_another(db, user_id, name_key(name), renames) {
    account.with_address(db, user_id, name)
  } else {
    name
  }
}

fn bare_name_at(db: State, user_id: Str, renames: Int) -> Text {
  replaced_since = db.former_names.all().under(user_id).from((user_id, renames))
  replaced_since.limit(1).values().first() else account.bare_name(db, user_id)
}

// Another account has the name today, or had it then. If nobody has it today, it's enough that
// another ever did, or two people could read the same on different pages.
fn could_be_another(db: State, user_id: Str, key: Text, renames: Int) -> Bool {
  bearers = db.names.all_with_key(it => it.compared, key).limit(2).keys()
  bearers.any(other => other != user_id) or former_bearers(db, key).any(other => {
    other != user_id and (bearers.is_empty() or name_key(bare_name_at(db, other, renames)) == key)
  })
}

// This visits each person once, however often they've taken the name and given it up.
fn former_bearers(db: State, key: Text) -> List<Text> {
  var found = List<Text>()
  loop {
    rest = db.former_names.all_by(it => it.bearer).under(key).after((key, found.last() else ""))
    [(user_id, _)] = rest.limit(1).keys() else return found
    found.push(user_id)
  }
}
