// A name can be changed, but a page, a notice and a repair keep the names that they were written
// with. So each of those saves `State.renames` as it then stood, and replaced names are kept.
// Times wouldn't do for this, since two changes can share one, and a clock can be set back.
import server/backend { Tx }
import ./account
import ./names { can_be_seen, name_key, without_direction_marks }
import ./state { State, UserName }

pub spec fn are_all_counted(db: State) -> Bool {
  every key: (Text, Int) {
    if db.former_names.row(key) is not none { key.1 < db.renames }
  }
}

pub proof fn new_book_has_all_counted() { claim are_all_counted(State {}) }

// Only this person's name differs, so postings, duty, sealed lists and the book are as they were.
pub spec fn only_renames(before: State, after: State, user_id: Str, name: Text) -> Bool {
  State { names, renames, former_names, .. } = after
  identical(after, State { ..before, names, renames, former_names })
    and names.row(user_id) == name
    and names.differs_only_at(before.names, user_id)
}

// They had this name after that many renames, if it's the first that they've given up since, or
// they've given up none and have it today.
spec fn was_called(db: State, user_id: Str, renames: Int, name: Text) -> Bool {
  if every later: Int {
    later < renames or db.former_names.row((user_id, later)) is none
  } {
    return name == (db.names.row(user_id) else "")
  }

  any first: Int {
    first >= renames
      and db.former_names.row((user_id, first)) == name
      and every earlier in renames..first { db.former_names.row((user_id, earlier)) is none }
  }
}

pub fn set_name(edit db: State, tx: Tx, user_id: Str, name: UserName) {
  claim only_renames(old db, db, user_id, name)

  // Nobody sheds the blame for a fault, or takes another's, by a change of name.
  claim if are_all_counted(old db)
      and old db.names.row(user_id) is not none
      and tx.members.get(user_id)?.invited != true {
    every id: Text, written: Int, then: Text {
      if written <= old db.renames {
        was_called(db, id, written, then) == was_called(old db, id, written, then)
      }
    }
  }

  // Someone who's only invited is on no record yet.
  is_invited = tx.members.get(user_id)?.invited == true
  if db.names.get(user_id) is some(present) and present != name and not is_invited {
    db.former_names.insert((user_id, db.renames), present)
    db.renames += 1
  }

  db.names.put(user_id, name)
}

// What a record calls someone, if it was written after that many renames. This adds their address
// if they've given up that name, or it can't stand alone, or it could be taken for someone else's.
pub fn name_at(db: State, user_id: Str, renames: Int) -> Text {
  // It's what they're called today, or it has their own address.
  claim any written: Text {
    then = without_direction_marks(written)
    is_todays = name_key(then) == name_key(without_direction_marks(db.names.row(user_id) else ""))
    was_called(db, user_id, renames, written)
      and ((result == then and is_todays and not then.has('@') and can_be_seen(then))
        or account.has_own_address(db, user_id, then, result))
  }

  name = without_direction_marks(saved_name_at(db, user_id, renames))
  key = name_key(name)
  is_given_up = key != name_key(account.bare_name(db, user_id))
  if is_given_up
      or not account.can_stand_alone(name)
      or could_be_another(db, user_id, key, renames) {
    account.with_address(db, user_id, name)
  } else {
    name
  }
}

fn saved_name_at(db: State, user_id: Str, renames: Int) -> Text {
  claim was_called(db, user_id, renames, result)

  replaced_since = db.former_names.all().under(user_id).from((user_id, renames))
  [(key, name), ..] = replaced_since.limit(1).to_list() else return db.names.get(user_id) else ""
  prove key.0 == user_id and key.1 >= renames and db.former_names.row((user_id, key.1)) == name
  prove every earlier in renames..key.1 { db.former_names.row((user_id, earlier)) is none }
  name
}

// Another account has the name today, or had it then.
fn could_be_another(db: State, user_id: Str, key: Text, renames: Int) -> Bool {
  bearers = db.names.all_with_key(it => it.compared, key).limit(2).keys()
  bearers.any(other => other != user_id) or former_bearers(db, key).any(other => {
    other != user_id and name_key(saved_name_at(db, other, renames)) == key
  })
}

// This visits each person once, however often they've taken the name and given it up.
fn former_bearers(db: State, key: Text) -> List<Text> {
  var found = List<Text>()
  loop {
    rest = db.former_names.all_by(it => it.bearer).under(key).after((key, found.last() else ""))
    [(user_id, _)] = rest.limit(1).keys() else return found
    found.push(user_id)
  }
}
