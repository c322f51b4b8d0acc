// A person's name: which can be chosen, how it's changed, and what the screens call them.
//
// A name can be changed, but a page, a notice and a repair keep the names that they were written
// with. So each of those saves `State.renames` as it then stood, and replaced names are kept.
// Times wouldn't do for this, since two changes can share one, and a clock can be set back.
import calls
import json
import server/backend { Tx }
import ./spelling { can_be_seen, check_can_be_seen, name_key }
import ./state { State }

// ## Choosing a name

// A name as it's typed or saved. An earlier release asked no more of one than this.
pub type UserName = Text
  where not it.is_blank() and it.char_count() <= 100, "Enter a name of up to 100 characters."

pub type PlainName = UserName where can_stand_alone(it)

// A name that may be given today. Other files can only get one from `new_name`.
pub type NewName { pub readonly text: PlainName }

// The name to save for one that was typed or pasted.
pub fn new_name(typed: Str) -> NewName {
  // `UserName.of` wouldn't say why it refused a name. A reader gives the type's own message.
  _ = json.decode<UserName>(json.encode(typed)) catch refusal {
    fail calls.invalid("{refusal.reason}", field: "name")
  }

  name = without_direction_marks(typed)

  // An address is how the screens say who's meant.
  if name.has('@') { fail calls.invalid("A name can't contain @.", field: "name") }
  check_can_be_seen(name)
  NewName {
    text: PlainName.of(name) else panic("it has a letter or digit, and is no longer than it was"),
  }
}

// Only a name that an earlier release saved can fail this.
fn can_stand_alone(name: Str) -> Bool { not name.has('@') and can_be_seen(name) }

// These can turn a name round, and the rest of its line too. Other invisible marks stay, since
// some shape the letters beside them.
fn without_direction_marks(name: Str) -> Text {
  var kept = ""
  for c in name.chars {
    if c is not '\u{61c}' | '\u{200e}' | '\u{200f}' | '\u{202a}'..='\u{202e}'
        | '\u{2066}'..='\u{2069}' {
      kept.push_char(c)
    }
  }

  kept
}

// ## Changing one

pub spec fn are_all_counted(db: State) -> Bool {
  every key: (Text, Int) {
    if db.former_names.row(key) is not none { key.1 < db.renames }
  }
}

pub proof fn new_book_has_all_counted() { claim are_all_counted(State {}) }

// Only this person's name differs, so postings, duty, sealed lists and the book are as they were.
pub spec fn only_renames(before: State, after: State, user_id: Str, name: Text) -> Bool {
  State { names, renames, former_names, .. } = after
  identical(after, State { ..before, names, renames, former_names })
    and names.row(user_id) == name
    and names.differs_only_at(before.names, user_id)
}

// They had this name after that many renames, if it's the first that they've given up since, or
// they've given up none and have it today.
spec fn was_called(db: State, user_id: Str, renames: Int, name: Text) -> Bool {
  if every later: Int {
    later < renames or db.former_names.row((user_id, later)) is none
  } {
    return name == (db.names.row(user_id) else "")
  }

  any first: Int {
    first >= renames
      and db.former_names.row((user_id, first)) == name
      and every earlier in renames..first { db.former_names.row((user_id, earlier)) is none }
  }
}

pub fn set_name(edit db: State, tx: Tx, user_id: Str, checked: NewName) {
  claim only_renames(old db, db, user_id, checked.text)

  // Nobody sheds the blame for a fault, or takes another's, by a change of name.
  claim if are_all_counted(old db)
      and old db.names.row(user_id) is not none
      and tx.members.get(user_id)?.invited != true {
    every id: Text, written: Int, then: Text {
      if written <= old db.renames {
        was_called(db, id, written, then) == was_called(old db, id, written, then)
      }
    }
  }

  // Someone who's only invited is on no record yet.
  is_invited = tx.members.get(user_id)?.invited == true
  if db.names.get(user_id) is some(present) and present != checked.text and not is_invited {
    db.former_names.insert((user_id, db.renames), present)
    db.renames += 1
  }

  db.names.put(user_id, checked.text)
}

// ## What someone is called

spec fn has_own_address(db: State, user_id: Str, name: Text, shown: Text) -> Bool {
  own = db.profiles.row(user_id) else return false
  shown == "{name} ({own.email})"
    or shown == "{name} (\u{200e}{own.email})"
    or (name.is_blank() and (shown == own.email or shown == "\u{200e}{own.email}"))
}

// This is for an avatar's initials, a form, or where the address is shown anyway.
pub fn bare_name(db: State, user_id: Str) -> Text {
  without_direction_marks(db.names.get(user_id) else "")
}

// What the screens call someone today. This adds their address if another account has their name,
// or it can't stand alone.
pub fn name_of(db: State, user_id: Str) -> Text {
  spec own_name = without_direction_marks(db.names.row(user_id) else "")

  // Nobody is shown under another's name, with another's address, or as nothing.
  claim (result == own_name and not result.has('@') and can_be_seen(result))
    or has_own_address(db, user_id, own_name, result)

  name = bare_name(db, user_id)
  is_shared = db.names.count_by(it => it.compared, name_key(name)) > 1
  as_shown(db, user_id, name, is_shared)
}

// What a record calls someone, if it was written after that many renames. This adds their address
// if they've given up that name, or it can't stand alone, or it could be taken for someone else's.
pub fn name_at(db: State, user_id: Str, renames: Int) -> Text {
  // It's what they're called today, or it has their own address.
  claim any written: Text {
    then = without_direction_marks(written)
    is_todays = name_key(then) == name_key(without_direction_marks(db.names.row(user_id) else ""))
    was_called(db, user_id, renames, written)
      and ((result == then and is_todays and not then.has('@') and can_be_seen(then))
        or has_own_address(db, user_id, then, result))
  }

  name = without_direction_marks(saved_name_at(db, user_id, renames))
  key = name_key(name)
  is_given_up = key != name_key(bare_name(db, user_id))
  could_mislead = is_given_up or could_be_another(db, user_id, key, renames)
  as_shown(db, user_id, name, could_mislead)
}

// Only this decides whether a name has its owner's address.
fn as_shown(db: State, user_id: Str, name: Str, could_mislead: Bool) -> Text {
  if could_mislead or not can_stand_alone(name) { with_address(db, user_id, name) } else { name }
}

fn with_address(db: State, user_id: Str, name: Str) -> Text {
  profile = db.profiles.get(user_id) else panic("each account has a profile")

  // Amid Arabic, "2020.ali@example.com" would read "ali@example.com.2020" without this mark.
  left_to_right = if profile.email[0] is 'a'..='z' | 'A'..='Z' { "" } else { "\u{200e}" }
  if name.is_blank() { return "{left_to_right}{profile.email}" }
  "{name} ({left_to_right}{profile.email})"
}

fn saved_name_at(db: State, user_id: Str, renames: Int) -> Text {
  claim was_called(db, user_id, renames, result)

  replaced_since = db.former_names.all().under(user_id).from((user_id, renames))
  [(key, name), ..] = replaced_since.limit(1).to_list() else return db.names.get(user_id) else ""
  prove key.0 == user_id and key.1 >= renames and db.former_names.row((user_id, key.1)) == name
  prove every earlier in renames..key.1 { db.former_names.row((user_id, earlier)) is none }
  name
}

// Another account has the name today, or had it then.
fn could_be_another(db: State, user_id: Str, key: Text, renames: Int) -> Bool {
  bearers = db.names.all_with_key(it => it.compared, key).limit(2).keys()
  bearers.any(other => other != user_id) or former_bearers(db, key).any(other => {
    other != user_id and name_key(saved_name_at(db, other, renames)) == key
  })
}

// This visits each person once, however often they've taken the name and given it up.
fn former_bearers(db: State, key: Text) -> List<Text> {
  var found = List<Text>()
  loop {
    rest = db.former_names.all_by(it => it.bearer).under(key).after((key, found.last() else ""))
    [(user_id, _)] = rest.limit(1).keys() else return found
    found.push(user_id)
  }
}
