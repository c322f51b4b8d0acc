// Joining, signing in, and a user's own account.
import calls { Edit }
import server/backend { Password, Session, Tx, User }
import ../share/joining { anyone_may_join }
import ./access
import ./account_mail
import ./names { can_be_seen, name_key, without_direction_marks }
import ./profiles
import ./renames
import ./roles { Role }
import ./state { database, State }

pub type UserName = state.UserName

// This is for an avatar's initials, a form, or where the address is shown anyway.
pub fn bare_name(db: State, user_id: Str) -> Text {
  without_direction_marks(db.names.get(user_id) else "")
}

// What the screens call someone today. This adds their address if another account has their name,
// or it can't stand alone.
pub fn name_of(db: State, user_id: Str) -> Text {
  spec own_name = without_direction_marks(db.names.row(user_id) else "")

  // Nobody is shown under another's name, with another's address, or as nothing.
  claim (result == own_name and not result.has('@') and can_be_seen(result))
    or has_own_address(db, user_id, own_name, result)

  name = bare_name(db, user_id)
  is_shared = db.names.count_by(it => it.compared, name_key(name)) > 1
  if is_shared or not can_stand_alone(name) { with_address(db, user_id, name) } else { name }
}

// Only a name that an earlier release saved can fail this.
pub fn can_stand_alone(name: Str) -> Bool { not name.has('@') and can_be_seen(name) }

pub spec fn has_own_address(db: State, user_id: Str, name: Text, shown: Text) -> Bool {
  own = db.profiles.row(user_id) else return false
  shown == "{name} ({own.email})"
    or shown == "{name} (\u{200e}{own.email})"
    or (name.is_blank() and (shown == own.email or shown == "\u{200e}{own.email}"))
}

pub fn with_address(db: State, user_id: Str, name: Str) -> Text {
  profile = db.profiles.get(user_id) else panic("each account has a profile")

  // Amid Arabic, "2020.ali@example.com" would read "ali@example.com.2020" without this mark.
  left_to_right = if profile.email[0] is 'a'..='z' | 'A'..='Z' { "" } else { "\u{200e}" }
  if name.is_blank() { return "{left_to_right}{profile.email}" }
  "{name} ({left_to_right}{profile.email})"
}

pub type NewName = UserName where can_stand_alone(it)

// The name to save for one that was typed or pasted.
pub fn new_name(typed: Str) -> NewName {
  if UserName.of(typed) is none {
    fail calls.invalid("Enter a name of up to 100 characters.", field: "name")
  }

  name = without_direction_marks(typed)

  // An address is how the screens say who's meant.
  if name.has('@') { fail calls.invalid("A name can't contain @.", field: "name") }
  names.check_can_be_seen(name)
  NewName.of(name) else panic("it has a letter or digit, and is no longer than it was")
}

export query my_name(user: User, db: State) -> Text { name_of(db, user.id) }

export query my_bare_name(user: User, db: State) -> Text { bare_name(db, user.id) }

// The edit is of plain text, since the name that it replaces may be one that's refused today.
export mutation change_name(_: User, edit db: State, edit tx: Tx, change: Edit<Text>) -> Text {
  claim if succeeds {
    renames.only_renames(old db, db, tx.user_id, result)
  } else {
    identical(db, old db)
  }

  claim identical(tx.members, old tx.members)

  name = new_name(change.over(bare_name(db, tx.user_id)))
  renames.set_name(edit db, tx, tx.user_id, name)
  name
}

export query is_inspector(user: User) -> Bool { access.is_inspector(user) }
export query is_admin(user: User) -> Bool { user.role >= Role.admin.rank() }

// The page calls this twice: the first call mails a code, and the second brings it. Without that, a
// stranger could take someone's address, and be given their records by staff who go by it. The
// function that's passed last runs in the transaction that adds the user. It can refuse them or
// save rows.
export mutation join(
  edit session: Session,
  name: UserName,
  email: Text,
  password: Password,
  code: Text?,
) by anyone {
  safe to repeat

  if not anyone_may_join { fail calls.forbidden("You need an invitation to join.") }
  checked_name = new_name(name)
  account_mail.check_can_send()
  backend.sign_up_with_code(edit session, email, password, code, database, (draft, user) => {
    draft.state.names.insert(user.id, checked_name)
    profiles.refresh(edit draft.state, draft.tx, user.id)
  })
}

export mutation sign_in(edit session: Session, email: Text, password: Password) by anyone {
  safe to repeat

  backend.sign_in(edit session, email, password, database)
}

export mutation change_password(
  edit session: Session,
  user: User,
  old_password: Password,
  new_password: Password,
) {
  backend.change_password(edit session, user, old_password, new_password, database, (_, _) => {})
}
