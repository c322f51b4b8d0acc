// Joining, signing in, and a user's own account.
import calls { Edit }
import server/backend { Password, Session, Tx, User }
import ../share/joining { anyone_may_join }
import ./access
import ./account_mail
import ./names { UserName, bare_name, name_of, new_name }
import ./profiles
import ./roles { Role }
import ./state { database, State }

export query my_name(user: User, db: State) -> Text { name_of(db, user.id) }

export query my_bare_name(user: User, db: State) -> Text { bare_name(db, user.id) }

// The edit is of plain text, since the name that it replaces may be one that's refused today.
export mutation change_name(_: User, edit db: State, edit tx: Tx, change: Edit<Text>) -> Text {
  claim if succeeds {
    names.only_renames(old db, db, tx.user_id, result)
  } else {
    identical(db, old db)
  }

  claim identical(tx.members, old tx.members)

  name = new_name(change.over(bare_name(db, tx.user_id)))
  names.set_name(edit db, tx, tx.user_id, name)
  name.text
}

export query is_inspector(user: User) -> Bool { access.is_inspector(user) }
export query is_admin(user: User) -> Bool { user.role >= Role.admin.rank() }

// The page calls this twice: the first call mails a code, and the second brings it. Without that, a
// stranger could take someone's address, and be given their records by staff who go by it. The
// function that's passed last runs in the transaction that adds the user. It can refuse them or
// save rows.
export mutation join(
  edit session: Session,
  name: UserName,
  email: Text,
  password: Password,
  code: Text?,
) by anyone {
  safe to repeat

  if not anyone_may_join { fail calls.forbidden("You need an invitation to join.") }
  checked_name = new_name(name)
  account_mail.check_can_send()
  backend.sign_up_with_code(edit session, email, password, code, database, (draft, user) => {
    draft.state.names.insert(user.id, checked_name.text)
    profiles.refresh(edit draft.state, draft.tx, user.id)
  })
}

export mutation sign_in(edit session: Session, email: Text, password: Password) by anyone {
  safe to repeat

  backend.sign_in(edit session, email, password, database)
}

export mutation change_password(
  edit session: Session,
  user: User,
  old_password: Password,
  new_password: Password,
) {
  backend.change_password(edit session, user, old_password, new_password, database, (_, _) => {})
}
