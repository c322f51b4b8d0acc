// A copy of what the screens need to know of each account. A query that takes `db` can't read the
// accounts, and one that doesn't take it is run again every two seconds for each open page.
// What's allowed is still decided by the accounts themselves.
import server/backend { Tx }
import server/rules
import ./state { database, State }

pub data Profile { email: Text, role: Int, is_disabled: Bool }

// Call this after adding, changing or removing an account, in the same change.
pub fn refresh(edit db: State, tx: Tx, id: Str) {
  if tx.members.get(id) is some(member) {
    profile = Profile { email: member.name, role: member.role, is_disabled: member.disabled }
    if db.profiles.get(id) != profile { db.profiles.put(id, profile) }
  } else {
    db.profiles.remove(id)
  }
}

// This is for the first admin, and for accounts that a release without profiles saved.
pub fn refresh_all() {
  database.change(rules.no_caller(), (db, tx) => {
    for member in tx.members.list().items { refresh(edit db, tx, member.id) }
  })
}
