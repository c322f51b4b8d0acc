// Proves that replies don't depend on what their caller may not see. Nothing calls this code. Each
// proof makes a call, changes the secret, and makes the call again.
import calls { Edit }
import server/backend { Tx, User }
import server/private_rows { Private }
import ./book { Marks }
import ./lists { Entry }
import ./state { State }

type Outcome<T, E> = replied(T) | refused(E)

fn outcome<T, E>(call: fn() -> T fails E) -> Outcome<T, E> {
  :replied(call() catch refusal { return :refused(refusal) })
}

// ## A sealed list
// main.stet lets only these two exports open one.

pub fn sealed_list_changes_no_checklist(
  user: User,
  edit db: State,
  asked_id: Text,
  id: Str,
  take other_marks: Marks,
) -> ProofOnly<Bool> fails nothing {
  claim result

  author_id = db.sealed_lists.get(id)?.owner else return proof_only(true)
  if author_id == user.id { return proof_only(true) }

  first = outcome(() => lists.mine(user, db, asked_id))
  db.sealed_lists.put(id, Private(author_id, other_marks))
  second = outcome(() => lists.mine(user, db, asked_id))
  proof_only(identical(first, second))
}

// Whether a save is refused, and why, is the same whatever the other keeper has sealed.
pub fn sealed_list_changes_no_save(
  user: User,
  edit db: State,
  edit tx: Tx,
  asked_id: Text,
  handover_id: Text,
  change: Edit<List<Entry>>,
  id: Str,
  take other_marks: Marks,
) -> ProofOnly<Bool> fails nothing {
  claim result

  author_id = db.sealed_lists.get(id)?.owner else return proof_only(true)
  if author_id == tx.user_id { return proof_only(true) }

  var other_db = copy db

  // allow(lost-edit): this is the other world, which is only compared.
  other_db.sealed_lists.put(id, Private(author_id, other_marks))
  first = outcome(() => lists.save(user, edit db, edit tx, asked_id, handover_id, change))
  second = outcome(() => lists.save(user, edit other_db, edit tx, asked_id, handover_id, change))
  proof_only(identical(first, second))
}
