// Proves that replies give away nothing that their caller may not see. Nothing calls this code.
import calls { CallError, Edit, Seen }
import error
import extra/data_table { Query }
import server/backend { Tx, User }
import server/private_rows { Private }
import ./book { Marks }
import ./crossings
import ./faults
import ./handovers
import ./lists { Entry }
import ./notices { Trouble }
import ./reports
import ./roles { Role }
import ./roster { Duty }
import ./sorting { Note }
import ./state { State }

type Outcome<T, E> = replied(T) | refused(E)

fn outcome<T, E>(call: fn() -> T fails E) -> Outcome<T, E> {
  :replied(call() catch refusal { return :refused(refusal) })
}

// ## A sealed list
// main.stet lets only these two exports open one. Each proof makes a call with one sealed list, and
// again with any other.

pub fn sealed_list_changes_no_checklist(
  user: User,
  edit db: State,
  asked_id: Text,
  id: Str,
  take other_marks: Marks,
) -> ProofOnly<Bool> fails nothing {
  claim result

  author_id = db.sealed_lists.get(id)?.owner else return proof_only(true)
  if author_id == user.id { return proof_only(true) }

  first = outcome(() => lists.mine(user, db, asked_id))
  db.sealed_lists.put(id, Private(author_id, other_marks))
  second = outcome(() => lists.mine(user, db, asked_id))
  proof_only(identical(first, second))
}

// Whether a save is refused, and why, is the same whatever the other keeper has sealed.
pub fn sealed_list_changes_no_save(
  user: User,
  edit db: State,
  edit tx: Tx,
  asked_id: Text,
  handover_id: Text,
  change: Edit<List<Entry>>,
  id: Str,
  take other_marks: Marks,
) -> ProofOnly<Bool> fails nothing {
  claim result

  author_id = db.sealed_lists.get(id)?.owner else return proof_only(true)
  if author_id == tx.user_id { return proof_only(true) }

  var other_db = copy db

  // allow(lost-edit): this is the other world, which is only compared.
  other_db.sealed_lists.put(id, Private(author_id, other_marks))
  first = outcome(() => lists.save(user, edit db, edit tx, asked_id, handover_id, change))
  second = outcome(() => lists.save(user, edit other_db, edit tx, asked_id, handover_id, change))
  proof_only(identical(first, second))
}

// ## Someone else's crossing

// This doesn't call access.stet, or a mistake there would change the rule along with the code.
fn belongs_at(user: User, db: State, id: Str) -> Bool {
  db.crossings.get(id) is some(crossing)
    and (user.role >= Role.inspector.rank() or crossing.keeper_ids.has(user.id))
}

fn is_turned_away<T>(call: fn() -> T fails CallError | error.Error) -> Bool {
  _ = call() catch failure {
    return failure is CallError(refusal)
      and refusal == calls.not_found("That isn't one of your crossings.")
  }

  false
}

// A stranger gets the same refusal as if there were no such crossing. Add a line for each new
// export that takes a `User` and a crossing's id.
pub fn stranger_reads_nothing(user: User, db: State, id: Text, number: Int, query: Query) -> Bool
    fails nothing {
  claim result

  if belongs_at(user, db, id) { return true }
  is_turned_away(() => crossings.get(user, db, id))
    and is_turned_away(() => crossings.standings(user, db, id))
    and is_turned_away(() => faults.history(user, db, id))
    and is_turned_away(() => handovers.status(user, db, id))
    and is_turned_away(() => lists.mine(user, db, id))
    and is_turned_away(() => notices.history(user, db, id))
    and is_turned_away(() => reports.get(user, db, id, number))
    and is_turned_away(() => reports.page(user, db, id, query))
}

pub fn stranger_changes_nothing(
  user: User,
  edit db: State,
  edit tx: Tx,
  id: Text,
  other_id: Text,
  seen: Seen<Duty>,
  change: Edit<List<Entry>>,
  number: Int,
  other_number: Int,
  condition: Trouble,
  note: Note,
) -> Bool fails nothing {
  claim result

  if belongs_at(user, db, id) { return true }
  is_turned_away(() => handovers.begin(user, edit db, edit tx, id, seen, other_id))
    and is_turned_away(() => handovers.call_off(user, edit db, id, other_id))
    and is_turned_away(() => lists.save(user, edit db, edit tx, id, other_id, change))
    and is_turned_away(() => notices.raise(user, edit db, edit tx, id, number, condition, note))
    and is_turned_away(() => notices.cancel(user, edit db, edit tx, id, number, other_number))
}

pub fn first_screen_lists_own_crossings(user: User, db: State, id: Str) -> Bool fails nothing {
  claim result

  listed = crossings.list(user, db) catch _ { return false }
  listed.any(overview => overview.id == id) == belongs_at(user, db, id)
}
