// Faults aren't saved. Each is read from the book, as a run of handovers that report one item.
import ./account
import ./sorting { Verdict }
import ./state { State }

// The handover that first reported a fault, and how it was sorted there. Only a new fault names the
// keepers of that shift.
pub data Origin { number: Int, reported: Moment, verdict: Verdict, keepers: List<Text> }

pub fn origin_of(db: State, id: Str, item_id: Int, since: Int) -> Origin {
  first = db.handovers.get((id, since)) else panic("a finished handover stays in the book")
  verdict = first.lines.get(item_id)?.verdict else panic("that handover reported the item")
  keeper_ids: List<Text> = if verdict == :new { first.keeper_ids } else { [] }
  keepers = keeper_ids.map(keeper_id => account.name_of(db, keeper_id))
  Origin { number: since, reported: first.finished, verdict, keepers }
}
