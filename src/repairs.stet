// An inspector records that an item was repaired or replaced.
import calls { CallError }
import server/backend { Staff, Tx }
import ./access
import ./crossing { Crossing }
import ./sorting { Note }
import ./state { State }

pub type Remedy = repaired | replaced

pub data Repair { id: Text, remedy: Remedy, note: Note, inspector_id: Text, recorded: Moment }

// An item at the last handover that reported its fault. A repair is saved under this.
pub data Sighting { crossing_id: Text, number: Int, item_id: Int }

pub fn Sighting.key(self) -> (Text, Int, Int) { (@crossing_id, @number, @item_id) }

export mutation record(
  staff: Staff,
  edit db: State,
  edit tx: Tx,
  sighting: Sighting,
  remedy: Remedy,
  note: Note,
) {
  crossing = access.crossing_to_change(db, staff, tx, sighting.crossing_id)
  if refusal(db, crossing, sighting) is some(reason) { fail reason }
  if db.repairs.has(sighting.key()) {
    fail calls.invalid("A repair has already been recorded for that fault.")
  }

  repair = Repair { id: tx.new_id(), remedy, note, inspector_id: tx.user_id, recorded: tx.now }
  db.repairs.insert(sighting.key(), repair)
}

// A repair that's recorded by mistake would make an old fault look new, and blame the keeper on
// duty.
export mutation take_back(
  staff: Staff,
  edit db: State,
  edit tx: Tx,
  sighting: Sighting,
  repair_id: Text,
) {
  crossing = access.crossing_to_change(db, staff, tx, sighting.crossing_id)
  if db.repairs.get(sighting.key())?.id != repair_id {
    fail calls.invalid("That repair has already been taken back.")
  }

  if refusal(db, crossing, sighting) is some(reason) { fail reason }
  db.repairs.remove(sighting.key())
}

// Says why a repair can't be recorded or taken back. The next handover is sorted by it, so it's
// fixed once that begins, unless both keepers then found the item good.
pub fn refusal(db: State, crossing: Crossing, sighting: Sighting) -> CallError? {
  Sighting { crossing_id, number, item_id } = sighting
  if db.line_at(crossing_id, number, item_id)?.since is none {
    return calls.not_found("The book has no such fault.")
  }

  if crossing.items[item_id].is_withdrawn { return calls.invalid("That item has been withdrawn.") }

  shift = db.shift_at(crossing_id)
  if shift.number == number + 1 {
    shift.check_no_handover() catch reason { return reason }
  } else if db.line_at(crossing_id, number + 1, item_id)?.verdict != :good {
    return calls.invalid(
      "The keepers have reported that item again since. Look at their latest handover first."
    )
  }

  none
}
