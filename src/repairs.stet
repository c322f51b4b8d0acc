// An inspector records that an item was repaired or replaced.
import calls { CallError }
import server/backend { Staff, Tx, User }
import server/store
import ./access
import ./crossing { Crossing }
import ./notices { Notice }
import ./renames { name_at }
import ./sorting { Note }
import ./state { State }

pub type Remedy = repaired | replaced

pub data Repair {
  id: Text,
  remedy: Remedy,
  note: Note,
  inspector_id: Text,
  recorded: Moment,
  renames: Int = 0,
}

// An item's repairs in one shift, in order. The first ends any fault that it had in the book.
pub data Repairs { done: List<Repair> } where not done.is_empty()

pub Repairs is store.Row {
  version = 2
  fn upgrade(take only: Repair) -> Repairs { Repairs { done: [only] } }
}

pub data ShownRepair { id: Text, remedy: Remedy, note: Text, inspector: Text, recorded: Moment }

pub fn ShownRepair.new(db: State, repair: Repair) -> ShownRepair {
  Repair { id, remedy, note, inspector_id, recorded, .. } = repair
  ShownRepair { id, remedy, note, inspector: name_at(db, inspector_id, repair.renames), recorded }
}

// Whether the user may record a repair, or take one back.
pub data Permission {
  is_given: Bool,
  needs_other_inspector: Bool,  // Only the user's own part in the shift stops them.
  why_not: Text?,               // An inspector is told why they may not.
}

pub fn Permission.new(user: User, db: State, id: Str, refused: CallError?) -> Permission {
  is_changeable = access.is_inspector(user) and refused is none
  needs_other_inspector = is_changeable and access.needs_other_inspector(db, user, id)
  Permission {
    is_given: is_changeable and not needs_other_inspector,
    needs_other_inspector,
    why_not: if access.is_inspector(user) { refused?.message } else { none },
  }
}

// An item at a handover, which for a fault is the last that reported it. Its repairs in the next
// shift are saved under this, so those of a crossing's first shift have the number 0.
pub data Sighting { crossing_id: Text, number: Int, item_id: Int }

pub fn Sighting.key(self) -> (Text, Int, Int) { (@crossing_id, @number, @item_id) }

pub fn since(db: State, sighting: Sighting) -> List<Repair> {
  db.repairs.get(sighting.key())?.done else []
}

// `previous_id` is the item's latest repair in that shift, as the inspector saw it. Without it, a
// repair that two inspectors both recorded could close a notice that was raised in between.
export mutation record(
  staff: Staff,
  edit db: State,
  edit tx: Tx,
  sighting: Sighting,
  previous_id: Text?,
  remedy: Remedy,
  note: Note,
) {
  Sighting { crossing_id: id, item_id, .. } = sighting
  crossing = access.crossing_to_change(db, staff, tx, id)
  if refusal(db, crossing, sighting) is some(reason) { fail reason }

  earlier = since(db, sighting)
  has_notice = has_open_notice(db, sighting)
  if earlier.last() is some(previous) and (previous.id != previous_id or not has_notice) {
    fail calls.invalid("A repair has already been recorded for that fault.")
  }

  repair = Repair {
    id: tx.new_id(),
    remedy,
    note,
    inspector_id: tx.user_id,
    recorded: tx.now,
    renames: db.renames,
  }

  db.repairs.put(sighting.key(), Repairs { done: earlier + [repair] })
  if has_notice {
    notices.change_endings(edit db, id, item_id, from: none, to: :repaired(repair))
  }
}

// A repair that's recorded by mistake would make an old fault look new, and blame the keeper on
// duty.
export mutation take_back(
  staff: Staff,
  edit db: State,
  edit tx: Tx,
  sighting: Sighting,
  repair_id: Text,
) {
  Sighting { crossing_id: id, item_id, .. } = sighting
  crossing = access.crossing_to_change(db, staff, tx, id)
  var done = since(db, sighting)
  if not done.any(repair => repair.id == repair_id) {
    fail calls.invalid("That repair has already been taken back.")
  }

  if take_back_refusal(db, crossing, sighting, repair_id) is some(reason) { fail reason }
  latest = done.pop() else never
  if done.is_empty() {
    db.repairs.remove(sighting.key())
  } else {
    db.repairs.put(sighting.key(), Repairs { done })
  }

  if is_this_shift(db, sighting) {
    notices.change_endings(edit db, id, item_id, from: :repaired(latest), to: none)
  }
}

fn is_this_shift(db: State, sighting: Sighting) -> Bool {
  sighting.number == db.shift_at(sighting.crossing_id).number - 1
}

fn notices_since(db: State, sighting: Sighting) -> List<Notice> {
  shift = sighting.number.checked_add(1) else return []
  db.notices.all_with_key(it => it.item, (sighting.crossing_id, shift, sighting.item_id)).values()
}

fn has_open_notice(db: State, sighting: Sighting) -> Bool {
  is_this_shift(db, sighting) and notices_since(db, sighting).any(notice => notice.ending is none)
}

// Says why a repair can't be recorded or taken back. The next handover is sorted by it, so it's
// fixed once that begins, unless both keepers then found the item good.
pub fn refusal(db: State, crossing: Crossing, sighting: Sighting) -> CallError? {
  Sighting { crossing_id, number, item_id } = sighting
  is_known = db.line_at(crossing_id, number, item_id)?.since is not none
    or db.repairs.has(sighting.key())
    or has_open_notice(db, sighting)
  if not is_known {
    if notices_since(db, sighting).is_empty() {
      return calls.not_found("The book has no such fault.")
    }

    return calls.invalid("That notice is no longer open.")
  }

  if crossing.items[item_id].is_withdrawn { return calls.invalid("That item has been withdrawn.") }

  shift = db.shift_at(crossing_id)
  if shift.number == number + 1 {
    shift.check_no_handover() catch reason { return reason }
  } else if db.line_at(crossing_id, number + 1, item_id)?.verdict != :good {
    return calls.invalid(
      "The keepers have reported that item again since. Look at their latest handover first."
    )
  }

  none
}

pub fn take_back_refusal(
  db: State,
  crossing: Crossing,
  sighting: Sighting,
  repair_id: Str,
) -> CallError? {
  if refusal(db, crossing, sighting) is some(reason) { return reason }
  latest = try since(db, sighting).last()
  if latest.id != repair_id {
    return calls.invalid("Only the item's latest repair in that shift can be taken back.")
  }

  if not is_this_shift(db, sighting)
      and notices_since(db, sighting).any(notice => notice.ending == :repaired(latest)) {
    return calls.invalid("That repair closed a notice in a shift that has ended, so it's fixed.")
  }

  none
}
