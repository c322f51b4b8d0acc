// An inspector records that an item was repaired or replaced.
import calls { CallError }
import server/backend { Staff, Tx, User }
import server/store
import ./access
import ./crossing { Crossing, handover_refusal }
import ./names { name_at }
import ./notices { Notice }
import ./sorting { Note }
import ./state { State }

pub type Remedy = repaired | replaced

pub data Repair {
  id: Text,
  remedy: Remedy,
  note: Note,
  inspector_id: Text,
  recorded: Moment,
  renames: Int = 0,
}

// An item's repairs in one shift, in order. The first ends any fault that it had in the book.
pub data Repairs { done: List<Repair> } where not done.is_empty()

pub Repairs is store.Row {
  version = 2
  fn upgrade(take only: Repair) -> Repairs { Repairs { done: [only] } }
}

pub data ShownRepair { id: Text, remedy: Remedy, note: Text, inspector: Text, recorded: Moment }

pub fn ShownRepair.new(db: State, repair: Repair) -> ShownRepair {
  Repair { id, remedy, note, inspector_id, recorded, .. } = repair
  ShownRepair { id, remedy, note, inspector: name_at(db, inspector_id, repair.renames), recorded }
}

// What a repair is of: one item, during one shift.
pub data ItemInShift { crossing_id: Text, shift: Int, item_id: Int }

// Repairs are saved under the handover that began their shift, and a first shift's under 0.
fn ItemInShift.key(self) -> (Text, Int, Int) { (@crossing_id, @shift - 1, @item_id) }

// The item's repairs in that shift, in order.
pub fn made(db: State, target: ItemInShift) -> List<Repair> {
  if target.shift < 1 { return [] }
  db.repairs.get(target.key())?.done else []
}

// ## Recording and taking back

// `previous_id` is the item's latest repair in that shift, as the inspector saw it. Without it, a
// repair that two inspectors both recorded could close a notice that was raised in between.
export mutation record(
  staff: Staff,
  edit db: State,
  edit tx: Tx,
  target: ItemInShift,
  previous_id: Text?,
  remedy: Remedy,
  note: Note,
) {
  ItemInShift { crossing_id: id, item_id, .. } = target
  crossing = access.crossing_to_change(db, staff, tx, id)
  if obstacle_to_recording(db, crossing, target, previous_id) is some(obstacle) {
    fail obstacle.refusal()
  }

  repair = Repair {
    id: tx.new_id(),
    remedy,
    note,
    inspector_id: tx.user_id,
    recorded: tx.now,
    renames: db.renames,
  }

  db.repairs.put(target.key(), Repairs { done: made(db, target) + [repair] })
  if is_this_shift(db, target) {
    notices.change_endings(edit db, id, item_id, from: none, to: :repaired(repair))
  }
}

// A repair that's recorded by mistake would make an old fault look new, and blame the keeper on
// duty.
export mutation take_back(
  staff: Staff,
  edit db: State,
  edit tx: Tx,
  target: ItemInShift,
  repair_id: Text,
) {
  ItemInShift { crossing_id: id, item_id, .. } = target
  crossing = access.crossing_to_change(db, staff, tx, id)
  if obstacle_to_taking_back(db, crossing, target, repair_id) is some(obstacle) {
    fail obstacle.refusal()
  }

  var done = made(db, target)
  latest = done.pop() else never
  if done.is_empty() {
    db.repairs.remove(target.key())
  } else {
    db.repairs.put(target.key(), Repairs { done })
  }

  if is_this_shift(db, target) {
    notices.change_endings(edit db, id, item_id, from: :repaired(latest), to: none)
  }
}

// ## What stands in the way

type Obstacle =
  | no_such_fault
  | notice_not_open
  | already_recorded
  | already_taken_back
  | not_the_latest
  | closed_an_old_notice
  | withdrawn
  | handover_under_way
  | reported_again

fn obstacle_to_recording(
  db: State,
  crossing: Crossing,
  target: ItemInShift,
  previous_id: Text?,
) -> Obstacle? {
  if target.shift < 1 { return :no_such_fault }
  previous = made(db, target).last()
  if previous is none and not began_with_fault(db, target) and not has_open_notice(db, target) {
    return if notices_of(db, target).is_empty() { :no_such_fault } else { :notice_not_open }
  }

  if obstacle_to_any_change(db, crossing, target) is some(obstacle) { return obstacle }

  // The first repair ended any fault in the book, so another has to be of a notice.
  if previous is some(repair) and (repair.id != previous_id or not has_open_notice(db, target)) {
    return :already_recorded
  }

  none
}

fn obstacle_to_taking_back(
  db: State,
  crossing: Crossing,
  target: ItemInShift,
  repair_id: Str,
) -> Obstacle? {
  done = made(db, target)
  if not done.any(repair => repair.id == repair_id) { return :already_taken_back }
  if obstacle_to_any_change(db, crossing, target) is some(obstacle) { return obstacle }

  latest = done.last() else never
  if latest.id != repair_id { return :not_the_latest }
  if not is_this_shift(db, target)
      and notices_of(db, target).any(notice => notice.ending == :repaired(latest)) {
    return :closed_an_old_notice
  }

  none
}

// The handover that ends a shift is sorted by its repairs. So they're fixed once that begins,
// unless both keepers then found the item good.
fn obstacle_to_any_change(db: State, crossing: Crossing, target: ItemInShift) -> Obstacle? {
  ItemInShift { crossing_id: id, shift, item_id } = target
  if crossing.items[item_id].is_withdrawn { return :withdrawn }
  if is_this_shift(db, target) {
    if db.shift_at(id).handover is not none { return :handover_under_way }
  } else if db.line_at(id, shift, item_id)?.verdict != :good {
    return :reported_again
  }

  none
}

fn Obstacle.refusal(self) -> CallError {
  match self {
    :no_such_fault => calls.not_found("The book has no such fault.")
    :notice_not_open => calls.invalid("That notice is no longer open.")
    :already_recorded => calls.invalid("A repair has already been recorded for that fault.")
    :already_taken_back => calls.invalid("That repair has already been taken back.")
    :not_the_latest =>
      calls.invalid("Only the item's latest repair in that shift can be taken back.")
    :closed_an_old_notice =>
      calls.invalid("That repair closed a notice in a shift that has ended, so it's fixed.")
    :withdrawn => calls.invalid("That item has been withdrawn.")
    :handover_under_way => handover_refusal()
    :reported_again => calls.invalid(
      "The keepers have reported that item again since. Look at their latest handover first."
    )
  }
}

fn is_this_shift(db: State, target: ItemInShift) -> Bool {
  target.shift == db.shift_at(target.crossing_id).number
}

fn began_with_fault(db: State, target: ItemInShift) -> Bool {
  (id, handover, item_id) = target.key()
  db.line_at(id, handover, item_id)?.since is not none
}

fn notices_of(db: State, target: ItemInShift) -> List<Notice> {
  ItemInShift { crossing_id, shift, item_id } = target
  db.notices.all_with_key(it => it.item, (crossing_id, shift, item_id)).values()
}

fn has_open_notice(db: State, target: ItemInShift) -> Bool {
  is_this_shift(db, target) and notices_of(db, target).any(notice => notice.ending is none)
}

// ## What the page offers

// Whether the user may do one thing, which is either to record a repair or to take one back.
pub type Permission =
  | given
  | needs_other_inspector  // Only the user's own part in the shift stops them.
  | handover_under_way(advice: Text)
  | denied

pub fn may_record(
  user: User,
  db: State,
  crossing: Crossing,
  target: ItemInShift,
  previous_id: Text?,
) -> Permission {
  if not access.is_inspector(user) { return :denied }
  inspectors_permission(user, db, target, obstacle_to_recording(db, crossing, target, previous_id))
}

pub fn may_take_back(
  user: User,
  db: State,
  crossing: Crossing,
  target: ItemInShift,
  repair_id: Str,
) -> Permission {
  if not access.is_inspector(user) { return :denied }
  inspectors_permission(user, db, target, obstacle_to_taking_back(db, crossing, target, repair_id))
}

fn inspectors_permission(
  user: User,
  db: State,
  target: ItemInShift,
  obstacle: Obstacle?,
) -> Permission {
  match obstacle {
    some(:handover_under_way) => :handover_under_way(handover_refusal().message)
    some(_) => :denied
    none if access.needs_other_inspector(db, user, target.crossing_id) => :needs_other_inspector
    none => :given
  }
}
