// The tests that `State.rules` makes of a changed row. They state the rules in their own words, and
// not by calling the code that they check.
import server/members { Member, Members }
import server/private_rows
import server/private_rows { Private }
import ./book { Handover, Marks }
import ./crossing { Crossing, Pair, Shift }
import ./equipment { Item }
import ./notices { Ending, Notice }
import ./profiles { Profile }
import ./repairs { Repair, Repairs }
import ./roles { Role }
import ./sorting { Line }
import ./state { State }

// ## Accounts

pub fn is_true_copy(profile: Profile?, account: Member?) -> Bool {
  profile?.email == account?.name
    and profile?.role == account?.role
    and profile?.is_disabled == account?.disabled
}

// An inspector manages keepers, and an admin everyone, but not the two keepers of a handover that
// ends their own shift. An account that's gone was an invitation, which has been withdrawn.
pub fn may_manage(
  before: State,
  account: Member?,
  member_id: Str,
  user_id: Str,
  rank: Int,
) -> Bool {
  member = account else return rank >= Role.inspector.rank()
  is_above = member.role < rank or (member.role == rank and rank >= Role.admin.rank())
  is_above and before.shifts.all().to_list().all(((id, shift)) => {
    not (shift.handover is some(open) and takes_part(open.pair, member_id))
      or may_inspect(before, id, user_id, true)
  })
}

// They're only invited, or their invitation is being withdrawn along with their name.
pub fn is_on_no_record(account: Member?, keeps_a_name: Bool) -> Bool {
  if account is some(member) { member.invited } else { not keeps_a_name }
}

// An inspector's powers at a crossing stop while they've had its hut in the shift under way, or are
// taking it over.
pub fn may_inspect(before: State, id: Str, user_id: Str, is_inspector: Bool) -> Bool {
  shift = before.shifts.get(id) else return is_inspector
  is_inspector and not shift.keeper_ids.has(user_id) and shift.handover?.pair.incoming_id != user_id
}

// ## Crossings

// The book's pages refer to an item by its id, which is its position. So items are only added at
// the end or withdrawn, and a crossing is never removed.
pub fn keeps_items(old_crossing: Crossing?, new_crossing: Crossing?) -> Bool {
  later = (new_crossing else return false).items
  earlier: List<Item> = old_crossing?.items else []
  if later.size < earlier.size { return false }
  every position in 0..later.size {
    if earlier.get(position) is some(item) {
      later[position] == item or later[position] == Item { ..item, is_withdrawn: true }
    } else {
      later[position].id == position
    }
  }
}

// Whoever is on duty or taking over has to be able to see the crossing.
pub fn keeps_busy_keepers(
  old_crossing: Crossing?,
  new_crossing: Crossing?,
  current: Shift?,
) -> Bool {
  (some(earlier), some(later), some(shift)) = (old_crossing, new_crossing, current) else return true
  earlier.keeper_ids.all(keeper_id => {
    is_busy = shift.keeper_ids.last() == keeper_id or shift.handover?.pair.incoming_id == keeper_id
    later.keeper_ids.has(keeper_id) or not is_busy
  })
}

// ## Shifts

// A handover is begun by one of its own two keepers: the one on duty, and another who's posted
// there.
pub fn has_right_keepers(new_shift: Shift?, crossing: Crossing?, user_id: Str) -> Bool {
  shift = new_shift else return false
  open = shift.handover else return true
  takes_part(open.pair, user_id)
    and shift.keeper_ids.last() == open.pair.outgoing_id
    and crossing is some(there)
    and there.keeper_ids.has(open.pair.incoming_id)
}

// A handover that's under way is never swapped for another, and a third keeper can't end it.
pub fn respects_handover(
  old_shift: Shift?,
  new_shift: Shift?,
  user_id: Str,
  may_end_any: Bool,
) -> Bool {
  open = old_shift?.handover else return true
  if new_shift?.handover is some(still_open) { return still_open == open }
  may_end_any or takes_part(open.pair, user_id)
}

// A crossing's first shift is number 1. After that, either the same shift goes on, or its handover
// is in the book and the incoming keeper has the next.
pub fn follows_the_book(after: State, id: Str, old_shift: Shift?, new_shift: Shift?) -> Bool {
  later = new_shift else return false
  earlier = old_shift else return later.number == 1 and later.keeper_ids.is_empty()
  if later.number == earlier.number { return true }
  after.handovers.get((id, earlier.number)) is some(handover)
    and later.number == earlier.number + 1
    and later.keeper_ids == [handover.pair.incoming_id]
}

// Is true unless the same shift goes on with a change to its keepers.
pub fn keeps_same_duty(old_shift: Shift?, new_shift: Shift?) -> Bool {
  (some(earlier), some(later)) = (old_shift, new_shift) else return false
  later.number != earlier.number or later.keeper_ids == earlier.keeper_ids
}

// While a shift goes on, it loses none of its keepers, and gains only the one who's put on duty,
// who is posted there. That can't happen during a handover. It began when it got its first keeper.
pub fn remembers_keepers(old_shift: Shift?, new_shift: Shift?, crossing: Crossing?) -> Bool {
  (some(earlier), some(later)) = (old_shift, new_shift) else return true
  if later.number != earlier.number { return true }
  if later.began != earlier.began and not earlier.keeper_ids.is_empty() { return false }
  if later.keeper_ids == earlier.keeper_ids { return true }

  on_duty = later.keeper_ids.last() else return false
  earlier.handover is none
    and earlier.keeper_ids.all(keeper_id => later.keeper_ids.has(keeper_id))
    and later.keeper_ids.all(keeper_id => keeper_id == on_duty or earlier.keeper_ids.has(keeper_id))
    and crossing is some(there)
    and there.keeper_ids.has(on_duty)
}

// Whoever is given the hut is named for that shift's new faults, so they have to be able to work
// it. One who already has it may be disabled at any time.
pub fn goes_to_able_keeper(old_shift: Shift?, new_shift: Shift?, accounts: Members) -> Bool {
  on_duty = new_shift?.keeper_ids.last() else return true
  if old_shift?.keeper_ids.last() == on_duty { return true }
  not (accounts.get(on_duty) is some(account)
    and (account.disabled or account.role != Role.keeper.rank()))
}

fn takes_part(pair: Pair, user_id: Str) -> Bool {
  pair.outgoing_id == user_id or pair.incoming_id == user_id
}

// ## Lists

// There's an entry for each item that's in use at the crossing, and for no other.
pub fn covers_the_hut<T>(by_item: Map<Int, T>, crossing: Crossing?) -> Bool {
  items = (crossing else return false).items
  items.all(item => item.is_withdrawn or by_item.has(item.id))
    and by_item.all((item_id, _) => items.any(item => item.id == item_id and not item.is_withdrawn))
}

pub fn is_complete(sealed: Private<Marks>, crossing: Crossing?) -> Bool {
  marks = sealed.read(private_rows.read_as(sealed.owner)) else return false
  covers_the_hut(marks.by_item, crossing)
}

pub fn was_saved_at(sealed: Private<Marks>, now: Moment) -> Bool {
  sealed.read(private_rows.read_as(sealed.owner))?.saved == now
}

pub fn is_checking(db: State, id: Str, user_id: Str) -> Bool {
  db.shifts.get(id)?.handover is some(open) and takes_part(open.pair, user_id)
}

pub fn has_finished(before: State, after: State, id: Str) -> Bool {
  before.shifts.get(id) is some(shift) and after.handovers.has((id, shift.number))
}

// ## The book

// One of its keepers finishes a handover, and the other's marks are exactly those that they sealed.
pub fn has_sealed_list(before: State, id: Str, added: Handover?, user_id: Str) -> Bool {
  Handover { pair, lines, .. } = added else return true
  sealed = before.sealed_lists.get(id) else return false
  marks = sealed.read(private_rows.read_as(sealed.owner)) else return false
  is_outgoing = sealed.owner == pair.outgoing_id

  takes_part(pair, user_id)
    and takes_part(pair, sealed.owner)
    and sealed.owner != user_id
    and lines.all((item_id, _) => marks.by_item.has(item_id))
    and marks.by_item.all((item_id, mark) => {
      lines.get(item_id) is some(line)
        and mark == (if is_outgoing { line.outgoing } else { line.incoming })
    })
}

// The list that was sealed keeps its time, or its lack of one. The other is being saved now.
pub fn has_true_times(before: State, id: Str, added: Handover?, now: Moment) -> Bool {
  Handover { pair, outgoing_saved, incoming_saved, .. } = added else return true
  sealed = before.sealed_lists.get(id) else return false
  marks = sealed.read(private_rows.read_as(sealed.owner)) else return false
  if sealed.owner == pair.outgoing_id {
    outgoing_saved == marks.saved and incoming_saved == now
  } else {
    incoming_saved == marks.saved and outgoing_saved == now
  }
}

// A page has the number, the two keepers and the times of the handover that was under way, and
// names just those who had that shift. The next shift begins with it.
pub fn ends_its_shift(
  before: State,
  after: State,
  id: Str,
  number: Int,
  handover: Handover,
  now: Moment,
) -> Bool {
  ended = before.shifts.get(id) else return false
  number == ended.number
    and ended.handover?.pair == handover.pair
    and handover.keeper_ids == ended.keeper_ids
    and handover.shift_began == ended.began
    and handover.finished == now
    and handover.renames == before.renames
    and after.shifts.get(id) is some(next)
    and next.number == number + 1
    and next.began == now
}

pub fn blames_fairly(before: State, id: Str, number: Int, added: Handover?) -> Bool {
  handover = added else return true
  handover.lines.all(
    (item_id, line) => line.verdict != :new or began_good(before, id, number, item_id)
  )
}

pub fn has_right_verdict(db: State, id: Str, number: Int, item_id: Int, line: Line) -> Bool {
  keepers_agree = line.outgoing.condition == line.incoming.condition
  is_agreed_fault = keepers_agree and line.outgoing.condition != :good
  match line.verdict {
    :good => keepers_agree and not is_agreed_fault
    :new => is_agreed_fault and began_good(db, id, number, item_id)
    :inherited => is_agreed_fault and not began_good(db, id, number, item_id)
    :disputed => not keepers_agree
  }
}

// A problem keeps the date that the previous handover gave it, unless it has been repaired since.
// Any other is dated to this handover.
pub fn has_right_date(db: State, id: Str, number: Int, item_id: Int, line: Line) -> Bool {
  if line.outgoing.condition == :good and line.incoming.condition == :good {
    return line.since is none
  }

  if began_good(db, id, number, item_id) { return line.since == number }
  line.since == (db.handovers.get((id, number - 1))?.lines.get(item_id)?.since else number)
}

pub fn began_good(db: State, id: Str, number: Int, item_id: Int) -> Bool {
  if db.repairs.has((id, number - 1, item_id)) { return true }
  db.handovers.get((id, number - 1)) is some(previous)
    and previous.lines.get(item_id) is some(line)
    and line.outgoing.condition == :good
    and line.incoming.condition == :good
}

// ## Repairs

// The repair that `longer` ends with, if it's otherwise the same as `shorter`.
pub fn added_repair(shorter: Repairs?, longer: Repairs?) -> Repair? {
  done = try longer?.done
  earlier: List<Repair> = shorter?.done else []
  if done[..done.size - 1] == earlier { done.last() } else { none }
}

// A repair lets the next fault be called new, so it has to be of an open notice, or else the first
// of a fault that the book reports.
pub fn needs_repair(db: State, id: Str, number: Int, item_id: Int) -> Bool {
  is_reported = db.handovers.get((id, number))?.lines.get(item_id)?.since is not none
  (is_reported and not db.repairs.has((id, number, item_id)))
    or has_open_notice(db, id, number + 1, item_id)
}

// Only the handover after a repair is sorted by it. That hasn't begun, or it found the item good.
pub fn changes_no_verdict(db: State, id: Str, number: Int, item_id: Int) -> Bool {
  (db.shifts.get(id) is some(shift) and shift.number == number + 1 and shift.handover is none)
    or db.handovers.get((id, number + 1))?.lines.get(item_id)?.verdict == :good
}

// ## Notices

// That shift is under way, and its handover isn't.
pub fn is_mid_shift(db: State, id: Str, number: Int) -> Bool {
  db.shifts.get(id) is some(shift) and shift.number == number and shift.handover is none
}

fn has_hut(db: State, id: Str, user_id: Str) -> Bool {
  db.shifts.get(id)?.keeper_ids.last() == user_id
}

pub fn is_raised_now(before: State, id: Str, notice: Notice, user_id: Str, now: Moment) -> Bool {
  has_hut(before, id, user_id)
    and notice.keeper_id == user_id
    and notice.raised == now
    and notice.renames == before.renames
    and notice.ending is none
}

// An open notice is cancelled by the keeper on duty, or ends when its item is repaired or
// withdrawn. It's reopened only by taking back the repair that closed it.
pub fn has_true_ending(
  before: State,
  after: State,
  id: Str,
  shift: Int,
  earlier: Notice,
  later: Notice,
  user_id: Str,
  now: Moment,
) -> Bool {
  key = (id, shift - 1, later.item_id)
  (old_repairs, new_repairs) = (before.repairs.get(key), after.repairs.get(key))
  match (earlier.ending, later.ending) {
    (none, some(:repaired(repair))) => added_repair(old_repairs, new_repairs) == repair
    (some(:repaired(repair)), none) => added_repair(new_repairs, old_repairs) == repair
    (none, some(:cancelled(keeper_id, at))) =>
      has_hut(before, id, user_id) and keeper_id == user_id and at == now
    (none, some(:withdrawn)) => not is_in_use(after.crossings.get(id), later.item_id)
    else => earlier.ending == later.ending
  }
}

pub fn is_in_use(crossing: Crossing?, item_id: Int) -> Bool {
  crossing?.items.get(item_id)?.is_withdrawn == false
}

// None of the item's notices in that shift has this ending.
pub fn has_no_ending(db: State, id: Str, shift: Int, item_id: Int, ending: Ending?) -> Bool {
  claim result == every number: Int {
    if db.notices.row((id, shift, number)) is some(notice) and notice.item_id == item_id {
      notice.ending != ending
    }
  }

  raised = db.notices.all_with_key(it => it.item, (id, shift, item_id)).values()
  raised.all(notice => notice.ending != ending)
}

pub fn has_open_notice(db: State, id: Str, shift: Int, item_id: Int) -> Bool {
  db.shifts.get(id)?.number == shift and not has_no_ending(db, id, shift, item_id, none)
}

// An item that has just been withdrawn is left with no open notice.
pub fn closes_withdrawn(after: State, id: Str, earlier: Crossing) -> Bool {
  shift = after.shifts.get(id) else return true
  later = after.crossings.get(id)
  every item_id in 0..earlier.items.size {
    earlier.items[item_id].is_withdrawn
      or is_in_use(later, item_id)
      or not has_open_notice(after, id, shift.number, item_id)
  }
}
