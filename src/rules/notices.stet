// The rules for raising and ending notices.
part of rules

pub fn keep_for_notices(before: State, after: State, edit tx: Tx) {
  timely =
    after.notices.all_changes(before.notices, (key, _, _) => { is_mid_shift(before, key.0, key.1) })

  kept_timely = tx.keeps_rule("a notice changes only in its own shift, before the handover", timely)
  proved require kept_timely

  as_raised = after.notices.all_changes(before.notices, (key, old_notice, new_notice) => {
    notice = new_notice else return false
    earlier = old_notice else return is_raised_now(before, key.0, notice, tx.user_id, tx.now)
    differs_only_in_ending(before, earlier, notice)
  })

  kept_as_raised =
    tx.keeps_rule("a notice is raised by the keeper on duty, and never altered or lost", as_raised)
  proved require kept_as_raised

  true_endings = after.notices.all_changes(before.notices, (key, old_notice, new_notice) => {
    (some(earlier), some(later)) = (old_notice, new_notice) else return true
    has_true_ending(before, after, key.0, key.1, earlier, later, tx.user_id, tx.now)
  })

  kept_true_endings = tx.keeps_rule("a notice's ending says what happened to it", true_endings)
  proved require kept_true_endings

  in_use = after.notices.all_changes(before.notices, (key, _, notice) => {
    is_ended_or_in_use(notice else return true, after.crossings.get(key.0))
  })
    and after.crossings.all_changes(before.crossings, (id, old_crossing, _) => {
      closes_withdrawn(after, id, old_crossing else return true)
    })

  kept_in_use = tx.keeps_rule("only an item that's in use has an open notice", in_use)
  proved require kept_in_use
}

// That shift is under way, and its handover isn't.
fn is_mid_shift(db: State, id: Str, number: Int) -> Bool {
  db.shifts.get(id) is some(shift) and shift.number == number and shift.handover is none
}

fn has_hut(db: State, id: Str, user_id: Str) -> Bool {
  db.shifts.get(id)?.keeper_ids.last() == user_id
}

fn is_raised_now(before: State, id: Str, notice: Notice, user_id: Str, now: Moment) -> Bool {
  has_hut(before, id, user_id)
    and notice.keeper_id == user_id
    and notice.raised == now
    and notice.renames == before.renames
    and notice.ending is none
}

// Cancelling a notice also records which names were then in use.
fn differs_only_in_ending(before: State, earlier: Notice, later: Notice) -> Bool {
  is_cancelled_now = earlier.ending is none and later.ending is some(:cancelled(_, _))
  renames_at_cancel = if is_cancelled_now { before.renames } else { earlier.renames_at_cancel }
  later == Notice { ..earlier, ending: later.ending, renames_at_cancel }
}

// An open notice is cancelled by the keeper on duty, or ends when its item is repaired or
// withdrawn. It's reopened only by taking back the repair that closed it.
fn has_true_ending(
  before: State,
  after: State,
  id: Str,
  shift: Int,
  earlier: Notice,
  later: Notice,
  user_id: Str,
  now: Moment,
) -> Bool {
  key = (id, shift - 1, later.item_id)
  (old_repairs, new_repairs) = (before.repairs.get(key), after.repairs.get(key))
  match (earlier.ending, later.ending) {
    (none, some(:repaired(repair))) => added_repair(old_repairs, new_repairs) == repair
    (some(:repaired(repair)), none) => added_repair(new_repairs, old_repairs) == repair
    (none, some(:cancelled(keeper_id, at))) =>
      has_hut(before, id, user_id) and keeper_id == user_id and at == now
    (none, some(:withdrawn)) => not is_in_use(after.crossings.get(id), later.item_id)
    else => earlier.ending == later.ending
  }
}

fn is_ended_or_in_use(notice: Notice, crossing: Crossing?) -> Bool {
  notice.ending is not none or is_in_use(crossing, notice.item_id)
}

fn is_in_use(crossing: Crossing?, item_id: Int) -> Bool {
  crossing?.items.get(item_id)?.is_withdrawn == false
}

// None of the item's notices in that shift has this ending.
fn has_no_ending(db: State, id: Str, shift: Int, item_id: Int, ending: Ending?) -> Bool {
  claim result == every number: Int {
    if db.notices.row((id, shift, number)) is some(notice) and notice.item_id == item_id {
      notice.ending != ending
    }
  }

  raised = db.notices.all_with_key(it => it.item, (id, shift, item_id)).values()
  raised.all(notice => notice.ending != ending)
}

fn has_open_notice(db: State, id: Str, shift: Int, item_id: Int) -> Bool {
  db.shifts.get(id)?.number == shift and not has_no_ending(db, id, shift, item_id, none)
}

// An item that has just been withdrawn is left with no open notice.
fn closes_withdrawn(after: State, id: Str, earlier: Crossing) -> Bool {
  shift = after.shifts.get(id) else return true
  later = after.crossings.get(id)
  every item_id in 0..earlier.items.size {
    earlier.items[item_id].is_withdrawn
      or is_in_use(later, item_id)
      or not has_open_notice(after, id, shift.number, item_id)
  }
}
