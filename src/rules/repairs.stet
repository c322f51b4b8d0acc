// The rules for repairs. A key has the number of the handover that began the repair's shift.
part of rules

pub fn keep_for_repairs(before: State, after: State, edit tx: Tx) {
  timely = after.repairs.all_changes(before.repairs, (key, _, _) => {
    may_inspect(before, key.0, tx.user_id, is_inspector(tx))
      and changes_no_verdict(before, key.0, key.1, key.2)
  })

  kept_timely =
    tx.keeps_rule("only an inspector changes repairs, and none that a verdict rests on", timely)
  proved require kept_timely

  one_at_a_time = after.repairs.all_changes(before.repairs, (_, earlier, later) => {
    differs_by_latest(earlier, later)
  })

  kept_one_at_a_time =
    tx.keeps_rule("no repair is altered, and only the latest is taken back", one_at_a_time)
  proved require kept_one_at_a_time

  signed = after.repairs.all_changes(before.repairs, (key, earlier, later) => {
    repair = added_repair(earlier, later) else return true
    is_recorded_now(before, repair, tx.user_id, tx.now)
      and needs_repair(before, key.0, key.1, key.2)
  })

  kept_signed = tx.keeps_rule(
    "a repair is of a reported fault or an open notice, and says who recorded it and when",
    signed,
  )
  proved require kept_signed

  notices_follow = after.repairs.all_changes(before.repairs, (key, earlier, later) => {
    carries_its_notices(after, key.0, key.1, key.2, earlier, later)
  })

  kept_notices_follow = tx.keeps_rule(
    "a repair closes all its item's open notices, until it's taken back",
    notices_follow,
  )
  proved require kept_notices_follow
}

// Only the handover after a repair is sorted by it. That hasn't begun, or it found the item good.
fn changes_no_verdict(db: State, id: Str, number: Int, item_id: Int) -> Bool {
  (db.shifts.get(id) is some(shift) and shift.number == number + 1 and shift.handover is none)
    or db.handovers.get((id, number + 1))?.lines.get(item_id)?.verdict == :good
}

fn differs_by_latest(earlier: Repairs?, later: Repairs?) -> Bool {
  earlier == later
    or added_repair(earlier, later) is not none
    or added_repair(later, earlier) is not none
}

// The repair that `longer` ends with, if it's otherwise the same as `shorter`.
fn added_repair(shorter: Repairs?, longer: Repairs?) -> Repair? {
  done = try longer?.done
  earlier: List<Repair> = shorter?.done else []
  if done[..done.size - 1] == earlier { done.last() } else { none }
}

fn is_recorded_now(before: State, repair: Repair, user_id: Str, now: Moment) -> Bool {
  repair.inspector_id == user_id and repair.recorded == now and repair.renames == before.renames
}

// A repair lets the next fault be called new, so it has to be of an open notice, or else the first
// of a fault that the book reports.
fn needs_repair(db: State, id: Str, number: Int, item_id: Int) -> Bool {
  is_reported = db.handovers.get((id, number))?.lines.get(item_id)?.since is not none
  (is_reported and not db.repairs.has((id, number, item_id)))
    or has_open_notice(db, id, number + 1, item_id)
}

// A new repair leaves no notice open, and one that's taken back is no notice's ending.
fn carries_its_notices(
  after: State,
  id: Str,
  number: Int,
  item_id: Int,
  earlier: Repairs?,
  later: Repairs?,
) -> Bool {
  if added_repair(later, earlier) is some(taken_back) {
    has_no_ending(after, id, number + 1, item_id, :repaired(taken_back))
  } else {
    earlier == later or not has_open_notice(after, id, number + 1, item_id)
  }
}
