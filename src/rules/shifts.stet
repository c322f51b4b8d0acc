// The rules for who has the hut, and for how a handover begins and ends.
part of rules

pub fn keep_for_shifts(before: State, after: State, edit tx: Tx) {
  right_pair = after.shifts.all_changes(before.shifts, (id, _, shift) => {
    has_right_keepers(shift, after.crossings.get(id), tx.user_id)
  })

  kept_right_pair =
    tx.keeps_rule("the keeper on duty hands over to one who's posted there", right_pair)
  proved require kept_right_pair

  handed_over = after.shifts.all_changes(before.shifts, (id, old_shift, new_shift) => {
    follows_the_book(after, id, old_shift, new_shift)
  })

  kept_handed_over = tx.keeps_rule(
    "a shift ends only by a handover, whose incoming keeper has the next",
    handed_over,
  )
  proved require kept_handed_over

  same_duty = after.shifts.all_changes(before.shifts, (id, old_shift, new_shift) => {
    keeps_same_duty(old_shift, new_shift) or may_inspect(before, id, tx.user_id, is_inspector(tx))
  })

  kept_same_duty = tx.keeps_rule("a keeper takes or leaves the hut only by a handover", same_duty)
  proved require kept_same_duty

  true_keepers = after.shifts.all_changes(before.shifts, (id, old_shift, new_shift) => {
    remembers_keepers(old_shift, new_shift, after.crossings.get(id))
  })

  kept_true_keepers = tx.keeps_rule("a shift lists just those who have had the hut", true_keepers)
  proved require kept_true_keepers

  able_keeper = after.shifts.all_changes(before.shifts, (_, old_shift, new_shift) => {
    goes_to_able_keeper(old_shift, new_shift, tx.members)
  })

  kept_able_keeper =
    tx.keeps_rule("the hut isn't given to anyone who's disabled or promoted", able_keeper)
  proved require kept_able_keeper
}

// These run after the book's rules. Only the first rule that's broken is logged, and a forged page
// usually breaks one of these too.
pub fn keep_for_ending_a_handover(before: State, after: State, edit tx: Tx) {
  rightly_ended = after.shifts.all_changes(before.shifts, (id, old_shift, new_shift) => {
    may_end_any = may_inspect(before, id, tx.user_id, is_inspector(tx))
    respects_handover(old_shift, new_shift, tx.user_id, may_end_any)
  })

  kept_rightly_ended =
    tx.keeps_rule("only its two keepers or an inspector can end a handover", rightly_ended)
  proved require kept_rightly_ended

  no_list_left = after.shifts.all_changes(before.shifts, (id, old_shift, new_shift) => {
    leaves_no_list(after, id, old_shift, new_shift)
  })

  kept_no_list_left = tx.keeps_rule("a sealed list doesn't outlast its handover", no_list_left)
  proved require kept_no_list_left
}

// A handover is begun by one of its own two keepers: the one on duty, and another who's posted
// there.
fn has_right_keepers(new_shift: Shift?, crossing: Crossing?, user_id: Str) -> Bool {
  shift = new_shift else return false
  open = shift.handover else return true
  takes_part(open.pair, user_id)
    and shift.keeper_ids.last() == open.pair.outgoing_id
    and crossing is some(there)
    and there.keeper_ids.has(open.pair.incoming_id)
}

// A crossing's first shift is number 1. After that, either the same shift goes on, or its handover
// is in the book and the incoming keeper has the next.
fn follows_the_book(after: State, id: Str, old_shift: Shift?, new_shift: Shift?) -> Bool {
  later = new_shift else return false
  earlier = old_shift else return later.number == 1 and later.keeper_ids.is_empty()
  if later.number == earlier.number { return true }
  after.handovers.get((id, earlier.number)) is some(handover)
    and later.number == earlier.number + 1
    and later.keeper_ids == [handover.pair.incoming_id]
}

// Is true unless the same shift goes on with a change to its keepers.
fn keeps_same_duty(old_shift: Shift?, new_shift: Shift?) -> Bool {
  (some(earlier), some(later)) = (old_shift, new_shift) else return false
  later.number != earlier.number or later.keeper_ids == earlier.keeper_ids
}

// While a shift goes on, it loses none of its keepers, and gains only the one who's put on duty,
// who is posted there. That can't happen during a handover. It began when it got its first keeper.
fn remembers_keepers(old_shift: Shift?, new_shift: Shift?, crossing: Crossing?) -> Bool {
  (some(earlier), some(later)) = (old_shift, new_shift) else return true
  if later.number != earlier.number { return true }
  if later.began != earlier.began and not earlier.keeper_ids.is_empty() { return false }
  if later.keeper_ids == earlier.keeper_ids { return true }

  on_duty = later.keeper_ids.last() else return false
  earlier.handover is none
    and earlier.keeper_ids.all(keeper_id => later.keeper_ids.has(keeper_id))
    and later.keeper_ids.all(keeper_id => keeper_id == on_duty or earlier.keeper_ids.has(keeper_id))
    and crossing is some(there)
    and there.keeper_ids.has(on_duty)
}

// Whoever is given the hut is named for that shift's new faults, so they have to be able to work
// it. One who already has it may be disabled at any time.
fn goes_to_able_keeper(old_shift: Shift?, new_shift: Shift?, accounts: Members) -> Bool {
  on_duty = new_shift?.keeper_ids.last() else return true
  if old_shift?.keeper_ids.last() == on_duty { return true }
  not (accounts.get(on_duty) is some(account)
    and (account.disabled or account.role != Role.keeper.rank()))
}

// A handover that's under way is never swapped for another, and a third keeper can't end it.
fn respects_handover(
  old_shift: Shift?,
  new_shift: Shift?,
  user_id: Str,
  may_end_any: Bool,
) -> Bool {
  open = old_shift?.handover else return true
  if new_shift?.handover is some(still_open) { return still_open == open }
  may_end_any or takes_part(open.pair, user_id)
}

fn leaves_no_list(after: State, id: Str, old_shift: Shift?, new_shift: Shift?) -> Bool {
  old_shift?.handover is none or new_shift?.handover is not none or not after.sealed_lists.has(id)
}
