// The tests that `State.rules` makes of a changed row. They state the rules in their own words, and
// not by calling the code that they check.
import ./crossing { Crossing, Shift }

// A handover is begun by one of its own two keepers: the one on duty, and another who's posted
// there.
pub fn has_right_keepers(new_shift: Shift?, crossing: Crossing?, user_id: Str) -> Bool {
  shift = new_shift else return false
  open = shift.handover else return true
  open.pair.has(user_id)
    and shift.keeper_ids.last() == open.pair.outgoing_id
    and crossing is some(there)
    and there.keeper_ids.has(open.pair.incoming_id)
}
