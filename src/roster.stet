// An inspector posts keepers to a crossing, and says which of them has the hut when no handover
// can.
import calls { Seen }
import server/backend { Staff, Tx }
import ./access
import ./crossing { Crossing, Shift }
import ./names
import ./roles { Role }
import ./state { State }

pub data Keeper { key id: Text, name: Text, bare_name: Text }

// Who has the hut, and in which shift.
pub data Duty { shift: Int, keeper_id: Text? }

pub data Roster { keepers: List<Keeper>, duty: Duty }

pub fn Keeper.new(db: State, id: Str) -> Keeper {
  Keeper { id, name: names.name_of(db, id), bare_name: names.bare_name(db, id) }
}

pub fn Duty.new(shift: Shift) -> Duty { Duty { shift: shift.number, keeper_id: shift.on_duty() } }

export query get(staff: Staff, db: State, id: Text) -> Roster {
  crossing = access.inspected_crossing(db, staff, id)
  keepers = crossing.keeper_ids.map(keeper_id => Keeper(db, keeper_id))
  Roster { keepers, duty: Duty(db.shift_at(id)) }
}

export mutation post(staff: Staff, edit db: State, edit tx: Tx, id: Text, keeper_id: Text) {
  var crossing = access.crossing_to_change(db, staff, tx, id)
  check_can_work(tx, keeper_id)
  if not crossing.keeper_ids.has(keeper_id) { crossing.keeper_ids.push(keeper_id) }
  db.crossings.put(id, crossing)
}

export mutation take_off(staff: Staff, edit db: State, edit tx: Tx, id: Text, keeper_id: Text) {
  var crossing = access.crossing_to_change(db, staff, tx, id)
  shift = db.shift_at(id)
  if shift.on_duty() == keeper_id {
    fail calls.invalid("That keeper is on duty. Someone has to take over first.")
  }

  if shift.handover is some(open) and open.pair.has(keeper_id) {
    fail calls.invalid("That keeper is taking over. Call off the handover first.")
  }

  crossing.keeper_ids.retain(other => other != keeper_id)
  db.crossings.put(id, crossing)
}

// This is for a crossing's first shift, or for when the keeper on duty can't hand over. Nothing has
// been checked, so the same shift goes on.
export mutation put_on_duty(
  staff: Staff,
  edit db: State,
  edit tx: Tx,
  id: Text,
  seen: Seen<Duty>,
  keeper_id: Text,
) {
  crossing = access.crossing_to_change(db, staff, tx, id)
  var shift = db.shift_at(id)
  seen.check_unchanged(Duty(shift))
  shift.check_no_handover()
  check_can_take_over(tx, crossing, keeper_id)
  if shift.keeper_ids.is_empty() { shift.began = tx.now }
  shift.keeper_ids.retain(other => other != keeper_id)
  shift.keeper_ids.push(keeper_id)
  db.shifts.put(id, shift)
}

pub fn check_can_take_over(tx: Tx, crossing: Crossing, keeper_id: Str) {
  if not crossing.keeper_ids.has(keeper_id) {
    fail calls.invalid("That keeper isn't posted to this crossing.")
  }

  check_can_work(tx, keeper_id)
}

pub fn can_work(tx: Tx, keeper_id: Str) -> Bool {
  tx.members.get(keeper_id) is some(member)
    and member.role == Role.keeper.rank()
    and not (member.disabled or member.invited)
}

// A query's `can_work`, for someone who's posted, and so has accepted any invitation.
pub fn is_offered_work(db: State, keeper_id: Str) -> Bool {
  db.profiles.get(keeper_id) is some(profile)
    and profile.role == Role.keeper.rank()
    and not profile.is_disabled
}

fn check_can_work(tx: Tx, keeper_id: Str) {
  if not can_work(tx, keeper_id) {
    fail calls.invalid("That person has no keeper's account that they can sign in to.")
  }
}
