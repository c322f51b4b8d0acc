// Who may see and do what. Queries and mutations get their rows from these functions, and don't
// test the user themselves. What only an inspector may do takes a `Staff` in place of a `User`.
import calls { CallError }
import server/backend { Staff, Tx, User }
import server/members { Member }
import server/private_rows
import ./book { Marks }
import ./crossing { Crossing, Pair, Shift }
import ./roles { Role }
import ./rules
import ./state { State }

pub fn is_inspector(user: User) -> Bool { user.role >= Role.inspector.rank() }

fn may_see(user: User, crossing: Crossing) -> Bool {
  is_inspector(user) or crossing.keeper_ids.has(user.id)
}

// The crossings that the user may see, each with its id, in the order that they were opened.
pub fn visible_crossings(db: State, user: User) -> List<(Text, Crossing)> {
  claim every id: Text {
    result.any(((listed_id, _)) => listed_id == id)
      == (db.crossings.row(id) is some(crossing) and may_see(user, crossing))
  }

  db.crossings.all().to_list().filter(((_, crossing)) => may_see(user, crossing))
}

// A stranger can't tell whether the crossing exists.
pub fn visible_crossing(db: State, user: User, id: Str) -> Crossing {
  if db.crossings.get(id) is some(crossing) and may_see(user, crossing) { return crossing }
  fail calls.not_found("That isn't one of your crossings.")
}

pub fn inspected_crossing(db: State, _: Staff, id: Str) -> Crossing {
  db.crossings.get(id) else fail calls.not_found("That isn't one of your crossings.")
}

// They've had the hut in this shift, or are taking it over.
fn is_part_of(shift: Shift, user_id: Str) -> Bool {
  shift.keeper_ids.has(user_id) or shift.handover?.pair.incoming_id == user_id
}

// An inspector who's part of a crossing's shift has only a keeper's powers there.
pub fn needs_other_inspector(db: State, user: User, id: Str) -> Bool {
  is_inspector(user) and is_part_of(db.shift_at(id), user.id)
}

fn own_shift_refusal() -> CallError {
  calls.forbidden("You're part of this shift, so another inspector has to do that.")
}

// A proof knows who's making a change only from its `tx`.
pub fn crossing_to_change(db: State, staff: Staff, tx: Tx, id: Str) -> Crossing {
  crossing = inspected_crossing(db, staff, id)
  if is_part_of(db.shift_at(id), tx.user_id) { fail own_shift_refusal() }
  crossing
}

// Whom someone of this rank may disable or enable. The accounts test that too, but not for a name.
pub fn outranks(staff_id: Str, rank: Int, member: Member) -> Bool {
  member.role < rank
    or (member.role == rank and rank >= Role.admin.rank() and member.id != staff_id)
}

// Someone else's name can be changed just when their account could be disabled or enabled.
pub fn check_may_rename(db: State, _: Staff, tx: Tx, member_id: Str) {
  spec account = tx.members.get(member_id)
  claim succeeds
    == (member_id == tx.user_id
      or (account is not none and rules.may_manage(db, account, member_id, tx.user_id, tx.role)))

  if member_id == tx.user_id { return }
  member = tx.members.get(member_id) else fail calls.not_found("There's no such account.")
  if not outranks(tx.user_id, tx.role, member) {
    fail calls.forbidden("You aren't allowed to do that.")
  }

  check_may_change_account(db, tx.user_id, member_id)
}

// Disabling or promoting one of a handover's keepers would stop it, so nobody who's part of its
// shift may change their accounts.
pub fn check_may_change_account(db: State, staff_id: Str, member_id: Str) {
  for row in db.shifts.all() {
    shift = row.value()
    if shift.handover is some(open) and open.pair.has(member_id) and is_part_of(shift, staff_id) {
      fail calls.forbidden(
        "They're in a handover of your own shift, so another inspector has to do that."
      )
    }
  }
}

pub fn check_takes_part(user_id: Str, pair: Pair) {
  if not pair.has(user_id) {
    fail calls.forbidden("Only the two keepers of a handover can do that.")
  }
}

pub fn check_has_hut(user_id: Str, shift: Shift) {
  if shift.on_duty() != user_id { fail calls.forbidden("Only the keeper on duty can do that.") }
}

pub fn call_off_refusal(db: State, user: User, id: Str, pair: Pair) -> CallError? {
  if is_inspector(user) and not needs_other_inspector(db, user, id) { return none }
  refusal = try keepers_call_off_refusal(db, user.id, id, pair)
  if is_inspector(user) { own_shift_refusal() } else { refusal }
}

// A keeper who feared what the other had written mustn't be able to throw it away.
fn keepers_call_off_refusal(db: State, user_id: Str, id: Str, pair: Pair) -> CallError? {
  check_takes_part(user_id, pair) catch refusal { return refusal }
  if db.sealed_lists.get(id) is some(sealed) and sealed.owner != user_id {
    return calls.forbidden(
      "The other keeper has saved a list, so only an inspector can call this off."
    )
  }

  none
}

// Nobody but its author sees a sealed list, not even an inspector.
pub fn own_list(db: State, user_id: Str, id: Str) -> Marks? {
  claim (result is not none) == (db.sealed_lists.row(id)?.owner == user_id)

  sealed = try db.sealed_lists.get(id)
  sealed.read(private_rows.read_as(user_id))
}
