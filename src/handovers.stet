// Beginning a handover, following it, and calling it off.
import calls { Seen }
import server/backend { Tx, User }
import ./access
import ./crossing { Crossing, OpenHandover, Pair, Shift }
import ./names
import ./roster { Duty, Keeper }
import ./state { State }

// Who has the hut, and what the user can do about it. `may_begin_with` has the keepers whom they
// may name as the incoming one.
pub data Status {
  duty: Duty,
  began: Moment,
  on_duty: Text?,
  is_my_shift: Bool,
  may_raise_notice: Bool,  // or cancel one
  may_begin_with: List<Keeper>,
  handover: Progress?,
  needs_other_inspector: Bool,  // The user is an inspector, but is part of this shift.
}

pub data Progress { id: Text, outgoing: Side, incoming: Side, may_call_off: Bool }
pub data Side { name: Text, bare_name: Text, is_me: Bool, has_saved: Bool }

export query status(user: User, db: State, id: Text) -> Status {
  status_at(user, db, id, access.visible_crossing(db, user, id))
}

pub fn status_at(user: User, db: State, id: Str, crossing: Crossing) -> Status {
  shift = db.shift_at(id)
  Status {
    duty: Duty(shift),
    began: shift.began,
    on_duty: shift.on_duty().map(keeper_id => names.name_of(db, keeper_id)),
    is_my_shift: shift.on_duty() == user.id,
    may_raise_notice: shift.on_duty() == user.id and shift.handover is none,
    may_begin_with: incoming_choices(user, db, crossing, shift)
      .map(keeper_id => Keeper(db, keeper_id)),
    handover: shift.handover.map(open => progress(user, db, id, open)),
    needs_other_inspector: access.needs_other_inspector(db, user, id),
  }
}

fn incoming_choices(user: User, db: State, crossing: Crossing, shift: Shift) -> List<Text> {
  outgoing_id = shift.on_duty() else return []
  if shift.handover is not none { return [] }
  crossing.keeper_ids.filter(incoming_id => {
    incoming_id != outgoing_id
      and Pair { outgoing_id, incoming_id }.has(user.id)
      and roster.is_offered_work(db, incoming_id)
  })
}

fn progress(user: User, db: State, id: Str, open: OpenHandover) -> Progress {
  Progress {
    id: open.id,
    outgoing: side(user, db, id, open.pair.outgoing_id),
    incoming: side(user, db, id, open.pair.incoming_id),
    may_call_off: access.call_off_refusal(db, user, id, open.pair) is none,
  }
}

fn side(user: User, db: State, id: Str, keeper_id: Str) -> Side {
  Side {
    name: names.name_of(db, keeper_id),
    bare_name: names.bare_name(db, keeper_id),
    is_me: keeper_id == user.id,
    has_saved: db.sealed_lists.get(id)?.owner == keeper_id,
  }
}

export mutation begin(
  user: User,
  edit db: State,
  edit tx: Tx,
  id: Text,
  seen: Seen<Duty>,
  incoming_id: Text,
) {
  crossing = access.visible_crossing(db, user, id)
  var shift = db.shift_at(id)
  seen.check_unchanged(Duty(shift), message: "The hut has changed hands since you saw this.")
  outgoing_id =
    shift.on_duty() else fail calls.invalid("The inspector hasn't put anyone on duty yet.")
  if incoming_id == outgoing_id {
    fail calls.invalid("A handover takes two different keepers.")
  }

  pair = Pair { outgoing_id, incoming_id }
  access.check_takes_part(tx.user_id, pair)
  roster.check_can_take_over(tx, crossing, incoming_id)

  // The two stand side by side, so they may well both begin it.
  if shift.handover?.pair == pair { return }
  if shift.handover is not none { fail calls.invalid("Another handover is already under way.") }
  shift.handover = OpenHandover { id: tx.new_id(), pair }
  db.shifts.put(id, shift)
}

export mutation call_off(user: User, edit db: State, id: Text, handover_id: Text) {
  _ = access.visible_crossing(db, user, id)
  shift = db.shift_at(id)
  open = still_open(shift, handover_id)
  if access.call_off_refusal(db, user, id, open.pair) is some(refusal) { fail refusal }
  db.sealed_lists.remove(id)
  db.shifts.put(id, Shift { ..shift, handover: none })
}

pub fn still_open(shift: Shift, handover_id: Str) -> OpenHandover {
  if shift.handover is some(open) and open.id == handover_id { return open }
  fail calls.invalid("That handover has been finished or called off, so it can't be changed.")
}
