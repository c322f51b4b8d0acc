// The keeper on duty reports a fault at once. That's one keeper's word, so it sorts nothing.
import calls
import server/backend { Tx, User }
import ./access
import ./account
import ./crossing { Crossing }
import ./equipment { Item }
import ./repairs { Repair, ShownRepair }
import ./sorting { Condition, Note }
import ./state { State }

pub type Trouble = Condition where it != :good, "Say whether it's faulty or missing."

// A notice with no ending is open until its shift ends, and was then open at the handover.
pub data Notice {
  item_id: Int,
  condition: Trouble,
  note: Note,
  keeper_id: Text,
  raised: Moment,
  ending: Ending? = none,
}

pub type Ending = cancelled(keeper_id: Text, at: Moment) | repaired(Repair) | withdrawn

// `number` counts the notices of one shift, from 1.
pub data ShownNotice {
  shift: Int,
  number: Int,
  item: Item,
  condition: Condition,
  note: Text,
  keeper: Text,
  raised: Moment,
  fate: Fate,
}

pub type Fate =
  | open
  | cancelled(keeper: Text, at: Moment)
  | repaired(ShownRepair)
  | withdrawn
  | open_at_handover

export mutation raise(
  user: User,
  edit db: State,
  edit tx: Tx,
  id: Text,
  item_id: Int,
  condition: Trouble,
  note: Note,
) {
  crossing = access.visible_crossing(db, user, id)
  shift = db.shift_at(id)
  access.check_has_hut(tx.user_id, shift)
  shift.check_no_handover()
  item = crossing.items.get(item_id) else fail calls.not_found("The hut has no such item.")
  if item.is_withdrawn { fail calls.invalid("That item has been withdrawn.") }

  key = (id, shift.number, db.notices.count_under((id, shift.number)) + 1)
  db.notices.insert(key, Notice { item_id, condition, note, keeper_id: tx.user_id, raised: tx.now })
}

export mutation cancel(
  user: User,
  edit db: State,
  edit tx: Tx,
  id: Text,
  shift_number: Int,
  number: Int,
) {
  _ = access.visible_crossing(db, user, id)
  shift = db.shift_at(id)
  access.check_has_hut(tx.user_id, shift)
  shift.check_no_handover()
  key = (id, shift_number, number)
  notice = db.notices.get(key) else fail calls.not_found("There's no such notice.")
  if shift_number != shift.number or notice.ending is not none {
    fail calls.invalid("That notice is no longer open.")
  }

  db.notices.put(key, Notice { ..notice, ending: :cancelled(tx.user_id, tx.now) })
}

// Closes or reopens an item's notices in the shift under way: all those whose ending is `from`.
pub fn change_endings(edit db: State, id: Str, item_id: Int, from: Ending?, to: Ending?) {
  claim identical(db, State { ..old db, notices: db.notices })
  claim every key: (Text, Int, Int) {
    if old db.notices.row(key) is some(notice)
        and key.0 == id
        and key.1 == db.shifts.row(id)?.number
        and notice.item_id == item_id
        and notice.ending == from {
      db.notices.row(key) == Notice { ..notice, ending: to }
    } else {
      db.notices.row(key) == old db.notices.row(key)
    }
  }

  keys = db.notices.all_with_key(it => it.item, (id, db.shift_at(id).number, item_id)).keys()
  for done, key in keys {
    invariant every other: (Text, Int, Int) {
      if keys[..done].has(other) and old db.notices.row(other) is some(was) and was.ending == from {
        db.notices.row(other) == Notice { ..was, ending: to }
      } else {
        db.notices.row(other) == old db.notices.row(other)
      }
    }

    notice = db.notices.get(key) else never
    if notice.ending == from { db.notices.put(key, Notice { ..notice, ending: to }) }
  }
}

// Every notice that the crossing has had, newest first.
export query history(user: User, db: State, id: Text) -> List<ShownNotice> {
  crossing = access.visible_crossing(db, user, id)
  db.notices.all().under(id).reversed().map(row => shown(db, crossing, row.key(), row.value()))
}

// One shift's notices, in the order that they were raised.
pub fn of_shift(db: State, id: Str, crossing: Crossing, shift: Int) -> List<ShownNotice> {
  db.notices.all()
    .under((id, shift))
    .to_list()
    .map(((key, notice)) => shown(db, crossing, key, notice))
}

// An item's notices in one shift that are open, or were at its handover, earliest first.
pub fn left_open(
  db: State,
  id: Str,
  crossing: Crossing,
  shift: Int,
  item_id: Int,
) -> List<ShownNotice> {
  db.notices
    .all_with_key(it => it.item, (id, shift, item_id))
    .to_list()
    .filter(((_, notice)) => notice.ending is none)
    .map(((key, notice)) => shown(db, crossing, key, notice))
}

fn shown(db: State, crossing: Crossing, key: (Text, Int, Int), notice: Notice) -> ShownNotice {
  (id, shift, number) = key
  ShownNotice {
    shift,
    number,
    item: crossing.items[notice.item_id],
    condition: notice.condition,
    note: notice.note,
    keeper: account.name_of(db, notice.keeper_id),
    raised: notice.raised,
    fate: match notice.ending {
      none => if db.handovers.has((id, shift)) { :open_at_handover } else { :open }
      some(:cancelled(keeper_id, at)) => :cancelled(account.name_of(db, keeper_id), at)
      some(:repaired(repair)) => :repaired(ShownRepair(db, repair))
      some(:withdrawn) => :withdrawn
    },
  }
}
