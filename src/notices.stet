// The keeper on duty reports a fault at once. That's one keeper's word, so it sorts nothing.
import calls
import server/backend { Tx, User }
import ./access
import ./crossing { Crossing }
import ./equipment { Item }
import ./names { name_at }
import ./repairs { Repair, ShownRepair }
import ./sorting { Condition, Note }
import ./state { State }

pub type Trouble = Condition where it != :good, "Say whether it's faulty or missing."

// A notice with no ending is open until its shift ends, and was then open at the handover.
pub data Notice {
  item_id: Int,
  condition: Trouble,
  note: Note,
  keeper_id: Text,
  raised: Moment,
  ending: Ending? = none,
  renames: Int = 0,            // when it was raised
  renames_at_cancel: Int = 0,  // if it has been cancelled
}

pub type Ending = cancelled(keeper_id: Text, at: Moment) | repaired(Repair) | withdrawn

// `number` counts the notices of one shift, from 1.
pub data ShownNotice {
  shift: Int,
  number: Int,
  item: Item,
  condition: Condition,
  note: Text,
  keeper: Text,
  raised: Moment,
  fate: Fate,
}

pub type Fate =
  | open
  | cancelled(keeper: Text, at: Moment)
  | repaired(ShownRepair)
  | withdrawn
  | open_at_handover

export mutation raise(
  user: User,
  edit db: State,
  edit tx: Tx,
  id: Text,
  item_id: Int,
  condition: Trouble,
  note: Note,
) {
  // It changes nothing that a handover is sorted by, and saves what the keeper sent.
  claim identical(db, State { ..old db, notices: db.notices })
  claim if succeeds {
    any key: (Text, Int, Int) {
      key.0 == id
        and old db.notices.row(key) is none
        and db.notices.row(key) is some(saved)
        and (saved.item_id, saved.condition, saved.note) == (item_id, condition, note)
    }
  }

  crossing = access.visible_crossing(db, user, id)
  shift = db.shift_at(id)
  access.check_has_hut(tx.user_id, shift)
  shift.check_no_handover()
  item = crossing.items.get(item_id) else fail calls.not_found("The hut has no such item.")
  if item.is_withdrawn { fail calls.invalid("That item has been withdrawn.") }

  key = (id, shift.number, db.notices.count_under((id, shift.number)) + 1)
  db.notices.insert(key, Notice {
    item_id,
    condition,
    note,
    keeper_id: tx.user_id,
    raised: tx.now,
    renames: db.renames,
  })
}

export mutation cancel(
  user: User,
  edit db: State,
  edit tx: Tx,
  id: Text,
  shift_number: Int,
  number: Int,
) {
  claim identical(db, State { ..old db, notices: db.notices })

  _ = access.visible_crossing(db, user, id)
  shift = db.shift_at(id)
  access.check_has_hut(tx.user_id, shift)
  shift.check_no_handover()
  key = (id, shift_number, number)
  notice = db.notices.get(key) else fail calls.not_found("There's no such notice.")
  if shift_number != shift.number or notice.ending is not none {
    fail calls.invalid("That notice is no longer open.")
  }

  db.notices.put(key, Notice {
    ..notice,
    ending: :cancelled(tx.user_id, tx.now),
    renames_at_cancel: db.renames,
  })
}

// Closes or reopens an item's notices in the shift under way: all those whose ending is `from`.
pub fn change_endings(edit db: State, id: Str, item_id: Int, from: Ending?, to: Ending?) {
  claim identical(db, State { ..old db, notices: db.notices })
  claim every key: (Text, Int, Int) {
    if old db.notices.row(key) is some(notice)
        and key.0 == id
        and key.1 == db.shifts.row(id)?.number
        and notice.item_id == item_id
        and notice.ending == from {
      db.notices.row(key) == Notice { ..notice, ending: to }
    } else {
      db.notices.row(key) == old db.notices.row(key)
    }
  }

  keys = db.notices.all_with_key(it => it.item, (id, db.shift_at(id).number, item_id)).keys()
  for done, key in keys {
    invariant every other: (Text, Int, Int) {
      if keys[..done].has(other) and old db.notices.row(other) is some(was) and was.ending == from {
        db.notices.row(other) == Notice { ..was, ending: to }
      } else {
        db.notices.row(other) == old db.notices.row(other)
      }
    }

    notice = db.notices.get(key) else never
    if notice.ending == from { db.notices.put(key, Notice { ..notice, ending: to }) }
  }
}

// Every notice that the crossing has had, newest first.
export query history(user: User, db: State, id: Text) -> List<ShownNotice> {
  crossing = access.visible_crossing(db, user, id)
  db.notices.all().under(id).reversed().map(row => shown(db, crossing, row.key(), row.value()))
}

spec fn is_as_saved(db: State, id: Str, crossing: Crossing, told: ShownNotice) -> Bool {
  saved = db.notices.row((id, told.shift, told.number)) else return false
  crossing.items.get(saved.item_id) == told.item
    and (told.condition, told.note, told.raised) == (saved.condition, saved.note, saved.raised)
    and told.keeper == name_at(db, saved.keeper_id, saved.renames)
    and match told.fate {
      :open => saved.ending is none and db.handovers.row((id, told.shift)) is none
      :open_at_handover => saved.ending is none and db.handovers.row((id, told.shift)) is not none
      :cancelled(keeper, at) => saved.ending is some(:cancelled(keeper_id, saved_at))
        and keeper == name_at(db, keeper_id, saved.renames_at_cancel)
        and at == saved_at
      :repaired(repair) => saved.ending is some(:repaired(done))
        and (repair.remedy, repair.note, repair.recorded) == (done.remedy, done.note, done.recorded)
        and repair.inspector == name_at(db, done.inspector_id, done.renames)
      :withdrawn => saved.ending == :withdrawn
    }
}

// The list has all of that shift's notices and no others, each as it was raised and as it ended.
pub spec fn lists_shift(
  db: State,
  id: Str,
  crossing: Crossing,
  shift: Int,
  list: [ShownNotice],
) -> Bool {
  is_true = every told in list { told.shift == shift and is_as_saved(db, id, crossing, told) }
  is_true and every number: Int {
    if db.notices.row((id, shift, number)) is not none { list.any(told => told.number == number) }
  }
}

pub spec fn has_unended(db: State, id: Str, shift: Int, item_id: Int) -> Bool {
  any number: Int {
    db.notices.row((id, shift, number)) is some(notice)
      and notice.item_id == item_id
      and notice.ending is none
  }
}

// One shift's notices, in the order that they were raised.
pub fn of_shift(db: State, id: Str, crossing: Crossing, shift: Int) -> List<ShownNotice> {
  claim lists_shift(db, id, crossing, shift, result)

  db.notices.all()
    .under((id, shift))
    .to_list()
    .map(((key, notice)) => shown(db, crossing, key, notice))
}

// An item's notices in one shift that are open, or were at its handover, earliest first.
pub fn left_open(
  db: State,
  id: Str,
  crossing: Crossing,
  shift: Int,
  item_id: Int,
) -> List<ShownNotice> {
  claim result.is_empty() != has_unended(db, id, shift, item_id)

  db.notices
    .all_with_key(it => it.item, (id, shift, item_id))
    .to_list()
    .filter(((_, notice)) => notice.ending is none)
    .map(((key, notice)) => shown(db, crossing, key, notice))
}

fn shown(db: State, crossing: Crossing, key: (Text, Int, Int), notice: Notice) -> ShownNotice {
  claim (result.shift, result.number) == (key.1, key.2)
  claim if db.notices.row(key) == notice { is_as_saved(db, key.0, crossing, result) }

  (id, shift, number) = key
  ShownNotice {
    shift,
    number,
    item: crossing.items[notice.item_id],
    condition: notice.condition,
    note: notice.note,
    keeper: name_at(db, notice.keeper_id, notice.renames),
    raised: notice.raised,
    fate: match notice.ending {
      none => if db.handovers.has((id, shift)) { :open_at_handover } else { :open }
      some(:cancelled(keeper_id, at)) =>
        :cancelled(name_at(db, keeper_id, notice.renames_at_cancel), at)
      some(:repaired(repair)) => :repaired(ShownRepair(db, repair))
      some(:withdrawn) => :withdrawn
    },
  }
}
