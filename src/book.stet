// The book of finished handovers, and how a page is added to it.
import server/private_rows
import server/private_rows { Private }
import ./crossing { Pair, Shift }
import ./rules
import ./sorting { Line, Mark, Past }
import ./state { State }

// One keeper's list, by item id, and when they last saved it. Older releases didn't keep that.
pub data Marks { by_item: Map<Int, Mark>, saved: Moment? = none }

// A finished handover has the number of the shift that it ended. `keeper_ids` had the hut during
// that shift, and `lines` is by item id. It has the time of each list that had one.
pub data Handover {
  pair: Pair,
  keeper_ids: List<Text>,
  shift_began: Moment,
  finished: Moment,
  outgoing_saved: Moment? = none,
  incoming_saved: Moment? = none,
  lines: Map<Int, Line>,
  renames: Int = 0,  // This fixes the names on it, as names.stet explains.
}

// Opens the sealed list, writes both lists into the book, and gives the incoming keeper the hut.
pub fn finish_handover(
  edit db: State,
  id: Str,
  pair: Pair,
  sealed: Private<Marks>,
  take second: Marks,
  now: Moment,
) {
  // The sealed list is never opened without the handover going into the book.
  claim old db.shifts.row(id) is some(ended) and db.handovers.row((id, ended.number)) is not none

  if not pair.has(sealed.owner) { panic("a sealed list is removed along with its handover") }
  shift = db.shift_at(id)
  first: Marks = sealed.read(private_rows.read_as(sealed.owner)) else never
  (outgoing, incoming) = if sealed.owner == pair.outgoing_id {
    (first, second)
  } else {
    (second, first)
  }

  lines = compare_lists(db, id, shift.number, outgoing, incoming)
  handover = Handover {
    pair,
    keeper_ids: shift.keeper_ids,
    shift_began: shift.began,
    finished: now,
    outgoing_saved: outgoing.saved,
    incoming_saved: incoming.saved,
    lines,
    renames: db.renames,
  }

  db.handovers.insert((id, shift.number), handover)
  db.sealed_lists.remove(id)
  db.shifts.put(id, Shift { number: shift.number + 1, began: now, keeper_ids: [pair.incoming_id] })
}

fn compare_lists(
  db: State,
  id: Str,
  number: Int,
  outgoing: Marks,
  incoming: Marks,
) -> Map<Int, Line> {
  claim every item_id, line in result {
    rules.has_right_verdict(db, id, number, item_id, line)
      and rules.has_right_date(db, id, number, item_id, line)
  }

  // Each line has both keepers' marks, and no mark is left out.
  claim every item_id, line in result {
    outgoing.by_item.get(item_id) == line.outgoing
      and incoming.by_item.get(item_id) == line.incoming
  }

  claim every item_id, _ in outgoing.by_item { result.has(item_id) }
  claim every item_id, _ in incoming.by_item { result.has(item_id) }

  if not incoming.by_item.all((item_id, _) => outgoing.by_item.has(item_id)) {
    panic("the hut is frozen during a handover")
  }

  previous = db.handovers.get((id, number - 1))
  var lines = Map<Int, Line>()
  for item_id, outgoing_mark in outgoing.by_item {
    incoming_mark = incoming.by_item.get(item_id) else panic("the hut is frozen during a handover")
    past = Past {
      line: previous?.lines.get(item_id),
      is_repaired: db.repairs.has((id, number - 1, item_id)),
    }

    lines[item_id] = sorting.compare(outgoing_mark, incoming_mark, past, number)
  }

  lines
}
