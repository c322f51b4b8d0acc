// A keeper's own list. The first to be saved is sealed, and the second finishes the handover.
import calls { Edit }
import server/backend { Tx, User }
import server/private_rows { Private }
import ./access
import ./book { Marks }
import ./crossing { Crossing }
import ./handovers
import ./roster
import ./rules
import ./sorting { Condition, Mark, Note }
import ./state { State }

// One row of the form. It has no condition until the keeper chooses one.
pub data Entry { key item_id: Int, condition: Condition?, note: Note }

pub data Checklist { handover_id: Text, entries: List<Entry>, is_saved: Bool }

// Returns none unless the user is one of the keepers of a handover that's under way.
export query mine(user: User, db: State, id: Text) -> Checklist? {
  crossing = access.visible_crossing(db, user, id)
  open = try db.shift_at(id).handover
  if not open.pair.has(user.id) { return none }
  saved = access.own_list(db, user.id, id)
  Checklist {
    handover_id: open.id,
    entries: to_entries(crossing, saved),
    is_saved: saved is not none,
  }
}

export mutation save(
  user: User,
  edit db: State,
  edit tx: Tx,
  id: Text,
  handover_id: Text,
  change: Edit<List<Entry>>,
) -> List<Entry> {
  // `State.rules` can't see a request, so only these tie what's saved to what the keeper sent.
  claim if succeeds {
    any began_with: List<Entry> { typed_in(change, began_with) == result }
  }

  claim if succeeds {
    if db.sealed_lists.row(id) is not none {
      access.own_list(db, tx.user_id, id) is some(marks)
        and marks.saved == tx.now
        and every item_id, mark in marks.by_item { says(result, item_id, mark) }
    } else {
      old db.shifts.row(id) is some(ended)
        and db.handovers.row((id, ended.number)) is some(page)
        and every item_id, line in page.lines {
          is_outgoing = page.pair.outgoing_id == tx.user_id
          says(result, item_id, if is_outgoing { line.outgoing } else { line.incoming })
        }
    }
  }

  crossing = access.visible_crossing(db, user, id)
  open = handovers.still_open(db.shift_at(id), handover_id)
  access.check_takes_part(tx.user_id, open.pair)

  // An account can change during a handover. A first list is refused too, so nobody waits in vain.
  if not roster.can_work(tx, open.pair.incoming_id) {
    fail calls.invalid("The incoming keeper can't take over now, so this has to be called off.")
  }

  entries = change.over(to_entries(crossing, access.own_list(db, tx.user_id, id)))
  marks = to_marks(crossing, entries, tx.now)

  if db.sealed_lists.get(id) is some(sealed) and sealed.owner != tx.user_id {
    book.finish_handover(edit db, id, open.pair, sealed, marks, tx.now)
  } else {
    db.sealed_lists.put(id, Private(tx.user_id, marks))
  }

  entries
}

// An Edit gives what was typed only to a caller who names what its form began with.
fn typed_in(change: Edit<List<Entry>>, began_with: List<Entry>) -> List<Entry>? {
  change.over(began_with) catch _ { return none }
}

spec fn says(entries: [Entry], item_id: Int, mark: Mark) -> Bool {
  any entry in entries {
    entry.item_id == item_id and entry.condition == mark.condition and entry.note == mark.note
  }
}

fn to_entries(crossing: Crossing, saved: Marks?) -> List<Entry> {
  crossing.items_in_use().map(item => {
    mark = saved?.by_item.get(item.id)
    Entry { item_id: item.id, condition: mark?.condition, note: mark?.note else "" }
  })
}

fn to_marks(crossing: Crossing, entries: [Entry], now: Moment) -> Marks {
  claim if succeeds { result.saved == now }
  claim if succeeds { rules.covers_the_hut(result.by_item, crossing) }
  claim if succeeds {
    every item_id, mark in result.by_item { says(entries, item_id, mark) }
  }

  if entries.map(entry => entry.item_id) != crossing.items_in_use().map(item => item.id) {
    fail calls.invalid("That list doesn't match the hut's equipment.")
  }

  var by_item = Map<Int, Mark>()
  for entry in entries {
    condition = entry.condition else fail calls.invalid("Mark every item before you save.")
    by_item[entry.item_id] = Mark { condition, note: entry.note }
  }

  Marks { by_item, saved: now }
}
