// A keeper's own list. The first to be saved is sealed, and the second finishes the handover.
import calls { Edit }
import server/backend { Tx, User }
import server/private_rows { Private }
import ./access
import ./book { Marks }
import ./crossing { Crossing }
import ./handovers
import ./rules
import ./sorting { Condition, Mark, Note }
import ./state { State }

// One row of the form. It has no condition until the keeper chooses one.
pub data Entry { key item_id: Int, condition: Condition?, note: Note }

pub data Checklist { handover_id: Text, entries: List<Entry>, is_saved: Bool }

// Returns none unless the user is one of the keepers of a handover that's under way.
export query mine(user: User, db: State, id: Text) -> Checklist? {
  crossing = access.visible_crossing(db, user, id)
  open = try db.shift_at(id).handover
  if not open.pair.has(user.id) { return none }
  saved = access.own_list(db, user.id, id)
  Checklist {
    handover_id: open.id,
    entries: to_entries(crossing, saved),
    is_saved: saved is not none,
  }
}

export mutation save(
  user: User,
  edit db: State,
  edit tx: Tx,
  id: Text,
  handover_id: Text,
  change: Edit<List<Entry>>,
) -> List<Entry> {
  crossing = access.visible_crossing(db, user, id)
  open = handovers.still_open(db.shift_at(id), handover_id)
  access.check_takes_part(tx.user_id, open.pair)
  entries = change.over(to_entries(crossing, access.own_list(db, tx.user_id, id)))
  marks = to_marks(crossing, entries)

  if db.sealed_lists.get(id) is some(sealed) and sealed.owner != tx.user_id {
    book.finish_handover(edit db, id, open.pair, sealed, marks, tx.now)
  } else {
    db.sealed_lists.put(id, Private(tx.user_id, marks))
  }

  entries
}

fn to_entries(crossing: Crossing, saved: Marks?) -> List<Entry> {
  crossing.items_in_use().map(item => {
    mark = saved?.by_item.get(item.id)
    Entry { item_id: item.id, condition: mark?.condition, note: mark?.note else "" }
  })
}

fn to_marks(crossing: Crossing, entries: [Entry]) -> Marks {
  claim if succeeds { rules.covers_the_hut(result.by_item, crossing) }

  if entries.map(entry => entry.item_id) != crossing.items_in_use().map(item => item.id) {
    fail calls.invalid("That list doesn't match the hut's equipment.")
  }

  var by_item = Map<Int, Mark>()
  for entry in entries {
    condition = entry.condition else fail calls.invalid("Mark every item before you save.")
    by_item[entry.item_id] = Mark { condition, note: entry.note }
  }

  Marks { by_item }
}
