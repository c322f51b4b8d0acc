// Finished handovers, as the page shows them.
import fields
import extra/data_table { Query, ServerPage }
import server/backend { User }
import ./access
import ./book { Handover }
import ./crossing { Crossing }
import ./equipment { Item }
import ./faults { Origin }
import ./names { name_at }
import ./notices { ShownNotice }
import ./repairs { Remedy }
import ./sorting { Line, Verdict }
import ./state { State }

pub data Report {
  key number: Int,
  finished: Moment,
  outgoing: Text,
  incoming: Text,
  outgoing_saved: Moment?,
  incoming_saved: Moment?,
  shift_began: Moment,
  shift_keepers: List<Text>,
  findings: List<Finding>,
  notices: List<ShownNotice>,
}

pub data Finding { item: Item, line: Line, origin: Origin? }

// A handover's row in the book. It has no origins, since dating a loss may take a long look back.
pub data Summary {
  key number: Int,
  finished: Moment,
  outgoing: Text,
  incoming: Text,
  results: List<ItemResult>,
}

pub Summary is fields.Fields

// `remedy` is what the inspector first did to the item after this handover.
pub data ItemResult { item: Item, verdict: Verdict, remedy: Remedy? }

// Returns none until both lists are saved.
export query get(user: User, db: State, id: Text, number: Int) -> Report? {
  claim if succeeds and result is some(page) {
    db.crossings.row(id) is some(hut) and notices.lists_shift(db, id, hut, number, page.notices)
  }

  crossing = access.visible_crossing(db, user, id)
  report(db, id, crossing, number, try db.handovers.get((id, number)))
}

// One page of the book, newest first.
export query page(user: User, db: State, id: Text, query: Query) -> ServerPage<Summary> {
  crossing = access.visible_crossing(db, user, id)
  keys = query.page_of(db.handovers.all().under(id).reversed().keys())
  rows = db.handovers.get_all(keys.rows)
    .map(((key, handover)) => summary(db, id, crossing, key.1, handover))
  ServerPage { rows, total: keys.total, query: keys.query }
}

fn report(db: State, id: Str, crossing: Crossing, number: Int, handover: Handover) -> Report {
  Report {
    number,
    finished: handover.finished,
    outgoing: name_at(db, handover.pair.outgoing_id, handover.renames),
    incoming: name_at(db, handover.pair.incoming_id, handover.renames),
    outgoing_saved: handover.outgoing_saved,
    incoming_saved: handover.incoming_saved,
    shift_began: handover.shift_began,
    shift_keepers: handover.keeper_ids.map(keeper_id => name_at(db, keeper_id, handover.renames)),
    findings: crossing.items.filter_map(item => {
      line = try handover.lines.get(item.id)
      origin = line.since.map(since => faults.origin_of(db, id, item.id, since, number))
      Finding { item, line, origin }
    }),
    notices: notices.of_shift(db, id, crossing, number),
  }
}

fn summary(db: State, id: Str, crossing: Crossing, number: Int, handover: Handover) -> Summary {
  Summary {
    number,
    finished: handover.finished,
    outgoing: name_at(db, handover.pair.outgoing_id, handover.renames),
    incoming: name_at(db, handover.pair.incoming_id, handover.renames),
    results: crossing.items.filter_map(item => ItemResult {
      item,
      verdict: try handover.lines.get(item.id)?.verdict,
      remedy: db.repairs.get((id, number, item.id))?.done.first()?.remedy,
    }),
  }
}
