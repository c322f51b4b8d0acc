// Faults aren't saved. Each is read from the book, as a run of handovers that report one item.
import server/backend { User }
import ./access
import ./blame
import ./crossing { Crossing }
import ./equipment { Item }
import ./names { name_at }
import ./notices
import ./repairs { ItemInShift, Permission, Remedy, Repair, ShownRepair }
import ./sorting { Line, Verdict }
import ./state { State }

pub type Outcome = open | repaired | replaced | found_good | withdrawn

// A handover that reported a problem with an item.
pub data Sighting { crossing_id: Text, number: Int, item_id: Int }

// `line` is what was said at the last handover that reported the fault. Its repair belongs to the
// shift after that one, which is in `target`.
pub data Fault {
  crossing: Text,
  item: Item,
  origin: Origin,
  line: Line,
  dispute: Dispute?,
  shifts: Int,
  note: Text,
  outcome: Outcome,
  target: ItemInShift,
  repair: ShownRepair?,
  may_record: Permission,
  may_take_back: Permission,
}

// The names of the two keepers whose marks differed.
pub data Dispute { outgoing: Text, incoming: Text }

// The handover that first reported a fault, and how it was sorted there. Only a new fault names the
// keepers of that shift. If the item went missing later, `missing_since` is the handover that
// reported that, and the rest is about the earlier fault.
pub data Origin {
  number: Int,
  reported: Moment,
  verdict: Verdict,
  keepers: List<Text>,
  missing_since: Int?,
  first_noticed: Noticed?,
}

// The earliest notice that was still open when a fault was first reported.
pub data Noticed { keeper: Text, raised: Moment, note: Text }

// Every fault that the crossing has had, beginning with those that were reported last.
export query history(user: User, db: State, id: Text) -> List<Fault> {
  crossing = access.visible_crossing(db, user, id)
  var latest_sightings = Map<(Int, Int), Sighting>()
  for row in db.handovers.all().under(id).reversed() {
    for item_id, line in row.value().lines {
      since = line.since else continue
      _ = latest_sightings.get_or_insert((item_id, since), Sighting {
        crossing_id: id,
        number: row.key().1,
        item_id,
      })
    }
  }

  latest_sightings.values().filter_map(latest => fault_at(user, db, crossing, latest))
}

spec fn is_as_in_book(db: State, id: Str, item_id: Int, origin: Origin) -> Bool {
  page = db.handovers.row((id, origin.number)) else return false
  origin.reported == page.finished
    and origin.verdict == page.lines.get(item_id)?.verdict
    and if origin.verdict == :new {
      origin.keepers == page.keeper_ids.map(keeper_id => name_at(db, keeper_id, page.renames))
    } else {
      origin.keepers.is_empty()
    }
}

spec fn is_marked_missing(db: State, id: Str, number: Int, item_id: Int) -> Bool {
  blame.line_in(db, id, number, item_id) is some(line)
    and (line.outgoing.condition == :missing or line.incoming.condition == :missing)
}

// A loss is dated to the first of the unbroken run of reports, ending with the one that's shown, in
// which either keeper marked the item missing. It's left out if the fault began with that run.
spec fn dates_the_loss(db: State, id: Str, item_id: Int, shown: Int, origin: Origin) -> Bool {
  if origin.missing_since is some(lost) {
    origin.number < lost <= shown
      and not is_marked_missing(db, id, lost - 1, item_id)
      and every number in lost..=shown { is_marked_missing(db, id, number, item_id) }
  } else {
    not is_marked_missing(db, id, shown, item_id)
      or every number in origin.number..=shown { is_marked_missing(db, id, number, item_id) }
  }
}

spec fn is_left_open(db: State, id: Str, shift: Int, item_id: Int, number: Int) -> Bool {
  db.notices.row((id, shift, number)) is some(notice)
    and notice.item_id == item_id
    and notice.ending is none
}

// "First noticed" is the earliest of the item's notices that were open at that shift's handover.
spec fn is_first_notice(db: State, id: Str, shift: Int, item_id: Int, told: Noticed?) -> Bool {
  first = told else return not notices.has_unended(db, id, shift, item_id)
  any number: Int {
    is_left_open(db, id, shift, item_id, number)
      and db.notices.row((id, shift, number)) is some(notice)
      and first.raised == notice.raised
      and first.note == notice.note
      and first.keeper == name_at(db, notice.keeper_id, notice.renames)
      and every earlier: Int {
        earlier >= number or not is_left_open(db, id, shift, item_id, earlier)
      }
  }
}

// How a fault began, as it's told beside its report at the handover `shown`.
pub fn origin_of(db: State, id: Str, item_id: Int, since: Int, shown: Int) -> Origin {
  claim result.number == since and is_as_in_book(db, id, item_id, result)
  claim dates_the_loss(db, id, item_id, shown, result)
  claim is_first_notice(db, id, since, item_id, result.first_noticed)

  first = db.handovers.get((id, since)) else panic("a finished handover stays in the book")
  verdict = first.lines.get(item_id)?.verdict else panic("that handover reported the item")
  keeper_ids: List<Text> = if verdict == :new { first.keeper_ids } else { [] }
  keepers = keeper_ids.map(keeper_id => name_at(db, keeper_id, first.renames))
  missing_since = later_loss(db, id, item_id, since, shown)
  first_noticed = earliest_notice(db, id, since, item_id)
  Origin { number: since, reported: first.finished, verdict, keepers, missing_since, first_noticed }
}

fn earliest_notice(db: State, id: Str, shift: Int, item_id: Int) -> Noticed? {
  claim is_first_notice(db, id, shift, item_id, result)

  raised = db.notices.all_with_key(it => it.item, (id, shift, item_id)).to_list()
  (key, first) = try raised.filter(((_, notice)) => notice.ending is none).min_by(((at, _)) => at.2)
  prove is_left_open(db, id, shift, item_id, key.2)
  Noticed {
    keeper: name_at(db, first.keeper_id, first.renames),
    raised: first.raised,
    note: first.note,
  }
}

fn later_loss(db: State, id: Str, item_id: Int, since: Int, shown: Int) -> Int? {
  for number in reverse since..=shown {
    invariant every later in number + 1..=shown { is_marked_missing(db, id, later, item_id) }

    line = db.line_at(id, number, item_id) else panic("a fault is reported at each handover")
    if line.outgoing.condition != :missing and line.incoming.condition != :missing {
      return if number == shown { none } else { number + 1 }
    }
  }

  none
}

// Returns none if that handover has no problem with the item.
pub fn fault_at(user: User, db: State, crossing: Crossing, latest: Sighting) -> Fault? {
  claim if result is some(fault) {
    is_as_in_book(db, latest.crossing_id, latest.item_id, fault.origin)
      and dates_the_loss(db, latest.crossing_id, latest.item_id, latest.number, fault.origin)
  }

  claim if result?.origin is some(origin) {
    is_first_notice(db, latest.crossing_id, origin.number, latest.item_id, origin.first_noticed)
  }

  // No report is left out, and a fault has lasted one shift for each handover that reported it.
  claim if blame.has_sound_book(db) {
    (result is not none) == blame.is_reported(db, latest.crossing_id, latest.number, latest.item_id)
  }

  claim if blame.has_sound_book(db) and result is some(fault) {
    blame.is_one_fault(db, latest.crossing_id, latest.item_id, fault.origin.number, latest.number)
      and fault.shifts == latest.number - fault.origin.number + 1
  }

  // Nobody is named unless the item was agreed good as that shift began, or was repaired during it.
  claim if blame.has_sound_book(db)
      and result is some(fault)
      and not fault.origin.keepers.is_empty() {
    blame.began_in_order(db, latest.crossing_id, fault.origin.number, latest.item_id)
  }

  Sighting { crossing_id: id, number, item_id } = latest
  line = try db.line_at(id, number, item_id)
  since = try line.since
  proof if blame.has_sound_book(db) { blame.dates_are_true(db, id, item_id, since, number) }
  item = crossing.items[item_id]
  target = ItemInShift { crossing_id: id, shift: number + 1, item_id }
  repair: Repair? = repairs.made(db, target).first()
  is_found_good = db.line_at(id, target.shift, item_id)?.verdict == :good
  origin = origin_of(db, id, item_id, since, number)
  Fault {
    crossing: crossing.sign.name,
    item,
    origin,
    line,
    dispute: if line.verdict == :disputed { dispute_at(db, id, number) } else { none },
    shifts: number - since + 1,
    note: latest_note(db, latest, origin),
    outcome: outcome_of(repair?.remedy, is_found_good, item.is_withdrawn),
    target,
    repair: repair.map(done => ShownRepair(db, done)),
    may_record: if repair is none {
      repairs.may_record(user, db, crossing, target, none)
    } else {
      :denied
    },
    may_take_back: repair.map(done => repairs.may_take_back(user, db, crossing, target, done.id))
      else :denied,
  }
}

fn dispute_at(db: State, id: Str, number: Int) -> Dispute? {
  (pair, renames) = try db.handovers.read((id, number), page => (copy page.pair, page.renames))
  Dispute {
    outgoing: name_at(db, pair.outgoing_id, renames),
    incoming: name_at(db, pair.incoming_id, renames),
  }
}

table outcome_of(remedy: Remedy?, is_found_good: Bool, is_withdrawn: Bool) -> Outcome {
  some(:repaired) | _     | _     => :repaired
  some(:replaced) | _     | _     => :replaced
  none            | true  | _     => :found_good
  none            | false | true  => :withdrawn
  none            | false | false => :open
}

// Keepers seldom describe a fault again once it's in the book, so this looks back for a note, as
// far as the notice that came before the fault's first report.
fn latest_note(db: State, latest: Sighting, origin: Origin) -> Text {
  for number in reverse origin.number..=latest.number {
    line = db.line_at(latest.crossing_id, number, latest.item_id) else continue
    if not line.incoming.note.is_blank() { return line.incoming.note }
    if not line.outgoing.note.is_blank() { return line.outgoing.note }
  }

  if origin.first_noticed is some(first) and not first.note.is_blank() { first.note } else { "" }
}
