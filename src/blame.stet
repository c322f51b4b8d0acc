// What's true of a whole book, however long it grows. `State.rules` judges one change at a time,
// and this shows that the changes add up to what a keeper needs.
import ./book { Handover }
import ./sorting { Line }
import ./state { State }

// Whether a line follows from the item's line at the previous handover, and any repair since.
fn follows(line: Line, number: Int, previous: Line?, was_repaired: Bool) -> Bool {
  has_problem = line.outgoing.condition != :good or line.incoming.condition != :good
  since = line.since else return not has_problem and line.verdict == :good
  if not has_problem or line.verdict == :good { return false }
  if was_repaired { return since == number }
  if previous?.since is some(first) { return since == first and line.verdict != :new }
  since == number and (previous is not none or line.verdict != :new)
}

pub spec fn line_in(db: State, id: Str, number: Int, item_id: Int) -> Line? {
  db.handovers.row((id, number))?.lines.get(item_id)
}

// A page is from a shift that has ended, and follows from the book and the repairs as they stand
// now, and not just as they stood when it was written.
pub spec fn is_sound(db: State, id: Str, number: Int, page: Handover) -> Bool {
  db.shifts.row(id) is some(shift)
    and 1 <= number < shift.number
    and every item_id, line in page.lines {
      previous = line_in(db, id, number - 1, item_id)
      follows(line, number, previous, is_repaired(db, id, number - 1, item_id))
    }
}

pub spec fn has_sound_book(db: State) -> Bool { has_sound_pages(db) and counts_from_one(db) }

pub spec fn counts_from_one(db: State) -> Bool {
  every id: Text {
    if db.shifts.row(id) is some(shift) { shift.number >= 1 }
  }
}

spec fn has_sound_pages(db: State) -> Bool {
  every key: (Text, Int) {
    if db.handovers.row(key) is some(page) { is_sound(db, key.0, key.1, page) }
  }
}

pub proof fn new_book_is_sound() { claim has_sound_book(State {}) }

pub fn are_all_pages_sound(db: State) -> Bool {
  claim if result { has_sound_pages(db) }

  for row in db.handovers.all() {
    if not is_sound_page(db, row.key().0, row.key().1, row.value()) { return false }
  }

  true
}

fn is_sound_page(db: State, id: Str, number: Int, page: Handover) -> Bool {
  claim result == is_sound(db, id, number, page)

  shift = db.shifts.get(id) else return false
  if not (1 <= number < shift.number) { return false }
  previous = db.handovers.get((id, number - 1))
  page.lines.all((item_id, line) => {
    follows(line, number, previous?.lines.get(item_id), db.repairs.has((id, number - 1, item_id)))
  })
}

// ## What follows from that

pub spec fn is_reported(db: State, id: Str, number: Int, item_id: Int) -> Bool {
  line_in(db, id, number, item_id) is some(line)
    and (line.outgoing.condition != :good or line.incoming.condition != :good)
}

pub spec fn is_repaired(db: State, id: Str, number: Int, item_id: Int) -> Bool {
  db.repairs.row((id, number, item_id)) is not none
}

// The item was agreed good at the handover that began this shift, or was repaired during it.
pub spec fn began_in_order(db: State, id: Str, shift: Int, item_id: Int) -> Bool {
  is_repaired(db, id, shift - 1, item_id)
    or (line_in(db, id, shift - 1, item_id) is not none
      and not is_reported(db, id, shift - 1, item_id))
}

// The handovers from `first` to `latest` report one fault, from its beginning.
pub spec fn is_one_fault(db: State, id: Str, item_id: Int, first: Int, latest: Int) -> Bool {
  is_unbroken = every number in first..=latest { is_reported(db, id, number, item_id) }
  is_unrepaired = every number in first..latest { not is_repaired(db, id, number, item_id) }
  is_no_older =
    not is_reported(db, id, first - 1, item_id) or is_repaired(db, id, first - 1, item_id)
  1 <= first <= latest and is_unbroken and is_unrepaired and is_no_older
}

// This is about any line that reports a problem, and the handover `first` that it's dated to.
pub proof fn dates_are_true(db: State, id: Str, item_id: Int, first: Int, latest: Int) {
  require has_sound_book(db) and line_in(db, id, latest, item_id)?.since == first
  decreases latest
  claim is_one_fault(db, id, item_id, first, latest)

  // It's blamed on no later shift, and on its own only if that began with the item in order.
  claim every number in first..latest { line_in(db, id, number + 1, item_id)?.verdict != :new }
  claim if line_in(db, id, first, item_id)?.verdict == :new {
    began_in_order(db, id, first, item_id)
  }

  if line_in(db, id, latest - 1, item_id)?.since == first {
    dates_are_true(db, id, item_id, first, latest - 1)
  }
}
