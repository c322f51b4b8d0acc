// The rules for the two lists, from being saved to being a page, and for how a page is sorted.
part of rules

pub fn keep_for_book(before: State, after: State, edit tx: Tx) {
  fixed_pages = after.handovers.all_old_rows(before.handovers, _ => false)
  kept_fixed_pages = tx.keeps_rule("a finished handover never changes", fixed_pages)
  proved require kept_fixed_pages

  as_sealed = after.handovers.all_changes(before.handovers, (key, _, handover) => {
    has_sealed_list(before, key.0, handover, tx.user_id)
  })

  kept_as_sealed = tx.keeps_rule("the sealed list goes into the book as it was written", as_sealed)
  proved require kept_as_sealed

  right_shift = after.handovers.all_changes(before.handovers, (key, _, added) => {
    ends_its_shift(before, after, key.0, key.1, added else return true, tx.now)
  })

  kept_right_shift =
    tx.keeps_rule("a page is of the handover and the shift that it ends", right_shift)
  proved require kept_right_shift

  all_marked = after.sealed_lists.all_changes(before.sealed_lists, (id, _, list) => {
    is_complete(list else return true, after.crossings.get(id))
  })
    and after.handovers.all_changes(before.handovers, (key, _, added) => {
      handover = added else return true
      covers_the_hut(handover.lines, after.crossings.get(key.0))
    })

  kept_all_marked = tx.keeps_rule("each keeper marks every item that's in use", all_marked)
  proved require kept_all_marked

  true_times = after.sealed_lists.all_changes(before.sealed_lists, (_, _, list) => {
    was_saved_at(list else return true, tx.now)
  })
    and after.handovers.all_changes(before.handovers, (key, _, handover) => {
      has_true_times(before, key.0, handover, tx.now)
    })

  kept_true_times = tx.keeps_rule("a list has the time at which it was last saved", true_times)
  proved require kept_true_times

  // The next rule implies this one. It stays because it's SPEC.md's own promise, and the harm that
  // matters most: if the verdicts are ever redefined, it still stops a keeper being wrongly blamed.
  fair_blame = after.handovers.all_changes(before.handovers, (key, _, handover) => {
    blames_fairly(before, key.0, key.1, handover)
  })

  kept_fair_blame =
    tx.keeps_rule("a fault is new only if the item was agreed good or repaired", fair_blame)
  proved require kept_fair_blame

  right_verdicts = after.handovers.all_changes(before.handovers, (key, _, added) => {
    handover = added else return true
    handover.lines.all((item_id, line) => has_right_verdict(before, key.0, key.1, item_id, line))
  })

  kept_right_verdicts =
    tx.keeps_rule("a verdict follows from the two marks and the item's past", right_verdicts)
  proved require kept_right_verdicts

  right_dates = after.handovers.all_changes(before.handovers, (key, _, added) => {
    handover = added else return true
    handover.lines.all((item_id, line) => has_right_date(before, key.0, key.1, item_id, line))
  })

  kept_right_dates = tx.keeps_rule("a problem keeps the date of its first report", right_dates)
  proved require kept_right_dates
}

// One of its keepers finishes a handover, and the other's marks are exactly those that they sealed.
fn has_sealed_list(before: State, id: Str, added: Handover?, user_id: Str) -> Bool {
  Handover { pair, lines, .. } = added else return true
  sealed = before.sealed_lists.get(id) else return false
  marks = sealed.read(private_rows.read_as(sealed.owner)) else return false
  is_outgoing = sealed.owner == pair.outgoing_id

  takes_part(pair, user_id)
    and takes_part(pair, sealed.owner)
    and sealed.owner != user_id
    and lines.all((item_id, _) => marks.by_item.has(item_id))
    and marks.by_item.all((item_id, mark) => {
      lines.get(item_id) is some(line)
        and mark == (if is_outgoing { line.outgoing } else { line.incoming })
    })
}

// A page has the number, the two keepers and the times of the handover that was under way, and
// names just those who had that shift. The next shift begins with it.
fn ends_its_shift(
  before: State,
  after: State,
  id: Str,
  number: Int,
  handover: Handover,
  now: Moment,
) -> Bool {
  ended = before.shifts.get(id) else return false
  number == ended.number
    and ended.handover?.pair == handover.pair
    and handover.keeper_ids == ended.keeper_ids
    and handover.shift_began == ended.began
    and handover.finished == now
    and handover.renames == before.renames
    and after.shifts.get(id) is some(next)
    and next.number == number + 1
    and next.began == now
}

// There's an entry for each item that's in use at the crossing, and for no other.
pub fn covers_the_hut<T>(by_item: Map<Int, T>, crossing: Crossing?) -> Bool {
  items = (crossing else return false).items
  items.all(item => item.is_withdrawn or by_item.has(item.id))
    and by_item.all((item_id, _) => items.any(item => item.id == item_id and not item.is_withdrawn))
}

fn is_complete(sealed: Private<Marks>, crossing: Crossing?) -> Bool {
  marks = sealed.read(private_rows.read_as(sealed.owner)) else return false
  covers_the_hut(marks.by_item, crossing)
}

fn was_saved_at(sealed: Private<Marks>, now: Moment) -> Bool {
  sealed.read(private_rows.read_as(sealed.owner))?.saved == now
}

// The list that was sealed keeps its time, or its lack of one. The other is being saved now.
fn has_true_times(before: State, id: Str, added: Handover?, now: Moment) -> Bool {
  Handover { pair, outgoing_saved, incoming_saved, .. } = added else return true
  sealed = before.sealed_lists.get(id) else return false
  marks = sealed.read(private_rows.read_as(sealed.owner)) else return false
  if sealed.owner == pair.outgoing_id {
    outgoing_saved == marks.saved and incoming_saved == now
  } else {
    incoming_saved == marks.saved and outgoing_saved == now
  }
}

fn blames_fairly(before: State, id: Str, number: Int, added: Handover?) -> Bool {
  handover = added else return true
  handover.lines.all(
    (item_id, line) => line.verdict != :new or began_good(before, id, number, item_id)
  )
}

pub fn has_right_verdict(db: State, id: Str, number: Int, item_id: Int, line: Line) -> Bool {
  keepers_agree = line.outgoing.condition == line.incoming.condition
  is_agreed_fault = keepers_agree and line.outgoing.condition != :good
  match line.verdict {
    :good => keepers_agree and not is_agreed_fault
    :new => is_agreed_fault and began_good(db, id, number, item_id)
    :inherited => is_agreed_fault and not began_good(db, id, number, item_id)
    :disputed => not keepers_agree
  }
}

// A problem keeps the date that the previous handover gave it, unless it has been repaired since.
// Any other is dated to this handover.
pub fn has_right_date(db: State, id: Str, number: Int, item_id: Int, line: Line) -> Bool {
  if line.outgoing.condition == :good and line.incoming.condition == :good {
    return line.since is none
  }

  if began_good(db, id, number, item_id) { return line.since == number }
  line.since == (db.handovers.get((id, number - 1))?.lines.get(item_id)?.since else number)
}

fn began_good(db: State, id: Str, number: Int, item_id: Int) -> Bool {
  if db.repairs.has((id, number - 1, item_id)) { return true }
  db.handovers.get((id, number - 1)) is some(previous)
    and previous.lines.get(item_id) is some(line)
    and line.outgoing.condition == :good
    and line.incoming.condition == :good
}
