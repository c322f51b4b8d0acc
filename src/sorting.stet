// How two keepers' marks are compared, and each problem is sorted as new, inherited or disputed.

pub type Condition = good | faulty | missing
pub type Note = Text where it.char_count() <= 200, "Keep the note to 200 characters."

// What one keeper says of one item.
pub data Mark { condition: Condition, note: Note = "" }

pub type Verdict = good | new | inherited | disputed

// What a handover says of one item. If there's a problem, `since` is the number of the handover at
// which it was first reported.
pub data Line { outgoing: Mark, incoming: Mark, verdict: Verdict, since: Int? }

pub fn Line.is_agreed_good(self) -> Bool {
  @outgoing.condition == :good and @incoming.condition == :good
}

// What the book already says of an item: its line at the previous handover, if it was on that
// list, and whether it has been repaired or replaced since.
pub data Past { line: Line? = none, is_repaired: Bool = false }

table verdict_for(keepers_agree: Bool, condition: Condition, began_good: Bool) -> Verdict {
  false | _     | _     => :disputed
  true  | :good | _     => :good
  true  | _     | true  => :new
  true  | _     | false => :inherited
}

// Makes an item's line in the handover that has this `number`.
pub fn compare(outgoing: Mark, incoming: Mark, past: Past, number: Int) -> Line {
  spec is_agreed_fault = outgoing.condition == incoming.condition and incoming.condition != :good
  spec was_agreed_good = past.line is some(earlier)
    and earlier.outgoing.condition == :good
    and earlier.incoming.condition == :good

  // These say how the brief sorts a problem.
  claim (result.verdict == :new) == (is_agreed_fault and (was_agreed_good or past.is_repaired))
  claim (result.verdict == :inherited) == (is_agreed_fault and result.verdict != :new)
  claim (result.verdict == :disputed) == (outgoing.condition != incoming.condition)

  // A problem that goes on keeps the date of its first report, and a new fault gets this one.
  claim if result.verdict != :good
      and not (was_agreed_good or past.is_repaired)
      and past.line?.since is some(first) {
    result.since == first
  }

  claim if result.verdict == :new { result.since == number }

  // A keeper isn't blamed for what they reported when they took over.
  claim if past.line is some(taking_over) and taking_over.incoming.condition != :good {
    past.is_repaired or result.verdict != :new
  }

  // Neither keeper can hide a problem that the other reports.
  claim if outgoing.condition != :good or incoming.condition != :good {
    result.verdict != :good and result.since is not none
  }

  began_good = past.is_repaired or (past.line is some(line) and line.is_agreed_good())
  verdict = verdict_for(outgoing.condition == incoming.condition, incoming.condition, began_good)
  first_reported = if began_good { number } else { past.line?.since else number }
  Line { outgoing, incoming, verdict, since: if verdict == :good { none } else { first_reported } }
}
