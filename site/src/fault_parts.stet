// What's said of a fault, wherever it's shown.
import messages { translate }
import ../../src/crossings { Standing }
import ../../src/faults { Fault, Outcome }
import ../../src/repairs { Remedy, ShownRepair }
import ../../src/sorting { Condition }
import ./conditions { condition_phrase }
import ./phrases { Phrase, quoted }
import ./times { day_and_time }

table Say            | text: Literal? {
  shifts(count: Int) | `{count, plural, one {# shift} other {# shifts}}`
}

Say is translated

pub fn shifts_text(count: Int) -> Text { say(:shifts(count)) }

pub fn outcome_name(outcome: Outcome) -> Text {
  match outcome {
    :open => translate("Open")
    :repaired => translate("Repaired")
    :replaced => translate("Replaced")
    :found_good => translate("Found good")
    :withdrawn => translate("Withdrawn")
  }
}

pub fn remedy_name(remedy: Remedy) -> Text {
  outcome_name(if remedy == :repaired { :repaired } else { :replaced })
}

pub fn open_fault(standing: Standing) -> Fault? {
  if standing.fault?.outcome == :open { standing.fault } else { none }
}

// What the keepers last said, which is two things if they disagreed.
pub fn symptom_phrase(fault: Fault) -> Phrase {
  (outgoing, incoming) = (fault.line.outgoing.condition, fault.line.incoming.condition)
  marks: List<Phrase> = if fault.dispute is some(dispute) {
    [said(dispute.outgoing, outgoing), :words(" / "), said(dispute.incoming, incoming)]
  } else {
    [condition_phrase(outgoing)]
  }

  :div("mark", [:span("symptom", marks), quoted(fault.note)])
}

fn said(keeper: Str, condition: Condition) -> Phrase {
  :span(none, [:name(keeper), :words(": "), condition_phrase(condition)])
}

pub fn repair_phrase(repair: ShownRepair) -> Phrase {
  :div("mark", [quoted(repair.note), signature(repair.inspector, repair.recorded)])
}

pub fn signature(name: Str, at: Moment) -> Phrase { :signed(name, " · {day_and_time(at)}") }
