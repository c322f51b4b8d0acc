// What's said of a fault, wherever it's shown. A function that ends in `_words` gives a table's
// search the text of the view that follows it.
import messages { translate }
import ../../src/crossings { Standing }
import ../../src/faults { Fault, Outcome }
import ../../src/repairs { Remedy, ShownRepair }
import ../../src/sorting { Condition }
import ./conditions { ConditionText, condition_name }
import ./times { day_and_time }

table Say            | text: Literal? {
  shifts(count: Int) | `{count, plural, one {# shift} other {# shifts}}`
}

Say is translated

pub fn shifts_text(count: Int) -> Text { say(:shifts(count)) }

pub fn outcome_name(outcome: Outcome) -> Text {
  match outcome {
    :open => translate("Open")
    :repaired => translate("Repaired")
    :replaced => translate("Replaced")
    :found_good => translate("Found good")
    :withdrawn => translate("Withdrawn")
  }
}

pub fn remedy_name(remedy: Remedy) -> Text {
  outcome_name(if remedy == :repaired { :repaired } else { :replaced })
}

pub fn open_fault(standing: Standing) -> Fault? {
  if standing.fault?.outcome == :open { standing.fault } else { none }
}

pub fn symptom_words(fault: Fault) -> Text {
  outgoing = condition_name(fault.line.outgoing.condition)
  dispute = fault.dispute else return "{outgoing} {fault.note}"
  incoming = condition_name(fault.line.incoming.condition)
  "{dispute.outgoing}: {outgoing} / {dispute.incoming}: {incoming} {fault.note}"
}

// What the keepers last said, which is two things if they disagreed.
pub view Symptom(fault: Fault) {
  <div class="mark">
    <span class="symptom">
      if fault.dispute is some(dispute) {
        <Said keeper={dispute.outgoing} condition={fault.line.outgoing.condition}/>
        " / "
        <Said keeper={dispute.incoming} condition={fault.line.incoming.condition}/>
      } else {
        <ConditionText condition={fault.line.outgoing.condition}/>
      }
    </span>
    if not fault.note.is_empty() { <q dir="auto">{fault.note}</q> }
  </div>
}

view Said(keeper: Str, condition: Condition) {
  <span><bdi>{keeper}</bdi>": "<ConditionText condition={condition}/></span>
}

pub fn repair_words(repair: ShownRepair) -> Text {
  "{repair.note} {signature_words(repair.inspector, repair.recorded)}"
}

pub view RepairText(repair: ShownRepair) {
  <div class="mark">
    if not repair.note.is_blank() { <q dir="auto">{repair.note}</q> }
    <Signature name={repair.inspector} at={repair.recorded}/>
  </div>
}

pub fn signature_words(name: Str, at: Moment) -> Text { "{name} · {day_and_time(at)}" }

pub view Signature(name: Str, at: Moment) {
  <small class="muted"><bdi>{name}</bdi>" · {day_and_time(at)}"</small>
}
