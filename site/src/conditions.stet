// The words and signs for what a keeper says of an item.
import icons
import messages { translate }
import ../../src/sorting { Condition }
import ./phrases { Phrase, quoted }

pub fn condition_name(condition: Condition) -> Text {
  match condition {
    :good => translate("Good")
    :faulty => translate("Faulty")
    :missing => translate("Missing")
  }
}

pub fn condition_phrase(condition: Condition) -> Phrase {
  name = condition_name(condition)
  match condition {
    :good => :label("condition is-good", name, icons.check)
    :faulty => :label("condition is-faulty", name, icons.triangle_alert)
    :missing => :label("condition is-missing", name, icons.circle_dashed)
  }
}

pub fn mark_phrase(condition: Condition, note: Str) -> Phrase {
  :div("mark", [condition_phrase(condition), quoted(note)])
}
