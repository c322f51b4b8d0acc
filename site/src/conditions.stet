// The words and signs for what a keeper says of an item.
import icons { Icon }
import messages { translate }
import ../../src/sorting { Condition }

pub fn condition_name(condition: Condition) -> Text {
  match condition {
    :good => translate("Good")
    :faulty => translate("Faulty")
    :missing => translate("Missing")
  }
}

pub view ConditionText(condition: Condition) {
  <span class="condition is-{condition.name}">
    match condition {
      :good => <Icon name={icons.check}/>
      :faulty => <Icon name={icons.triangle_alert}/>
      :missing => <Icon name={icons.circle_dashed}/>
    }
    {condition_name(condition)}
  </span>
}

pub fn mark_words(condition: Condition, note: Str) -> Text { "{condition_name(condition)} {note}" }

pub view MarkText(condition: Condition, note: Str) {
  <div class="mark">
    <ConditionText condition={condition}/>
    if not note.is_blank() { <q dir="auto">{note}</q> }
  </div>
}
