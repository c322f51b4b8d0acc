// The words and signs for how an item was sorted.
import icons { Icon }
import locale
import messages { translate }
import ../../src/faults { Origin }
import ../../src/sorting { Verdict }
import ./phrases { Phrase }
import ./times { day_and_time }

table Say                                   | text: Literal? {
  began(shift: Int, keeper: Text)           | `Began in shift {shift}, kept by {keeper}`
  began_shared(shift: Int, keepers: Text)   | `Began in shift {shift}, shared by {keepers}`
  first_disputed(number: Int)               | `Disputed at handover {number}, so no shift is blamed`
  already_there(number: Int)                | `Found at its first check, handover {number}, so no shift is blamed`
  missing_since(number: Int)                | `Reported missing since handover {number}`
  earlier_began(shift: Int, keeper: Text)   | `The earlier fault began in shift {shift}, kept by {keeper}`
  earlier_shared(shift: Int, keepers: Text) | `The earlier fault began in shift {shift}, shared by {keepers}`
  earlier_disputed(number: Int)             | `The earlier fault was disputed at handover {number}, so no shift is blamed`
  earlier_there(number: Int)                | `The earlier fault was found at its first check, handover {number}, so no shift is blamed`
  first_noticed(time: Text, keeper: Text)   | `First noticed on {time} by {keeper}`
}

Say is translated

pub const display_order: List<Verdict> = [:new, :disputed, :inherited, :good]

pub fn verdict_name(verdict: Verdict) -> Text {
  match verdict {
    :good => translate("Agreed good")
    :new => translate("New")
    :inherited => translate("Inherited")
    :disputed => translate("Disputed")
  }
}

// A later loss has a line of its own, so that it isn't read as the doing of whoever is named.
fn origin_lines(origin: Origin) -> List<Text> {
  lines: List<Text> = if origin.missing_since is some(lost) {
    [say(:missing_since(lost)), earlier_beginning(origin)]
  } else {
    [beginning(origin)]
  }

  noticed = origin.first_noticed else return lines
  lines + [say(:first_noticed(day_and_time(noticed.raised), noticed.keeper))]
}

fn beginning(origin: Origin) -> Text {
  match (origin.verdict, origin.keepers) {
    (:new, [keeper]) => say(:began(origin.number, keeper))
    (:new, _) => say(:began_shared(origin.number, locale.list(origin.keepers)))
    (:disputed, _) => say(:first_disputed(origin.number))
    else => say(:already_there(origin.number))
  }
}

fn earlier_beginning(origin: Origin) -> Text {
  match (origin.verdict, origin.keepers) {
    (:new, [keeper]) => say(:earlier_began(origin.number, keeper))
    (:new, _) => say(:earlier_shared(origin.number, locale.list(origin.keepers)))
    (:disputed, _) => say(:earlier_disputed(origin.number))
    else => say(:earlier_there(origin.number))
  }
}

pub fn origin_phrase(origin: Origin) -> Phrase {
  :div("mark", origin_lines(origin).map(line => Phrase.small("origin muted", line, none)))
}

pub view Stamp(verdict: Verdict) {
  <span class="stamp is-{verdict.name}">
    match verdict {
      :good => <Icon name={icons.check}/>
      :new => <Icon name={icons.asterisk}/>
      :inherited => <Icon name={icons.history}/>
      :disputed => <Icon name={icons.equal_not}/>
    }
  </span>
}

pub fn verdict_badge(verdict: Verdict) -> Phrase {
  :label("badge verdict is-{verdict.name}", verdict_name(verdict), none)
}
