// Words together with their markup. A table has to search what it draws, and can't read a view. So
// whatever may be in a cell is written once, as a Phrase, which can be both drawn and read.
import icons { Drawing, Icon }
import ../../src/equipment { Kind }
import ./items { Picture }

pub type Phrase =
  | blank
  | words(Text)
  | name(Text)  // a person's, which may run in either direction
  | note(Text)  // what someone typed, in quotes
  | signed(name: Text, after_name: Text)
  | label(class: HtmlName, Text, icon: Drawing?)
  | strong(class: HtmlName, Text)
  | small(class: HtmlName, Text, tip: Text?)
  | link(class: HtmlName?, Text, Href)
  | pictured(class: HtmlName, Text, Kind)
  | span(class: HtmlName?, List<Phrase>)
  | div(class: HtmlName?, List<Phrase>)

// This adds no words of its own, since a search wouldn't find them.
pub view PhraseText(phrase: Phrase) {
  match phrase {
    :blank => {}
    :words(text) => "{text}"
    :name(text) => <bdi>{text}</bdi>
    :note(text) => <q dir="auto">{text}</q>
    :signed(name, text) => <small class="muted"><bdi>{name}</bdi>{text}</small>
    :label(class, text, icon) => <span class={class}>
      if icon is some(drawing) { <Icon name={drawing}/> }
      {text}
    </span>
    :strong(class, text) => <strong class={class}>{text}</strong>
    :small(class, text, tip) => <small class={class} data-tip={tip}>{text}</small>
    :link(class, text, address) => <a class={class} href={address}>{text}</a>
    :pictured(class, text, kind) => <div class={class}>
      <Picture kind={kind}/><strong>{text}</strong>
    </div>
    :span(class, parts) => <span class={class}>
      for i, part in parts if part is not :blank key i { <PhraseText phrase={part}/> }
    </span>
    :div(class, parts) => <div class={class}>
      for i, part in parts if part is not :blank key i { <PhraseText phrase={part}/> }
    </div>
  }
}

// All that it shows. Each element begins a new word, but plain words run on, as in "Badr: ".
pub fn Phrase.text(self) -> Text {
  match self {
    :blank => ""
    :words(text) => text
    :signed(name, text) => " {name}{text}"
    :name(text) | :note(text) | :strong(_, text) | :pictured(_, text, _) => " {text}"
    :label(_, text, _) | :small(_, text, _) | :link(_, text, _) => " {text}"
    :span(_, parts) | :div(_, parts) => {
      var all = ""
      for part in parts { all.add(part.text()) }
      all
    }
  }
}

pub fn quoted(note: Str) -> Phrase {
  if note.is_blank() { :blank } else { :note(note) }
}
