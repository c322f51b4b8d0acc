// Each item's name and picture.
import messages { translate }
import ../../src/equipment { Item, Kind }

pub fn kind_name(kind: Kind) -> Text {
  match kind {
    :red_lamp => translate("Red lamp")
    :green_lamp => translate("Green lamp")
    :red_flag => translate("Red flag")
    :green_flag => translate("Green flag")
    :whistle => translate("Whistle")
    :telephone => translate("Telephone")
    :other => translate("Something else")
  }
}

pub fn item_name(item: Item) -> Text {
  label = item.label.trim()
  if item.kind == :other { return label }
  if label.is_empty() { kind_name(item.kind) } else { "{kind_name(item.kind)} ({label})" }
}

pub view Picture(kind: Kind) {
  <svg class="picture {kind.name}" viewBox="0 0 48 48" aria-hidden="true">
    match kind {
      :red_lamp | :green_lamp => {
        <path d="M18 13a6 7 0 0 1 12 0"/>
        <path class="metal" d="M17 13h14l4 5v19l2 4H11l2-4V18z"/>
        <circle class="signal" cx="24" cy="27" r="7"/>
      }
      :red_flag | :green_flag => {
        <path class="signal" d="M13 10q7-4 13 0t13 0v17q-7 4-13 0t-13 0z"/>
        <path d="M13 7v35"/>
      }
      :whistle => {
        <path class="brass" d="M6 17h14v4h6v-4h3a10 10 0 1 1-10 9L6 24z"/>
        <circle cx="29" cy="27" r="3"/>
        <circle cx="39" cy="17" r="3"/>
      }
      :telephone => {
        <path class="metal" d="M19 20h10l9 13v6H10v-6z"/>
        <path class="metal" d="M7 21q-1-11 17-11t17 11h-8l-1-5H16l-1 5z"/>
        <circle class="brass" cx="24" cy="30" r="5"/>
      }
      :other => {
        <path class="brass" d="M8 18h32v20H8z"/>
        <path d="M18 18v-6h12v6M8 27h32M24 24v6"/>
      }
    }
  </svg>
}
