// A level crossing, as the inspector sets it up.
import ./equipment { Item }

pub type CrossingName = Text
  where not it.is_blank() and it.char_count() <= 60, "Enter a name of up to 60 characters."

pub type Place = Text where it.char_count() <= 100, "Keep this to 100 characters."

// What's painted on the crossing's sign.
pub data Sign { name: CrossingName, place: Place }

pub data Crossing { sign: Sign, keeper_ids: List<Text> = [], items: List<Item> = [] }

// The items that keepers have to check.
pub fn Crossing.items_in_use(self) -> List<Item> { @items.filter(item => not item.is_withdrawn) }
