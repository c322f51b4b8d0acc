// The things that are kept in a hut.

pub type Kind = red_lamp | green_lamp | red_flag | green_flag | whistle | telephone | other
pub type Label = Text where it.char_count() <= 40, "Keep the label to 40 characters."

// The page names an item by its kind, in the reader's language. The label tells two of a kind
// apart, and is the whole name of an `other`. An id is the item's position in its crossing's list,
// from which nothing is ever removed.
pub data Item { key id: Int, kind: Kind, label: Label = "", is_withdrawn: Bool = false }

// A new crossing has one of each.
pub fn usual_items() -> List<Item> {
  Kind.all.filter(kind => kind != :other).map(kind => Item { id: Int(kind), kind })
}
