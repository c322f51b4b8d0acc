// What an inspector does to set up a crossing.
import calls { Edit }
import server/backend { Staff, Tx }
import ./access
import ./crossing { Crossing, Shift, Sign }
import ./equipment { Item, Kind, Label }
import ./notices
import ./spelling { check_can_be_seen, name_key }
import ./state { State }

export mutation open_crossing(_: Staff, edit db: State, edit tx: Tx, sign: Sign) -> Text {
  id = tx.new_id()
  check_name(db, id, sign.name)
  db.crossings.insert(id, Crossing { sign, items: equipment.usual_items() })
  db.shifts.insert(id, Shift { number: 1, began: tx.now })
  id
}

export mutation change_sign(
  staff: Staff,
  edit db: State,
  edit tx: Tx,
  id: Text,
  change: Edit<Sign>,
) -> Sign {
  crossing = access.crossing_to_change(db, staff, tx, id)
  sign = change.over(crossing.sign)
  check_name(db, id, sign.name)
  db.crossings.put(id, Crossing { ..crossing, sign })
  sign
}

export mutation add_item(
  staff: Staff,
  edit db: State,
  edit tx: Tx,
  id: Text,
  kind: Kind,
  label: Label,
) {
  var crossing = access.crossing_to_change(db, staff, tx, id)
  db.shift_at(id).check_no_handover()
  if kind == :other and name_key(label).is_empty() {
    fail calls.invalid("Say what the item is.", field: "label")
  }

  item = Item { id: crossing.items.size, kind, label }
  if crossing.items_in_use().any(other => share_a_name(item, other)) {
    fail calls.invalid("The hut has one already. Give this one its own label.", field: "label")
  }

  crossing.items.push(item)
  db.crossings.put(id, crossing)
}

export mutation withdraw_item(staff: Staff, edit db: State, edit tx: Tx, id: Text, item_id: Int) {
  var crossing = access.crossing_to_change(db, staff, tx, id)
  db.shift_at(id).check_no_handover()
  if crossing.items.get(item_id) is none { fail calls.not_found("The hut has no such item.") }
  crossing.items[item_id].is_withdrawn = true
  if crossing.items_in_use().is_empty() {
    fail calls.invalid("The hut needs at least one item to check.")
  }

  db.crossings.put(id, crossing)
  notices.change_endings(edit db, id, item_id, from: none, to: :withdrawn)
}

fn check_name(db: State, id: Str, name: Str) {
  check_can_be_seen(name)
  for row in db.crossings.all() {
    if row.key() != id and name_key(row.value().sign.name) == name_key(name) {
      fail calls.invalid("Another crossing has that name.", field: "name")
    }
  }
}

// What the page calls each kind, in English and in Arabic.
table kind_names(kind: Kind) -> [Str; 2] {
  :red_lamp   => ["Red lamp", "الفانوس الأحمر"]
  :green_lamp => ["Green lamp", "الفانوس الأخضر"]
  :red_flag   => ["Red flag", "الراية الحمراء"]
  :green_flag => ["Green flag", "الراية الخضراء"]
  :whistle    => ["Whistle", "الصفارة"]
  :telephone  => ["Telephone", "التليفون"]
  :other      => ["", ""]
}

// Keepers go by the names on their lists, where an `other` has only its label.
fn share_a_name(item: Item, other: Item) -> Bool {
  taken = name_keys(other)
  name_keys(item).any(key => taken.has(key))
}

fn name_keys(item: Item) -> List<Text> {
  label = name_key(item.label)
  if item.kind == :other { return [label] }
  kind_names(item.kind)
    .map(name => name_key(if label.is_empty() { name } else { "{name} ({label})" }))
}
