// What an inspector does to set up a crossing.
import calls
import unicode
import server/backend { Staff, Tx }
import ./crossing { Crossing, Sign }
import ./state { State }

export mutation open_crossing(_: Staff, edit db: State, edit tx: Tx, sign: Sign) -> Text {
  id = tx.new_id()
  check_name_is_free(db, id, sign.name)
  db.crossings.insert(id, Crossing { sign })
  id
}

fn check_name_is_free(db: State, id: Str, name: Str) {
  for row in db.crossings.all() {
    if row.key() != id and name_key(row.value().sign.name) == name_key(name) {
      fail calls.invalid("Another crossing has that name.", field: "name")
    }
  }
}

// Names that differ only in their case or their spaces read as the same name.
fn name_key(name: Str) -> Text { unicode.name_key(name.words().list().join(" ")) }
