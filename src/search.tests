// Searching the tables of faults and notices.
import test_tabs { BrowserTab, css }
import text_search
import server/scenarios { wait }
import ./helpers {
  Crew, begin_handover, green_flag, green_lamp, hand_over, put_on_duty, raising, red_flag, red_lamp,
  renaming_self, repairing, telephone, whistle,
}
import ./main { play }
import ./notices
import ./people
import ./setup
import ./spelling { can_be_seen }

with scenarios, test_tabs

// These end a selector, to keep it to the table of faults or to the table of notices.
const faults = ":not(.notices *)"
const raised = ":is(.notices *)"

// The items in the rows that a search leaves, in the order of their names.
fn found(tab: BrowserTab, place: Str, words: Str) -> List<Text> {
  tab.type(css("input[type=search]{place}"), words)
  tab.texts(css("tbody td:first-child strong{place}")).sorted()
}

test "a search finds a row by its condition, its verdict and the keepers in its dispute" {
  play(() => {
    Crew { id, inspector, amr, badr, dina } = Crew()
    hand_over(id, amr, "fggggg", badr, "fggggg")
    hand_over(id, badr, "fgggmf", dina, "fgggmg")
    tab = inspector.open_tab("/")
    for address in ["/", "/crossings/{id}/faults"] {
      tab.visit("{address}?lang=ar")
      expect found(tab, faults, "مفقود") == ["الصفارة"]
      tab.visit("{address}?lang=en")
      expect found(tab, faults, "Missing") == ["Whistle"]
      expect found(tab, faults, "Faulty") == ["Red lamp", "Telephone"]
      expect found(tab, faults, "Inherited") == ["Red lamp"]
      expect found(tab, faults, "New") == ["Whistle"]
      expect found(tab, faults, "Dina") == ["Telephone"]
      expect found(tab, faults, "Badr") == ["Telephone", "Whistle"]
    }

    dina.client.send(raising(id, green_flag, :missing))
    tab.visit("/")
    expect found(tab, faults, "Missing") == ["Green flag", "Whistle"]
    tab.visit("/crossings/{id}/faults")
    expect found(tab, raised, "Missing") == ["Green flag"]
  })
}

// A book with every kind of row and cell, each written at a time of its own.
fn write_varied_book(crew: Crew) {
  Crew { id, inspector, amr, badr, dina } = crew
  hand_over(id, amr, "fggggg", badr, "fggggg", note: "Cracked lens")
  for item_id in [green_lamp, green_flag, whistle, telephone] {
    wait(67m)
    badr.client.send(
      raising(id, item_id, if item_id == green_lamp { :missing } else { :faulty }, "Seen{item_id}")
    )
  }

  put_on_duty(inspector, id, dina)
  wait(67m)
  dina.client.send(Server.notices.cancel(id, 2, 1))
  wait(67m)
  inspector.send(repairing(id, 2, telephone, :replaced, note: "Borrowed"))
  inspector.send(Server.setup.add_item(id, :other, "Gate key"))
  gate_key = telephone + 1
  wait(24h)
  hand_over(id, dina, "mfffmff", amr, "mffgmgf")
  inspector.send(repairing(id, 3, red_flag, note: "Stitched"))
  amr.client.send(raising(id, gate_key))
  inspector.send(Server.setup.withdraw_item(id, gate_key))
  wait(67m)
  hand_over(id, amr, "mgggmf", badr, "mgggmg")
  for item_id in [green_flag, red_lamp, green_flag] {
    wait(67m)
    badr.client.send(raising(id, item_id, :missing))
  }

  _ = dina.client.send(renaming_self("Dina", "دينا"))
}

// What each row says, apart from its buttons' labels.
fn rows(tab: BrowserTab, place: Str) -> List<Text> {
  var shown = tab.texts(css("tbody tr:has(strong){place}"))
  for label in Set.of(tab.texts(css("tbody button{place}"))) {
    shown = shown.map(row => row.replace(label, ""))
  }

  shown
}

fn check_finds_every_word(tab: BrowserTab, place: Str) {
  every_row = rows(tab, place)
  expect every_row.size >= 3
  for word in Set.of(every_row.flat_map(row => row.words().list().map(it => Text(it)))) {
    if not can_be_seen(word) { continue }
    tab.type(css("input[type=search]{place}"), word)
    showing = every_row.filter(row => text_search.contains(row, word))
    expect (word, rows(tab, place)) == (word, showing)
  }
}

test "a search for any word in a table finds just the rows that show it" {
  set_time_limit(3m)
  play(() => {
    (crew, language) = (Crew(), each("en", "ar"))
    write_varied_book(crew)

    // In place of a button, these two readers are told why they can't record a repair.
    reader = match each("free", "in a handover", "on duty") {
      "in a handover" => {
        _ = begin_handover(crew.id, crew.amr)
        crew.inspector
      }
      "on duty" => {
        crew.inspector.send(repairing(crew.id, 4, telephone))
        crew.inspector.send(Server.people.set_role(crew.badr.id, :inspector))
        crew.badr.client
      }
      else => crew.inspector
    }

    tab = reader.open_tab("/?lang={language}")
    check_finds_every_word(tab, faults)
    tab.visit("/crossings/{crew.id}/faults?lang={language}")
    for place in [faults, raised] { check_finds_every_word(tab, place) }
  })
}
