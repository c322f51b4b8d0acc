// Searching the tables of faults and notices.
import test_tabs { BrowserTab, css }
import server/scenarios
import ./helpers { Crew, hand_over, raising }
import ./main { play }

with scenarios, test_tabs

const green_flag = 3

// The table of faults, on either screen, and the Faults screen's table of notices.
const faults = "main :not(.notices, .notices *)"
const notices = ".notices"

// The items in the rows that a search leaves, in the order of their names.
fn found(tab: BrowserTab, place: Str, words: Str) -> List<Text> {
  tab.type(css("{place} input[type=search]"), words)
  tab.texts(css("{place} tbody td:first-child strong")).sorted()
}

test "a search finds a row by its condition, its verdict and the keepers in its dispute" {
  play(() => {
    Crew { id, inspector, amr, badr, dina } = Crew()
    hand_over(id, amr, "fggggg", badr, "fggggg")
    hand_over(id, badr, "fgggmf", dina, "fgggmg")
    tab = inspector.open_tab("/")
    for address in ["/", "/crossings/{id}/faults"] {
      tab.visit("{address}?lang=ar")
      expect found(tab, faults, "مفقود") == ["الصفارة"]
      tab.visit("{address}?lang=en")
      expect found(tab, faults, "Missing") == ["Whistle"]
      expect found(tab, faults, "Faulty") == ["Red lamp", "Telephone"]
      expect found(tab, faults, "Inherited") == ["Red lamp"]
      expect found(tab, faults, "New") == ["Whistle"]
      expect found(tab, faults, "Dina") == ["Telephone"]
      expect found(tab, faults, "Badr") == ["Telephone", "Whistle"]
    }

    dina.client.send(raising(id, green_flag, :missing))
    tab.visit("/")
    expect found(tab, faults, "Missing") == ["Green flag", "Whistle"]
    tab.visit("/crossings/{id}/faults")
    expect found(tab, notices, "Missing") == ["Green flag"]
  })
}
