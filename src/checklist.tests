// Filling in a list on the page.
import test_tabs { BrowserTab, css }
import server/scenarios
import ./helpers { Crew, begin_handover, save_list, tick }
import ./main { play }

with scenarios, test_tabs

fn choice(item: Int, letter: u8) -> Text {
  position = "gfm".find(letter) else panic("there are three marks")
  css(".check:nth-child({item + 1}) .choice:nth-child({position + 1}) input")
}

// A g, an f, an m or a dash for each item, in either language.
fn marks_on(tab: BrowserTab) -> Text {
  var marks = ""
  for item in 0..6 {
    chosen = "gfm".bytes.filter(letter => tab.is_checked(choice(item, letter)))
    expect chosen.size <= 1
    marks.push(chosen.first() else '-')
  }

  marks
}

fn taking_over(crew: Crew) -> BrowserTab {
  tab = crew.dina.client.open_tab("/crossings/{crew.id}")
  tab.click("Take over from Amr")
  tab
}

// The simulated browser ignores arrow keys on radio buttons. Measuring moves a test to Chromium.
fn use_real_keys(tab: BrowserTab) { _ = tab.bounding_box(css("main")) }

test "an arrow key on the telephone leaves the other five good" {
  play(() => {
    tab = taking_over(Crew())
    use_real_keys(tab)
    tick(tab, "gggggg")
    tab.press(each("up", "left", "down", "right"))
    expect marks_on(tab) is "gggggf" | "gggggm"
  })
}

test "Right, on the red lamp's Missing, doesn't mark the green lamp" {
  play(() => {
    tab = taking_over(Crew())
    use_real_keys(tab)
    tick(tab, "m")
    tab.press("right")
    expect marks_on(tab) == "g-----" and tab.is_visible("1 of 6 marked")
  })
}

test "from any choice, each arrow key moves to another of that item's, and marks no other item" {
  set_time_limit(3m)
  play(() => {
    (Crew { id, dina, .. }, language, is_correcting) = (Crew(), each("en", "ar"), each(false, true))
    _ = begin_handover(id, dina)
    if is_correcting { save_list(id, dina, "gfmgfm") }
    tab = dina.client.open_tab("/crossings/{id}/handovers/1?lang={language}")
    use_real_keys(tab)
    if is_correcting {
      tab.click(if language == "en" { "Correct my list" } else { "تصحيح كشفي" })
    }

    for item in [2, 0, 5] {
      tab.click(choice(item, 'g'))
      others = marks_on(tab)
      for key in ["up", "down", "left", "right"] {
        var visited = List<u8>()
        for _ in 0..3 {
          tab.press(key)
          marks = marks_on(tab)
          expect (marks[..item], marks[item + 1..]) == (others[..item], others[item + 1..])
          visited.push(marks[item])
        }

        expect visited.sorted() == "fgm".bytes
      }
    }
  })
}
