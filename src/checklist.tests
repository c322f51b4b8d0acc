// Filling in a list on the page.
import test_tabs { BrowserTab, css }
import server/scenarios { becomes_true, wait }
import ./helpers {
  Crew, begin_handover, green_flag, green_lamp, mark, red_flag, red_lamp, save_list,
  sign_in_by_form, sign_in_instead, telephone, tick, whistle,
}
import ./main { play }
import ./people
import ./sorting { Condition }

with scenarios, test_tabs

fn choice(item: Int, letter: u8) -> Text {
  position = "gfm".find(letter) else panic("there are three marks")
  css(".check:nth-child({item + 1}) .choice:nth-child({position + 1}) input")
}

// A g, an f, an m or a dash for each item, in either language.
fn marks_on(tab: BrowserTab) -> Text {
  var marks = ""
  for item in red_lamp..=telephone {
    chosen = "gfm".bytes.filter(letter => tab.is_checked(choice(item, letter)))
    expect chosen.size <= 1
    marks.push(chosen.first() else '-')
  }

  marks
}

fn taking_over(crew: Crew) -> BrowserTab {
  tab = crew.dina.client.open_tab("/crossings/{crew.id}")
  tab.click("Take over from Amr")
  tab
}

// The simulated browser ignores arrow keys on radio buttons, and keeps no pages for Back. Measuring
// moves a test to Chromium.
fn use_real_browser(tab: BrowserTab) { _ = tab.bounding_box(css("main")) }

test "an arrow key on the telephone leaves the other five good" {
  play(() => {
    tab = taking_over(Crew())
    use_real_browser(tab)
    tick(tab, "gggggg")
    tab.press(each("up", "left", "down", "right"))
    expect marks_on(tab) is "gggggf" | "gggggm"
  })
}

test "Right, on the red lamp's Missing, doesn't mark the green lamp" {
  play(() => {
    tab = taking_over(Crew())
    use_real_browser(tab)
    tick(tab, "m")
    tab.press("right")
    expect marks_on(tab) == "g-----" and tab.is_visible("1 of 6 marked")
  })
}

test "from any choice, each arrow key moves to another of that item's, and marks no other item" {
  set_time_limit(3m)
  play(() => {
    (Crew { id, dina, .. }, language, is_correcting) = (Crew(), each("en", "ar"), each(false, true))
    _ = begin_handover(id, dina)
    if is_correcting { save_list(id, dina, "gfmgfm") }
    tab = dina.client.open_tab("/crossings/{id}/handovers/1?lang={language}")
    use_real_browser(tab)
    if is_correcting {
      tab.click(if language == "en" { "Correct my list" } else { "تصحيح كشفي" })
    }

    for item in [red_flag, red_lamp, telephone] {
      tab.click(choice(item, 'g'))
      others = marks_on(tab)
      for key in ["up", "down", "left", "right"] {
        var visited = List<u8>()
        for _ in 0..3 {
          tab.press(key)
          marks = marks_on(tab)
          expect (marks[..item], marks[item + 1..]) == (others[..item], others[item + 1..])
          visited.push(marks[item])
        }

        expect visited.sorted() == "fgm".bytes
      }
    }
  })
}

// ## Leaving a list unsaved

// All that the form shows of the list, and any message about it.
fn list_on(tab: BrowserTab) -> Text {
  notes = [red_lamp, green_lamp, red_flag, green_flag, whistle, telephone].filter_map(item => {
    if tab.count(note_field(item)) == 0 or tab.value(note_field(item)).is_empty() { return none }
    "{item}:{tab.value(note_field(item))}"
  })

  ([marks_on(tab)] + notes + tab.texts(css("#notices")).filter(text => not text.is_empty())).join(
    " "
  )
}

fn note_field(item: Int) -> Text { css(".check:nth-child({item + 1}) .note input") }

fn fill_in(tab: BrowserTab) {
  tick(tab, "fgggmf")
  tab.type("Note on Telephone", "No dial tone")
}

fn look_at_hut(tab: BrowserTab) {
  tab.click("Mit Ghamr")
  tab.click(css(".duty a.button"))
}

fn change_hands(tab: BrowserTab, to: Str) {
  sign_in_instead(tab, to)
  tab.click(css(".duty a.button"))
}

test "an unsaved list is as it was left, after a link, Back and Forward" {
  play(() => {
    tab = taking_over(Crew())
    fill_in(tab)
    look_at_hut(tab)
    expect list_on(tab) == "fgggmf {telephone}:No dial tone"
    tab.back()
    tab.forward()
    expect list_on(tab) == "fgggmf {telephone}:No dial tone"
    expect tab.stored_keys(each(:local, :session, :device, :tab, :unsent)).is_empty()

    tab.click("Save my list")
    expect tab.texts(css(".sealed .condition"))
      == ["Faulty", "Good", "Good", "Good", "Missing", "Faulty"]
    expect tab.is_visible("No dial tone")
  })
}

test "a list with no note comes back, and so does a note on an item that's good" {
  play(() => {
    tab = taking_over(Crew())
    tick(tab, "fgggmf")
    look_at_hut(tab)
    expect list_on(tab) == "fgggmf"

    tab.type("Note on Telephone", "Crackles")
    tab.click("Telephone: Good")
    look_at_hut(tab)
    expect list_on(tab) == "fgggmg {telephone}:Crackles"
  })
}

test "a reload or signing out clears an unsaved list, and the next keeper sees none of it" {
  play(() => {
    tab = taking_over(Crew())
    fill_in(tab)
    tab.reload()
    expect tab.is_visible("0 of 6 marked") and not tab.screen().contains("No dial tone")

    fill_in(tab)
    look_at_hut(tab)
    for name in ["Amr", "Dina"] {
      change_hands(tab, name)
      expect list_on(tab) == "------"
    }
  })
}

test "nothing of an unsaved list shows in the next handover" {
  play(() => {
    tab = taking_over(Crew())
    fill_in(tab)
    if each(false, true) { tab.click("Mit Ghamr") }
    for label in ["Call off", "Call it off", "Take over from Amr"] { tab.click(label) }
    expect list_on(tab) == "------"
  })
}

test "if her session ends, whoever signs in next sees none of her unsaved list" {
  play(() => {
    crew = Crew()
    tab = taking_over(crew)
    fill_in(tab)
    for is_disabled in [true, false] {
      crew.inspector.send(Server.people.set_disabled(crew.dina.id, is_disabled))
      wait(30s)
    }

    sign_in_by_form(tab, "Amr", "a-password")
    expect list_on(tab) == "------"
  })
}

test "Back doesn't bring a list to whoever has the phone after a sign-out" {
  play(() => {
    tab = taking_over(Crew())
    use_real_browser(tab)
    fill_in(tab)
    tab.click("Mit Ghamr")
    change_hands(tab, "Amr")
    for _ in 0..2 { tab.back() }
    expect becomes_true(10s, () => tab.is_visible("0 of 6 marked"))
    expect list_on(tab) == "------"
  })
}

test "an unsaved list doesn't undo what was saved from another device meanwhile" {
  play(() => {
    crew = Crew()
    tab = taking_over(crew)
    fill_in(tab)
    tab.click("Mit Ghamr")
    save_list(crew.id, crew.dina, "gggggg")
    wait(3s)
    for label in ["See my list", "Correct my list"] { tab.click(label) }
    expect list_on(tab) == "gggggg"

    for label in ["Whistle: Missing", "Mit Ghamr"] { tab.click(label) }
    save_list(crew.id, crew.dina, "fggggg", note: "Dim")
    wait(3s)
    tab.click("See my list")
    expect list_on(tab) == "fgggmg {red_lamp}:Dim"
    tab.click("Save my list")
    expect tab.texts(css(".sealed .condition"))
      == ["Faulty", "Good", "Good", "Good", "Missing", "Good"]
  })
}

test "a correction that's saved after she has left isn't offered again" {
  play(() => {
    tab = taking_over(Crew())
    fill_in(tab)
    for label in ["Save my list", "Correct my list", "Whistle: Good"] { tab.click(label) }
    tab.set_network(:late_request(5s))
    for label in ["Save my list", "Mit Ghamr"] { tab.click(label) }
    wait(10s)
    tab.click("See my list")
    expect tab.texts(css(".sealed .condition"))
      == ["Faulty", "Good", "Good", "Good", "Good", "Faulty"]
  })
}

type Position = Int where red_lamp <= it <= telephone
type Wording = blank | short | too_long
type Trip = by_links | by_back | back_and_forward | by_the_book | in_arabic

type Step =
  | mark(Position, Condition)
  | write(Position, Wording)
  | leave(Trip)
  | save_and_correct
  | cancel
  | reload
  | lend_phone
  | call_off(from_hut: Bool)

type Story = List<Step> where 6 <= it.size <= 10

data Paper { marks: List<u8> = List.filled(6, u8('-')), notes: List<Text> = List.filled(6, "") }

fn Paper.text(self) -> Text {
  var text = @marks.utf8_lossy()
  for item, note in @notes {
    if not note.is_empty() { text.add(" {item}:{note}") }
  }

  text
}

fn go_and_return(tab: BrowserTab, trip: Trip) {
  match trip {
    :by_links => look_at_hut(tab)
    :by_back => {
      tab.click("Crossings")
      tab.back()
    }
    :back_and_forward => {
      tab.back()
      tab.forward()
    }
    :by_the_book => {
      for label in ["Mit Ghamr", "Book", "Hut", css(".duty a.button")] { tab.click(label) }
    }
    :in_arabic => {
      for label in ["العربية", "Mit Ghamr", css(".duty a.button"), "English"] { tab.click(label) }
    }
  }
}

// The form has to show what she'd have on paper, after every step.
fn play_out(story: [Step]) {
  tab = taking_over(Crew())
  var paper = Paper {}, saved: Paper? = none
  for step in story {
    match step {
      :mark(item, condition) => {
        paper.marks[item] = condition.name[0]
        tab.click(choice(item, condition.name[0]))
      }
      :write(item, wording) => {
        if tab.count(note_field(item)) == 0 {
          paper.marks[item] = 'f'
          tab.click(choice(item, 'f'))
        }

        paper.notes[item] = ["", "Bent", "x".repeat(201)][Int(wording)]
        tab.type(note_field(item), paper.notes[item])
      }
      :leave(trip) => go_and_return(tab, trip)
      :save_and_correct if paper.notes.all(note => note.size <= 200) => {
        paper.marks = paper.marks.map(letter => if letter == '-' { 'g' } else { letter })
        tick(tab, paper.marks.utf8_lossy())
        tab.click("Save my list")
        saved = paper
      }
      :cancel if saved is some(sealed) => {
        tab.click("Cancel")
        paper = sealed
      }
      :save_and_correct | :cancel => {}
      :reload => {
        tab.reload()
        paper = saved else Paper {}
      }
      :lend_phone => {
        change_hands(tab, "Amr")
        expect list_on(tab) == "------"
        change_hands(tab, "Dina")
        paper = saved else Paper {}
      }
      :call_off(from_hut) => {
        if from_hut { tab.click("Mit Ghamr") }
        for label in ["Call off", "Call it off", "Take over from Amr"] { tab.click(label) }
        (paper, saved) = (Paper {}, none)
      }
    }

    if paper == saved and tab.is_visible("Correct my list") { tab.click("Correct my list") }
    expect (step, list_on(tab)) == (step, paper.text())
  }
}

test "whatever a keeper does, the form shows her own unsaved list, and nothing else" (
  story: Story,
) {
  set_time_limit(5m)
  play(() => play_out(story))
}

test "every way of leaving keeps a first list and a correction, until the handover ends" {
  set_time_limit(2m)
  leave = Step.leave(each(Trip.all))
  play(() => play_out([
    :mark(red_lamp, :missing), leave,
    :write(green_lamp, :too_long), leave,
    :write(green_lamp, :short), :mark(green_lamp, :good), leave,
    :save_and_correct, :write(green_lamp, :blank), :mark(red_flag, :faulty), leave, leave,
    :save_and_correct, :write(telephone, :short), leave,
    :cancel, leave,
    :write(whistle, :short), :call_off(false), leave,
  ]))
}
