import test_tabs { css }
import server/scenarios { wait }
import ./helpers {
  Crew, begin_handover, green_lamp, hand_over, put_on_duty, raising, red_flag, red_lamp, repairing,
  save_list, telephone, write_three_faults,
}
import ./main { play }
import ./notices
import ./setup
import ./sorting { Condition }

with scenarios

test "each fault is listed once, with how long it lasted and how it ended" with test_tabs {
  play(() => {
    Crew { id, inspector, amr, badr, dina } = Crew()
    tab = inspector.open_tab("/crossings/{id}/faults")
    expect tab.is_visible("No fault has been reported here.")

    hand_over(id, amr, "fggggg", badr, "fggggg")
    hand_over(id, badr, "fgfgmg", dina, "fgfgmg")
    inspector.send(repairing(id, 3, red_lamp))
    hand_over(id, dina, "fgfggg", amr, "fgfggg")
    hand_over(id, amr, "fgfggg", badr, "fgfggg")
    inspector.send(Server.setup.withdraw_item(id, red_flag))
    hand_over(id, badr, "fgggg", dina, "fgggg")
    hand_over(id, dina, "ggggg", amr, "fgggg")

    tab.reload()
    expect tab.texts(css(".item strong")) == ["Red lamp", "Red flag", "Red lamp", "Whistle"]
    expect tab.texts(css(".outcome")) == ["Open", "Withdrawn", "Repaired", "Found good"]
    expect tab.texts(css(".lasted")) == ["4 shifts", "3 shifts", "2 shifts", "1 shift"]
    expect tab.texts(css(".origin"))[..2]
      == ["Began in shift 3, kept by Dina", "Began in shift 2, kept by Badr"]

    // The keepers found the new whistle before the inspector had written it down.
    tab.click("Record a repair: Whistle")
    tab.click("It was replaced")
    tab.click("Record it")
    expect tab.texts(css(".outcome")) == ["Open", "Withdrawn", "Repaired", "Replaced"]
  })
}

test "a fault shows its own latest note, and leads to the handover that first reported it"
    with test_tabs {
  play(() => {
    Crew { id, inspector, amr, badr, .. } = Crew()
    hand_over(id, amr, "fggggg", badr, "fggggg", note: "Smokes")
    _ = begin_handover(id, amr)
    save_list(id, badr, "fggggg", note: "Won't light")
    save_list(id, amr, "fggggg")
    inspector.send(repairing(id, 3, red_lamp))
    wait(14h)
    hand_over(id, amr, "mggggg", badr, "mggggg")
    wait(8h)
    hand_over(id, badr, "mggggg", amr, "mggggg")

    tab = inspector.open_tab("/crossings/{id}/faults")
    expect tab.texts(css(".last-report q")) == ["Won't light"]

    // It was past midnight in Cairo, though not in the device's zone.
    tab.click("Mar 2, 2027, 1:00 AM")
    expect tab.address() == "/crossings/{id}/handovers/3"
    tab.click("Mit Ghamr")
    expect tab.is_visible("Shift 5 began Mar 2, 2027, 9:00 AM")
  })
}

// What happens to the red lamp at one handover, and in the shift after it. With no `incoming`, the
// keepers agree.
data Event { outgoing: Condition, incoming: Condition?, is_repaired: Bool }
type Story = List<Event> where it.size <= 8

// The server reads each fault back from the book. This keeps a running count instead.
data Tally { first: Int, blamed: Text, shifts: Int = 0, outcome: Outcome = :open }

test "whatever happens to an item, its faults match a running count" (story: Story) {
  set_time_limit(5m)
  play(() => {
    Crew { id, inspector, amr, badr, dina } = Crew()
    (keepers, names) = ([amr, badr, dina], ["Amr", "Badr", "Dina"])
    var tallies = List<Tally>()

    for i, event in story {
      said = [event.outgoing, event.incoming else event.outgoing]
      marks = said.map(condition => "{condition.name.first_bytes(1)}ggggg")
      hand_over(id, keepers[i % 3], marks[0], keepers[(i + 1) % 3], marks[1])

      was_open = tallies.last()?.outcome == :open
      if said.all(condition => condition == :good) {
        if was_open { tallies[tallies.size - 1].outcome = :found_good }
        continue
      }

      blamed = if i > 0 and said[0] == said[1] { names[i % 3] } else { "" }
      if not was_open { tallies.push(Tally { first: i + 1, blamed }) }
      edit tally = tallies[tallies.size - 1]
      tally.shifts += 1
      if event.is_repaired {
        inspector.send(repairing(id, i + 2, red_lamp))
        tally.outcome = :repaired
      }
    }

    shown = inspector.send(Server.faults.history(id)).map(fault => Tally {
      first: fault.origin.number,
      blamed: fault.origin.keepers.join(" "),
      shifts: fault.shifts,
      outcome: fault.outcome,
    })

    expect shown == tallies.reversed()
  })
}

test "a lamp that's lost after it broke isn't shown as the loss of the keeper who broke it"
    with test_tabs {
  play(() => {
    Crew { id, inspector, amr, badr, dina } = Crew()
    hand_over(id, amr, "gggggg", badr, "gggggg")
    hand_over(id, badr, "fggggg", dina, "fggggg")
    hand_over(id, dina, "mggggg", amr, "mggggg")
    hand_over(id, amr, "mggggg", badr, "mggggg")

    lines: List<Text> = [
      "Reported missing since handover 3",
      "The earlier fault began in shift 2, kept by Badr",
    ]
    tab = inspector.open_tab("/")
    for address in ["/", "/crossings/{id}", "/crossings/{id}/faults"] {
      tab.visit(address)
      expect tab.texts(css(".origin")) == lines and tab.texts(css(".lasted")) == ["3 shifts"]
    }

    expect tab.texts(css(".outcome")) == ["Open"]
    for number in [3, 4] {
      tab.visit("/crossings/{id}/handovers/{number}")
      expect tab.texts(css(".is-inherited .origin")) == lines
    }

    tab.visit("/crossings/{id}/handovers/2")
    expect tab.texts(css(".is-new .origin")) == ["Began in shift 2, kept by Badr"]
  })
}

test "a loss is dated by the run of reports that ends with the one shown" with test_tabs {
  play(() => {
    Crew { id, inspector, amr, badr, dina } = Crew()
    hand_over(id, amr, "gggggg", badr, "gggggg")
    hand_over(id, badr, "ggggmf", dina, "ggggmf")
    hand_over(id, dina, "ggggmf", amr, "ggggmm")
    hand_over(id, amr, "gggggm", badr, "gggggm")
    hand_over(id, badr, "gggggf", dina, "gggggf")
    hand_over(id, dina, "gggggm", amr, "gggggm")

    (began, earlier) =
      ("Began in shift 2, kept by Badr", "The earlier fault began in shift 2, kept by Badr")
    tab = inspector.open_tab("/crossings/{id}/handovers/3")
    expect tab.texts(css(".is-inherited .origin")) == [began]  // The whistle was never faulty.
    expect tab.texts(css(".is-disputed .origin")) == ["Reported missing since handover 3", earlier]
    tab.visit("/crossings/{id}/handovers/4")
    expect tab.texts(css(".origin")) == ["Reported missing since handover 3", earlier]
    tab.visit("/crossings/{id}/handovers/5")
    expect tab.texts(css(".origin")) == [began]
    tab.visit("/crossings/{id}/handovers/6")
    expect tab.texts(css(".origin")) == ["Reported missing since handover 6", earlier]
  })
}

test "a loss is told apart from a shared shift's fault too, in both languages" with test_tabs {
  play(() => {
    Crew { id, inspector, amr, badr, dina } = Crew()
    hand_over(id, amr, "gggggg", badr, "gggggg")
    put_on_duty(inspector, id, dina)
    hand_over(id, dina, "fggggg", amr, "fggggg")
    hand_over(id, amr, "mggggg", badr, "mggggg")

    tab = amr.client.open_tab("/crossings/{id}")
    expect tab.is_visible("The earlier fault began in shift 2, shared by Badr and Dina")
    tab.click("العربية")
    expect tab.is_visible("مُبلَّغ عن فقده منذ التسليم 3")
    expect tab.has_text(css(".origin"), "بدأ العطل السابق في الوردية 2")
  })
}

// A short story seldom has a fault that lasts long enough to be lost, found and lost again.
type LongStory = List<Event> where 16 <= it.size <= 20

// The server looks back from each page. This goes forward, and reads what the screens say.
test "whatever happens to an item, a later loss is dated apart from its fault, and names nobody" (
  story: LongStory,
) with test_tabs {
  set_time_limit(5m)
  play(() => {
    Crew { id, inspector, amr, badr, dina } = Crew()
    (keepers, names) = ([amr, badr, dina], ["Amr", "Badr", "Dina"])
    var pages = List<List<Text>>(), faults = List<List<Text>>()
    var first: Int? = none, lost: Int? = none, beginning = ""

    for i, event in story {
      (number, said) = (i + 1, [event.outgoing, event.incoming else event.outgoing])
      marks = said.map(condition => "{condition.name.first_bytes(1)}ggggg")
      hand_over(id, keepers[i % 3], marks[0], keepers[number % 3], marks[1])
      if said.all(condition => condition == :good) {
        first = none
        pages.push([])
        continue
      }

      if first is none {
        (first, lost) = (number, none)
        faults.insert(0, [])
        beginning = if said[0] != said[1] {
          "Disputed at handover {number}, so no shift is blamed"
        } else if number == 1 {
          "Found at its first check, handover 1, so no shift is blamed"
        } else {
          "Began in shift {number}, kept by {names[i % 3]}"
        }
      }

      lost = if said.has(:missing) { lost else number } else { none }
      faults[0] = if lost is some(since) and lost != first {
        earlier = beginning
          .replace("Began", "began")
          .replace("Disputed", "was disputed")
          .replace("Found", "was found")
        ["Reported missing since handover {since}", "The earlier fault {earlier}"]
      } else {
        [beginning]
      }

      pages.push(faults[0])
      if event.is_repaired {
        inspector.send(repairing(id, number + 1, red_lamp))
        first = none
      }
    }

    tab = inspector.open_tab("/crossings/{id}/faults")
    expect tab.texts(css(".origin")) == faults.flat_map(lines => lines)
    for i, lines in pages {
      tab.visit("/crossings/{id}/handovers/{i + 1}")
      expect tab.texts(css(".origin")) == lines
    }
  })
}

test "a dispute names the keeper who gave each of its latest marks" with test_tabs {
  play(() => {
    Crew { id, inspector, amr, badr, dina } = Crew()
    hand_over(id, amr, "gfgggg", badr, "fggggg")
    hand_over(id, badr, "gggggg", dina, "mggggg")

    tab = inspector.open_tab("/")
    for address in ["/", "/crossings/{id}"] {
      tab.visit(address)
      expect tab.texts(css(".symptom")) == ["Badr: Good / Dina: Missing"]
    }

    tab.click("Faults")
    expect tab.texts(css(".symptom")) == ["Badr: Good / Dina: Missing", "Amr: Faulty / Badr: Good"]
  })
}

test "a fault is first noticed by the earliest notice that was open at its first report"
    with test_tabs {
  play(() => {
    Crew { id, inspector, amr, badr, dina } = Crew()
    amr.client.send(raising(id, red_lamp))
    hand_over(id, amr, "gggggg", badr, "gggggg")
    for item_id in [green_lamp, red_lamp, red_lamp] {
      badr.client.send(raising(id, item_id, :missing))
      wait(1h)
    }

    put_on_duty(inspector, id, dina)
    dina.client.send(Server.notices.cancel(id, 2, 2))
    dina.client.send(raising(id, red_lamp))
    hand_over(id, dina, "fggggg", amr, "fggggg")
    amr.client.send(raising(id, red_lamp))
    hand_over(id, amr, "mggggg", badr, "mggggg")

    noticed = "First noticed on Mar 1, 2027, 1:00 PM by Badr"
    tab = inspector.open_tab("/crossings/{id}/handovers/2")
    expect tab.texts(css(".origin")) == ["Began in shift 2, shared by Badr and Dina", noticed]
    hut: Text = "/crossings/{id}"
    for address in ["/", hut, "{hut}/faults", "{hut}/handovers/3"] {
      tab.visit(address)
      expect tab.texts(css(".origin")) == [
        "Reported missing since handover 3",
        "The earlier fault began in shift 2, shared by Badr and Dina",
        noticed,
      ]
    }

    tab.click("العربية")
    expect tab.has_text(css(".is-inherited"), "لوحظ أول مرة في")
  })
}

test "a fault has its first notice's note, until a keeper writes one at a handover" with test_tabs {
  play(() => {
    Crew { id, inspector, amr, badr, dina } = Crew()
    for note in ["No dial tone", "Still dead"] {
      amr.client.send(raising(id, telephone, note: note))
    }

    hand_over(id, amr, "gggggf", badr, "gggggf")
    tab = inspector.open_tab("/crossings/{id}/handovers/1")
    expect tab.texts(css(".marks > div:not(.left-open) dd")) == ["Faulty", "Faulty"]

    for note in ["No dial tone", "Cable cut"] {
      if note == "Cable cut" { hand_over(id, badr, "gggggf", dina, "gggggf", note: note) }
      for address in ["/", "/crossings/{id}", "/crossings/{id}/faults"] {
        tab.visit(address)
        expect tab.texts(css(".symptom + q")) == [note]
      }
    }
  })
}

test "a fault takes a note from no notice but the one that gives its First noticed" {
  play(() => {
    Crew { id, inspector, amr, badr, .. } = Crew()
    for (item_id, note) in [
      (red_lamp, "Cancelled"),
      (red_lamp, "Smokes"),
      (green_lamp, each("", "  ")),
      (green_lamp, "Second"),
    ] {
      amr.client.send(raising(id, item_id, note: note))
    }

    amr.client.send(Server.notices.cancel(id, 1, 1))
    hand_over(id, amr, "fffggg", badr, "gffggg", note: " ")
    badr.client.send(raising(id, red_flag, note: "Already in the book"))
    hand_over(id, badr, "fffggg", amr, "fffggg")
    inspector.send(repairing(id, 3, red_lamp))
    hand_over(id, amr, "fffggg", badr, "fffggg")

    expect inspector.send(Server.faults.history(id)).map(fault => (fault.item.id, fault.note))
      == [(red_lamp, ""), (green_lamp, ""), (red_flag, ""), (red_lamp, "Smokes")]
  })
}

test "the Faults screen sorts by how long each fault lasted, and filters by its outcome"
    with test_tabs {
  play(() => {
    crew = Crew()
    write_three_faults(crew)
    tab = crew.inspector.open_tab("/crossings/{crew.id}/faults")
    expect tab.texts(css(".item strong")) == ["Red lamp", "Telephone", "Whistle"]

    tab.click("Lasted")
    expect tab.texts(css(".item strong")) == ["Whistle", "Red lamp", "Telephone"]
    expect tab.texts(css(".lasted")) == ["1 shift", "2 shifts", "3 shifts"]
    tab.click("Lasted")
    expect tab.texts(css(".item strong")) == ["Telephone", "Red lamp", "Whistle"]

    tab.click("Filter by Outcome")
    expect tab.texts(css("label:has(input[type=checkbox])")) == ["Found good 1", "Open 2"]
  })
}

test "a fault shows the incoming keeper's note if both wrote one, and is found only by that"
    with test_tabs {
  play(() => {
    crew = Crew()
    report_dead_telephone(crew)
    tab = crew.inspector.open_tab("/crossings/{crew.id}/handovers/2")
    expect tab.texts(css(".marks q")) == ["Cable cut", "No dial tone"]
    tab.visit("/crossings/{crew.id}")
    expect tab.texts(css("q")) == ["No dial tone"]

    tab.visit("/")
    tab.type(css("input[type=search]"), "dial")
    expect tab.texts(css(".item strong")) == ["Telephone"]
    tab.type(css("input[type=search]"), "Cable")
    expect tab.texts(css(".item strong")).is_empty()
  })
}

// The telephone fails in Badr's shift, and he and Dina each write a note on it.
fn report_dead_telephone(crew: Crew) {
  Crew { id, amr, badr, dina, .. } = crew
  hand_over(id, amr, "gggggg", badr, "gggggg")
  _ = begin_handover(id, dina)
  save_list(id, badr, "gggggf", note: "Cable cut")
  save_list(id, dina, "gggggf", note: "No dial tone")
}

test "an item that takes a withdrawn one's place has none of its fault" with test_tabs {
  play(() => {
    crew = Crew()
    Crew { id, inspector, amr, dina, .. } = crew
    report_dead_telephone(crew)
    inspector.send(Server.setup.withdraw_item(id, telephone))
    inspector.send(Server.setup.add_item(id, :telephone, ""))
    hand_over(id, dina, "gggggf", amr, "gggggf")

    tab = inspector.open_tab("/crossings/{id}/faults")
    expect tab.texts(css(".item strong")) == ["Telephone", "Telephone"]
    expect tab.texts(css(".outcome")) == ["Open", "Withdrawn"]
    expect tab.texts(css(".verdict")) == ["Inherited", "New"]
    expect tab.texts(css(".lasted")) == ["1 shift", "1 shift"]
    expect tab.count(css("tbody tr:first-child q")) == 0 and tab.texts(css("q")) == ["No dial tone"]
    expect tab.texts(css(".origin")) == [
      "Found at its first check, handover 3, so no shift is blamed",
      "Began in shift 2, kept by Badr",
    ]
  })
}
