// Notices from end to end, as the owner's seven cases tell them. All times are on 4 January 2027.
import calls { ExportCall }
import test_tabs { BrowserTab, css }
import server/scenarios { kill, start }
import ./crossings
import ./helpers {
  Crew, begin_handover, green_flag, hand_over, id_of, joined, new_crossing, notice_lines, posted,
  put_on_duty, raising, red_flag, red_lamp, repairing, save_list, set_time, signed_in, telephone,
  whistle,
}
import ./main { play }
import ./notices
import ./people
import ./repairs { Remedy }
import ./setup

with scenarios, test_tabs

fn first_shift() -> Crew {
  set_time("00:00")
  crew = Crew()
  nadia = joined("Nadia")
  crew.inspector.send(Server.people.set_role(id_of(crew.inspector, "Nadia"), :inspector))
  Crew { ..crew, inspector: nadia }
}

fn badrs_shift() -> Crew {
  crew = first_shift()
  hand_over(crew.id, crew.amr, "gggggg", crew.badr, "gggggg")
  crew
}

fn dead_telephone() -> Crew {
  crew = badrs_shift()
  set_time("01:30")
  crew.badr.client.send(raising(crew.id, telephone, note: "No dial tone"))
  crew
}

fn dinas_shift() -> Crew {
  crew = badrs_shift()
  set_time("06:00")
  hand_over(crew.id, crew.badr, "fggggg", crew.dina, "fggggg")
  crew
}

// Records a repair on the Hut screen, and returns the call that would take it back.
fn Crew.mend(self, name: Str, item_id: Int, remedy: Remedy = :repaired) -> ExportCall<()> {
  tab = @inspector.open_tab("/crossings/{@id}")
  for label in ["Record a repair: {name}", "It was {remedy.name}", "Record it"] { tab.click(label) }
  tab.close()
  standing = @inspector.send(Server.crossings.standings(@id))[item_id]
  Server.repairs.take_back(standing.sighting, standing.repair?.id else panic("it was recorded"))
}

fn waiting(tab: BrowserTab) -> List<Text> {
  tab.visit("/")
  items = tab.texts(css(".item strong"))
  expect tab.texts(css(".stats dd"))[0] == "{items.size}"
  items
}

test "a telephone that dies at 01:30 is waiting for repair at once" {
  play(() => {
    Crew { id, inspector, dina, .. } = dead_telephone()
    stranger = posted(inspector, new_crossing(inspector, "Zifta"), "Sami").client
    for call in [raising(id, whistle), Server.notices.cancel(id, 2, 1)] {
      expect each(dina.client, inspector).send(call) fails e and e.kind is :forbidden
      expect stranger.send(call) fails e and e.message == "That isn't one of your crossings."
    }

    kill()
    start([])
    expect waiting(inspector.open_tab("/")) == ["Telephone"]
    for client in [inspector, dina.client] {
      tab = client.open_tab("/")
      for address in ["/", "/crossings/{id}"] {
        tab.visit(address)
        expect tab.is_visible("No dial tone") and tab.is_visible("Badr · Jan 4, 2027, 1:30 AM")
      }

      expect tab.texts(css(".item-tile h3"))[0] == "Telephone"
      expect tab.texts(css(".item-tile .badge")) == ["Notice"] + List.filled(5, Text("Agreed good"))
    }
  })
}

test "a telephone that's mended before the handover is still in the book" {
  play(() => {
    crew = dead_telephone()
    Crew { id, inspector, badr, dina, .. } = crew
    set_time("03:00")
    undo_repair = crew.mend("Telephone", telephone)
    tab = inspector.open_tab("/")
    expect waiting(tab).is_empty()
    hand_over(id, badr, "gggggg", dina, "gggggg")

    tab.visit("/crossings/{id}/handovers/2")
    expect tab.texts(css(".tally dd")) == ["0", "0", "0", "6"]
    for screen in ["handovers/2", "faults"] {
      tab.visit("/crossings/{id}/{screen}")
      expect tab.texts(css(".fate")) == ["Repaired"]
      expect tab.is_visible("Nadia · Jan 4, 2027, 3:00 AM")
    }

    expect inspector.send(undo_repair) fails e and e.message.contains("so it's fixed")
  })
}

test "notices that are open at a handover don't change how it's sorted" {
  play(() => {
    Crew { id, inspector, badr, dina, .. } = dead_telephone()
    set_time("02:00")
    badr.client.send(raising(id, telephone, :missing))
    tab = inspector.open_tab("/")
    expect waiting(tab) == ["Telephone"] and tab.texts(css(".notice .condition")) == ["Missing"]
    expect tab.is_visible("Waiting since Jan 4, 2027, 1:30 AM")

    _ = begin_handover(id, dina)
    for (client, call) in [
      (badr.client, raising(id, whistle)),
      (badr.client, Server.notices.cancel(id, 2, 1)),
      (inspector, repairing(id, 1, telephone)),
    ] {
      expect client.send(call) fails e and e.message.contains("A handover is under way")
    }

    expect waiting(tab) == ["Telephone"]
    set_time("06:00")
    marks = each("mm", "gm", "gg")
    for i, keeper in [badr, dina] { save_list(id, keeper, "ggggg{Char(marks[i])}") }
    tab.visit("/crossings/{id}/handovers/2")
    expect tab.texts(css(".fate")) == List.filled(2, Text("Still open at the handover"))
    expect tab.texts(css(".marks .notice .condition")) == ["Faulty", "Missing"]
    if marks == "gg" {
      expect waiting(tab).is_empty()
      return
    }

    (verdict, beginning, said) = if marks == "mm" {
      ("New", "Began in shift 2, kept by Badr", "Missing")
    } else {
      ("Disputed", "Disputed at handover 2, so no shift is blamed", "Badr: Good / Dina: Missing")
    }

    expect waiting(tab) == ["Telephone"] and tab.is_visible("Jan 4, 2027, 6:00 AM")
    tab.visit("/crossings/{id}")
    expect tab.texts(css(".item-tile .badge"))[0] == verdict
    expect tab.texts(css(".symptom")) == [said] and tab.texts(css(".lasted")) == ["1 shift"]
    expect tab.texts(css(".origin")) == [beginning, "First noticed on Jan 4, 2027, 1:30 AM by Badr"]
  })
}

test "a notice doesn't make an inherited fault new, though a repair that stands does" {
  play(() => {
    crew = dinas_shift()
    Crew { id, inspector, amr, dina, .. } = crew
    undo_repair = crew.mend("Red lamp", red_lamp)
    dina.client.send(raising(id, red_lamp))
    is_taken_back = each(true, false)
    if is_taken_back { inspector.send(undo_repair) }
    tab = inspector.open_tab("/")
    expect waiting(tab) == ["Red lamp"]

    hand_over(id, dina, "fggggg", amr, "fggggg")
    tab.visit("/crossings/{id}")
    shown = tab.texts(css(".item-tile .badge"))[..1] + tab.texts(css(".lasted, .origin"))
    if is_taken_back {
      expect shown == ["Inherited", "2 shifts", "Began in shift 2, kept by Badr"]
    } else {
      noticed = "First noticed on Jan 4, 2027, 6:00 AM by Dina"
      expect shown == ["New", "1 shift", "Began in shift 3, kept by Dina", noticed]
    }
  })
}

test "taking back the second repair in a shift reopens only what that one closed" {
  play(() => {
    crew = dinas_shift()
    Crew { id, inspector, amr, dina, .. } = crew
    set_time("07:00")
    dina.client.send(raising(id, red_lamp))
    set_time("08:00")
    undo_repair = crew.mend("Red lamp", red_lamp)
    tab = inspector.open_tab("/")
    expect waiting(tab).is_empty()
    set_time("09:00")
    dina.client.send(raising(id, red_lamp))
    set_time("10:00")
    undo_replacement = crew.mend("Red lamp", red_lamp, :replaced)

    expect inspector.send(undo_repair) fails e and e.message.contains("latest repair")
    inspector.send(undo_replacement)
    expect notice_lines(inspector, id)
      == ["3.2 red_lamp faulty Dina open", "3.1 red_lamp faulty Dina repaired by Nadia"]

    hand_over(id, dina, "fggggg", amr, "fggggg")
    tab.visit("/crossings/{id}/faults")
    expect tab.texts(css(".origin")) == [
      "Began in shift 3, kept by Dina",
      "First noticed on Jan 4, 2027, 9:00 AM by Dina",
      "Began in shift 2, kept by Badr",
    ]
    expect tab.texts(css(".outcome")) == ["Open", "Repaired"]
    expect tab.texts(css(".outcome ~ *")) == ["Nadia · Jan 4, 2027, 8:00 AM"]
    expect tab.texts(css(".lasted")) == ["1 shift", "1 shift"]
  })
}

test "in a crossing's first shift, a repair counts and a cancelled notice doesn't" {
  play(() => {
    crew = first_shift()
    Crew { id, inspector, amr, badr, .. } = crew
    for item_id in [whistle, green_flag] { amr.client.send(raising(id, item_id)) }
    _ = crew.mend("Whistle", whistle, :replaced)
    amr.client.send(Server.notices.cancel(id, 1, 2))
    expect inspector.send(repairing(id, 0, green_flag)) fails e
      and e.message == "That notice is no longer open."

    hand_over(id, amr, "gggffg", badr, "gggffg")
    tab = inspector.open_tab("/crossings/{id}/handovers/1")
    expect tab.texts(css(".group.is-new strong")) == ["Whistle"]
    expect tab.texts(css(".group.is-inherited strong")) == ["Green flag"]
    expect tab.texts(css(".origin")) == [
      "Began in shift 1, kept by Amr",
      "Found at its first check, handover 1, so no shift is blamed",
    ]
  })
}

test "notices go with the hut when it changes hands, even to a keeper who's then promoted" {
  play(() => {
    Crew { id, inspector, amr, badr, dina } = badrs_shift()
    badr.client.send(raising(id, red_flag))
    put_on_duty(inspector, id, dina)
    cancelling = Server.notices.cancel(id, 2, 1)
    for call in [raising(id, whistle), cancelling] {
      expect badr.client.send(call) fails e and e.kind is :forbidden
    }

    dina.client.send(raising(id, whistle))
    inspector.send(Server.setup.withdraw_item(id, whistle))
    tab = inspector.open_tab("/")
    expect waiting(tab) == ["Red flag"]

    signed_in("admin").send(Server.people.set_role(dina.id, :inspector))
    expect dina.client.send(repairing(id, 1, red_flag)) fails e
      and e.message.contains("another inspector")
    expect dina.client.open_tab("/").is_visible("Another inspector has to record its repair.")
    dina.client.send(cancelling)
    hand_over(id, dina, "ggggg", amr, "ggggg")

    tab.visit("/crossings/{id}/handovers/2")
    expect tab.texts(css(".noticed")) == ["Red flag", "Whistle"]
    expect tab.texts(css(".fate")) == ["Cancelled", "Withdrawn"]
    expect tab.texts(css(".notices bdi")) == ["Badr", "Dina", "Dina"]
  })
}
