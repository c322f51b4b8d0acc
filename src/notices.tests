// Notices, from being raised to how they end.
import calls { ExportCall, Seen }
import tasks
import test_tabs { BrowserTab, css }
import server/scenarios { kill, start, wait }
import ./crossings
import ./handovers
import ./helpers {
  Crew, begin_handover, green_flag, green_lamp, hand_over, id_of, joined, new_crossing,
  notice_lines, posted, put_on_duty, raising, red_flag, red_lamp, repairing, save_list, set_time,
  signed_in, telephone, whistle,
}
import ./main { play }
import ./people
import ./repairs { Remedy }
import ./setup

with scenarios

// ## Raising and cancelling

test "only the keeper on duty raises or cancels a notice, and it outlasts a restart" {
  play(() => {
    Crew { id, inspector, amr, badr, dina } = Crew()
    hand_over(id, amr, "gggggg", badr, "gggggg")
    badr.client.send(raising(id, telephone, note: "No dial tone"))
    stranger = posted(inspector, new_crossing(inspector, "Zifta"), "Sami").client

    for call in [raising(id, telephone), Server.notices.cancel(id, 2, 1)] {
      for client in [amr.client, dina.client, inspector] {
        expect client.send(call) fails e and e.message == "Only the keeper on duty can do that."
      }

      expect stranger.send(call) fails e and e.message == "That isn't one of your crossings."
    }

    expect stranger.send(Server.notices.history(id)) fails e and e.kind is :not_found
    kill()
    start([])
    expect notice_lines(dina.client, id) == ["2.1 telephone faulty Badr open"]
    expect dina.client.send(Server.notices.history(id))[0].note == "No dial tone"
  })
}

test "a notice is of an item in use, and only an open one can be cancelled" {
  play(() => {
    Crew { id, inspector, amr, badr, .. } = Crew()
    for item_id in [red_lamp, whistle, telephone] { amr.client.send(raising(id, item_id)) }
    amr.client.send(Server.notices.cancel(id, 1, 1))
    inspector.send(Server.setup.withdraw_item(id, whistle))
    for item_id in [-1, telephone + 1] {
      expect amr.client.send(raising(id, item_id)) fails e and e.kind is :not_found
    }

    expect amr.client.send(raising(id, whistle)) fails e and e.message.contains("withdrawn")
    expect amr.client.send(Server.notices.cancel(id, 1, 4)) fails e and e.kind is :not_found
    for number in [1, 2] {
      expect amr.client.send(Server.notices.cancel(id, 1, number)) fails e
        and e.message == "That notice is no longer open."
    }

    _ = begin_handover(id, badr)
    for call in [raising(id, red_lamp), Server.notices.cancel(id, 1, 3)] {
      expect amr.client.send(call) fails e and e.message.contains("A handover is under way")
    }

    for keeper in [amr, badr] { save_list(id, keeper, "ggggg") }
    expect badr.client.send(Server.notices.cancel(id, 1, 3)) fails e
      and e.message == "That notice is no longer open."

    inspector.send(Server.setup.withdraw_item(id, telephone))
    expect notice_lines(inspector, id) == [
      "1.3 telephone faulty Amr open at the handover",
      "1.2 whistle faulty Amr withdrawn",
      "1.1 red_lamp faulty Amr cancelled by Amr",
    ]
  })
}

test "a notice can't say that an item is good, or have a note of over 200 characters" {
  play(() => {
    Crew { id, amr, .. } = Crew()
    for (condition, size, status) in [
      ("good", 0, 400), ("faulty", 201, 400), ("missing", 200, 200),
    ] {
      body = `{"id":"ID","item_id":ITEM,"condition":"CONDITION","note":"NOTE"}`
        .replace("ID", id)
        .replace("ITEM", "{red_lamp}")
        .replace("CONDITION", condition)
        .replace("NOTE", "ع".repeat(size))
      expect amr.client.post("/_calls/notices/raise", body).status() == status
    }

    expect notice_lines(amr.client, id) == ["1.1 red_lamp missing Amr open"]
  })
}

test "the keeper on duty raises a notice from their first screen or the hut, and cancels it"
    with test_tabs {
  play(() => {
    Crew { id, inspector, amr, badr, .. } = Crew()
    tab = amr.client.open_tab(each("/", "/crossings/{id}"))
    for label in ["Report a fault", "Whistle", "Raise the notice"] { tab.click(label) }
    expect notice_lines(inspector, id).is_empty()
    tab.click("Missing")
    tab.type("Note (optional)", "Not on its hook")
    tab.click("Raise the notice")
    expect tab.is_visible("The notice is in the book.")
    wait(10m)
    for label in ["Report a fault", "Whistle", "Faulty", "Raise the notice"] { tab.click(label) }

    cancel = "Cancel the notice: Whistle, Mar 1, 2027, 11:00 AM"
    for client in [badr.client, inspector] {
      other = client.open_tab("/crossings/{id}")
      expect other.is_visible("Not on its hook")
      expect not other.is_visible("Report a fault") and not other.is_visible(cancel)
    }

    tab.visit("/crossings/{id}")
    for label in [cancel, "Keep it", cancel, "Cancel it"] { tab.click(label) }
    expect tab.texts(css(".notice .condition")) == ["Faulty"]
    expect notice_lines(inspector, id)
      == ["1.2 whistle faulty Amr open", "1.1 whistle missing Amr cancelled by Amr"]
  })
}

test "a keeper whose notice is overtaken by a handover is told so, in Arabic too" with test_tabs {
  play(() => {
    Crew { id, amr, badr, .. } = Crew()
    amr.client.send(raising(id, red_lamp))
    tab = amr.client.open_tab("/crossings/{id}")
    for label in ["العربية", "أبلغ عن عطل", "التليفون", "معطّل"] { tab.click(label) }
    _ = begin_handover(id, badr)
    wait(15s)
    tab.click("سجّل الإخطار")
    expect tab.has_text(css("dialog"), "هناك تسليم جارٍ.")
    expect tab.count(css(".raise")) == 0 and tab.count(css(".open-notice button")) == 0
  })
}

test "a notice whose reply is lost is raised just once" with test_tabs {
  play(() => {
    Crew { id, amr, .. } = Crew()
    tab = amr.client.open_tab("/")
    for label in ["Report a fault", "Telephone", "Faulty"] { tab.click(label) }
    tab.set_network(:lost_reply(1))
    tab.click("Raise the notice")
    wait(1m)
    expect notice_lines(amr.client, id) == ["1.1 telephone faulty Amr open"]
  })
}

test "a notice that's cancelled, repaired and overtaken by a handover at once ends in one way" {
  play(() => {
    Crew { id, inspector, amr, badr, .. } = Crew()
    amr.client.send(raising(id, red_lamp))
    seen = Seen.of(amr.client.send(Server.handovers.status(id)).duty)
    presses = [
      (amr.client, Server.notices.cancel(id, 1, 1)),
      (inspector, repairing(id, 1, red_lamp)),
      (amr.client, raising(id, whistle)),
      (badr.client, Server.handovers.begin(id, seen, badr.id)),
    ]

    first = each(0..4)
    statuses = simulate(only: [], () => tasks.map_index(4, i => {
      (client, call) = presses[(first + i) % 4]
      client.post_call(call).status()
    }))

    expect statuses.all(status => status is 200 | 400)
    [was_cancelled, was_repaired, was_raised, was_begun] =
      List.filled_by(4, i => statuses[(i + 4 - first) % 4] == 200) else never
    expect was_begun and not (was_cancelled and was_repaired)
    fate = if was_cancelled {
      "cancelled by Amr"
    } else if was_repaired {
      "repaired by Admin"
    } else {
      "open"
    }

    lines: List<Text> = ["1.2 whistle faulty Amr open", "1.1 red_lamp faulty Amr {fate}"]
    expect notice_lines(inspector, id) == lines[(if was_raised { 0 } else { 1 })..]
    lamp = inspector.send(Server.crossings.standings(id))[red_lamp]
    expect lamp.is_waiting == (fate == "open") and (lamp.repair is not none) == was_repaired
  })
}

// ## What becomes of a notice

test "a page lists its own shift's notices in order, and the Faults screen all, newest first"
    with test_tabs {
  play(() => {
    Crew { id, inspector, amr, badr, .. } = Crew()
    for item_id in [telephone, red_lamp, whistle, green_lamp, telephone] {
      amr.client.send(raising(id, item_id, note: "Item {item_id}"))
    }

    wait(1h)
    amr.client.send(Server.notices.cancel(id, 1, 1))
    wait(1h)
    inspector.send(repairing(id, 1, red_lamp, :replaced))
    inspector.send(Server.setup.withdraw_item(id, whistle))
    hand_over(id, amr, "ggggg", badr, "ggggg")
    badr.client.send(raising(id, telephone))
    inspector.send(repairing(id, 2, telephone))
    badr.client.send(raising(id, red_lamp))
    inspector.send(Server.setup.withdraw_item(id, green_lamp))

    items: List<Text> = ["Telephone", "Red lamp", "Whistle", "Green lamp", "Telephone"]
    left_open = "Still open at the handover"
    fates: List<Text> = ["Cancelled", "Replaced", "Withdrawn", left_open, left_open]
    tab = amr.client.open_tab("/crossings/{id}/handovers/1")
    expect tab.texts(css(".noticed")) == items and tab.texts(css(".fate")) == fates
    expect tab.texts(css(".fate ~ *"))
      == ["Amr · Mar 1, 2027, 12:00 PM", "Admin · Mar 1, 2027, 1:00 PM"]
    expect tab.texts(css(".detailed strong")) == ["Green lamp", "Telephone"]
    expect tab.texts(css(".marks .notice q")) == ["Item {green_lamp}", "Item {telephone}"]

    tab.visit("/crossings/{id}/faults")
    expect tab.is_visible("No handover has reported a fault here.")
    expect tab.texts(css(".noticed")) == (items + ["Telephone", "Red lamp"]).reversed()
    expect tab.texts(css(".fate")) == (fates + ["Repaired", "Open"]).reversed()
  })
}

// These begin at midnight, with Nadia as the inspector.
fn first_shift() -> Crew {
  set_time("00:00")
  crew = Crew()
  nadia = joined("Nadia")
  crew.inspector.send(Server.people.set_role(id_of(crew.inspector, "Nadia"), :inspector))
  Crew { ..crew, inspector: nadia }
}

fn badrs_shift() -> Crew {
  crew = first_shift()
  hand_over(crew.id, crew.amr, "gggggg", crew.badr, "gggggg")
  crew
}

fn dead_telephone() -> Crew {
  crew = badrs_shift()
  set_time("01:30")
  crew.badr.client.send(raising(crew.id, telephone, note: "No dial tone"))
  crew
}

fn dinas_shift() -> Crew {
  crew = badrs_shift()
  set_time("06:00")
  hand_over(crew.id, crew.badr, "fggggg", crew.dina, "fggggg")
  crew
}

// Records a repair on the Hut screen, and returns the call that would take it back.
fn Crew.mend(self, name: Str, item_id: Int, remedy: Remedy = :repaired) -> ExportCall<()> {
  tab = @inspector.open_tab("/crossings/{@id}")
  for label in ["Record a repair: {name}", "It was {remedy.name}", "Record it"] { tab.click(label) }
  tab.close()
  standing = @inspector.send(Server.crossings.standings(@id))[item_id]
  Server.repairs.take_back(standing.target, standing.repair?.id else panic("it was recorded"))
}

fn waiting(tab: BrowserTab) -> List<Text> {
  tab.visit("/")
  items = tab.texts(css(".item strong"))
  expect tab.texts(css(".stats dd"))[0] == "{items.size}"
  items
}

test "a telephone that dies at 01:30 is waiting for repair at once" with test_tabs {
  play(() => {
    Crew { id, inspector, dina, .. } = dead_telephone()
    stranger = posted(inspector, new_crossing(inspector, "Zifta"), "Sami").client
    for call in [raising(id, whistle), Server.notices.cancel(id, 2, 1)] {
      expect each(dina.client, inspector).send(call) fails e and e.kind is :forbidden
      expect stranger.send(call) fails e and e.message == "That isn't one of your crossings."
    }

    kill()
    start([])
    expect waiting(inspector.open_tab("/")) == ["Telephone"]
    for client in [inspector, dina.client] {
      tab = client.open_tab("/")
      for address in ["/", "/crossings/{id}"] {
        tab.visit(address)
        expect tab.is_visible("No dial tone") and tab.is_visible("Badr · Jan 4, 2027, 1:30 AM")
      }

      expect tab.texts(css(".item-tile h3"))[0] == "Telephone"
      expect tab.texts(css(".item-tile .badge")) == ["Notice"] + List.filled(5, Text("Agreed good"))
    }
  })
}

test "a telephone that's mended before the handover is still in the book" with test_tabs {
  play(() => {
    crew = dead_telephone()
    Crew { id, inspector, badr, dina, .. } = crew
    set_time("03:00")
    undo_repair = crew.mend("Telephone", telephone)
    tab = inspector.open_tab("/")
    expect waiting(tab).is_empty()
    hand_over(id, badr, "gggggg", dina, "gggggg")

    tab.visit("/crossings/{id}/handovers/2")
    expect tab.texts(css(".tally dd")) == ["0", "0", "0", "6"]
    for screen in ["handovers/2", "faults"] {
      tab.visit("/crossings/{id}/{screen}")
      expect tab.texts(css(".fate")) == ["Repaired"]
      expect tab.is_visible("Nadia · Jan 4, 2027, 3:00 AM")
    }

    expect inspector.send(undo_repair) fails e and e.message.contains("so it's fixed")
  })
}

test "taking back the second repair in a shift reopens only what that one closed" with test_tabs {
  play(() => {
    crew = dinas_shift()
    Crew { id, inspector, amr, dina, .. } = crew
    set_time("07:00")
    dina.client.send(raising(id, red_lamp))
    set_time("08:00")
    undo_repair = crew.mend("Red lamp", red_lamp)
    tab = inspector.open_tab("/")
    expect waiting(tab).is_empty()
    set_time("09:00")
    dina.client.send(raising(id, red_lamp))
    set_time("10:00")
    undo_replacement = crew.mend("Red lamp", red_lamp, :replaced)

    expect inspector.send(undo_repair) fails e and e.message.contains("latest repair")
    inspector.send(undo_replacement)
    expect notice_lines(inspector, id)
      == ["3.2 red_lamp faulty Dina open", "3.1 red_lamp faulty Dina repaired by Nadia"]

    hand_over(id, dina, "fggggg", amr, "fggggg")
    tab.visit("/crossings/{id}/faults")
    expect tab.texts(css(".origin")) == [
      "Began in shift 3, kept by Dina",
      "First noticed on Jan 4, 2027, 9:00 AM by Dina",
      "Began in shift 2, kept by Badr",
    ]
    expect tab.texts(css(".outcome")) == ["Open", "Repaired"]
    expect tab.texts(css(".outcome ~ *")) == ["Nadia · Jan 4, 2027, 8:00 AM"]
    expect tab.texts(css(".lasted")) == ["1 shift", "1 shift"]
  })
}

test "notices go with the hut when it changes hands, even to a keeper who's then promoted"
    with test_tabs {
  play(() => {
    Crew { id, inspector, amr, badr, dina } = badrs_shift()
    badr.client.send(raising(id, red_flag))
    put_on_duty(inspector, id, dina)
    cancelling = Server.notices.cancel(id, 2, 1)
    for call in [raising(id, whistle), cancelling] {
      expect badr.client.send(call) fails e and e.kind is :forbidden
    }

    dina.client.send(raising(id, whistle))
    inspector.send(Server.setup.withdraw_item(id, whistle))
    tab = inspector.open_tab("/")
    expect waiting(tab) == ["Red flag"]

    signed_in("admin").send(Server.people.set_role(dina.id, :inspector))
    expect dina.client.send(repairing(id, 2, red_flag)) fails e
      and e.message.contains("another inspector")
    expect dina.client.open_tab("/").is_visible("Another inspector has to record its repair.")
    dina.client.send(cancelling)
    hand_over(id, dina, "ggggg", amr, "ggggg")

    tab.visit("/crossings/{id}/handovers/2")
    expect tab.texts(css(".noticed")) == ["Red flag", "Whistle"]
    expect tab.texts(css(".fate")) == ["Cancelled", "Withdrawn"]
    expect tab.texts(css(".notices bdi")) == ["Badr", "Dina", "Dina"]
  })
}

// ## Notices and blame

test "notices that are open at a handover don't change how it's sorted" with test_tabs {
  play(() => {
    Crew { id, inspector, badr, dina, .. } = dead_telephone()
    set_time("02:00")
    badr.client.send(raising(id, telephone, :missing))
    tab = inspector.open_tab("/")
    expect waiting(tab) == ["Telephone"] and tab.texts(css(".notice .condition")) == ["Missing"]
    expect tab.is_visible("Waiting since Jan 4, 2027, 1:30 AM")

    _ = begin_handover(id, dina)
    for (client, call) in [
      (badr.client, raising(id, whistle)),
      (badr.client, Server.notices.cancel(id, 2, 1)),
      (inspector, repairing(id, 2, telephone)),
    ] {
      expect client.send(call) fails e and e.message.contains("A handover is under way")
    }

    expect waiting(tab) == ["Telephone"]
    set_time("06:00")
    marks = each("mm", "gm", "gg")
    for i, keeper in [badr, dina] { save_list(id, keeper, "ggggg{Char(marks[i])}") }
    tab.visit("/crossings/{id}/handovers/2")
    expect tab.texts(css(".fate")) == List.filled(2, Text("Still open at the handover"))
    expect tab.texts(css(".marks .notice .condition")) == ["Faulty", "Missing"]
    if marks == "gg" {
      expect waiting(tab).is_empty()
      return
    }

    (verdict, beginning, said) = if marks == "mm" {
      ("New", "Began in shift 2, kept by Badr", "Missing")
    } else {
      ("Disputed", "Disputed at handover 2, so no shift is blamed", "Badr: Good / Dina: Missing")
    }

    expect waiting(tab) == ["Telephone"] and tab.is_visible("Jan 4, 2027, 6:00 AM")
    tab.visit("/crossings/{id}")
    expect tab.texts(css(".item-tile .badge"))[0] == verdict
    expect tab.texts(css(".symptom")) == [said] and tab.texts(css(".lasted")) == ["1 shift"]
    expect tab.texts(css(".origin")) == [beginning, "First noticed on Jan 4, 2027, 1:30 AM by Badr"]
  })
}

test "a notice doesn't make an inherited fault new, though a repair that stands does"
    with test_tabs {
  play(() => {
    crew = dinas_shift()
    Crew { id, inspector, amr, dina, .. } = crew
    undo_repair = crew.mend("Red lamp", red_lamp)
    dina.client.send(raising(id, red_lamp))
    is_taken_back = each(true, false)
    if is_taken_back { inspector.send(undo_repair) }
    tab = inspector.open_tab("/")
    expect waiting(tab) == ["Red lamp"]

    hand_over(id, dina, "fggggg", amr, "fggggg")
    tab.visit("/crossings/{id}")
    shown = tab.texts(css(".item-tile .badge"))[..1] + tab.texts(css(".lasted, .origin"))
    if is_taken_back {
      expect shown == ["Inherited", "2 shifts", "Began in shift 2, kept by Badr"]
    } else {
      noticed = "First noticed on Jan 4, 2027, 6:00 AM by Dina"
      expect shown == ["New", "1 shift", "Began in shift 3, kept by Dina", noticed]
    }
  })
}

test "in a crossing's first shift, a repair counts and a cancelled notice doesn't" with test_tabs {
  play(() => {
    crew = first_shift()
    Crew { id, inspector, amr, badr, .. } = crew
    for item_id in [whistle, green_flag] { amr.client.send(raising(id, item_id)) }
    _ = crew.mend("Whistle", whistle, :replaced)
    amr.client.send(Server.notices.cancel(id, 1, 2))
    expect inspector.send(repairing(id, 1, green_flag)) fails e
      and e.message == "That notice is no longer open."

    hand_over(id, amr, "gggffg", badr, "gggffg")
    tab = inspector.open_tab("/crossings/{id}/handovers/1")
    expect tab.texts(css(".group.is-new strong")) == ["Whistle"]
    expect tab.texts(css(".group.is-inherited strong")) == ["Green flag"]
    expect tab.texts(css(".origin")) == [
      "Began in shift 1, kept by Amr",
      "Found at its first check, handover 1, so no shift is blamed",
    ]
  })
}
