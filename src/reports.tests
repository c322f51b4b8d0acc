import test_tabs { css }
import server/scenarios { becomes_true, kill, start, wait }
import ./helpers {
  Crew, begin_handover, green_lamp, hand_over, put_on_duty, red_lamp, repairing, save_list,
  set_time, tick, whistle,
}
import ./main { play }
import ./setup

with scenarios

test "both keepers are shown the two lists as soon as the second is saved" with test_tabs {
  play(() => {
    Crew { id, amr, badr, .. } = Crew()
    outgoing = amr.client.open_tab("/crossings/{id}")
    outgoing.click("Hand over to Badr")
    incoming = badr.client.open_tab("/crossings/{id}/handovers/1")
    tick(outgoing, "ggggfg")
    tick(incoming, "ggggmg")
    incoming.type("Note on Whistle", "Not on its hook")
    incoming.click("Red lamp: Faulty")
    incoming.type("Note on Red lamp", "Low on oil")
    incoming.click("Red lamp: Good")

    (first, second) = if each(true, false) { (outgoing, incoming) } else { (incoming, outgoing) }
    first.click("Save my list")
    expect amr.client.send(Server.reports.get(id, 1)) is none
    second.click("Save my list")

    for tab in [outgoing, incoming] {
      expect becomes_true(15s, () => tab.texts(css(".is-disputed .marks dt")) == ["Amr", "Badr"])
      expect tab.texts(css(".marks .condition")) == ["Faulty", "Missing", "Good", "Good"]
      expect tab.is_visible("Low on oil")
      expect tab.is_visible("Not on its hook") and not tab.is_visible("Correct my list")
    }
  })
}

test "a page shows when each keeper last saved their list" with test_tabs {
  play(() => {
    set_time("06:00")
    Crew { id, amr, badr, .. } = Crew()
    is_badr_first = each(true, false)
    (first, second) = if is_badr_first { (badr, amr) } else { (amr, badr) }
    _ = begin_handover(id, badr)
    save_list(id, first, "gggggg")
    wait(10m)
    save_list(id, first, each("fggggg", "gggggg"))
    kill()
    start([])
    wait(79h + 50m)
    save_list(id, second, "fggggg")
    wait(8h)
    hand_over(id, badr, "fggggg", amr, "fggggg")

    (early, late) = ("Jan 4, 2027, 6:10 AM", "Jan 7, 2027, 2:00 PM")
    (amrs, badrs) = if is_badr_first { (late, early) } else { (early, late) }
    tab = amr.client.open_tab("/crossings/{id}/handovers/1")
    expect tab.texts(css(".list-time"))
      == ["Amr saved their list on {amrs}", "Badr saved their list on {badrs}"]
    expect tab.is_visible("Amr handed over to Badr on {late}")
  })
}

test "a handover sorts each problem, and says where it began" with test_tabs {
  play(() => {
    Crew { id, amr, badr, dina, .. } = Crew()
    hand_over(id, amr, "fggggg", badr, "fggggg")
    hand_over(id, badr, "fmgggg", dina, "fmfggg")
    wait(8h)
    hand_over(id, dina, "fmfmgf", amr, "fmfmmf")

    tab = badr.client.open_tab("/crossings/{id}/handovers/3")
    expect tab.is_visible("Dina handed over to Amr on Mar 1, 2027, 7:00 PM")
    expect tab.is_visible("It ended shift 3, which began Mar 1, 2027, 11:00 AM")
    expect not tab.screen().contains("shared")
    expect tab.texts(css(".tally dt")) == ["New", "Disputed", "Inherited", "Agreed good"]
    expect tab.texts(css(".tally dd")) == ["2", "1", "3", "0"]
    expect tab.texts(css(".group.is-new strong")) == ["Green flag", "Telephone"]
    expect tab.texts(css(".group.is-disputed strong")) == ["Whistle"]
    expect tab.texts(css(".group.is-inherited strong")) == ["Red lamp", "Green lamp", "Red flag"]
    expect tab.texts(css(".origin")) == [
      "Began in shift 3, kept by Dina",
      "Began in shift 3, kept by Dina",
      "Disputed at handover 3, so no shift is blamed",
      "Found at its first check, handover 1, so no shift is blamed",
      "Began in shift 2, kept by Badr",
      "Disputed at handover 2, so no shift is blamed",
    ]
  })
}

test "a relief keeper isn't blamed alone, and nobody is for an item that was just added"
    with test_tabs {
  play(() => {
    Crew { id, inspector, amr, badr, dina } = Crew()
    hand_over(id, amr, "gggggg", badr, "gggggg")
    for keeper in [dina, badr, dina] { put_on_duty(inspector, id, keeper) }
    inspector.send(Server.setup.add_item(id, :other, "Gate key"))
    hand_over(id, dina, "fgggggm", amr, "fgggggm")

    tab = amr.client.open_tab("/crossings/{id}/handovers/2")
    expect tab.has_text(css(".alert"), "this shift was shared by Badr and Dina.")
    expect tab.texts(css(".origin")) == [
      "Began in shift 2, shared by Badr and Dina",
      "Found at its first check, handover 2, so no shift is blamed",
    ]
  })
}

test "the book has a row for each handover, with a stamp under each item" with test_tabs {
  play(() => {
    Crew { id, inspector, amr, badr, dina } = Crew()
    tab = amr.client.open_tab("/crossings/{id}/book")
    expect tab.is_visible("The first handover will be written here.")

    hand_over(id, amr, "fggggm", badr, "fggggg")
    inspector.send(repairing(id, 2, red_lamp))
    for item_id in green_lamp..=whistle { inspector.send(Server.setup.withdraw_item(id, item_id)) }
    hand_over(id, badr, "fm", dina, "fm")

    tab.reload()
    expect tab.texts(css(".outgoing")) == ["Badr", "Amr"]
      and tab.texts(css(".incoming")) == ["Dina", "Badr"]
    expect tab.texts(css(".entry .sr-only")) == [
      "Red lamp: New", "Telephone: Inherited",
      "Red lamp: Inherited", "Red lamp: Repaired", "Green lamp: Agreed good",
      "Red flag: Agreed good",
      "Green flag: Agreed good", "Whistle: Agreed good", "Telephone: Disputed",
    ]

    tab.click("Handover 1")
    expect tab.address() == "/crossings/{id}/handovers/1"
  })
}

test "the book's second page starts where the first ends" with test_tabs {
  play(() => {
    Crew { id, amr, badr, .. } = Crew()
    for _ in 0..14 {
      hand_over(id, amr, "gggggg", badr, "gggggg")
      hand_over(id, badr, "gggggg", amr, "gggggg")
    }

    tab = amr.client.open_tab("/crossings/{id}/book")
    expect tab.texts(css(".row-link")) == List.filled_by(25, i => "Handover {28 - i}")
    tab.click("Next page")
    expect tab.texts(css(".row-link")) == ["Handover 3", "Handover 2", "Handover 1"]

    tab.click("Hut")
    expect tab.texts(css(".track a"))[..12]
      == List.filled_by(12, i => "Handover {17 + i}: Agreed good")
  })
}
