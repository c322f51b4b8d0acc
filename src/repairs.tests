import calls { ExportCall, Seen }
import tasks
import test_tabs { css }
import server/scenarios { TestClient, wait }
import ./crossings
import ./faults
import ./helpers {
  Crew, begin_handover, green_lamp, hand_over, new_crossing, notice_lines, posted, put_on_duty,
  raising, red_lamp, repairing, save_list, taking_back, telephone, whistle, write_three_faults,
}
import ./main { play }
import ./notices
import ./people
import ./reports
import ./roster
import ./setup

with scenarios

// ## Recording and taking back

test "a repair makes that item's next fault new, and only the once" {
  play(() => {
    Crew { id, inspector, amr, badr, .. } = Crew()
    hand_over(id, amr, "fgggmg", badr, "fgggmg")
    inspector.send(repairing(id, 2, whistle, each(Remedy.repaired, Remedy.replaced)))
    hand_over(id, badr, "fgggmg", amr, "fgggmg")
    hand_over(id, amr, "fgggmg", badr, "fgggmg")

    verdicts = [2, 3].map(number => {
      findings = inspector.send(Server.reports.get(id, number))?.findings else []
      "{findings[red_lamp].line.verdict.name} {findings[whistle].line.verdict.name}"
    })

    expect verdicts == ["inherited new", "inherited inherited"]
  })
}

test "a repair is refused for a keeper, a good item, an old report, or during a handover" {
  play(() => {
    Crew { id, inspector, amr, badr, .. } = Crew()
    hand_over(id, amr, "fgggmg", badr, "fgggmg")
    expect badr.client.send(repairing(id, 2, red_lamp)) fails e and e.kind is :forbidden
    for (shift, item_id) in [
      (2, green_lamp),
      (2, -1),
      (2, 99),
      (3, red_lamp),
      (Int.max_value(), red_lamp),
      (1, red_lamp),
      (0, red_lamp),
      (Int.min_value(), red_lamp),
    ] {
      expect inspector.send(repairing(id, shift, item_id)) fails e
        and e.message == "The book has no such fault."
    }

    hand_over(id, badr, "fgggmg", amr, "ggggmg")
    expect inspector.send(repairing(id, 2, red_lamp)) fails e
      and e.message.contains("reported that item again")

    inspector.send(Server.setup.withdraw_item(id, whistle))
    expect inspector.send(repairing(id, 3, whistle)) fails e and e.message.contains("withdrawn")

    _ = begin_handover(id, badr)
    expect inspector.send(repairing(id, 3, red_lamp)) fails e
      and e.message.contains("A handover is under way")
  })
}

test "of two repairs that are recorded at once, the second is refused" {
  play(() => {
    Crew { id, inspector, amr, badr, .. } = Crew()
    hand_over(id, amr, "fggggg", badr, "fggggg")
    replies = simulate(
      only: [],
      () => tasks.map_index(2, i => inspector.post_call(repairing(id, 2, red_lamp, Remedy.all[i]))),
    )
    expect replies.count(reply => reply.status() == 200) == 1
    expect replies.count(reply => reply.contains("already been recorded")) == 1
  })
}

test "an inspector records a replacement by mistake, and takes it back" with test_tabs {
  play(() => {
    Crew { id, inspector, amr, badr, .. } = Crew()
    hand_over(id, amr, "fggggg", badr, "fggggg")
    wait(2h)
    tab = inspector.open_tab("/crossings/{id}")
    tab.click("Record a repair: Red lamp")
    tab.click("It was replaced")
    tab.type("Note (optional)", "From the Tanta store")
    tab.click("Record it")
    expect tab.is_visible("Replaced") and tab.is_visible("From the Tanta store")
    expect tab.is_visible("Admin · Mar 1, 2027, 1:00 PM")

    tab.click("Take back the repair: Red lamp")
    tab.click("Take it back")
    hand_over(id, badr, "fggggg", amr, "fggggg")
    tab.reload()
    expect tab.is_visible("Inherited") and tab.is_visible("2 shifts")
  })
}

test "an inspector whose dialog was open during a handover is told so" with test_tabs {
  play(() => {
    Crew { id, inspector, amr, badr, .. } = Crew()
    hand_over(id, amr, "fggggg", badr, "fggggg")
    tab = inspector.open_tab("/crossings/{id}")
    tab.click("Record a repair: Red lamp")
    tab.click("It was repaired")
    hand_over(id, badr, "mggggg", amr, "mggggg")
    wait(15s)
    tab.click("Record it")
    expect tab.has_text(css("dialog"), "The keepers have reported that item again since.")
  })
}

fn lamps_repair_id(inspector: TestClient, id: Str) -> Text {
  fault = inspector.send(Server.crossings.standings(id))[red_lamp].fault else panic("it's faulty")
  fault.repair?.id else panic("it has been repaired")
}

test "a repair isn't taken back by a keeper, by a late call, or once a handover has begun" {
  play(() => {
    Crew { id, inspector, amr, badr, .. } = Crew()
    hand_over(id, amr, "fggggg", badr, "fggggg")
    inspector.send(repairing(id, 2, red_lamp))
    first = taking_back(id, 2, red_lamp, lamps_repair_id(inspector, id))
    expect badr.client.send(first) fails e and e.kind is :forbidden
    inspector.send(first)

    inspector.send(repairing(id, 2, red_lamp))
    expect inspector.send(first) fails e and e.message.contains("already been taken back")

    _ = begin_handover(id, amr)
    expect inspector.send(Server.crossings.standings(id))[red_lamp].fault?.may_take_back
      is some(:handover_under_way(_))
    second = taking_back(id, 2, red_lamp, lamps_repair_id(inspector, id))
    expect inspector.send(second) fails e and e.message.contains("under way")
  })
}

test "during a handover, only a fault that has been found good can have its repair changed"
    with test_tabs {
  play(() => {
    crew = Crew()
    Crew { id, inspector, dina, .. } = crew
    write_three_faults(crew)
    inspector.send(repairing(id, 5, red_lamp))
    _ = begin_handover(id, dina)

    (tab, last_cells) = (inspector.open_tab("/crossings/{id}/faults"), css("tbody td:last-child"))
    expect tab.texts(css(".item strong")) == ["Telephone", "Red lamp", "Whistle"]
    expect tab.texts(css(".outcome")) == ["Open", "Repaired", "Found good"]
    expect tab.texts(last_cells) == ["Handover under way", "", "Record a repair"]
    expect tab.attribute(css("small", text: "Handover under way"), "data-tip")
      == "A handover is under way. Wait for it to finish, or call it off."
    hers = dina.client.open_tab("/crossings/{id}/faults")
    expect hers.texts(last_cells) == ["", "", ""]

    for label in ["Record a repair: Whistle", "It was replaced", "Record it"] { tab.click(label) }
    expect tab.texts(css(".outcome")) == ["Open", "Repaired", "Replaced"]
    expect tab.texts(last_cells) == ["Handover under way", "", "Take back"]
    hers.reload()
    expect hers.texts(last_cells) == ["", "", ""]
  })
}

// ## An inspector's own shift

// An inspector's changes to a hut whose red lamp is still faulty, and whose whistle was repaired.
fn changes_at(id: Str, inspector: TestClient, keeper_id: Str) -> List<ExportCall<()>> {
  mended = inspector.send(Server.crossings.standings(id))[whistle].fault else panic("it was lost")
  duty = inspector.send(Server.roster.get(id)).duty
  [
    repairing(id, mended.target.shift, red_lamp),
    Server.repairs.take_back(mended.target, mended.repair?.id else panic("it was replaced")),
    Server.setup.add_item(id, :other, "Key"),
    Server.setup.withdraw_item(id, green_lamp),
    Server.roster.put_on_duty(id, Seen.of(duty), keeper_id),
  ]
}

test "a keeper who's made an admin has no powers at his own crossing until his shift ends" {
  play(() => {
    Crew { id, inspector, amr, badr, dina } = Crew()
    put_on_duty(inspector, id, badr)
    hand_over(id, badr, "fgggmg", amr, "fgggmg")
    zifta = new_crossing(inspector, "Zifta")
    sami = posted(inspector, zifta, "Sami")
    inspector.send(Server.roster.post(zifta, dina.id))
    put_on_duty(inspector, zifta, dina)
    hand_over(zifta, dina, "fgggmg", sami, "fgggmg")
    for crossing_id in [id, zifta] { inspector.send(repairing(crossing_id, 2, whistle)) }
    inspector.send(Server.people.set_role(amr.id, :admin))

    for call in changes_at(zifta, amr.client, dina.id) { amr.client.send(call) }
    for _ in 0..2 {
      for call in changes_at(id, amr.client, dina.id) {
        expect amr.client.send(call) fails e and e.message.contains("another inspector")
      }

      put_on_duty(inspector, id, dina)
    }

    hand_over(id, dina, "fgggmg", badr, "fgggmg")
    inspector.send(repairing(id, 3, whistle))
    for call in changes_at(id, amr.client, dina.id) { amr.client.send(call) }
  })
}

test "an inspector sees all of his own shift, and is told that another has to change it"
    with test_tabs {
  play(() => {
    Crew { id, inspector, amr, badr, dina } = Crew()
    hand_over(id, amr, "fgggmg", badr, "fgggmg")
    inspector.send(repairing(id, 2, whistle))
    inspector.send(Server.people.set_role(badr.id, :inspector))

    tab = badr.client.open_tab("/")
    expect tab.is_visible("Another inspector has to record its repair.")
    for address in ["/crossings/{id}/faults", "/crossings/{id}"] {
      tab.visit(address)
      expect tab.texts(css(".other-inspector")) == [
        "Another inspector has to record its repair.",
        "Only another inspector can take this back.",
      ]
      expect not tab.is_visible("Record a repair: Red lamp")
      expect not tab.is_visible("Take back the repair: Whistle")
    }

    controls = ["Add the item", "Withdraw Whistle", "Save", "Post a keeper", "Change Dina"]
    tab.click("Set-up")
    expect tab.has_text(css(".alert"), "another inspector has to make any change here.")
    expect tab.texts(css(".roster .name")) == ["Amr", "Badr", "Dina"]
    for control in controls { expect tab.is_disabled(control) }

    _ = begin_handover(id, dina)
    tab.visit(each("/crossings/{id}", "/crossings/{id}/handovers/2"))
    expect tab.is_visible("Call off")
    save_list(id, dina, "fggggg")
    tab.reload()
    expect tab.is_visible("Only another inspector can call this off.")
      and not tab.is_visible("Call off")

    save_list(id, badr, "fggggg")
    tab.visit("/crossings/{id}")
    expect tab.is_visible("Record a repair: Red lamp")
    tab.click("Set-up")
    for control in controls[..4] { expect tab.is_enabled(control) }
  })
}

// ## Repairs that close notices

test "the hut shows open notices first, and an inspector repairs an item that has only those"
    with test_tabs {
  play(() => {
    Crew { id, inspector, amr, badr, .. } = Crew()
    hand_over(id, amr, "fgggmg", badr, "fgggmg")
    badr.client.send(raising(id, telephone, note: "No dial tone"))
    wait(30m)
    for item_id in [telephone, whistle] { badr.client.send(raising(id, item_id, :missing)) }

    tab = inspector.open_tab("/crossings/{id}")
    expect tab.texts(css(".item-tile h3"))[..3] == ["Whistle", "Telephone", "Red lamp"]
    expect tab.texts(css(".item-tile .badge"))[..5]
      == ["Notice", "Inherited", "Notice", "Inherited", "Agreed good"]
    expect tab.texts(css(".notice .condition")) == ["Missing", "Faulty", "Missing"]
    expect tab.is_visible("No dial tone") and tab.is_visible("Badr · Mar 1, 2027, 11:00 AM")

    for remedy in ["It was repaired", "It was replaced"] {
      tab.click("Record a repair: Telephone")
      tab.click(remedy)
      tab.click("Record it")
      expect tab.count(css(".notice")) == 1 and not tab.is_visible("Record a repair: Telephone")
      badr.client.send(raising(id, telephone))
      tab.reload()
    }

    for (remedy, open_notices) in [("Replaced", 3), ("Repaired", 5)] {
      expect tab.texts(css(".mended")) == [remedy]
      tab.click("Take back the repair: Telephone")
      tab.click("Take it back")
      expect tab.count(css(".notice")) == open_notices
    }

    expect not tab.is_visible("Take back the repair: Telephone")
  })
}

// The repair that closed the crossing's newest notice.
fn closing_id(inspector: TestClient, id: Str) -> Text {
  fate = inspector.send(Server.notices.history(id))[0].fate
  if fate is :repaired(repair) { repair.id } else { panic("it was repaired") }
}

test "an item that fails again is repaired again, and only its latest repair is taken back" {
  play(() => {
    Crew { id, inspector, amr, badr, dina } = Crew()
    hand_over(id, amr, "gggggg", badr, "gggggg")
    hand_over(id, badr, "fggggg", dina, "fggggg")
    for item_id in [whistle, red_lamp, red_lamp] { dina.client.send(raising(id, item_id)) }
    inspector.send(repairing(id, 3, red_lamp))
    first_id = closing_id(inspector, id)
    expect inspector.send(repairing(id, 3, red_lamp, previous_id: first_id)) fails e
      and e.message.contains("already been recorded")

    // This comes from a form that was opened before the first repair.
    dina.client.send(raising(id, red_lamp, :missing))
    expect inspector.send(repairing(id, 3, red_lamp)) fails e
      and e.message.contains("already been recorded")

    inspector.send(repairing(id, 3, red_lamp, :replaced, previous_id: first_id))
    expect notice_lines(inspector, id)[0] == "3.4 red_lamp missing Dina replaced by Admin"
    expect inspector.send(taking_back(id, 3, red_lamp, first_id)) fails e
      and e.message.contains("latest")
    expect inspector.send(Server.faults.history(id))[0].may_take_back == :denied

    inspector.send(taking_back(id, 3, red_lamp, closing_id(inspector, id)))
    expect notice_lines(inspector, id) == [
      "3.4 red_lamp missing Dina open",
      "3.3 red_lamp faulty Dina repaired by Admin",
      "3.2 red_lamp faulty Dina repaired by Admin",
      "3.1 whistle faulty Dina open",
    ]
    expect inspector.send(Server.faults.history(id))[0].outcome == :repaired

    inspector.send(taking_back(id, 3, red_lamp, first_id))
    expect notice_lines(inspector, id).all(line => line.ends_with("open"))
    expect inspector.send(Server.faults.history(id))[0].outcome == :open
  })
}

test "a repair that closed a notice is fixed once its shift ends, even if the item is found good" {
  play(() => {
    Crew { id, inspector, amr, badr, dina } = Crew()
    marks = each("gggggg", "fggggg")
    hand_over(id, amr, marks, badr, marks)
    badr.client.send(raising(id, red_lamp))
    inspector.send(repairing(id, 2, red_lamp))
    hand_over(id, badr, "gggggg", dina, "gggggg")

    expect inspector.send(taking_back(id, 2, red_lamp, closing_id(inspector, id))) fails e
      and e.message.contains("so it's fixed")
    expect inspector.send(Server.faults.history(id)).all(fault => fault.may_take_back == :denied)
  })
}

test "a repair that's noted late closes no notice, and can't be of a notice alone" {
  play(() => {
    Crew { id, inspector, amr, badr, dina } = Crew()
    hand_over(id, amr, "fggggg", badr, "fggggg")
    for item_id in [red_lamp, whistle] { badr.client.send(raising(id, item_id)) }
    hand_over(id, badr, "gggggg", dina, "gggggg")
    dina.client.send(raising(id, red_lamp))
    notices = notice_lines(inspector, id)

    expect inspector.send(repairing(id, 2, whistle)) fails e
      and e.message == "That notice is no longer open."
    inspector.send(repairing(id, 2, red_lamp))
    expect notice_lines(inspector, id) == notices
    late = inspector.send(Server.faults.history(id))[0].repair else panic("it was just noted")
    expect inspector.send(repairing(id, 2, red_lamp, previous_id: late.id)) fails e
      and e.message.contains("already been recorded")

    inspector.send(taking_back(id, 2, red_lamp, late.id))
    expect notice_lines(inspector, id) == notices
  })
}
