import calls { Seen }
import tasks
import test_tabs { css }
import server/scenarios { TestClient, kill, start, wait }
import ./crossings
import ./handovers
import ./helpers {
  Crew, begin_handover, green_lamp, hand_over, new_crossing, notice_lines, posted, raising,
  red_lamp, repairing, save_list, telephone, whistle,
}
import ./main { play }
import ./setup

with scenarios

test "only the keeper on duty raises or cancels a notice, and it outlasts a restart" {
  play(() => {
    Crew { id, inspector, amr, badr, dina } = Crew()
    hand_over(id, amr, "gggggg", badr, "gggggg")
    badr.client.send(raising(id, telephone, note: "No dial tone"))
    stranger = posted(inspector, new_crossing(inspector, "Zifta"), "Sami").client

    for call in [raising(id, telephone), Server.notices.cancel(id, 2, 1)] {
      for client in [amr.client, dina.client, inspector] {
        expect client.send(call) fails e and e.message == "Only the keeper on duty can do that."
      }

      expect stranger.send(call) fails e and e.message == "That isn't one of your crossings."
    }

    expect stranger.send(Server.notices.history(id)) fails e and e.kind is :not_found
    kill()
    start([])
    expect notice_lines(dina.client, id) == ["2.1 telephone faulty Badr open"]
    expect dina.client.send(Server.notices.history(id))[0].note == "No dial tone"
  })
}

test "a notice is of an item in use, and only an open one can be cancelled" {
  play(() => {
    Crew { id, inspector, amr, badr, .. } = Crew()
    for item_id in [red_lamp, whistle, telephone] { amr.client.send(raising(id, item_id)) }
    amr.client.send(Server.notices.cancel(id, 1, 1))
    inspector.send(Server.setup.withdraw_item(id, whistle))
    for item_id in [-1, telephone + 1] {
      expect amr.client.send(raising(id, item_id)) fails e and e.kind is :not_found
    }

    expect amr.client.send(raising(id, whistle)) fails e and e.message.contains("withdrawn")
    expect amr.client.send(Server.notices.cancel(id, 1, 4)) fails e and e.kind is :not_found
    for number in [1, 2] {
      expect amr.client.send(Server.notices.cancel(id, 1, number)) fails e
        and e.message == "That notice is no longer open."
    }

    _ = begin_handover(id, badr)
    for call in [raising(id, red_lamp), Server.notices.cancel(id, 1, 3)] {
      expect amr.client.send(call) fails e and e.message.contains("A handover is under way")
    }

    for keeper in [amr, badr] { save_list(id, keeper, "ggggg") }
    expect badr.client.send(Server.notices.cancel(id, 1, 3)) fails e
      and e.message == "That notice is no longer open."

    inspector.send(Server.setup.withdraw_item(id, telephone))
    expect notice_lines(inspector, id) == [
      "1.3 telephone faulty Amr open at the handover",
      "1.2 whistle faulty Amr withdrawn",
      "1.1 red_lamp faulty Amr cancelled by Amr",
    ]
  })
}

test "a notice can't say that an item is good, or have a note of over 200 characters" {
  play(() => {
    Crew { id, amr, .. } = Crew()
    for (condition, size, status) in [
      ("good", 0, 400), ("faulty", 201, 400), ("missing", 200, 200),
    ] {
      body = `{"id":"ID","item_id":ITEM,"condition":"CONDITION","note":"NOTE"}`
        .replace("ID", id)
        .replace("ITEM", "{red_lamp}")
        .replace("CONDITION", condition)
        .replace("NOTE", "ع".repeat(size))
      expect amr.client.post("/_calls/notices/raise", body).status() == status
    }

    expect notice_lines(amr.client, id) == ["1.1 red_lamp missing Amr open"]
  })
}

test "the keeper on duty raises a notice from their first screen or the hut, and cancels it"
    with test_tabs {
  play(() => {
    Crew { id, inspector, amr, badr, .. } = Crew()
    tab = amr.client.open_tab(each("/", "/crossings/{id}"))
    for label in ["Report a fault", "Whistle", "Raise the notice"] { tab.click(label) }
    expect notice_lines(inspector, id).is_empty()
    tab.click("Missing")
    tab.type("Note (optional)", "Not on its hook")
    tab.click("Raise the notice")
    expect tab.is_visible("The notice is in the book.")
    wait(10m)
    for label in ["Report a fault", "Whistle", "Faulty", "Raise the notice"] { tab.click(label) }

    cancel = "Cancel the notice: Whistle, Mar 1, 2027, 11:00 AM"
    for client in [badr.client, inspector] {
      other = client.open_tab("/crossings/{id}")
      expect other.is_visible("Not on its hook")
      expect not other.is_visible("Report a fault") and not other.is_visible(cancel)
    }

    tab.visit("/crossings/{id}")
    for label in [cancel, "Keep it", cancel, "Cancel it"] { tab.click(label) }
    expect tab.texts(css(".notice .condition")) == ["Faulty"]
    expect notice_lines(inspector, id)
      == ["1.2 whistle faulty Amr open", "1.1 whistle missing Amr cancelled by Amr"]
  })
}

test "a keeper whose notice is overtaken by a handover is told so, in Arabic too" with test_tabs {
  play(() => {
    Crew { id, amr, badr, .. } = Crew()
    amr.client.send(raising(id, red_lamp))
    tab = amr.client.open_tab("/crossings/{id}")
    for label in ["العربية", "أبلغ عن عطل", "التليفون", "معطّل"] { tab.click(label) }
    _ = begin_handover(id, badr)
    wait(15s)
    tab.click("سجّل الإخطار")
    expect tab.has_text(css("dialog"), "هناك تسليم جارٍ.")
    expect tab.count(css(".raise")) == 0 and tab.count(css(".open-notice button")) == 0
  })
}

test "a notice whose reply is lost is raised just once" with test_tabs {
  play(() => {
    Crew { id, amr, .. } = Crew()
    tab = amr.client.open_tab("/")
    for label in ["Report a fault", "Telephone", "Faulty"] { tab.click(label) }
    tab.set_network(:lost_reply(1))
    tab.click("Raise the notice")
    wait(1m)
    expect notice_lines(amr.client, id) == ["1.1 telephone faulty Amr open"]
  })
}

test "a page lists its own shift's notices in order, and the Faults screen all, newest first"
    with test_tabs {
  play(() => {
    Crew { id, inspector, amr, badr, .. } = Crew()
    for item_id in [telephone, red_lamp, whistle, green_lamp, telephone] {
      amr.client.send(raising(id, item_id, note: "Item {item_id}"))
    }

    wait(1h)
    amr.client.send(Server.notices.cancel(id, 1, 1))
    wait(1h)
    inspector.send(repairing(id, 0, red_lamp, :replaced))
    inspector.send(Server.setup.withdraw_item(id, whistle))
    hand_over(id, amr, "ggggg", badr, "ggggg")
    badr.client.send(raising(id, telephone))
    inspector.send(repairing(id, 1, telephone))
    badr.client.send(raising(id, red_lamp))
    inspector.send(Server.setup.withdraw_item(id, green_lamp))

    items: List<Text> = ["Telephone", "Red lamp", "Whistle", "Green lamp", "Telephone"]
    left_open = "Still open at the handover"
    fates: List<Text> = ["Cancelled", "Replaced", "Withdrawn", left_open, left_open]
    tab = amr.client.open_tab("/crossings/{id}/handovers/1")
    expect tab.texts(css(".noticed")) == items and tab.texts(css(".fate")) == fates
    expect tab.texts(css(".fate ~ *"))
      == ["Amr · Mar 1, 2027, 12:00 PM", "Admin · Mar 1, 2027, 1:00 PM"]
    expect tab.texts(css(".detailed strong")) == ["Green lamp", "Telephone"]
    expect tab.texts(css(".marks .notice q")) == ["Item {green_lamp}", "Item {telephone}"]

    tab.visit("/crossings/{id}/faults")
    expect tab.is_visible("No handover has reported a fault here.")
    expect tab.texts(css(".noticed")) == (items + ["Telephone", "Red lamp"]).reversed()
    expect tab.texts(css(".fate")) == (fates + ["Repaired", "Open"]).reversed()
  })
}

test "a notice that's cancelled, repaired and overtaken by a handover at once ends in one way" {
  play(() => {
    Crew { id, inspector, amr, badr, .. } = Crew()
    amr.client.send(raising(id, red_lamp))
    seen = Seen.of(amr.client.send(Server.handovers.status(id)).duty)
    presses = [
      (amr.client, Server.notices.cancel(id, 1, 1)),
      (inspector, repairing(id, 0, red_lamp)),
      (amr.client, raising(id, whistle)),
      (badr.client, Server.handovers.begin(id, seen, badr.id)),
    ]

    first = each(0..4)
    statuses = simulate(only: [], () => tasks.map_index(4, i => {
      (client, call) = presses[(first + i) % 4]
      client.post_call(call).status()
    }))

    expect statuses.all(status => status is 200 | 400)
    [was_cancelled, was_repaired, was_raised, was_begun] =
      List.filled_by(4, i => statuses[(i + 4 - first) % 4] == 200) else never
    expect was_begun and not (was_cancelled and was_repaired)
    fate = if was_cancelled {
      "cancelled by Amr"
    } else if was_repaired {
      "repaired by Admin"
    } else {
      "open"
    }

    lines: List<Text> = ["1.2 whistle faulty Amr open", "1.1 red_lamp faulty Amr {fate}"]
    expect notice_lines(inspector, id) == lines[(if was_raised { 0 } else { 1 })..]
    lamp = inspector.send(Server.crossings.standings(id))[red_lamp]
    expect lamp.is_waiting == (fate == "open") and (lamp.repair is not none) == was_repaired
  })
}
