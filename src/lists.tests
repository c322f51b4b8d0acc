import tasks
import test_tabs { css }
import server/scenarios { TestClient, becomes_true, kill, start, wait }
import ./helpers { Crew, Person, begin_handover, joined, save_list, saving, tick }
import ./main { play }
import ./people

with scenarios

fn shift_and_keeper(client: TestClient, id: Str) -> Text {
  status = client.send(Server.handovers.status(id))
  "{status.duty.shift} {status.on_duty else ""}"
}

fn own_marks(id: Str, keeper: Person) -> Text {
  entries = keeper.client.send(Server.lists.mine(id))?.entries else return "no list"
  entries.map(entry => Text(entry.condition?.name.first_bytes(1) else "-")).join("")
}

test "a keeper can correct their list until the other saves, and then neither can" {
  play(() => {
    Crew { id, amr, badr, dina, .. } = Crew()
    _ = begin_handover(id, badr)
    save_list(id, amr, "gggggg")
    save_list(id, amr, "fggggm")
    expect [amr, badr, dina].map(keeper => own_marks(id, keeper)) == ["fggggm", "------", "no list"]
    expect shift_and_keeper(amr.client, id) == "1 Amr"

    too_late = [amr, badr].map(keeper => (keeper.client, saving(id, keeper, "mmmmmm")))
    save_list(id, badr, "fggggg")
    expect shift_and_keeper(amr.client, id) == "2 Badr"
    for (client, call) in too_late {
      expect client.send(call) fails e and e.message.contains("can't be changed")
    }
  })
}

test "a list has to mark each item once" {
  play(() => {
    Crew { id, badr, .. } = Crew()
    handover_id = begin_handover(id, badr)
    blank = badr.client.send(Server.lists.mine(id))?.entries else panic("Badr has a list")
    full = blank.map(entry => Entry { ..entry, condition: :good })
    for entries in [blank, full[..5] + blank[5..], full[..5] + full[..1], full + full[..1], []] {
      expect badr.client.send(Server.lists.save(id, handover_id, Edit.of(blank, entries))) fails e
        and e.kind is :invalid
    }
  })
}

test "nobody but the two keepers can save a list" {
  play(() => {
    Crew { id, inspector, amr, badr, dina } = Crew()
    _ = begin_handover(id, badr)
    save_list(id, amr, "gggggg")
    forged = saving(id, badr, "gggggg")
    for client in [dina.client, inspector] {
      expect client.send(forged) fails e and e.kind is :forbidden
    }

    expect joined("mal").send(forged) fails e and e.kind is :not_found
  })
}

test "a keeper can't call off the other's list, but an inspector can, and then it's gone" {
  play(() => {
    Crew { id, inspector, amr, badr, .. } = Crew()
    calling_off = Server.handovers.call_off(id, begin_handover(id, badr))
    save_list(id, badr, "fggggg")
    expect amr.client.send(Server.handovers.status(id)).handover?.may_call_off == false
    expect amr.client.send(calling_off) fails e and e.message.contains("only an inspector")

    too_late = saving(id, amr, "gggggg")
    inspector.send(calling_off)
    _ = begin_handover(id, badr)
    expect own_marks(id, badr) == "------"
    expect amr.client.send(too_late) fails e and e.message.contains("called off")
  })
}

test "a keeper whose relief never comes can call off their own list, and hand over to another" {
  play(() => {
    Crew { id, amr, badr, dina, .. } = Crew()
    handover_id = begin_handover(id, badr)
    save_list(id, amr, "gggggg")
    amr.client.send(Server.handovers.call_off(id, handover_id))

    _ = begin_handover(id, dina)
    save_list(id, dina, "gggggg")
    expect shift_and_keeper(amr.client, id) == "1 Amr"
    save_list(id, amr, "gggggg")
    expect shift_and_keeper(amr.client, id) == "2 Dina"
  })
}

test "the hut isn't handed to a keeper who was disabled after sealing their list" {
  play(() => {
    Crew { id, inspector, amr, badr, .. } = Crew()
    _ = begin_handover(id, badr)
    save_list(id, badr, "gggggg")
    inspector.send(Server.people.set_disabled(badr.id, true))
    expect save_list(id, amr, "gggggg") fails e and e.message.contains("has to be called off")
    expect shift_and_keeper(amr.client, id) == "1 Amr"
  })
}

test "a handover waits while its incoming keeper is promoted, and not for a disabled outgoing one" {
  play(() => {
    Crew { id, inspector, amr, badr, .. } = Crew()
    _ = begin_handover(id, badr)
    inspector.send(Server.people.set_role(badr.id, :inspector))
    expect save_list(id, amr, "gggggg") fails e and e.message.contains("has to be called off")

    inspector.send(Server.people.set_role(badr.id, :keeper))
    save_list(id, amr, "gggggg")
    inspector.send(Server.people.set_disabled(amr.id, true))
    save_list(id, badr, "gggggg")
    expect shift_and_keeper(badr.client, id) == "2 Badr"
  })
}

test "two lists that are saved at once finish the handover once" {
  play(() => {
    Crew { id, amr, badr, .. } = Crew()
    _ = begin_handover(id, badr)
    saves = [amr, badr].map(keeper => (keeper.client, saving(id, keeper, "gggggg")))
    statuses =
      simulate(only: [], () => tasks.map_index(2, i => saves[i].0.post_call(saves[i].1).status()))
    expect statuses == [200, 200]
    expect shift_and_keeper(amr.client, id) == "2 Badr"
  })
}

test "a sealed list outlasts a restart, and a crash doesn't finish the handover twice" {
  play(() => {
    Crew { id, amr, badr, .. } = Crew()
    _ = begin_handover(id, badr)
    save_list(id, amr, "ggfggg")
    kill()
    start([])
    expect own_marks(id, amr) == "ggfggg"

    (same_call, call) =
      (badr.client.with_header("idempotency-key", "k1"), saving(id, badr, "gggggg"))
    _ = simulate(() => same_call.post_call(call))
    _ = same_call.send(call)
    expect shift_and_keeper(amr.client, id) == "2 Badr"
  })
}

// ## Through the page

test "a keeper begins a handover, marks every item, and corrects their list" with test_tabs {
  play(() => {
    Crew { id, amr, .. } = Crew()
    tab = amr.client.open_tab("/crossings/{id}")
    expect tab.is_visible("You're on duty")
      and tab.is_visible("Shift 1 began Mar 1, 2027, 11:00 AM")
    tab.click("Hand over to Badr")
    tick(tab, "fgggm")
    tab.type("Note on Red lamp", "Cracked glass")
    tab.click("Save my list")
    expect tab.is_visible("5 of 6 marked") and tab.is_visible("Mark every item before you save.")

    tab.click("Telephone: Good")
    tab.click("Save my list")
    expect tab.texts(css(".sides .badge")) == ["List sealed", "Still checking"]

    tab.click("Correct my list")
    tab.click("Whistle: Faulty")
    tab.click("Save my list")
    expect tab.texts(css(".sealed .condition"))
      == ["Faulty", "Good", "Good", "Good", "Faulty", "Good"]
    expect tab.is_visible("Cracked glass")
  })
}

test "the second keeper's page is sent nothing of the first list" with test_tabs {
  play(() => {
    Crew { id, amr, badr, .. } = Crew()
    _ = begin_handover(id, badr)
    save_list(id, amr, "fggggg", note: "Cracked glass")
    tab = badr.client.open_tab("/crossings/{id}")
    tab.click("Check the hut")
    expect tab.is_visible("0 of 6 marked") and not tab.is_visible("Call off")
    expect not tab.received_text().contains("Cracked")
  })
}

test "a list is saved once, whatever the network does" with test_tabs {
  play(() => {
    Crew { id, amr, badr, .. } = Crew()
    tab = badr.client.open_tab("/crossings/{id}")
    tab.click("Take over from Amr")
    tick(tab, "ggg")
    save_list(id, amr, "gggggg")
    expect becomes_true(15s, () => tab.is_visible("List sealed"))
      and tab.is_visible("3 of 6 marked")

    tick(tab, "gggggg")
    tab.set_network(each(:lost_request(1), :lost_reply(1), :repeat(5s)))
    tab.click("Save my list")
    wait(45s)
    expect shift_and_keeper(amr.client, id) == "2 Badr"
    expect not tab.screen().contains("can't be changed")
  })
}

test "a keeper who is still checking is told when the inspector calls it off" with test_tabs {
  play(() => {
    Crew { id, inspector, badr, .. } = Crew()
    tab = badr.client.open_tab("/crossings/{id}")
    tab.click("Take over from Amr")
    office = inspector.open_tab("/crossings/{id}")
    office.click("Call off")
    office.click("Call it off")
    expect becomes_true(15s, () => tab.screen().contains("It was called off"))
    expect tab.is_visible("Amr is on duty")
  })
}

test "a keeper can work in Arabic, refusals and all" with test_tabs {
  play(() => {
    tab = Crew().badr.client.open_tab("/")
    tab.click("العربية")
    tab.click("استلم من Amr")
    tab.click("الصفارة: مفقود")
    tab.click("احفظ كشفي")
    expect tab.is_visible("تم فحص 1 من 6") and tab.is_visible("حدّد حالة كل صنف قبل الحفظ.")
  })
}
