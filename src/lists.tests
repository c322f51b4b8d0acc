import tasks
import server/scenarios { TestClient, kill, start }
import ./account { joined }
import ./helpers { Crew, Person, begin_handover, save_list, saving }
import ./main { play }

with scenarios

fn shift_and_keeper(client: TestClient, id: Str) -> Text {
  status = client.send(Server.handovers.status(id))
  "{status.duty.shift} {status.on_duty else ""}"
}

fn own_marks(id: Str, keeper: Person) -> Text {
  entries = keeper.client.send(Server.lists.mine(id))?.entries else return "no list"
  entries.map(entry => Text(entry.condition?.name.first_bytes(1) else "-")).join("")
}

test "a keeper can correct their list until the other saves, and then neither can" {
  play(() => {
    Crew { id, amr, badr, dina, .. } = Crew()
    _ = begin_handover(id, badr)
    save_list(id, amr, "gggggg")
    save_list(id, amr, "fggggm")
    expect [amr, badr, dina].map(keeper => own_marks(id, keeper)) == ["fggggm", "------", "no list"]
    expect shift_and_keeper(amr.client, id) == "1 Amr"

    too_late = [amr, badr].map(keeper => (keeper.client, saving(id, keeper, "mmmmmm")))
    save_list(id, badr, "fggggg")
    expect shift_and_keeper(amr.client, id) == "2 Badr"
    for (client, call) in too_late {
      expect client.send(call) fails e and e.message.contains("can't be changed")
    }
  })
}

test "a list has to mark each item once" {
  play(() => {
    Crew { id, badr, .. } = Crew()
    handover_id = begin_handover(id, badr)
    blank = badr.client.send(Server.lists.mine(id))?.entries else panic("Badr has a list")
    full = blank.map(entry => Entry { ..entry, condition: :good })
    for entries in [blank, full[..5] + blank[5..], full[..5] + full[..1], full + full[..1], []] {
      expect badr.client.send(Server.lists.save(id, handover_id, Edit.of(blank, entries))) fails e
        and e.kind is :invalid
    }
  })
}

test "nobody but the two keepers can save a list" {
  play(() => {
    Crew { id, inspector, amr, badr, dina } = Crew()
    _ = begin_handover(id, badr)
    save_list(id, amr, "gggggg")
    forged = saving(id, badr, "gggggg")
    for client in [dina.client, inspector] {
      expect client.send(forged) fails e and e.kind is :forbidden
    }

    expect joined("mal").send(forged) fails e and e.kind is :not_found
  })
}

test "a keeper can't call off the other's list, but an inspector can, and then it's gone" {
  play(() => {
    Crew { id, inspector, amr, badr, .. } = Crew()
    calling_off = Server.handovers.call_off(id, begin_handover(id, badr))
    save_list(id, badr, "fggggg")
    expect amr.client.send(Server.handovers.status(id)).handover?.may_call_off == false
    expect amr.client.send(calling_off) fails e and e.message.contains("only an inspector")

    too_late = saving(id, amr, "gggggg")
    inspector.send(calling_off)
    _ = begin_handover(id, badr)
    expect own_marks(id, badr) == "------"
    expect amr.client.send(too_late) fails e and e.message.contains("called off")
  })
}

test "two lists that are saved at once finish the handover once" {
  play(() => {
    Crew { id, amr, badr, .. } = Crew()
    _ = begin_handover(id, badr)
    saves = [amr, badr].map(keeper => (keeper.client, saving(id, keeper, "gggggg")))
    statuses =
      simulate(only: [], () => tasks.map_index(2, i => saves[i].0.post_call(saves[i].1).status()))
    expect statuses == [200, 200]
    expect shift_and_keeper(amr.client, id) == "2 Badr"
  })
}

test "a sealed list outlasts a restart, and a crash doesn't finish the handover twice" {
  play(() => {
    Crew { id, amr, badr, .. } = Crew()
    _ = begin_handover(id, badr)
    save_list(id, amr, "ggfggg")
    kill()
    start([])
    expect own_marks(id, amr) == "ggfggg"

    (same_call, call) =
      (badr.client.with_header("idempotency-key", "k1"), saving(id, badr, "gggggg"))
    _ = simulate(() => same_call.post_call(call))
    _ = same_call.send(call)
    expect shift_and_keeper(amr.client, id) == "2 Badr"
  })
}
