import tasks
import test_tabs { css }
import server/scenarios { start, wait }
import ./helpers {
  Crew, begin_handover, hand_over, invited, put_on_duty, red_lamp, repairing, save_list, saving,
}
import ./lists
import ./main { play }
import ./people
import ./reports
import ./setup

with scenarios

test "each person is offered just the handovers that the server lets them begin" {
  play(() => {
    Crew { id, inspector, amr, badr, dina } = Crew()
    var offers = List<Text>()
    for client in [amr.client, badr.client, inspector] {
      shown = client.send(Server.handovers.status(id))
      offers.push(shown.may_begin_with.map(keeper => keeper.name).join(" "))
      for incoming_id in [amr.id, badr.id, dina.id, "nobody"] {
        is_refused =
          client.send(Server.handovers.begin(id, Seen.of(shown.duty), incoming_id)) fails _
        expect is_refused != shown.may_begin_with.any(keeper => keeper.id == incoming_id)
        if client.send(Server.handovers.status(id)).handover is some(open) {
          client.send(Server.handovers.call_off(id, open.id))
        }
      }
    }

    expect offers == ["Badr Dina", "Badr", ""]
  })
}

type AccountChange = disable | enable | promote | demote | take_off | post | restart
type AccountChanges = List<AccountChange> where 6 <= it.size <= 10

// The server is the judge here: an offer has to be made just when pressing it would work.
test "whatever is done to a keeper's account, they're offered the hut just when they can have it" (
  changes: AccountChanges,
) with test_tabs {
  set_time_limit(5m)
  play(() => {
    Crew { id, inspector, amr, badr, .. } = Crew()
    office = inspector.open_tab("/")
    for change in changes {
      match change {
        :disable | :enable =>
          inspector.send(Server.people.set_disabled(badr.id, change == :disable))
        :promote => inspector.send(Server.people.set_role(badr.id, :inspector))
        :demote => inspector.send(Server.people.set_role(badr.id, :keeper))
        :take_off => inspector.send(Server.roster.take_off(id, badr.id))
        :post => { _ = inspector.post_call(Server.roster.post(id, badr.id)) }
        :restart => start([])
      }

      shown = amr.client.send(Server.handovers.status(id))
      beginning = Server.handovers.begin(id, Seen.of(shown.duty), badr.id)
      can_have_it = amr.client.post_call(beginning).status() == 200
      expect shown.may_begin_with.any(keeper => keeper.id == badr.id) == can_have_it
      if amr.client.send(Server.handovers.status(id)).handover is some(open) {
        amr.client.send(Server.handovers.call_off(id, open.id))
      }

      office.visit("/crossings/{id}/setup")
      if office.is_visible("Change Badr") { office.click("Change Badr") }
      expect office.is_visible("Put on duty without a handover") == can_have_it
    }
  })
}

test "the keeper on duty is offered only those who can take over, or is told to ask the inspector"
    with test_tabs {
  play(() => {
    Crew { id, inspector, amr, badr, dina } = Crew()
    asking = "Nobody can take over from you. Ask the inspector."
    tab = amr.client.open_tab(each("/", "/crossings/{id}"))
    inspector.send(Server.people.set_disabled(badr.id, true))
    wait(1s)
    expect tab.texts(css(".duty button")) == ["Hand over to Dina"] and not tab.is_visible(asking)

    inspector.send(Server.people.set_role(dina.id, :inspector))
    wait(1s)
    expect tab.count(css(".duty button")) == 0 and tab.is_visible(asking)
    office = dina.client.open_tab("/crossings/{id}")
    expect office.count(css(".duty button")) == 0 and not office.is_visible(asking)

    inspector.send(Server.people.set_disabled(badr.id, false))
    wait(1s)
    expect tab.texts(css(".duty button")) == ["Hand over to Badr"] and not tab.is_visible(asking)
  })
}

test "a keeper who came by invitation is offered the hut too" {
  play(() => {
    Crew { id, inspector, amr, .. } = Crew()
    inspector.send(Server.roster.post(id, invited("sami").1))
    expect amr.client.send(Server.handovers.status(id)).may_begin_with.map(keeper => keeper.name)
      == ["Badr", "Dina", "sami"]
  })
}

test "a disabled keeper is marked on the roster, and can't be given the hut" with test_tabs {
  play(() => {
    Crew { id, inspector, amr, badr, .. } = Crew()
    inspector.send(Server.people.set_disabled(badr.id, true))
    tab = inspector.open_tab("/crossings/{id}/setup")
    expect tab.texts(css(".roster .badge")) == ["On duty", "disabled"]

    shown = amr.client.send(Server.handovers.status(id))
    expect amr.client.send(Server.handovers.begin(id, Seen.of(shown.duty), badr.id)) fails e
      and e.message.contains("no keeper's account")
  })
}

test "when three keepers begin at once, there's one handover" {
  play(() => {
    Crew { id, amr, badr, dina, .. } = Crew()
    seen = Seen.of(Duty { shift: 1, keeper_id: amr.id })
    presses = [(amr.client, badr.id), (badr.client, badr.id), (dina.client, dina.id)]
    worked = simulate(only: [], () => {
      tasks.map_index(
        3,
        i => presses[i].0.post_call(Server.handovers.begin(id, seen, presses[i].1)).status() == 200,
      )
    })

    incoming = amr.client.send(Server.handovers.status(id)).handover?.incoming.name
    expect worked == [incoming == "Badr", incoming == "Badr", incoming == "Dina"]
    expect incoming is not none
  })
}

test "a handover isn't begun from a screen that shows an earlier keeper on duty" {
  play(() => {
    Crew { id, inspector, amr, badr, dina } = Crew()
    seen = Seen.of(Duty { shift: 1, keeper_id: amr.id })
    put_on_duty(inspector, id, dina)
    expect badr.client.send(Server.handovers.begin(id, seen, badr.id)) fails e
      and e.message == "The hut has changed hands since you saw this."
  })
}

test "a third keeper can't call off a handover, and a late call doesn't end the next one" {
  play(() => {
    Crew { id, inspector, badr, dina, .. } = Crew()
    calling_off = Server.handovers.call_off(id, begin_handover(id, badr))
    expect dina.client.send(calling_off) fails e and e.kind is :forbidden
    inspector.send(calling_off)
    _ = begin_handover(id, badr)
    expect badr.client.send(calling_off) fails e and e.message.contains("finished or called off")
  })
}

test "the hut can't be changed during a handover" {
  play(() => {
    Crew { id, inspector, badr, dina, .. } = Crew()
    _ = begin_handover(id, badr)
    for change in [
      Server.setup.add_item(id, :other, "Key"),
      Server.setup.withdraw_item(id, red_lamp),
    ] {
      expect inspector.send(change) fails e and e.message.contains("A handover is under way")
    }

    expect put_on_duty(inspector, id, dina) fails e
      and e.message.contains("A handover is under way")
    expect inspector.send(Server.roster.take_off(id, badr.id)) fails e
      and e.message.contains("is taking over")
  })
}

test "a keeper who's promoted on duty can't throw away the list that his shift is judged by" {
  play(() => {
    Crew { id, inspector, amr, badr, dina } = Crew()
    put_on_duty(inspector, id, dina)
    hand_over(id, dina, "fggggg", amr, "fggggg")
    inspector.send(repairing(id, 2, red_lamp))
    calling_off = Server.handovers.call_off(id, begin_handover(id, badr))
    save_list(id, badr, "fggggg")
    inspector.send(Server.people.set_role(amr.id, :inspector))

    expect amr.client.send(calling_off) fails e and e.message.contains("another inspector")
    expect badr.client.send(Server.lists.mine(id))?.is_saved == true

    save_list(id, amr, "fggggg")
    origin = amr.client.send(Server.reports.get(id, 2))?.findings[red_lamp].origin
    expect origin?.verdict == :new and origin?.keepers.join(" ") == "Amr"
    amr.client.send(repairing(id, 3, red_lamp))
  })
}

test "one who's promoted while taking over has an inspector's powers once that's called off" {
  play(() => {
    Crew { id, inspector, amr, badr, dina } = Crew()
    calling_off = Server.handovers.call_off(id, begin_handover(id, badr))
    save_list(id, amr, "gggggg")
    inspector.send(Server.people.set_role(badr.id, :inspector))
    for call in [calling_off, Server.roster.take_off(id, dina.id)] {
      expect badr.client.send(call) fails e and e.message.contains("another inspector")
    }

    inspector.send(calling_off)
    badr.client.send(Server.roster.take_off(id, dina.id))
  })
}

test "a promotion that races with a call-off never costs the other keeper their list" {
  play(() => {
    Crew { id, inspector, amr, badr, .. } = Crew()
    calling_off = Server.handovers.call_off(id, begin_handover(id, badr))
    saving = saving(id, badr, "fggggg")
    replies = simulate(only: [], () => tasks.map_index(3, i => match i {
      0 => inspector.post_call(Server.people.set_role(amr.id, :admin))
      1 => amr.client.post_call(calling_off)
      else => badr.client.post_call(saving)
    }))

    worked = replies.map(reply => reply.status() == 200)
    expect worked[0] and worked[1] != worked[2]
    expect (badr.client.send(Server.lists.mine(id))?.is_saved == true) == worked[2]
  })
}
