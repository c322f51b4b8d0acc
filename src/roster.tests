import test_tabs { css, in_row }
import server/scenarios
import ./crossings
import ./helpers { Crew, id_of, joined, new_crossing, posted, put_on_duty, signed_in }
import ./main { play }
import ./people

with scenarios

test "an inspector posts keepers, puts one on duty, and later relieves them" with test_tabs {
  play(() => {
    (admin, _, _) = (signed_in("admin"), joined("Amr"), joined("Badr"))
    tab = admin.open_tab("/crossings/{new_crossing(admin, "Zifta")}/setup")
    for name in ["Amr", "Badr"] {
      expect tab.is_visible("Post at least two keepers, so that they can hand over.")
      tab.type("Post a keeper", name)
      tab.click("{name} ({name}@example.com)")
    }

    expect tab.texts(css(".roster .name")) == ["Amr", "Badr"]
    tab.click(in_row("Amr", "Put on duty"))
    expect tab.has_text(css(".roster li", showing: "Amr"), "On duty")

    tab.click("Change Badr")
    tab.click("Put on duty without a handover")
    tab.click("Put on duty")
    expect tab.has_text(css(".roster li", showing: "Badr"), "On duty")

    tab.click("Change Amr")
    tab.click("Take off this crossing")
    expect tab.texts(css(".roster .name")) == ["Badr"]
  })
}

test "a crossing's first shift is offered only to a keeper who can work" with test_tabs {
  play(() => {
    admin = signed_in("admin")
    id = new_crossing(admin, "Zifta")
    keepers = ["Amr", "Badr", "Dina"].map(name => posted(admin, id, name))
    admin.send(Server.people.set_disabled(keepers[0].id, true))
    admin.send(Server.people.set_role(keepers[1].id, :inspector))
    tab = admin.open_tab("/crossings/{id}/setup")
    tab.click("Put on duty")
    expect tab.has_text(css(".roster li", showing: "Dina"), "On duty")
  })
}

test "a keeper sees a crossing only while they're posted to it" {
  play(() => {
    Crew { id, inspector, badr, .. } = Crew()
    other_id = new_crossing(inspector, "Zifta")
    expect badr.client.send(Server.crossings.list()).map(hut => hut.id) == [id]
    expect badr.client.send(Server.crossings.get(other_id)) fails e and e.kind is :not_found

    inspector.send(Server.roster.take_off(id, badr.id))
    expect badr.client.send(Server.crossings.get(id)) fails e and e.kind is :not_found
    expect badr.client.send(Server.roster.post(id, badr.id)) fails e and e.kind is :forbidden
  })
}

test "a keeper is refused the set-up screen, and can't put themselves on duty" with test_tabs {
  play(() => {
    Crew { id, amr, badr, .. } = Crew()
    tab = badr.client.open_tab("/crossings/{id}")
    expect tab.is_visible("Hut") and not tab.is_visible("Set-up")
    tab.visit("/crossings/{id}/setup")
    expect tab.is_visible("You don't have permission to do that.")

    seen = Seen.of(Duty { shift: 1, keeper_id: amr.id })
    expect badr.client.send(Server.roster.put_on_duty(id, seen, badr.id)) fails e
      and e.kind is :forbidden
  })
}

test "the hut is only given to a posted keeper who can sign in, who then stays posted" {
  play(() => {
    Crew { id, inspector, amr, badr, dina } = Crew()
    expect inspector.send(Server.roster.take_off(id, amr.id)) fails e
      and e.message.contains("is on duty")

    inspector.send(Server.roster.take_off(id, badr.id))
    expect put_on_duty(inspector, id, badr) fails e and e.message.contains("isn't posted")

    inspector.send(Server.people.set_disabled(dina.id, true))
    expect put_on_duty(inspector, id, dina) fails e and e.message.contains("no keeper's account")
    for other_id in [id_of(inspector, "admin"), "nobody"] {
      expect inspector.send(Server.roster.post(id, other_id)) fails e
        and e.message.contains("no keeper's account")
    }
  })
}

test "nobody is put on duty from a screen that's out of date" {
  play(() => {
    Crew { id, inspector, badr, dina, .. } = Crew()
    seen = Seen.of(inspector.send(Server.roster.get(id)).duty)
    put_on_duty(inspector, id, badr)
    expect inspector.send(Server.roster.put_on_duty(id, seen, dina.id)) fails e
      and e.code == "changed_elsewhere"
  })
}
