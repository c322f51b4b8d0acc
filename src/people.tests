import test_tabs { css, open_tab }
import server/scenarios { anonymous, checkpoint, wait }
import ./account
import ./faults
import ./helpers {
  Crew, begin_handover, hand_over, id_of, invited, mailed_code, put_on_duty, renaming,
  renaming_self, save_list, signed_in,
}
import ./main { play }
import ./people
import ./reset
import ./roles { Role }
import ./roster

test "an admin invites an inspector, demotes them, and disables them" with scenarios, test_tabs {
  play(() => {
    (office, since) = (signed_in("admin").open_tab("/account"), checkpoint())
    office.click("People")
    office.type("Their name", "ann")
    office.type("Their email", "ann@example.com")
    office.type("Their role", "inspector")
    office.click("Invite")
    anonymous().send(Server.reset.set_password(mailed_code("ann", since), "a-password"))

    ann = signed_in("ann")
    expect ann.send(Server.people.list()).size == 2
    office.click("Change ann@example.com")
    office.click("Make keeper")
    expect ann.send(Server.people.list()) fails e and e.kind is :forbidden
    office.click("Change ann@example.com")
    office.click("Disable")
    expect ann.send(Server.people.list()) fails e and e.kind is :signed_out
  })
}

test "inspectors can't give a role, or change their equals or an admin" with scenarios {
  play(() => {
    ((ann, _), _) = (invited("ann", :inspector), invited("bo", :inspector))
    inviting = Server.people.invite("cy", "cy@example.com", :inspector)
    expect ann.send(inviting) fails e and e.kind is :forbidden
    for person in ann.send(Server.people.list()) {
      expect ann.send(Server.people.set_disabled(person.id, true)) fails e and e.kind is :forbidden
    }
  })
}

test "an admin can disable another, even the first, but not themselves" with scenarios {
  play(() => {
    ((ann, ann_id), first) = (invited("ann", :admin), signed_in("admin"))
    ann.send(Server.people.set_disabled(id_of(ann, "admin"), true))
    expect first.send(Server.people.list()) fails e and e.kind is :signed_out
    expect ann.send(Server.people.set_disabled(ann_id, true)) fails e and e.kind is :forbidden
  })
}

test "an invitation that's withdrawn can't be accepted" with scenarios {
  play(() => {
    (admin, since) = (signed_in("admin"), checkpoint())
    admin.send(Server.people.invite("ann", "ann@example.com", :keeper))
    code = mailed_code("ann", since)
    admin.send(Server.people.withdraw(id_of(admin, "ann")))
    expect admin.send(Server.people.list()).map(person => person.name) == ["Admin"]
    expect anonymous().send(Server.reset.set_password(code, "a-password")) fails e
      and e.kind is :invalid
  })
}

// An invitation sets a name without keeping the old one, so it mustn't reach anyone who has joined.
test "the name beside a fault outlasts whatever is done to its keeper's account" with scenarios {
  play(() => {
    Crew { id, inspector, amr, badr, .. } = Crew()
    hand_over(id, amr, "gggggg", badr, "gggggg")
    hand_over(id, badr, "fggggg", amr, "fggggg")
    inspector.send(Server.roster.take_off(id, badr.id))
    inspector.send(Server.people.set_disabled(badr.id, each(false, true)))

    address = each("Badr@example.com", "badr@example.com")
    expect inspector.send(Server.people.invite("Dina", address, :keeper)) fails _
    expect inspector.send(Server.people.withdraw(badr.id)) fails _
    expect inspector.send(Server.faults.history(id))[0].origin.keepers == ["Badr"]
  })
}

test "nobody stops their own shift's handover by changing its keepers' accounts" with scenarios {
  play(() => {
    Crew { id, inspector, amr, badr, dina } = Crew()
    (_, sami_id) = invited("sami")
    put_on_duty(inspector, id, dina)
    inspector.send(Server.people.set_role(amr.id, :admin))
    _ = begin_handover(id, badr)
    save_list(id, badr, "fggggg")

    for keeper in [badr, dina] {
      for call in [
        Server.people.set_disabled(keeper.id, true),
        Server.people.set_role(keeper.id, :inspector),
      ] {
        expect amr.client.send(call) fails e and e.message.contains("another inspector")
      }
    }

    amr.client.send(Server.people.set_disabled(sami_id, true))
    save_list(id, dina, "fggggg")
    amr.client.send(Server.people.set_disabled(dina.id, true))
  })
}

test "someone else's name can be changed just when they could be disabled or enabled"
    with scenarios {
  play(() => {
    (role, their_role) =
      (each(Role.keeper, :inspector, :admin), each(Role.keeper, :inspector, :admin))
    (admin, (ann, _), (_, bo_id)) =
      (signed_in("admin"), invited("ann", role), invited("bo", their_role))
    (_, cy_id) = invited("cy", their_role)
    admin.send(Server.people.set_disabled(cy_id, true))
    admin.send(Server.people.invite("di", "di@example.com", their_role))

    is_allowed = role == :admin or (role == :inspector and their_role == :keeper)
    others: List<(Text, UserName)> = [(bo_id, "bo"), (cy_id, "cy"), (id_of(admin, "di"), "di")]
    for (id, name) in others {
      statuses = (
        ann.post_call(renaming(id, name, "Sami")).status(),
        ann.post_call(Server.people.set_disabled(id, true)).status(),
      )
      expect statuses == (if is_allowed { (200, 200) } else { (403, 403) })
    }

    names = admin.send(Server.people.list()).map(person => person.name).join(" ")
    expect names == (if is_allowed { "Admin ann Sami Sami Sami" } else { "Admin ann bo cy di" })
    expect admin.send(renaming("nobody", "bo", "Sami")) fails e and e.kind is :not_found
  })
}

test "an inspector can't rename the keepers of their own shift's handover"
    with scenarios, test_tabs {
  play(() => {
    Crew { id, inspector, amr, badr, dina } = Crew()
    inspector.send(Server.people.set_role(amr.id, :inspector))
    _ = begin_handover(id, badr)
    tab = amr.client.open_tab("/people")
    for label in ["Change Badr@example.com", "Change name"] { tab.click(label) }
    tab.type("Name", "Dina")
    tab.click("Save")
    expect tab.has_text(css("dialog"), "so another inspector has to do that")
    expect badr.client.send(Server.account.my_name()) == "Badr"

    expect amr.client.send(renaming(dina.id, "Dina", "Dina Ali")) == "Dina Ali"
    expect amr.client.send(renaming_self("Amr", "Amr Said")) == "Amr Said"
    expect inspector.send(renaming(badr.id, "Badr", "Badr Hassan")) == "Badr Hassan"
  })
}

test "inviting an address again replaces the invitation's name and its link" with scenarios {
  play(() => {
    admin = signed_in("admin")
    var codes = List<Text>()
    for name in ["Emda", "Emad"] {
      since = checkpoint()
      admin.send(Server.people.invite(name, "emad@example.com", :keeper))
      codes.push(mailed_code("emad", since))
      if name == "Emda" { wait(10m) }
    }

    expect admin.send(Server.people.list()).map(person => "{person.name} {person.email}")
      == ["Admin admin@example.com", "Emad emad@example.com"]
    expect anonymous().send(Server.reset.set_password(codes[0], "a-password")) fails e
      and e.kind is :invalid
    anonymous().send(Server.reset.set_password(codes[1], "a-password"))
    expect signed_in("emad").send(Server.account.my_name()) == "Emad"
  })
}
