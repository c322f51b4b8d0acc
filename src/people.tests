import test_tabs { css, open_tab }
import server/scenarios { anonymous, checkpoint, wait }
import ./account
import ./helpers {
  Crew, begin_handover, id_of, invited, mailed_code, put_on_duty, save_list, signed_in,
}
import ./main { play }
import ./people
import ./reset

test "an admin invites an inspector, demotes them, and disables them" with scenarios, test_tabs {
  play(() => {
    (office, since) = (signed_in("admin").open_tab("/account"), checkpoint())
    office.click("People")
    office.type("Their name", "ann")
    office.type("Their email", "ann@example.com")
    office.type("Their role", "inspector")
    office.click("Invite")
    anonymous().send(Server.reset.set_password(mailed_code("ann", since), "a-password"))

    ann = signed_in("ann")
    expect ann.send(Server.people.list()).size == 2
    office.click("Change ann@example.com")
    office.click("Make keeper")
    expect ann.send(Server.people.list()) fails e and e.kind is :forbidden
    office.click("Change ann@example.com")
    office.click("Disable")
    expect ann.send(Server.people.list()) fails e and e.kind is :signed_out
  })
}

test "inspectors can't give a role, or change their equals or an admin" with scenarios {
  play(() => {
    ((ann, _), _) = (invited("ann", :inspector), invited("bo", :inspector))
    inviting = Server.people.invite("cy", "cy@example.com", :inspector)
    expect ann.send(inviting) fails e and e.kind is :forbidden
    for person in ann.send(Server.people.list()) {
      expect ann.send(Server.people.set_disabled(person.id, true)) fails e and e.kind is :forbidden
    }
  })
}

test "an admin can disable another, even the first, but not themselves" with scenarios {
  play(() => {
    ((ann, ann_id), first) = (invited("ann", :admin), signed_in("admin"))
    ann.send(Server.people.set_disabled(id_of(ann, "admin"), true))
    expect first.send(Server.people.list()) fails e and e.kind is :signed_out
    expect ann.send(Server.people.set_disabled(ann_id, true)) fails e and e.kind is :forbidden
  })
}

test "an invitation that's withdrawn can't be accepted" with scenarios {
  play(() => {
    (admin, since) = (signed_in("admin"), checkpoint())
    admin.send(Server.people.invite("ann", "ann@example.com", :keeper))
    code = mailed_code("ann", since)
    admin.send(Server.people.withdraw(id_of(admin, "ann")))
    expect admin.send(Server.people.list()).map(person => person.name) == ["Admin"]
    expect anonymous().send(Server.reset.set_password(code, "a-password")) fails e
      and e.kind is :invalid
  })
}

test "nobody stops their own shift's handover by changing its keepers' accounts" with scenarios {
  play(() => {
    Crew { id, inspector, amr, badr, dina } = Crew()
    (_, sami_id) = invited("sami")
    put_on_duty(inspector, id, dina)
    inspector.send(Server.people.set_role(amr.id, :admin))
    _ = begin_handover(id, badr)
    save_list(id, badr, "fggggg")

    for keeper in [badr, dina] {
      for call in [
        Server.people.set_disabled(keeper.id, true),
        Server.people.set_role(keeper.id, :inspector),
      ] {
        expect amr.client.send(call) fails e and e.message.contains("another inspector")
      }
    }

    amr.client.send(Server.people.set_disabled(sami_id, true))
    save_list(id, dina, "fggggg")
    amr.client.send(Server.people.set_disabled(dina.id, true))
  })
}

test "inviting an address again replaces the invitation's name and its link" with scenarios {
  play(() => {
    admin = signed_in("admin")
    var codes = List<Text>()
    for name in ["Emda", "Emad"] {
      since = checkpoint()
      admin.send(Server.people.invite(name, "emad@example.com", :keeper))
      codes.push(mailed_code("emad", since))
      if name == "Emda" { wait(10m) }
    }

    expect admin.send(Server.people.list()).map(person => "{person.name} {person.email}")
      == ["Admin admin@example.com", "Emad emad@example.com"]
    expect anonymous().send(Server.reset.set_password(codes[0], "a-password")) fails e
      and e.kind is :invalid
    anonymous().send(Server.reset.set_password(codes[1], "a-password"))
    expect signed_in("emad").send(Server.account.my_name()) == "Emad"
  })
}
