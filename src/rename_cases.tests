// Correcting a name from end to end, as the owner's cases tell it.
import test_tabs { BrowserTab, css, open_tab }
import server/scenarios { anonymous, checkpoint, kill, start, wait }
import ./account
import ./helpers {
  Crew, begin_handover, id_of, invited, joined, joined_as, mailed_code, notice_lines, raising,
  renaming, renaming_self, repairing, save_list, sign_in_by_form, signed_in, whistle,
}
import ./lists
import ./main { play }
import ./people
import ./reset
import ./roster

with scenarios, test_tabs

fn change_own_name(tab: BrowserTab, name: Str) {
  tab.type("Name", name)
  tab.click("Change name")
}

fn change_name_of(office: BrowserTab, login: Str, from: Str, to: Str) {
  for label in ["Change {login}@example.com", "Change name"] { office.click(label) }
  expect office.value("Name") == from
  office.type("Name", to)
  office.click("Save")
  expect office.count(css("dialog form")) == 0 and office.has_text(css("ul.list"), to)
}

test "Bdar corrects his own name, and signs in as before" {
  play(() => {
    Crew { id, inspector, amr, badr, .. } = Crew()
    inspector.send(Server.roster.take_off(id, badr.id))
    inspector.send(Server.people.set_disabled(badr.id, true))
    bdar = joined_as("Bdar", "bdar")
    inspector.send(Server.roster.post(id, id_of(inspector, "bdar")))
    (amrs, office) = (amr.client.open_tab("/"), inspector.open_tab("/people"))
    (his, since) = (bdar.open_tab("/account"), checkpoint())
    expect amrs.is_visible("Hand over to Bdar") and his.value("Name") == "Bdar"

    change_own_name(his, "Badr Hassan")
    expect his.texts(css(".own-name")) == ["Badr Hassan"]
    wait(3s)
    expect amrs.texts(css(".duty button")) == ["Hand over to Dina", "Hand over to Badr Hassan"]
    expect office.has_text(css("ul.list"), "Badr Hassan") and not office.screen().contains("Bdar")
    office.visit("/crossings/{id}/setup")
    expect office.texts(css(".roster .name")) == ["Amr", "Dina", "Badr Hassan"]
    expect since.outgoing_calls("MAIL bdar@example.com").is_empty()

    kill()
    start([])
    phone = open_tab("/", browser: "phone")
    sign_in_by_form(phone, "bdar", "a-password")
    expect phone.texts(css(".own-name")) == ["Badr Hassan"]
  })
}

test "a name that's empty, blank or too long is refused with a reason, in either language" {
  play(() => {
    dina = joined("Dina")
    (language, label, button, reason) = each(
      ("en", "Name", "Change name", "Enter a name of up to 100 characters."),
      ("ar", "الاسم", "تغيير الاسم", "أدخل اسمًا لا يتجاوز 100 حرف."),
    )

    tab = dina.open_tab("/account?lang={language}")
    for name in ["", "   ", "a".repeat(101)] {
      tab.type(label, name)
      tab.click(button)
      expect tab.texts(css(".field-error")) == [reason]
      sent = `{"change":{"was":"Dina","now":"` + name + `"}}`
      expect dina.post("/_calls/account/change_name", sent).status() == 400
      expect dina.send(Server.account.my_name()) == "Dina"
    }

    tab.reload()
    expect tab.value(label) == "Dina"
    tab.type(label, "ع".repeat(100))
    tab.click(button)
    expect tab.texts(css(".own-name")) == ["ع".repeat(100)]
    back = `{"change":{"was":"` + "ع".repeat(100) + `","now":"Dina"}}`
    expect dina.post("/_calls/account/change_name", back).status() == 200
  })
}

test "Dina takes Badr's name, and they're told apart until she changes it again" {
  play(() => {
    Crew { amr, dina, .. } = Crew()
    (amrs, hers) = (amr.client.open_tab("/"), dina.client.open_tab("/account"))
    change_own_name(hers, "Badr")
    wait(3s)
    expect amrs.texts(css(".duty button"))
      == ["Hand over to Badr (Badr@example.com)", "Hand over to Badr (Dina@example.com)"]
    hers.reload()
    expect hers.value("Name") == "Badr"

    change_own_name(hers, "Dina Ali")
    wait(3s)
    expect amrs.texts(css(".duty button")) == ["Hand over to Badr", "Hand over to Dina Ali"]
  })
}

test "a new name is used for whatever someone does from then on" {
  play(() => {
    (Crew { id, inspector: admin, amr, .. }, (nadia, _)) = (Crew(), invited("nadia", :inspector))
    office = nadia.open_tab("/people")
    change_name_of(office, "Amr", from: "Amr", to: "عمرو سعيد")
    office.visit("/")
    expect office.is_visible("عمرو سعيد is on duty")

    amr.client.send(raising(id, whistle))
    change_own_name(admin.open_tab("/account"), "Samir Fahmy")
    admin.send(repairing(id, 0, whistle))
    expect notice_lines(nadia, id) == ["1.1 whistle faulty عمرو سعيد repaired by Samir Fahmy"]
  })
}

test "a name is changed only by its owner, or by someone who may manage them" {
  play(() => {
    Crew { inspector: admin, amr, dina, .. } = Crew()
    ((nadia, _), (_, omar_id)) = (invited("nadia", :inspector), invited("omar", :inspector))
    for (client, call) in [
      (dina.client, renaming(amr.id, "Amr", "Sami")),
      (nadia, renaming(id_of(admin, "admin"), "Admin", "Sami")),
      (nadia, renaming(omar_id, "omar", "Sami")),
    ] {
      expect client.send(call) fails e and e.kind is :forbidden
    }

    for call in [renaming(amr.id, "Amr", "Sami"), renaming_self("Amr", "Sami")] {
      expect anonymous().send(call) fails e and e.kind is :signed_out
    }

    change_name_of(admin.open_tab("/people"), "nadia", from: "nadia", to: "Nadia S")
    change_own_name(nadia.open_tab("/account"), "Nadia Samir")
    expect admin.send(Server.people.list()).map(person => person.name)
      == ["Admin", "Amr", "Badr", "Dina", "Nadia Samir", "omar"]
  })
}

test "a keeper who's renamed during a handover keeps their sealed list, and the page has the new name" {
  play(() => {
    (Crew { id, amr, badr, .. }, (nadia, _)) = (Crew(), invited("nadia", :inspector))
    _ = begin_handover(id, badr)
    save_list(id, badr, "fggggg", note: "Cracked lens")
    sealed = badr.client.send(Server.lists.mine(id))
    change_name_of(nadia.open_tab("/people"), "Badr", from: "Badr", to: "Badr Hassan")

    expect sealed?.is_saved == true and badr.client.send(Server.lists.mine(id)) == sealed
    for client in [amr.client, nadia] {
      tab = client.open_tab("/crossings/{id}/handovers/1")
      expect tab.is_visible("List sealed") and not tab.received_text().contains("Cracked lens")
    }

    save_list(id, amr, "fggggg")
    page = nadia.open_tab("/crossings/{id}/handovers/1")
    expect page.is_visible("Amr handed over to Badr Hassan on Mar 1, 2027, 11:00 AM")
    expect page.texts(css(".group.is-inherited strong")) == ["Red lamp"]
  })
}

test "an invitation's link still works after its name is corrected" {
  play(() => {
    ((nadia, _), since) = (invited("nadia", :inspector), checkpoint())
    nadia.send(Server.people.invite("Emda", "emad@example.com", :keeper))
    code = mailed_code("emad", since)
    change_name_of(nadia.open_tab("/people"), "emad", from: "Emda", to: "Emad")
    wait(1m)
    expect since.outgoing_calls("MAIL emad@example.com").size == 1

    anonymous().send(Server.reset.set_password(code, "a-password"))
    expect signed_in("emad").send(Server.account.my_name()) == "Emad"
  })
}
