// Correcting a name from end to end, as the owner's cases tell it.
import test_tabs { BrowserTab, css, open_tab }
import server/scenarios { checkpoint, kill, start, wait }
import ./account { joined, joined_as, sign_in_by_form }
import ./helpers { Crew, put_on_duty }
import ./main { play }
import ./people { id_of }
import ./roster

with scenarios, test_tabs

fn change_own_name(tab: BrowserTab, name: Str) {
  tab.type("Name", name)
  tab.click("Change name")
}

test "Bdar corrects his own name, and signs in as before" {
  play(() => {
    Crew { id, inspector, amr, badr, .. } = Crew()
    inspector.send(Server.roster.take_off(id, badr.id))
    inspector.send(Server.people.set_disabled(badr.id, true))
    bdar = joined_as("Bdar", "bdar")
    inspector.send(Server.roster.post(id, id_of(inspector, "bdar")))
    (amrs, office) = (amr.client.open_tab("/"), inspector.open_tab("/people"))
    (his, since) = (bdar.open_tab("/account"), checkpoint())
    expect amrs.is_visible("Hand over to Bdar") and his.value("Name") == "Bdar"

    change_own_name(his, "Badr Hassan")
    expect his.texts(css(".own-name")) == ["Badr Hassan"]
    wait(3s)
    expect amrs.texts(css(".duty button")) == ["Hand over to Dina", "Hand over to Badr Hassan"]
    expect office.has_text(css("ul.list"), "Badr Hassan") and not office.screen().contains("Bdar")
    office.visit("/crossings/{id}/setup")
    expect office.texts(css(".roster .name")) == ["Amr", "Dina", "Badr Hassan"]
    expect since.outgoing_calls("MAIL bdar@example.com").is_empty()

    kill()
    start([])
    phone = open_tab("/", browser: "phone")
    sign_in_by_form(phone, "bdar", "a-password")
    expect phone.texts(css(".own-name")) == ["Badr Hassan"]
  })
}

test "a name that's empty, blank or too long is refused with a reason, in either language" {
  play(() => {
    dina = joined("Dina")
    (language, label, button, reason) = each(
      ("en", "Name", "Change name", "Enter a name of up to 100 characters."),
      ("ar", "الاسم", "تغيير الاسم", "أدخل اسمًا لا يتجاوز 100 حرف."),
    )

    tab = dina.open_tab("/account?lang={language}")
    for name in ["", "   ", "a".repeat(101)] {
      tab.type(label, name)
      tab.click(button)
      expect tab.texts(css(".field-error")) == [reason]
      sent = `{"change":{"was":"Dina","now":"` + name + `"}}`
      expect dina.post("/_calls/account/change_name", sent).status() == 400
      expect dina.send(Server.account.my_name()) == "Dina"
    }

    tab.reload()
    expect tab.value(label) == "Dina"
    tab.type(label, "ع".repeat(100))
    tab.click(button)
    expect tab.texts(css(".own-name")) == ["ع".repeat(100)]
    back = `{"change":{"was":"` + "ع".repeat(100) + `","now":"Dina"}}`
    expect dina.post("/_calls/account/change_name", back).status() == 200
  })
}

test "Dina takes Badr's name, and they're told apart until she changes it again" {
  play(() => {
    Crew { amr, dina, .. } = Crew()
    (amrs, hers) = (amr.client.open_tab("/"), dina.client.open_tab("/account"))
    change_own_name(hers, "Badr")
    wait(3s)
    expect amrs.texts(css(".duty button"))
      == ["Hand over to Badr (Badr@example.com)", "Hand over to Badr (Dina@example.com)"]
    hers.reload()
    expect hers.value("Name") == "Badr"

    change_own_name(hers, "Dina Ali")
    wait(3s)
    expect amrs.texts(css(".duty button")) == ["Hand over to Badr", "Hand over to Dina Ali"]
  })
}
