// Names that could hide who wrote a record, as the owner's cases tell it.
import test_tabs { BrowserTab, css, open_tab }
import server/scenarios
import ./account
import ./helpers { Crew, hand_over, notice_lines, raising, renaming_self, repairing, whistle }
import ./main { play }
import ./people

with scenarios, test_tabs

fn check_refused(tab: BrowserTab, field: Str, name: Str, button: Str, reason: Str) {
  tab.type(field, name)
  tab.click(button)
  expect tab.texts(css(".field-error")) == [reason]
}

test "a name with an address in it is refused, wherever it's given" {
  play(() => {
    Crew { inspector, dina, .. } = Crew()
    (name, reason) = ("Badr (Badr@example.com)", "A name can't contain @.")
    check_refused(dina.client.open_tab("/account"), "Name", name, "Change name", reason)
    check_refused(
      dina.client.open_tab("/account?lang=ar"),
      "الاسم",
      name,
      "تغيير الاسم",
      "لا يجوز أن يحتوي الاسم على الرمز @.",
    )

    visitor = open_tab("/", browser: "phone")
    visitor.click("Create an account")
    visitor.type("Email", "emad@example.com")
    visitor.type("Password", "a-password")
    check_refused(visitor, "Name", name, "Join", reason)

    office = inspector.open_tab("/people")
    office.type("Their email", "emad@example.com")
    check_refused(office, "Their name", name, "Invite", reason)
    office.reload()
    for label in ["Change Dina@example.com", "Change name"] { office.click(label) }
    check_refused(office, "Name", name, "Save", reason)
    expect inspector.send(Server.people.list()).map(person => person.name)
      == ["Admin", "Amr", "Badr", "Dina"]
  })
}

test "a name that was taken for one handover has its owner's address once it's given up" {
  play(() => {
    Crew { id, inspector, amr, dina, .. } = Crew()
    hand_over(id, amr, "gggggg", dina, "gggggg")
    _ = dina.client.send(renaming_self("Dina", "Night relief"))
    hand_over(id, dina, "ggggfg", amr, "ggggfg")
    tab = inspector.open_tab("/crossings/{id}")
    expect tab.texts(css(".origin")) == ["Began in shift 2, kept by Night relief"]

    _ = dina.client.send(renaming_self("Night relief", "Dina"))
    (hut, shown) = ("/crossings/{id}", "Night relief (Dina@example.com)")
    for address in ["/", hut, "{hut}/faults", "{hut}/handovers/2"] {
      tab.visit(address)
      expect tab.texts(css(".origin")) == ["Began in shift 2, kept by {shown}"]
    }

    expect tab.is_visible("{shown} handed over to Amr on Mar 1, 2027, 11:00 AM")
    tab.visit("{hut}/book")
    expect tab.texts(css(".outgoing")) == [shown, "Amr"]
    tab.visit("{hut}/handovers/1")
    expect tab.is_visible("Amr handed over to Dina on Mar 1, 2027, 11:00 AM")
    expect not tab.screen().contains("@")
  })
}

test "a corrected name has an address too, unless only its case has changed" {
  play(() => {
    Crew { id, inspector, amr, .. } = Crew()
    amr.client.send(raising(id, whistle))
    inspector.send(repairing(id, 0, whistle))
    _ = inspector.send(renaming_self("Admin", "Samir Fahmy"))
    _ = amr.client.send(renaming_self("Amr", "AMR"))
    expect notice_lines(inspector, id)
      == ["1.1 whistle faulty Amr repaired by Admin (admin@example.com)"]
  })
}

test "a mark that turns text round does nothing to a name, or to the line that it's in" {
  play(() => {
    Crew { id, inspector, amr, badr, dina } = Crew()
    hand_over(id, amr, "gggggg", badr, "gggggg")
    his = badr.client.open_tab("/account")
    his.type("Name", "\u{202e}rmA")
    his.click("Change name")
    expect his.texts(css(".own-name")) == ["rmA"] and his.value("Name") == "rmA"
    hand_over(id, badr, "fggggg", dina, "fggggg")

    for language in ["en", "ar"] {
      for screen in ["", "/handovers/2"] {
        tab = inspector.open_tab("/crossings/{id}{screen}?lang={language}")
        expect tab.has_text(css(".origin"), "rmA") and not tab.screen().contains("\u{202e}")
      }
    }

    his.type("Name", "عمرو سعيد\u{200f}")
    his.click("Change name")
    expect his.texts(css(".own-name")) == ["عمرو سعيد"]
  })
}

test "a name that shows as nothing is refused, for a person and for a crossing" {
  play(() => {
    Crew { id, inspector, dina, .. } = Crew()
    (hers, home) = (dina.client.open_tab("/account"), inspector.open_tab("/"))
    (office, arabic) =
      (inspector.open_tab("/crossings/{id}/setup"), dina.client.open_tab("/account?lang=ar"))
    home.click("Add a crossing")
    reason = "A name needs a letter or digit that can be seen."
    for name in ["\u{200f}", "\u{3164}", "\u{2800}", "\u{0}"] {
      check_refused(hers, "Name", name, "Change name", reason)
      check_refused(home, "Name", name, "Open its book", reason)
      check_refused(office, "Name", name, "Save", reason)
      check_refused(arabic, "الاسم", name, "تغيير الاسم", "يجب أن يحتوي الاسم على حرف أو رقم ظاهر.")
    }

    expect dina.client.send(Server.account.my_name()) == "Dina"
  })
}
