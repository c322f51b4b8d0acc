// People's names: choosing one, telling namesakes apart, and keeping them on records.
import tasks
import test_tabs { BrowserTab, css, open_tab }
import unicode
import server/saved_state
import server/scenarios { TestClient, anonymous, checkpoint, kill, move_clock, start, wait }
import ./account
import ./crossings
import ./faults
import ./helpers {
  Crew, Person, begin_handover, code_mailed_to, green_flag, green_lamp, hand_over, id_of, invited,
  joined, joined_as, lookalikes, mailed_code, notice_lines, posted, put_on_duty, raising, red_flag,
  red_lamp, renaming, renaming_self, repairing, save_list, saving, sign_in_by_form, signed_in,
  telephone, whistle,
}
import ./lists
import ./main { play, play_on }
import ./notices
import ./people
import ./profiles { Profile }
import ./reports
import ./reset
import ./roles { Role }
import ./roster

// ## Choosing a name

fn change_own_name(tab: BrowserTab, name: Str) {
  tab.type("Name", name)
  tab.click("Change name")
}

fn change_name_of(office: BrowserTab, login: Str, from: Str, to: Str) {
  for label in ["Change {login}@example.com", "Change name"] { office.click(label) }
  expect office.value("Name") == from
  office.type("Name", to)
  office.click("Save")
  expect office.count(css("dialog form")) == 0 and office.has_text(css("ul.list"), to)
}

fn check_refused(tab: BrowserTab, field: Str, name: Str, button: Str, reason: Str) {
  tab.type(field, name)
  tab.click(button)
  expect tab.texts(css(".field-error")) == [reason]
}

test "Bdar corrects his own name, and signs in as before" with scenarios, test_tabs {
  play(() => {
    Crew { id, inspector, amr, badr, .. } = Crew()
    inspector.send(Server.roster.take_off(id, badr.id))
    inspector.send(Server.people.set_disabled(badr.id, true))
    bdar = joined_as("Bdar", "bdar")
    inspector.send(Server.roster.post(id, id_of(inspector, "bdar")))
    (amrs, office) = (amr.client.open_tab("/"), inspector.open_tab("/people"))
    (his, since) = (bdar.open_tab("/account"), checkpoint())
    expect amrs.is_visible("Hand over to Bdar") and his.value("Name") == "Bdar"

    change_own_name(his, "Badr Hassan")
    expect his.texts(css(".own-name")) == ["Badr Hassan"]
    wait(3s)
    expect amrs.texts(css(".duty button")) == ["Hand over to Dina", "Hand over to Badr Hassan"]
    expect office.has_text(css("ul.list"), "Badr Hassan") and not office.screen().contains("Bdar")
    office.visit("/crossings/{id}/setup")
    expect office.texts(css(".roster .name")) == ["Amr", "Dina", "Badr Hassan"]
    expect since.outgoing_calls("MAIL bdar@example.com").is_empty()

    kill()
    start([])
    phone = open_tab("/", browser: "phone")
    sign_in_by_form(phone, "bdar", "a-password")
    expect phone.texts(css(".own-name")) == ["Badr Hassan"]
  })
}

test "a name that's empty, blank or too long is refused with a reason, in either language"
    with scenarios, test_tabs {
  play(() => {
    dina = joined("Dina")
    (language, label, button, reason) = each(
      ("en", "Name", "Change name", "Enter a name of up to 100 characters."),
      ("ar", "الاسم", "تغيير الاسم", "أدخل اسمًا لا يتجاوز 100 حرف."),
    )

    tab = dina.open_tab("/account?lang={language}")
    for name in ["", "   ", "a".repeat(101)] {
      tab.type(label, name)
      tab.click(button)
      expect tab.texts(css(".field-error")) == [reason]
      sent = `{"change":{"was":"Dina","now":"` + name + `"}}`
      expect dina.post("/_calls/account/change_name", sent).status() == 400
      expect dina.send(Server.account.my_name()) == "Dina"
    }

    tab.reload()
    expect tab.value(label) == "Dina"
    tab.type(label, "ع".repeat(100))
    tab.click(button)
    expect tab.texts(css(".own-name")) == ["ع".repeat(100)]
    back = `{"change":{"was":"` + "ع".repeat(100) + `","now":"Dina"}}`
    expect dina.post("/_calls/account/change_name", back).status() == 200
  })
}

test "a name with an address in it is refused, wherever it's given" with scenarios, test_tabs {
  play(() => {
    Crew { inspector, dina, .. } = Crew()
    (name, reason) = ("Badr (Badr@example.com)", "A name can't contain @.")
    check_refused(dina.client.open_tab("/account"), "Name", name, "Change name", reason)
    check_refused(
      dina.client.open_tab("/account?lang=ar"),
      "الاسم",
      name,
      "تغيير الاسم",
      "لا يجوز أن يحتوي الاسم على الرمز @.",
    )

    visitor = open_tab("/", browser: "phone")
    visitor.click("Create an account")
    visitor.type("Email", "emad@example.com")
    visitor.type("Password", "a-password")
    check_refused(visitor, "Name", name, "Join", reason)

    office = inspector.open_tab("/people")
    office.type("Their email", "emad@example.com")
    check_refused(office, "Their name", name, "Invite", reason)
    office.reload()
    for label in ["Change Dina@example.com", "Change name"] { office.click(label) }
    check_refused(office, "Name", name, "Save", reason)
    expect inspector.send(Server.people.list()).map(person => person.name)
      == ["Admin", "Amr", "Badr", "Dina"]
  })
}

test "a name that shows as nothing is refused, for a person and for a crossing"
    with scenarios, test_tabs {
  play(() => {
    Crew { id, inspector, dina, .. } = Crew()
    (hers, home) = (dina.client.open_tab("/account"), inspector.open_tab("/"))
    (office, arabic) =
      (inspector.open_tab("/crossings/{id}/setup"), dina.client.open_tab("/account?lang=ar"))
    home.click("Add a crossing")
    reason = "A name needs a letter or digit that can be seen."
    for name in ["\u{200f}", "\u{3164}", "\u{2800}", "\u{0}"] {
      check_refused(hers, "Name", name, "Change name", reason)
      check_refused(home, "Name", name, "Open its book", reason)
      check_refused(office, "Name", name, "Save", reason)
      check_refused(arabic, "الاسم", name, "تغيير الاسم", "يجب أن يحتوي الاسم على حرف أو رقم ظاهر.")
    }

    expect dina.client.send(Server.account.my_name()) == "Dina"
  })
}

test "a mark that turns text round does nothing to a name, or to the line that it's in"
    with scenarios, test_tabs {
  play(() => {
    Crew { id, inspector, amr, badr, dina } = Crew()
    hand_over(id, amr, "gggggg", badr, "gggggg")
    his = badr.client.open_tab("/account")
    change_own_name(his, "\u{202e}rmA")
    expect his.texts(css(".own-name")) == ["rmA"] and his.value("Name") == "rmA"
    hand_over(id, badr, "fggggg", dina, "fggggg")

    for language in ["en", "ar"] {
      for screen in ["", "/handovers/2"] {
        tab = inspector.open_tab("/crossings/{id}{screen}?lang={language}")
        expect tab.has_text(css(".origin"), "rmA") and not tab.screen().contains("\u{202e}")
      }
    }

    change_own_name(his, "عمرو سعيد\u{200f}")
    expect his.texts(css(".own-name")) == ["عمرو سعيد"]
  })
}

test "a form that's out of date doesn't undo a correction unasked" with scenarios, test_tabs {
  play(() => {
    Crew { inspector, badr, .. } = Crew()
    tab = badr.client.open_tab("/account")
    tab.type("Name", "Badr H")
    _ = inspector.send(renaming(badr.id, "Badr", "Badr Hassan"))
    wait(3s)
    tab.click("Change name")
    expect tab.screen().contains("This changed to “Badr Hassan” while you were editing.")
    expect badr.client.send(Server.account.my_name()) == "Badr Hassan"
  })
}

test "an invitation's link still works after its name is corrected" with scenarios, test_tabs {
  play(() => {
    ((nadia, _), since) = (invited("nadia", :inspector), checkpoint())
    nadia.send(Server.people.invite("Emda", "emad@example.com", :keeper))
    code = mailed_code("emad", since)
    change_name_of(nadia.open_tab("/people"), "emad", from: "Emda", to: "Emad")
    wait(1m)
    expect since.outgoing_calls("MAIL emad@example.com").size == 1

    anonymous().send(Server.reset.set_password(code, "a-password"))
    expect signed_in("emad").send(Server.account.my_name()) == "Emad"
  })
}

// ## Who may change one

test "a name is changed only by its owner, or by someone who may manage them"
    with scenarios, test_tabs {
  play(() => {
    Crew { inspector: admin, amr, dina, .. } = Crew()
    ((nadia, _), (_, omar_id)) = (invited("nadia", :inspector), invited("omar", :inspector))
    for (client, call) in [
      (dina.client, renaming(amr.id, "Amr", "Sami")),
      (nadia, renaming(id_of(admin, "admin"), "Admin", "Sami")),
      (nadia, renaming(omar_id, "omar", "Sami")),
    ] {
      expect client.send(call) fails e and e.kind is :forbidden
    }

    for call in [renaming(amr.id, "Amr", "Sami"), renaming_self("Amr", "Sami")] {
      expect anonymous().send(call) fails e and e.kind is :signed_out
    }

    change_name_of(admin.open_tab("/people"), "nadia", from: "nadia", to: "Nadia S")
    change_own_name(nadia.open_tab("/account"), "Nadia Samir")
    expect admin.send(Server.people.list()).map(person => person.name)
      == ["Admin", "Amr", "Badr", "Dina", "Nadia Samir", "omar"]
  })
}

test "someone else's name can be changed just when they could be disabled or enabled"
    with scenarios {
  play(() => {
    (role, their_role) =
      (each(Role.keeper, :inspector, :admin), each(Role.keeper, :inspector, :admin))
    (admin, (ann, _), (_, bo_id)) =
      (signed_in("admin"), invited("ann", role), invited("bo", their_role))
    (_, cy_id) = invited("cy", their_role)
    admin.send(Server.people.set_disabled(cy_id, true))
    admin.send(Server.people.invite("di", "di@example.com", their_role))

    is_allowed = role == :admin or (role == :inspector and their_role == :keeper)
    others: List<(Text, UserName)> = [(bo_id, "bo"), (cy_id, "cy"), (id_of(admin, "di"), "di")]
    for (id, name) in others {
      statuses = (
        ann.post_call(renaming(id, name, "Sami")).status(),
        ann.post_call(Server.people.set_disabled(id, true)).status(),
      )
      expect statuses == (if is_allowed { (200, 200) } else { (403, 403) })
    }

    names = admin.send(Server.people.list()).map(person => person.name).join(" ")
    expect names == (if is_allowed { "Admin ann Sami Sami Sami" } else { "Admin ann bo cy di" })
    expect admin.send(renaming("nobody", "bo", "Sami")) fails e and e.kind is :not_found
  })
}

test "an inspector can't rename the keepers of their own shift's handover"
    with scenarios, test_tabs {
  play(() => {
    Crew { id, inspector, amr, badr, dina } = Crew()
    inspector.send(Server.people.set_role(amr.id, :inspector))
    _ = begin_handover(id, badr)
    tab = amr.client.open_tab("/people")
    for label in ["Change Badr@example.com", "Change name"] { tab.click(label) }
    tab.type("Name", "Dina")
    tab.click("Save")
    expect tab.has_text(css("dialog"), "so another inspector has to do that")
    expect badr.client.send(Server.account.my_name()) == "Badr"

    expect amr.client.send(renaming(dina.id, "Dina", "Dina Ali")) == "Dina Ali"
    expect amr.client.send(renaming_self("Amr", "Amr Said")) == "Amr Said"
    expect inspector.send(renaming(badr.id, "Badr", "Badr Hassan")) == "Badr Hassan"
  })
}

// ## Namesakes

test "two keepers with one name are told apart by their addresses" with scenarios, test_tabs {
  play(() => {
    Crew { id, inspector, amr, badr, dina } = Crew()
    for keeper in [badr, dina] { inspector.send(Server.roster.take_off(id, keeper.id)) }
    _ = posted(inspector, id, "Mohamed Ali", login: "m.ali")
    second = posted(inspector, id, "mohamed  ali", login: "ali2")
    shown = "mohamed ali (ali2@example.com)"

    tab = amr.client.open_tab("/crossings/{id}")
    expect tab.texts(css(".duty button"))
      == ["Hand over to Mohamed Ali (m.ali@example.com)", "Hand over to {shown}"]

    hand_over(id, amr, "gggggg", second, "gggggg")
    hand_over(id, second, "ggfggg", amr, "ggfggg")
    for address in [
      "/",
      "/crossings/{id}",
      "/crossings/{id}/faults",
      "/crossings/{id}/handovers/2",
    ] {
      tab.visit(address)
      expect tab.texts(css(".origin")) == ["Began in shift 2, kept by {shown}"]
      expect not tab.received_text().contains("Amr@")
    }

    expect tab.texts(css(".marks dt")) == [shown, "Amr"]
    expect tab.is_visible("{shown} handed over to Amr on Mar 1, 2027, 11:00 AM")
    tab.visit("/crossings/{id}/book")
    expect tab.texts(css(".outgoing")) == [shown, "Amr"]
    expect tab.texts(css(".incoming")) == ["Amr", shown]

    _ = begin_handover(id, second)
    tab.visit("/crossings/{id}")
    expect tab.texts(css(".sides .avatar")) == ["A", "ma"]
  })
}

// Wherever the screen has the name, it's followed by the address, and just once.
fn check_has_address(tab: BrowserTab, name: Str) {
  (screen, shown) = (tab.screen(), "{name} ({name}@example.com)")
  avatar_label: Text = "({name})"  // An avatar is beside the whole name.
  expect screen.contains(shown)
  expect not screen.replace(shown, "").replace(avatar_label, "").contains(name)
}

test "every screen that names a namesake adds their address, even on pages from before"
    with scenarios, test_tabs {
  play(() => {
    Crew { id, inspector, amr, badr, dina } = Crew()
    hand_over(id, amr, "gggggg", badr, "gggggg")
    for keeper in [dina, badr] { put_on_duty(inspector, id, keeper) }
    for item_id in [green_lamp, green_flag] { badr.client.send(raising(id, item_id)) }
    badr.client.send(Server.notices.cancel(id, 2, 2))
    hand_over(id, badr, "ffgggg", amr, "fffggg")
    (nadia, _) = invited("nadia", :inspector)
    nadia.send(repairing(id, 3, red_lamp))
    put_on_duty(inspector, id, badr)
    for item_id in [whistle, telephone] { badr.client.send(raising(id, item_id)) }
    nadia.send(repairing(id, 3, whistle))
    for name in ["Badr", "nadia"] { _ = joined_as(name, "other-{name.lower_ascii()}") }
    kill()
    start([])

    tab = nadia.open_tab("/")
    for is_under_way in [false, true] {
      if is_under_way { _ = begin_handover(id, dina) }
      tab.visit("/")
      check_has_address(tab, "Badr")
      for screen in [
        "", "/book", "/faults", "/setup", "/handovers/1", "/handovers/2", "/handovers/3",
      ] {
        tab.visit("/crossings/{id}{screen}")
        for name in ["Badr", "nadia"] { check_has_address(tab, name) }
        expect not tab.screen().contains("Amr@") and not tab.screen().contains("Dina@")
      }
    }

    tab.visit("/people")
    expect tab.is_visible("Badr@example.com") and not tab.screen().contains("(Badr@")
  })
}

test "Dina takes Badr's name, and they're told apart until she changes it again"
    with scenarios, test_tabs {
  play(() => {
    Crew { amr, dina, .. } = Crew()
    (amrs, hers) = (amr.client.open_tab("/"), dina.client.open_tab("/account"))
    change_own_name(hers, "Badr")
    wait(3s)
    expect amrs.texts(css(".duty button"))
      == ["Hand over to Badr (Badr@example.com)", "Hand over to Badr (Dina@example.com)"]
    hers.reload()
    expect hers.value("Name") == "Badr"

    change_own_name(hers, "Dina Ali")
    wait(3s)
    expect amrs.texts(css(".duty button")) == ["Hand over to Badr", "Hand over to Dina Ali"]
  })
}

test "a name has an address just while another account's looks the same" with scenarios {
  play(() => {
    (admin, name) = (signed_in("admin"), each("Mohamed Ali", "أحمد علي"))
    keeper = joined_as(name, "first")
    admin.send(Server.people.invite("{name} 2", "unlike@example.com", :keeper))
    for lookalike in lookalikes(name) {
      expect keeper.send(Server.account.my_name()) == name
      admin.send(Server.people.invite(lookalike, "second@example.com", :keeper))
      expect keeper.send(Server.account.my_name()) == "{name} (first@example.com)"
      admin.send(Server.people.withdraw(id_of(admin, "second")))
    }
  })
}

test "a space that one name has and the other lacks makes them differ, but an extra one doesn't"
    with scenarios, test_tabs {
  play(() => {
    Crew { amr, badr, dina, .. } = Crew()
    _ = badr.client.send(renaming_self("Badr", "عبد الله"))
    _ = dina.client.send(renaming_self("Dina", "عبدالله"))
    tab = amr.client.open_tab("/")
    expect tab.texts(css(".duty button")) == ["Hand over to عبد الله", "Hand over to عبدالله"]

    _ = dina.client.send(renaming_self("عبدالله", "عبد  الله"))
    tab.reload()
    expect tab.texts(css(".duty button"))
      == ["Hand over to عبد الله (Badr@example.com)", "Hand over to عبد الله (Dina@example.com)"]
  })
}

test "an address that begins with a digit is kept in order amid Arabic" with scenarios {
  play(() => {
    (_, keeper) = (joined_as("علي", "ali"), joined_as("علي", "2020.ali"))
    expect keeper.send(Server.account.my_name()) == "علي (\u{200e}2020.ali@example.com)"
  })
}

// The first admin gets a profile as older accounts do, when the server starts.
test "an account that was added with no profile is told apart too" with scenarios {
  play(() => {
    _ = joined_as("admin", "other")
    expect signed_in("admin").send(Server.account.my_name()) == "Admin (admin@example.com)"
  })
}

// ## Names on records

type Who = amr | badr | dina

// Only an earlier release could have saved the last four.
type Spelling = ali | capital_ali | omar | sami | marked_omar | unseen | address | omar_with_address
type Changes = List<(Who, Spelling)> where it.size <= 8

table Spelling.text(self) -> UserName {
  :ali               => "ali"
  :capital_ali       => "ALI"
  :omar              => "omar"
  :sami              => "sami"
  :marked_omar       => "\u{200f}omar"
  :unseen            => "\u{200f}"
  :address           => "badr@x"
  :omar_with_address => "omar (badr@x)"
}

fn people_called(names: [UserName]) -> State {
  var db = State {}
  for who in Who.all {
    db.names.put(who.name, names[Int(who)])
    db.profiles.put(who.name, Profile { email: "{who.name}@x", role: 0, is_disabled: false })
  }

  db
}

// A name that can't be given today is saved over a stand-in, as an earlier release would have.
fn rename(edit db: State, who: Who, name: UserName) {
  checked = new_name(name) catch _ { new_name("stand-in") }
  set_name(edit db, saved_state.fake_tx(who.name, Moment.epoch()), who.name, checked)
  if checked.text != name { db.names.put(who.name, name) }
}

fn everyone_at(db: State, renames: Int) -> List<Text> {
  Who.all.map(who => name_at(db, who.name, renames))
}

test "an old name has an address while it's given up, or could be taken for someone else's" {
  var db = people_called(["Amr", "Badr", "Dina"])
  rename(edit db, :dina, "Badr")
  expect everyone_at(db, 0) == ["Amr", "Badr (badr@x)", "Dina (dina@x)"]
  rename(edit db, :dina, "Dina Ali")
  expect everyone_at(db, 0) == ["Amr", "Badr", "Dina (dina@x)"]
  expect everyone_at(db, 1) == ["Amr", "Badr (badr@x)", "Badr (dina@x)"]
  expect everyone_at(db, 2) == ["Amr", "Badr", "Dina Ali"]
  rename(edit db, :badr, "Badr Hassan")
  rename(edit db, :dina, "Dina")
  expect everyone_at(db, 0) == ["Amr", "Badr (badr@x)", "Dina"]
}

test "records keep their names, and no two people ever read the same" (changes: Changes) {
  var names: List<UserName> = ["ali", "omar", "omar"]
  var db = people_called(names), records = List.filled(1, (0, copy names))
  for (who, spelling) in changes {
    rename(edit db, who, spelling.text())
    names[Int(who)] = spelling.text()
    records.push((db.renames, names))
  }

  var meanings = Map<Text, Who>()
  for (renames, then) in records {
    for who in Who.all {
      name = then[Int(who)].replace("\u{200f}", "")
      is_given_up = name_key(names[Int(who)]) != name_key(name)
      is_shared = [then, names].any(everyone => {
        Who.all.any(other => other != who and name_key(everyone[Int(other)]) == name_key(name))
      })

      shown = name_at(db, who.name, renames)
      expect shown
        == if name.is_empty() {
          "{who.name}@x"
        } else if is_given_up or is_shared or name.has('@') {
          "{name} ({who.name}@x)"
        } else {
          name
        }

      expect meanings.get_or_insert(shown.lower_ascii(), who) == who
    }
  }
}

test "a new name is used for whatever someone does from then on" with scenarios, test_tabs {
  play(() => {
    (Crew { id, inspector: admin, amr, .. }, (nadia, _)) = (Crew(), invited("nadia", :inspector))
    office = nadia.open_tab("/people")
    change_name_of(office, "Amr", from: "Amr", to: "عمرو سعيد")
    office.visit("/")
    expect office.is_visible("عمرو سعيد is on duty")

    amr.client.send(raising(id, whistle))
    change_own_name(admin.open_tab("/account"), "Samir Fahmy")
    admin.send(repairing(id, 1, whistle))
    expect notice_lines(nadia, id) == ["1.1 whistle faulty عمرو سعيد repaired by Samir Fahmy"]
  })
}

test "a keeper who's renamed during a handover keeps their sealed list, and the page has the new name"
    with scenarios, test_tabs {
  play(() => {
    (Crew { id, amr, badr, .. }, (nadia, _)) = (Crew(), invited("nadia", :inspector))
    _ = begin_handover(id, badr)
    save_list(id, badr, "fggggg", note: "Cracked lens")
    sealed = badr.client.send(Server.lists.mine(id))
    change_name_of(nadia.open_tab("/people"), "Badr", from: "Badr", to: "Badr Hassan")

    expect sealed?.is_saved == true and badr.client.send(Server.lists.mine(id)) == sealed
    for client in [amr.client, nadia] {
      tab = client.open_tab("/crossings/{id}/handovers/1")
      expect tab.is_visible("List sealed") and not tab.received_text().contains("Cracked lens")
    }

    save_list(id, amr, "fggggg")
    page = nadia.open_tab("/crossings/{id}/handovers/1")
    expect page.is_visible("Amr handed over to Badr Hassan on Mar 1, 2027, 11:00 AM")
    expect page.texts(css(".group.is-inherited strong")) == ["Red lamp"]
  })
}

// All that the screens say of what has already happened.
fn past_as_shown(tab: BrowserTab, id: Str) -> List<Text> {
  var shown = List<Text>()
  for screen in ["book", "faults", "handovers/1", "handovers/2"] {
    tab.visit("/crossings/{id}/{screen}")
    shown.append(tab.texts(css("main")))
  }

  for address in ["/", "/crossings/{id}"] {
    tab.visit(address)
    shown.append(tab.texts(css(".origin, main bdi")))
  }

  shown
}

test "a page, fault, notice or repair only gains addresses when everyone on it is renamed"
    with scenarios, test_tabs {
  set_time_limit(2m)
  play(() => {
    Crew { id, inspector, amr, badr, dina } = Crew()

    // So that the records below aren't of anyone's first name.
    _ = badr.client.send(renaming_self("Badr", "Bdar"))
    _ = inspector.send(renaming_self("Admin", "Smair"))
    hand_over(id, amr, "gggggg", badr, "gggggg")
    for item_id in [red_lamp, whistle, telephone] { badr.client.send(raising(id, item_id)) }
    badr.client.send(Server.notices.cancel(id, 2, 2))
    inspector.send(repairing(id, 2, telephone))
    for keeper in [dina, badr] { put_on_duty(inspector, id, keeper) }
    hand_over(id, badr, "fgfggg", amr, "fffggg")
    inspector.send(repairing(id, 3, red_flag))
    amr.client.send(raising(id, whistle))
    tab = inspector.open_tab("/")
    before = past_as_shown(tab, id)
    expect before.has("Began in shift 2, shared by Dina and Bdar") and before.has("Smair")

    if each(false, true) { move_clock(-24h) }
    _ = badr.client.send(renaming_self("Bdar", "Badr Hassan"))
    _ = inspector.send(renaming_self("Smair", "Samir Fahmy"))
    _ = inspector.send(renaming(amr.id, "Amr", "Amr Said"))
    _ = inspector.send(renaming(dina.id, "Dina", "Dina Ali"))
    var expected = before
    for (name, login) in [("Amr", "Amr"), ("Bdar", "Badr"), ("Dina", "Dina"), ("Smair", "admin")] {
      expected = expected.map(text => text.replace(name, "{name} ({login}@example.com)"))
    }

    expect past_as_shown(tab, id) == expected
    kill()
    start([])
    expect past_as_shown(tab, id) == expected
  })
}

test "a name that was taken for one handover has its owner's address once it's given up"
    with scenarios, test_tabs {
  play(() => {
    Crew { id, inspector, amr, dina, .. } = Crew()
    hand_over(id, amr, "gggggg", dina, "gggggg")
    _ = dina.client.send(renaming_self("Dina", "Night relief"))
    hand_over(id, dina, "ggggfg", amr, "ggggfg")
    tab = inspector.open_tab("/crossings/{id}")
    expect tab.texts(css(".origin")) == ["Began in shift 2, kept by Night relief"]

    _ = dina.client.send(renaming_self("Night relief", "Dina"))
    (hut, shown) = ("/crossings/{id}", "Night relief (Dina@example.com)")
    for address in ["/", hut, "{hut}/faults", "{hut}/handovers/2"] {
      tab.visit(address)
      expect tab.texts(css(".origin")) == ["Began in shift 2, kept by {shown}"]
    }

    expect tab.is_visible("{shown} handed over to Amr on Mar 1, 2027, 11:00 AM")
    tab.visit("{hut}/book")
    expect tab.texts(css(".outgoing")) == [shown, "Amr"]
    tab.visit("{hut}/handovers/1")
    expect tab.is_visible("Amr handed over to Dina on Mar 1, 2027, 11:00 AM")
    expect not tab.screen().contains("@")
  })
}

test "a corrected name has an address too, unless only its case has changed" with scenarios {
  play(() => {
    Crew { id, inspector, amr, .. } = Crew()
    amr.client.send(raising(id, whistle))
    inspector.send(repairing(id, 1, whistle))
    _ = inspector.send(renaming_self("Admin", "Samir Fahmy"))
    _ = amr.client.send(renaming_self("Amr", "AMR"))
    expect notice_lines(inspector, id)
      == ["1.1 whistle faulty Amr repaired by Admin (admin@example.com)"]
  })
}

test "a name with a lookalike of @ has no address until it's given up" with scenarios, test_tabs {
  play(() => {
    Crew { id, inspector, amr, .. } = Crew()
    _ = amr.client.send(renaming_self("Amr", "Amr\u{ff20}hut"))
    amr.client.send(raising(id, whistle))
    tab = inspector.open_tab("/crossings/{id}")
    expect tab.texts(css(".notice bdi")) == ["Amr\u{ff20}hut"]

    _ = amr.client.send(renaming_self("Amr\u{ff20}hut", "Amr"))
    tab.reload()
    expect tab.texts(css(".notice bdi")) == ["Amr\u{ff20}hut (Amr@example.com)"]
  })
}

test "two keepers who swap names don't swap the blame" with scenarios, test_tabs {
  play(() => {
    Crew { id, inspector, amr, badr, dina } = Crew()
    hand_over(id, amr, "gggggg", badr, "gggggg")
    hand_over(id, badr, "fggggg", dina, "fggggg")
    _ = badr.client.send(renaming_self("Badr", "Dina"))
    _ = dina.client.send(renaming_self("Dina", "Badr"))

    tab = inspector.open_tab("/crossings/{id}")
    expect tab.is_visible("Badr is on duty")
    expect tab.texts(css(".origin")) == ["Began in shift 2, kept by Badr (Badr@example.com)"]
  })
}

test "a notice and its cancelling each have the name of their own moment" with scenarios {
  play(() => {
    Crew { id, inspector, amr, .. } = Crew()
    amr.client.send(raising(id, whistle))
    _ = amr.client.send(renaming_self("Amr", "Amr S"))
    amr.client.send(Server.notices.cancel(id, 1, 1))
    _ = amr.client.send(renaming_self("Amr S", "Amr Said"))
    expect notice_lines(inspector, id)
      == ["1.1 whistle faulty Amr (Amr@example.com) cancelled by Amr S (Amr@example.com)"]
  })
}

// An invitation sets a name without keeping the old one, so it mustn't reach anyone who has joined.
test "the name beside a fault outlasts whatever is done to its keeper's account" with scenarios {
  play(() => {
    Crew { id, inspector, amr, badr, .. } = Crew()
    hand_over(id, amr, "gggggg", badr, "gggggg")
    hand_over(id, badr, "fggggg", amr, "fggggg")
    inspector.send(Server.roster.take_off(id, badr.id))
    inspector.send(Server.people.set_disabled(badr.id, each(false, true)))

    address = each("Badr@example.com", "badr@example.com")
    expect inspector.send(Server.people.invite("Dina", address, :keeper)) fails _
    expect inspector.send(Server.people.withdraw(badr.id)) fails _
    expect inspector.send(Server.faults.history(id))[0].origin.keepers == ["Badr"]
  })
}

test "of two renames that race a handover, one is saved, and the page then keeps its name"
    with scenarios {
  play(() => {
    Crew { id, inspector, amr, badr, .. } = Crew()
    _ = begin_handover(id, badr)
    save_list(id, badr, "fggggg")
    (finishing, first) = (saving(id, amr, "fggggg"), each(0..3))
    replies = simulate(only: [], () => tasks.map_index(3, i => match (first + i) % 3 {
      0 => badr.client.post_call(renaming_self("Badr", "Badr H"))
      1 => inspector.post_call(renaming(badr.id, "Badr", "B Hassan"))
      else => amr.client.post_call(finishing)
    }))

    statuses = replies.map(reply => reply.status())
    expect statuses.sorted() == [200, 200, 400]
    expect replies.count(reply => reply.contains("changed_elsewhere")) == 1
    name: UserName = if statuses[(3 - first) % 3] == 200 { "Badr H" } else { "B Hassan" }
    var page = inspector.send(Server.reports.get(id, 1)) else panic("both lists are saved")
    expect page.incoming == "Badr (Badr@example.com)" or page.incoming == name
    if page.incoming == name { page.incoming = "{name} (Badr@example.com)" }
    _ = badr.client.send(renaming_self(name, "Badr Hassan"))
    expect inspector.send(Server.reports.get(id, 1)) == page
  })
}

// ## Names that an earlier release saved

// Each of the marks that Unicode lists as steering the direction of text.
fn direction_marks() -> List<Char> {
  bounds = unicode.property_ranges("Bidi_Control") else panic("Unicode has that property")
  var marks = List<Char>()
  for i in 0..bounds.size by 2 {
    for code in bounds[i]..=bounds[i + 1] {
      marks.push(Char.of(code) else panic("it's a character"))
    }
  }

  marks
}

test "a direction mark anywhere in a saved name changes nothing that's shown" {
  expect direction_marks().size == 12
  for mark in direction_marks() {
    for (start, end) in [
      ("", "Amr"), ("A", "mr"), ("عمرو", " سعيد"), ("Badr", ""), ("a@", "x"), ("*", ""),
    ] {
      shown = ["{start}{mark}{end}", "{start}{end}"].map(name => {
        var db = people_called([UserName.of(name) else panic("it's short"), "Badr", "Dina"])
        today = [name_of(db, "amr"), bare_name(db, "amr"), name_at(db, "amr", 0)]
        rename(edit db, :amr, "Sami")
        today + everyone_at(db, 0)
      })

      expect shown[0] == shown[1]
    }
  }
}

// test/old_book is a data folder that the built server saved before names were checked (3bb9e0f).
// Amr is called U+200F, Badr U+202E and "rmA", and Dina "Badr (Badr@example.com)". At Mit Ghamr,
// the red lamp broke in Badr's shift and the whistle in Dina's, and Amr is on duty. A second
// crossing is called U+200F.
const saved_files = embed "../test/old_book/"

fn play_old_book(scene: fn()) {
  paths: List<Text> = saved_files.map(file => "data/{file.0}")
  var files = List<(Str, [u8])>()
  for i, file in saved_files { files.push((paths[i], file.1)) }
  play_on(files, scene)
}

// A scene can't check a password that a real server hashed, so this chooses it again.
fn returning(login: Str) -> TestClient {
  (address, since) = ("{login}@example.com", checkpoint())
  anonymous().send(Server.reset.send_link(address))
  anonymous().send(Server.reset.set_password(code_mailed_to(address, since), "a-password"))
  signed_in(login)
}

fn mit_ghamr(client: TestClient) -> Text { client.send(Server.crossings.list())[0].id }

fn hut_address(client: TestClient) -> Text { "/crossings/{mit_ghamr(client)}" }

test "a saved name with an address in it is followed by its owner's, and can be changed"
    with scenarios, test_tabs {
  play_old_book(() => {
    (dina, shown) = (returning("Dina"), "Badr (Badr@example.com) (Dina@example.com)")
    (tab, hut) = (dina.open_tab("/"), hut_address(dina))
    expect tab.texts(css(".own-name")) == [shown]
    expect tab.is_visible("Began in shift 3, kept by {shown}")

    tab.visit("/account")
    change_own_name(tab, "Dina")
    expect tab.texts(css(".own-name")) == ["Dina"]
    tab.visit(hut)
    expect tab.is_visible("Began in shift 3, kept by {shown}")
  })
}

test "someone whose saved name shows as nothing is shown by his address, until it's changed"
    with scenarios, test_tabs {
  play_old_book(() => {
    (amr, admin) = (returning("Amr"), returning("admin"))
    (his, office) = (amr.open_tab("/"), admin.open_tab("/"))
    expect his.texts(css(".own-name")) == ["Amr@example.com"]
    expect office.is_visible("Amr@example.com is on duty")

    if each(false, true) {
      his.visit("/account")
      change_own_name(his, "Amr")
      expect his.texts(css(".own-name")) == ["Amr"]
    } else {
      office.visit("/people")
      for label in ["Change Amr@example.com", "Change name"] { office.click(label) }
      office.type("Name", "Amr")
      office.click("Save")
    }

    office.visit(hut_address(admin))
    expect office.is_visible("Amr is on duty")
    office.visit("{hut_address(admin)}/book")
    expect office.texts(css(".outgoing"))
      == ["Badr (Badr@example.com) (Dina@example.com)", "rmA", "Amr@example.com"]
  })
}

test "no screen shows a direction mark that's in a saved name" with scenarios, test_tabs {
  play_old_book(() => {
    (badr, admin) = (returning("Badr"), returning("admin"))
    (office, hut) = (admin.open_tab("/people"), hut_address(admin))
    for label in ["Change Badr@example.com", "Change name"] { office.click(label) }
    expect office.value("Name") == "rmA" and badr.open_tab("/account").value("Name") == "rmA"

    _ = begin_handover(mit_ghamr(admin), Person { id: id_of(admin, "Badr"), client: badr })
    screens: List<Text> = ["", "/book", "/faults", "/setup", "/handovers/2", "/handovers/4"]
    for address in screens.map(screen => "{hut}{screen}") + ["/people"] {
      office.visit(address)
      shown = office.screen()
      expect shown.contains("rmA")
        and not shown.contains("\u{202e}")
        and not shown.contains("\u{200f}")
    }
  })
}

test "a crossing whose saved name shows as nothing can still be set up, and renamed"
    with scenarios, test_tabs {
  play_old_book(() => {
    admin = returning("admin")
    tab = admin.open_tab("/crossings/{admin.send(Server.crossings.list())[1].id}/setup")
    for label in ["Withdraw Green lamp", "Withdraw it"] { tab.click(label) }
    expect not tab.is_visible("Withdraw Green lamp")
    tab.type("Name", "Zifta")
    tab.click("Save")
    expect tab.texts(css("h1")) == ["Zifta"]
  })
}
