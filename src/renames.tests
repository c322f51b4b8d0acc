import tasks
import test_tabs { BrowserTab, css }
import unicode
import server/saved_state
import server/scenarios { kill, move_clock, start, wait }
import ./helpers {
  Crew, begin_handover, hand_over, notice_lines, put_on_duty, raising, red_flag, red_lamp, renaming,
  renaming_self, repairing, save_list, saving, telephone, whistle,
}
import ./main { play }
import ./notices
import ./profiles { Profile }
import ./reports

type Who = amr | badr | dina

// Only an earlier release could have saved the last four.
type Spelling = ali | capital_ali | omar | sami | marked_omar | unseen | address | omar_with_address
type Changes = List<(Who, Spelling)> where it.size <= 8

table Spelling.text(self) -> UserName {
  :ali               => "ali"
  :capital_ali       => "ALI"
  :omar              => "omar"
  :sami              => "sami"
  :marked_omar       => "\u{200f}omar"
  :unseen            => "\u{200f}"
  :address           => "badr@x"
  :omar_with_address => "omar (badr@x)"
}

fn people_called(names: [UserName]) -> State {
  var db = State {}
  for who in Who.all {
    db.names.put(who.name, names[Int(who)])
    db.profiles.put(who.name, Profile { email: "{who.name}@x", role: 0, is_disabled: false })
  }

  db
}

fn rename(edit db: State, who: Who, name: UserName) {
  set_name(edit db, saved_state.fake_tx(who.name, Moment.epoch()), who.name, name)
}

fn everyone_at(db: State, renames: Int) -> List<Text> {
  Who.all.map(who => name_at(db, who.name, renames))
}

test "an old name has an address while it's given up, or could be taken for someone else's" {
  var db = people_called(["Amr", "Badr", "Dina"])
  rename(edit db, :dina, "Badr")
  expect everyone_at(db, 0) == ["Amr", "Badr (badr@x)", "Dina (dina@x)"]
  rename(edit db, :dina, "Dina Ali")
  expect everyone_at(db, 0) == ["Amr", "Badr", "Dina (dina@x)"]
  expect everyone_at(db, 1) == ["Amr", "Badr (badr@x)", "Badr (dina@x)"]
  expect everyone_at(db, 2) == ["Amr", "Badr", "Dina Ali"]
  rename(edit db, :badr, "Badr Hassan")
  rename(edit db, :dina, "Dina")
  expect everyone_at(db, 0) == ["Amr", "Badr (badr@x)", "Dina"]
}

test "records keep their names, and no two people ever read the same" (changes: Changes) {
  var names: List<UserName> = ["ali", "omar", "omar"]
  var db = people_called(names), records = List.filled(1, (0, copy names))
  for (who, spelling) in changes {
    rename(edit db, who, spelling.text())
    names[Int(who)] = spelling.text()
    records.push((db.renames, names))
  }

  var meanings = Map<Text, Who>()
  for (renames, then) in records {
    for who in Who.all {
      name = then[Int(who)].replace("\u{200f}", "")
      is_given_up = name_key(names[Int(who)]) != name_key(name)
      is_shared = [then, names].any(everyone => {
        Who.all.any(other => other != who and name_key(everyone[Int(other)]) == name_key(name))
      })

      shown = name_at(db, who.name, renames)
      expect shown
        == if name.is_empty() {
          "{who.name}@x"
        } else if is_given_up or is_shared or name.has('@') {
          "{name} ({who.name}@x)"
        } else {
          name
        }

      expect meanings.get_or_insert(shown.lower_ascii(), who) == who
    }
  }
}

// Each of the marks that Unicode lists as steering the direction of text.
fn direction_marks() -> List<Char> {
  bounds = unicode.property_ranges("Bidi_Control") else panic("Unicode has that property")
  var marks = List<Char>()
  for i in 0..bounds.size by 2 {
    for code in bounds[i]..=bounds[i + 1] {
      marks.push(Char.of(code) else panic("it's a character"))
    }
  }

  marks
}

test "a direction mark anywhere in a saved name changes nothing that's shown" {
  expect direction_marks().size == 12
  for mark in direction_marks() {
    for (start, end) in [
      ("", "Amr"), ("A", "mr"), ("عمرو", " سعيد"), ("Badr", ""), ("a@", "x"), ("*", ""),
    ] {
      shown = ["{start}{mark}{end}", "{start}{end}"].map(name => {
        var db = people_called([UserName.of(name) else panic("it's short"), "Badr", "Dina"])
        today = [account.name_of(db, "amr"), account.bare_name(db, "amr"), name_at(db, "amr", 0)]
        rename(edit db, :amr, "Sami")
        today + everyone_at(db, 0)
      })

      expect shown[0] == shown[1]
    }
  }
}

// All that the screens say of what has already happened.
fn past_as_shown(tab: BrowserTab, id: Str) -> List<Text> {
  var shown = List<Text>()
  for screen in ["book", "faults", "handovers/1", "handovers/2"] {
    tab.visit("/crossings/{id}/{screen}")
    shown.append(tab.texts(css("main")))
  }

  for address in ["/", "/crossings/{id}"] {
    tab.visit(address)
    shown.append(tab.texts(css(".origin, main bdi")))
  }

  shown
}

test "a page, fault, notice or repair only gains addresses when everyone on it is renamed"
    with scenarios, test_tabs {
  set_time_limit(2m)
  play(() => {
    Crew { id, inspector, amr, badr, dina } = Crew()

    // So that the records below aren't of anyone's first name.
    _ = badr.client.send(renaming_self("Badr", "Bdar"))
    _ = inspector.send(renaming_self("Admin", "Smair"))
    hand_over(id, amr, "gggggg", badr, "gggggg")
    for item_id in [red_lamp, whistle, telephone] { badr.client.send(raising(id, item_id)) }
    badr.client.send(Server.notices.cancel(id, 2, 2))
    inspector.send(repairing(id, 1, telephone))
    for keeper in [dina, badr] { put_on_duty(inspector, id, keeper) }
    hand_over(id, badr, "fgfggg", amr, "fffggg")
    inspector.send(repairing(id, 2, red_flag))
    amr.client.send(raising(id, whistle))
    tab = inspector.open_tab("/")
    before = past_as_shown(tab, id)
    expect before.has("Began in shift 2, shared by Dina and Bdar") and before.has("Smair")

    if each(false, true) { move_clock(-24h) }
    _ = badr.client.send(renaming_self("Bdar", "Badr Hassan"))
    _ = inspector.send(renaming_self("Smair", "Samir Fahmy"))
    _ = inspector.send(renaming(amr.id, "Amr", "Amr Said"))
    _ = inspector.send(renaming(dina.id, "Dina", "Dina Ali"))
    var expected = before
    for (name, login) in [("Amr", "Amr"), ("Bdar", "Badr"), ("Dina", "Dina"), ("Smair", "admin")] {
      expected = expected.map(text => text.replace(name, "{name} ({login}@example.com)"))
    }

    expect past_as_shown(tab, id) == expected
    kill()
    start([])
    expect past_as_shown(tab, id) == expected
  })
}

test "two keepers who swap names don't swap the blame" with scenarios, test_tabs {
  play(() => {
    Crew { id, inspector, amr, badr, dina } = Crew()
    hand_over(id, amr, "gggggg", badr, "gggggg")
    hand_over(id, badr, "fggggg", dina, "fggggg")
    _ = badr.client.send(renaming_self("Badr", "Dina"))
    _ = dina.client.send(renaming_self("Dina", "Badr"))

    tab = inspector.open_tab("/crossings/{id}")
    expect tab.is_visible("Badr is on duty")
    expect tab.texts(css(".origin")) == ["Began in shift 2, kept by Badr (Badr@example.com)"]
  })
}

test "a notice and its cancelling each have the name of their own moment" with scenarios {
  play(() => {
    Crew { id, inspector, amr, .. } = Crew()
    amr.client.send(raising(id, whistle))
    _ = amr.client.send(renaming_self("Amr", "Amr S"))
    amr.client.send(Server.notices.cancel(id, 1, 1))
    _ = amr.client.send(renaming_self("Amr S", "Amr Said"))
    expect notice_lines(inspector, id)
      == ["1.1 whistle faulty Amr (Amr@example.com) cancelled by Amr S (Amr@example.com)"]
  })
}

test "of two renames that race a handover, one is saved, and the page then keeps its name"
    with scenarios {
  play(() => {
    Crew { id, inspector, amr, badr, .. } = Crew()
    _ = begin_handover(id, badr)
    save_list(id, badr, "fggggg")
    (finishing, first) = (saving(id, amr, "fggggg"), each(0..3))
    replies = simulate(only: [], () => tasks.map_index(3, i => match (first + i) % 3 {
      0 => badr.client.post_call(renaming_self("Badr", "Badr H"))
      1 => inspector.post_call(renaming(badr.id, "Badr", "B Hassan"))
      else => amr.client.post_call(finishing)
    }))

    statuses = replies.map(reply => reply.status())
    expect statuses.sorted() == [200, 200, 400]
    expect replies.count(reply => reply.contains("changed_elsewhere")) == 1
    name: UserName = if statuses[(3 - first) % 3] == 200 { "Badr H" } else { "B Hassan" }
    var page = inspector.send(Server.reports.get(id, 1)) else panic("both lists are saved")
    expect page.incoming == "Badr (Badr@example.com)" or page.incoming == name
    if page.incoming == name { page.incoming = "{name} (Badr@example.com)" }
    _ = badr.client.send(renaming_self(name, "Badr Hassan"))
    expect inspector.send(Server.reports.get(id, 1)) == page
  })
}

test "a form that's out of date doesn't undo a correction unasked" with scenarios, test_tabs {
  play(() => {
    Crew { inspector, badr, .. } = Crew()
    tab = badr.client.open_tab("/account")
    tab.type("Name", "Badr H")
    _ = inspector.send(renaming(badr.id, "Badr", "Badr Hassan"))
    wait(3s)
    tab.click("Change name")
    expect tab.screen().contains("This changed to “Badr Hassan” while you were editing.")
    expect badr.client.send(Server.account.my_name()) == "Badr Hassan"
  })
}
