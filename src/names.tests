import test_tabs { BrowserTab, css }
import server/scenarios { TestClient, kill, start }
import ./account
import ./helpers {
  Crew, begin_handover, green_flag, green_lamp, hand_over, id_of, invited, joined_as, lookalikes,
  posted, put_on_duty, raising, red_lamp, renaming_self, repairing, signed_in, telephone, whistle,
}
import ./main { play }
import ./notices
import ./people
import ./roster

with scenarios

expect ["Amr", "ع", "7", "٧", "\u{200f}م.", "(x)"].all(name => can_be_seen(name))
expect not can_be_seen(" .-_\u{0}\u{301}\u{64e}\u{115f}\u{200f}\u{2800}\u{3164}\u{ffa0}\u{13441}")

test "two keepers with one name are told apart by their addresses" with test_tabs {
  play(() => {
    Crew { id, inspector, amr, badr, dina } = Crew()
    for keeper in [badr, dina] { inspector.send(Server.roster.take_off(id, keeper.id)) }
    _ = posted(inspector, id, "Mohamed Ali", login: "m.ali")
    second = posted(inspector, id, "mohamed  ali", login: "ali2")
    shown = "mohamed ali (ali2@example.com)"

    tab = amr.client.open_tab("/crossings/{id}")
    expect tab.texts(css(".duty button"))
      == ["Hand over to Mohamed Ali (m.ali@example.com)", "Hand over to {shown}"]

    hand_over(id, amr, "gggggg", second, "gggggg")
    hand_over(id, second, "ggfggg", amr, "ggfggg")
    for address in [
      "/",
      "/crossings/{id}",
      "/crossings/{id}/faults",
      "/crossings/{id}/handovers/2",
    ] {
      tab.visit(address)
      expect tab.texts(css(".origin")) == ["Began in shift 2, kept by {shown}"]
      expect not tab.received_text().contains("Amr@")
    }

    expect tab.texts(css(".marks dt")) == [shown, "Amr"]
    expect tab.is_visible("{shown} handed over to Amr on Mar 1, 2027, 11:00 AM")
    tab.visit("/crossings/{id}/book")
    expect tab.texts(css(".outgoing")) == [shown, "Amr"]
    expect tab.texts(css(".incoming")) == ["Amr", shown]

    _ = begin_handover(id, second)
    tab.visit("/crossings/{id}")
    expect tab.texts(css(".sides .avatar")) == ["A", "ma"]
  })
}

// Wherever the screen has the name, it's followed by the address, and just once.
fn check_has_address(tab: BrowserTab, name: Str) {
  (screen, shown) = (tab.screen(), "{name} ({name}@example.com)")
  avatar_label: Text = "({name})"  // An avatar is beside the whole name.
  expect screen.contains(shown)
  expect not screen.replace(shown, "").replace(avatar_label, "").contains(name)
}

test "every screen that names a namesake adds their address, even on pages from before"
    with test_tabs {
  play(() => {
    Crew { id, inspector, amr, badr, dina } = Crew()
    hand_over(id, amr, "gggggg", badr, "gggggg")
    for keeper in [dina, badr] { put_on_duty(inspector, id, keeper) }
    for item_id in [green_lamp, green_flag] { badr.client.send(raising(id, item_id)) }
    badr.client.send(Server.notices.cancel(id, 2, 2))
    hand_over(id, badr, "ffgggg", amr, "fffggg")
    (nadia, _) = invited("nadia", :inspector)
    nadia.send(repairing(id, 2, red_lamp))
    put_on_duty(inspector, id, badr)
    for item_id in [whistle, telephone] { badr.client.send(raising(id, item_id)) }
    nadia.send(repairing(id, 2, whistle))
    for name in ["Badr", "nadia"] { _ = joined_as(name, "other-{name.lower_ascii()}") }
    kill()
    start([])

    tab = nadia.open_tab("/")
    for is_under_way in [false, true] {
      if is_under_way { _ = begin_handover(id, dina) }
      tab.visit("/")
      check_has_address(tab, "Badr")
      for screen in [
        "", "/book", "/faults", "/setup", "/handovers/1", "/handovers/2", "/handovers/3",
      ] {
        tab.visit("/crossings/{id}{screen}")
        for name in ["Badr", "nadia"] { check_has_address(tab, name) }
        expect not tab.screen().contains("Amr@") and not tab.screen().contains("Dina@")
      }
    }

    tab.visit("/people")
    expect tab.is_visible("Badr@example.com") and not tab.screen().contains("(Badr@")
  })
}

test "a name has an address just while another account's looks the same" {
  play(() => {
    (admin, name) = (signed_in("admin"), each("Mohamed Ali", "أحمد علي"))
    keeper = joined_as(name, "first")
    admin.send(Server.people.invite("{name} 2", "unlike@example.com", :keeper))
    for lookalike in lookalikes(name) {
      expect keeper.send(Server.account.my_name()) == name
      admin.send(Server.people.invite(lookalike, "second@example.com", :keeper))
      expect keeper.send(Server.account.my_name()) == "{name} (first@example.com)"
      admin.send(Server.people.withdraw(id_of(admin, "second")))
    }
  })
}

test "an address that begins with a digit is kept in order amid Arabic" {
  play(() => {
    (_, keeper) = (joined_as("علي", "ali"), joined_as("علي", "2020.ali"))
    expect keeper.send(Server.account.my_name()) == "علي (\u{200e}2020.ali@example.com)"
  })
}

// The first admin gets a profile as older accounts do, when the server starts.
test "an account that was added with no profile is told apart too" {
  play(() => {
    _ = joined_as("admin", "other")
    expect signed_in("admin").send(Server.account.my_name()) == "Admin (admin@example.com)"
  })
}

test "a space that one name has and the other lacks makes them differ, but an extra one doesn't"
    with test_tabs {
  play(() => {
    Crew { amr, badr, dina, .. } = Crew()
    _ = badr.client.send(renaming_self("Badr", "عبد الله"))
    _ = dina.client.send(renaming_self("Dina", "عبدالله"))
    tab = amr.client.open_tab("/")
    expect tab.texts(css(".duty button")) == ["Hand over to عبد الله", "Hand over to عبدالله"]

    _ = dina.client.send(renaming_self("عبدالله", "عبد  الله"))
    tab.reload()
    expect tab.texts(css(".duty button"))
      == ["Hand over to عبد الله (Badr@example.com)", "Hand over to عبد الله (Dina@example.com)"]
  })
}

test "a name with a lookalike of @ has no address until it's given up" with test_tabs {
  play(() => {
    Crew { id, inspector, amr, .. } = Crew()
    _ = amr.client.send(renaming_self("Amr", "Amr\u{ff20}hut"))
    amr.client.send(raising(id, whistle))
    tab = inspector.open_tab("/crossings/{id}")
    expect tab.texts(css(".notice bdi")) == ["Amr\u{ff20}hut"]

    _ = amr.client.send(renaming_self("Amr\u{ff20}hut", "Amr"))
    tab.reload()
    expect tab.texts(css(".notice bdi")) == ["Amr\u{ff20}hut (Amr@example.com)"]
  })
}
