// test/old_book is a data folder that the built server saved before names were checked (3bb9e0f).
// Amr is called U+200F, Badr U+202E and "rmA", and Dina "Badr (Badr@example.com)". At Mit Ghamr,
// the red lamp broke in Badr's shift and the whistle in Dina's, and Amr is on duty. A second
// crossing is called U+200F.
import test_tabs { BrowserTab, css }
import server/scenarios { TestClient, anonymous, checkpoint }
import ./crossings
import ./helpers { Person, begin_handover, code_mailed_to, id_of, signed_in }
import ./main { play_on }
import ./reset

with scenarios, test_tabs

const saved_files = embed "../test/old_book/"

fn play_old_book(scene: fn()) {
  paths: List<Text> = saved_files.map(file => "data/{file.0}")
  var files = List<(Str, [u8])>()
  for i, file in saved_files { files.push((paths[i], file.1)) }
  play_on(files, scene)
}

// A scene can't check a password that a real server hashed, so this chooses it again.
fn returning(login: Str) -> TestClient {
  (address, since) = ("{login}@example.com", checkpoint())
  anonymous().send(Server.reset.send_link(address))
  anonymous().send(Server.reset.set_password(code_mailed_to(address, since), "a-password"))
  signed_in(login)
}

fn mit_ghamr(client: TestClient) -> Text { client.send(Server.crossings.list())[0].id }

fn hut_address(client: TestClient) -> Text { "/crossings/{mit_ghamr(client)}" }

fn change_own_name(tab: BrowserTab, name: Str) {
  tab.visit("/account")
  tab.type("Name", name)
  tab.click("Change name")
  expect tab.texts(css(".own-name")) == [name]
}

test "a saved name with an address in it is followed by its owner's, and can be changed" {
  play_old_book(() => {
    (dina, shown) = (returning("Dina"), "Badr (Badr@example.com) (Dina@example.com)")
    (tab, hut) = (dina.open_tab("/"), hut_address(dina))
    expect tab.texts(css(".own-name")) == [shown]
    expect tab.is_visible("Began in shift 3, kept by {shown}")

    change_own_name(tab, "Dina")
    tab.visit(hut)
    expect tab.is_visible("Began in shift 3, kept by {shown}")
  })
}

test "someone whose saved name shows as nothing is shown by his address, until it's changed" {
  play_old_book(() => {
    (amr, admin) = (returning("Amr"), returning("admin"))
    (his, office) = (amr.open_tab("/"), admin.open_tab("/"))
    expect his.texts(css(".own-name")) == ["Amr@example.com"]
    expect office.is_visible("Amr@example.com is on duty")

    if each(false, true) {
      change_own_name(his, "Amr")
    } else {
      office.visit("/people")
      for label in ["Change Amr@example.com", "Change name"] { office.click(label) }
      office.type("Name", "Amr")
      office.click("Save")
    }

    office.visit(hut_address(admin))
    expect office.is_visible("Amr is on duty")
    office.visit("{hut_address(admin)}/book")
    expect office.texts(css(".outgoing"))
      == ["Badr (Badr@example.com) (Dina@example.com)", "rmA", "Amr@example.com"]
  })
}

test "no screen shows a direction mark that's in a saved name" {
  play_old_book(() => {
    (badr, admin) = (returning("Badr"), returning("admin"))
    (office, hut) = (admin.open_tab("/people"), hut_address(admin))
    for label in ["Change Badr@example.com", "Change name"] { office.click(label) }
    expect office.value("Name") == "rmA" and badr.open_tab("/account").value("Name") == "rmA"

    _ = begin_handover(mit_ghamr(admin), Person { id: id_of(admin, "Badr"), client: badr })
    screens: List<Text> = ["", "/book", "/faults", "/setup", "/handovers/2", "/handovers/4"]
    for address in screens.map(screen => "{hut}{screen}") + ["/people"] {
      office.visit(address)
      shown = office.screen()
      expect shown.contains("rmA")
        and not shown.contains("\u{202e}")
        and not shown.contains("\u{200f}")
    }
  })
}

test "a crossing whose saved name shows as nothing can still be set up, and renamed" {
  play_old_book(() => {
    admin = returning("admin")
    tab = admin.open_tab("/crossings/{admin.send(Server.crossings.list())[1].id}/setup")
    for label in ["Withdraw Green lamp", "Withdraw it"] { tab.click(label) }
    expect not tab.is_visible("Withdraw Green lamp")
    tab.type("Name", "Zifta")
    tab.click("Save")
    expect tab.texts(css("h1")) == ["Zifta"]
  })
}
