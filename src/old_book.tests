// test/old_book is a data folder that the built server saved before names were checked (3bb9e0f).
// Amr is called U+200F, Badr U+202E and "rmA", and Dina "Badr (Badr@example.com)". At Mit Ghamr,
// the red lamp broke in Badr's shift and the whistle in Dina's, and Amr is on duty. A second
// crossing is called U+200F.
import test_tabs { BrowserTab, css }
import server/scenarios { TestClient, anonymous, checkpoint }
import ./account { code_mailed_to, signed_in }
import ./crossings
import ./main { play_on }
import ./reset

with scenarios, test_tabs

const saved_files = embed "../test/old_book/"

fn play_old_book(scene: fn()) {
  paths: List<Text> = saved_files.map(file => "data/{file.0}")
  var files = List<(Str, [u8])>()
  for i, file in saved_files { files.push((paths[i], file.1)) }
  play_on(files, scene)
}

// A scene can't check a password that a real server hashed, so this chooses it again.
fn returning(login: Str) -> TestClient {
  (address, since) = ("{login}@example.com", checkpoint())
  anonymous().send(Server.reset.send_link(address))
  anonymous().send(Server.reset.set_password(code_mailed_to(address, since), "a-password"))
  signed_in(login)
}

fn hut_address(client: TestClient) -> Text {
  "/crossings/{client.send(Server.crossings.list())[0].id}"
}

fn change_own_name(tab: BrowserTab, name: Str) {
  tab.visit("/account")
  tab.type("Name", name)
  tab.click("Change name")
  expect tab.texts(css(".own-name")) == [name]
}

test "a saved name with an address in it is followed by its owner's, and can be changed" {
  play_old_book(() => {
    (dina, shown) = (returning("Dina"), "Badr (Badr@example.com) (Dina@example.com)")
    (tab, hut) = (dina.open_tab("/"), hut_address(dina))
    expect tab.texts(css(".own-name")) == [shown]
    expect tab.is_visible("Began in shift 3, kept by {shown}")

    change_own_name(tab, "Dina")
    tab.visit(hut)
    expect tab.is_visible("Began in shift 3, kept by {shown}")
  })
}
