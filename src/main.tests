// Scenes run the real main on a simulated network, disk and clock. This imports `joined` so that
// stet eval has it.
import test_tabs { css, in_row, open_tab }
import server/scenarios
import ./helpers {
  join_by_form, joined, new_crossing, sign_in_by_form, sign_in_instead, signed_in, tick,
}

// Starts the server and runs a scene.
pub fn play(scene: fn()) { play_on([], scene) }

// `files` are what the disk starts with.
pub fn play_on(files: [(Str, [u8])], scene: fn()) {
  settings: [Str] = [
    "ADMIN_EMAIL=admin@example.com",
    "ADMIN_PASSWORD=a-password",
    "SMTP={scenarios.mail_relay_address("smtp")}",
    "MAIL_FROM=app@example.com",
    "SITE_URL=https://app.example",
  ]

  scenarios.run(main, settings: settings, files: files, scene)
}

// A screen keeps some of what it knows in its address, such as a mailed code or a page of the book.
test "switching language changes nothing else in any screen's address" with scenarios, test_tabs {
  play(() => {
    admin = signed_in("admin")
    hut: Text = "/crossings/{new_crossing(admin, "Zifta")}"
    tab = admin.open_tab("/")
    for path in ["/", "/reset", "/forgot-password", "/nowhere", hut, "{hut}/book"] {
      for (query, fragment) in [("", ""), ("", "#a-Code_9"), ("page_size=50", "#top")] {
        tab.visit(if query.is_empty() { "{path}{fragment}" } else { "{path}?{query}{fragment}" })
        for (link, language) in [("العربية", "ar"), ("English", "en")] {
          tab.click(link)
          others = if query.is_empty() { "" } else { "&{query}" }
          expect tab.address() == "{path}?lang={language}{others}{fragment}"
        }
      }
    }
  })
}

test "README.md's example goes from an empty book to a repair, in one browser"
    with scenarios, test_tabs {
  play(() => {
    tab = open_tab("/")
    for name in ["Amr", "Badr"] {
      join_by_form(tab, name)
      tab.click("Sign out")
    }

    sign_in_by_form(tab, "admin", "a-password")
    tab.click("Add a crossing")
    tab.type("Name", "Mit Ghamr")
    tab.click("Open its book")
    for name in ["Amr", "Badr"] {
      tab.type("Post a keeper", name)
      tab.click("{name} ({name}@example.com)")
    }

    tab.click(in_row("Amr", "Put on duty"))

    sign_in_instead(tab, "Amr")
    for (incoming, marks) in [("Badr", "gggggg"), ("Amr", "gggggf")] {
      if incoming == "Amr" { tab.click("Crossings") }
      tab.click("Hand over to {incoming}")
      tick(tab, marks)
      tab.click("Save my list")
      sign_in_instead(tab, incoming)
      tab.click("Check the hut")
      tick(tab, marks)
      tab.click("Save my list")
    }

    expect tab.texts(css(".group.is-new strong")) == ["Telephone"]
    expect tab.is_visible("Began in shift 2, kept by Badr")

    sign_in_instead(tab, "admin")
    expect tab.texts(css(".item strong")) == ["Telephone"]
    expect tab.texts(css(".lasted")) == ["1 shift"]
    for label in ["Record a repair: Telephone", "It was repaired", "Record it"] { tab.click(label) }
    expect tab.is_visible("No fault is open.")
    for label in [css(".nameboard"), "Faults"] { tab.click(label) }
    expect tab.texts(css(".outcome")) == ["Repaired"]
  })
}
