// Scenes run the real main on a simulated network, disk and clock.
import test_tabs
import server/scenarios
import ./helpers { joined, new_crossing, signed_in }  // `joined` is for stet eval.

// Starts the server and runs a scene.
pub fn play(scene: fn()) { play_on([], scene) }

// `files` are what the disk starts with.
pub fn play_on(files: [(Str, [u8])], scene: fn()) {
  settings: [Str] = [
    "ADMIN_EMAIL=admin@example.com",
    "ADMIN_PASSWORD=a-password",
    "SMTP={scenarios.mail_relay_address("smtp")}",
    "MAIL_FROM=app@example.com",
    "SITE_URL=https://app.example",
  ]

  scenarios.run(main, settings: settings, files: files, scene)
}

// A screen keeps some of what it knows in its address, such as a mailed code or a page of the book.
test "switching language changes nothing else in any screen's address" with scenarios, test_tabs {
  play(() => {
    admin = signed_in("admin")
    hut: Text = "/crossings/{new_crossing(admin, "Zifta")}"
    tab = admin.open_tab("/")
    for path in ["/", "/reset", "/forgot-password", "/nowhere", hut, "{hut}/book"] {
      for (query, fragment) in [("", ""), ("", "#a-Code_9"), ("page_size=50", "#top")] {
        tab.visit(if query.is_empty() { "{path}{fragment}" } else { "{path}?{query}{fragment}" })
        for (link, language) in [("العربية", "ar"), ("English", "en")] {
          tab.click(link)
          others = if query.is_empty() { "" } else { "&{query}" }
          expect tab.address() == "{path}?lang={language}{others}{fragment}"
        }
      }
    }
  })
}
