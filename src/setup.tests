import test_tabs { css }
import server/scenarios
import ./account { joined, signed_in }
import ./main { play }

test "an inspector opens a crossing, whose name can't be used twice" with scenarios, test_tabs {
  play(() => {
    tab = signed_in("admin").open_tab("/")
    expect tab.is_visible("No crossing has a book yet.")
    for name in ["Mit Ghamr", " mit  ghamr"] {
      tab.visit("/")
      tab.click("Add a crossing")
      tab.type("Name", name)
      tab.click("Open its book")
    }

    expect tab.is_visible("Another crossing has that name.")
    tab.click("Cancel")
    expect tab.texts(css(".crossing-card h3")) == ["Mit Ghamr"]
  })
}

test "someone who has only joined sees no crossing, and can't open one" with scenarios, test_tabs {
  play(() => {
    opening = Server.setup.open_crossing(Sign { name: "Mit Ghamr", place: "" })
    stranger = joined("mal")
    expect stranger.send(opening) fails e and e.kind is :forbidden
    _ = signed_in("admin").send(opening)

    tab = stranger.open_tab("/")
    expect tab.is_visible("You aren't posted to a crossing yet.")
    expect not tab.is_visible("Add a crossing")
  })
}
