import test_tabs { css }
import server/scenarios
import ./crossings
import ./helpers { joined, lookalikes, new_crossing, red_lamp, signed_in, telephone, whistle }
import ./main { play }

test "an inspector opens a crossing, whose name can't be used twice" with scenarios, test_tabs {
  play(() => {
    tab = signed_in("admin").open_tab("/")
    expect tab.is_visible("No crossing has a book yet.")
    for name in ["Mit Ghamr", " mit  ghamr"] {
      tab.visit("/")
      tab.click("Add a crossing")
      tab.type("Name", name)
      tab.click("Open its book")
    }

    expect tab.is_visible("Another crossing has that name.")
    tab.click("Cancel")
    expect tab.texts(css(".crossing-card h2")) == ["Mit Ghamr"]
  })
}

test "someone who has only joined sees no crossing, and can't open one" with scenarios, test_tabs {
  play(() => {
    opening = Server.setup.open_crossing(Sign { name: "Mit Ghamr", place: "" })
    stranger = joined("mal")
    expect stranger.send(opening) fails e and e.kind is :forbidden
    _ = signed_in("admin").send(opening)

    tab = stranger.open_tab("/")
    expect tab.is_visible("You aren't posted to a crossing yet.")
    expect not tab.is_visible("Add a crossing")
  })
}

test "an inspector adds and withdraws equipment" with scenarios, test_tabs {
  play(() => {
    admin = signed_in("admin")
    tab = admin.open_tab("/crossings/{new_crossing(admin, "Zifta")}/setup")
    tab.click("Add the item")
    expect tab.is_visible("The hut has one already. Give this one its own label.")
    tab.type("Label", "north gate")
    tab.click("Add the item")

    tab.type("Kind", "other")
    tab.click("Add the item")
    expect tab.is_visible("Say what the item is.")
    tab.type("Label", "Gate key")
    tab.click("Add the item")

    tab.click("Withdraw Green lamp")
    tab.click("Withdraw it")
    tab.click("Hut")
    expect tab.texts(css(".item-tile h3")) == [
      "Red lamp",
      "Red flag",
      "Green flag",
      "Whistle",
      "Telephone",
      "Red lamp (north gate)",
      "Gate key",
    ]
  })
}

test "a second whistle can't be added as something else that's called Whistle" with scenarios {
  play(() => {
    admin = signed_in("admin")
    expect admin.send(
      Server.setup.add_item(new_crossing(admin, "Zifta"), :other, "Whistle")
    ) fails e and e.message == "The hut has one already. Give this one its own label."
  })
}

test "a crossing's name isn't made new by a direction mark that's pasted with it" with scenarios {
  play(() => {
    admin = signed_in("admin")
    _ = new_crossing(admin, "ميت غمر")
    expect new_crossing(admin, "\u{200f}ميت غمر") fails e
      and e.message == "Another crossing has that name."
  })
}

// The names are read from the page, so this also fails if the server's idea of them is out of date.
test "no item can take a name that the page shows for another, until that's withdrawn"
    with scenarios, test_tabs {
  play(() => {
    admin = signed_in("admin")
    id = new_crossing(admin, "Zifta")
    for kind in Kind.all { admin.send(Server.setup.add_item(id, kind, "north gate")) }
    names = admin.open_tab("/crossings/{id}?lang={each("en", "ar")}").texts(css(".item-tile h3"))
    items = admin.send(Server.crossings.get(id)).items
    expect names.size == items.size

    for i, item in items {
      for label in lookalikes(names[i]) {
        expect admin.send(Server.setup.add_item(id, :other, label)) fails e
          and e.message.contains("has one already")
      }

      admin.send(Server.setup.add_item(id, :other, "{names[i]} 2"))
      admin.send(Server.setup.withdraw_item(id, item.id))
      admin.send(Server.setup.add_item(id, :other, names[i]))
      for label in lookalikes(item.label) {
        expect admin.send(Server.setup.add_item(id, item.kind, label)) fails e
          and e.message.contains("has one already")
      }
    }
  })
}

test "no crossing can be opened or renamed to look like another" with scenarios {
  play(() => {
    (admin, taken) = (signed_in("admin"), each("Mit Ghamr", "كفر أبو داود"))
    (_, id) = (new_crossing(admin, taken), new_crossing(admin, "{taken} 2"))
    sign = admin.send(Server.crossings.get(id)).sign
    for name in lookalikes(taken) {
      expect new_crossing(admin, name) fails e and e.message == "Another crossing has that name."
      expect admin.send(Server.setup.change_sign(id, Edit.of(sign, Sign { ..sign, name }))) fails e
        and e.message == "Another crossing has that name."
    }
  })
}

test "a hut's last item can't be withdrawn, nor one that it never had" with scenarios {
  play(() => {
    admin = signed_in("admin")
    id = new_crossing(admin, "Zifta")
    for item_id in red_lamp..=whistle { admin.send(Server.setup.withdraw_item(id, item_id)) }
    expect admin.send(Server.setup.withdraw_item(id, telephone)) fails e
      and e.message == "The hut needs at least one item to check."
    for item_id in [-1, telephone + 1] {
      expect admin.send(Server.setup.withdraw_item(id, item_id)) fails e and e.kind is :not_found
    }
  })
}

test "a crossing can be renamed, but not over another inspector's change"
    with scenarios, test_tabs {
  play(() => {
    admin = signed_in("admin")
    id = new_crossing(admin, "Zifta")
    old_sign = admin.send(Server.crossings.get(id)).sign
    tab = admin.open_tab("/crossings/{id}/setup")
    tab.type("Name", "Zifta North")
    tab.click("Save")
    expect tab.texts(css("h1")) == ["Zifta North"]

    late_edit = Edit.of(old_sign, Sign { name: "Zifta South", place: "" })
    expect admin.send(Server.setup.change_sign(id, late_edit)) fails e
      and e.code == "changed_elsewhere"
  })
}
