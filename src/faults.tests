import test_tabs { css }
import server/scenarios
import ./helpers { Crew, hand_over, red_lamp, repairing }
import ./main { play }
import ./setup

with scenarios

test "each fault is listed once, with how long it lasted and how it ended" with test_tabs {
  play(() => {
    Crew { id, inspector, amr, badr, dina } = Crew()
    tab = inspector.open_tab("/crossings/{id}/faults")
    expect tab.is_visible("No fault has been reported here.")

    hand_over(id, amr, "fggggg", badr, "fggggg")
    hand_over(id, badr, "fgfgmg", dina, "fgfgmg")
    inspector.send(repairing(id, 2, red_lamp))
    hand_over(id, dina, "fgfggg", amr, "fgfggg")
    hand_over(id, amr, "fgfggg", badr, "fgfggg")
    inspector.send(Server.setup.withdraw_item(id, 2))
    hand_over(id, badr, "fgggg", dina, "fgggg")
    hand_over(id, dina, "ggggg", amr, "fgggg")

    tab.reload()
    expect tab.texts(css(".item strong")) == ["Red lamp", "Red flag", "Red lamp", "Whistle"]
    expect tab.texts(css(".outcome")) == ["Open", "Withdrawn", "Repaired", "Found good"]
    expect tab.texts(css(".lasted")) == ["4 shifts", "3 shifts", "2 shifts", "1 shift"]
    expect tab.texts(css(".origin"))[..2]
      == ["Began in shift 3, kept by Dina", "Began in shift 2, kept by Badr"]

    // The keepers found the new whistle before the inspector had written it down.
    tab.click("Record a repair: Whistle")
    tab.click("It was replaced")
    tab.click("Record it")
    expect tab.texts(css(".outcome")) == ["Open", "Withdrawn", "Repaired", "Replaced"]
  })
}
