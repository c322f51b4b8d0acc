import test_tabs { css }
import server/scenarios { wait }
import ./helpers {
  Crew, hand_over, new_crossing, put_on_duty, raising, red_lamp, repairing, telephone, whistle,
  write_three_faults,
}
import ./main { play }
import ./roster

with scenarios

test "the hut shows each item's state, problems first, and how long each has lasted"
    with test_tabs {
  play(() => {
    Crew { id, amr, badr, dina, .. } = Crew()
    tab = dina.client.open_tab("/crossings/{id}")
    expect tab.count(css(".item-tile .badge", text: "Not checked yet")) == 6

    hand_over(id, amr, "fggggg", badr, "fggggg")
    hand_over(id, badr, "gggggf", dina, "gggggf", note: "No ring")
    hand_over(id, dina, "gggggf", amr, "gggggf")
    hand_over(id, amr, "gfgggf", badr, "gfggmf")
    tab.reload()
    expect tab.texts(css(".item-tile h3"))[..4]
      == ["Green lamp", "Whistle", "Telephone", "Red lamp"]
    expect tab.texts(css(".item-tile .badge"))[..4]
      == ["New", "Disputed", "Inherited", "Agreed good"]
    expect tab.texts(css(".symptom")) == ["Faulty", "Amr: Good / Badr: Missing", "Faulty"]
    expect tab.texts(css(".lasted")) == ["1 shift", "1 shift", "3 shifts"]
    expect tab.is_visible("No ring") and tab.is_visible("Began in shift 2, kept by Badr")
    expect tab.texts(css(".track a"))[8..12] == [
      "Handover 1: Agreed good",
      "Handover 2: New",
      "Handover 3: Inherited",
      "Handover 4: Inherited",
    ]
    expect not tab.is_visible("Record a repair: Telephone")
  })
}

test "the first screen lists the open faults of one's own crossings, longest first" with test_tabs {
  play(() => {
    Crew { id, inspector, amr, badr, dina } = Crew()
    hand_over(id, amr, "fggggg", badr, "fggggg")
    hand_over(id, badr, "fgggmg", amr, "fgggmg")
    hand_over(id, amr, "fgggmg", badr, "fgfgmg")
    inspector.send(repairing(id, 4, red_lamp))

    zifta = new_crossing(inspector, "Zifta")
    for keeper in [amr, badr] { inspector.send(Server.roster.post(zifta, keeper.id)) }
    put_on_duty(inspector, zifta, amr)
    for _ in 0..2 {
      hand_over(zifta, amr, "gggggf", badr, "gggggf")
      hand_over(zifta, badr, "gggggf", amr, "gggggf")
    }

    office = inspector.open_tab("/")
    expect office.texts(css(".stats dd")) == ["3", "1", "4 shifts"]
    expect office.texts(css(".item strong")) == ["Telephone", "Whistle", "Red flag"]
    expect office.texts(css("a.crossing")) == ["Zifta", "Mit Ghamr", "Mit Ghamr"]
    expect office.texts(css(".lasted")) == ["4 shifts", "2 shifts", "1 shift"]
    expect office.texts(css(".duty h3")) == ["Badr is on duty", "Amr is on duty"]

    phone = dina.client.open_tab("/")
    expect phone.texts(css(".item strong")) == ["Whistle", "Red flag"]
    expect phone.texts(css(".shelf .sr-only")) == [
      "Red lamp", "Green lamp", "Red flag: Disputed", "Green flag", "Whistle: Inherited",
      "Telephone",
    ]
    phone.click("Take over from Badr")
    expect phone.address() == "/crossings/{id}/handovers/4"

    office.reload()
    expect office.count(css("small", text: "Handover under way")) == 2
    office.click("Record a repair: Telephone")
    office.click("It was repaired")
    office.click("Record it")
    expect office.is_visible("The repair is in the book.")
    expect office.texts(css(".stats dd")) == ["2", "1", "2 shifts"]
  })
}

test "items with open notices head the waiting list, each once, and the longest wait first"
    with test_tabs {
  play(() => {
    Crew { id, inspector, amr, badr, .. } = Crew()
    hand_over(id, amr, "fggggg", badr, "fggggg")
    hand_over(id, badr, "fggggg", amr, "fgggmg")
    zifta = new_crossing(inspector, "Zifta")
    inspector.send(Server.roster.post(zifta, badr.id))
    put_on_duty(inspector, zifta, badr)
    for (keeper, call) in [
      (amr, raising(id, whistle)),
      (amr, raising(id, telephone, note: "Crackles")),
      (badr, raising(zifta, red_lamp)),
      (amr, raising(id, whistle, :missing)),
      (amr, raising(id, telephone, :missing, note: "Stolen")),
      (amr, Server.notices.cancel(id, 3, 1)),
    ] {
      keeper.client.send(call)
      wait(10m)
    }

    tab = inspector.open_tab("/")
    expect tab.texts(css(".stats dd")) == ["4", "1", "2 shifts"]
    expect tab.texts(css(".item strong")) == ["Telephone", "Red lamp", "Whistle", "Red lamp"]
    expect tab.texts(css("a.crossing")) == ["Mit Ghamr", "Zifta", "Mit Ghamr", "Mit Ghamr"]
    expect tab.texts(css(".lasted")) == ["This shift", "This shift", "1 shift", "2 shifts"]
    expect tab.texts(css(".waiting"))
      == ["11:10", "11:20", "11:30"].map(time => "Waiting since Mar 1, 2027, {time} AM")
    expect tab.texts(css(".notice .condition")) == ["Missing", "Faulty", "Missing"]
    expect tab.texts(css(".notice q")) == ["Stolen"]
      and tab.is_visible("Amr · Mar 1, 2027, 11:40 AM")
    expect tab.texts(css(".shelf .sr-only"))[3..7] == [
      "Green flag",
      "Whistle: Notice (Missing) · Disputed",
      "Telephone: Notice (Missing)",
      "Red lamp: Notice (Faulty)",
    ]

    for label in ["Record a repair: Whistle", "It was replaced", "Record it"] { tab.click(label) }
    expect tab.texts(css(".stats dd")) == ["3", "0", "2 shifts"]
  })
}

test "a keeper's first screen lists what's waiting for repair, with no search box and no totals"
    with test_tabs {
  play(() => {
    crew = Crew()
    write_three_faults(crew)
    for (client, count) in [(crew.dina.client, 0), (crew.inspector, 1)] {
      tab = client.open_tab("/")
      expect tab.is_visible("Waiting for repair")
      expect tab.texts(css(".item strong")) == ["Telephone", "Red lamp"]
      expect (tab.count(css("input[type=search]")), tab.count(css(".stats"))) == (count, count)
    }
  })
}
