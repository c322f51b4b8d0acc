import tasks
import server/scenarios
import ./helpers { Crew, begin_handover, hand_over, red_lamp, repairing, whistle }
import ./main { play }
import ./reports
import ./setup

with scenarios

test "a repair makes that item's next fault new, and only the once" {
  play(() => {
    Crew { id, inspector, amr, badr, .. } = Crew()
    hand_over(id, amr, "fgggmg", badr, "fgggmg")
    inspector.send(repairing(id, 1, whistle, each(Remedy.repaired, Remedy.replaced)))
    hand_over(id, badr, "fgggmg", amr, "fgggmg")
    hand_over(id, amr, "fgggmg", badr, "fgggmg")

    verdicts = [2, 3].map(number => {
      findings = inspector.send(Server.reports.get(id, number))?.findings else []
      "{findings[red_lamp].line.verdict.name} {findings[whistle].line.verdict.name}"
    })

    expect verdicts == ["inherited new", "inherited inherited"]
  })
}

test "a repair is refused for a keeper, a good item, an old report, or during a handover" {
  play(() => {
    Crew { id, inspector, amr, badr, .. } = Crew()
    hand_over(id, amr, "fgggmg", badr, "fgggmg")
    expect badr.client.send(repairing(id, 1, red_lamp)) fails e and e.kind is :forbidden
    for (number, item_id) in [(1, 1), (1, -1), (1, 99), (2, 0), (Int.max_value(), 0)] {
      expect inspector.send(repairing(id, number, item_id)) fails e
        and e.message == "The book has no such fault."
    }

    hand_over(id, badr, "fgggmg", amr, "ggggmg")
    expect inspector.send(repairing(id, 1, red_lamp)) fails e
      and e.message.contains("reported that item again")

    inspector.send(Server.setup.withdraw_item(id, whistle))
    expect inspector.send(repairing(id, 2, whistle)) fails e and e.message.contains("withdrawn")

    _ = begin_handover(id, badr)
    expect inspector.send(repairing(id, 2, red_lamp)) fails e
      and e.message.contains("A handover is under way")
  })
}

test "of two repairs that are recorded at once, the second is refused" {
  play(() => {
    Crew { id, inspector, amr, badr, .. } = Crew()
    hand_over(id, amr, "fggggg", badr, "fggggg")
    replies = simulate(
      only: [],
      () => tasks.map_index(2, i => inspector.post_call(repairing(id, 1, red_lamp, Remedy.all[i]))),
    )
    expect replies.count(reply => reply.status() == 200) == 1
    expect replies.count(reply => reply.contains("already been recorded")) == 1
  })
}
