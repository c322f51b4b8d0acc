import calls { Edit }
import server/access_test { Customer }
import server/request_search
import server/scenarios { TestClient, anonymous }
import server/two_worlds
import ./handovers
import ./helpers {
  Crew, begin_handover, hand_over, id_of, invited, joined, new_crossing, posted, put_on_duty,
  raising, red_lamp, renaming, repairing, save_list, saving, signed_in, telephone,
}
import ./lists { Entry }
import ./main { play }
import ./notices
import ./people

// This fails if a user can see or change what's another's, or use what's only for staff. It finds
// each export by itself. What the app is meant to share is listed here.
test "each route keeps users apart" with scenarios {
  set_time_limit(5m)
  access_test.run(play, set_up_users, [
    :shared("/_calls/account/join"),
    :shared("/_calls/reset/*"),
  ])
}

// The test above lets a `:shared` route send anything. This one plays a scene twice, changing only
// a secret, and fails if any route then sends an outsider something different.
test "only staff can tell what a member's email address is" with scenarios {
  set_time_limit(5m)
  two_worlds.run(play, worlds => {
    (admin, (bo, _)) = (signed_in("admin"), invited("bo"))
    _ = worlds.secretly_either(
      owner: admin,
      outsiders: [bo, anonymous()],
      () => admin.post_call(Server.people.invite("Ann", "ann@example.com", :keeper)),
      () => admin.post_call(Server.people.invite("Ann", "amy@example.com", :keeper)),
    )
  })
}

test "nothing tells anyone what's in a sealed list" with scenarios {
  set_time_limit(5m)
  is_outgoing_first = each(true, false)

  // Saving the second list is meant to reveal the first, so two_worlds mustn't make up saves of its
  // own. The scene sends those that are refused, and their replies are compared too.
  two_worlds.run(
    play,
    worlds => {
      Crew { id, inspector, amr, badr, dina } = Crew()
      earlier_id = begin_handover(id, badr)
      for keeper in [amr, badr] { save_list(id, keeper, "gggggf") }
      _ = begin_handover(id, amr)
      stranger = joined("mal")
      (author, other) = if is_outgoing_first { (badr, amr) } else { (amr, badr) }
      _ = worlds.secretly_either(
        owner: author.client,
        outsiders: [other.client, dina.client, inspector, stranger, anonymous()],
        () => author.client.post_call(saving(id, author, "gggggg")),
        () => author.client.post_call(saving(id, author, "fgggmf", note: "I dropped it")),
      )

      send_refused_saves(id, earlier_id, other.client, [dina.client, inspector, stranger])
      for call in [raising(id, red_lamp), Server.notices.cancel(id, 2, 1)] {
        for client in [other.client, dina.client, inspector, stranger] {
          expect client.post_call(call).status() is 400 | 403 | 404
        }
      }
    },
    except: ["POST /_calls/lists/save"],
  )
}

// Each list here is a guess that's right in one of the two worlds, or in neither.
fn send_refused_saves(id: Str, earlier_id: Str, other: TestClient, bystanders: [TestClient]) {
  mine = other.send(Server.lists.mine(id)) else panic("the other keeper has a list to save")
  (open_id, blank) = (mine.handover_id, mine.entries)
  guess = blank.map(entry => Entry { ..entry, condition: :good })

  for unfinished in [blank, guess[..5] + blank[5..], guess[..5], guess + guess[..1]] {
    expect other.send(Server.lists.save(id, open_id, Edit.of(blank, unfinished))) fails e
      and e.kind is :invalid
  }

  for wrong_id in [earlier_id, "no-such-handover"] {
    expect other.send(Server.lists.save(id, wrong_id, Edit.of(blank, guess))) fails e
      and e.kind is :invalid
  }

  // This passes the guess off as what the form began with.
  expect other.send(Server.lists.save(id, open_id, Edit.of(guess, guess))) fails e
    and e.code == "changed_elsewhere"

  for client in bystanders {
    for began_with in [blank, guess] {
      expect client.send(Server.lists.save(id, open_id, Edit.of(began_with, guess))) fails e
        and e.kind is :forbidden | :not_found
    }
  }
}

test "no request breaks a rule or panics" (seed: request_search.Seed) with scenarios {
  set_time_limit(10m)
  request_search.run(play, seed, set_up_users)
}

// List what a lower role may use after `except`, so that a route that's added later is refused too.
const only_for_admins = """
  /_calls/people/* except /_calls/people/list /_calls/people/invite /_calls/people/withdraw
  /_calls/people/set_disabled /_calls/people/rename
  """

// This is called twice on one server, for two crews who each have a crossing of their own.
fn set_up_users(name: Str) -> Customer {
  (signed_out, admin) = (joined("old-{name}"), signed_in("admin"))
  expect signed_out.post("/_calls/sign_out", "").status() == 204
  (inspector, _) = invited("inspector-{name}", :inspector)
  (leaver, leaver_id) = invited("left-{name}", :inspector)

  id = new_crossing(admin, name)
  (keeper, relief) = (posted(admin, id, name), posted(admin, id, "relief-{name}"))
  put_on_duty(admin, id, keeper)
  keeper.client.send(Server.handovers.call_off(id, begin_handover(id, relief)))
  for _ in 0..2 {
    keeper.client.send(raising(id, telephone, note: "Noticed by {name}"))
  }

  keeper.client.send(Server.notices.cancel(id, 1, 1))
  hand_over(id, keeper, "ffgggm", relief, "ffgggg", note: "Seen by {name}")
  for item_id in [red_lamp, telephone] {
    relief.client.send(raising(id, item_id, note: "Noticed by relief-{name}"))
  }

  admin.send(repairing(id, 2, red_lamp, note: "Mended for {name}"))
  _ = begin_handover(id, keeper)
  save_list(id, keeper, "fggggg", note: "Sealed by {name}")
  admin.send(Server.people.invite("Emda", "emad-{name}@example.com", :keeper))
  _ = admin.send(renaming(id_of(admin, "emad-{name}"), "Emda", "Emad"))

  Customer {
    people: [keeper.client, relief.client],
    staff: [copy admin, copy inspector],
    staff_only: ["/_calls/people/*", "/_calls/repairs/*", "/_calls/roster/*", "/_calls/setup/*"],
    refused: [(signed_out, "/_calls/account/my_name"), (inspector, only_for_admins)],
    leavers: [(leaver, admin.new_call(Server.people.set_disabled(leaver_id, true)))],
  }
}
