import server/access_test { Customer }
import server/request_search
import server/scenarios { anonymous }
import server/two_worlds
import ./account { joined, signed_in }
import ./helpers {
  Crew, begin_handover, hand_over, new_crossing, posted, put_on_duty, save_list, saving,
}
import ./main { play }
import ./people { invited }
import ./handovers

// This fails if a user can see or change what's another's, or use what's only for staff. It finds
// each export by itself. What the app is meant to share is listed here.
test "each route keeps users apart" with scenarios {
  set_time_limit(5m)
  access_test.run(play, set_up_users, [
    :shared("/_calls/account/join"),
    :shared("/_calls/reset/*"),
  ])
}

// The test above lets a `:shared` route send anything. This one plays a scene twice, changing only
// a secret, and fails if any route then sends an outsider something different.
test "only staff can tell what a member's email address is" with scenarios {
  set_time_limit(5m)
  two_worlds.run(play, worlds => {
    (admin, (bo, _)) = (signed_in("admin"), invited("bo"))
    _ = worlds.secretly_either(
      owner: admin,
      outsiders: [bo, anonymous()],
      () => admin.post_call(Server.people.invite("Ann", "ann@example.com", :keeper)),
      () => admin.post_call(Server.people.invite("Ann", "amy@example.com", :keeper)),
    )
  })
}

test "nothing tells anyone what's in a sealed list" with scenarios {
  set_time_limit(5m)
  is_outgoing_first = each(true, false)

  // Saving the second list is meant to reveal the first.
  two_worlds.run(
    play,
    worlds => {
      Crew { id, inspector, amr, badr, dina } = Crew()
      hand_over(id, amr, "gggggf", badr, "gggggf")
      _ = begin_handover(id, amr)
      (author, other) = if is_outgoing_first { (badr, amr) } else { (amr, badr) }
      _ = worlds.secretly_either(
        owner: author.client,
        outsiders: [other.client, dina.client, inspector, anonymous()],
        () => author.client.post_call(saving(id, author, "gggggg")),
        () => author.client.post_call(saving(id, author, "fgggmf", note: "I dropped it")),
      )
    },
    except: ["POST /_calls/lists/save"],
  )
}

test "no request breaks a rule or panics" (seed: request_search.Seed) with scenarios {
  set_time_limit(10m)
  request_search.run(play, seed, set_up_users)
}

// List what a lower role may use after `except`, so that a route that's added later is refused too.
const only_for_admins = """
  /_calls/people/* except /_calls/people/list /_calls/people/invite /_calls/people/withdraw
  /_calls/people/set_disabled
  """

// This is called twice on one server, for two crews who each have a crossing of their own.
fn set_up_users(name: Str) -> Customer {
  (signed_out, admin) = (joined("old-{name}"), signed_in("admin"))
  expect signed_out.post("/_calls/sign_out", "").status() == 204
  (inspector, _) = invited("inspector-{name}", :inspector)
  (leaver, leaver_id) = invited("left-{name}", :inspector)

  id = new_crossing(admin, name)
  (keeper, relief) = (posted(admin, id, name), posted(admin, id, "relief-{name}"))
  put_on_duty(admin, id, keeper)
  keeper.client.send(Server.handovers.call_off(id, begin_handover(id, relief)))
  hand_over(id, keeper, "ffgggm", relief, "ffgggg", note: "Seen by {name}")
  admin.send(helpers.repairing(id, 1, helpers.red_lamp, note: "Mended for {name}"))
  _ = begin_handover(id, keeper)
  save_list(id, keeper, "fggggg", note: "Sealed by {name}")

  Customer {
    people: [keeper.client, relief.client],
    staff: [copy admin, copy inspector],
    staff_only: ["/_calls/people/*", "/_calls/repairs/*", "/_calls/roster/*", "/_calls/setup/*"],
    refused: [(signed_out, "/_calls/account/my_name"), (inspector, only_for_admins)],
    leavers: [(leaver, admin.new_call(Server.people.set_disabled(leaver_id, true)))],
  }
}
