import server/access_test { Customer }
import server/request_search
import server/scenarios { TestClient, anonymous, wait }
import server/two_worlds
import ../share/steel { Move }
import ./account { joined, signed_in }
import ./apprentice
import ./contests
import ./departures
import ./main { play_unthrottled }
import ./people { id_of, invited }
import ./workshops
import ./membership
import ./bars
import ./scripted_bars { Ending, load_usual_orders }

// This fails if a user can see or change what's another's, or use what's only for staff. It finds
// each export by itself. What the app is meant to share is listed here.
test "each route keeps users apart" with scenarios {
  set_time_limit(5m)
  access_test.run(play_unthrottled, set_up_users, [
    :shared("/_calls/account/join"),
    :shared("/_calls/reset/*"),
    :shared_input("/_calls/membership/*", "code"),  // An invitation works for whoever has it.
  ])
}

// The test above lets a `:shared` route send anything. This one plays a scene twice, changing only
// a secret, and fails if any route then sends an outsider something different.
test "only staff can tell what a member's email address is" with scenarios {
  set_time_limit(5m)
  two_worlds.run(play_unthrottled, worlds => {
    (admin, (bo, _)) = (signed_in("admin"), invited("bo"))
    _ = worlds.secretly_either(
      owner: admin,
      outsiders: [bo, anonymous()],
      () => admin.post_call(Server.people.invite("Ann", "ann@example.com", :member)),
      () => admin.post_call(Server.people.invite("Ann", "amy@example.com", :member)),
    )
  })
}

// List what a lower role may use after `except`, so that a route that's added later is refused too.
const only_for_admins = """
  /_calls/people/* except /_calls/people/list /_calls/people/invite /_calls/people/withdraw
  /_calls/people/set_disabled
  """

// This is called for each of two users, on one server. If the test can't make an export work, it
// prints a line to add here, and a release waits for that.
fn set_up_users(name: Str) -> Customer {
  (user, signed_out, admin) = (joined(name), joined("old-{name}"), signed_in("admin"))
  expect signed_out.post("/_calls/sign_out", "").status() == 204
  ((clerk, _), (leaver, leaver_id)) =
    (invited("clerk-{name}", :staff), invited("left-{name}", :staff))
  friend = joined("friend-{name}")
  set_up_workshop(user, friend, name)
  for guest in ["gone-{name}", "guest-{name}"] {
    admin.send(Server.people.invite(guest, "{guest}@example.com", :member))
  }

  admin.send(Server.people.withdraw(id_of(admin, "gone-{name}")))
  Customer {
    people: [user, friend],
    staff: [copy admin, copy clerk],  // They may see every user's data.
    staff_only: ["/_calls/people/*"],
    refused: [(signed_out, "/_calls/account/my_name"), (clerk, only_for_admins)],
    leavers: [(leaver, admin.new_call(Server.people.set_disabled(leaver_id, true)))],
  }
}

// Gives the user a workshop with a friend in it, and a contest that the friend has won. Its second
// contest has a finished bar and another in play.
fn set_up_workshop(host: TestClient, friend: TestClient, name: Str) {
  id = host.send(Server.workshops.open("{name}'s shed"))
  code = host.send(Server.workshops.details(id)).code
  _ = friend.send(Server.membership.join(code))
  for i, ending in [Ending.second_scores, :no_score, :no_score, :no_score] {
    number = i + 1
    load_usual_orders()
    if number is 1 | 4 {
      host.send(Server.contests.start(id, number, 3))
    } else {
      host.send(Server.bars.start(id, number))
    }

    for turn, move in ending.moves() {
      player = if (i + turn) % 2 == 0 { host } else { friend }
      player.send(Server.bars.play(id, number, turn, move))
    }
  }

  friend.send(Server.contests.vote(id, 4, true))
  host.send(Server.bars.start(id, 5))
  for turn, move in [Move.torch(0), :skip, :torch(0)] {
    wait(90s)
    host.send(Server.bars.play(id, 5, turn, move))
  }

  for _ in 0..2 { host.send(Server.membership.add_apprentice(id)) }
  host.send(Server.departures.remove(id, apprentice.ids[0]))
  toolmakers = host.send(Server.workshops.details(id)).toolmakers
  host.send(Server.departures.hand_over(id, toolmakers[1].id))
  friend.send(Server.departures.hand_over(id, toolmakers[0].id))
  host.send(Server.membership.change_code(id))
  wait(168h)  // The friend has the torch, so the host can then scrap, or the friend take over.
}

test "no request breaks a rule or panics" (seed: request_search.Seed) with scenarios {
  set_time_limit(10m)
  request_search.run(play_unthrottled, seed, set_up_users)
}
