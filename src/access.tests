import calls { Edit, Seen }
import server/access_test { Customer }
import server/scenarios { TestClient, anonymous }
import server/two_worlds
import ../share/seats { Seat }
import ./account { joined, signed_in }
import ./cast {
  adjudicate, announce, hand_over, object, open_competition, poem_by, put_back, seated, uphold,
  usual_terms, withdraw_for_good,
}
import ./desk
import ./entries
import ./main { play }
import ./objections { Disqualified }
import ./office
import ./people { invited }

// This fails if a user can see or change what's another's, or use what's only for staff. It finds
// each export by itself. What the app is meant to share is listed here.
test "each route keeps users apart" with scenarios {
  set_time_limit(5m)
  access_test.run(play, set_up_users, [
    :shared("/_calls/account/join"),
    :shared("/_calls/reset/*"),
    :shared("/_calls/competitions/*"),
    :shared("/_calls/results/outcome"),
    :shared_input("/_calls/results/my_comments", "id"),
    :shared_input("/_calls/entries/*", "id"),  // A competition's id is public.
  ])
}

// The test above lets a `:shared` route send anything. This one plays a scene twice, changing only
// a secret, and fails if any route then sends an outsider something different, as secrecy.tests
// does.
test "only a secretary can tell what a member's email address is" with scenarios {
  set_time_limit(5m)
  two_worlds.run(play, worlds => {
    (admin, (bo, _)) = (signed_in("admin"), invited("bo"))
    _ = worlds.secretly_either(
      owner: admin,
      outsiders: [copy bo, anonymous()],
      () => admin.post_call(Server.people.invite("Ann", "ann@example.com", :member)),
      () => admin.post_call(Server.people.invite("Ann", "amy@example.com", :member)),
    )

    // two_worlds finds no arguments of its own for this call.
    made_up = Disqualified { poem_id: "unknown", pen_name: "Alaw", times_put_back: 0 }
    for outsider in [bo, anonymous()] {
      _ = outsider.post_call(Server.objections.put_back("unknown", Seen.of(made_up)))
    }
  })
}

// List what a lower role may use after `except`, so that a route that's added later is refused too.
const only_for_admins = """
  /_calls/people/* except /_calls/people/list /_calls/people/invite /_calls/people/withdraw
  /_calls/people/set_disabled /_calls/people/my_refusal
  """

// This is called for each of two users, on one server. If the test can't make an export work, it
// prints a line to add here, and a release waits for that.
fn set_up_users(name: Str) -> Customer {
  (user, signed_out, admin) = (joined(name), joined("old-{name}"), signed_in("admin"))
  expect signed_out.post("/_calls/sign_out", "").status() == 204
  ((clerk, _), (leaver, leaver_id)) =
    (invited("clerk-{name}", :secretary), invited("left-{name}", :secretary))
  judges = judge_twice(admin, user, name)
  enter_twice(user, open_competition(admin), name)
  admin.send(Server.office.delete(open_competition(admin), Seen.of(usual_terms())))
  _ = open_competition(admin)  // one that can always be deleted
  Customer {
    people: [user] + judges,
    staff: [copy admin, copy clerk],
    staff_only: [
      "/_calls/people/*",
      "/_calls/office/*",
      "/_calls/objections/waiting",
      "/_calls/objections/dismiss",
      "/_calls/objections/uphold",
      "/_calls/objections/disqualified",
      "/_calls/objections/put_back",
      "/_calls/panel/places",
      "/_calls/panel/ask",
      "/_calls/panel/release",
      "/_calls/results/preview",
      "/_calls/results/announce",
    ],
    refused: [(signed_out, "/_calls/account/is_admin"), (clerk, only_for_admins)],
    leavers: [(leaver, admin.new_call(Server.people.set_disabled(leaver_id, true)))],
  }
}

// Shows the test a request that works for each of a poet's routes, and leaves a poem in.
fn enter_twice(poet: TestClient, id: Str, name: Str) {
  (first, revised) = (poem_by("Eos-{name}"), poem_by("Alaw-{name}"))
  poet.send(Server.entries.enter(id, first))
  _ = poet.send(Server.entries.revise(id, Edit.of(first, revised)))
  poet.send(Server.entries.withdraw(id, Seen.of(revised)))
  poet.send(Server.entries.enter(id, first))
}

// Leaves one competition being judged and another announced, and returns those who took part.
fn judge_twice(admin: TestClient, poet: TestClient, name: Str) -> List<TestClient> {
  (current, finished) = (open_competition(admin), open_competition(admin))
  at_work = seated(admin, current, :senior, "judge-{name}")

  // The test can't try the hand-over as someone whom a later ruling names, so that's another judge.
  objector = seated(admin, current, :second, "objector-{name}")
  panel = Seat.all.map(seat => seated(admin, finished, seat, "{seat.name}-{name}"))
  poet.send(Server.entries.enter(current, poem_by("Bardd-{name}")))
  poet.send(Server.entries.enter(finished, poem_by("Hen-{name}")))
  late = joined("late-{name}")
  late.send(Server.entries.enter(current, poem_by("Hwyr-{name}")))
  for id in [copy current, copy finished] { hand_over(admin, id) }

  object(objector, current, "Hwyr-{name}")
  uphold(admin, current, admin.send(Server.objections.waiting(current))[0])
  put_back(admin, current, admin.send(Server.objections.disqualified(current))[0])
  withdraw_for_good(late, current)
  object(at_work, current, "Bardd-{name}")
  adjudicate(at_work, current, "Bardd-{name} |")
  at_work.send(Server.desk.take_back_signature(current))
  for judge in panel { adjudicate(judge, finished, "| Hen-{name}") }
  announce(admin, finished)
  [at_work, late] + panel + [objector]
}
