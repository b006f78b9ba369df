import calls { Edit, Seen }
import server/access_test { Customer }
import server/scenarios { TestClient, anonymous }
import server/two_worlds
import ../share/family { Version }
import ./families
import ./main { play }
import ./offers { Proposal }
import ./openings { Opening }
import ./people
import ./places
import ./reservations { Effect }
import ./samples { details_of, march }
import ./sessions { id_of, invited, signed_in }
import ./steps { enter }

// This fails if a user can see or change what's another's, or use what's only for staff. It finds
// each export by itself. The whole office works on the same families, so those routes are shared.
test "each route keeps users apart" with scenarios {
  set_time_limit(5m)
  access_test.run(play, set_up_users, [
    :shared("/_calls/account/join"),
    :shared("/_calls/reset/*"),
    :shared("/_calls/places/list"),
    :shared("/_calls/history/*"),
    :shared("/_calls/leaving/withdraw"),
    :shared("/_calls/corrections/save"),
    :shared("/_calls/openings/list"),
    :shared("/_calls/answers/awaited"),
    :shared("/_calls/reservations/effect"),
    :shared("/_calls/reservations/running"),
    :shared("/_calls/waiting_list/*"),
    :shared("/_calls/families/*"),
  ])
}

// The test above lets a `:shared` route send anything. This one plays a scene twice, changing only
// a secret, and fails if any route then sends an outsider something different.
test "only staff can tell what a member's email address is" with scenarios {
  set_time_limit(5m)
  two_worlds.run(play, worlds => {
    (admin, bo) = (signed_in("admin"), invited("bo"))
    _ = worlds.secretly_either(
      owner: admin,
      outsiders: [bo, anonymous()],
      () => admin.post_call(Server.people.invite("Ann", "ann@example.com", :officer)),
      () => admin.post_call(Server.people.invite("Ann", "amy@example.com", :officer)),
    )
    try_decisions([bo, anonymous()])
  })
}

test "a visitor can't tell that a family has applied" with scenarios {
  set_time_limit(5m)
  two_worlds.run(play, worlds => {
    omar = invited("omar")
    adding = Server.families.add(details_of("Farouk", [("Rima", :g1)]))
    _ = worlds.secretly(owner: omar, outsiders: [anonymous()], () => omar.post_call(adding))
    try_decisions([anonymous()])
  })
}

// Makes the calls whose arguments two_worlds can't make up.
fn try_decisions(outsiders: [TestClient]) {
  opening = Opening { grade: :g1, admitted: [], displaced: [], gain: 0 }
  proposal = Proposal { number: 1, revision: 1, children: [0] }
  effect = Effect {
    family: Version { number: 1, revision: 1 },
    reserved: [],
    losing: [],
    gaining: [],
  }

  for outsider in outsiders {
    expect outsider.send(Server.places.set(Edit.of([], []))) fails _
    expect outsider.send(Server.places.add_one(Seen.of(opening))) fails _
    expect outsider.send(Server.offers.make(Seen.of([proposal]), march(8))) fails _
    expect outsider.send(Server.reservations.start(Seen.of(effect), march(8))) fails _
  }
}

// What a lower role may use comes after `except`, so that a route that's added later is refused.
const only_for_admins = """
  /_calls/people/* except /_calls/people/list /_calls/people/invite /_calls/people/withdraw
  /_calls/people/set_disabled
  """

const only_when_signed_in = """
  /_calls/* except /_calls/account/join /_calls/account/sign_in /_calls/reset/* /_calls/sign_out
  """

// This is called for each of two users, on one server. If the test can't make an export work, it
// prints a line to add here, and a release waits for that.
fn set_up_users(name: Str) -> Customer {
  (user, signed_out, admin) = (invited(name), invited("old-{name}"), signed_in("admin"))
  expect signed_out.post("/_calls/sign_out", "").status() == 204
  (clerk, leaver) = (invited("clerk-{name}", :registrar), invited("left-{name}", :registrar))
  enter(user, name, [(name, :g1)])
  Customer {
    people: [user],
    staff: [copy admin, copy clerk],  // They may see every user's data.
    staff_only: [
      "/_calls/people/*",
      "/_calls/offers/*",
      "/_calls/moves/*",
      "/_calls/leaving/put_back",
      "/_calls/leaving/withdraw_child",
      "/_calls/answers/* except /_calls/answers/awaited",
      "/_calls/places/* except /_calls/places/list",
      "/_calls/reservations/* except /_calls/reservations/effect /_calls/reservations/running",
    ],
    refused: [(signed_out, only_when_signed_in), (clerk, only_for_admins)],
    leavers: [
      (leaver, admin.new_call(Server.people.set_disabled(id_of(admin, "left-{name}"), true))),
    ],
  }
}
