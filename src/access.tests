import server/access_test { Customer }
import server/scenarios { TestClient, anonymous }
import server/two_worlds
import ./account { joined, signed_in }
import ./incubators { add_incubator }
import ./main { play }
import ./people { id_of, invited }
import ./yard { Yard }

// This fails if a neighbor can see or change what's another's, or use what's only for keepers. It
// finds each export by itself.
test "each route keeps neighbors apart" with scenarios {
  set_time_limit(5m)
  access_test.run(play, set_up_users, [
    :shared("/_calls/account/join"), :shared("/_calls/reset/*"), :shared("/_calls/terms/current"),
  ])
}

// This plays a scene twice, changing only a secret, and fails if any route then sends an outsider
// something different.
test "only a keeper can tell what a neighbor's email address is" with scenarios {
  set_time_limit(5m)
  two_worlds.run(play, worlds => {
    (keeper, (bo, _)) = (signed_in("keeper"), invited("bo"))
    _ = worlds.secretly_either(
      owner: keeper,
      outsiders: [bo, anonymous()],
      () => keeper.post_call(Server.people.invite("Ann", "ann@example.com", :neighbor)),
      () => keeper.post_call(Server.people.invite("Ann", "amy@example.com", :neighbor)),
    )
  })
}

// This is called for each of two neighbors, on one server.
fn set_up_users(name: Str) -> Customer {
  (user, signed_out, keeper) = (joined(name), joined("old-{name}"), signed_in("keeper"))
  expect signed_out.post("/_calls/sign_out", "").status() == 204
  (leaver, leaver_id) = invited("left-{name}", :keeper)
  add_records(keeper, user, name)
  Customer {
    people: [user],
    staff: [copy keeper],
    staff_only: [
      "/_calls/people/*", "/_calls/bills/set_paid", "/_calls/checks/*", "/_calls/failures/*",
      "/_calls/incubators/*", "/_calls/requests/decline", "/_calls/setting/*",
      "/_calls/terms/update",
    ],
    refused: [(signed_out, "/_calls/account/my_name")],
    leavers: [(leaver, keeper.new_call(Server.people.set_disabled(leaver_id, true)))],
  }
}

// The test knows a leak by the neighbor's name, so each record has that in it.
fn add_records(keeper: TestClient, neighbor: TestClient, name: Str) {
  (shed, porch) = (add_incubator(keeper, "{name} shed"), add_incubator(keeper, "{name} porch"))
  yard = Yard { keeper, ann: neighbor, ann_id: id_of(keeper, name), shed, porch }
  yard.record(yard.set(2, name), :candling, [:infertile, :developing])
  yard.accept(yard.finished_clutch(name))
  _ = (yard.finished_clutch(name), yard.ask(2, name), yard.set(1, name))
}
