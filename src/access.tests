import calls { Seen }
import server/access_test { Customer }
import server/scenarios { TestClient, anonymous }
import server/two_worlds
import ../share/fates { Fate }
import ../share/money { Bill }
import ./account { joined, signed_in }
import ./bills
import ./checks
import ./incubators { add_incubator }
import ./main { play }
import ./people { id_of, invited }
import ./yard { Yard }

// This fails if a neighbor can see or change what's another's, or use what's only for keepers. It
// finds each export by itself.
test "each route keeps neighbors apart" with scenarios {
  set_time_limit(5m)
  access_test.run(play, set_up_users, [
    :shared("/_calls/account/join"), :shared("/_calls/reset/*"), :shared("/_calls/terms/current"),
  ])
}

// This plays a scene twice, changing only a secret, and fails if any route then sends an outsider
// something different.
test "only a keeper can tell what a neighbor's email address is" with scenarios {
  set_time_limit(5m)
  two_worlds.run(play, worlds => {
    (keeper, (bo, _)) = (signed_in("keeper"), invited("bo"))
    _ = worlds.secretly_either(
      owner: keeper,
      outsiders: [bo, anonymous()],
      () => keeper.post_call(Server.people.invite("Ann", "ann@example.com", :neighbor)),
      () => keeper.post_call(Server.people.invite("Ann", "amy@example.com", :neighbor)),
    )
  })
}

test "nothing tells another neighbor what became of Ann's eggs" with scenarios {
  set_time_limit(5m)
  two_worlds.run(play, worlds => {
    (yard, bo) = (Yard(), joined("bo"))
    id = yard.set(2)
    hatching = Server.checks.record(yard.seen(id), :hatch, [:hatched, :lost], "", none)
    right_bill = Bill { ..yard.clutch(id).summary.bill, chicks: 1 }
    _ = worlds.secretly(
      owner: yard.keeper,
      outsiders: [copy bo, anonymous()],
      () => yard.keeper.post_call(hatching),
    )

    for outsider in [bo, anonymous()] {
      for attempt in [
        copy hatching,
        Server.bills.accept(id, Seen.of(right_bill)),
        Server.bills.set_paid(id, true),
      ] {
        expect outsider.send(attempt) fails _
      }
    }
  })
}

test "nothing tells another neighbor that Ann has a request, a clutch or a bill" with scenarios {
  set_time_limit(5m)
  two_worlds.run(play, worlds => {
    (yard, bo) = (Yard(), joined("bo"))
    _ = worlds.secretly(owner: yard.ann, outsiders: [bo, anonymous()], () => {
      (id, _) = (yard.finished_clutch(), yard.ask(2))
      yard.ann.post_call(Server.bills.accept(id, Seen.of(yard.clutch(id).summary.bill)))
    })
  })
}

// This is called for each of two neighbors, on one server.
fn set_up_users(name: Str) -> Customer {
  (user, signed_out, keeper) = (joined(name), joined("old-{name}"), signed_in("keeper"))
  expect signed_out.post("/_calls/sign_out", "").status() == 204
  (leaver, leaver_id) = invited("left-{name}", :keeper)
  add_records(keeper, user, name)
  Customer {
    people: [user],
    staff: [copy keeper],
    staff_only: [
      "/_calls/people/*", "/_calls/bills/set_paid", "/_calls/checks/*", "/_calls/failures/*",
      "/_calls/incubators/*", "/_calls/requests/decline", "/_calls/setting/*",
      "/_calls/terms/update",
    ],
    refused: [(signed_out, "/_calls/account/my_name")],
    leavers: [(leaver, keeper.new_call(Server.people.set_disabled(leaver_id, true)))],
  }
}

// The test knows a leak by the neighbor's name, so each record has that in it.
fn add_records(keeper: TestClient, neighbor: TestClient, name: Str) {
  (shed, porch) = (add_incubator(keeper, "{name} shed"), add_incubator(keeper, "{name} porch"))
  yard = Yard { keeper, ann: neighbor, ann_id: id_of(keeper, name), shed, porch }
  yard.record(yard.set(2, name), :candling, [:infertile, :developing])
  for fate in [Fate.lost, Fate.hatched] { yard.record(yard.set(1, name), :hatch, [fate]) }
  yard.accept(yard.finished_clutch(name))
  _ = (yard.finished_clutch(name), yard.ask(2, name), yard.set(1, name))
}
