import calls { Seen }
import server/access_test { Customer }
import server/scenarios { TestClient, anonymous, day }
import server/two_worlds
import ../share/fates { EggCount, Fate }
import ../share/money { Bill, Prices }
import ./account { joined, signed_in }
import ./bills
import ./bookings
import ./checks
import ./clutches { Version }
import ./main { play }
import ./people { id_of, invited }
import ./requests { Slot }
import ./setting { Placing }
import ./yard { add_incubator, Yard }

// This fails if a neighbor can see or change what's another's, or use what's only for keepers. It
// finds each export by itself.
test "each route keeps neighbors apart" with scenarios {
  set_time_limit(5m)
  access_test.run(play, set_up_users, [
    :shared("/_calls/account/join"), :shared("/_calls/reset/*"), :shared("/_calls/terms/current"),
  ])
}

// The test above only tries this route as one of its neighbors, since a booking is canceled once.
test "neither of two neighbors can cancel a booking, whether it's their own or the other's"
    with scenarios {
  play(() => {
    (yard, bo, at) = (Yard(), joined("bo"), Clock.now() + day)
    for id in [yard.booked(2, yard.porch, at), yard.booked(3, yard.shed, at, by: bo)] {
      before = yard.request(id)
      canceling = Server.bookings.cancel(id, Seen.of(yard.slot(id)))
      for neighbor in [copy yard.ann, copy bo] {
        expect neighbor.send(canceling) fails e and e.kind is :forbidden
      }

      expect anonymous().send(canceling) fails e and e.kind is :signed_out
      expect yard.request(id) == before

      // It's a call that works, so they were only refused for who they are.
      yard.keeper.send(canceling)
      expect before.booking is not none and yard.slot(id) is none
    }
  })
}

// This plays a scene twice, changing only a secret, and fails if any route then sends an outsider
// something different.
test "only a keeper can tell what a neighbor's email address is" with scenarios {
  set_time_limit(5m)
  two_worlds.run(play, worlds => {
    (keeper, (bo, _)) = (signed_in("keeper"), invited("bo"))
    _ = worlds.secretly_either(
      owner: keeper,
      outsiders: [copy bo, anonymous()],
      () => keeper.post_call(Server.people.invite("Ann", "ann@example.com", :neighbor)),
      () => keeper.post_call(Server.people.invite("Ann", "amy@example.com", :neighbor)),
    )

    try_each_change(bo, Version { id: "none", revision: 1 }, sample_bill)
  })
}

test "only a keeper can tell that a neighbor's name is shared, or who with" with scenarios {
  set_time_limit(5m)
  two_worlds.run(play, worlds => {
    (yard, (bo, bo_id)) = (Yard(), invited("bo"))
    id = yard.finished_clutch(owner_id: bo_id)
    _ = worlds.secretly_either(
      owner: yard.keeper,
      outsiders: [copy bo, anonymous()],
      () => yard.keeper.post_call(Server.people.invite("BO", "bob@example.com", :neighbor)),
      () => yard.keeper.post_call(Server.people.invite("Cy", "cy@example.com", :neighbor)),
    )

    try_each_change(bo, Version { id, revision: 1 }, sample_bill)
    yard.accept(id, by: bo)
  })
}

test "nothing tells another neighbor what became of Ann's eggs" with scenarios {
  set_time_limit(5m)
  two_worlds.run(play, worlds => {
    (yard, bo) = (Yard(), joined("bo"))
    id = yard.set(2)
    hatching = Server.checks.record(yard.seen(id), :hatch, [:hatched, :lost], "", none)
    right_bill = Bill { ..yard.clutch(id).summary.bill, chicks: 1 }
    _ = worlds.secretly(
      owner: yard.keeper,
      outsiders: [copy bo, anonymous()],
      () => yard.keeper.post_call(hatching),
    )

    try_each_change(bo, Version { id, revision: 1 }, right_bill)
    try_each_change(bo, Version { id, revision: 2 }, right_bill)
  })
}

test "nothing tells another neighbor that Ann has a request, a clutch or a bill" with scenarios {
  set_time_limit(5m)
  two_worlds.run(play, worlds => {
    (yard, bo) = (Yard(), joined("bo"))

    // Bo has eggs in the same incubator, and they go through the same failure.
    _ = yard.finished_clutch("Silkies", owner_id: id_of(yard.keeper, "bo"))
    bos = yard.ask(3, by: bo)
    _ = yard.break_down(yard.shed, Clock.now() - day * 10)
    _ = worlds.secretly(owner: yard.ann, outsiders: [copy bo, anonymous()], () => {
      (id, _) = (yard.finished_clutch(), yard.ask(2))
      yard.ann.post_call(Server.bills.accept(id, Seen.of(yard.clutch(id).summary.bill)))
    })

    try_changing(yard, bo, bos, 4)
  })
}

test "nothing tells another neighbor of Ann's booking, even one that puts his own at risk"
    with scenarios {
  set_time_limit(5m)
  two_worlds.run(play, worlds => {
    (yard, at) = (Yard(), Clock.now() + day)
    (bo, bo_id) = invited("bo")
    (anns, bos) = (yard.ask(3), yard.booked(3, yard.porch, at, by: bo))
    (eggs, slot) = (yard.seen_eggs(anns), Slot { incubator_id: yard.porch, at })
    _ = worlds.secretly(owner: yard.keeper, outsiders: [copy bo, anonymous()], () => {
      reply = yard.keeper.post_call(Server.bookings.book(anns, Seen.of(none), eggs, slot))
      yard.resize(yard.porch, 4)
      reply
    })

    try_each_change(bo, Version { id: "none", revision: 1 }, sample_bill)
    placing = Placing { egg_count: 1, incubator_id: yard.porch }
    for outsider in [copy bo, anonymous()] {
      for attempt in [
        Server.bookings.book_for(bo_id, "More", :duck, 1, slot),
        Server.setting.set_eggs(bo_id, "More", :duck, placing),
      ] {
        expect outsider.send(attempt) fails _
      }
    }

    // Four of Bo's would fit the porch, if it weren't for Ann's booking.
    expect try_changing(yard, bo, bos, 4) fails _
    expect try_changing(yard, bo, anns, 2) fails _
    try_changing(yard, bo, bos, 2)
    bo.send(Server.requests.withdraw(bos))
  })
}

const sample_bill = Bill {
  prices: Prices { per_egg: 0.50, per_chick: 2 },
  eggs: 2,
  chicks: 1,
  waived: 0,
}

// two_worlds can't make up these routes' arguments, which have to agree with one another.
fn try_each_change(neighbor: TestClient, version: Version, bill: Bill) {
  (id, seen) = (version.id, Seen.of(version))
  for outsider in [copy neighbor, anonymous()] {
    for attempt in [
      Server.checks.record(seen, :hatch, [:hatched, :lost], "", none),
      Server.checks.correct(seen, 0, [:lost, :lost], ""),
      Server.checks.undo_last(seen),
      Server.setting.move_eggs(seen, "none", none),
      Server.setting.undo_move(seen),
      Server.setting.put_back(seen),
      Server.bills.accept(id, Seen.of(bill)),
      Server.bills.set_paid(id, true),
    ] {
      expect outsider.send(attempt) fails _
    }
  }
}

// A visitor tries first, and then the neighbor.
fn try_changing(yard: Yard, neighbor: TestClient, request_id: Str, egg_count: EggCount) {
  expect yard.recount(request_id, egg_count, by: anonymous()) fails _
  yard.recount(request_id, egg_count, by: neighbor)
}

// This is called for each of two neighbors, on one server.
fn set_up_users(name: Str) -> Customer {
  (user, signed_out, keeper) = (joined(name), joined("old-{name}"), signed_in("keeper"))
  expect signed_out.post("/_calls/sign_out", "").status() == 204
  (leaver, leaver_id) = invited("left-{name}", :keeper)
  add_records(keeper, user, name)
  Customer {
    people: [user],
    staff: [copy keeper],
    staff_only: [
      "/_calls/people/*", "/_calls/bills/set_paid", "/_calls/checks/*", "/_calls/failures/*",
      "/_calls/incubators/*", "/_calls/requests/decline", "/_calls/setting/*",
      "/_calls/terms/update", "/_calls/bookings/*", "/_calls/outlook/*",
    ],
    refused: [(signed_out, "/_calls/account/my_name")],
    leavers: [(leaver, keeper.new_call(Server.people.set_disabled(leaver_id, true)))],
  }
}

// The test knows a leak by the neighbor's name, so each record has that in it. Each neighbor has a
// yard of their own, and plays Ann in it.
fn add_records(keeper: TestClient, neighbor: TestClient, name: Str) {
  (shed, porch) = (add_incubator(keeper, "{name} shed"), add_incubator(keeper, "{name} porch"))
  yard = Yard { keeper, ann: neighbor, ann_id: id_of(keeper, name), shed, porch }
  for fate in [Fate.lost, Fate.hatched] { yard.record(yard.set(1, name), :hatch, [fate]) }
  yard.accept(yard.finished_clutch(name))
  _ = (yard.finished_clutch(name), yard.ask(2, name), yard.set(1, name))
  yard.record(yard.set(1, name), :hatch, [:developing])
  slot = Slot { incubator_id: porch, at: Clock.now() + day }
  _ = keeper.send(Server.bookings.book_for(yard.ann_id, name, :duck, 2, slot))
  arrived = yard.booked(2, shed, slot.at, name)
  yard.cancel(arrived)
  _ = yard.set_requested(arrived, 2, shed)

  candled = yard.set(2, name)
  yard.record(candled, :candling, [:infertile, :developing])
  keeper.send(Server.checks.correct(yard.seen(candled), 0, [:lost, :developing], name))
  yard.move(yard.set(1, name), porch)
}
