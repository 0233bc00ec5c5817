// Changing a request without asking again.
import calls { Seen }
import tasks
import server/scenarios { anonymous, day, kill, start, wait }
import ./account { joined }
import ./main { play }
import ./people { invited }
import ./requests { Offer, RequestVersion, ShownRequest, Slot }
import ./setting { Placing }
import ./yard { ask_the_keeper, marans, next_minute, over_by, set_prices, wait_until, Yard }
import ./clutches
import ./bookings

with scenarios

test "a changed request keeps its owner, its prices, its day and its place, whoever changes it" {
  play(() => {
    yard = Yard()
    (id, bos) = (yard.ask_for_marans(), yard.ask(3, by: invited("bo").0))
    before = yard.ann.send(Server.requests.get(id))
    set_prices(yard.keeper, 1, 3)
    minute = next_minute()
    offer = Offer { label: "Pekins", bird: :duck, egg_count: 10, note: "The ducks began." }
    yard.change(id, _ => offer, by: each(copy yard.ann, copy yard.keeper))
    kill()
    start([])

    after = yard.ann.send(Server.requests.get(id))
    version = RequestVersion { id, revision: 2 }
    expect after == ShownRequest { ..before, version, offer, changed_at: after.changed_at }
    expect before.changed_at is none and after.changed_at?.round_down(1m) == minute
    expect after.prices.per_egg == 0.50 and after.prices.per_chick == 2.00
    expect yard.keeper.send(Server.requests.list()).map(request => request.id) == [id, bos]
  })
}

test "a save with nothing different isn't a change, and nor is booking or declining" {
  play(() => {
    yard = Yard()
    id = yard.ask_for_marans()
    if each(true, false) { yard.recount(id, 8) }
    before = yard.request(id)
    wait(day)
    yard.change(id, was => was)
    expect yard.request(id) == before
    yard.book(id, yard.shed, Clock.now() + day)
    yard.keeper.send(Server.requests.decline(id, ""))
    expect yard.request(id).changed_at == before.changed_at
  })
}

test "a neighbor can change any of her five requests, and still can't ask for a sixth" {
  play(() => {
    yard = Yard()
    ids = List.filled_by(5, _ => yard.ask_for_marans())
    for i, id in ids { yard.recount(id, i + 1) }
    expect yard.ann.send(Server.requests.list()).map(it => it.offer.egg_count) == [1, 2, 3, 4, 5]
    expect yard.ask(1) fails e and e.message.contains("5 requests at once")
  })
}

test "someone else's request gets the same answer as one that doesn't exist" {
  play(() => {
    (yard, bo) = (Yard(), joined("bo"))
    id = yard.ask_for_marans()
    (before, seen) = (yard.request(id), Seen.of(yard.request(id).version))
    offer = Offer { ..before.offer, egg_count: each(9, 12) }
    for (other, revision) in [(copy id, 1), (copy id, 2), ("none", 1)] {
      tried = Seen.of(RequestVersion { id: other, revision })
      expect bo.send(Server.requests.change(tried, offer)) fails e
        and e.kind is :not_found
        and e.message == "That request has been withdrawn, or its eggs have been set."
    }

    expect anonymous().send(Server.requests.change(seen, offer)) fails e and e.kind is :signed_out
    expect yard.request(id) == before
  })
}

test "nobody can change a request that's been set, put back or declined" {
  play(() => {
    yard = Yard()
    (id, declined) = (yard.ask_for_marans(), yard.ask_for_marans())
    seen = Seen.of(yard.request(id).version)
    clutch = yard.set_requested(id, 12, yard.shed)
    yard.keeper.send(Server.requests.decline(declined, "No room."))
    changer = each(copy yard.ann, copy yard.keeper)
    late = Server.requests.change(seen, Offer { ..marans, egg_count: 9 })
    expect changer.send(late) fails e and e.kind is :not_found
    expect yard.clutch(clutch).eggs.size == 12

    yard.put_back(clutch)
    before = yard.ann.send(Server.requests.list())
    expect yard.recount(declined, 9, by: changer) fails e
      and e.message == "That request has been declined."
    expect yard.recount(before[1].id, 9, by: changer) fails e
      and e.message == "Those eggs were put back, so their request can't be changed."
    expect yard.ann.send(Server.requests.list()) == before
  })
}

test "a screen that's behind is stopped, even if the other change was changed back" {
  play(() => {
    yard = Yard()
    id = yard.ask_for_marans()
    seen = Seen.of(yard.request(id).version)
    late = Server.requests.change(seen, Offer { ..marans, egg_count: 9 })
    for count in [10, 12] {
      yard.recount(id, count, by: yard.keeper)
      expect yard.ann.send(late) fails e and e.code == "changed_elsewhere"
      expect yard.request(id).offer.egg_count == count
    }
  })
}

test "when a neighbor and the keeper change a request at once, just one is saved" {
  play(() => {
    yard = Yard()
    id = yard.ask_for_marans()
    (seen, people) = (Seen.of(yard.request(id).version), [copy yard.ann, copy yard.keeper])
    replies = simulate(only: [], () => tasks.map_index(2, i => {
      offer = Offer { ..marans, egg_count: 9 + i }
      people[i].post_call(Server.requests.change(seen, offer))
    }))

    expect replies.count(reply => reply.status() == 200) == 1
    expect yard.request(id).offer.egg_count == if replies[0].status() == 200 { 9 } else { 10 }
  })
}

test "a request that's changed just as it's set is changed first, or not at all" {
  play(() => {
    yard = Yard()
    id = yard.ask_for_marans()
    (seen, placing) =
      (Seen.of(yard.request(id).version), Placing { egg_count: 12, incubator_id: yard.shed })
    (eggs, renamed) = (yard.seen_eggs(id), Offer { ..marans, label: "Silkies" })
    replies = simulate(only: [], () => tasks.map_index(2, i => if i == 0 {
      yard.ann.post_call(Server.requests.change(seen, renamed))
    } else {
      yard.keeper.post_call(Server.setting.set_requested(id, eggs, placing))
    }))

    [clutch] = yard.ann.send(Server.clutches.list()) else never
    expect clutch.label == if replies[0].status() == 200 { "Silkies" } else { "Marans" }
    expect yard.ann.send(Server.requests.list()).is_empty()
  })
}

// ## Booked requests

test "a booked request stays booked, and fewer eggs or a quicker bird give places back" {
  play(() => {
    (yard, today) = (Yard(), next_minute())
    (id, bos) = (yard.booked(6, yard.porch, today + day), yard.ask(2, by: invited("bo").0))
    slot = yard.slot(id)
    expect yard.book(bos, yard.porch, today + day * 22) fails e and e.code == "over"
    is_fewer = each(true, false)
    yard.change(id, was => if is_fewer {
      Offer { ..was, egg_count: 4 }
    } else {
      Offer { ..was, bird: :quail }
    })

    expect yard.slot(id) == slot
    yard.book(bos, yard.porch, today + day * 22)
  })
}

test "an owner can't enlarge her booking, whether or not there's room, until it's missed" {
  play(() => {
    (yard, today) = (Yard(), next_minute())
    id = yard.booked(12, yard.shed, today + day)
    if each(true, false) {
      _ = yard.booked(12, yard.shed, today + day * 2, by: invited("bo").0)
    }

    before = yard.request(id)
    larger = each(
      Offer { ..before.offer, egg_count: 13 },
      Offer { ..before.offer, egg_count: 1, bird: :duck },
    )
    wait_until(today + day * 2 - 1m)
    expect yard.change(id, _ => larger) fails e and e.message == ask_the_keeper
    expect yard.request(id) == before

    wait_until(today + day * 2)
    yard.change(id, _ => larger)
    expect yard.request(id).offer == larger and yard.request(id).booking?.is_missed == true
  })
}

test "the keeper enlarges a booked request, but not into a place that's promised" {
  play(() => {
    (yard, today) = (Yard(), next_minute())
    (id, (bo, bo_id)) = (yard.booked(12, yard.shed, today + day), invited("bo"))
    _ = yard.booked(9, yard.shed, today + day * 3, by: bo)
    _ = yard.booked(11, yard.shed, today + day * 25, by: bo)
    before = yard.request(id)
    expect yard.recount(id, 16, by: yard.keeper) fails e
      and e.message == over_by(1, "Shed", today + day * 3)
    expect yard.change(id, was => Offer { ..was, bird: :duck }, by: yard.keeper) fails e
      and e.message == over_by(8, "Shed", today + day * 25)
    expect yard.request(id) == before

    yard.recount(id, 15, by: yard.keeper)
    expect yard.request(id).booking == before.booking
    expect yard.set(1, owner_id: bo_id) fails e and e.message == over_by(1, "Shed", today + day * 3)
  })
}

test "a booking whose incubator is over can be changed in any way that makes that no worse" {
  play(() => {
    (yard, today) = (Yard(), next_minute())
    id = yard.booked(6, yard.porch, today)
    yard.resize(yard.porch, 3)
    wait_until(today + 5h)
    yard.change(id, was => Offer { ..was, label: "Marans" })
    yard.recount(id, 5)
    expect yard.recount(id, 6, by: yard.keeper) fails e
      and e.message == over_by(3, "Porch", today + 5h)
    expect yard.change(id, was => Offer { ..was, bird: :duck }, by: yard.keeper) fails e
      and e.message == over_by(2, "Porch", today + day * 24)
    yard.change(id, was => Offer { ..was, bird: :duck, egg_count: 3 }, by: yard.keeper)
  })
}

test "of a change and a booking that want the same places at once, just one is saved" {
  play(() => {
    (yard, at) = (Yard(), Clock.now() + day)
    (id, bos) = (yard.booked(12, yard.shed, at, "Marans"), yard.ask(12, by: invited("bo").0))
    (seen, another_keeper) = (Seen.of(yard.request(id).version), invited("di", :keeper).0)
    (eggs, slot) = (yard.seen_eggs(bos), Slot { incubator_id: yard.shed, at })
    replies = simulate(only: [], () => tasks.map_index(2, i => if i == 0 {
      yard.keeper.post_call(Server.requests.change(seen, Offer { ..marans, egg_count: 13 }))
    } else {
      another_keeper.post_call(Server.bookings.book(bos, Seen.of(none), eggs, slot))
    }))

    expect replies.count(reply => reply.status() == 200) == 1
    expect (yard.request(id).offer.egg_count == 13) == (yard.slot(bos) is none)
  })
}

test "if a change of bird races the booking or setting of its request, no ducks are let in unseen" {
  play(() => {
    yard = Yard()
    id = yard.ask_for_marans()
    (seen, eggs) = (Seen.of(yard.request(id).version), yard.seen_eggs(id))
    slot = Slot { incubator_id: yard.shed, at: Clock.now() + day }
    placing = Placing { egg_count: 12, incubator_id: yard.shed }
    is_booking = each(true, false)
    replies = simulate(only: [], () => tasks.map_index(2, i => if i == 0 {
      yard.ann.post_call(Server.requests.change(seen, Offer { ..marans, bird: :duck }))
    } else if is_booking {
      yard.keeper.post_call(Server.bookings.book(id, Seen.of(none), eggs, slot))
    } else {
      yard.keeper.post_call(Server.setting.set_requested(id, eggs, placing))
    }))

    expect replies.count(reply => reply.status() == 200) == 1
    expect yard.ann.send(Server.clutches.list()).all(clutch => clutch.bird is :chicken)
    expect yard.ann.send(Server.requests.list())
      .all(it => it.offer.bird is :chicken or it.booking is none)
  })
}
