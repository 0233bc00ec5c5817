import tasks
import server/scenarios { day, kill, start, wait }
import ../share/fates { Fate }
import ./incubators
import ./main { play }
import ./people { id_of, invited }
import ./setting { Placing }
import ./yard { next_minute, over_by, set_prices, wait_until, Yard }
import ./checks
import ./clutches

with scenarios

test "a booking is refused until the eggs that are there have gone, or enough are infertile" {
  play(() => {
    (yard, today) = (Yard(), next_minute())
    bos = yard.set(20, at: today - day * 10, owner_id: invited("bo").1)
    id = yard.ask(10, bird: :chicken)
    for at in [today + day * 5, today + day * 13 - 1m] {
      expect yard.book(id, yard.shed, at) fails e and e.message == over_by(6, "Shed", at)
    }

    expect yard.slot(id) is none
    yard.book(id, yard.shed, today + day * 13)
    expect yard.book(id, yard.shed, today + day * 5) fails _
    expect yard.slot(id) == Slot { incubator_id: yard.shed, at: today + day * 13 }

    yard.record(bos, :candling, List.filled(6, Fate.infertile) + List.filled(14, Fate.developing))
    yard.book(id, yard.shed, today + day * 5)
    expect yard.slot(id)?.at == today + day * 5
  })
}

test "a booking holds its places for its bird's days plus 3, against any but its own request" {
  play(() => {
    (yard, today) = (Yard(), next_minute())
    (id, bos) =
      (yard.booked(6, yard.porch, today + day), yard.ask(6, bird: :chicken, by: invited("bo").0))
    early = today + day * 25 - 1m
    expect yard.book(bos, yard.porch, early) fails e and e.message == over_by(6, "Porch", early)
    yard.book(bos, yard.porch, today + day * 25)

    yard.book(id, yard.porch, today + 1h)
    expect yard.book(id, yard.porch, today + day + 1m) fails e
      and e.message == over_by(6, "Porch", today + day * 25)
  })
}

test "a booking is for the present minute to 90 days ahead, in an incubator that's in use" {
  play(() => {
    (yard, today) = (Yard(), next_minute())
    id = yard.ask(6)
    wait(30s)
    expect yard.book(id, yard.porch, today - each(1ms, day)) fails e
      and e.message == "That time has passed."
    for late in [1m, day] {
      expect yard.book(id, yard.porch, today + day * 90 + late) fails e
        and e.message == "That's over 90 days ahead."
    }

    for at in [today, today + day * 90] {
      yard.book(id, yard.porch, at + 10s)
      expect yard.slot(id)?.at == at
    }

    yard.put_away(yard.shed)
    expect yard.book(id, yard.shed, today + day) fails e and e.message == "Shed isn't in use."
    expect yard.book(id, "attic", today + day) fails e and e.kind is :not_found
  })
}

test "a declined or put-back request can't be booked, and declining ends a booking" {
  play(() => {
    (yard, at) = (Yard(), Clock.now() + day)
    id = yard.booked(6, yard.porch, at)
    yard.keeper.send(Server.requests.decline(id, ""))
    expect yard.slot(id) is none
    expect yard.book(id, yard.porch, at) fails e and e.message == "That request has been declined."

    yard.put_back(yard.set(3))
    [_, put_back] = yard.ann.send(Server.requests.list()) else never
    expect yard.book(put_back.id, yard.shed, at) fails e and e.message.contains("put back")
  })
}

test "booking and canceling leave a request as it was, at its own prices" {
  play(() => {
    yard = Yard()
    id = yard.ask(6)
    before = yard.request(id)
    set_prices(yard.keeper, 3, 9)
    yard.book(id, yard.porch, Clock.now() + day)
    kill()
    start([])
    expect yard.request(id).booking?.incubator == "Porch"
      and yard.request(id).prices == before.prices
    yard.cancel(id)
    expect yard.request(id) == before
  })
}

test "a booking lapses a day after its time, and its request can be booked again" {
  play(() => {
    (yard, today) = (Yard(), next_minute())
    (id, another) = (yard.booked(6, yard.porch, today + day), yard.ask(1))
    wait_until(today + day * 2 - 1m)
    expect yard.request(id).booking?.is_missed == false
    expect yard.book(another, yard.porch, today + day * 3) fails _

    wait_until(today + day * 2)
    expect yard.ann.send(Server.requests.get(id)).booking?.is_missed == true
    yard.book(another, yard.porch, today + day * 3)
    yard.book(id, yard.shed, today + day * 3)
    expect yard.request(id).booking?.is_missed == false
  })
}

test "booking for someone who hasn't asked gives them a request at today's prices" {
  play(() => {
    (yard, today) = (Yard(), next_minute())
    yard.keeper.send(Server.people.invite("Cy", "cy@example.com", :neighbor))
    cy_id = id_of(yard.keeper, "cy")
    set_prices(yard.keeper, 3, 9)
    yard.put_away(yard.shed)
    slot = Slot { incubator_id: yard.porch, at: today + day * 90 }
    for wrong in [
      Slot { ..slot, at: today + day * 91 },
      Slot { ..slot, at: today - day },
      Slot { ..slot, incubator_id: yard.shed },
    ] {
      expect yard.keeper.send(Server.bookings.book_for(cy_id, "Marans", :chicken, 6, wrong)) fails _
    }

    expect yard.keeper.send(Server.bookings.book_for("nobody", "Marans", :chicken, 6, slot)) fails e
      and e.message.contains("whose eggs")
    expect yard.keeper.send(Server.requests.list()).is_empty()

    request =
      yard.request(yard.keeper.send(Server.bookings.book_for(cy_id, "Marans", :chicken, 6, slot)))
    expect request.owner.name == "Cy"
      and request.offer.egg_count == 6
      and request.booking?.slot == slot
    expect request.prices.per_egg == 3 and request.prices.per_chick == 9
    expect yard.keeper.send(Server.people.withdraw(cy_id)) fails e
      and e.message.contains("has eggs here")
    expect yard.ann.send(Server.requests.list()).is_empty()
    expect yard.ann.send(Server.requests.get(request.id)) fails e and e.kind is :not_found
  })
}

test "the keeper can book for a neighbor who has five requests" {
  play(() => {
    yard = Yard()
    for _ in 0..5 { _ = yard.ask(1) }
    slot = Slot { incubator_id: yard.porch, at: Clock.now() + day }
    _ = yard.keeper.send(Server.bookings.book_for(yard.ann_id, "Marans", :chicken, 6, slot))
    expect yard.ann.send(Server.requests.list()).size == 6
  })
}

test "a neighbor can't make, change or cancel a booking, even for her own request" {
  play(() => {
    (yard, at) = (Yard(), Clock.now() + day)
    (waiting, id) = (yard.ask(2), yard.booked(2, yard.porch, at))
    (tried, slot) = (each(copy waiting, copy id), Slot { incubator_id: yard.shed, at })
    for attempt in [
      Server.bookings.book(tried, Seen.of(yard.slot(tried)), yard.seen_eggs(tried), slot),
      Server.bookings.cancel(id, Seen.of(yard.slot(id))),
    ] {
      expect yard.ann.send(attempt) fails e and e.kind is :forbidden
    }

    expect yard.ann.send(Server.bookings.book_for(yard.ann_id, "Marans", :duck, 1, slot)) fails e
      and e.kind is :forbidden
  })
}

test "a screen that's behind can't change or cancel another keeper's booking" {
  play(() => {
    (yard, today) = (Yard(), next_minute())
    id = yard.booked(6, yard.porch, today + day)
    (seen, slot) = (Seen.of(yard.slot(id)), Slot { incubator_id: yard.porch, at: today + day * 2 })
    yard.book(id, yard.shed, today + day)
    for attempt in [
      Server.bookings.book(id, seen, yard.seen_eggs(id), slot),
      Server.bookings.cancel(id, seen),
    ] {
      expect yard.keeper.send(attempt) fails e and e.code == "changed_elsewhere"
    }
  })
}

test "when two keepers book the last places at once, just one is saved" {
  play(() => {
    yard = Yard()
    _ = yard.set(14)
    (keepers, ids) = ([copy yard.keeper, invited("di", :keeper).0], [yard.ask(10), yard.ask(10)])
    slot = Slot { incubator_id: yard.shed, at: Clock.now() + day }
    eggs = yard.seen_eggs(ids[0])
    replies = simulate(only: [], () => tasks.map_index(2, i => {
      keepers[i].post_call(Server.bookings.book(ids[i], Seen.of(none), eggs, slot))
    }))

    expect replies.count(reply => reply.status() == 200) == 1
    for i, id in ids {
      expect (yard.slot(id) is not none) == (replies[i].status() == 200)
    }
  })
}

// ## Setting eggs around a booking

test "new eggs can't take a promised place, but can have the rest, or be gone in time" {
  play(() => {
    yard = Yard()
    ((bo, bo_id), today) = (invited("bo"), next_minute())
    id = yard.booked(20, yard.shed, today + day * 20)
    (chicken, quail) = (yard.ask(10, bird: :chicken, by: bo), yard.ask(10, bird: :quail, by: bo))
    refusal = over_by(6, "Shed", today + day * 20)
    expect yard.set(10, owner_id: bo_id) fails e and e.message == refusal
    expect yard.set_requested(chicken, 10, yard.shed) fails e and e.message == refusal
    expect yard.book(quail, yard.shed, today + day) fails e and e.message == refusal

    match each(0..6) {
      0 => _ = yard.set(4, owner_id: bo_id)
      1 => _ = yard.set_requested(quail, 10, yard.shed)
      2 => _ = yard.set(10, at: today - day * 3, owner_id: bo_id)
      way => {
        match way {
          3 => yard.ann.send(Server.requests.withdraw(id))
          4 => yard.keeper.send(Server.requests.decline(id, ""))
          else => yard.cancel(id)
        }

        _ = yard.set(10, owner_id: bo_id)
      }
    }
  })
}

test "eggs that come 23 hours late still fit, at the prices that their owner saw" {
  play(() => {
    yard = Yard()
    (bos, today) = (yard.ask(6, bird: :chicken, by: invited("bo").0), next_minute())
    id = yard.booked(6, yard.porch, today + day)
    yard.book(bos, yard.porch, today + day * 25)
    set_prices(yard.keeper, 3, 9)
    wait_until(today + day + 23h)
    expect yard.set_requested(id, 7, yard.porch) fails e
      and e.message == "Porch only has room for 6 more."
    expect yard.total(yard.set_requested(id, 6, yard.porch)) == 3.00
    expect yard.ann.send(Server.requests.list()).is_empty()
    expect yard.keeper.send(Server.incubators.list()).map(place => place.developing) == [0, 6]
  })
}

test "a booking keeps new eggs out until it lapses" {
  play(() => {
    yard = Yard()
    ((_, bo_id), today) = (invited("bo"), next_minute())
    _ = yard.booked(6, yard.porch, today + day)
    wait_until(today + day * 2 - 1m)
    expect yard.set(1, into: yard.porch, owner_id: bo_id) fails e
      and e.message == over_by(1, "Porch", today + day * 2 - 1m)
    wait_until(today + day * 2)
    _ = yard.set(1, into: yard.porch, owner_id: bo_id)
  })
}

test "a booking in one incubator is no excuse for taking a promised place in another" {
  play(() => {
    (yard, today) = (Yard(), next_minute())
    (id, _) = (yard.booked(6, yard.shed, today), yard.booked(1, yard.porch, today + day))
    expect yard.set_requested(id, 6, yard.porch) fails e
      and e.message == over_by(1, "Porch", today + day)
  })
}

test "a move, an undo, a correction and setting put-back eggs all come before a booking" {
  play(() => {
    (yard, today) = (Yard(), next_minute())
    moved = yard.set(1)
    (checked, left) = (yard.set(2, into: yard.porch), yard.set(1, into: yard.porch))
    yard.record(checked, :candling, [:lost, :lost])
    yard.move(left, yard.shed)
    yard.put_back(yard.set(1, into: yard.porch))
    [put_back] = yard.ann.send(Server.requests.list()) else never
    id = yard.booked(6, yard.porch, today + day)

    yard.move(moved, yard.porch)
    yard.keeper.send(Server.setting.undo_move(yard.seen(left)))
    yard.keeper.send(Server.checks.correct(yard.seen(checked), 0, [:lost, :developing], ""))
    yard.keeper.send(Server.checks.undo_last(yard.seen(checked)))
    _ = yard.set_requested(put_back.id, 2, yard.porch)
    expect yard.keeper.send(Server.incubators.list()).map(place => place.developing) == [0, 6]
    expect yard.slot(id)?.at == today + day
  })
}

test "of a booking and a setting that want the same places at once, just one is saved" {
  play(() => {
    yard = Yard()
    (id, another_keeper) = (yard.ask(6), invited("di", :keeper).0)
    (eggs, slot) = (yard.seen_eggs(id), Slot { incubator_id: yard.porch, at: Clock.now() + day })
    placing = Placing { egg_count: 1, incubator_id: yard.porch }
    replies = simulate(only: [], () => tasks.map_index(2, i => if i == 0 {
      yard.keeper.post_call(Server.bookings.book(id, Seen.of(none), eggs, slot))
    } else {
      another_keeper.post_call(Server.setting.set_eggs(yard.ann_id, "Marans", :chicken, placing))
    }))

    expect replies.count(reply => reply.status() == 200) == 1
    expect (yard.slot(id) is none) != yard.ann.send(Server.clutches.list()).is_empty()
  })
}
