import server/scenarios { day }
import ../share/fates { Fate }
import ./main { play }
import ./requests
import ./setting { Placing }
import ./yard { add_incubator, next_minute, over_by, wait_until, Yard }

with scenarios

// Each warning's incubator, booking and excess.
fn warnings(yard: Yard) -> List<(Text, Text, Int)> {
  yard.keeper.send(Server.outlook.list()).flat_map(place => {
    place.warnings.map(warning => (place.incubator, warning.booking.label, warning.over))
  })
}

fn earliest(yard: Yard, egg_count: EggCount, request_id: Text? = none) -> List<Moment?> {
  offered = yard.keeper.send(Server.outlook.openings(:chicken, egg_count, request_id))
  offered.map(opening => opening.earliest)
}

test "the earliest time is when enough eggs have gone, and there's none if they never fit" {
  play(() => {
    (yard, today) = (Yard(), next_minute())
    _ = yard.set(20, at: today - day * 10)
    expect earliest(yard, 10) == [today + day * 13, none]
    expect earliest(yard, 4) == [today, today]

    id = yard.booked(10, yard.shed, today + day * 13)
    expect earliest(yard, 15) == [today + day * 37, none]
    expect earliest(yard, 15, id) == [today + day * 13, none]
    yard.put_away(yard.porch)
    expect earliest(yard, 4) == [today]
  })
}

test "a gap is only offered if the whole hold fits in it, and if it begins within 90 days" {
  play(() => {
    (yard, today) = (Yard(), next_minute())
    late_by = each(0s, 1m)
    for start in [day * 24 - 1m, day * 66 + late_by] {
      _ = yard.booked(6, yard.porch, today + start)
    }

    expect earliest(yard, 1)[1] == if late_by == 0s { some(today + day * 90) } else { none }
  })
}

test "eggs that come late to a booking bring no warning, though the next is booked right after" {
  play(() => {
    (yard, today) = (Yard(), next_minute())
    (id, _) =
      (yard.booked(6, yard.porch, today + day), yard.booked(6, yard.porch, today + day * 25))
    wait_until(today + day + 23h)
    _ = yard.set_requested(id, 6, yard.porch)
    expect warnings(yard) == []
  })
}

test "eggs that are overdue are expected for another day, and then come before a booking" {
  play(() => {
    (yard, today) = (Yard(), next_minute())
    bos = yard.set(6, at: today - day * 24 - 12h, into: yard.porch)
    chicks = List.filled(4, Fate.hatched)
    yard.record(bos, :hatch, chicks + [:developing, :developing], today - day)
    expect earliest(yard, 6)[1] == today + 12h
    id = yard.booked(6, yard.porch, today + 12h)
    wait_until(today + 12h - 1m)
    expect warnings(yard) == []

    wait_until(today + 12h)
    expect warnings(yard) == [("Porch", "Silkies", 2)]
    expect yard.set_requested(id, 6, yard.porch) fails e
      and e.message == "Porch only has room for 4 more."
    yard.record(bos, :hatch, chicks + [:lost, :lost])
    expect warnings(yard) == []
    _ = yard.set_requested(id, 6, yard.porch)
  })
}

test "in an incubator that's over, booked eggs can still be set, but no more than were booked" {
  play(() => {
    (yard, today) = (Yard(), next_minute())
    yard.put_back(yard.set(20, at: today - day * 5))
    [put_back] = yard.keeper.send(Server.requests.list()) else never
    anns = yard.booked(10, yard.shed, today + day * 3, "Ann's")
    _ = yard.booked(14, yard.shed, today + day * 10, "Cy's")
    placing = Placing { egg_count: 20, incubator_id: yard.shed, at: today - day * 5 }
    bos = yard.keeper.send(
      Server.setting.set_requested(put_back.id, yard.seen_eggs(put_back.id), placing)
    )
    expect warnings(yard) == [("Shed", "Ann's", 20), ("Shed", "Cy's", 20)]

    yard.move(bos, add_incubator(yard.keeper, "Barn"))
    yard.resize(yard.shed, 20)
    expect warnings(yard) == [("Shed", "Ann's", 4), ("Shed", "Cy's", 4)]

    wait_until(today + day * 3)
    expect yard.set_requested(anns, 11, yard.shed) fails e
      and e.message == over_by(5, "Shed", today + day * 10)
    _ = yard.set_requested(anns, 10, yard.shed)
    expect warnings(yard) == [("Shed", "Cy's", 4)]
  })
}

test "a warning ends when its booking lapses" {
  play(() => {
    (yard, today) = (Yard(), next_minute())
    _ = yard.booked(6, yard.porch, today)
    yard.put_away(yard.porch)
    wait_until(today + day - 1m)
    expect warnings(yard) == [("Porch", "Silkies", 0)]
    wait_until(today + day)
    expect warnings(yard) == []
  })
}
