// The keeper promises a place ahead of time. A booking is part of its request, and goes with it.
import calls { Seen }
import server/backend { Now, Staff, Tx, User }
import server/private_rows { Private }
import ../share/birds { Bird }
import ../share/requested_eggs { RequestedEggs }
import ../share/fates { EggCount }
import ./access
import ./access { Opened }
import ./forecast
import ./requests { Slot }
import ./roles
import ./room_ahead
import ./state { Label, Request, SavedSlot, State }
import ./timing

// This also changes a booking, and books a missed request again.
export mutation book(
  staff: Staff,
  now: Now,
  edit db: State,
  request_id: Text,
  seen: Seen<Slot?>,
  eggs: Seen<RequestedEggs>,
  slot: Slot,
) {
  claim if roles.is_keeper(staff.role) {
    succeeds
      == ((old db).saved_request(request_id) is some(asked)
        and is_as_seen(asked, seen.value)
        and (asked.bird, asked.egg_count) == (eggs.value.bird, eggs.value.count)
        and asked.refusal is none
        and asked.was_set is none
        and can_book(
          old db,
          asked.bird,
          asked.egg_count,
          asked.hold_in(slot.incubator_id, now),
          slot,
          now,
        ))
  }

  claim if succeeds {
    changes_only_booking(old db, db, request_id, booking_for(slot))
  }

  claim if succeeds { forecast.gives_nothing_away(old db, db, now) }

  // She promises just the places that she thinks she does.
  claim if succeeds {
    db.saved_request(request_id)?.hold_in(slot.incubator_id, now)
      == room_ahead.hold(eggs.value.bird, slot.at.round_down(1m), eggs.value.count)
  }

  Opened { owner_id, row, .. } = open_as_seen(staff, db, request_id, seen)
  if row.refusal is not none { fail calls.invalid("That request has been declined.") }
  if row.was_set is not none {
    fail calls.invalid("Those eggs were put back, so set them again or decline them.")
  }

  requests.check_eggs(row, eggs)
  db.requests.put(request_id, Private(owner_id, booked(staff, db, row, slot, now)))
}

// For a neighbor who hasn't asked. Returns the id of the request that this gives them.
export mutation book_for(
  staff: Staff,
  edit db: State,
  edit tx: Tx,
  owner_id: Text,
  label: Label,
  bird: Bird,
  egg_count: EggCount,
  slot: Slot,
) -> Text {
  claim succeeds
    == ((old db).names.row(owner_id) is not none
      and can_book(old db, bird, egg_count, none, slot, tx.now))

  claim if succeeds {
    (old db).requests.row(result) is none
      and db.requests.differs_only_at(old db.requests, result)
      and db.requests.row(result)?.owner == owner_id
      and db.saved_request(result) is some(saved)
      and (saved.label, saved.bird, saved.egg_count) == (label, bird, egg_count)
      and saved.prices == db.prices
      and saved.booking == booking_for(slot)
  }

  claim if succeeds { forecast.gives_nothing_away(old db, db, tx.now) }

  if not db.names.has(owner_id) {
    fail calls.invalid("Choose whose eggs these are.", field: "owner_id")
  }

  waiting = Request { label, bird, egg_count, note: "", prices: db.prices, asked_at: tx.now }
  request = booked(staff, db, waiting, slot, tx.now)
  id = tx.new_id()
  db.requests.insert(id, Private(owner_id, request))
  id
}

export mutation cancel(staff: Staff, edit db: State, request_id: Text, seen: Seen<Slot?>) {
  claim if roles.is_keeper(staff.role) {
    succeeds
      == ((old db).saved_request(request_id) is some(asked) and is_as_seen(asked, seen.value))
  }

  claim if succeeds { changes_only_booking(old db, db, request_id, none) }

  Opened { owner_id, row, .. } = open_as_seen(staff, db, request_id, seen)
  db.requests.put(request_id, Private(owner_id, Request { ..row, booking: none }))
}

fn open_as_seen(staff: Staff, db: State, id: Str, seen: Seen<Slot?>) -> Opened<Request> {
  request = access.request(db, User.of_staff(staff), id)
  seen.check_unchanged(request.row.booking.map(booking => Slot(booking)))
  request
}

fn booked(staff: Staff, db: State, request: Request, slot: Slot, now: Now) -> Request {
  (incubator_id, at) = (slot.incubator_id, timing.minute_ahead(slot.at, now))
  hold = room_ahead.hold(request.bird, at, request.egg_count)
  forecast.check_hold(staff, db, incubator_id, hold, request.hold_in(incubator_id, now), now)
  Request { ..request, booking: SavedSlot { incubator_id, at } }
}

spec fn is_as_seen(request: Request, seen: Slot?) -> Bool {
  request.booking == seen.map(slot => SavedSlot { incubator_id: slot.incubator_id, at: slot.at })
}

spec fn booking_for(slot: Slot) -> SavedSlot {
  SavedSlot { incubator_id: slot.incubator_id, at: slot.at.round_down(1m) }
}

spec fn can_book(
  db: State,
  bird: Bird,
  eggs: Int,
  own: room_ahead.Use?,
  slot: Slot,
  now: Now,
) -> Bool {
  at = slot.at.round_down(1m)
  timing.is_bookable(at, now)
    and forecast.can_hold(db, slot.incubator_id, room_ahead.hold(bird, at, eggs), own, now)
}

spec fn changes_only_booking(before: State, after: State, id: Str, booking: SavedSlot?) -> Bool {
  after.requests.differs_only_at(before.requests, id)
    and after.requests.row(id)?.owner == before.requests.row(id)?.owner
    and before.saved_request(id) is some(was)
    and after.saved_request(id) == Request { ..was, booking }
}
