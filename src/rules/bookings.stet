// The rules on bookings, and on the places that they promise.
part of state

fn keep_booking_rules(before: State, after: State, edit tx: saved_state.Tx) {
  State { failures, requests, clutches, bills, payments, prices, .. } = after
  is_keeper = roles.is_keeper(tx.role)

  // A request that goes takes its booking with it, which only gives places back.
  has_same_bookings = requests.all_changes(before.requests, (_, old_row, new_row) => {
    new_row is none or booking_of(new_row) == booking_of(old_row)
  })

  var kept =
    tx.keeps_rule("only a keeper makes or changes a booking", is_keeper or has_same_bookings)
  proved require kept

  kept = tx.keeps_rule(
    "only a keeper enlarges a booking, with more eggs or a slower bird",
    is_keeper or all_edits(before.requests, requests, (was, now) => {
      not was.is_outgrown_by(now.bird, now.egg_count, tx.now)
    }),
  )
  proved require kept

  kept = tx.keeps_rule(
    "a declined or put-back request has no booking",
    requests.all_changes(before.requests, (_, _, new_row) => {
      stored = new_row else return true
      Request { booking, refusal, was_set, .. } = inside(stored)
      booking is none or (refusal is none and was_set is none)
    }),
  )
  proved require kept

  kept = tx.keeps_rule(
    "a booking changes no clutch, bill or price",
    has_same_bookings
      or (is_unchanged(before.clutches, clutches)
        and is_unchanged(before.bills, bills)
        and is_unchanged(before.payments, payments)
        and is_unchanged(before.failures, failures)
        and prices == before.prices),
  )
  proved require kept
}

fn keep_promised_places(before: State, after: State, edit tx: saved_state.Tx) {
  State { incubators, requests, clutches, .. } = after

  var kept = tx.keeps_rule(
    "a booking is for the next 90 days, and needs room throughout in an incubator that's in use",
    requests.all_changes(before.requests, (_, old_row, new_row) => {
      (incubator_id, hold) = new_booking(old_row, new_row) else return true
      incubator = incubators.get(incubator_id) else return false
      incubator.is_in_use
        and is_whole_minute(hold.from)
        and tx.now.round_down(1m) <= hold.from <= tx.now + 24h * 90
        and room_ahead.first_excess(after.uses_of(incubator_id, tx.now), incubator.capacity, hold)
          is none
    }),
  )
  proved require kept

  kept = tx.keeps_rule(
    "a changed request never takes a promised place",
    requests.all_changes(before.requests, (_, old_row, new_row) => {
      (id, hold) = grown_hold(old_row, new_row, tx.now) else return true
      incubator = incubators.get(id) else return false
      was = before.uses_of(id, tx.now)
      room_ahead.first_excess(after.uses_of(id, tx.now), incubator.capacity, hold, allowed: was)
        is none
    }),
  )
  proved require kept

  were_put_back = edits_or_removes(before.requests, requests)
    and requests.all_old_rows(before.requests, row => inside(row).was_set is not none)
  kept = tx.keeps_rule(
    "new eggs never take a promised place",
    were_put_back or clutches.all_changes(before.clutches, (_, old_row, new_row) => {
      (none, some(stored)) = (old_row, new_row) else return true
      id = inside(stored).incubation.incubator_id
      incubator = incubators.get(id) else return false
      stay = inside(stored).stay_in(id, tx.now) else return true
      was = before.uses_of(id, tx.now)
      room_ahead.first_excess(after.uses_of(id, tx.now), incubator.capacity, stay, allowed: was)
        is none
    }),
  )
  proved require kept
}

fn State.uses_of(self, incubator_id: Str, now: Now) -> List<Use> {
  claim every at: Moment {
    room_ahead.taken(result, at) == @expected_eggs(incubator_id, now, at)
  }

  room_ahead.gather(@clutches.all().values(), row => inside(row).stay_in(incubator_id, now))
    + room_ahead.gather(@requests.all().values(), row => inside(row).hold_in(incubator_id, now))
}

fn booking_of(row: Private<Request>?) -> SavedSlot? { inside(try row).booking }

// The incubator and the hold, if this change made a booking or changed one.
fn new_booking(old_row: Private<Request>?, new_row: Private<Request>?) -> (Text, Use)? {
  request = inside(try new_row)
  booking = try request.booking
  if booking_of(old_row) == booking { return none }
  (booking.incubator_id, room_ahead.hold(request.bird, booking.at, request.egg_count))
}

// The incubator and what's left of the hold, if this change gave a booked request more eggs or a
// slower bird.
fn grown_hold(old_row: Private<Request>?, new_row: Private<Request>?, now: Moment) -> (Text, Use)? {
  Request { bird, egg_count, booking, .. } = inside(try new_row)
  SavedSlot { incubator_id, at } = try booking
  if not inside(try old_row).is_outgrown_by(bird, egg_count, now) { return none }
  (incubator_id, room_ahead.hold(bird, at, egg_count).left_at(now))
}
