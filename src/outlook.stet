// What the keeper sees of the room ahead.
import server/backend { Now, Staff, User }
import ../share/birds { Bird }
import ../share/fates { EggCount }
import ./access
import ./access { Opened }
import ./account { Owner }
import ./room_ahead { one_day, Use }
import ./state { Clutch, Request, State }
import ./timing { booking_reach }

const weeks_shown = 6

// A clutch or a booked request, by its id, and the places that it takes.
pub data Occupant { key id: Text, label: Text, owner: Owner, use: Use, is_booking: Bool }

// `free` is the fewest places that are free at any time in it, and is negative if it's over.
pub data Week { from: Moment, until: Moment, free: Int }

// `over` is the most that the incubator is over in what's left of the booking's hold, or else 0.
pub data Warning { booking: Occupant, over: Int }

pub data Outlook {
  key incubator_id: Text,
  incubator: Text,
  is_in_use: Bool,
  weeks: List<Week>,
  occupants: List<Occupant>,
  warnings: List<Warning>,
}

export query list(staff: Staff, now: Now, db: State) -> List<Outlook> {
  eggs = AllEggs(staff, db)
  db.incubators.all().map(row => {
    state.Incubator { name, capacity, is_in_use } = row.value()
    occupants = eggs.occupants(db, row.key(), now)
    totals = room_ahead.totals(occupants.map(occupant => occupant.use), now.round_down(1m))
    weeks = List.filled_by(weeks_shown, index => {
      from = now.round_down(1m) + one_day * 7 * index
      until = from + one_day * 7
      Week { from, until, free: capacity - room_ahead.most_taken(totals, from, until) }
    })

    warnings = occupants.filter(occupant => occupant.is_booking).filter_map(booking => {
      over = room_ahead.most_taken(totals, booking.use.from, booking.use.until) - capacity
      if over > 0 or not is_in_use { Warning { booking, over: max(over, 0) } } else { none }
    })

    Outlook { incubator_id: row.key(), incubator: name, is_in_use, weeks, occupants, warnings }
  })
}

// `earliest` is none if the eggs don't fit within 90 days.
pub data Opening { key incubator_id: Text, incubator: Text, earliest: Moment? }

// Gives one for each incubator that's in use. The request's own booking doesn't count.
export query openings(
  staff: Staff,
  now: Now,
  db: State,
  bird: Bird,
  egg_count: EggCount,
  request_id: Text?,
) -> List<Opening> {
  eggs = AllEggs(staff, db)
  soonest = room_ahead.hold(bird, now.round_down(1m), egg_count)
  db.incubators.all().filter_map(row => {
    state.Incubator { name, capacity, is_in_use } = row.value()
    if not is_in_use { return none }

    others = eggs.occupants(db, row.key(), now).filter(occupant => occupant.id != request_id)
    uses = others.map(occupant => occupant.use)
    earliest = room_ahead.earliest_fit(uses, capacity, soonest, now + booking_reach)
    Opening { incubator_id: row.key(), incubator: name, earliest }
  })
}

// Nothing can be booked for an earlier time than this.
export query present_minute(_: Staff, now: Now) -> Moment { now.round_down(1m) }

// The rows are opened once, for all of the incubators.
data AllEggs { clutches: List<Opened<Clutch>>, requests: List<Opened<Request>> }

fn AllEggs.new(staff: Staff, db: State) -> AllEggs {
  user = User.of_staff(staff)
  AllEggs {
    clutches: access.visible(db.clutches, user),
    requests: access.visible(db.requests, user),
  }
}

// The clutches come first, in the order that they'll leave, and then the bookings as they'll come.
fn AllEggs.occupants(self, db: State, incubator_id: Str, now: Now) -> List<Occupant> {
  staying = @clutches.filter_map(clutch => {
    use = try clutch.row.stay_in(incubator_id, now)
    owner = Owner(db, clutch.owner_id)
    Occupant { id: clutch.id, label: clutch.row.label, owner, use, is_booking: false }
  })

  coming = @requests.filter_map(request => {
    use = try request.row.hold_in(incubator_id, now)
    owner = Owner(db, request.owner_id)
    Occupant { id: request.id, label: request.row.label, owner, use, is_booking: true }
  })

  staying.sorted_by(it => it.use.until) + coming.sorted_by(it => it.use.from)
}
