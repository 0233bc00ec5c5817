// What's expected in each incubator, and whether there's room for more.
import calls
import server/backend { Now, Staff, User }
import ./access
import ./incubators
import ./roles
import ./room_ahead { Excess, Use }
import ./state { State }

// The stays of the eggs that are in it, and the holds of those that are booked.
pub fn uses_of(user: User, db: State, id: Str, now: Now) -> List<Use> {
  require roles.is_keeper(user.role)  // Anyone else would count only their own eggs.
  claim every at: Moment {
    room_ahead.taken(result, at) == db.expected_eggs(id, now, at)
  }

  room_ahead.gather(access.visible(db.clutches, user), clutch => clutch.row.stay_in(id, now))
    + room_ahead.gather(access.visible(db.requests, user), request => request.row.hold_in(id, now))
}

// A request's own booking never counts against it.
pub fn without(uses: [Use], own: Use?) -> List<Use> {
  claim every at: Moment {
    room_ahead.taken(result, at) == room_ahead.taken(uses, at) - room_ahead.eggs_of(own, at)
  }

  if own is some(held) { uses + [held.given_back()] } else { uses }
}

pub fn check_hold(staff: Staff, db: State, id: Str, hold: Use, own: Use?, now: Now) {
  claim succeeds == can_hold(db, id, hold, own, now)

  incubator = incubators.find_in_use(db, id)
  uses = without(uses_of(User.of_staff(staff), db, id, now), own) + [hold]
  if room_ahead.first_excess(uses, incubator.capacity, hold) is some(excess) {
    fail refusal(incubator.name, excess)
  }
}

pub spec fn can_hold(db: State, id: Str, hold: Use, own: Use?, now: Now) -> Bool {
  db.incubators.row(id) is some(incubator) and incubator.is_in_use and every at: Moment {
    if hold.from <= at < hold.until {
      db.expected_eggs(id, now, at) - room_ahead.eggs_of(own, at) + hold.eggs <= incubator.capacity
    }
  }
}

// `added` is the stay of new eggs that are about to be set, or the rest of a hold that's about to
// grow. Unlike a new hold, it may leave the incubator as far over as it already is.
pub fn check_no_further_over(user: User, db: State, id: Str, added: Use, own: Use?, now: Now) {
  claim succeeds == is_no_further_over(db, id, added, own, now)

  (incubator, was) = (incubators.find(db, id), uses_of(user, db, id, now))
  uses = without(was, own) + [added]
  if room_ahead.first_excess(uses, incubator.capacity, added, allowed: was) is some(excess) {
    fail refusal(incubator.name, excess)
  }
}

// At no time would the incubator be over by more than it already is.
pub spec fn is_no_further_over(db: State, id: Str, added: Use, own: Use?, now: Now) -> Bool {
  db.incubators.row(id) is some(incubator) and every at: Moment {
    was = db.expected_eggs(id, now, at)
    if added.from <= at < added.until {
      was - room_ahead.eggs_of(own, at) + added.eggs <= max(incubator.capacity, was)
    }
  }
}

// No incubator is over at any time by more than it was, so each place that was promised is still
// there.
pub spec fn gives_nothing_away(before: State, after: State, now: Now) -> Bool {
  every id: Text {
    every at: Moment {
      if before.incubators.row(id) is some(incubator) {
        after.expected_eggs(id, now, at)
          <= max(incubator.capacity, before.expected_eggs(id, now, at))
      }
    }
  }
}

// The same, from the present minute on.
pub spec fn gives_nothing_away_ahead(before: State, after: State, now: Now) -> Bool {
  every id: Text {
    every at: Moment {
      if at >= now.round_down(1m) and before.incubators.row(id) is some(incubator) {
        after.expected_eggs(id, now, at)
          <= max(incubator.capacity, before.expected_eggs(id, now, at))
      }
    }
  }
}

// The server doesn't know the reader's time zone, so the page rewrites the message's last word.
fn refusal(name: Str, excess: Excess) -> calls.CallError {
  calls.invalid("{name} would be {excess.eggs} over on {excess.at}.").with_code("over")
}
