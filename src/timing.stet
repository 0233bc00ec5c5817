// The keeper often writes things up afterward, so she can say when each one happened. Only a
// booking is for a time to come.
import calls

const a_year = 24h * 365

// Her clock may be a little ahead of the server's.
const clock_leeway = 1m

// With no time given, it has just happened.
pub fn happened_at(given: Moment?, now: Moment) -> Moment {
  claim if succeeds { result <= now }
  claim if succeeds and given is some(at) and at <= now { result == at }
  claim succeeds == is_recent(given, now)
  claim if succeeds { result == saved_time(given, now) }

  at = given else return now
  if at > now + clock_leeway {
    fail calls.invalid("That time hasn't come yet.", field: "at")
  }

  if at < now - a_year {
    fail calls.invalid("That's over a year ago. Check the date.", field: "at")
  }

  if at < now { at } else { now }
}

// The screens only show and take minutes, so these are the times that the keeper can see are tied.
// A check keeps its seconds, which tell it from the clutch's other checks and can't change a
// waiver.
pub fn minute_of(given: Moment?, now: Moment) -> Moment {
  claim succeeds == is_recent(given, now)
  claim if succeeds { result == saved_minute(given, now) }

  happened_at(given, now).round_down(1m)
}

// It's no more than a year ago, or a minute ahead.
pub spec fn is_recent(given: Moment?, now: Moment) -> Bool {
  if given is some(at) { now - 24h * 365 <= at <= now + 1m }
}

pub spec fn saved_time(given: Moment?, now: Moment) -> Moment {
  if given is some(at) and at <= now { at } else { now }
}

pub spec fn saved_minute(given: Moment?, now: Moment) -> Moment {
  saved_time(given, now).round_down(1m)
}

// ## Times ahead

pub const booking_reach = 24h * 90

pub fn minute_ahead(given: Moment, now: Moment) -> Moment {
  claim succeeds == is_bookable(given.round_down(1m), now)
  claim if succeeds { result == given.round_down(1m) }

  at = given.round_down(1m)
  if at < now.round_down(1m) { fail calls.invalid("That time has passed.", field: "at") }
  if at > now + booking_reach {
    fail calls.invalid("That's over 90 days ahead.", field: "at")
  }

  at
}

pub spec fn is_bookable(at: Moment, now: Moment) -> Bool {
  now.round_down(1m) <= at <= now + 24h * 90
}

expect minute_of(none, Moment.epoch() + 119s) == Moment.epoch() + 1m
expect happened_at(Moment.epoch() + 1m, Moment.epoch()) == Moment.epoch()
expect happened_at(Moment.epoch() + 61s, Moment.epoch()) fails _
