// The keeper often writes things up afterward, so she can say when each one happened.
import calls

const a_year = 24h * 365

// With no time given, it has just happened.
pub fn happened_at(given: Moment?, now: Moment) -> Moment {
  claim if succeeds { result <= now and result == (given else now) }

  at = given else return now
  if at > now {
    fail calls.invalid("That time hasn't come yet.", field: "at")
  }

  if at < now - a_year {
    fail calls.invalid("That's over a year ago. Check the date.", field: "at")
  }

  at
}
