// When a clutch should be candled, and when it's due. The day that it was set is day 0.
import time { Date }
import ./birds { Bird }
import ./fates { CheckKind }

pub table Step   | label: Str       | kind: CheckKind {
  first_candling | "First candling" | :candling
  last_candling  | "Last candling"  | :candling
  hatch          | "Hatch"          | :hatch
}

pub data Schedule { bird: Bird, set_on: Date }

// The incubator stays shut for the last days, so the last candling is just before those.
const lockdown_days = 3

// A candling that's this many days early still counts.
const days_of_leeway = 2

pub fn Schedule.day_of(self, step: Step) -> Int {
  match step {
    :first_candling => 7
    :last_candling => @bird.days - lockdown_days
    :hatch => @bird.days
  }
}

pub fn Schedule.date_of(self, step: Step) -> Date {
  @set_on.plus_days(@day_of(step)) else panic("no clutch is set at the calendar's end")
}

pub fn Schedule.day_on(self, date: Date) -> Int { time.days_between(@set_on, date) }

// What an unfinished clutch needs next. A candling that was missed gives way to the next step once
// that's due.
pub fn Schedule.next_step(self, last_checked: Date?, today: Date) -> Step {
  done_through = @day_on(last_checked else @set_on) + days_of_leeway
  remaining = Step.all.filter(step => step is :hatch or @day_of(step) > done_through)
  remaining.last_where(step => @date_of(step) <= today) else remaining[0]
}
