// How far along a clutch is.
import time { Date }
import ../../share/fates { Tally }
import ../../share/schedule { Schedule, Step }
import ../../src/clutches { Summary }
import ./clock { day_of }

pub fn schedule_of(clutch: Summary) -> Schedule {
  Schedule { bird: clutch.bird, set_on: day_of(clutch.set_at) }
}

pub fn is_incubating(clutch: Summary) -> Bool { clutch.stage is :incubating }

pub fn next_step(clutch: Summary, today: Date) -> Step {
  schedule_of(clutch).next_step(clutch.last_checked.map(at => day_of(at)), today)
}

pub fn headline(clutch: Summary, today: Date) -> Text {
  if not is_incubating(clutch) {
    return "{Tally(clutch.fates).hatched.with_noun("chick", "chicks")} from {clutch.fates.size.with_noun("egg", "eggs")}"
  }

  days_left = time.days_between(today, schedule_of(clutch).date_of(:hatch))
  match days_left {
    0 => "Due today"
    1 => "Due tomorrow"
    _ if days_left > 1 => "Due in {days_left} days"
    else => "{(-days_left).with_noun("day", "days")} past due"
  }
}
