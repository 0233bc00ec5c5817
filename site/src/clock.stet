// Days are counted on the reader's own calendar, which neighbors share.
import locale
import time { Date }

pub var minute = Clock.now().round_down(1m)
pub live today = day_of(@minute)

task follow_the_clock {
  loop {
    await sleep(@minute + 1m - Clock.now())
    @minute = Clock.now().round_down(1m)
  }
}

pub fn day_of(moment: Moment) -> Date { locale.local_date(moment) else time.date(moment) }
