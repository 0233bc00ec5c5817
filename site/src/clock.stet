// Days are counted on the reader's own calendar, which neighbors share.
import locale
import time { Date }

pub var today = day_of(Clock.now())

task follow_the_date {
  loop {
    await sleep(1m)
    @today = day_of(Clock.now())
  }
}

pub fn day_of(moment: Moment) -> Date { locale.local_date(moment) else time.date(moment) }
