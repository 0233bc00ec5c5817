// How amounts and times are written.
import locale
import time { Date }
import ../../share/fates { Fate, Tally }
import ../../share/money { Usd }
import ./clock { day_of }

pub fn dollars(amount: Usd) -> Text { locale.money(amount, "USD") }

pub fn short_date(day: Date) -> Text {
  "{locale.date(day, :short_weekday)}, {locale.date(day, :month_and_day)}"
}

pub fn short_time(at: Moment) -> Text { "{short_date(day_of(at))} at {locale.moment_time(at)}" }

// Gives something like "9 developing, 2 infertile".
pub fn describe_tally(tally: Tally) -> Text {
  Fate.all
    .filter(fate => tally.count(fate) > 0)
    .map(fate => "{tally.count(fate)} {fate.name}")
    .join(", ")
}
