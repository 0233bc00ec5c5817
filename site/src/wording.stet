// How amounts and times are written.
import locale
import ../../share/money { Usd }

pub fn dollars(amount: Usd) -> Text { locale.money(amount, "USD") }
