// Prices, and the sums on a bill.
import json { Json }
import ./fates { max_eggs }

pub type Usd = Decimal(2)
pub type Price = Usd where 0 <= it <= 100, "Enter a price from 0 to 100."

pub data Prices { per_egg: Price, per_chick: Price }

pub Prices is Json

pub type Quantity = Int where 0 <= it <= max_eggs

// `waived` is how many of the eggs aren't charged for.
pub data Bill { prices: Prices, eggs: Quantity, chicks: Quantity, waived: Quantity }

pub fn Bill.egg_fees(self) -> Usd { @prices.per_egg * @eggs }
pub fn Bill.chick_fees(self) -> Usd { @prices.per_chick * @chicks }
pub fn Bill.waived_fees(self) -> Usd { @prices.per_egg * @waived }

pub fn Bill.total(self) -> Usd {
  claim result == @prices.per_egg * (@eggs - @waived) + @prices.per_chick * @chicks

  @egg_fees() + @chick_fees() - @waived_fees()
}

// A clutch is billed as soon as none of its eggs is developing.
pub table Stage | label: Str {
  incubating    | "Incubating"
  billed        | "Bill ready"
  accepted      | "To pay"
  paid          | "Paid"
}
