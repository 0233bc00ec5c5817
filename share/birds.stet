// The birds whose eggs the keeper takes, and how many days those usually need.
pub table Bird | label: Str       | days: Int {
  chicken      | "Chicken"        | 21
  duck         | "Duck"           | 28
  muscovy      | "Muscovy duck"   | 35
  goose        | "Goose"          | 30
  turkey       | "Turkey"         | 28
  guinea       | "Guinea fowl"    | 28
  quail        | "Coturnix quail" | 18
}
