fn on(day: Int) -> Moment { Moment.epoch() + 24h * day }

fn use_of(eggs: Int, from: Int, until: Int) -> Use {
  Use { eggs, from: on(from), until: on(until) }
}

test "a stay ends two days after the hatch is due, and then a day later each time" {
  expect stay(:chicken, on(0), 6, on(10) + 30s) == use_of(6, 10, 23)
  expect stay(:quail, on(0), 6, on(0)).until == on(20)
  expect stay(:chicken, on(0), 6, on(23) - 1ms).until == on(23)
  expect stay(:chicken, on(0), 6, on(23)).until == on(24)
  expect stay(:chicken, on(0), 6, on(24) + 12h).until == on(25)
  expect stay(:chicken, on(0), 6, on(365)).until == on(366)
}

test "a stay that began partway through a minute is over when that minute comes" {
  expect stay(:chicken, on(0) + 59s, 6, on(1)).until == on(23)
}

expect hold(:duck, on(5), 6) == use_of(6, 5, 36)
expect has_lapsed(on(1), on(2)) and not has_lapsed(on(1), on(2) - 1ms)

test "a place is free again just as its use ends" {
  uses = [use_of(6, 10, 20), use_of(6, 0, 10)]
  expect first_excess(uses, 6, use_of(6, 0, 30)) is none
  expect first_excess(uses, 5, use_of(6, 3, 30)) == Excess { at: on(3), eggs: 1 }
  expect first_excess([], 6, use_of(6, 0, 30)) is none
}

test "being over at one time doesn't excuse being over at another" {
  was = [use_of(10, 5, 10), use_of(6, 10, 20)]
  expect first_excess(was, 6, use_of(1, 0, 30), allowed: was) is none
  added = use_of(1, 12, 30)
  expect first_excess(was + [added], 6, added, allowed: was) == Excess { at: on(12), eggs: 1 }
}
