fn march(day: Int) -> Date { Date.of(2027, 3, day) else panic("that's a day in March") }

test "each bird has its own due date" {
  due_dates = Bird.all.map(bird => "{Schedule { bird, set_on: march(1) }.date_of(:hatch)}")
  expect due_dates == [
    "2027-03-22", "2027-03-29", "2027-04-05", "2027-03-31", "2027-03-29", "2027-03-29",
    "2027-03-19",
  ]
}

test "a step is next until it's done, or the one after it is due" {
  hens = Schedule { bird: :chicken, set_on: march(1) }
  expect hens.next_step(none, march(each(1, 8, 18))) is :first_candling
  expect hens.next_step(march(5), march(8)) is :first_candling
  expect hens.next_step(march(6), march(8)) is :last_candling
  expect hens.next_step(none, march(19)) is :last_candling
  expect hens.next_step(march(19), march(19)) is :hatch
  expect hens.next_step(none, march(22)) is :hatch
  expect hens.next_step(march(23), march(30)) is :hatch
}
