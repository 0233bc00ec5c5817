// These tests break each rule in `State.rules` on purpose. The mutations never do, so nothing else
// would notice if a rule were weakened or removed.

const outage = Failure { incubator_id: "shed", at: Moment.epoch(), note: "" }

fn clutch_of(egg_count: Int) -> Clutch {
  incubation = Incubation(egg_count, "shed", Moment.epoch())
  Clutch {
    label: "Marans",
    bird: :chicken,
    prices: Prices { per_egg: 1, per_chick: 2 },
    incubation,
  }
}

fn hatched_clutch() -> Clutch {
  var clutch = clutch_of(2)
  clutch.incubation.add_check(incubation.hatch(21), [:hatched, :lost])
  clutch
}

fn bill_of(owner: Str, chicks: Int, waived: Int = 0) -> Private<AcceptedBill> {
  bill = Bill { prices: clutch_of(2).prices, eggs: 2, chicks, waived }
  Private(owner, AcceptedBill { bill, failures: [], at: Moment.epoch() })
}

fn request_of(owner: Str) -> Private<Request> {
  Clutch { label, bird, prices, .. } = clutch_of(2)
  Private(owner, Request { label, bird, egg_count: 2, note: "", prices, asked_at: Moment.epoch() })
}

// Ann has a request, a new clutch, one that has hatched, and one whose bill she has accepted.
fn sample_state() -> State {
  var sample = State {}
  sample.requests.put("asked", request_of("ann"))
  sample.clutches.put("new", Private("ann", clutch_of(2)))
  sample.clutches.put("hatched", Private("ann", hatched_clutch()))
  sample.clutches.put("accepted", Private("ann", hatched_clutch()))
  sample.bills.put("accepted", bill_of("ann", chicks: 1))
  sample
}

fn keeper_may(make_edit: fn(edit State)) -> Bool {
  is_allowed("hen", Role.keeper.rank(), make_edit)
}

fn is_allowed(user_id: Str, role: Int = 0, make_edit: fn(edit State)) -> Bool {
  before = sample_state()
  var after = copy before, tx = saved_state.fake_tx(user_id, Moment.epoch(), role)
  make_edit(edit after)
  saved_state.run_rules(before, after, edit tx)
  tx.broken_rule is none  // It's an Error, whose text() is the rule's message, or else its name.
}

test "only a keeper can set someone else's name" {
  expect is_allowed("ann", current => current.names.put("ann", "Ann"))
  expect not is_allowed("bo", current => current.names.put("ann", "Ann"))
  expect is_allowed("bo", Role.keeper.rank(), current => current.names.put("ann", "Ann"))
}

test "only a keeper can change the incubators" {
  shed = Incubator { name: "Shed", capacity: 24 }
  expect keeper_may(current => current.incubators.put("shed", shed))
  expect not is_allowed("ann", current => current.incubators.put("shed", shed))
}

test "only a keeper can change the prices and the notice" {
  expect keeper_may(current => { current.prices.per_egg = 0 })
  expect not is_allowed("ann", current => { current.prices.per_egg = 0 })
  expect not is_allowed("ann", current => { current.notice = "Pay Ann." })
}

test "only a keeper can change a clutch" {
  hatched = Private("ann", hatched_clutch())
  expect keeper_may(current => current.clutches.put("new", hatched))
  expect not is_allowed("ann", current => current.clutches.put(each("new", "another"), hatched))
}

test "a clutch keeps its owner, its eggs and its prices" {
  dearer = Clutch { ..clutch_of(2), prices: Prices { per_egg: 1, per_chick: 3 } }
  expect not keeper_may(current => current.clutches.put("new", Private("ann", dearer)))
  expect not keeper_may(current => current.clutches.put("new", Private("bo", clutch_of(2))))
  expect not keeper_may(
    current => current.clutches.put("new", Private("ann", clutch_of(each(1, 3))))
  )
  expect keeper_may(current => current.clutches.remove("new"))
  expect not keeper_may(current => current.clutches.remove("hatched"))
}

test "only a keeper can record a failure" {
  expect keeper_may(current => current.failures.put("1", outage))
  expect not is_allowed("ann", current => current.failures.put("1", outage))
}

test "an accepted bill never changes, and nor does its clutch" {
  expect not keeper_may(current => current.bills.remove("accepted"))
  expect not is_allowed("ann", current => current.bills.remove("accepted"))
  expect not is_allowed("ann", current => current.bills.put("accepted", bill_of("ann", chicks: 0)))
  expect not keeper_may(current => current.clutches.put("accepted", Private("ann", clutch_of(2))))
}

test "only an owner accepts, and only their clutch's final bill" {
  expect is_allowed("ann", current => current.bills.put("hatched", bill_of("ann", chicks: 1)))
  expect not is_allowed(
    "ann",
    current => current.bills.put("hatched", bill_of("ann", chicks: 1, waived: 1)),
  )
  expect not is_allowed("ann", current => current.bills.put("new", bill_of("ann", chicks: 0)))
  expect not keeper_may(
    current => current.bills.put("hatched", bill_of(each("ann", "hen"), chicks: 1))
  )
}

test "only an accepted bill is marked as paid, and only by a keeper" {
  expect keeper_may(current => current.payments.put("accepted", Moment.epoch()))
  expect not keeper_may(current => current.payments.put("hatched", Moment.epoch()))
  expect not is_allowed("ann", current => current.payments.put("accepted", Moment.epoch()))
}

test "a neighbor only changes their own requests" {
  expect is_allowed("ann", current => current.requests.remove("asked"))
  expect keeper_may(current => current.requests.remove("asked"))
  expect not is_allowed("bo", current => current.requests.remove("asked"))
  expect is_allowed("bo", current => current.requests.put("another", request_of("bo")))
  expect not is_allowed("bo", current => current.requests.put("another", request_of("ann")))
}
