// These tests break each rule in `State.rules` on purpose. The mutations never do, so nothing else
// would notice if a rule were weakened or removed.

const outage = Failure { incubator_id: "shed", at: Moment.epoch(), note: "" }

fn clutch_of(egg_count: Int) -> Clutch {
  incubation = Incubation(egg_count, "shed", Moment.epoch())
  Clutch {
    label: "Marans",
    bird: :chicken,
    prices: Prices { per_egg: 1, per_chick: 2 },
    incubation,
  }
}

fn hatched_clutch() -> Clutch {
  var clutch = clutch_of(2)
  clutch.incubation.add_check(incubation.hatch(21), [:hatched, :lost])
  clutch
}

// Ann has one clutch that has just been set, and one that has hatched.
fn sample_state() -> State {
  var sample = State {}
  sample.clutches.put("new", Private("ann", clutch_of(2)))
  sample.clutches.put("hatched", Private("ann", hatched_clutch()))
  sample
}

fn keeper_may(make_edit: fn(edit State)) -> Bool {
  is_allowed("hen", Role.keeper.rank(), make_edit)
}

fn is_allowed(user_id: Str, role: Int = 0, make_edit: fn(edit State)) -> Bool {
  before = sample_state()
  var after = copy before, tx = saved_state.fake_tx(user_id, Moment.epoch(), role)
  make_edit(edit after)
  saved_state.run_rules(before, after, edit tx)
  tx.broken_rule is none  // It's an Error, whose text() is the rule's message, or else its name.
}

test "only a keeper can set someone else's name" {
  expect is_allowed("ann", current => current.names.put("ann", "Ann"))
  expect not is_allowed("bo", current => current.names.put("ann", "Ann"))
  expect is_allowed("bo", Role.keeper.rank(), current => current.names.put("ann", "Ann"))
}

test "only a keeper can change the incubators" {
  shed = Incubator { name: "Shed", capacity: 24 }
  expect keeper_may(current => current.incubators.put("shed", shed))
  expect not is_allowed("ann", current => current.incubators.put("shed", shed))
}

test "only a keeper can change the prices and the notice" {
  expect keeper_may(current => { current.prices.per_egg = 0 })
  expect not is_allowed("ann", current => { current.prices.per_egg = 0 })
  expect not is_allowed("ann", current => { current.notice = "Pay Ann." })
}

test "only a keeper can change a clutch" {
  hatched = Private("ann", hatched_clutch())
  expect keeper_may(current => current.clutches.put("new", hatched))
  expect not is_allowed("ann", current => current.clutches.put(each("new", "another"), hatched))
}

test "a clutch keeps its owner, its eggs and its prices" {
  dearer = Clutch { ..clutch_of(2), prices: Prices { per_egg: 1, per_chick: 3 } }
  expect not keeper_may(current => current.clutches.put("new", Private("ann", dearer)))
  expect not keeper_may(current => current.clutches.put("new", Private("bo", clutch_of(2))))
  expect not keeper_may(
    current => current.clutches.put("new", Private("ann", clutch_of(each(1, 3))))
  )
  expect keeper_may(current => current.clutches.remove("new"))
  expect not keeper_may(current => current.clutches.remove("hatched"))
}

test "only a keeper can record a failure" {
  expect keeper_may(current => current.failures.put("1", outage))
  expect not is_allowed("ann", current => current.failures.put("1", outage))
}
