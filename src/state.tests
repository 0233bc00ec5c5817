// These tests break each rule in `State.rules` on purpose. The mutations never do, so nothing else
// would notice if a rule were weakened or removed.

// Returns whether the rules let `user_id` make this edit.
fn is_allowed(user_id: Str, role: Int = 0, make_edit: fn(edit State)) -> Bool {
  before = State {}
  var after = copy before, tx = saved_state.fake_tx(user_id, Moment.epoch(), role)
  make_edit(edit after)
  saved_state.run_rules(before, after, edit tx)
  tx.broken_rule is none  // It's an Error, whose text() is the rule's message, or else its name.
}

test "only a keeper can set someone else's name" {
  expect is_allowed("ann", current => current.names.put("ann", "Ann"))
  expect not is_allowed("bo", current => current.names.put("ann", "Ann"))
  expect is_allowed("bo", Role.keeper.rank(), current => current.names.put("ann", "Ann"))
}

test "only a keeper can change the incubators" {
  shed = Incubator { name: "Shed", capacity: 24 }
  expect is_allowed("hen", Role.keeper.rank(), current => current.incubators.put("shed", shed))
  expect not is_allowed("ann", current => current.incubators.put("shed", shed))
}

test "only a keeper can change the prices and the notice" {
  expect is_allowed("hen", Role.keeper.rank(), current => { current.prices.per_egg = 0 })
  expect not is_allowed("ann", current => { current.prices.per_egg = 0 })
  expect not is_allowed("ann", current => { current.notice = "Pay Ann." })
}
