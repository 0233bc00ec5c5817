// These tests break each rule in `State.rules` on purpose. The mutations never do, so nothing else
// would notice if a rule were weakened or removed.

import bytes
import ./incubation { candling, Egg, hatch, on_day }

const outage = Failure { incubator_id: "shed", at: Moment.epoch(), note: "" }

fn clutch_of(egg_count: Int) -> Clutch {
  incubation = Incubation(egg_count, "shed", Moment.epoch())
  Clutch {
    label: "Marans",
    bird: :chicken,
    prices: Prices { per_egg: 1, per_chick: 2 },
    incubation,
  }
}

fn hatched_clutch() -> Clutch {
  var clutch = Clutch { ..clutch_of(2), revision: 2 }
  clutch.incubation.add_check(hatch(21), [:hatched, :lost])
  clutch
}

fn bill_of(owner: Str, chicks: Int, waived: Int = 0) -> Private<AcceptedBill> {
  bill = Bill { prices: clutch_of(2).prices, eggs: 2, chicks, waived }
  Private(owner, AcceptedBill { bill, failures: [], at: Moment.epoch() })
}

fn request_of(owner: Str) -> Private<Request> {
  Clutch { label, bird, prices, .. } = clutch_of(2)
  Private(owner, Request { label, bird, egg_count: 2, note: "", prices, asked_at: Moment.epoch() })
}

// Ann has a request, a new clutch, two that have hatched, and one whose bill she has accepted.
fn sample_state() -> State {
  var sample = State { prices: clutch_of(2).prices }
  sample.incubators.put("shed", Incubator { name: "Shed", capacity: 12 })
  sample.requests.put("asked", request_of("ann"))
  sample.clutches.put("new", Private("ann", clutch_of(2)))
  sample.clutches.put("traveled", Private("ann", traveled_clutch()))
  sample.clutches.put("hatched", Private("ann", hatched_clutch()))
  sample.clutches.put("accepted", Private("ann", hatched_clutch()))
  sample.bills.put("accepted", bill_of("ann", chicks: 1))
  sample
}

fn keeper_may(make_edit: fn(edit State)) -> Bool {
  is_allowed("hen", Role.keeper.rank(), make_edit)
}

fn is_allowed(user_id: Str, role: Int = 0, make_edit: fn(edit State)) -> Bool {
  broken_rule(sample_state(), user_id, role, make_edit) is none
}

fn broken_rule(
  before: State,
  user_id: Str,
  role: Int,
  now: Moment = Moment.epoch(),
  make_edit: fn(edit State),
) -> Text? {
  var after = copy before, tx = saved_state.fake_tx(user_id, now, role)
  make_edit(edit after)
  saved_state.run_rules(before, after, edit tx)
  tx.broken_rule.map(rule => "{rule}")  // That's the rule's message, or else its name.
}

test "only a keeper can set someone else's name" {
  expect is_allowed("ann", current => current.names.put("ann", "Ann"))
  expect not is_allowed("bo", current => current.names.put("ann", "Ann"))
  expect is_allowed("bo", Role.keeper.rank(), current => current.names.put("ann", "Ann"))
}

test "only a keeper can change the incubators" {
  shed = Incubator { name: "Shed", capacity: 24 }
  expect keeper_may(current => current.incubators.put("shed", shed))
  expect not is_allowed("ann", current => current.incubators.put("shed", shed))
}

test "only a keeper can change the prices and the notice" {
  expect keeper_may(current => { current.prices.per_egg = 0 })
  expect not is_allowed("ann", current => { current.prices.per_egg = 0 })
  expect not is_allowed("ann", current => { current.notice = "Pay Ann." })
}

test "only a keeper can change a clutch" {
  hatched = Private("ann", hatched_clutch())
  expect keeper_may(current => current.clutches.put("new", hatched))
  expect not is_allowed("ann", current => current.clutches.put(each("new", "another"), hatched))
}

test "a clutch keeps its owner, its eggs and its prices" {
  revised = Clutch { ..clutch_of(2), revision: 2 }
  changed = each(
    Private("ann", Clutch { ..revised, prices: raised_prices }),
    Private("bo", copy revised),
    Private("ann", Clutch { ..revised, incubation: clutch_of(1).incubation }),
    Private("ann", Clutch { ..revised, incubation: clutch_of(3).incubation }),
  )

  expect broken_rule(
    sample_state(),
    "hen",
    Role.keeper.rank(),
    now => now.clutches.put("new", changed),
  ) == "a clutch keeps its owner, its eggs and its prices"
}

test "a clutch isn't removed while it has a check or a move" {
  expect keeper_may(current => current.clutches.remove("new"))
  expect not keeper_may(current => current.clutches.remove("hatched"))

  var before = sample_state(), moved = clutch_of(2)
  moved.incubation.move_to("porch", on_day(1))
  before.clutches.put("moved", Private("ann", moved))
  expect broken_rule(before, "hen", Role.keeper.rank(), current => current.clutches.remove("moved"))
    == "a clutch isn't removed while it has a check or a move"
}

const raised_prices = Prices { per_egg: 1, per_chick: 3 }

// Returns the rule that the keeper's change breaks, if she raised the prices after Ann asked.
fn rule_after_raise(make_edit: fn(edit State)) -> Text? {
  before = State { ..sample_state(), prices: raised_prices }
  broken_rule(before, "hen", Role.keeper.rank(), make_edit)
}

test "a new clutch has its request's prices, or else today's" {
  (has_request, is_raised, owner) = (each(true, false), each(true, false), each("ann", "bo"))
  clutch = if is_raised { Clutch { ..clutch_of(2), prices: raised_prices } } else { clutch_of(2) }
  broken = rule_after_raise(current => {
    current.clutches.put("added", Private(owner, clutch))
    if has_request { current.requests.remove("asked") }
  })

  is_right = if has_request { owner == "ann" and not is_raised } else { is_raised }
  expect broken
    == if is_right {
      none
    } else {
      some("a new clutch has its request's prices, or else today's")
    }
}

test "a request keeps the prices that its owner saw" {
  rule = "a request keeps the prices that its owner saw"
  raised = Private("ann", Request { ..inside(request_of("ann")), prices: raised_prices })
  expect rule_after_raise(current => current.requests.put("asked", each(raised, request_of("bo"))))
    == rule
  expect rule_after_raise(current => current.requests.put("another", request_of("ann"))) == rule
  expect rule_after_raise(current => current.requests.put("another", raised)) is none
}

test "a clutch that's put back keeps its owner and its prices" {
  (is_raised, owner) = (each(true, false), each("ann", "bo"))
  var request = copy inside(request_of(owner))
  if is_raised { request.prices = raised_prices }
  broken = rule_after_raise(current => {
    current.clutches.remove("new")
    current.requests.put("another", Private(owner, request))
  })

  expect (broken is none) == (owner == "ann" and not is_raised)
}

test "eggs only go in an incubator that's in use and has room" {
  // Two of Ann's eggs are developing in the shed, and her other six take no room.
  expect keeper_may(current => current.clutches.put("added", Private("ann", clutch_of(10))))
  expect not keeper_may(current => current.clutches.put("added", Private("ann", clutch_of(11))))
  expect not keeper_may(current => {
    for id in ["one", "another"] { current.clutches.put(id, Private("ann", clutch_of(6))) }
  })

  var moved = Clutch { ..clutch_of(2), revision: 2 }
  moved.incubation.move_to("porch", on_day(1))
  expect not keeper_may(current => current.clutches.put("new", Private("ann", moved)))
  porch = Incubator { name: "Porch", capacity: each(1, 2), is_in_use: each(true, false) }
  may_move = keeper_may(current => {
    current.incubators.put("porch", porch)
    current.clutches.put("new", Private("ann", moved))
  })

  expect may_move == (porch.capacity == 2 and porch.is_in_use)
}

// Whether the keeper may make this edit a minute and a half after the epoch, with a small porch
// that's put away. `was_set` is that of Ann's request.
fn keeper_may_later(was_set: SavedSlot? = none, make_edit: fn(edit State)) -> Bool {
  var before = sample_state()
  before.requests.put("asked", Private("ann", Request { ..inside(request_of("ann")), was_set }))
  before.incubators.put("porch", Incubator { name: "Porch", capacity: 1, is_in_use: false })
  broken_rule(before, "hen", Role.keeper.rank(), now: Moment.epoch() + 90s, make_edit) is none
}

test "only a move that's before the present minute needs no room, and it needs an incubator" {
  (place, minute) = (each("porch", "attic"), each(0, 1))
  var moved = Clutch { ..clutch_of(2), revision: 2 }
  moved.incubation.move_to(place, Moment.epoch() + 1m * minute)
  expect keeper_may_later(current => current.clutches.put("new", Private("ann", moved)))
    == (place == "porch" and minute == 0)

  set_then = Clutch { ..clutch_of(2), incubation: Incubation(2, "porch", Moment.epoch()) }
  expect not keeper_may_later(current => current.clutches.put("added", Private("ann", set_then)))
}

test "only its own put-back eggs are set in an incubator that's put away, earlier and with room" {
  (was_in, minute, eggs) = (each(none, some("shed"), some("porch")), each(0, 1), each(1, 2))
  was_set = was_in.map(incubator_id => SavedSlot { incubator_id, at: Moment.epoch() })
  incubation = Incubation(eggs, "porch", Moment.epoch() + 1m * minute)
  ends_request = each(true, false)
  may_set = keeper_may_later(was_set: was_set, current => {
    current.clutches.put("added", Private("ann", Clutch { ..clutch_of(2), incubation }))
    if ends_request { current.requests.remove("asked") }
  })

  expect may_set == (was_in == "porch" and minute == 0 and eggs == 1 and ends_request)
}

test "only a keeper can record a failure" {
  expect keeper_may(current => current.failures.put("1", outage))
  expect not is_allowed("ann", current => current.failures.put("1", outage))
}

test "a setting, a move or a failure is timed to the minute" {
  late_by = each(0s, 1ms, 59s, 1m)
  at = on_day(1) + late_by
  set_then = Clutch { ..clutch_of(2), incubation: Incubation(2, "shed", at) }
  var moved = Clutch { ..clutch_of(2), revision: 2 }
  moved.incubation.move_to("porch", at)

  is_whole = late_by == 0s or late_by == 1m
  expect keeper_may(current => current.failures.put("1", Failure { ..outage, at })) == is_whole
  expect keeper_may(current => current.clutches.put("added", Private("ann", set_then))) == is_whole
  may_move = keeper_may(current => {
    current.incubators.put("porch", Incubator { name: "Porch", capacity: 2 })
    current.clutches.put("new", Private("ann", moved))
  })

  expect may_move == is_whole
}

test "an incubator is never removed, and a failure is never edited" {
  expect not keeper_may(current => current.incubators.remove("shed"))

  var before = sample_state()
  before.failures.put("1", outage)
  (rank, later) = (Role.keeper.rank(), Failure { ..outage, at: on_day(1) })
  expect broken_rule(before, "hen", rank, current => current.failures.remove("1")) is none
  expect broken_rule(before, "hen", rank, current => current.failures.put("1", later)) is not none
}

test "a change that removes a failure does nothing else" {
  var before = sample_state()
  for id in ["1", "2"] { before.failures.put(id, outage) }
  broken = broken_rule(before, "hen", Role.keeper.rank(), current => {
    current.failures.remove("1")
    match each(0..8) {
      0 => current.incubators.put("shed", Incubator {
        name: "Shed",
        capacity: 12,
        is_in_use: false,
      })
      1 => current.failures.remove("2")
      2 => current.failures.put("3", outage)
      3 => current.clutches.remove("new")
      4 => current.requests.put("another", request_of("ann"))
      5 => current.payments.put("accepted", Moment.epoch())
      6 => current.names.put("ann", "Ann")
      else => current.notice = "The shed is mended."
    }
  })

  expect broken == "a change that removes a failure does nothing else"
}

test "an accepted bill never changes, and nor does its clutch" {
  expect not keeper_may(current => current.bills.remove("accepted"))
  expect not is_allowed("ann", current => current.bills.remove("accepted"))
  expect not is_allowed("ann", current => current.bills.put("accepted", bill_of("ann", chicks: 0)))
  expect not keeper_may(current => current.clutches.put("accepted", Private("ann", clutch_of(2))))
}

test "only an owner accepts, and only their clutch's final bill" {
  expect is_allowed("ann", current => current.bills.put("hatched", bill_of("ann", chicks: 1)))
  expect not is_allowed(
    "ann",
    current => current.bills.put("hatched", bill_of("ann", chicks: 1, waived: 1)),
  )
  expect not is_allowed("ann", current => current.bills.put("new", bill_of("ann", chicks: 0)))
  expect not keeper_may(
    current => current.bills.put("hatched", bill_of(each("ann", "hen"), chicks: 1))
  )
}

test "only an accepted bill is marked as paid, and only by a keeper" {
  expect keeper_may(current => current.payments.put("accepted", Moment.epoch()))
  expect not keeper_may(current => current.payments.put("hatched", Moment.epoch()))
  expect not is_allowed("ann", current => current.payments.put("accepted", Moment.epoch()))
}

test "a neighbor only changes their own requests" {
  expect is_allowed("ann", current => current.requests.remove("asked"))
  expect keeper_may(current => current.requests.put("another", request_of("ann")))
  expect not is_allowed("bo", current => current.requests.remove("asked"))
  expect is_allowed("bo", current => current.requests.put("another", request_of("bo")))
  expect not is_allowed("bo", current => current.requests.put("another", request_of("ann")))
}

const first_setting = SavedSlot { incubator_id: "shed", at: Moment.epoch() }

// Whether Ann, or else the keeper, may make this edit while Ann's request is as given.
fn may_edit(request: Request, is_ann: Bool, make_edit: fn(edit State)) -> Bool {
  var before = sample_state()
  before.requests.put("asked", Private("ann", request))
  (user_id, role) = if is_ann { ("ann", Role.neighbor) } else { ("hen", Role.keeper) }
  broken_rule(before, user_id, role.rank(), make_edit) is none
}

test "a request waits to be set or declined, unless its owner withdraws one that was never set" {
  (is_ann, is_declined, is_put_back) = (each(true, false), each(true, false), each(true, false))
  var request = copy inside(request_of("ann"))
  if is_declined { request.refusal = "No room." }
  if is_put_back { request.was_set = first_setting }
  expect may_edit(request, is_ann, current => current.requests.remove("asked"))
    == (is_declined or (is_ann and not is_put_back))
}

test "only a keeper declines a request, and nobody makes it forget that it was put back" {
  is_ann = each(true, false)
  request = Request { ..inside(request_of("ann")), was_set: first_setting }
  declined = Private("ann", Request { ..request, refusal: "No room." })
  expect may_edit(request, is_ann, current => current.requests.put("asked", declined)) == not is_ann
  expect not may_edit(request, is_ann, current => current.requests.put("asked", request_of("ann")))
}

// The shed failed on day 0, which waives the hatched clutch's lost egg. The porch never had its
// eggs.
fn rule_against_accepting(copied: [Failure]) -> Text? {
  var before = sample_state()
  before.failures.put("1", outage)
  before.failures.put("2", Failure { ..outage, incubator_id: "porch" })
  bill = Bill { prices: clutch_of(2).prices, eggs: 2, chicks: 1, waived: 1 }
  accepted = AcceptedBill { bill, failures: copied, at: Moment.epoch() }
  broken_rule(before, "ann", 0, current => current.bills.put("hatched", Private("ann", accepted)))
}

test "an accepted bill copies the failures that caught its eggs" {
  rule = "an accepted bill copies the failures that caught its eggs"
  expect rule_against_accepting([outage]) is none
  expect rule_against_accepting([]) == rule
  expect rule_against_accepting([outage, Failure { ..outage, incubator_id: "porch" }]) == rule
  expect rule_against_accepting([Failure { ..outage, at: on_day(1) }]) == rule
}

// In a change, the rules above would refuse such a bill first. This one also tests older rows.
test "an accepted bill's failures explain its waivers" {
  (waived, copies) = (each(0, 1, 2), each(0, 1, 2))
  bill = Bill { prices: clutch_of(2).prices, eggs: 2, chicks: 1, waived }
  accepted = AcceptedBill { bill, failures: List.filled(copies, outage), at: Moment.epoch() }
  expect accepted.explains_waivers(hatched_clutch().incubation) == (waived == min(copies, 1))
}

// ## What's true of every clutch

// Two eggs went from the shed to the porch on day 3, and back on day 5. One was found lost on day
// 7, and the other hatched on day 21.
fn traveled_clutch() -> Clutch {
  var clutch = clutch_of(2)
  clutch.incubation.move_to("porch", on_day(3))
  clutch.incubation.move_to("shed", on_day(5))
  clutch.incubation.add_check(candling(7), [:lost, :developing])
  clutch.incubation.add_check(hatch(21), [:lost, :hatched])
  clutch
}

// Returns the rule that's broken by adding that clutch with this flaw in it.
fn rule_against_adding(spoil: fn(edit Incubation)) -> Text? {
  var clutch = traveled_clutch()
  spoil(edit clutch.incubation)
  broken_rule(
    sample_state(),
    "hen",
    Role.keeper.rank(),
    current => current.clutches.put("added", Private("ann", clutch)),
  )
}

test "a sound clutch can be added" {
  expect rule_against_adding(_ => {}) is none
}

test "a clutch's checks are in order" {
  rule = "a clutch's checks are in order"
  expect rule_against_adding(clutch => clutch.checks.reverse()) == rule
  expect rule_against_adding(clutch => clutch.checks.push(hatch(21))) == rule
  expect rule_against_adding(clutch => clutch.checks.insert(0, hatch(-1))) == rule
}

test "a clutch's stays join up" {
  rule = "a clutch's stays join up"
  (which, shift) = (each(0, 1), each(-1h, 1h))
  expect rule_against_adding(clutch => { clutch.earlier_stays[which].since += shift }) == rule
  expect rule_against_adding(clutch => { clutch.earlier_stays[which].until += shift }) == rule
  expect rule_against_adding(clutch => { clutch.there_since += shift }) == rule
  expect rule_against_adding(clutch => clutch.earlier_stays.clear()) == rule
  expect rule_against_adding(clutch => {
    clutch.earlier_stays[1].until = on_day(2)
    clutch.there_since = on_day(2)
  }) == rule
}

test "a check finds each egg's fate, and only a hatch finds chicks" {
  stray: Egg =
    each(:infertile(on_day(8)), :lost(on_day(8)), :hatched(on_day(8)), :hatched(on_day(7)))
  expect rule_against_adding(clutch => { clutch.eggs[0] = stray })
    == "a check finds each egg's fate, and only a hatch finds chicks"
}

// ## How a clutch may change

fn rule_against_change(change: fn(edit Incubation), revision: Int = 2) -> Text? {
  var clutch = Clutch { ..traveled_clutch(), revision }
  change(edit clutch.incubation)
  broken_rule(
    sample_state(),
    "hen",
    Role.keeper.rank(),
    current => current.clutches.put("traveled", Private("ann", clutch)),
  )
}

test "a check can be corrected or undone, and so can a move be" {
  expect rule_against_change(clutch => { clutch.eggs[0] = :infertile(on_day(7)) }) is none
  expect rule_against_change(clutch => { clutch.checks[0].note = "It had a blood ring." }) is none
  expect rule_against_change(clutch => clutch.undo_last_check() catch _ { never }) is none
  expect rule_against_change(clutch => clutch.undo_last_move() catch _ { never }) is none
}

test "a setting, a check or a move keeps its time" {
  rule = "a setting, a check or a move keeps its time"
  expect rule_against_change(clutch => { clutch.set_at = on_day(1) }) == rule
  expect rule_against_change(clutch => { clutch.checks[0].at = on_day(8) }) == rule
  expect rule_against_change(clutch => { clutch.checks[0].kind = :hatch }) == rule
  expect rule_against_change(clutch => { clutch.earlier_stays[1].since = on_day(4) }) == rule
  expect rule_against_change(clutch => { clutch.earlier_stays[0].incubator_id = "porch" }) == rule
  expect rule_against_change(clutch => { clutch.incubator_id = "porch" }) == rule
}

test "a check never changes what another check found" {
  rule = "a check never changes what another check found"
  expect rule_against_change(clutch => { clutch.eggs[0] = :lost(on_day(21)) }) == rule
  expect rule_against_change(clutch => clutch.eggs.fill(:developing)) == rule
  expect rule_against_change(clutch => {
    clutch.checks.push(hatch(22))
    clutch.eggs[0] = each(:developing, :infertile(on_day(7)), :hatched(on_day(22)))
  }) == rule

  expect rule_against_change(clutch => {
    _ = clutch.checks.pop()
    clutch.eggs.fill(:developing)
  }) == rule
}

test "each change to a clutch raises its revision" {
  expect rule_against_change(clutch => { clutch.eggs[0] = :developing }, revision: each(0, 1))
    == "each change to a clutch raises its revision"
}

// ## Bookings

// It's for chicken eggs, in the shed.
fn booked_request(egg_count: EggCount, at: Moment) -> Request {
  Request {
    ..inside(request_of("ann")),
    egg_count,
    booking: SavedSlot { incubator_id: "shed", at },
  }
}

fn rule_against_booking(request: Request, besides: fn(edit State)) -> Text? {
  broken_rule(sample_state(), "hen", Role.keeper.rank(), current => {
    current.requests.put("another", Private("ann", request))
    besides(edit current)
  })
}

test "only a keeper makes or changes a booking" {
  (id, booked) = (each("asked", "another"), Private("ann", booked_request(2, on_day(1))))
  expect keeper_may(current => current.requests.put(id, booked))
  expect not is_allowed("ann", current => current.requests.put(id, booked))

  is_ann = each(true, false)
  changed = each(request_of("ann"), Private("ann", booked_request(2, on_day(2))))
  expect may_edit(inside(booked), is_ann, current => current.requests.put("asked", changed))
    == not is_ann
}

test "a declined or put-back request has no booking" {
  booked = booked_request(2, on_day(1))
  request = each(Request { ..booked, refusal: "No." }, Request { ..booked, was_set: first_setting })
  expect rule_against_booking(request, _ => {}) == "a declined or put-back request has no booking"
}

test "a booking changes no clutch, bill or price" {
  broken = rule_against_booking(booked_request(2, on_day(1)), current => match each(0..4) {
    0 => current.clutches.put("new", Private("ann", hatched_clutch()))
    1 => current.payments.put("accepted", Moment.epoch())
    2 => current.failures.put("1", outage)
    else => current.prices = raised_prices
  })

  expect broken == "a booking changes no clutch, bill or price"
}

test "a booking is for the next 90 days, and needs room throughout in an incubator that's in use" {
  // Two of the shed's twelve places are taken until day 23.
  for (eggs, at) in [(10, on_day(0)), (12, on_day(23)), (12, on_day(90))] {
    expect rule_against_booking(booked_request(eggs, at), _ => {}) is none
  }

  for (eggs, at) in [
    (11, on_day(23) - 1m),
    (1, on_day(0) - 1m),
    (1, on_day(90) + 1m),
    (1, on_day(1) + 1s),
  ] {
    expect rule_against_booking(booked_request(eggs, at), _ => {}) is not none
  }

  put_away = Incubator { name: "Shed", capacity: 12, is_in_use: false }
  later = Private("ann", booked_request(2, on_day(50)))
  request = booked_request(11, on_day(30))
  expect rule_against_booking(request, current => current.incubators.put("shed", put_away))
    is not none
  expect rule_against_booking(request, current => current.requests.put("asked", later)) is not none
}

// The shed holds twelve, and has two eggs and a booking for this many.
fn rule_against_setting(eggs: EggCount, booked: EggCount, request: Request) -> Text? {
  var before = sample_state()
  before.requests.put("promised", Private("ann", booked_request(booked, on_day(5))))
  before.requests.put("asked", Private("ann", request))
  broken_rule(before, "hen", Role.keeper.rank(), current => {
    current.requests.remove("asked")
    current.clutches.put("added", Private("ann", clutch_of(eggs)))
  })
}

test "new eggs never take a promised place" {
  (rule, waiting) = ("new eggs never take a promised place", copy inside(request_of("ann")))
  expect rule_against_setting(4, 6, waiting) is none
  expect rule_against_setting(5, 6, waiting) == rule
  expect rule_against_setting(5, 6, Request { ..waiting, was_set: first_setting }) is none

  // The shed is already over, and these eggs have three places of their own.
  expect rule_against_setting(3, 9, booked_request(3, on_day(0))) is none
  expect rule_against_setting(4, 9, booked_request(3, on_day(0))) == rule
}

// ## Changing a request

// Returns the rule that's broken if this user replaces Ann's request.
fn rule_against_replacing(was: Request, now: Request, user_id: Str) -> Text? {
  var before = sample_state()
  before.requests.put("asked", Private("ann", was))
  role = if user_id == "hen" { Role.keeper } else { Role.neighbor }
  broken_rule(
    before,
    user_id,
    role.rank(),
    current => current.requests.put("asked", Private("ann", now)),
  )
}

// It differs in just one of the five things that can be changed, and is marked as changed.
fn changed_copy(was: Request, which: Int) -> Request {
  var request = Request { ..was, changed_at: Moment.epoch(), revision: 2 }
  match which {
    0 => request.label = "Jumbos"
    1 => request.bird = :quail
    2 => request.egg_count = 1
    3 => request.wished_day = time.date(on_day(9))
    else => request.note = "They're late."
  }

  request
}

test "only its owner or a keeper changes a request" {
  was = each(copy inside(request_of("ann")), booked_request(2, on_day(1)))
  changed = changed_copy(was, each(0..5))
  expect rule_against_replacing(was, changed, "ann") is none
  expect rule_against_replacing(was, changed, "hen") is none
  expect rule_against_replacing(was, changed, "bo") == "a neighbor only changes their own requests"
}

test "a request isn't changed once it's declined or put back, or by booking it" {
  (waiting, booked) = (copy inside(request_of("ann")), booked_request(2, on_day(1)))
  declined = Request { ..waiting, refusal: "No room." }
  put_back = Request { ..waiting, was_set: first_setting }
  which = each(0..5)
  for (was, now) in [
    (copy declined, copy declined),
    (copy declined, copy waiting),
    (copy waiting, copy declined),
    (copy put_back, copy put_back),
    (copy waiting, copy booked),
    (copy booked, copy waiting),
    (copy booked, booked_request(2, on_day(2))),
  ] {
    expect rule_against_replacing(was, changed_copy(now, which), "hen")
      == "a request isn't changed once it's declined or put back, or by booking it"
  }
}

test "a request says when it was asked, and when it last changed" {
  was = copy inside(request_of("ann"))
  changed = changed_copy(was, each(0..5))
  for now in [
    Request { ..changed, asked_at: on_day(1) },
    Request { ..changed, changed_at: none },
    Request { ..changed, changed_at: on_day(1) },
    Request { ..changed, revision: 1 },
    Request { ..was, changed_at: Moment.epoch() },
    Request { ..was, revision: 2 },
  ] {
    expect rule_against_replacing(was, now, "ann")
      == "a request says when it was asked, and when it last changed"
  }
}

test "a neighbor can't make her booking hold more, or for longer, unless it was missed" {
  is_missed = each(true, false)
  was = booked_request(2, on_day(if is_missed { -1 } else { 1 }))
  marked = Request { ..was, changed_at: Moment.epoch(), revision: 2 }
  grown = each(Request { ..marked, egg_count: 3 }, Request { ..marked, egg_count: 1, bird: :goose })
  expect rule_against_replacing(was, grown, "ann")
    == if is_missed {
      none
    } else {
      some("only a keeper enlarges a booking, with more eggs or a slower bird")
    }
}

test "a changed request never takes a promised place" {
  // The shed holds twelve. Two eggs are in it until day 23, and ten are booked from day 25.
  var before = sample_state()
  was = booked_request(3, on_day(1))
  before.requests.put("promised", Private("bo", booked_request(10, on_day(25))))
  before.requests.put("asked", Private("ann", was))
  for (bird, egg_count, fits) in [
    (Bird.chicken, 10, true),
    (Bird.chicken, 11, false),
    (Bird.duck, 2, true),
    (Bird.duck, 3, false),
  ] {
    row = Private("ann", Request { ..changed_copy(was, 0), bird, egg_count })
    expect broken_rule(before, "hen", Role.keeper.rank(), now => now.requests.put("asked", row))
      == if fits { none } else { some("a changed request never takes a promised place") }
  }
}

// A request as it was saved before one could be changed.
data EarlierRequest {
  label: Label,
  bird: Bird,
  egg_count: EggCount,
  note: Note,
  prices: Prices,
  asked_at: Moment,
  refusal: Text? = none,
  was_set: SavedSlot? = none,
  wished_day: Date? = none,
  booking: SavedSlot? = none,
}

data Written { row: EarlierRequest }
data Reread { row: Request }

Written is bytes.Bytes
Reread is bytes.Bytes

test "a request that an earlier release saved isn't marked as changed, and can be changed" {
  Request { label, bird, egg_count, note, prices, asked_at, .. } = inside(request_of("ann"))
  row = EarlierRequest { label, bird, egg_count, note, prices, asked_at }
  opened = (bytes.try_decode<Reread>(bytes.encode(Written { row })) else never).row
  expect opened == inside(request_of("ann")) and opened.changed_at is none
  expect rule_against_replacing(opened, changed_copy(opened, each(0..5)), "ann") is none
}
