pub fn on_day(day: Int) -> Moment { Moment.epoch() + 24h * day }

pub fn candling(day: Int) -> Check { Check { kind: :candling, at: on_day(day), note: "" } }
pub fn hatch(day: Int) -> Check { Check { kind: :hatch, at: on_day(day), note: "" } }

// Three eggs went into the shed on day 1, and the first was found infertile on day 7.
fn candled() -> Incubation {
  var clutch = Incubation(3, "shed", on_day(1))
  clutch.add_check(candling(7), [:infertile, :developing, :developing])
  clutch
}

test "each egg keeps the time of the check that found it" {
  var clutch = candled()
  clutch.add_check(hatch(21), [:infertile, :hatched, :developing])
  expect not clutch.is_finished()
  clutch.add_check(hatch(23), [:infertile, :hatched, :lost])
  expect clutch.eggs == [:infertile(on_day(7)), :hatched(on_day(21)), :lost(on_day(23))]
  expect clutch.eggs.map(egg => egg.fate_at(on_day(21))) == [:infertile, :hatched, :developing]
  expect clutch.is_finished()
  expect clutch.add_check(hatch(24), [:infertile, :hatched, :lost]) fails e
    and e.message == "None of these eggs is still developing."
}

test "a check can't count an egg again, leave one out or add one" {
  var clutch = candled()
  expect clutch.add_check(candling(14), [each(:lost, :developing), :lost, :lost]) fails e
    and e.message == "Another check has already counted egg 1 as infertile."
  expect clutch.add_check(candling(14), List.filled(each(0, 2, 4), Fate.infertile)) fails e
    and e.message == "Say what became of each of the 3 eggs."
  expect clutch == candled()
}

test "a candling can't find chicks" {
  var clutch = candled()
  expect clutch.add_check(candling(14), [:infertile, :hatched, :lost]) fails e
    and e.message == "To count chicks, record a hatch."
}

test "checks come in order, after the setting" {
  var clutch = candled()
  expect clutch.add_check(candling(0), [:infertile, :lost, :lost]) fails e
    and e.message == "That's before the eggs were set."
  expect clutch.add_check(candling(each(6, 7)), [:infertile, :lost, :lost]) fails e
    and e.message == "Choose a time after the last check."
}

test "a correction keeps its check's time, and leaves a later check's eggs alone" {
  var clutch = candled()
  clutch.add_check(candling(14), [:infertile, :developing, :lost])
  clutch.correct_check(0, [:developing, :lost, :lost], "Misread the pencil")
  expect clutch.eggs == [:developing, :lost(on_day(7)), :lost(on_day(14))]
  expect clutch.correct_check(0, [:developing, :lost, :infertile], "") fails e
    and e.message.contains("egg 3")
  expect clutch.correct_check(each(-1, 2), [:lost, :lost, :lost], "") fails e
    and e.kind is :not_found
}

test "undoing a check takes back just what it found" (second: Fate, third: Fate) {
  var clutch = candled()
  clutch.add_check(hatch(21), [:infertile, second, third])
  clutch.undo_last_check()
  expect clutch == candled()
}

test "a clutch is in an incubator from when it goes in until it's moved" {
  var clutch = candled()
  clutch.move_to("porch", on_day(3))
  clutch.move_to("shed", on_day(5))
  days = [0, 1, 2, 3, 4, 5, 6]
  expect days.filter(day => clutch.was_in("shed", on_day(day))) == [1, 2, 3, 5, 6]
  expect days.filter(day => clutch.was_in("porch", on_day(day))) == [3, 4, 5]
  expect clutch.move_to("porch", on_day(4)) fails e and e.message.contains("before")
  expect clutch.move_to("shed", on_day(6)) fails e and e.message == "The eggs are already there."
}

test "undoing the moves retraces them, back to the setting" {
  var clutch = candled()
  clutch.move_to("porch", on_day(3))
  on_porch = copy clutch
  clutch.move_to("attic", on_day(each(3, 9)))
  clutch.undo_last_move()
  expect clutch == on_porch
  clutch.undo_last_move()
  expect clutch == candled()
  expect clutch.undo_last_move() fails e and e.message == "There's no move to undo."
}
