import ../share/fates { Fate }
import ./diary { Account, Diary, Entry, round }
import ./incubation { Check, hatch, on_day }

const prices = Prices { per_egg: 0.75, per_chick: 2.00 }

fn failure(incubator_id: Str, day: Int) -> Failure {
  Failure { incubator_id, at: on_day(day), note: "" }
}

// Six eggs are set in the shed on day 1, and moved to the porch on day 18.
fn finished_clutch() -> Incubation {
  var clutch = Incubation(6, "shed", on_day(1))
  clutch.add_check(hatch(7), [
    :infertile, :lost, :developing, :developing, :developing, :developing,
  ])
  clutch.add_check(hatch(14), [:infertile, :lost, :infertile, :lost, :developing, :developing])
  clutch.move_to("porch", on_day(18))
  clutch.add_check(hatch(22), [:infertile, :lost, :infertile, :lost, :lost, :hatched])
  clutch
}

// Returns the waived eggs' numbers, which start at 1.
fn waived_by(failures: [Failure]) -> List<Int> {
  clutch = finished_clutch()
  [1, 2, 3, 4, 5, 6].filter(number => is_waived(clutch, clutch.eggs[number - 1], failures))
}

test "with no failure, every egg and every chick is charged for" {
  expect bill_for(finished_clutch(), prices, []).total() == 6.50
}

test "a failure waives the eggs that were lost after it, and no infertile one" {
  expect waived_by([failure("shed", 3)]) == [2, 4, 5]
  expect waived_by([failure("shed", 10)]) == [4, 5]
  expect waived_by([failure("porch", 20)]) == [5]
  expect bill_for(finished_clutch(), prices, [failure("shed", 10)]).total() == 5.00
}

test "a failure waives nothing if the eggs weren't in that incubator then" {
  expect waived_by([failure("shed", 0), failure("shed", 19)]) == []
  expect waived_by([failure("porch", 17), failure("porch", 23), failure("porch", 900_000)]) == []
}

test "a tie goes to the owner" {
  expect waived_by([failure("shed", each(1, 7))]) == [2, 4, 5]
  expect waived_by([failure(each("shed", "porch"), 18)]) == [5]
}

test "an egg that went through several failures, in any order, is waived once" {
  failures = [failure("porch", 20), failure("shed", 10), failure("shed", 10)]
  expect bill_for(finished_clutch(), prices, failures).waived == 2
}

test "an egg that's still developing after a failure isn't waived yet" {
  expect bill_for(Incubation(4, "shed", on_day(1)), prices, [failure("shed", 2)]).total() == 3.00
}

test "the largest clutch at the highest prices adds up" {
  var clutch = Incubation(100, "shed", on_day(1))
  clutch.add_check(hatch(22), List.filled(100, Fate.hatched))
  expect bill_for(clutch, Prices { per_egg: 100, per_chick: 100 }, []).total() == 20_000
}

type Place = shed | porch
type Position = Int where 0 <= it < 5
type Day = finds(Position, Fate) | moves_to(Place) | breaks(Place)

// The ledger never compares times. It only remembers whether the eggs have been through a failure.
test "a bill matches a ledger that's kept day by day" (days: List<Day>) {
  var clutch = Incubation(5, "shed", on_day(0)), failures = List<Failure>()
  var tray = List.filled(5, Fate.developing)
  var place = Place.shed
  var has_suffered = false
  var cents = 5 * 75
  for i, day in days {
    match day {
      :finds(position, fate) if tray[position] is :developing => {
        tray[position] = fate
        clutch.add_check(hatch(i + 1), tray)
        if fate is :hatched { cents += 200 }
        if fate is :lost and has_suffered { cents -= 75 }
      }
      :moves_to(other) if other != place and tray.has(:developing) => {
        place = other
        clutch.move_to(other.name, on_day(i + 1))
      }
      :breaks(broken) => {
        failures.insert(0, failure(broken.name, i + 1))
        if broken == place { has_suffered = true }
      }
      else => {}
    }

    expect bill_for(clutch, prices, failures).total().units == cents
  }
}

// Entries are typed in late, corrected and undone. bills.tests does the same through the server,
// with fewer runs, and accepts the bill too.
test "a bill matches the keeper's diary, however she writes it up" (entries: List<Entry>) {
  var diary = Diary {}, clutch = Incubation(3, "shed", on_day(0)), failures = List<Failure>()
  for entry in entries {
    if entry is :accepts { continue }

    var is_saved = true
    enter(edit clutch, edit failures, diary, entry) catch _ { is_saved = false }
    expect is_saved == diary.write(entry)
    expect diary.account() == Account {
      fates: clutch.eggs.map(egg => egg.fate()),
      is_waived: clutch.eggs.map(egg => is_waived(clutch, egg, failures)),
      cents: bill_for(clutch, Prices { per_egg: 0.50, per_chick: 2 }, failures).total().units,
      failures: suffered_by(clutch, failures).size,
    }
  }
}

fn enter(edit clutch: Incubation, edit failures: List<Failure>, diary: Diary, entry: Entry) {
  now = on_day(0) + 1h * diary.hour
  match entry {
    :records(kind, marks, delay) => {
      check = Check { kind, at: now - 1h * delay, note: "" }
      clutch.add_check(check, diary.tray(diary.looks.size, marks))
    }
    :corrects(n, marks) => {
      index = round(n, diary.looks.size)
      clutch.correct_check(index, diary.tray(index, marks), "")
    }
    :undoes_check => clutch.undo_last_check()
    :moves(delay) => clutch.move_to(diary.other_place().name, now - 1h * delay)
    :undoes_move => clutch.undo_last_move()
    :breaks(place, delay) =>
      failures.push(Failure { incubator_id: place.name, at: now - 1h * delay, note: "" })
    :removes_failure(n) => if not failures.is_empty() {
      _ = failures.remove(round(n, failures.size))
    }
    :puts_away(_) | :accepts => {}
  }
}
