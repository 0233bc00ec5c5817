// A slow model of one clutch's bill: the keeper's diary, read through hour by hour. It shares
// nothing with the code, and keeps no time for an egg and no stay.
import ../share/fates { CheckKind, Fate }

pub type Place = shed | porch

// How many hours before it's typed in the thing happened.
pub type Delay = Int where 0 <= it <= 3

// What the keeper says of each egg, unless another check has counted it.
pub type Marks = [Fate; 3]

// `corrects` and `removes_failure` count round the ones that are saved.
pub type Entry =
  | records(CheckKind, Marks, Delay)
  | corrects(u8, Marks)
  | undoes_check
  | moves(Delay)
  | undoes_move
  | breaks(Place, Delay)
  | removes_failure(u8)
  | puts_away(Place)
  | accepts

// `found` is :developing for each egg that this check didn't count.
pub data Look { hour: Int, kind: CheckKind, found: List<Fate> }

// `failures` is how many the owner is told of, and `missed` is how many more fees those would have
// waived if they'd all been recorded in time.
pub data Account {
  fates: List<Fate>,
  is_waived: List<Bool>,
  cents: Int,
  failures: Int,
  missed: Int = 0,
}

// Three eggs were set in the shed at hour 0, at $0.50 an egg and $2 a chick.
pub data Diary {
  hour: Int = 0,
  looks: List<Look> = [],
  moves: List<Int> = [],
  failures: List<(Place, Int)> = [],
  failures_at_acceptance: List<(Place, Int)>? = none,
}

pub fn Diary.other_place(self) -> Place {
  if @moves.size % 2 == 0 { :porch } else { :shed }
}

// The tray for the check with this index, which may be a new one.
pub fn Diary.tray(self, index: Int, marks: Marks) -> List<Fate> {
  List.filled_by(3, egg => @counted_elsewhere(index, egg) else marks[egg])
}

fn Diary.counted_elsewhere(self, index: Int, egg: Int) -> Fate? {
  for i, look in @looks {
    if i != index and look.found[egg] is not :developing { return look.found[egg] }
  }

  none
}

fn Diary.look(self, index: Int, hour: Int, kind: CheckKind, marks: Marks) -> Look? {
  found = List.filled_by(3, egg => if @counted_elsewhere(index, egg) is none {
    marks[egg]
  } else {
    Fate.developing
  })

  if kind is :candling and found.has(:hatched) { none } else { Look { hour, kind, found } }
}

fn Diary.hour_of_last_finding(self) -> Int {
  @looks.last_where(look => look.found.any(fate => fate is not :developing))?.hour else never
}

// Returns false if the entry should be refused. Either way, an hour passes.
pub fn Diary.write(edit self, entry: Entry) -> Bool {
  now = @hour
  @hour += 1
  is_about_incubator = entry is :breaks(_, _) | :removes_failure(_) | :puts_away(_)
  if @failures_at_acceptance is not none and not is_about_incubator { return false }

  is_incubating = @account().fates.has(:developing)
  match entry {
    :records(kind, marks, delay) => {
      if not is_incubating or now - delay <= (@looks.last()?.hour else -1) { return false }
      look = @look(@looks.size, now - delay, kind, marks) else return false
      @looks.push(look)
    }
    :corrects(n, marks) => {
      index = round(n, @looks.size)
      Look { hour, kind, .. } = copy (@looks.get(index) else return false)
      @looks[index] = @look(index, hour, kind, marks) else return false
    }
    :undoes_check => return @looks.pop() is not none
    :moves(delay) => {
      if now - delay < (@moves.last() else 0) { return false }
      if not is_incubating and now - delay > @hour_of_last_finding() { return false }
      @moves.push(now - delay)
    }
    :undoes_move => return @moves.pop() is not none
    :breaks(place, delay) => @failures.push((place, now - delay))
    :removes_failure(n) => if not @failures.is_empty() {
      _ = @failures.remove(round(n, @failures.size))
    }
    :puts_away(_) => {}  // The whole diary is in the past, so that changes nothing in it.
    :accepts => {
      if is_incubating { return false }
      @failures_at_acceptance = @failures
    }
  }

  true
}

pub fn round(n: u8, count: Int) -> Int { Int(n) % max(count, 1) }

pub fn Diary.account(self) -> Account {
  in_time = @failures_at_acceptance else return @read_through(@failures)
  accepted = @read_through(in_time)
  fair = @read_through(in_time + @failures.filter(failure => not in_time.has(failure)))
  Account { ..accepted, failures: fair.failures, missed: (accepted.cents - fair.cents) / 50 }
}

fn Diary.read_through(self, failures: [(Place, Int)]) -> Account {
  var account = Account {
    fates: List.filled(3, Fate.developing),
    is_waived: List.filled(3, false),
    cents: 3 * 50,
    failures: 0,
  }

  var place = Place.shed
  for hour in 0..=@hour {
    // A tie goes to the owner, so within an hour the moves come first, and the checks last.
    var visited: List<Place> = [place]
    for _ in 0..@moves.count(moved => moved == hour) {
      place = if place is :shed { :porch } else { :shed }
      visited.push(place)
    }

    if account.fates.has(:developing) {
      account.failures += failures.count(((broken, at)) => at == hour and visited.has(broken))
    }

    look = @looks.first_where(look => look.hour == hour) else continue
    for egg, fate in look.found {
      if fate is not :developing { account.fates[egg] = fate }
      if fate is :hatched { account.cents += 200 }
      if fate is :lost and account.failures > 0 {
        account.is_waived[egg] = true
        account.cents -= 50
      }
    }
  }

  account
}
