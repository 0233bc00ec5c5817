// A clutch's eggs from the moment that they're set: where they've been, and what each check found.
import calls
import ../share/fates { CheckKind, EggCount, Fate, max_eggs }

pub type Note = Text where it.char_count() <= 500, "Keep the note to 500 characters."

// An egg that has stopped developing has the time of the check that found it so.
pub type Egg = developing | infertile(Moment) | lost(Moment) | hatched(Moment)

fn Egg.found(fate: Fate, at: Moment) -> Egg {
  match fate {
    :developing => :developing
    :infertile => :infertile(at)
    :lost => :lost(at)
    :hatched => :hatched(at)
  }
}

pub fn Egg.fate(self) -> Fate {
  match self {
    :developing => :developing
    :infertile(_) => :infertile
    :lost(_) => :lost
    :hatched(_) => :hatched
  }
}

pub fn Egg.found_at(self) -> Moment? {
  match self {
    :developing => none
    :infertile(at) | :lost(at) | :hatched(at) => at
  }
}

// How the egg was counted once any check at that moment was over.
pub fn Egg.fate_at(self, moment: Moment) -> Fate {
  if @found_at() is some(found) and found <= moment { @fate() } else { :developing }
}

// Whether the check at this time may say what became of the egg.
pub fn Egg.is_open_to(self, check_at: Moment) -> Bool {
  self is :developing or @found_at() == check_at
}

pub type Eggs = List<Egg> where 1 <= it.size <= max_eggs

// No two of a clutch's checks have the same time, so that's what a check is known by.
pub data Check { kind: CheckKind, at: Moment, note: Note }

pub data Stay { incubator_id: Text, since: Moment, until: Moment }

pub data Incubation {
  set_at: Moment,
  eggs: Eggs,
  checks: List<Check> = [],
  incubator_id: Text,
  there_since: Moment,
  earlier_stays: List<Stay> = [],
}

pub fn Incubation.new(egg_count: EggCount, incubator_id: Str, set_at: Moment) -> Incubation {
  claim result.is_just_set(egg_count, incubator_id, set_at)

  Incubation {
    set_at,
    eggs: List.filled(egg_count, Egg.developing),
    incubator_id,
    there_since: set_at,
  }
}

pub spec fn Incubation.is_just_set(self, egg_count: Int, incubator_id: Str, at: Moment) -> Bool {
  @eggs.size == egg_count
    and @eggs.all(egg => egg is :developing)
    and @incubator_id == incubator_id
    and @set_at == at
    and @there_since == at
    and @checks.is_empty()
    and @earlier_stays.is_empty()
}

pub fn Incubation.developing(self) -> Int { @eggs.count(egg => egg is :developing) }

pub fn Incubation.is_finished(self) -> Bool {
  // The rules and the code both call this, so only this claim would notice a mistake in it.
  claim result == (@eggs.count(egg => egg is :developing) == 0)

  @eggs.all(egg => egg is not :developing)
}

// ## Checks
// A check comes with the fate of every egg, in order, as the keeper's tray shows them.

pub fn Incubation.add_check(edit self, check: Check, fates: [Fate]) {
  claim keeps_other_findings(old @eggs, @eggs, check.at)
  claim if check.kind is :candling { has_no_new_chicks(old @eggs, @eggs) }
  claim if fails { identical(self, old self) } else { @has_added(old self, check, fates) }

  claim succeeds == (old self).can_add(check, fates)

  if check.at < @set_at {
    fail calls.invalid("That's before the eggs were set.", field: "at")
  }

  if @checks.any(earlier => earlier.at >= check.at) {
    fail calls.invalid("Choose a time after the last check.", field: "at")
  }

  if @is_finished() {
    fail calls.invalid("None of these eggs is still developing.")
  }

  @eggs = marked(@eggs, check, fates)
  @checks.push(check)
}

pub fn Incubation.correct_check(edit self, index: Int, fates: [Fate], note: Note) {
  claim if succeeds {
    keeps_other_findings(old @eggs, @eggs, (old @checks)[index].at)
  }

  claim if (old @checks).get(index)?.kind == :candling { has_no_new_chicks(old @eggs, @eggs) }
  claim if fails { identical(self, old self) } else { @has_corrected(old self, index, fates, note) }

  claim succeeds == (old self).can_correct(index, fates)

  check = copy (@checks.get(index) else fail calls.not_found("There's no such check."))
  @eggs = marked(@eggs, check, fates)
  @checks[index].note = note
}

pub fn Incubation.undo_last_check(edit self) {
  claim if (old @checks).last() is some(last) { keeps_other_findings(old @eggs, @eggs, last.at) }
  claim succeeds == ((old @checks).size > 0)
  claim if fails { identical(self, old self) } else { @has_undone_check(old self) }

  undone = @checks.pop() else fail calls.invalid("There's no check to undo.")
  @eggs = @eggs.map(egg => if egg.is_open_to(undone.at) { Egg.developing } else { egg })
}

// While an egg is developing, a later check is saved, whatever became of the other eggs.
pub spec fn Incubation.can_add(self, check: Check, fates: [Fate]) -> Bool {
  is_later = check.at >= @set_at and @checks.all(earlier => earlier.at < check.at)
  is_later and @eggs.has(:developing) and is_sound_report(@eggs, check, fates)
}

// Any check can be corrected, whatever the other checks found.
pub spec fn Incubation.can_correct(self, index: Int, fates: [Fate]) -> Bool {
  @checks.get(index) is some(saved) and is_sound_report(@eggs, saved, fates)
}

// The check comes after the others, and the eggs that it found have its time.
pub spec fn Incubation.has_added(self, was: Incubation, check: Check, fates: [Fate]) -> Bool {
  @checks == was.checks + [check]
    and is_marked(was.eggs, @eggs, fates, check.at)
    and @has_same_stays(was)
}

// The check keeps its kind and its time, and the eggs that it now finds have that time.
pub spec fn Incubation.has_corrected(
  self,
  was: Incubation,
  index: Int,
  fates: [Fate],
  note: Str,
) -> Bool {
  0 <= index < was.checks.size
    and @checks.size == was.checks.size
    and @checks[index].note == note
    and is_marked(was.eggs, @eggs, fates, was.checks[index].at)
    and @has_same_stays(was)
    and every i in 0..was.checks.size {
      @checks[i].kind == was.checks[i].kind
        and @checks[i].at == was.checks[i].at
        and (i == index or @checks[i] == was.checks[i])
    }
}

// The last check is gone, the eggs that it found are developing again, and no other egg changes.
pub spec fn Incubation.has_undone_check(self, was: Incubation) -> Bool {
  was.checks.last() is some(last)
    and @checks == was.checks[..was.checks.size - 1]
    and @has_same_stays(was)
    and @eggs.size == was.eggs.size
    and every i in 0..was.eggs.size {
      match was.eggs[i] {
        :infertile(found) | :lost(found) | :hatched(found) if found == last.at =>
          @eggs[i] is :developing
        else => @eggs[i] == was.eggs[i]
      }
    }
}

spec fn Incubation.has_same_stays(self, was: Incubation) -> Bool {
  identical(self, Incubation { ..was, eggs: @eggs, checks: @checks })
}

// What another check found stays. Every other egg has the fate that the keeper gave it, and this
// check's time, which is what its waiver goes by.
spec fn is_marked(before: [Egg], after: [Egg], fates: [Fate], check_at: Moment) -> Bool {
  after.size == before.size and fates.size == before.size and every i in 0..before.size {
    if before[i] is :infertile(found) | :lost(found) | :hatched(found) and found != check_at {
      after[i] == before[i]
    } else {
      match fates[i] {
        :developing => after[i] is :developing
        :infertile => after[i] == :infertile(check_at)
        :lost => after[i] == :lost(check_at)
        :hatched => after[i] == :hatched(check_at)
      }
    }
  }
}

// No egg is added or dropped, and what any other check found stays just as it was.
spec fn keeps_other_findings(before: [Egg], after: [Egg], check_at: Moment) -> Bool {
  after.size == before.size and every i in 0..before.size {
    if before[i] is :infertile(found) | :lost(found) | :hatched(found) and found != check_at {
      after[i] == before[i]
    }
  }
}

spec fn has_no_new_chicks(before: [Egg], after: [Egg]) -> Bool {
  after.size == before.size and every i in 0..before.size {
    if after[i] is :hatched(_) { after[i] == before[i] }
  }
}

// It repeats what the other checks found. Any other egg may have any fate, but only a hatch finds
// chicks.
spec fn is_sound_report(eggs: [Egg], check: Check, fates: [Fate]) -> Bool {
  fates.size == eggs.size and every i in 0..eggs.size {
    match eggs[i] {
      :infertile(found) if found != check.at => fates[i] is :infertile
      :lost(found) if found != check.at => fates[i] is :lost
      :hatched(found) if found != check.at => fates[i] is :hatched
      else => check.kind is :hatch or fates[i] is not :hatched
    }
  }
}

fn marked(eggs: Eggs, check: Check, fates: [Fate]) -> Eggs {
  claim if succeeds { keeps_other_findings(eggs, result, check.at) }

  // Each egg ends up as the keeper said.
  claim if succeeds {
    result.size == fates.size and every i in 0..fates.size { result[i].fate() == fates[i] }
  }

  if fates.size != eggs.size {
    fail calls.invalid("Say what became of each of the {eggs.size} eggs.")
  }

  for i, egg in eggs {
    // The tray repeats what the other checks found, and this one isn't finding that again.
    is_repeated = not egg.is_open_to(check.at) and egg.fate() == fates[i]
    if not is_repeated and not check.kind.can_find(fates[i]) {
      fail calls.invalid("To count chicks, record a hatch.")
    }
  }

  for i, egg in eggs {
    if not egg.is_open_to(check.at) and egg.fate() != fates[i] {
      fail calls.invalid("Another check has already counted egg {i + 1} as {egg.fate().name}.")
    }
  }

  List.filled_by(eggs.size, i => {
    if eggs[i].is_open_to(check.at) { Egg.found(fates[i], check.at) } else { eggs[i] }
  })
}

// ## Where the eggs have been

pub fn Incubation.move_to(edit self, incubator_id: Str, at: Moment) {
  claim identical(@eggs, old @eggs)
  claim if succeeds { @was_in(incubator_id, at) }
  claim succeeds == (old self).can_move(incubator_id, at)
  claim if fails { identical(self, old self) } else { @has_moved(old self, incubator_id, at) }

  // A move can't take away the waiver for a failure that came before it, or give one.
  claim every place: Text {
    every earlier: Moment {
      if earlier < at { @was_in(place, earlier) == (old self).was_in(place, earlier) }
    }
  }

  if @eggs.all(egg => egg.found_at() is some(found) and found < at) {
    fail calls.invalid("That's after the check that finished this clutch.", field: "at")
  }

  if incubator_id == @incubator_id { fail calls.invalid("The eggs are already there.") }
  if at < @there_since {
    fail calls.invalid("That's before the eggs went into their present incubator.", field: "at")
  }

  @earlier_stays.push(Stay { incubator_id: @incubator_id, since: @there_since, until: at })
  @incubator_id = incubator_id
  @there_since = at
}

pub fn Incubation.undo_last_move(edit self) {
  claim succeeds == ((old @earlier_stays).size > 0)
  claim if fails { identical(self, old self) } else { @has_undone_move(old self) }

  stay = @earlier_stays.pop() else fail calls.invalid("There's no move to undo.")
  @incubator_id = stay.incubator_id
  @there_since = stay.since
}

// Eggs can be moved at any time up to the check that finished the clutch, whenever that's entered.
pub spec fn Incubation.can_move(self, incubator_id: Str, at: Moment) -> Bool {
  was_finished = every egg in @eggs {
    egg is :infertile(found) | :lost(found) | :hatched(found) and found < at
  }

  not was_finished and incubator_id != @incubator_id and at >= @there_since
}

// The stay that has just ended comes after the earlier ones, and nothing else changes.
pub spec fn Incubation.has_moved(self, was: Incubation, incubator_id: Str, at: Moment) -> Bool {
  @incubator_id == incubator_id
    and @there_since == at
    and @earlier_stays
      == was.earlier_stays
        + [Stay { incubator_id: was.incubator_id, since: was.there_since, until: at }]
    and @has_same_checks(was)
}

// The eggs are back in their last stay, as if it had never ended.
pub spec fn Incubation.has_undone_move(self, was: Incubation) -> Bool {
  was.earlier_stays.last() is some(last)
    and @incubator_id == last.incubator_id
    and @there_since == last.since
    and @earlier_stays == was.earlier_stays[..was.earlier_stays.size - 1]
    and @has_same_checks(was)
}

spec fn Incubation.has_same_checks(self, was: Incubation) -> Bool {
  @set_at == was.set_at and identical(@eggs, was.eggs) and identical(@checks, was.checks)
}

// At the very moment of a move, the clutch counts as being in both incubators.
pub fn Incubation.was_in(self, incubator_id: Str, at: Moment) -> Bool {
  (incubator_id == @incubator_id and @there_since <= at)
    or @earlier_stays.any(
      stay => stay.incubator_id == incubator_id and stay.since <= at <= stay.until
    )
}
