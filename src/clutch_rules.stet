// What state.stet asks of a saved clutch. None of this calls the methods that change one, or their
// helpers, since a slip in those would then be in the rules too.
import ./incubation { Check, Egg, Incubation }

// ## What's true of every clutch

pub fn has_checks_in_order(clutch: Incubation) -> Bool {
  checks = clutch.checks
  every later in 0..checks.size {
    clutch.set_at <= checks[later].at
      and every earlier in 0..later { checks[earlier].at < checks[later].at }
  }
}

// The first stay begins at the setting, and each other begins just as the one before it ends.
pub fn has_joined_stays(clutch: Incubation) -> Bool {
  stays = clutch.earlier_stays
  clutch.there_since == (stays.last()?.until else clutch.set_at) and every i in 0..stays.size {
    stays[i].since <= stays[i].until
      and stays[i].since == if i == 0 { clutch.set_at } else { stays[i - 1].until }
  }
}

// Each egg that has stopped developing has the time of one of the checks, and a chick has a
// hatch's.
pub fn has_check_for_each_finding(clutch: Incubation) -> Bool {
  clutch.eggs.all(egg => match egg {
    :developing => true
    :infertile(at) | :lost(at) => clutch.checks.any(check => check.at == at)
    :hatched(at) => clutch.checks.any(check => check.at == at and check.kind is :hatch)
  })
}

// ## How a clutch may change

// Checks and moves are added or undone at the end, and those that remain keep their times.
pub fn keeps_times(was: Incubation, now: Incubation) -> Bool {
  now.set_at == was.set_at
    and every i in 0..min(was.checks.size, now.checks.size) {
      now.checks[i].at == was.checks[i].at and now.checks[i].kind == was.checks[i].kind
    }
    and every i in 0..=min(was.earlier_stays.size, now.earlier_stays.size) {
      arrival(now, i) == arrival(was, i)
    }
}

// Where and when the stay with this index began, counting the present one as the last.
fn arrival(clutch: Incubation, index: Int) -> (Str, Moment) {
  if clutch.earlier_stays.get(index) is some(stay) {
    (stay.incubator_id, stay.since)
  } else {
    (clutch.incubator_id, clutch.there_since)
  }
}

// The eggs that change all belong to one check, which is the one that's added, undone or corrected.
pub fn keeps_other_findings(was: Incubation, now: Incubation) -> Bool {
  if now.checks.size == was.checks.size {
    now.eggs == was.eggs or was.checks.any(check => is_work_of(check, was.eggs, now.eggs))
  } else {
    longer = if now.checks.size > was.checks.size { now.checks } else { was.checks }
    longer.last() is some(check) and is_work_of(check, was.eggs, now.eggs)
  }
}

fn is_work_of(check: Check, before: [Egg], after: [Egg]) -> Bool {
  after.size == before.size and every i in 0..before.size {
    after[i] == before[i] or (belongs_to(check, before[i]) and belongs_to(check, after[i]))
  }
}

fn belongs_to(check: Check, egg: Egg) -> Bool {
  match egg {
    :developing => true
    :infertile(at) | :lost(at) | :hatched(at) => at == check.at
  }
}
