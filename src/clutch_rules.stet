// What state.stet asks of a saved clutch. None of this calls the methods that change one, or their
// helpers, since a slip in those would then be in the rules too.
import ./incubation { Check, Egg, Incubation }

// ## What's true of every clutch

pub fn has_checks_in_order(clutch: Incubation) -> Bool {
  checks = clutch.checks
  every later in 0..checks.size {
    clutch.set_at <= checks[later].at
      and every earlier in 0..later { checks[earlier].at < checks[later].at }
  }
}

// The first stay begins at the setting, and each other begins just as the one before it ends.
pub fn has_joined_stays(clutch: Incubation) -> Bool {
  stays = clutch.earlier_stays
  clutch.there_since == (stays.last()?.until else clutch.set_at) and every i in 0..stays.size {
    stays[i].since <= stays[i].until
      and stays[i].since == if i == 0 { clutch.set_at } else { stays[i - 1].until }
  }
}

// Each egg that has stopped developing has the time of one of the checks, and a chick has a
// hatch's.
pub fn has_check_for_each_finding(clutch: Incubation) -> Bool {
  clutch.eggs.all(egg => match egg {
    :developing => true
    :infertile(at) | :lost(at) => clutch.checks.any(check => check.at == at)
    :hatched(at) => clutch.checks.any(check => check.at == at and check.kind is :hatch)
  })
}
