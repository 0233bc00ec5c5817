// Works out a clutch's bill from where its losses happened. No waiver is saved, so it makes no
// difference whether a failure is recorded before or after the checks that followed it.
import ../share/money { Bill, Prices }
import ./incubation { Egg, Incubation, Note }

pub data Failure { incubator_id: Text, at: Moment, note: Note }

// Whether this egg of the clutch was still developing in the incubator when that failed.
pub fn Failure.caught(self, clutch: Incubation, egg: Egg) -> Bool {
  // This also decides which failures an owner is told of, so it has a claim for every kind of egg.
  claim result
    == (was_there(clutch, self)
      and not (egg is :infertile(found_at) | :lost(found_at) | :hatched(found_at)
        and found_at < @at))

  clutch.was_in(@incubator_id, @at) and @at <= (egg.found_at() else @at)
}

pub fn is_waived(clutch: Incubation, egg: Egg, failures: [Failure]) -> Bool {
  claim result == was_lost_after_failure(clutch, egg, failures)

  // An infertile egg never earns a waiver, whatever has failed, and whenever.
  claim if egg is :infertile(_) { not result }

  egg is :lost(_) and failures.any(failure => failure.caught(clutch, egg))
}

// This states the rule without the code's helpers, so that a slip in one of those is noticed.
spec fn was_lost_after_failure(clutch: Incubation, egg: Egg, failures: [Failure]) -> Bool {
  egg is :lost(found_at)
    and any failure in failures { failure.at <= found_at and was_there(clutch, failure) }
}

spec fn was_there(clutch: Incubation, failure: Failure) -> Bool {
  (failure.incubator_id == clutch.incubator_id and clutch.there_since <= failure.at)
    or any stay in clutch.earlier_stays {
      failure.incubator_id == stay.incubator_id and stay.since <= failure.at <= stay.until
    }
}

// The failures that caught at least one of the clutch's eggs.
pub fn suffered_by(clutch: Incubation, failures: [Failure]) -> List<Failure> {
  claim every failure: Failure {
    result.has(failure)
      == (failures.has(failure) and any egg in clutch.eggs { failure.caught(clutch, egg) })
  }

  // They waive just the eggs that all of the failures do.
  claim every egg in clutch.eggs {
    was_lost_after_failure(clutch, egg, result) == was_lost_after_failure(clutch, egg, failures)
  }

  claim clutch.eggs.count(egg => is_waived(clutch, egg, result))
    == clutch.eggs.count(egg => is_waived(clutch, egg, failures))

  failures.filter(failure => clutch.eggs.any(egg => failure.caught(clutch, egg)))
}

// How many fees a bill that went by `counted` has charged, which `failures` would have waived.
pub fn missed_waivers(clutch: Incubation, counted: [Failure], failures: [Failure]) -> Int {
  claim result == clutch.eggs.count(egg => {
    was_lost_after_failure(clutch, egg, failures)
      and not was_lost_after_failure(clutch, egg, counted)
  })

  // However many failures there are, nobody is told of a fee that they weren't charged.
  claim result + clutch.eggs.count(egg => is_waived(clutch, egg, counted))
    <= clutch.eggs.count(egg => egg is :lost(_))

  clutch.eggs.count(egg => is_waived(clutch, egg, failures) and not is_waived(clutch, egg, counted))
}

pub fn bill_for(clutch: Incubation, prices: Prices, failures: [Failure]) -> Bill {
  claim result.prices == prices and result.eggs == clutch.eggs.size
  claim result.chicks == clutch.eggs.count(egg => egg is :hatched(_))
  claim result.waived == clutch.eggs.count(egg => was_lost_after_failure(clutch, egg, failures))

  // However many failures there are, no fee is waived twice, and the keeper never ends up owing.
  claim result.waived <= clutch.eggs.count(egg => egg is :lost(_))
  claim result.total() >= 0

  Bill {
    prices,
    eggs: clutch.eggs.size,
    chicks: clutch.eggs.count(egg => egg is :hatched(_)),
    waived: clutch.eggs.count(egg => is_waived(clutch, egg, failures)),
  }
}
