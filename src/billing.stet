// Works out a clutch's bill from where its losses happened. No waiver is saved, so it makes no
// difference whether a failure is recorded before or after the checks that followed it.
import ../share/money { Bill, Prices }
import ./incubation { Egg, Incubation, Note }

pub data Failure { incubator_id: Text, at: Moment, note: Note }

// Whether this egg of the clutch was still developing in the incubator when that failed.
pub fn Failure.caught(self, clutch: Incubation, egg: Egg) -> Bool {
  clutch.was_in(@incubator_id, @at) and @at <= (egg.found_at() else @at)
}

pub fn is_waived(clutch: Incubation, egg: Egg, failures: [Failure]) -> Bool {
  claim result == was_lost_after_failure(clutch, egg, failures)

  // An infertile egg never earns a waiver, whatever has failed, and whenever.
  claim if egg is :infertile(_) { not result }

  egg is :lost(_) and failures.any(failure => failure.caught(clutch, egg))
}

// This states the rule without the code's helpers, so that a slip in one of those is noticed.
spec fn was_lost_after_failure(clutch: Incubation, egg: Egg, failures: [Failure]) -> Bool {
  egg is :lost(found_at) and any failure in failures {
    failure.at <= found_at
      and ((failure.incubator_id == clutch.incubator_id and clutch.there_since <= failure.at)
        or any stay in clutch.earlier_stays {
          failure.incubator_id == stay.incubator_id and stay.since <= failure.at <= stay.until
        })
  }
}

pub fn bill_for(clutch: Incubation, prices: Prices, failures: [Failure]) -> Bill {
  claim result.prices == prices and result.eggs == clutch.eggs.size
  claim result.chicks == clutch.eggs.count(egg => egg is :hatched(_))
  claim result.waived == clutch.eggs.count(egg => was_lost_after_failure(clutch, egg, failures))

  // However many failures there are, no fee is waived twice, and the keeper never ends up owing.
  claim result.waived <= clutch.eggs.count(egg => egg is :lost(_))
  claim result.total() >= 0

  Bill {
    prices,
    eggs: clutch.eggs.size,
    chicks: clutch.eggs.count(egg => egg is :hatched(_)),
    waived: clutch.eggs.count(egg => is_waived(clutch, egg, failures)),
  }
}
