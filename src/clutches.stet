// The clutches as their owners and the keeper see them.
import calls { Seen }
import server/backend { Staff, User }
import server/private_rows { Private }
import ../share/birds { Bird }
import ../share/fates { Fate }
import ../share/money { Bill, Stage }
import ./access
import ./access { Opened }
import ./account { Owner }
import ./billing { Failure }
import ./history { Event }
import ./incubation { Incubation }
import ./incubators
import ./roles
import ./state { AcceptedBill, Clutch, State }

pub data Summary {
  key id: Text,
  label: Text,
  owner: Owner,
  bird: Bird,
  set_at: Moment,
  last_checked: Moment?,
  incubator: Text,
  fates: List<Fate>,
  bill: Bill,
  stage: Stage,
}

// `found_by` is the index of the check that found that it had stopped developing.
pub data ShownEgg { fate: Fate, found_by: Int?, is_waived: Bool }

// The page passes this back with a change, which is refused if the clutch has changed since.
pub data Version { id: Text, revision: Int }

pub data Detail {
  version: Version,
  summary: Summary,
  eggs: List<ShownEgg>,
  events: List<Event>,
  missed_waivers: Int,  // how many fees were charged because a failure came after the acceptance
  accepted_at: Moment?,
  paid_at: Moment?,
  may_change: Bool,
  may_accept: Bool,
  may_mark_paid: Bool,
}

// Gives a neighbor's own clutches, or everyone's to a keeper, with the last one that was set first.
export query list(user: User, db: State) -> List<Summary> {
  claim succeeds and every summary in result { is_true_summary(db, summary.id, summary) }
  claim succeeds and every id: Text {
    if db.clutches.row(id)?.owner == user.id {
      any summary in result { summary.id == id }
    }
  }

  summaries = access.visible(db.clutches, user).map(clutch => summarize(db, user, clutch))
  summaries.sorted_by(summary => summary.set_at).reversed()
}

export query get(user: User, db: State, id: Text) -> Detail {
  claim succeeds
    == (db.clutches.row(id) is some(stored)
      and (stored.owner == user.id or roles.is_keeper(user.role)))
  claim if succeeds { is_true_summary(db, id, result.summary) }

  // The eggs that are marked as waived are the ones that the bill has taken off.
  claim if succeeds and db.saved_clutch(id) is some(saved) and db.has_one_owner(id) {
    spec counted = db.saved_bill(id)?.failures else db.all_failures()
    result.eggs.size == saved.incubation.eggs.size and every i, egg in saved.incubation.eggs {
      result.eggs[i].fate == egg.fate()
        and result.eggs[i].is_waived == billing.is_waived(saved.incubation, egg, counted)
    }
  }

  claim if succeeds and db.saved_clutch(id) is some(saved) and db.has_one_owner(id) {
    spec counted = db.saved_bill(id)?.failures else db.all_failures()
    result.missed_waivers == billing.missed_waivers(saved.incubation, counted, db.all_failures())
  }

  claim if succeeds and db.saved_clutch(id) is some(saved) and db.has_one_owner(id) {
    spec told = failures_to_tell(db.saved_bill(id), db.all_failures())
    history.tells_of(result.events, saved.incubation, told)
  }

  clutch = access.clutch(db, user, id)
  incubation = clutch.row.incubation
  accepted = access.accepted_bill(db, user, id)
  failures = accepted?.failures else db.all_failures()
  Detail {
    version: Version { id, revision: clutch.row.revision },
    summary: summarize(db, user, clutch),
    eggs: incubation.eggs.map(egg => ShownEgg {
      fate: egg.fate(),
      found_by: incubation.checks.find_where(check => egg.found_at() == check.at),
      is_waived: billing.is_waived(incubation, egg, failures),
    }),
    events: history.events(
      db.incubators,
      incubation,
      failures_to_tell(accepted, db.all_failures()),
    ),
    missed_waivers: billing.missed_waivers(incubation, failures, db.all_failures()),
    accepted_at: accepted?.at,
    paid_at: db.payments.get(id),
    may_change: access.may_change_clutches(user) and accepted is none,
    may_accept: access.may_accept(user, clutch) and stage_of(db, clutch) is :billed,
    may_mark_paid: access.may_mark_paid(user) and accepted is not none,
  }
}

// An accepted bill keeps its own copies, even of those that have been removed since.
fn failures_to_tell(accepted: AcceptedBill?, recorded: [Failure]) -> List<Failure> {
  claim every failure: Failure {
    result.has(failure)
      == (recorded.has(failure) or (accepted is some(bill) and bill.failures.has(failure)))
  }

  copies = accepted?.failures else []
  copies + recorded.filter(failure => not copies.has(failure))
}

// This is public only for a proof in privacy.stet.
pub fn summarize(db: State, user: User, clutch: Opened<Clutch>) -> Summary {
  claim result.id == clutch.id
  claim if access.is_opened(db.clutches, user, clutch) { is_true_summary(db, clutch.id, result) }

  Clutch { label, bird, prices, incubation, .. } = clutch.row
  Summary {
    id: clutch.id,
    label,
    owner: Owner(db, clutch.owner_id),
    bird,
    set_at: incubation.set_at,
    last_checked: incubation.checks.last()?.at,
    incubator: incubators.name_of(db.incubators, incubation.incubator_id),
    fates: incubation.eggs.map(egg => egg.fate()),
    bill: access.accepted_bill(db, user, clutch.id)?.bill
      else billing.bill_for(incubation, prices, db.all_failures()),
    stage: stage_of(db, clutch),
  }
}

// It has the saved eggs' fates. Its bill is the one that was accepted, whatever has failed since.
spec fn is_true_summary(db: State, id: Str, summary: Summary) -> Bool {
  db.saved_clutch(id) is some(clutch)
    and summary.id == id
    and summary.fates == clutch.incubation.eggs.map(egg => egg.fate())
    and if db.saved_bill(id) is some(accepted) {
      not db.has_one_owner(id) or summary.bill == accepted.bill
    } else {
      summary.bill == billing.bill_for(clutch.incubation, clutch.prices, db.all_failures())
    }
}

fn stage_of(db: State, clutch: Opened<Clutch>) -> Stage {
  if db.payments.has(clutch.id) { return :paid }
  if db.bills.has(clutch.id) { return :accepted }
  if clutch.row.incubation.is_finished() { :billed } else { :incubating }
}

// ## Changing a clutch

// It's none if the bill has been accepted, or the clutch has changed since the screen showed it.
pub spec fn changeable(db: State, seen: Version) -> Incubation? {
  clutch = try db.saved_clutch(seen.id)
  if clutch.revision == seen.revision and db.bills.row(seen.id) is none {
    clutch.incubation
  } else {
    none
  }
}

// No other clutch changes, and this one only has that done to its eggs, in a new revision.
pub spec fn changes_only(
  before: State,
  after: State,
  id: Str,
  is_done: fn(Incubation, Incubation) -> Bool,
) -> Bool {
  after.clutches.differs_only_at(before.clutches, id)
    and after.clutches.row(id)?.owner == before.clutches.row(id)?.owner
    and before.saved_clutch(id) is some(was)
    and after.saved_clutch(id) is some(now)
    and now.revision > was.revision
    and identical(now, Clutch { ..was, incubation: now.incubation, revision: now.revision })
    and is_done(was.incubation, now.incubation)
}

pub fn open_to_change(staff: Staff, db: State, seen: Seen<Version>) -> Opened<Clutch> {
  id = seen.value.id
  clutch = access.clutch(db, User.of_staff(staff), id)
  if db.bills.has(id) {
    fail calls.invalid("Its owner has accepted the bill, so this clutch can't change.")
  }

  seen.check_unchanged(Version { id, revision: clutch.row.revision })
  clutch
}

pub fn change_clutch(
  staff: Staff,
  edit db: State,
  seen: Seen<Version>,
  change: fn(edit Incubation) fails calls.CallError,
) {
  Opened { id, owner_id, row } = open_to_change(staff, db, seen)
  var incubation = row.incubation
  change(edit incubation)
  db.clutches.put(id, Private(owner_id, Clutch { ..row, incubation, revision: row.revision + 1 }))
}
