// An owner accepts a bill, and the keeper then notes that it's been paid.
import calls { Seen }
import server/backend { Now, Staff, User }
import server/private_rows { Private }
import ../share/money { Bill }
import ./access
import ./billing
import ./state { AcceptedBill, State }

// allow(mass-assignment): The bill that was seen is only compared.
export mutation accept(user: User, now: Now, edit db: State, id: Text, seen: Seen<Bill>) {
  // An owner can always accept their clutch's final bill, and what's saved is the one that they
  // saw.
  claim succeeds == is_theirs_to_accept(old db, user, id, seen.value)
  claim if succeeds {
    db.saved_bill(id)?.bill == seen.value and db.bills.differs_only_at(old db.bills, id)
  }

  clutch = access.clutch(db, user, id)
  if not access.may_accept(user, clutch) {
    fail calls.forbidden("Only its owner can accept a bill.")
  }

  if db.bills.has(id) { fail calls.invalid("You've already accepted this bill.") }

  incubation = clutch.row.incubation
  if not incubation.is_finished() {
    fail calls.invalid("The bill isn't final while eggs are still developing.")
  }

  failures = db.all_failures()
  bill = billing.bill_for(incubation, clutch.row.prices, failures)
  seen.check_unchanged(bill)

  suffered = billing.suffered_by(incubation, failures)
  db.bills.insert(id, Private(clutch.owner_id, AcceptedBill { bill, failures: suffered, at: now }))
}

spec fn is_theirs_to_accept(db: State, user: User, id: Str, bill: Bill) -> Bool {
  db.clutches.row(id)?.owner == user.id
    and db.bills.row(id) is none
    and db.saved_clutch(id) is some(clutch)
    and not clutch.incubation.eggs.has(:developing)
    and bill == billing.bill_for(clutch.incubation, clutch.prices, db.all_failures())
}

export mutation set_paid(_: Staff, now: Now, edit db: State, id: Text, is_paid: Bool) {
  claim succeeds == ((old db).bills.row(id) is not none)
  claim if succeeds { (db.payments.row(id) is not none) == is_paid }
  claim db.payments.differs_only_at(old db.payments, id)

  if not db.bills.has(id) {
    fail calls.invalid("Its owner has to accept the bill first.")
  }

  if not is_paid {
    db.payments.remove(id)
  } else if not db.payments.has(id) {
    db.payments.insert(id, now)
  }
}
