// An owner accepts a bill, and the keeper then notes that it's been paid.
import calls { Seen }
import server/backend { Now, Staff, User }
import server/private_rows { Private }
import ../share/money { Bill }
import ./access
import ./billing
import ./state { AcceptedBill, State }

// allow(mass-assignment): The bill that was seen is only compared.
export mutation accept(user: User, now: Now, edit db: State, id: Text, seen: Seen<Bill>) {
  clutch = access.clutch(db, user, id)
  if not access.may_accept(user, clutch) {
    fail calls.forbidden("Only its owner can accept a bill.")
  }

  if db.bills.has(id) { fail calls.invalid("You've already accepted this bill.") }

  incubation = clutch.row.incubation
  if not incubation.is_finished() {
    fail calls.invalid("The bill isn't final while eggs are still developing.")
  }

  failures = db.all_failures()
  bill = billing.bill_for(incubation, clutch.row.prices, failures)
  seen.check_unchanged(bill)

  suffered = billing.suffered_by(incubation, failures)
  db.bills.insert(id, Private(clutch.owner_id, AcceptedBill { bill, failures: suffered, at: now }))
}

export mutation set_paid(_: Staff, now: Now, edit db: State, id: Text, is_paid: Bool) {
  if not db.bills.has(id) {
    fail calls.invalid("Its owner has to accept the bill first.")
  }

  if not is_paid {
    db.payments.remove(id)
  } else if not db.payments.has(id) {
    db.payments.insert(id, now)
  }
}
