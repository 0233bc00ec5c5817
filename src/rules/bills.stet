// The rules on accepted bills and their payments.
part of state

fn keep_bill_rules(before: State, after: State, edit tx: saved_state.Tx) {
  State { clutches, bills, payments, .. } = after

  var kept = tx.keeps_rule(
    "an accepted bill never changes, and nor does its clutch",
    not edits_or_removes(before.bills, bills)
      and clutches.all_changes(before.clutches, (id, was, _) => {
        was is none or not before.bills.has(id)
      }),
  )
  proved require kept

  kept = tx.keeps_rule(
    "only an owner accepts, and only their clutch's final bill",
    bills.all_changes(before.bills, (id, _, new_row) => {
      stored = new_row else return true
      reader = private_rows.read_as(tx.user_id)
      stored.read(reader) is some(accepted)
        and clutches.get(id) is some(stored_clutch)
        and stored_clutch.read(reader) is some(clutch)
        and clutch.incubation.is_finished()
        and accepted.bill
          == billing.bill_for(clutch.incubation, clutch.prices, before.all_failures())
    }),
  )
  proved require kept

  // Its owner is shown these, so one that caught none of their eggs doesn't belong.
  kept = tx.keeps_rule(
    "an accepted bill copies the failures that caught its eggs",
    bills.all_changes(before.bills, (id, _, new_row) => {
      stored = new_row else return true
      clutches.get(id) is some(clutch)
        and inside(stored).failures
          == billing.suffered_by(inside(clutch).incubation, before.all_failures())
    }),
  )
  proved require kept

  kept = tx.keeps_rule(
    "only an accepted bill is marked as paid",
    payments.all_changes(before.payments, (id, _, _) => bills.has(id)),
  )
  proved require kept
}
