// The rules on incubators: what may go in one, and its failures.
part of state

fn keep_incubator_rules(before: State, after: State, edit tx: saved_state.Tx) {
  State { incubators, requests, clutches, .. } = after

  var kept = tx.keeps_rule(
    "a setting, or a move made now, needs room",
    clutches.all_changes(before.clutches, (_, old_row, new_row) => {
      (incubator_id, at) = arrival(old_row, new_row) else return true
      incubator = incubators.get(incubator_id) else return false
      is_past_move = old_row is not none and at < tx.now.round_down(1m)
      is_past_move or after.eggs_in(incubator_id) <= incubator.capacity
    }),
  )
  proved require kept

  kept = tx.keeps_rule(
    "an incubator that's put away only gets an earlier move, or its own put-back eggs",
    clutches.all_changes(before.clutches, (_, old_row, new_row) => {
      (incubator_id, at) = arrival(old_row, new_row) else return true
      if incubators.get(incubator_id)?.is_in_use == true { return true }

      // The one new clutch takes the place of a request that was put back from there.
      was_put_back_from_it = clutches.size() == before.clutches.size() + 1
        and edits_or_removes(before.requests, requests)
        and requests.all_changes(before.requests, (_, was, now) => {
          now is none and was is some(row) and inside(row).was_set?.incubator_id == incubator_id
        })

      at < tx.now.round_down(1m) and (old_row is not none or was_put_back_from_it)
    }),
  )
  proved require kept
}

fn keep_failure_rules(before: State, after: State, edit tx: saved_state.Tx) {
  // A new table won't compile until it's listed here.
  State { names, incubators, failures, requests, clutches, bills, payments, prices, notice } = after

  // Stays and failures refer to incubators, and a failure is removed by its id alone.
  var kept = tx.keeps_rule(
    "an incubator is never removed, and a failure is never edited",
    incubators.all_changes(before.incubators, (_, _, now) => now is not none)
      and failures.all_changes(before.failures, (_, was, now) => was is none or now is none),
  )
  proved require kept

  // So a failure's waivers can't go as a side effect of something else.
  kept = tx.keeps_rule(
    "a change that removes a failure does nothing else",
    not edits_or_removes(before.failures, failures)
      or (failures.size() == before.failures.size() - 1
        and failures.all_changes(before.failures, (_, _, now) => now is none)
        and is_unchanged(before.names, names)
        and is_unchanged(before.incubators, incubators)
        and is_unchanged(before.requests, requests)
        and is_unchanged(before.clutches, clutches)
        and is_unchanged(before.bills, bills)
        and is_unchanged(before.payments, payments)
        and prices == before.prices
        and notice == before.notice),
  )
  proved require kept
}

fn State.eggs_in(self, incubator_id: Str) -> Int {
  claim result == @taken_places(incubator_id)

  @clutches.all().values().sum(row => places_taken(row, incubator_id))
}
