// The rules on requests. Those on a request's booking are in bookings.stet.
part of state

fn keep_request_rules(before: State, after: State, edit tx: saved_state.Tx) {
  State { requests, clutches, .. } = after
  is_keeper = roles.is_keeper(tx.role)

  var kept = tx.keeps_rule(
    "a neighbor only changes their own requests",
    is_keeper
      or (requests.all_old_rows(before.requests, row => row.owner == tx.user_id)
        and requests.all_new_values(before.requests, row => row.owner, id => id == tx.user_id)),
  )
  proved require kept

  // A clutch is put back in one change, which adds its request and removes the clutch.
  kept = tx.keeps_rule(
    "a request keeps the prices that its owner saw",
    requests.all_changes(before.requests, (_, old_row, new_row) => {
      stored = new_row else return true
      prices = inside(stored).prices
      if old_row is some(was) {
        return was.owner == stored.owner and inside(was).prices == prices
      }

      if not edits_or_removes(before.clutches, clutches) { return prices == before.prices }
      clutches.all_old_rows(
        before.clutches,
        was => was.owner == stored.owner and inside(was).prices == prices,
      )
    }),
  )
  proved require kept

  // Eggs that were put back are still in an incubator, and their request is all that's saved of
  // them.
  kept = tx.keeps_rule(
    "a request waits to be set or declined, unless its owner withdraws one that was never set",
    requests.all_changes(before.requests, (_, old_row, new_row) => {
      stored = old_row else return true
      Request { refusal, was_set, .. } = inside(stored)
      if new_row is some(edited) {
        return inside(edited).was_set == was_set
          and (is_keeper or inside(edited).refusal == refusal)
      }

      owner_gets_a_clutch = not clutches.all_changes(
        before.clutches,
        (_, was, now) => was is not none or now?.owner != stored.owner,
      )
      owner_gets_a_clutch or refusal is not none or (stored.owner == tx.user_id and was_set is none)
    }),
  )
  proved require kept

  kept = tx.keeps_rule(
    "a request isn't changed once it's declined or put back, or by booking it",
    all_edits(before.requests, requests, (was, now) => {
      has_same_offer(was, now)
        or (was.is_changeable() and now.is_changeable() and now.booking == was.booking)
    }),
  )
  proved require kept

  kept = tx.keeps_rule(
    "a request says when it was asked, and when it last changed",
    all_edits(before.requests, requests, (was, now) => {
      now.asked_at == was.asked_at
        and if has_same_offer(was, now) {
          now.changed_at == was.changed_at and now.revision == was.revision
        } else {
          now.changed_at == tx.now and now.revision > was.revision
        }
    }),
  )
  proved require kept
}

fn has_same_offer(was: Request, now: Request) -> Bool {
  (now.label, now.bird, now.egg_count) == (was.label, was.bird, was.egg_count)
    and (now.wished_day, now.note) == (was.wished_day, was.note)
}
