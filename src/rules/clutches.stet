// The rules on clutches. Those on where one may go are in incubators.stet and bookings.stet.
part of state

fn keep_clutch_rules(before: State, after: State, edit tx: saved_state.Tx) {
  State { failures, requests, clutches, .. } = after

  var kept = tx.keeps_rule(
    "a clutch keeps its owner, its eggs and its prices",
    clutches.all_changes(before.clutches, (_, old_row, new_row) => {
      stored = old_row else return true
      reader = private_rows.read_as(stored.owner)
      was = stored.read(reader) else return false
      changed = new_row else return true
      changed.read(reader) is some(now)
        and now.incubation.eggs.size == was.incubation.eggs.size
        and now.prices == was.prices
    }),
  )
  proved require kept

  // A request is set in one change, which adds its clutch and removes the request.
  kept = tx.keeps_rule(
    "a new clutch has its request's prices, or else today's",
    clutches.all_changes(before.clutches, (_, old_row, new_row) => {
      (none, some(stored)) = (old_row, new_row) else return true
      prices = inside(stored).prices
      if not edits_or_removes(before.requests, requests) { return prices == before.prices }
      requests.all_old_rows(
        before.requests,
        was => was.owner == stored.owner and inside(was).prices == prices,
      )
    }),
  )
  proved require kept

  kept = tx.keeps_rule(
    "a clutch isn't removed while it has a check or a move",
    clutches.all_changes(before.clutches, (_, old_row, new_row) => {
      (some(removed), none) = (old_row, new_row) else return true
      Incubation { checks, earlier_stays, .. } = inside(removed).incubation
      checks.is_empty() and earlier_stays.is_empty()
    }),
  )
  proved require kept

  kept = tx.keeps_rule(
    "a setting, a check or a move keeps its time",
    all_edits(before.clutches, clutches, (was, now) => {
      clutch_rules.keeps_times(was.incubation, now.incubation)
    }),
  )
  proved require kept

  // Waivers compare these, and no screen shows or takes seconds, so seconds would break a tie.
  kept = tx.keeps_rule(
    "a setting, a move or a failure is timed to the minute",
    failures.all_new_values(before.failures, failure => failure.at, at => is_whole_minute(at))
      and clutches.all_changes(before.clutches, (_, old_row, new_row) => {
        (_, at) = arrival(old_row, new_row) else return true
        is_whole_minute(at)
      }),
  )
  proved require kept

  kept = tx.keeps_rule(
    "a check never changes what another check found",
    all_edits(before.clutches, clutches, (was, now) => {
      clutch_rules.keeps_other_findings(was.incubation, now.incubation)
    }),
  )
  proved require kept

  // That's how a screen that's behind is known to be.
  kept = tx.keeps_rule(
    "each change to a clutch raises its revision",
    all_edits(before.clutches, clutches, (was, now) => now.revision > was.revision),
  )
  proved require kept
}

// Where and when the eggs arrived, if this change set or moved them. Undoing a move isn't an
// arrival.
fn arrival(old_row: Private<Clutch>?, new_row: Private<Clutch>?) -> (Text, Moment)? {
  Incubation { incubator_id, there_since, earlier_stays, .. } = inside(try new_row).incubation
  if old_row is some(was) and inside(was).incubation.earlier_stays.size >= earlier_stays.size {
    return none
  }

  (incubator_id, there_since)
}
