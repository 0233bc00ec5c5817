// What the server saves, and the rules that it follows. Rows are held in memory, and each change is
// synced to a log on disk before the reply is sent.
import time { Date }
import server/backend { Now }
import server/members
import server/private_rows { Private }
import server/saved_state
import server/store
import ../share/birds { Bird }
import ../share/fates { EggCount }
import ../share/money { Bill, Prices }
import ./billing { Failure }
import ./clutch_rules
import ./incubation { Incubation, Note }
import ./roles { Role }
import ./room { Use }

// A form shows the message that follows each `where`.
pub type UserName = Text
  where not it.is_blank() and it.char_count() <= 100, "Enter a name of up to 100 characters."

pub type IncubatorName = Text
  where not it.is_blank() and it.char_count() <= 40, "Enter a name of up to 40 characters."

pub type Capacity = Int where 1 <= it <= 1_000, "Enter a number from 1 to 1,000."

pub data Incubator { name: IncubatorName, capacity: Capacity, is_in_use: Bool = true }

pub type Label = Text
  where not it.is_blank() and it.char_count() <= 60, "Name the eggs in up to 60 characters."

pub data Setting { incubator_id: Text, at: Moment }

pub data Booking { incubator_id: Text, at: Moment }

// Once the keeper has declined it, `refusal` has her reason. A clutch that's put back has
// `was_set`. A booking that has lapsed stays, to show that it was missed. `changed_at` is when its
// name, bird, count, wish or note last changed, and `revision` goes up each time that they do.
pub data Request {
  label: Label,
  bird: Bird,
  egg_count: EggCount,
  note: Note,
  prices: Prices,
  asked_at: Moment,
  refusal: Text? = none,
  was_set: Setting? = none,
  wished_day: Date? = none,
  booking: Booking? = none,
  changed_at: Moment? = none,
  revision: Int = 1,
}

pub fn Request.is_changeable(self) -> Bool { @refusal is none and @was_set is none }

// Whether its booking would have to hold more places for these eggs, or hold them for longer.
pub fn Request.is_outgrown_by(self, bird: Bird, egg_count: Int, now: Moment) -> Bool {
  // The rules and the code both call this, so only this claim would notice a mistake in it.
  claim if not result and @booking is some(made) and now < made.at + 24h {
    every at: Moment {
      room.hold(bird, made.at, egg_count).eggs_at(at)
        <= room.hold(@bird, made.at, @egg_count).eggs_at(at)
    }
  }

  booking = @booking else return false
  not room.has_lapsed(booking.at, now) and (egg_count > @egg_count or bird.days > @bird.days)
}

pub fn Request.hold_in(self, incubator_id: Str, now: Moment) -> Use? {
  // The rules and the code both call this, so only this claim would notice a mistake in it.
  claim if @booking is some(made) and made.incubator_id == incubator_id and now < made.at + 24h {
    result == room.hold(@bird, made.at, @egg_count)
  } else {
    result is none
  }

  booking = try @booking
  if booking.incubator_id != incubator_id or room.has_lapsed(booking.at, now) { return none }
  room.hold(@bird, booking.at, @egg_count)
}

// `revision` goes up with each change.
pub data Clutch {
  label: Label,
  bird: Bird,
  prices: Prices,
  incubation: Incubation,
  revision: Int = 1,
}

pub fn Clutch.stay_in(self, incubator_id: Str, now: Now) -> Use? {
  // The rules and the code both call this, so only this claim would notice a mistake in it.
  spec eggs = @incubation.eggs.count(egg => egg is :developing)
  claim if @incubation.incubator_id == incubator_id and eggs > 0 {
    result == room.stay(@bird, @incubation.set_at, eggs, now)
  } else {
    result is none
  }

  if @incubation.incubator_id != incubator_id or @incubation.is_finished() { return none }
  room.stay(@bird, @incubation.set_at, @incubation.developing(), now)
}

// It keeps a copy of the failures that its clutch went through, to explain its waivers for good.
pub data AcceptedBill { bill: Bill, failures: List<Failure>, at: Moment }

// Whether the eggs that are shown as waived are as many as the bill has taken off.
fn AcceptedBill.explains_waivers(self, clutch: Incubation) -> Bool {
  @bill.waived == clutch.eggs.count(egg => billing.is_waived(clutch, egg, @failures))
}

pub data OwnerIndex<T> { owner: store.Index<Text> }

pub OwnerIndex<T: store.Row + Copy + Owned> is store.Indexes<Text, Private<T>> {
  fn add_keys(edit self, _id: Text, stored: Private<T>) { @owner.add(stored.owner) }
}

// Each of its rows belongs to one neighbor, and only access.stet can open it.
pub type OwnedTable<T: store.Row + Copy + Owned> =
  store.Table<Text, Private<T>, store.InMemory, OwnerIndex<T>>

pub type State {
  // By user id. Show these to others, and not email addresses.
  pub names: store.Table<Text, UserName> = store.Table(),
  pub incubators: store.Table<Text, Incubator> = store.Table(),  // by id
  pub readonly failures: store.Table<Text, Failure> = store.Table(),
  pub requests: OwnedTable<Request> = store.Table(),
  pub clutches: OwnedTable<Clutch> = store.Table(),
  pub bills: OwnedTable<AcceptedBill> = store.Table(),      // by clutch id
  pub payments: store.Table<Text, Moment> = store.Table(),  // by clutch id
  pub prices: Prices = Prices { per_egg: 0.50, per_chick: 2.00 },
  pub notice: Note = "",
}

pub State is store.Tables

pub fn State.all_failures(self) -> List<Failure> {
  // The rules and the code both call this, so only this claim would notice a mistake in it.
  claim identical(result, @failures.entries().map(entry => entry.1))

  @failures.all().values()
}

// Other modules can only change the failures by these two, and main.stet says who may remove one.
pub fn State.add_failure(edit self, id: Str, failure: Failure) { @failures.insert(id, failure) }
pub fn State.remove_failure(edit self, id: Str) { @failures.remove(id) }

// Claims read the private rows by these. No code can call them.
pub spec fn State.saved_request(self, id: Str) -> Request? { inside(try @requests.row(id)) }
pub spec fn State.saved_clutch(self, id: Str) -> Clutch? { inside(try @clutches.row(id)) }
pub spec fn State.saved_bill(self, id: Str) -> AcceptedBill? { inside(try @bills.row(id)) }

// That's always so, by one of the invariants.
pub spec fn State.has_one_owner(self, clutch_id: Str) -> Bool {
  @bills.row(clutch_id) is none or @bills.row(clutch_id)?.owner == @clutches.row(clutch_id)?.owner
}

pub const database = saved_state.Database<State>.new()

// Users sign in with an email address that they've shown is theirs. Their session is in a cookie.
pub const store_options: saved_state.Options = saved_state.Options {
  members: members.Options {
    token_transport: :cookie,
    names: :confirmed_emails,
    // Any keeper can demote or disable another, so that one who leaves can be removed.
    top_role: Role.keeper.rank(),
  },
}

pub State is saved_state.Stored {
  keeps_members = true
  keeps_jobs = true
  staff_role = Role.keeper.rank()  // The lowest rank for an export that takes `Staff`.

  // This runs after every change, whichever mutation, job or sign-up made it. If a rule is broken,
  // nothing is saved.
  fn rules(before: State, after: State, edit tx: saved_state.Tx) {
    State { names, incubators, failures, requests, clutches, bills, payments, prices, notice } =
      after
    is_keeper = roles.is_keeper(tx.role)

    only_own_name = names.all_changes(before.names, (member_id, _, _) => member_id == tx.user_id)
    kept_names =
      tx.keeps_rule("only a keeper can set someone else's name", only_own_name or is_keeper)
    proved require kept_names

    records_unchanged = incubators.all_changes(before.incubators, (_, _, _) => false)
      and failures.all_changes(before.failures, (_, _, _) => false)
      and clutches.all_changes(before.clutches, (_, _, _) => false)
      and payments.all_changes(before.payments, (_, _, _) => false)
      and prices == before.prices
      and notice == before.notice
    kept_records =
      tx.keeps_rule("only a keeper changes the records", is_keeper or records_unchanged)
    proved require kept_records

    // Stays and failures refer to incubators, and a failure is removed by its id alone.
    records_last = incubators.all_changes(before.incubators, (_, _, now) => now is not none)
      and failures.all_changes(before.failures, (_, was, now) => was is none or now is none)
    kept_history =
      tx.keeps_rule("an incubator is never removed, and a failure is never edited", records_last)
    proved require kept_history

    // So a failure's waivers can't go as a side effect of something else.
    removed_alone = failures.all_old_rows(before.failures, _ => false)
      or (failures.size() == before.failures.size() - 1
        and failures.all_changes(before.failures, (_, _, now) => now is none)
        and names.all_changes(before.names, (_, _, _) => false)
        and incubators.all_changes(before.incubators, (_, _, _) => false)
        and requests.all_changes(before.requests, (_, _, _) => false)
        and clutches.all_changes(before.clutches, (_, _, _) => false)
        and bills.all_changes(before.bills, (_, _, _) => false)
        and payments.all_changes(before.payments, (_, _, _) => false)
        and prices == before.prices
        and notice == before.notice)
    kept_failures =
      tx.keeps_rule("a change that removes a failure does nothing else", removed_alone)
    proved require kept_failures

    only_own_requests = requests.all_old_rows(before.requests, row => row.owner == tx.user_id)
      and requests.all_new_values(before.requests, row => row.owner, owner => owner == tx.user_id)
    kept_requests =
      tx.keeps_rule("a neighbor only changes their own requests", is_keeper or only_own_requests)
    proved require kept_requests

    same_clutches = clutches.all_changes(before.clutches, (_, old_row, new_row) => {
      stored = old_row else return true
      reader = private_rows.read_as(stored.owner)
      was = stored.read(reader) else return false
      changed = new_row else return true
      changed.read(reader) is some(now)
        and now.incubation.eggs.size == was.incubation.eggs.size
        and now.prices == was.prices
    })

    kept_clutches =
      tx.keeps_rule("a clutch keeps its owner, its eggs and its prices", same_clutches)
    proved require kept_clutches

    no_history = clutches.all_changes(before.clutches, (_, old_row, new_row) => {
      (some(removed), none) = (old_row, new_row) else return true
      Incubation { checks, earlier_stays, .. } = inside(removed).incubation
      checks.is_empty() and earlier_stays.is_empty()
    })

    kept_stories =
      tx.keeps_rule("a clutch isn't removed while it has a check or a move", no_history)
    proved require kept_stories

    // A request becomes a clutch, or a clutch is put back, in one change that removes the other.
    fixed_prices = requests.all_changes(before.requests, (_, old_row, new_row) => {
      stored = new_row else return true
      prices_now = inside(stored).prices
      if old_row is some(was) {
        return was.owner == stored.owner and inside(was).prices == prices_now
      }

      if clutches.all_old_rows(before.clutches, _ => false) { return prices_now == before.prices }
      clutches.all_old_rows(
        before.clutches,
        was => was.owner == stored.owner and inside(was).prices == prices_now,
      )
    })

    kept_quotes = tx.keeps_rule("a request keeps the prices that its owner saw", fixed_prices)
    proved require kept_quotes

    carried_over = clutches.all_changes(before.clutches, (_, old_row, new_row) => {
      (none, some(stored)) = (old_row, new_row) else return true
      prices_now = inside(stored).prices
      if requests.all_old_rows(before.requests, _ => false) { return prices_now == before.prices }
      requests.all_old_rows(
        before.requests,
        was => was.owner == stored.owner and inside(was).prices == prices_now,
      )
    })

    kept_prices =
      tx.keeps_rule("a new clutch has its request's prices, or else today's", carried_over)
    proved require kept_prices

    // Eggs that were put back are still in an incubator, and their request is all that's saved of
    // them.
    rightly_ended = requests.all_changes(before.requests, (_, old_row, new_row) => {
      stored = old_row else return true
      Request { refusal, was_set, .. } = inside(stored)
      if new_row is some(edited) {
        return inside(edited).was_set == was_set
          and (is_keeper or inside(edited).refusal == refusal)
      }

      is_set = not clutches.all_changes(
        before.clutches,
        (_, was, now) => was is not none or now?.owner != stored.owner,
      )
      is_set or refusal is not none or (stored.owner == tx.user_id and was_set is none)
    })

    kept_waiting = tx.keeps_rule(
      "a request waits to be set or declined, unless its owner withdraws one that was never set",
      rightly_ended,
    )
    proved require kept_waiting

    has_room = clutches.all_changes(before.clutches, (_, old_row, new_row) => {
      (incubator_id, at) = arrival(old_row, new_row) else return true
      incubator = incubators.get(incubator_id) else return false
      is_past_move = old_row is not none and at < tx.now.round_down(1m)
      is_past_move or after.eggs_in(incubator_id) <= incubator.capacity
    })

    kept_room = tx.keeps_rule("a setting, or a move made now, needs room", has_room)
    proved require kept_room

    in_use = clutches.all_changes(before.clutches, (_, old_row, new_row) => {
      (incubator_id, at) = arrival(old_row, new_row) else return true
      if incubators.get(incubator_id)?.is_in_use == true { return true }

      // The one new clutch takes the place of a request that was put back from there.
      is_set_back = clutches.size() == before.clutches.size() + 1
        and not requests.all_old_rows(before.requests, _ => false)
        and requests.all_changes(before.requests, (_, was, now) => {
          now is none and was is some(row) and inside(row).was_set?.incubator_id == incubator_id
        })

      at < tx.now.round_down(1m) and (old_row is not none or is_set_back)
    })

    kept_away = tx.keeps_rule(
      "an incubator that's put away only gets an earlier move, or its own put-back eggs",
      in_use,
    )
    proved require kept_away

    same_times = clutches.all_changes(before.clutches, (_, old_row, new_row) => {
      if_edited(
        old_row,
        new_row,
        (was, now) => clutch_rules.keeps_times(was.incubation, now.incubation),
      )
    })

    kept_times = tx.keeps_rule("a setting, a check or a move keeps its time", same_times)
    proved require kept_times

    // Waivers compare these, and no screen shows or takes seconds, so seconds would break a tie.
    no_seconds = failures.all_new_values(
      before.failures,
      failure => failure.at,
      at => is_whole_minute(at),
    )
      and clutches.all_changes(before.clutches, (_, old_row, new_row) => {
        (_, at) = arrival(old_row, new_row) else return true
        is_whole_minute(at)
      })

    kept_minutes =
      tx.keeps_rule("a setting, a move or a failure is timed to the minute", no_seconds)
    proved require kept_minutes

    one_check = clutches.all_changes(before.clutches, (_, old_row, new_row) => {
      if_edited(
        old_row,
        new_row,
        (was, now) => clutch_rules.keeps_other_findings(was.incubation, now.incubation),
      )
    })

    kept_findings = tx.keeps_rule("a check never changes what another check found", one_check)
    proved require kept_findings

    // That's how a screen that's behind is known to be.
    revised = clutches.all_changes(before.clutches, (_, old_row, new_row) => {
      if_edited(old_row, new_row, (was, now) => now.revision > was.revision)
    })

    kept_revisions = tx.keeps_rule("each change to a clutch raises its revision", revised)
    proved require kept_revisions

    stays_fixed = bills.all_old_rows(before.bills, _ => false)
      and clutches.all_changes(
        before.clutches,
        (id, was, _) => was is none or not before.bills.has(id),
      )
    kept_bills =
      tx.keeps_rule("an accepted bill never changes, and nor does its clutch", stays_fixed)
    proved require kept_bills

    rightly_accepted = bills.all_changes(before.bills, (id, _, new_row) => {
      stored = new_row else return true
      reader = private_rows.read_as(tx.user_id)
      stored.read(reader) is some(accepted)
        and clutches.get(id) is some(stored_clutch)
        and stored_clutch.read(reader) is some(clutch)
        and clutch.incubation.is_finished()
        and accepted.bill
          == billing.bill_for(clutch.incubation, clutch.prices, before.all_failures())
    })

    kept_acceptance =
      tx.keeps_rule("only an owner accepts, and only their clutch's final bill", rightly_accepted)
    proved require kept_acceptance

    // Its owner is shown these, so one that caught none of their eggs doesn't belong.
    true_copies = bills.all_changes(before.bills, (id, _, new_row) => {
      stored = new_row else return true
      clutches.get(id) is some(clutch)
        and inside(stored).failures
          == billing.suffered_by(inside(clutch).incubation, before.all_failures())
    })

    kept_copies =
      tx.keeps_rule("an accepted bill copies the failures that caught its eggs", true_copies)
    proved require kept_copies

    paid_in_order = payments.all_changes(before.payments, (id, _, _) => bills.has(id))
    kept_payments = tx.keeps_rule("only an accepted bill is marked as paid", paid_in_order)
    proved require kept_payments

    // A neighbor who withdraws a request, or brings fewer eggs, only gives places back.
    booked_by_keeper = is_keeper or requests.all_changes(before.requests, (_, old_row, new_row) => {
      (new_row is none or booking_of(new_row) == booking_of(old_row))
        and if_edited(
          old_row,
          new_row,
          (was, now) => not was.is_outgrown_by(now.bird, now.egg_count, tx.now),
        )
    })

    kept_bookers = tx.keeps_rule("only a keeper makes or changes a booking", booked_by_keeper)
    proved require kept_bookers

    same_eggs = requests.all_changes(before.requests, (_, old_row, new_row) => {
      if_edited(old_row, new_row, (was, now) => {
        has_same_offer(was, now)
          or (was.is_changeable() and now.is_changeable() and now.booking == was.booking)
      })
    })

    kept_eggs = tx.keeps_rule(
      "a request isn't changed once it's declined or put back, or by booking it",
      same_eggs,
    )
    proved require kept_eggs

    rightly_dated = requests.all_changes(before.requests, (_, old_row, new_row) => {
      if_edited(old_row, new_row, (was, now) => {
        now.asked_at == was.asked_at
          and if has_same_offer(was, now) {
            now.changed_at == was.changed_at and now.revision == was.revision
          } else {
            now.changed_at == tx.now and now.revision > was.revision
          }
      })
    })

    kept_dates =
      tx.keeps_rule("a request says when it was asked, and when it last changed", rightly_dated)
    proved require kept_dates

    only_waiting = requests.all_changes(before.requests, (_, _, new_row) => {
      stored = new_row else return true
      Request { booking, refusal, was_set, .. } = inside(stored)
      booking is none or (refusal is none and was_set is none)
    })

    kept_unbooked = tx.keeps_rule("a declined or put-back request has no booking", only_waiting)
    proved require kept_unbooked

    same_bookings = requests.all_changes(before.requests, (_, old_row, new_row) => {
      new_row is none or booking_of(new_row) == booking_of(old_row)
    })

    booked_alone = same_bookings
      or (clutches.all_changes(before.clutches, (_, _, _) => false)
        and bills.all_changes(before.bills, (_, _, _) => false)
        and payments.all_changes(before.payments, (_, _, _) => false)
        and failures.all_changes(before.failures, (_, _, _) => false)
        and prices == before.prices)
    kept_free = tx.keeps_rule("a booking changes no clutch, bill or price", booked_alone)
    proved require kept_free

    holds_fit = requests.all_changes(before.requests, (_, old_row, new_row) => {
      (incubator_id, hold) = new_booking(old_row, new_row) else return true
      incubator = incubators.get(incubator_id) else return false
      incubator.is_in_use
        and is_whole_minute(hold.from)
        and tx.now.round_down(1m) <= hold.from <= tx.now + 24h * 90
        and room.first_excess(after.uses_of(incubator_id, tx.now), incubator.capacity, hold) is none
    })

    kept_holds = tx.keeps_rule(
      "a booking is for the next 90 days, and needs room throughout in an incubator that's in use",
      holds_fit,
    )
    proved require kept_holds

    growth_fits = requests.all_changes(before.requests, (_, old_row, new_row) => {
      (id, hold) = grown_hold(old_row, new_row, tx.now) else return true
      incubator = incubators.get(id) else return false
      was = before.uses_of(id, tx.now)
      room.first_excess(after.uses_of(id, tx.now), incubator.capacity, hold, allowed: was) is none
    })

    kept_places = tx.keeps_rule("a changed request never takes a promised place", growth_fits)
    proved require kept_places

    is_set_again = not requests.all_old_rows(before.requests, _ => false)
      and requests.all_old_rows(before.requests, row => inside(row).was_set is not none)
    stays_fit = is_set_again or clutches.all_changes(before.clutches, (_, old_row, new_row) => {
      (none, some(stored)) = (old_row, new_row) else return true
      id = inside(stored).incubation.incubator_id
      incubator = incubators.get(id) else return false
      stay = inside(stored).stay_in(id, tx.now) else return true
      was = before.uses_of(id, tx.now)
      room.first_excess(after.uses_of(id, tx.now), incubator.capacity, stay, allowed: was) is none
    })

    kept_promises = tx.keeps_rule("new eggs never take a promised place", stays_fit)
    proved require kept_promises
  }

  // These run after every change too, and a new release tests them on all the rows that it finds.
  fn invariants(before: State, after: State, edit checks: saved_state.Checks) {
    in_order = after.clutches.all_changes(before.clutches, (_, was, now) => {
      stays_true(was, now, clutch => clutch_rules.has_checks_in_order(clutch.incubation))
    })

    kept_order = checks.keeps_rule("a clutch's checks are in order", in_order)
    proved require kept_order

    joined_up = after.clutches.all_changes(before.clutches, (_, was, now) => {
      stays_true(was, now, clutch => clutch_rules.has_joined_stays(clutch.incubation))
    })

    kept_stays = checks.keeps_rule("a clutch's stays join up", joined_up)
    proved require kept_stays

    found_by_checks = after.clutches.all_changes(before.clutches, (_, was, now) => {
      stays_true(was, now, clutch => clutch_rules.has_check_for_each_finding(clutch.incubation))
    })

    kept_findings = checks.keeps_rule(
      "a check finds each egg's fate, and only a hatch finds chicks",
      found_by_checks,
    )
    proved require kept_findings

    // These two needn't look at changes to clutches, since one with an accepted bill never changes.
    same_owner = after.bills.all_changes(before.bills, (id, _, new_row) => {
      new_row is none or new_row?.owner == after.clutches.get(id)?.owner
    })

    kept_owners = checks.keeps_rule("an accepted bill belongs to its clutch's owner", same_owner)
    proved require kept_owners

    explained = after.bills.all_changes(before.bills, (id, _, new_row) => {
      stored = new_row else return true
      after.clutches.get(id) is some(clutch)
        and inside(stored).explains_waivers(inside(clutch).incubation)
    })

    kept_waivers = checks.keeps_rule("an accepted bill's failures explain its waivers", explained)
    proved require kept_waivers
  }
}

fn State.eggs_in(self, incubator_id: Str) -> Int {
  claim result == @taken_places(incubator_id)

  @clutches.all().values().sum(row => places_taken(row, incubator_id))
}

pub spec fn State.taken_places(self, incubator_id: Str) -> Int {
  @clutches.entries().sum(entry => places_taken(entry.1, incubator_id))
}

fn State.uses_of(self, incubator_id: Str, now: Now) -> List<Use> {
  claim every at: Moment {
    room.taken(result, at) == @expected_eggs(incubator_id, now, at)
  }

  room.gather(@clutches.all().values(), row => inside(row).stay_in(incubator_id, now))
    + room.gather(@requests.all().values(), row => inside(row).hold_in(incubator_id, now))
}

// How many eggs are expected in it at that time, whether they're developing now or booked.
pub spec fn State.expected_eggs(self, incubator_id: Str, now: Now, at: Moment) -> Int {
  @clutches.entries().sum(entry => room.eggs_of(inside(entry.1).stay_in(incubator_id, now), at))
    + @requests.entries().sum(entry => room.eggs_of(inside(entry.1).hold_in(incubator_id, now), at))
}

// Only developing eggs take room.
pub fn places_taken(stored: Private<Clutch>, incubator_id: Str) -> Int {
  clutch = inside(stored).incubation
  if clutch.incubator_id == incubator_id { clutch.eggs.count(egg => egg is :developing) } else { 0 }
}

// Where and when the eggs arrived, if this change set or moved them. Undoing a move isn't an
// arrival.
fn arrival(old_row: Private<Clutch>?, new_row: Private<Clutch>?) -> (Text, Moment)? {
  Incubation { incubator_id, there_since, earlier_stays, .. } = inside(try new_row).incubation
  if old_row is some(was) and inside(was).incubation.earlier_stays.size >= earlier_stays.size {
    return none
  }

  (incubator_id, there_since)
}

fn has_same_offer(was: Request, now: Request) -> Bool {
  (now.label, now.bird, now.egg_count) == (was.label, was.bird, was.egg_count)
    and (now.wished_day, now.note) == (was.wished_day, was.note)
}

fn booking_of(row: Private<Request>?) -> Booking? { inside(try row).booking }

// The incubator and the hold, if this change made a booking or changed one.
fn new_booking(old_row: Private<Request>?, new_row: Private<Request>?) -> (Text, Use)? {
  request = inside(try new_row)
  booking = try request.booking
  if booking_of(old_row) == booking { return none }
  (booking.incubator_id, room.hold(request.bird, booking.at, request.egg_count))
}

// The incubator and what's left of the hold, if this change gave a booked request more eggs or a
// slower bird.
fn grown_hold(old_row: Private<Request>?, new_row: Private<Request>?, now: Moment) -> (Text, Use)? {
  Request { bird, egg_count, booking, .. } = inside(try new_row)
  Booking { incubator_id, at } = try booking
  if not inside(try old_row).is_outgrown_by(bird, egg_count, now) { return none }
  (incubator_id, room.hold(bird, at, egg_count).left_at(now))
}

fn is_whole_minute(at: Moment) -> Bool { at.micros() % 60_000_000 == 0 }

// A row that's added or removed passes.
fn if_edited<T>(old_row: Private<T>?, new_row: Private<T>?, holds: fn(T, T) -> Bool) -> Bool {
  (some(was), some(now)) = (old_row, new_row) else return true
  holds(inside(was), inside(now))
}

// A proof starts from any rows at all, so it can only show that a sound row stays sound. To a new
// release every row counts as new, so it doesn't start if one is unsound.
fn stays_true<T>(old_row: Private<T>?, new_row: Private<T>?, holds: fn(T) -> Bool) -> Bool {
  stored = new_row else return true
  holds(inside(stored)) or (old_row is some(was) and not holds(inside(was)))
}

pub spec fn contents<T>(stored: Private<T>) -> T { inside(stored) }

// Only the rules may call this, as main.stet claims.
fn inside<T>(stored: Private<T>) -> read T {
  from stored

  stored.read(private_rows.read_as(stored.owner)) else panic("a row opens for its owner")
}
