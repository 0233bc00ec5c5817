// What the server saves, and the rules that it follows. Rows are held in memory, and each change is
// synced to a log on disk before the reply is sent.
part rules/bills, rules/bookings, rules/changes, rules/clutches, rules/incubators, rules/requests

import time { Date }
import server/backend { Now }
import server/members
import server/private_rows { Private }
import server/saved_state
import server/store
import ../share/birds { Bird }
import ../share/fates { EggCount }
import ../share/money { Bill, Prices }
import ./billing { Failure }
import ./clutch_rules
import ./incubation { Incubation, Note }
import ./roles { Role }
import ./room_ahead { Use }

// A form shows the message that follows each `where`.
pub type UserName = Text
  where not it.is_blank() and it.char_count() <= 100, "Enter a name of up to 100 characters."

pub type IncubatorName = Text
  where not it.is_blank() and it.char_count() <= 40, "Enter a name of up to 40 characters."

pub type Capacity = Int where 1 <= it <= 1_000, "Enter a number from 1 to 1,000."

pub data Incubator { name: IncubatorName, capacity: Capacity, is_in_use: Bool = true }

pub type Label = Text
  where not it.is_blank() and it.char_count() <= 60, "Name the eggs in up to 60 characters."

// Where and when a request's eggs are booked, or were set before they were put back. The page has
// requests.Slot instead, so that a field that's added here isn't shown or set by accident.
pub data SavedSlot { incubator_id: Text, at: Moment }

// Once the keeper has declined it, `refusal` has her reason. A clutch that's put back has
// `was_set`. A booking that has lapsed stays, to show that it was missed. `changed_at` is when its
// name, bird, count, wish or note last changed, and `revision` goes up each time that they do.
pub data Request {
  label: Label,
  bird: Bird,
  egg_count: EggCount,
  note: Note,
  prices: Prices,
  asked_at: Moment,
  refusal: Text? = none,
  was_set: SavedSlot? = none,
  wished_day: Date? = none,
  booking: SavedSlot? = none,
  changed_at: Moment? = none,
  revision: Int = 1,
}

pub fn Request.is_changeable(self) -> Bool { @refusal is none and @was_set is none }

// Whether its booking would have to hold more places for these eggs, or hold them for longer.
pub fn Request.is_outgrown_by(self, bird: Bird, egg_count: Int, now: Moment) -> Bool {
  // The rules and the code both call this, so only this claim would notice a mistake in it.
  claim if not result and @booking is some(made) and now < made.at + 24h {
    every at: Moment {
      room_ahead.hold(bird, made.at, egg_count).eggs_at(at)
        <= room_ahead.hold(@bird, made.at, @egg_count).eggs_at(at)
    }
  }

  booking = @booking else return false
  not room_ahead.has_lapsed(booking.at, now) and (egg_count > @egg_count or bird.days > @bird.days)
}

pub fn Request.hold_in(self, incubator_id: Str, now: Moment) -> Use? {
  // The rules and the code both call this, so only this claim would notice a mistake in it.
  claim if @booking is some(made) and made.incubator_id == incubator_id and now < made.at + 24h {
    result == room_ahead.hold(@bird, made.at, @egg_count)
  } else {
    result is none
  }

  booking = try @booking
  if booking.incubator_id != incubator_id or room_ahead.has_lapsed(booking.at, now) { return none }
  room_ahead.hold(@bird, booking.at, @egg_count)
}

// `revision` goes up with each change.
pub data Clutch {
  label: Label,
  bird: Bird,
  prices: Prices,
  incubation: Incubation,
  revision: Int = 1,
}

pub fn Clutch.stay_in(self, incubator_id: Str, now: Now) -> Use? {
  // The rules and the code both call this, so only this claim would notice a mistake in it.
  spec eggs = @incubation.eggs.count(egg => egg is :developing)
  claim if @incubation.incubator_id == incubator_id and eggs > 0 {
    result == room_ahead.stay(@bird, @incubation.set_at, eggs, now)
  } else {
    result is none
  }

  if @incubation.incubator_id != incubator_id or @incubation.is_finished() { return none }
  room_ahead.stay(@bird, @incubation.set_at, @incubation.developing(), now)
}

// It keeps a copy of the failures that its clutch went through, to explain its waivers for good.
pub data AcceptedBill { bill: Bill, failures: List<Failure>, at: Moment }

// Whether the eggs that are shown as waived are as many as the bill has taken off.
fn AcceptedBill.explains_waivers(self, clutch: Incubation) -> Bool {
  @bill.waived == clutch.eggs.count(egg => billing.is_waived(clutch, egg, @failures))
}

pub data OwnerIndex<T> { owner: store.Index<Text> }

pub OwnerIndex<T: store.Row + Copy + Owned> is store.Indexes<Text, Private<T>> {
  fn add_keys(edit self, _id: Text, stored: Private<T>) { @owner.add(stored.owner) }
}

// Each of its rows belongs to one neighbor, and only access.stet can open it.
pub type OwnedTable<T: store.Row + Copy + Owned> =
  store.Table<Text, Private<T>, store.InMemory, OwnerIndex<T>>

pub type State {
  // By user id. Show these to others, and not email addresses.
  pub names: store.Table<Text, UserName> = store.Table(),
  pub incubators: store.Table<Text, Incubator> = store.Table(),  // by id
  pub readonly failures: store.Table<Text, Failure> = store.Table(),
  pub requests: OwnedTable<Request> = store.Table(),
  pub clutches: OwnedTable<Clutch> = store.Table(),
  pub bills: OwnedTable<AcceptedBill> = store.Table(),      // by clutch id
  pub payments: store.Table<Text, Moment> = store.Table(),  // by clutch id
  pub prices: Prices = Prices { per_egg: 0.50, per_chick: 2.00 },
  pub notice: Note = "",
}

pub State is store.Tables

pub fn State.all_failures(self) -> List<Failure> {
  // The rules and the code both call this, so only this claim would notice a mistake in it.
  claim identical(result, @failures.entries().map(entry => entry.1))

  @failures.all().values()
}

// Other modules can only change the failures by these two, and main.stet says who may remove one.
pub fn State.add_failure(edit self, id: Str, failure: Failure) { @failures.insert(id, failure) }
pub fn State.remove_failure(edit self, id: Str) { @failures.remove(id) }

// Claims read the private rows by these. No code can call them.
pub spec fn State.saved_request(self, id: Str) -> Request? { inside(try @requests.row(id)) }
pub spec fn State.saved_clutch(self, id: Str) -> Clutch? { inside(try @clutches.row(id)) }
pub spec fn State.saved_bill(self, id: Str) -> AcceptedBill? { inside(try @bills.row(id)) }

// That's always so, by one of the invariants.
pub spec fn State.has_one_owner(self, clutch_id: Str) -> Bool {
  @bills.row(clutch_id) is none or @bills.row(clutch_id)?.owner == @clutches.row(clutch_id)?.owner
}

pub const database = saved_state.Database<State>.new()

// Users sign in with an email address that they've shown is theirs. Their session is in a cookie.
pub const store_options: saved_state.Options = saved_state.Options {
  members: members.Options {
    token_transport: :cookie,
    names: :confirmed_emails,
    // Any keeper can demote or disable another, so that one who leaves can be removed.
    top_role: Role.keeper.rank(),
  },
}

pub State is saved_state.Stored {
  keeps_members = true
  keeps_jobs = true
  staff_role = Role.keeper.rank()  // The lowest rank for an export that takes `Staff`.

  // This runs after every change, whichever mutation, job or sign-up made it. If a rule is broken,
  // nothing is saved. `keeps_rule` tests a rule, and the line after it has the rule proved.
  fn rules(before: State, after: State, edit tx: saved_state.Tx) {
    State { names, incubators, failures, clutches, payments, prices, notice, .. } = after
    is_keeper = roles.is_keeper(tx.role)

    var kept = tx.keeps_rule(
      "only a keeper can set someone else's name",
      is_keeper or names.all_changes(before.names, (member_id, _, _) => member_id == tx.user_id),
    )
    proved require kept

    kept = tx.keeps_rule(
      "only a keeper changes the records",
      is_keeper
        or (is_unchanged(before.incubators, incubators)
          and is_unchanged(before.failures, failures)
          and is_unchanged(before.clutches, clutches)
          and is_unchanged(before.payments, payments)
          and prices == before.prices
          and notice == before.notice),
    )
    proved require kept

    // The rest are in rules/, by subject.
    keep_failure_rules(before, after, edit tx)
    keep_incubator_rules(before, after, edit tx)
    keep_clutch_rules(before, after, edit tx)
    keep_request_rules(before, after, edit tx)
    keep_booking_rules(before, after, edit tx)
    keep_promised_places(before, after, edit tx)
    keep_bill_rules(before, after, edit tx)
  }

  // These run after every change too, and a new release tests them on all the rows that it finds.
  fn invariants(before: State, after: State, edit checks: saved_state.Checks) {
    State { clutches, bills, .. } = after

    var kept = checks.keeps_rule(
      "a clutch's checks are in order",
      all_stay_sound(before.clutches, clutches, clutch => {
        clutch_rules.has_checks_in_order(clutch.incubation)
      }),
    )
    proved require kept

    kept = checks.keeps_rule(
      "a clutch's stays join up",
      all_stay_sound(before.clutches, clutches, clutch => {
        clutch_rules.has_joined_stays(clutch.incubation)
      }),
    )
    proved require kept

    kept = checks.keeps_rule(
      "a check finds each egg's fate, and only a hatch finds chicks",
      all_stay_sound(before.clutches, clutches, clutch => {
        clutch_rules.has_check_for_each_finding(clutch.incubation)
      }),
    )
    proved require kept

    // These two needn't look at changes to clutches, since one with an accepted bill never changes.
    kept = checks.keeps_rule(
      "an accepted bill belongs to its clutch's owner",
      bills.all_changes(before.bills, (id, _, new_row) => {
        new_row is none or new_row?.owner == clutches.get(id)?.owner
      }),
    )
    proved require kept

    kept = checks.keeps_rule(
      "an accepted bill's failures explain its waivers",
      bills.all_changes(before.bills, (id, _, new_row) => {
        stored = new_row else return true
        clutches.get(id) is some(clutch)
          and inside(stored).explains_waivers(inside(clutch).incubation)
      }),
    )
    proved require kept
  }
}

pub spec fn State.taken_places(self, incubator_id: Str) -> Int {
  @clutches.entries().sum(entry => places_taken(entry.1, incubator_id))
}

// How many eggs are expected in it at that time, whether they're developing now or booked.
pub spec fn State.expected_eggs(self, incubator_id: Str, now: Now, at: Moment) -> Int {
  @clutches.entries()
      .sum(entry => room_ahead.eggs_of(inside(entry.1).stay_in(incubator_id, now), at))
    + @requests.entries()
      .sum(entry => room_ahead.eggs_of(inside(entry.1).hold_in(incubator_id, now), at))
}

// Only developing eggs take room.
pub fn places_taken(stored: Private<Clutch>, incubator_id: Str) -> Int {
  clutch = inside(stored).incubation
  if clutch.incubator_id == incubator_id { clutch.eggs.count(egg => egg is :developing) } else { 0 }
}

pub spec fn contents<T>(stored: Private<T>) -> T { inside(stored) }

// Only the rules may call this, as main.stet claims.
fn inside<T>(stored: Private<T>) -> read T {
  from stored

  stored.read(private_rows.read_as(stored.owner)) else panic("a row opens for its owner")
}
