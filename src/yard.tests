// What most scenes start from: a keeper with two incubators, and a neighbor called Ann.
// The eggs are Ann's and go in the shed, unless a helper is given `by`, `owner_id` or `into`.
import calls { Edit, Seen }
import server/scenarios { day, TestClient, wait }
import ../share/birds { Bird }
import ../share/requested_eggs { RequestedEggs }
import ../share/fates { CheckKind, EggCount, Fate }
import ../share/money { Price, Prices, Usd }
import ./account { signed_in }
import ./bills
import ./bookings
import ./checks
import ./clutches { Detail, Version }
import ./failures
import ./incubators { Details }
import ./people { invited }
import ./requests { Offer, ShownRequest, Slot }
import ./setting { Placing }
import ./state { Capacity }
import ./terms { Terms }

pub data Yard { keeper: TestClient, ann: TestClient, ann_id: Text, shed: Text, porch: Text }

pub fn Yard.new() -> Yard {
  (keeper, (ann, ann_id)) = (signed_in("keeper"), invited("ann"))
  (shed, porch) = (add_incubator(keeper, "Shed", 24), add_incubator(keeper, "Porch", 6))
  Yard { keeper, ann, ann_id, shed, porch }
}

pub fn add_incubator(keeper: TestClient, name: Str, capacity: Int = 48) -> Text {
  keeper.send(Server.incubators.add(Details { name, capacity }))
}

pub fn set_prices(keeper: TestClient, per_egg: Price, per_chick: Price) {
  seen = keeper.send(Server.terms.current())
  changed = Terms { ..seen, prices: Prices { per_egg, per_chick } }
  _ = keeper.send(Server.terms.update(Edit.of(seen, changed)))
}

// Sets some chicken eggs, and returns the clutch's id.
pub fn Yard.set(
  self,
  egg_count: EggCount,
  label: Str = "Marans",
  at: Moment? = none,
  into: Text? = none,
  owner_id: Text? = none,
) -> Text {
  placing = Placing { egg_count, incubator_id: into else @shed, at }
  @keeper.send(Server.setting.set_eggs(owner_id else @ann_id, label, :chicken, placing))
}

// Asks for a place, and returns the request's id.
pub fn Yard.ask(
  self,
  egg_count: EggCount,
  label: Str = "Pekins",
  bird: Bird = :duck,
  by: TestClient? = none,
) -> Text {
  asker = by else @ann
  prices = Seen.of(asker.send(Server.terms.current()).prices)
  asker.send(Server.requests.ask(prices, Offer { label, bird, egg_count }))
}

pub const marans = Offer { label: "Marans", bird: :chicken, egg_count: 12 }

pub fn Yard.ask_for_marans(self) -> Text { @ask(marans.egg_count, marans.label, marans.bird) }

// Waits for the next whole minute, and returns it.
pub fn next_minute() -> Moment {
  minute = Clock.now().round_up(1m)
  wait_until(minute)
  minute
}

pub fn wait_until(moment: Moment) { wait(moment - Clock.now()) }

pub fn Yard.request(self, id: Str) -> ShownRequest { @keeper.send(Server.requests.get(id)) }

// Changes a request, from a screen that's up to date.
pub fn Yard.change(self, id: Str, make_offer: fn(Offer) -> Offer, by: TestClient? = none) {
  ShownRequest { version, offer, .. } = @request(id)
  (by else @ann).send(Server.requests.change(Seen.of(version), make_offer(offer)))
}

pub fn Yard.recount(self, id: Str, egg_count: EggCount, by: TestClient? = none) {
  @change(id, was => Offer { ..was, egg_count }, by)
}

pub fn Yard.seen_eggs(self, request_id: Str) -> Seen<RequestedEggs> {
  Offer { bird, egg_count, .. } = @request(request_id).offer
  Seen.of(RequestedEggs { bird, count: egg_count })
}

pub fn Yard.slot(self, request_id: Str) -> Slot? { @request(request_id).booking?.slot }

pub fn Yard.book(self, request_id: Str, incubator_id: Str, at: Moment) {
  (seen, eggs) = (Seen.of(@slot(request_id)), @seen_eggs(request_id))
  @keeper.send(Server.bookings.book(request_id, seen, eggs, Slot { incubator_id, at }))
}

// Asks for a place for chicken eggs, has the keeper book it, and returns the request's id.
pub fn Yard.booked(
  self,
  egg_count: EggCount,
  incubator_id: Str,
  at: Moment,
  label: Str = "Silkies",
  by: TestClient? = none,
) -> Text {
  id = @ask(egg_count, label, :chicken, by)
  @book(id, incubator_id, at)
  id
}

pub fn Yard.set_requested(self, request_id: Str, egg_count: EggCount, incubator_id: Str) -> Text {
  placing = Placing { egg_count, incubator_id }
  @keeper.send(Server.setting.set_requested(request_id, @seen_eggs(request_id), placing))
}

pub fn Yard.cancel(self, request_id: Str) {
  @keeper.send(Server.bookings.cancel(request_id, Seen.of(@slot(request_id))))
}

// What a booking or a setting is refused with, before the page rewrites its time.
pub fn over_by(eggs: Int, incubator: Str, at: Moment) -> Text {
  "{incubator} would be {eggs} over on {at}."
}

// What an owner is refused with if she enlarges her booking.
pub const ask_the_keeper =
  "These eggs are booked, so ask the keeper if you'd like to bring more, or ones that take longer."

pub fn Yard.clutch(self, id: Str) -> Detail { @keeper.send(Server.clutches.get(id)) }

pub fn Yard.seen(self, id: Str) -> Seen<Version> { Seen.of(@clutch(id).version) }

pub fn Yard.record(self, id: Str, kind: CheckKind, fates: [Fate], at: Moment? = none) {
  @keeper.send(Server.checks.record(@seen(id), kind, fates, "", at))
}

pub fn Yard.move(self, id: Str, incubator_id: Str, at: Moment? = none) {
  @keeper.send(Server.setting.move_eggs(@seen(id), incubator_id, at))
}

// Undoes a setting, which makes the clutch a request again.
pub fn Yard.put_back(self, id: Str) { @keeper.send(Server.setting.put_back(@seen(id))) }

pub fn Yard.put_away(self, incubator_id: Str) {
  @edit_incubator(incubator_id, was => Details { ..was, is_in_use: false })
}

pub fn Yard.put_in_use(self, incubator_id: Str) {
  @edit_incubator(incubator_id, was => Details { ..was, is_in_use: true })
}

pub fn Yard.resize(self, incubator_id: Str, capacity: Capacity) {
  @edit_incubator(incubator_id, was => Details { ..was, capacity })
}

fn Yard.edit_incubator(self, incubator_id: Str, change: fn(Details) -> Details) {
  listed = @keeper.send(Server.incubators.list())
  was = (listed.first_where(place => place.id == incubator_id) else panic("not listed")).details
  _ = @keeper.send(Server.incubators.update(incubator_id, Edit.of(was, change(was))))
}

// Records a failure, and returns its id.
pub fn Yard.break_down(self, incubator_id: Str, at: Moment? = none) -> Text {
  @keeper.send(Server.failures.record(incubator_id, "", at))
}

// Eight eggs were set 21 days ago. Day 7 found one infertile and one lost, and an hour ago the
// hatch found another infertile, two more lost and three chicks.
pub fn Yard.finished_clutch(self, label: Str = "Marans", owner_id: Text? = none) -> Text {
  id = @set(8, label, Clock.now() - day * 21, owner_id: owner_id)
  early: List<Fate> = [:infertile, :lost]
  @record(id, :candling, early + List.filled(6, Fate.developing), Clock.now() - day * 14)
  @record(
    id,
    :hatch,
    early + [:infertile, :lost, :lost, :hatched, :hatched, :hatched],
    Clock.now() - 1h,
  )
  id
}

pub fn Yard.total(self, id: Str) -> Usd { @clutch(id).summary.bill.total() }

pub fn Yard.accept(self, id: Str, by: TestClient? = none) {
  (by else @ann).send(Server.bills.accept(id, Seen.of(@clutch(id).summary.bill)))
}
