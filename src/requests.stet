// A neighbor asks for a place before bringing eggs. setting.stet turns the request into a clutch.
import calls { Seen }
import time { Date }
import server/backend { Now, Staff, Tx, User }
import server/private_rows { Private }
import ../share/birds { Bird }
import ../share/requested_eggs { RequestedEggs }
import ../share/fates { EggCount }
import ../share/money { Prices }
import ./access
import ./access { Opened }
import ./account { Owner }
import ./forecast
import ./incubation { Note }
import ./incubators
import ./roles
import ./room_ahead
import ./state { Label, Request, SavedSlot, State }

// Anyone may join, so this keeps one person from filling the keeper's screen.
const max_requests = 5

pub data Offer {
  label: Label,
  bird: Bird,
  egg_count: EggCount,
  note: Note = "",
  wished_day: Date? = none,
}

fn Offer.new(request: Request) -> Offer {
  Request { label, bird, egg_count, note, wished_day, .. } = request
  Offer { label, bird, egg_count, note, wished_day }
}

// A screen that changes a request says which revision of it was shown.
pub data RequestVersion { id: Text, revision: Int }

// An incubator and a time, as the page gets and sends them. A saved one is a SavedSlot.
pub data Slot { incubator_id: Text, at: Moment }

pub fn Slot.new(saved: SavedSlot) -> Slot {
  Slot { incubator_id: saved.incubator_id, at: saved.at }
}

pub data ShownBooking { slot: Slot, incubator: Text, is_missed: Bool }

pub data ShownRequest {
  key id: Text,
  version: RequestVersion,
  owner: Owner,
  offer: Offer,
  prices: Prices,
  asked_at: Moment,
  changed_at: Moment?,
  refusal: Text?,
  was_set: Slot?,
  booking: ShownBooking?,
  is_changeable: Bool,
  may_remove: Bool,
}

// Gives a neighbor's own requests, or everyone's to a keeper, oldest first.
export query list(user: User, now: Now, db: State) -> List<ShownRequest> {
  access.visible(db.requests, user).map(request => shown(db, user, request, now))
}

export query get(user: User, now: Now, db: State, id: Text) -> ShownRequest {
  shown(db, user, access.request(db, user, id), now)
}

fn shown(db: State, user: User, request: Opened<Request>, now: Moment) -> ShownRequest {
  Request { prices, asked_at, changed_at, refusal, .. } = request.row
  owner = Owner(db, request.owner_id)
  offer = Offer(request.row)
  was_set = request.row.was_set.map(it => Slot(it))
  booking = request.row.booking.map(it => ShownBooking {
    slot: Slot(it),
    incubator: incubators.name_of(db.incubators, it.incubator_id),
    is_missed: room_ahead.has_lapsed(it.at, now),
  })

  may_remove = access.may_remove(user, request)
  ShownRequest {
    id: request.id,
    version: RequestVersion { id: request.id, revision: request.row.revision },
    owner,
    offer,
    prices,
    asked_at,
    changed_at,
    refusal,
    was_set,
    booking,
    is_changeable: request.row.is_changeable(),
    may_remove,
  }
}

// The keeper's screen may be behind, so this refuses eggs that it didn't show, and names them.
pub fn check_eggs(request: Request, seen: Seen<RequestedEggs>) {
  eggs = RequestedEggs { bird: request.bird, count: request.egg_count }
  seen.check_unchanged(eggs, message: eggs.refusal_as_changed())
}

// allow(mass-assignment): The prices that were seen are only compared.
export mutation ask(
  user: User,
  edit db: State,
  edit tx: Tx,
  prices: Seen<Prices>,
  offer: Offer,
) -> Text {
  claim if succeeds {
    db.requests.row(result)?.owner == user.id
      and db.saved_request(result) is some(saved)
      and saved.prices == prices.value
      and Offer {
        label: saved.label,
        bird: saved.bird,
        egg_count: saved.egg_count,
        note: saved.note,
        wished_day: saved.wished_day,
      } == offer
  }

  prices.check_unchanged(db.prices)
  if db.requests.count_by(it => it.owner, user.id) >= max_requests {
    fail calls.invalid("You can have {max_requests} requests at once. Withdraw one first.")
  }

  Offer { label, bird, egg_count, note, wished_day } = offer
  request = Request {
    label,
    bird,
    egg_count,
    note,
    wished_day,
    prices: db.prices,
    asked_at: tx.now,
  }

  id = tx.new_id()
  db.requests.insert(id, Private(user.id, request))
  id
}

// The request keeps its id, and so its place in the keeper's list.
export mutation change(
  user: User,
  now: Now,
  edit db: State,
  seen: Seen<RequestVersion>,
  offer: Offer,
) {
  claim succeeds
    == ((old db).saved_request(seen.value.id) is some(was)
      and ((old db).requests.row(seen.value.id)?.owner == user.id or roles.is_keeper(user.role))
      and was.refusal is none
      and was.was_set is none
      and was.revision == seen.value.revision
      and can_keep_booking(old db, user, was, offer, now))

  claim if succeeds { changes_only_offer(old db, db, seen.value.id, offer, now) }
  claim if succeeds { forecast.gives_nothing_away_ahead(old db, db, now) }

  // No neighbor gets a place that the keeper didn't book, even one that's free.
  claim if succeeds and not roles.is_keeper(user.role) {
    every incubator_id: Text {
      every at: Moment {
        db.expected_eggs(incubator_id, now, at) <= (old db).expected_eggs(incubator_id, now, at)
      }
    }
  }

  Opened { id, owner_id, row } = access.request(db, user, seen.value.id)
  if row.refusal is not none { fail calls.invalid("That request has been declined.") }
  if row.was_set is not none {
    fail calls.invalid("Those eggs were put back, so their request can't be changed.")
  }

  seen.check_unchanged(RequestVersion { id, revision: row.revision })
  if offer == Offer(row) { return }

  Offer { label, bird, egg_count, note, wished_day } = offer
  if row.booking is some(booking) and row.is_outgrown_by(bird, egg_count, now) {
    if not access.may_enlarge_booking(user) {
      fail calls.invalid(
        "These eggs are booked, so ask the keeper if you'd like to bring more, or ones that take longer."
      )
    }

    SavedSlot { incubator_id, at } = booking
    hold = room_ahead.hold(bird, at, egg_count).left_at(now)
    own = row.hold_in(incubator_id, now)
    forecast.check_no_further_over(user, db, incubator_id, hold, own, now)
  }

  changed = Request { ..row, label, bird, egg_count, note, wished_day }
  dated = Request { ..changed, changed_at: now, revision: row.revision + 1 }
  db.requests.put(id, Private(owner_id, dated))
}

spec fn can_keep_booking(db: State, user: User, was: Request, offer: Offer, now: Now) -> Bool {
  SavedSlot { incubator_id, at } = was.booking else return true
  own = was.hold_in(incubator_id, now) else return true
  hold = room_ahead.hold(offer.bird, at, offer.egg_count)
  (offer.egg_count <= was.egg_count and offer.bird.days <= was.bird.days)
    or (roles.is_keeper(user.role)
      and forecast.is_no_further_over(db, incubator_id, hold.left_at(now), own, now))
}

spec fn changes_only_offer(before: State, after: State, id: Str, offer: Offer, now: Now) -> Bool {
  Offer { label, bird, egg_count, note, wished_day } = offer
  (some(was), some(saved)) = (before.saved_request(id), after.saved_request(id)) else return false
  entered = Request { ..was, label, bird, egg_count, note, wished_day }
  after.requests.differs_only_at(before.requests, id)
    and after.requests.row(id)?.owner == before.requests.row(id)?.owner
    and if entered == was {
      saved == was
    } else {
      saved == Request { ..entered, changed_at: now, revision: saved.revision }
    }
}

// This is also how a declined request is dismissed by its owner, or removed by a keeper.
export mutation withdraw(user: User, edit db: State, id: Text) {
  claim succeeds
    == ((old db).saved_request(id) is some(request)
      and if (old db).requests.row(id)?.owner == user.id {
        request.refusal is not none or request.was_set is none
      } else {
        request.refusal is not none and roles.is_keeper(user.role)
      })

  claim if succeeds {
    db.requests.row(id) is none and db.requests.differs_only_at(old db.requests, id)
  }

  if not access.may_remove(user, access.request(db, user, id)) {
    if access.may_decline(user) { fail calls.invalid("Decline that request first.") }
    fail calls.invalid("The keeper is correcting this entry, so it can't be withdrawn.")
  }

  db.requests.remove(id)
}

export mutation decline(staff: Staff, edit db: State, id: Text, note: Note) {
  Opened { owner_id, row, .. } = access.request(db, User.of_staff(staff), id)
  db.requests.put(id, Private(owner_id, Request { ..row, refusal: note, booking: none }))
}
