// A neighbor asks for a place before bringing eggs. setting.stet turns the request into a clutch.
import calls { Seen }
import time { Date }
import server/backend { Now, Staff, Tx, User }
import server/private_rows { Private }
import ../share/birds { Bird }
import ../share/fates { EggCount }
import ../share/money { Prices }
import ./access
import ./access { Opened }
import ./account { Owner }
import ./incubation { Note }
import ./incubators
import ./roles
import ./room
import ./state { Booking, Label, Request, State }

// Anyone may join, so this keeps one person from filling the keeper's screen.
const max_requests = 5

pub data Offer {
  label: Label,
  bird: Bird,
  egg_count: EggCount,
  note: Note = "",
  wished_day: Date? = none,
}

// Where and when the eggs were set, before their clutch was put back.
pub data EarlierSetting { incubator_id: Text, at: Moment }

// Where and when a place is booked.
pub data Slot { incubator_id: Text, at: Moment }

pub fn Slot.new(booking: Booking) -> Slot {
  Slot { incubator_id: booking.incubator_id, at: booking.at }
}

pub data ShownBooking { slot: Slot, incubator: Text, is_missed: Bool }

pub data ShownRequest {
  key id: Text,
  owner: Owner,
  offer: Offer,
  prices: Prices,
  asked_at: Moment,
  refusal: Text?,
  was_set: EarlierSetting?,
  booking: ShownBooking?,
  may_remove: Bool,
}

// Gives a neighbor's own requests, or everyone's to a keeper, oldest first.
export query list(user: User, now: Now, db: State) -> List<ShownRequest> {
  access.visible(db.requests, user).map(request => shown(db, user, request, now))
}

export query get(user: User, now: Now, db: State, id: Text) -> ShownRequest {
  shown(db, user, access.request(db, user, id), now)
}

fn shown(db: State, user: User, request: Opened<Request>, now: Moment) -> ShownRequest {
  Request { label, bird, egg_count, note, wished_day, prices, asked_at, refusal, .. } = request.row
  owner = Owner(db, request.owner_id)
  offer = Offer { label, bird, egg_count, note, wished_day }
  was_set =
    request.row.was_set.map(it => EarlierSetting { incubator_id: it.incubator_id, at: it.at })
  booking = request.row.booking.map(it => ShownBooking {
    slot: Slot(it),
    incubator: incubators.name_of(db.incubators, it.incubator_id),
    is_missed: room.has_lapsed(it.at, now),
  })

  may_remove = access.may_remove(user, request)
  ShownRequest {
    id: request.id,
    owner,
    offer,
    prices,
    asked_at,
    refusal,
    was_set,
    booking,
    may_remove,
  }
}

// allow(mass-assignment): The prices that were seen are only compared.
export mutation ask(
  user: User,
  edit db: State,
  edit tx: Tx,
  prices: Seen<Prices>,
  offer: Offer,
) -> Text {
  claim if succeeds {
    db.requests.row(result)?.owner == user.id
      and db.saved_request(result) is some(saved)
      and saved.prices == prices.value
      and Offer {
        label: saved.label,
        bird: saved.bird,
        egg_count: saved.egg_count,
        note: saved.note,
        wished_day: saved.wished_day,
      } == offer
  }

  prices.check_unchanged(db.prices)
  if db.requests.count_by(it => it.owner, user.id) >= max_requests {
    fail calls.invalid("You can have {max_requests} requests at once. Withdraw one first.")
  }

  Offer { label, bird, egg_count, note, wished_day } = offer
  request = Request {
    label,
    bird,
    egg_count,
    note,
    wished_day,
    prices: db.prices,
    asked_at: tx.now,
  }

  id = tx.new_id()
  db.requests.insert(id, Private(user.id, request))
  id
}

// This is also how a declined request is dismissed by its owner, or removed by a keeper.
export mutation withdraw(user: User, edit db: State, id: Text) {
  claim succeeds
    == ((old db).saved_request(id) is some(request)
      and if (old db).requests.row(id)?.owner == user.id {
        request.refusal is not none or request.was_set is none
      } else {
        request.refusal is not none and roles.is_keeper(user.role)
      })

  claim if succeeds {
    db.requests.row(id) is none and db.requests.differs_only_at(old db.requests, id)
  }

  if not access.may_remove(user, access.request(db, user, id)) {
    if access.may_change(user) { fail calls.invalid("Decline that request first.") }
    fail calls.invalid("The keeper is correcting this entry, so it can't be withdrawn.")
  }

  db.requests.remove(id)
}

export mutation decline(staff: Staff, edit db: State, id: Text, note: Note) {
  Opened { owner_id, row, .. } = access.request(db, User.of_staff(staff), id)
  db.requests.put(id, Private(owner_id, Request { ..row, refusal: note, booking: none }))
}
