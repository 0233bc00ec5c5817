// Putting eggs in an incubator, and moving them to another.
import calls { Seen }
import server/backend { Now, Staff, Tx, User }
import server/private_rows { Private }
import ../share/birds { Bird }
import ../share/requested_eggs { RequestedEggs }
import ../share/fates { EggCount }
import ../share/money { Prices }
import ./access
import ./access { Opened }
import ./clutches { change_clutch, changeable, changes_only, Version }
import ./forecast
import ./incubation { Incubation }
import ./incubators
import ./requests
import ./roles
import ./room_ahead { Use }
import ./state { Clutch, Label, Request, SavedSlot, State }
import ./timing { minute_of }

pub data Placing { egg_count: EggCount, incubator_id: Text, at: Moment? = none }

// For eggs that come with no request. Returns the new clutch's id.
export mutation set_eggs(
  staff: Staff,
  edit db: State,
  edit tx: Tx,
  owner_id: Text,
  label: Label,
  bird: Bird,
  placing: Placing,
) -> Text {
  claim if succeeds {
    is_set(db, result, owner_id, label, bird, db.prices, placing, tx.now)
  }

  claim succeeds
    == ((old db).names.row(owner_id) is not none
      and can_set(old db, placing, tx.now)
      and fits_ahead(old db, bird, placing, none, tx.now))

  claim if succeeds { adds_only(old db, db, result) }
  claim if succeeds { forecast.gives_nothing_away(old db, db, tx.now) }

  if not db.names.has(owner_id) {
    fail calls.invalid("Choose whose eggs these are.", field: "owner_id")
  }

  incubation = begin_new(staff, db, bird, placing, tx.now)
  id = tx.new_id()
  db.clutches.insert(id, Private(owner_id, Clutch { label, bird, prices: db.prices, incubation }))
  id
}

// The keeper counts the eggs again, since some may have cracked on the way.
export mutation set_requested(
  staff: Staff,
  edit db: State,
  edit tx: Tx,
  request_id: Text,
  eggs: Seen<RequestedEggs>,
  placing: Placing,
) -> Text {
  claim if succeeds {
    (old db).requests.row(request_id) is some(request)
      and (old db).saved_request(request_id) is some(asked)
      and is_set(db, result, request.owner, asked.label, asked.bird, asked.prices, placing, tx.now)
      and db.requests.row(request_id) is none
      and db.requests.differs_only_at(old db.requests, request_id)
  }

  claim if roles.is_keeper(staff.role) {
    succeeds
      == ((old db).saved_request(request_id) is some(asked)
        and (asked.bird, asked.egg_count) == (eggs.value.bird, eggs.value.count)
        and asked.refusal is none
        and (can_set(old db, placing, tx.now) or can_set_again(old db, asked, placing, tx.now))
        and (asked.was_set is not none
          or fits_ahead(
            old db,
            asked.bird,
            placing,
            asked.hold_in(placing.incubator_id, tx.now),
            tx.now,
          )))
  }

  // A clutch's bird can't be mended.
  claim if succeeds { db.saved_clutch(result)?.bird == eggs.value.bird }
  claim if succeeds { adds_only(old db, db, result) }
  claim if succeeds
      and (old db).saved_request(request_id) is some(asked)
      and asked.was_set is none {
    forecast.gives_nothing_away(old db, db, tx.now)
  }

  // New eggs are never left in an incubator that's put away.
  claim if succeeds and (old db).saved_request(request_id)?.was_set is none {
    db.saved_clutch(result) is some(clutch)
      and db.incubators.row(clutch.incubation.incubator_id)?.is_in_use == true
  }

  Opened { owner_id, row, .. } = access.request(db, User.of_staff(staff), request_id)
  Request { label, bird, prices, refusal, .. } = row
  if refusal is not none { fail calls.invalid("That request has been declined.") }
  requests.check_eggs(row, eggs)

  incubation = if row.was_set is some(was_set) {
    begin_again(staff, db, was_set, placing, tx.now)
  } else {
    begin_new(staff, db, bird, placing, tx.now, own: row.hold_in(placing.incubator_id, tx.now))
  }

  id = tx.new_id()
  db.clutches.insert(id, Private(owner_id, Clutch { label, bird, prices, incubation }))
  db.requests.remove(request_id)

  // The clutch's stay takes the place of the request's hold.
  prove every place: Text {
    every at: Moment {
      db.expected_eggs(place, tx.now, at)
        == (old db).expected_eggs(place, tx.now, at)
          - room_ahead.eggs_of((old db).saved_request(request_id)?.hold_in(place, tx.now), at)
          + room_ahead.eggs_of(db.saved_clutch(id)?.stay_in(place, tx.now), at)
    }
  }

  id
}

spec fn can_set(db: State, placing: Placing, now: Moment) -> Bool {
  incubators.is_in_use(db, placing.incubator_id)
    and incubators.has_free_places(db, placing.incubator_id, placing.egg_count)
    and timing.is_recent(placing.at, now)
}

// Put-back eggs that were already in an incubator don't need it to be in use.
spec fn can_set_again(db: State, asked: Request, placing: Placing, now: Moment) -> Bool {
  asked.was_set?.incubator_id == placing.incubator_id
    and timing.saved_minute(placing.at, now) < now.round_down(1m)
    and incubators.has_free_places(db, placing.incubator_id, placing.egg_count)
    and timing.is_recent(placing.at, now)
}

spec fn fits_ahead(db: State, bird: Bird, placing: Placing, own: Use?, now: Now) -> Bool {
  stay = room_ahead.stay(bird, timing.saved_minute(placing.at, now), placing.egg_count, now)
  forecast.is_no_further_over(db, placing.incubator_id, stay, own, now)
}

spec fn adds_only(before: State, after: State, id: Str) -> Bool {
  before.clutches.row(id) is none and after.clutches.differs_only_at(before.clutches, id)
}

spec fn is_set(
  db: State,
  id: Str,
  owner_id: Str,
  label: Str,
  bird: Bird,
  prices: Prices,
  placing: Placing,
  now: Moment,
) -> Bool {
  db.clutches.row(id)?.owner == owner_id
    and db.saved_clutch(id) is some(clutch)
    and clutch.label == label
    and clutch.bird == bird
    and clutch.prices == prices
    and clutch.incubation.is_just_set(
      placing.egg_count,
      placing.incubator_id,
      timing.saved_minute(placing.at, now),
    )
}

// New eggs need an incubator that's in use, and places in it that are neither taken nor promised.
// `own` is what their own booking holds there.
fn begin_new(
  staff: Staff,
  db: State,
  bird: Bird,
  placing: Placing,
  now: Now,
  own: Use? = none,
) -> Incubation {
  Placing { egg_count, incubator_id, at } = placing
  incubators.check_in_use(db, incubator_id)
  incubators.check_free_places(staff, db, incubator_id, egg_count)
  set_at = minute_of(at, now)
  stay = room_ahead.stay(bird, set_at, egg_count, now)
  forecast.check_no_further_over(User.of_staff(staff), db, incubator_id, stay, own, now)
  Incubation(egg_count, incubator_id, set_at)
}

// Put-back eggs are already developing, so they come before any booking. Setting them where they
// were, at an earlier time, only mends the record, so that incubator may since have been put away.
fn begin_again(
  staff: Staff,
  db: State,
  was_set: SavedSlot,
  placing: Placing,
  now: Moment,
) -> Incubation {
  Placing { egg_count, incubator_id, at } = placing
  only_mends = incubator_id == was_set.incubator_id and (at else now) < now.round_down(1m)
  if not only_mends { incubators.check_in_use(db, incubator_id) }
  incubators.check_free_places(staff, db, incubator_id, egg_count)
  Incubation(egg_count, incubator_id, minute_of(at, now))
}

// Turns a clutch back into a request, so that it can be set again at the same prices, in the same
// place and at the same time.
export mutation put_back(staff: Staff, edit db: State, edit tx: Tx, seen: Seen<Version>) {
  claim if roles.is_keeper(staff.role) {
    succeeds
      == (changeable(old db, seen.value) is some(was)
        and was.checks.is_empty()
        and was.earlier_stays.is_empty())
  }

  claim if succeeds {
    (old db).clutches.row(seen.value.id) is some(clutch)
      and db.clutches.row(seen.value.id) is none
      and any id: Text {
        (old db).requests.row(id) is none
          and db.requests.row(id) is some(request)
          and request.owner == clutch.owner
          and remembers(state.contents(request), state.contents(clutch))
      }
  }

  Opened { id, owner_id, row } = clutches.open_to_change(staff, db, seen)
  Clutch { label, bird, prices, incubation, .. } = row
  if not incubation.checks.is_empty() {
    fail calls.invalid("These eggs have been checked. Undo that first.")
  }

  if not incubation.earlier_stays.is_empty() {
    fail calls.invalid("These eggs have been moved. Undo that first.")
  }

  request = Request {
    label,
    bird,
    egg_count: incubation.eggs.size,
    note: "",
    prices,
    asked_at: tx.now,
    was_set: SavedSlot { incubator_id: incubation.incubator_id, at: incubation.set_at },
  }

  db.requests.insert(tx.new_id(), Private(owner_id, request))
  db.clutches.remove(id)
}

// The request is waiting to be set, and has all that it takes to make that clutch again.
spec fn remembers(request: Request, clutch: Clutch) -> Bool {
  Incubation { eggs, incubator_id, set_at, .. } = clutch.incubation
  request.refusal is none
    and (request.label, request.bird, request.prices) == (clutch.label, clutch.bird, clutch.prices)
    and request.egg_count == eggs.size
    and request.was_set == SavedSlot { incubator_id, at: set_at }
}

// A move at an earlier time is a record of what happened, so only one that's made now needs room.
export mutation move_eggs(
  staff: Staff,
  now: Now,
  edit db: State,
  seen: Seen<Version>,
  incubator_id: Text,
  at: Moment?,
) {
  spec id = seen.value.id
  spec moved = timing.saved_minute(at, now)
  claim if roles.is_keeper(staff.role) {
    succeeds
      == (changeable(old db, seen.value) is some(was)
        and timing.is_recent(at, now)
        and was.can_move(incubator_id, moved)
        and if moved < now.round_down(1m) {
          (old db).incubators.row(incubator_id) is not none
        } else {
          developing = was.eggs.count(egg => egg is :developing)
          incubators.is_in_use(old db, incubator_id)
            and incubators.has_free_places(old db, incubator_id, developing)
        })
  }

  claim if succeeds {
    changes_only(old db, db, id, (was, saved) => saved.has_moved(was, incubator_id, moved))
  }

  moved_at = minute_of(at, now)
  if moved_at < now.round_down(1m) {
    _ = incubators.find(db, incubator_id)
  } else {
    egg_count = still_developing(staff, db, seen.value.id)
    incubators.check_in_use(db, incubator_id)
    incubators.check_free_places(staff, db, incubator_id, egg_count)
  }

  change_clutch(staff, edit db, seen, clutch => clutch.move_to(incubator_id, moved_at))
}

fn still_developing(staff: Staff, db: State, id: Str) -> Int {
  access.clutch(db, User.of_staff(staff), id).row.incubation.developing()
}

export mutation undo_move(staff: Staff, edit db: State, seen: Seen<Version>) {
  spec id = seen.value.id
  claim if roles.is_keeper(staff.role) {
    succeeds == (changeable(old db, seen.value) is some(was) and was.earlier_stays.size > 0)
  }

  claim if succeeds {
    changes_only(old db, db, id, (was, saved) => saved.has_undone_move(was))
  }

  change_clutch(staff, edit db, seen, clutch => clutch.undo_last_move())
}
