// Putting eggs in an incubator, and moving them to another.
import calls { Seen }
import server/backend { Now, Staff, Tx, User }
import server/private_rows { Private }
import ../share/birds { Bird }
import ../share/fates { EggCount }
import ./access
import ./clutches { change_clutch, Version }
import ./incubation { Incubation }
import ./incubators
import ./state { Clutch, Label, State }
import ./timing { happened_at }

pub data Setting {
  label: Label,
  bird: Bird,
  egg_count: EggCount,
  incubator_id: Text,
  at: Moment? = none,
}

// Returns the new clutch's id.
export mutation set_eggs(
  staff: Staff,
  edit db: State,
  edit tx: Tx,
  owner_id: Text,
  setting: Setting,
) -> Text {
  if not db.names.has(owner_id) {
    fail calls.invalid("Choose whose eggs these are.", field: "owner_id")
  }

  Setting { label, bird, egg_count, incubator_id, at } = setting
  incubators.check_room(staff, db, incubator_id, egg_count)
  incubation = Incubation(egg_count, incubator_id, happened_at(at, tx.now))
  id = tx.new_id()
  db.clutches.insert(id, Private(owner_id, Clutch { label, bird, prices: db.prices, incubation }))
  id
}

export mutation move_eggs(
  staff: Staff,
  now: Now,
  edit db: State,
  seen: Seen<Version>,
  incubator_id: Text,
  at: Moment?,
) {
  incubators.check_room(staff, db, incubator_id, still_developing(staff, db, seen.value.id))
  moved_at = happened_at(at, now)
  change_clutch(staff, edit db, seen, clutch => clutch.move_to(incubator_id, moved_at))
}

fn still_developing(staff: Staff, db: State, id: Str) -> Int {
  access.clutch(db, User.of_staff(staff), id).row.incubation.developing()
}

export mutation undo_move(staff: Staff, edit db: State, seen: Seen<Version>) {
  change_clutch(staff, edit db, seen, clutch => clutch.undo_last_move())
}
