// The keeper's log of incubator failures.
import server/backend { Staff, Tx, User }
import ./access
import ./access { Opened }
import ./account { Owner }
import ./billing { Failure, is_waived }
import ./incubation { Note }
import ./incubators
import ./state { Clutch, State }
import ./timing { minute_of }

// A clutch that had eggs developing in the incubator.
pub data Affected {
  key id: Text,
  label: Text,
  owner: Owner,
  caught: Int,      // how many eggs that was
  lost: Int,        // how many of those have since been lost
  not_waived: Int,  // how many of those are charged for, on a bill that was already accepted
}

pub data LoggedFailure {
  key id: Text,
  incubator: Text,
  at: Moment,
  note: Text,
  affected: List<Affected>,
}

// Gives the latest first.
export query list(staff: Staff, db: State) -> List<LoggedFailure> {
  user = User.of_staff(staff)
  clutches = access.visible(db.clutches, user)
  logged = db.failures.all().map(row => {
    failure = row.value()
    LoggedFailure {
      id: row.key(),
      incubator: incubators.name_of(db.incubators, failure.incubator_id),
      at: failure.at,
      note: failure.note,
      affected: clutches.filter_map(clutch => effect_on(db, user, clutch, failure)),
    }
  })

  logged.sorted_by(failure => failure.at).reversed()
}

fn effect_on(db: State, user: User, clutch: Opened<Clutch>, failure: Failure) -> Affected? {
  Clutch { label, incubation, .. } = clutch.row
  caught = incubation.eggs.filter(egg => failure.caught(incubation, egg))
  if caught.is_empty() { return none }

  lost = caught.filter(egg => egg is :lost(_))
  counted = access.accepted_bill(db, user, clutch.id)?.failures else db.all_failures()
  Affected {
    id: clutch.id,
    label,
    owner: Owner(db, clutch.owner_id),
    caught: caught.size,
    lost: lost.size,
    not_waived: lost.count(egg => not is_waived(incubation, egg, counted)),
  }
}

export mutation record(
  _: Staff,
  edit db: State,
  edit tx: Tx,
  incubator_id: Text,
  note: Note,
  at: Moment?,
) -> Text {
  claim succeeds == (db.incubators.row(incubator_id) is not none and timing.is_recent(at, tx.now))
  claim if succeeds {
    (old db).failures.row(result) is none
      and db.failures.differs_only_at(old db.failures, result)
      and db.failures.row(result)
        == Failure { incubator_id, at: timing.saved_minute(at, tx.now), note }
  }

  _ = incubators.find(db, incubator_id)
  id = tx.new_id()
  db.add_failure(id, Failure { incubator_id, at: minute_of(at, tx.now), note })
  id
}

// A failure is never edited, so its id is enough to say what the keeper saw.
export mutation remove(_: Staff, edit db: State, id: Text) {
  claim succeeds
    and db.failures.row(id) is none
    and db.failures.differs_only_at(old db.failures, id)

  db.remove_failure(id)
}
