// The story of a clutch, in the order that it happened.
import ../share/fates { CheckKind, Fate }
import ./billing { Failure }
import ./incubation { Incubation }
import ./incubators
import ./state { State }

pub type Happening =
  | set(incubator: Text)
  | checked(index: Int, kind: CheckKind)
  | moved(incubator: Text)
  | failed(incubator: Text, caught: Int)

// `fates` is how the eggs were counted then. Only the setting and the checks have that.
pub data Event { at: Moment, what: Happening, fates: List<Fate> = [], note: Text = "" }

// The sort is stable, so a failure comes before a check at the same time, as it does for the bill.
pub fn events(db: State, clutch: Incubation, failures: [Failure]) -> List<Event> {
  setbacks = failures.filter_map(failure => setback(db, clutch, failure))
  ([setting(db, clutch)] + setbacks + moves(db, clutch) + checks(clutch)).sorted_by(
    event => event.at
  )
}

fn setting(db: State, clutch: Incubation) -> Event {
  Event {
    at: clutch.set_at,
    what: :set(
      incubators.name_of(db, clutch.earlier_stays.first()?.incubator_id else clutch.incubator_id)
    ),
    fates: List.filled(clutch.eggs.size, Fate.developing),
  }
}

fn moves(db: State, clutch: Incubation) -> List<Event> {
  stays = clutch.earlier_stays
  List.filled_by(stays.size, index => {
    next_id = stays.get(index + 1)?.incubator_id else clutch.incubator_id
    Event { at: stays[index].until, what: :moved(incubators.name_of(db, next_id)) }
  })
}

fn checks(clutch: Incubation) -> List<Event> {
  List.filled_by(clutch.checks.size, index => {
    check = clutch.checks[index]
    fates = clutch.eggs.map(egg => egg.fate_at(check.at))
    Event { at: check.at, what: :checked(index, check.kind), fates, note: check.note }
  })
}

fn setback(db: State, clutch: Incubation, failure: Failure) -> Event? {
  caught = clutch.eggs.count(egg => failure.caught(clutch, egg))
  if caught == 0 { return none }

  incubator = incubators.name_of(db, failure.incubator_id)
  Event { at: failure.at, what: :failed(incubator, caught), note: failure.note }
}
