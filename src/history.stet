// The story of a clutch, in the order that it happened.
import ../share/fates { CheckKind, Fate }
import ./incubation { Incubation }
import ./incubators
import ./state { State }

pub type Happening = set(incubator: Text) | checked(index: Int, kind: CheckKind)

// `fates` is how the eggs were counted at the time.
pub data Event { at: Moment, what: Happening, fates: List<Fate> = [], note: Text = "" }

pub fn events(db: State, clutch: Incubation) -> List<Event> {
  [setting(db, clutch)] + checks(clutch)
}

fn setting(db: State, clutch: Incubation) -> Event {
  Event {
    at: clutch.set_at,
    what: :set(
      incubators.name_of(db, clutch.earlier_stays.first()?.incubator_id else clutch.incubator_id)
    ),
    fates: List.filled(clutch.eggs.size, Fate.developing),
  }
}

fn checks(clutch: Incubation) -> List<Event> {
  List.filled_by(clutch.checks.size, index => {
    check = clutch.checks[index]
    fates = clutch.eggs.map(egg => egg.fate_at(check.at))
    Event { at: check.at, what: :checked(index, check.kind), fates, note: check.note }
  })
}
