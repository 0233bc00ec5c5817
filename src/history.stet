// The story of a clutch, in the order that it happened.
import ../share/fates { CheckKind, Fate }
import ./billing { Failure }
import ./incubation { Incubation }
import ./incubators { Incubators }

pub type Happening =
  | set(incubator: Text)
  | checked(index: Int, kind: CheckKind)
  | moved(incubator: Text)
  | failed(incubator: Text, caught: Int)

// `fates` is how the eggs were counted then. Only the setting and the checks have that.
pub data Event { at: Moment, what: Happening, fates: List<Fate> = [], note: Text = "" }

// The sort is stable, so a failure comes before a check at the same time, as it does for the bill.
pub fn events(places: Incubators, clutch: Incubation, failures: [Failure]) -> List<Event> {
  claim tells_of(result, clutch, failures)

  setbacks = failures.filter_map(failure => setback(places, clutch, failure))
  story = [setting(places, clutch)] + setbacks + moves(places, clutch) + checks(clutch)
  prove tells_of(story, clutch, failures)
  story.sorted_by(event => event.at)
}

// The story has each of these failures that caught one of the eggs, with its note, and no other.
pub spec fn tells_of(story: [Event], clutch: Incubation, failures: [Failure]) -> Bool {
  misses_none = every failure in failures {
    if caught_any(clutch, failure) {
      any event in story { is_about(event, failure) }
    }
  }

  misses_none and every event in story {
    if event.what is :failed(_, _) {
      any failure in failures { is_about(event, failure) and caught_any(clutch, failure) }
    }
  }
}

spec fn caught_any(clutch: Incubation, failure: Failure) -> Bool {
  any egg in clutch.eggs { failure.caught(clutch, egg) }
}

spec fn is_about(event: Event, failure: Failure) -> Bool {
  event.what is :failed(_, _) and event.at == failure.at and event.note == failure.note
}

fn setting(places: Incubators, clutch: Incubation) -> Event {
  Event {
    at: clutch.set_at,
    what: :set(
      incubators.name_of(
        places,
        clutch.earlier_stays.first()?.incubator_id else clutch.incubator_id,
      )
    ),
    fates: List.filled(clutch.eggs.size, Fate.developing),
  }
}

fn moves(places: Incubators, clutch: Incubation) -> List<Event> {
  claim every event in result { event.what is :moved(_) }

  stays = clutch.earlier_stays
  List.filled_by(stays.size, index => {
    next_id = stays.get(index + 1)?.incubator_id else clutch.incubator_id
    Event { at: stays[index].until, what: :moved(incubators.name_of(places, next_id)) }
  })
}

fn checks(clutch: Incubation) -> List<Event> {
  claim every event in result { event.what is :checked(_, _) }

  List.filled_by(clutch.checks.size, index => {
    check = clutch.checks[index]
    fates = clutch.eggs.map(egg => egg.fate_at(check.at))
    Event { at: check.at, what: :checked(index, check.kind), fates, note: check.note }
  })
}

fn setback(places: Incubators, clutch: Incubation, failure: Failure) -> Event? {
  claim (result is not none) == caught_any(clutch, failure)
  claim if result is some(event) { is_about(event, failure) }

  caught = clutch.eggs.count(egg => failure.caught(clutch, egg))
  if caught == 0 { return none }

  incubator = incubators.name_of(places, failure.incubator_id)
  Event { at: failure.at, what: :failed(incubator, caught), note: failure.note }
}
