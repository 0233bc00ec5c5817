// The keeper's incubators.
import calls { Edit }
import unicode
import server/backend { Staff, Tx, User }
import server/store
import ./access
import ./roles
import ./state { Capacity, IncubatorName, State }

pub data Details { name: IncubatorName, capacity: Capacity, is_in_use: Bool = true }

fn Details.new(saved: state.Incubator) -> Details {
  Details { name: saved.name, capacity: saved.capacity, is_in_use: saved.is_in_use }
}

// `developing` is how many eggs are taking up room in it.
pub data Incubator { key id: Text, details: Details, developing: Int }

export query list(staff: Staff, db: State) -> List<Incubator> {
  counts = developing_counts(staff, db)
  db.incubators.all().map(row => Incubator {
    id: row.key(),
    details: Details(row.value()),
    developing: counts.get(row.key()) else 0,
  })
}

fn developing_counts(staff: Staff, db: State) -> Map<Text, Int> {
  require roles.is_keeper(staff.role)  // Anyone else would count only their own eggs.
  claim every id: Text { (result.get(id) else 0) == db.taken_places(id) }

  var counts = Map<Text, Int>()
  for done, clutch in access.visible(db.clutches, User.of_staff(staff)) {
    invariant every id: Text {
      (counts.get(id) else 0)
        == db.clutches.entries()[..done].sum(entry => state.places_taken(entry.1, id))
    }

    incubation = clutch.row.incubation
    counts.get_or_insert(incubation.incubator_id, 0) += incubation.developing()
  }

  counts
}

pub fn check_in_use(db: State, id: Str) {
  claim succeeds == is_in_use(db, id)

  _ = find_in_use(db, id)
}

pub spec fn is_in_use(db: State, id: Str) -> Bool { db.incubators.row(id)?.is_in_use == true }

// This only counts the eggs that are developing in it now. forecast.stet looks ahead.
pub fn check_free_places(staff: Staff, db: State, id: Str, egg_count: Int) {
  claim succeeds == has_free_places(db, id, egg_count)

  state.Incubator { name, capacity, .. } = find(db, id)
  free = capacity - (developing_counts(staff, db).get(id) else 0)
  if free <= 0 { fail calls.invalid("{name} is full.") }
  if egg_count > free { fail calls.invalid("{name} only has room for {free} more.") }
}

pub spec fn has_free_places(db: State, id: Str, egg_count: Int) -> Bool {
  db.incubators.row(id) is some(incubator)
    and db.taken_places(id) + max(egg_count, 1) <= incubator.capacity
}

export mutation add(_: Staff, edit db: State, edit tx: Tx, details: Details) -> Text {
  id = tx.new_id()
  save(edit db, id, details)
  id
}

export mutation update(_: Staff, edit db: State, id: Text, change: Edit<Details>) -> Details {
  details = change.over(Details(find(db, id)))
  save(edit db, id, details)
  details
}

pub fn find(db: State, id: Str) -> state.Incubator {
  db.incubators.get(id) else fail calls.not_found("There's no such incubator.")
}

pub fn find_in_use(db: State, id: Str) -> state.Incubator {
  incubator = find(db, id)
  if not incubator.is_in_use { fail calls.invalid("{incubator.name} isn't in use.") }
  incubator
}

pub type Incubators = store.Table<Text, state.Incubator>

pub fn name_of(places: Incubators, id: Str) -> Text {
  places.get(id)?.name else panic("incubators are never removed")
}

// The keeper picks an incubator by its name, so two with the same name could get each other's
// failures.
fn save(edit db: State, id: Str, details: Details) {
  Details { name, capacity, is_in_use } = details
  for other in db.incubators.all() {
    if other.key() != id and unicode.name_key(other.value().name) == unicode.name_key(name) {
      fail calls.invalid("Another incubator has that name.", field: "name")
    }
  }

  db.incubators.put(id, state.Incubator { name, capacity, is_in_use })
}
