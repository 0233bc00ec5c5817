// The keeper's incubators.
import calls { Edit }
import unicode
import server/backend { Staff, Tx }
import ./state { Capacity, IncubatorName, State }

pub data Details { name: IncubatorName, capacity: Capacity, is_in_use: Bool = true }

fn Details.new(saved: state.Incubator) -> Details {
  Details { name: saved.name, capacity: saved.capacity, is_in_use: saved.is_in_use }
}

pub data Incubator { key id: Text, details: Details }

export query list(_: Staff, db: State) -> List<Incubator> {
  db.incubators.all().map(row => Incubator { id: row.key(), details: Details(row.value()) })
}

export mutation add(_: Staff, edit db: State, edit tx: Tx, details: Details) -> Text {
  id = tx.new_id()
  save(edit db, id, details)
  id
}

export mutation update(_: Staff, edit db: State, id: Text, change: Edit<Details>) -> Details {
  details = change.over(Details(find(db, id)))
  save(edit db, id, details)
  details
}

pub fn find(db: State, id: Str) -> state.Incubator {
  db.incubators.get(id) else fail calls.not_found("There's no such incubator.")
}

// The keeper picks an incubator by its name, so two with the same name could get each other's
// failures.
fn save(edit db: State, id: Str, details: Details) {
  Details { name, capacity, is_in_use } = details
  for other in db.incubators.all() {
    if other.key() != id and unicode.name_key(other.value().name) == unicode.name_key(name) {
      fail calls.invalid("Another incubator has that name.", field: "name")
    }
  }

  db.incubators.put(id, state.Incubator { name, capacity, is_in_use })
}
