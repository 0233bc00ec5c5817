// The keeper's incubators.
import server/backend { Staff }
import ./state { Capacity, IncubatorName, State }

pub data Details { name: IncubatorName, capacity: Capacity, is_in_use: Bool = true }

fn Details.new(saved: state.Incubator) -> Details {
  Details { name: saved.name, capacity: saved.capacity, is_in_use: saved.is_in_use }
}

pub data Incubator { key id: Text, details: Details }

export query list(_: Staff, db: State) -> List<Incubator> {
  db.incubators.all().map(row => Incubator { id: row.key(), details: Details(row.value()) })
}
