// Where the keeper chooses an incubator. Nothing that someone else does changes her choice.
import ../../src/incubators { Incubator }

// For a form that needn't know the choice until it's sent.
pub view IncubatorField(
  places: List<Incubator>,
  is_offered: fn(Incubator) -> Bool,
  suggested: Text? = none,
) {
  var chosen_id = first_choice(places, is_offered, suggested)

  <IncubatorSelect places={places} is_offered={is_offered} chosen_id={edit @chosen_id}/>
}

// It's none if `suggested` isn't offered, so that the eggs don't slip into another incubator.
pub fn first_choice(
  places: [Incubator],
  is_offered: fn(Incubator) -> Bool,
  suggested: Text?,
) -> Text? {
  offered = in_use_first(places).filter(is_offered)
  offered.first_where(place => suggested is none or place.id == suggested)?.id
}

// The choice stays in the list even once it's no longer offered. The server then says why it can't
// take the eggs.
pub view IncubatorSelect(
  places: List<Incubator>,
  is_offered: fn(Incubator) -> Bool,
  edit chosen_id: Text?,
  shows_room: Bool = true,
) {
  live listed = in_use_first(places).filter(place => is_offered(place) or place.id == @chosen_id)

  <div>
    <label>
      "Incubator"

      // Only a value that no option has leaves a select blank and has it ask for a choice.
      <select
        name="incubator_id"
        value={@chosen_id else "blank"}
        on.change={@chosen_id = value}
        required
      >
        for place in @listed {
          <option value={place.id}>{describe_place(place, shows_room)}</option>
        }
      </select>
    </label>
    if @listed.is_empty() {
      <small><a href="/incubators">"Add an incubator"</a> " first."</small>
    }
  </div>
}

fn in_use_first(places: [Incubator]) -> List<Incubator> {
  places.sorted_by(place => not is_in_use(place))
}

pub fn is_in_use(place: Incubator) -> Bool { place.details.is_in_use }

fn describe_place(place: Incubator, shows_room: Bool) -> Text {
  name = place.details.name
  if not is_in_use(place) { return "{name} (not in use)" }
  if not shows_room { return name }
  "{name} (room for {max(0, place.details.capacity - place.developing)})"
}
