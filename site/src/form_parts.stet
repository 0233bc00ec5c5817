// What the forms share.
import text_search
import widgets/combobox
import widgets/dialog
import ../../share/birds { Bird }
import ../../src/incubators { Incubator }
import ../../src/people { Person }
import ../../src/requests { Offer }

// An input and its label. If what's typed is refused, Stet puts the reason after the label, inside
// the div.
pub view Field(label: Str, ...input) {<div><label>{label} <input .../></label></div>}

pub view FormDialog(heading: Str, children: view(), on.close) {
  <dialog.Dialog aria-label={heading} on.close={on.close()}>
    <div class="stack">
      <h2>{heading}</h2>
      children()
    </div>
  </dialog.Dialog>
}

pub view FormButtons(accept: Str, on.cancel) {
  <footer>
    <button type="button" on.click={on.cancel()}>"Cancel"</button>
    <button class="primary">{accept}</button>
  </footer>
}

// Two neighbors may have the same name, so each is shown with their address.
pub view OwnerField(everyone: List<Person>) {
  var search = ""
  live options = everyone
    .filter(person => not person.is_disabled)
    .map(person => combobox.Option { value: person.id, label: "{person.name} ({person.email})" })
    .filter(option => text_search.contains(option.label, @search))

  <div>
    <label>
      "Whose eggs"
      <combobox.SearchableSelect
        name="owner_id"
        options={@options}
        on.search={@search = value}
        required
      />
    </label>
    <small class="muted">
      "If they aren't listed, " <a href="/people">"invite them"</a> " first."
    </small>
  </div>
}

// The fields `label`, `bird` and `egg_count`. `on.count` gets the count as it's typed.
pub view EggFields(saved: Offer? = none, on.bird: Bird, on.count: Text) {
  <Field label="Breed or name" name="label" value={saved?.label} required autocomplete="off"/>
  <div class="pair">
    <label>
      "Bird"
      <select name="bird" value={saved?.bird else Bird.chicken} on.change={on.bird(value)}>
        for bird in Bird.all {
          <option value={bird.name}>"{bird.label} ({bird.days} days)"</option>
        }
      </select>
    </label>
    <CountField value={saved.map(offer => "{offer.egg_count}") else ""} on.input={on.count(value)}/>
  </div>
}

pub view CountField(...input) {
  <Field label="How many eggs" name="egg_count" inputmode="numeric" required .../>
}

// The field `at`. While it's left out, the server uses its own time.
pub view WhenField(suggested: Moment? = none) {
  var is_earlier = suggested is not none

  <label>
    <input type="checkbox" role="switch" checked={edit @is_earlier}/>"This happened earlier"
  </label>
  if @is_earlier {
    <Field label="When" name="at" type="datetime-local" value={suggested} required/>
  }
}

pub view NoteField(label: Str, ...textarea) {
  <div><label>{label} <textarea name="note" rows="2" ...></textarea></label></div>
}

// No option has this value, so the field is blank, and asks for a choice.
const no_choice = "none"

// Only the keeper changes the choice, so it stays in the list even once it's no longer offered. The
// server then says why it can't take the eggs. It starts blank if `suggested` isn't offered.
pub view IncubatorField(
  places: List<Incubator>,
  is_offered: fn(Incubator) -> Bool,
  suggested: Text? = none,
  shows_room: Bool = true,
  ...select,
) {
  live sorted = places.sorted_by(place => not is_in_use(place))
  live offered_ids = @sorted.filter(is_offered).map(place => place.id)
  var chosen_id =
    @offered_ids.first_where(id => suggested is none or id == suggested) else no_choice
  live listed = @sorted.filter(place => is_offered(place) or place.id == @chosen_id)

  <div>
    <label>
      "Incubator"
      <select name="incubator_id" value={edit @chosen_id} required ...>
        for place in @listed {
          <option value={place.id}>{describe_place(place, shows_room)}</option>
        }
      </select>
    </label>
    if @listed.is_empty() {
      <small><a href="/incubators">"Add an incubator"</a> " first."</small>
    }
  </div>
}

pub fn is_in_use(place: Incubator) -> Bool { place.details.is_in_use }

fn describe_place(place: Incubator, shows_room: Bool) -> Text {
  name = place.details.name
  if not is_in_use(place) { return "{name} (not in use)" }
  if not shows_room { return name }
  "{name} (room for {max(0, place.details.capacity - place.developing)})"
}
