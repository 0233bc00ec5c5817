// What the forms share.
import widgets/dialog
import ../../share/birds { Bird }
import ../../src/incubators { Incubator }

// An input and its label. If what's typed is refused, Stet puts the reason after the label, inside
// the div.
pub view Field(label: Str, ...input) {<div><label>{label} <input .../></label></div>}

pub view FormDialog(heading: Str, children: view(), on.close) {
  <dialog.Dialog aria-label={heading} on.close={on.close()}>
    <div class="stack">
      <h2>{heading}</h2>
      children()
    </div>
  </dialog.Dialog>
}

pub view FormButtons(accept: Str, on.cancel) {
  <footer>
    <button type="button" on.click={on.cancel()}>"Cancel"</button>
    <button class="primary">{accept}</button>
  </footer>
}

pub view BirdField(...select) {
  <label>
    "Bird"
    <select name="bird" ...>
      for bird in Bird.all {
        <option value={bird.name}>"{bird.label} ({bird.days} days)"</option>
      }
    </select>
  </label>
}

// The field `at`. While it's left out, the server uses its own time.
pub view WhenField(suggested: Moment? = none) {
  var is_earlier = suggested is not none

  <label>
    <input type="checkbox" role="switch" checked={edit @is_earlier}/>"This happened earlier"
  </label>
  if @is_earlier {
    <Field label="When" name="at" type="datetime-local" value={suggested} required/>
  }
}

pub view NoteField(label: Str, ...textarea) {
  <div><label>{label} <textarea name="note" rows="2" ...></textarea></label></div>
}

// A move that's written up late may have been to an incubator that has since been put away.
pub view IncubatorField(
  places: List<Incubator>,
  suggested: Text? = none,
  lists_put_away: Bool = false,
) {
  live usable = places
    .filter(place => place.details.is_in_use or lists_put_away)
    .sorted_by(place => not place.details.is_in_use)

  <div>
    <label>
      "Incubator"
      <select name="incubator_id" value={suggested} required>
        for place in @usable {
          <option value={place.id}>"{place.details.name} ({describe_room(place)})"</option>
        }
      </select>
    </label>
    if @usable.is_empty() {
      <small><a href="/incubators">"Add an incubator"</a> " first."</small>
    }
  </div>
}

fn describe_room(place: Incubator) -> Text {
  if not place.details.is_in_use { return "not in use" }
  "room for {max(0, place.details.capacity - place.developing)}"
}
