// What the forms share.
import text_search
import widgets/combobox
import widgets/dialog
import ../../share/birds { Bird }
import ../../src/people { Person }
import ../../src/requests { Offer }

// An input and its label. If what's typed is refused, Stet puts the reason after the label, inside
// the div.
pub view Field(label: Str, ...input) {<div><label>{label} <input .../></label></div>}

pub view FormDialog(heading: Str, children: view(), on.close) {
  <dialog.Dialog aria-label={heading} on.close={on.close()}>
    <div class="stack">
      <h2>{heading}</h2>
      children()
    </div>
  </dialog.Dialog>
}

pub view FormButtons(accept: Str, on.cancel) {
  <footer>
    <button type="button" on.click={on.cancel()}>"Cancel"</button>
    <button class="primary">{accept}</button>
  </footer>
}

// Two neighbors may have the same name, so each is shown with their address.
pub view OwnerField(everyone: List<Person>) {
  var search = ""
  live options = everyone
    .filter(person => not person.is_disabled)
    .map(person => combobox.Option { value: person.id, label: "{person.name} ({person.email})" })
    .filter(option => text_search.contains(option.label, @search))

  <div>
    <label>
      "Whose eggs"
      <combobox.SearchableSelect
        name="owner_id"
        options={@options}
        on.search={@search = value}
        required
      />
    </label>
    <small class="muted">
      "If they aren't listed, " <a href="/people">"invite them"</a> " first."
    </small>
  </div>
}

// The fields `label`, `bird` and `egg_count`. `on.count` gets the count as it's typed.
pub view EggFields(saved: Offer? = none, on.bird: Bird, on.count: Text) {
  <Field label="Breed or name" name="label" value={saved?.label} required autocomplete="off"/>
  <div class="pair">
    <label>
      "Bird"
      <select name="bird" value={saved?.bird else Bird.chicken} on.change={on.bird(value)}>
        for bird in Bird.all {
          <option value={bird.name}>"{bird.label} ({bird.days} days)"</option>
        }
      </select>
    </label>
    <CountField value={saved.map(offer => "{offer.egg_count}") else ""} on.input={on.count(value)}/>
  </div>
}

pub view CountField(...input) {
  <Field label="How many eggs" name="egg_count" inputmode="numeric" required .../>
}

// The field `at`. While it's left out, the server uses its own time.
pub view WhenField(suggested: Moment? = none) {
  var is_earlier = suggested is not none

  <label>
    <input type="checkbox" role="switch" checked={edit @is_earlier}/>"This happened earlier"
  </label>
  if @is_earlier {
    <Field label="When" name="at" type="datetime-local" value={suggested} required/>
  }
}

pub view NoteField(label: Str, ...textarea) {
  <div><label>{label} <textarea name="note" rows="2" ...></textarea></label></div>
}
