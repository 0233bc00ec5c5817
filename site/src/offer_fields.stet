// The fields of a request, for asking and for changing one.
import ../../share/fates { EggCount }
import ../../share/money { Bill, Prices }
import ../../src/requests { Offer }
import ./form_parts { BirdField, Field, NoteField }
import ./wording { dollars }

pub view OfferFields(prices: Prices, saved: Offer? = none) {
  var typed_count: Text? = none
  live saved_count = saved.map(offer => "{offer.egg_count}") else ""

  <Field label="Breed or name" name="label" value={saved?.label} required autocomplete="off"/>
  <div class="pair">
    <BirdField value={(saved?.bird else :chicken).name}/>
    <Field
      label="How many eggs"
      name="egg_count"
      inputmode="numeric"
      value={@saved_count}
      required
      on.input={@typed_count = value}
    />
  </div>
  <Field
    label="Day you'd like, if you have one in mind"
    name="wished_day"
    type="date"
    value={saved?.wished_day}
  />
  <NoteField label="Note for the keeper, such as when you can bring them" value={saved?.note}/>
  if (@typed_count else @saved_count).to_int() is some(number)
      and EggCount.of(number) is some(count) {
    <p id="estimate">{estimate(prices, count)}</p>
  }
}

fn estimate(prices: Prices, eggs: EggCount) -> Text {
  at_most = Bill { prices, eggs, chicks: eggs, waived: 0 }
  "That's {dollars(at_most.egg_fees())} for the eggs, and {dollars(at_most.total())} in all if every one hatches."
}
