// The fields of a request, for asking and for changing one.
import ../../share/fates { EggCount }
import ../../share/money { Bill, Prices }
import ../../src/requests { Offer }
import ./form_parts { EggFields, Field, NoteField }
import ./wording { dollars }

pub view OfferFields(prices: Prices, saved: Offer? = none) {
  var typed_count: Text? = none
  live number = if @typed_count is some(typed) { typed.to_int() } else { saved?.egg_count }

  <EggFields saved={saved} on.count={@typed_count = value}/>
  <Field
    label="Day you'd like, if you have one in mind"
    name="wished_day"
    type="date"
    value={saved?.wished_day}
  />
  <NoteField label="Note for the keeper, such as when you can bring them" value={saved?.note}/>
  if @number is some(number) and EggCount.of(number) is some(count) {
    <p id="estimate">{estimate(prices, count)}</p>
  }
}

fn estimate(prices: Prices, eggs: EggCount) -> Text {
  at_most = Bill { prices, eggs, chicks: eggs, waived: 0 }
  "That's {dollars(at_most.egg_fees())} for the eggs, and {dollars(at_most.total())} in all if every one hatches."
}
