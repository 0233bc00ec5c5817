// Where a neighbor asks for a place for their eggs.
import calls
import router
import ../../share/fates { EggCount }
import ../../share/money { Bill, Prices }
import ../../src/requests
import ../../src/terms
import ./form_parts { BirdField, Field, FormButtons, NoteField }
import ./layout { Shell }
import ./prices_screen { TermsCard }
import ./wording { dollars }

view AskScreen() at "/ask" in Shell {
  live current = await Server.terms.current()
  live decision = calls.deciding_on(@current.prices)
  var typed_count = ""

  <title>"Ask for a place"</title>
  <h1>"Ask for a place"</h1>
  <div class="columns">
    <form
      class="card wide"
      on.submit={
        _ = await Server.requests.ask(@decision.seen, form)
        router.push("/")
      }
    >
      <Field label="Breed or name" name="label" required autocomplete="off"/>
      <div class="pair">
        <BirdField/>
        <Field
          label="How many eggs"
          name="egg_count"
          inputmode="numeric"
          required
          on.input={@typed_count = value}
        />
      </div>
      <Field label="Day you'd like, if you have one in mind" name="wished_day" type="date"/>
      <NoteField label="Note for the keeper, such as when you can bring them"/>
      if @typed_count.to_int() is some(number) and EggCount.of(number) is some(count) {
        <p id="estimate">{estimate(@current.prices, count)}</p>
      }
      <FormButtons accept="Send the request" on.cancel={router.push("/")}/>
    </form>
    <TermsCard current={@current}/>
  </div>
}

fn estimate(prices: Prices, eggs: EggCount) -> Text {
  at_most = Bill { prices, eggs, chicks: eggs, waived: 0 }
  "That's {dollars(at_most.egg_fees())} for the eggs, and {dollars(at_most.total())} in all if every one hatches."
}
