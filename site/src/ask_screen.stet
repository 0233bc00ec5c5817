// Where a neighbor asks for a place for their eggs.
import calls
import router
import ../../src/requests
import ../../src/terms
import ./form_parts { FormButtons }
import ./layout { Shell }
import ./offer_fields { OfferFields }
import ./prices_screen { TermsCard }

view AskScreen() at "/ask" in Shell {
  live current = await Server.terms.current()
  live decision = calls.deciding_on(@current.prices)

  <title>"Ask for a place"</title>
  <h1>"Ask for a place"</h1>
  <div class="columns">
    <form
      class="card wide"
      on.submit={
        _ = await Server.requests.ask(@decision.seen, form)
        router.push("/")
      }
    >
      <OfferFields prices={@current.prices}/>
      <FormButtons accept="Send the request" on.cancel={router.push("/")}/>
    </form>
    <TermsCard current={@current}/>
  </div>
}
