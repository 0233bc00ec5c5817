// Where a neighbor asks for a place for their eggs, and where they or a keeper change that request.
import calls
import locale
import router
import ../../share/fates { EggCount }
import ../../share/money { Bill, Prices }
import ../../src/requests { Offer, ShownRequest }
import ../../src/terms { Terms }
import ./form_parts { BirdField, Field, FormButtons, NoteField }
import ./layout { Shell }
import ./owners { owner_label }
import ./prices_screen { TermsCard }
import ./refusals { in_local_time }
import ./request_list { describe_days, describe_offer }
import ./wording { dollars }

view AskScreen() at "/ask" in Shell {
  live current = await Server.terms.current()
  live decision = calls.deciding_on(@current.prices)

  <title>"Ask for a place"</title>
  <h1>"Ask for a place"</h1>
  <div class="columns">
    <form
      class="card wide"
      on.submit={
        _ = await Server.requests.ask(@decision.seen, form)
        router.push("/")
      }
    >
      <OfferFields prices={@current.prices}/>
      <FormButtons accept="Send the request" on.cancel={router.push("/")}/>
    </form>
    <TermsCard current={@current}/>
  </div>
}

view ChangeScreen(request_id: Text) at "/change/{request_id}" in Shell {
  live request = await Server.requests.get(request_id)
  live current = await Server.terms.current()

  <title>"Change a request"</title>
  <hgroup>
    <h1>"Change {@request.offer.label}"</h1>
    <p>"{owner_label(@request.owner)} · {describe_days(@request)}"</p>
  </hgroup>
  if @request.is_changeable {
    <div class="columns">
      <ChangeForm key={request_id} request={@request}/>
      <TermsCard current={Terms { ..@current, prices: @request.prices }}/>
    </div>
  } else {
    <p class="empty">"This request has been declined or put back, so it can't be changed."</p>
  }
}

// A draft would only stop someone who had begun typing, and would then ask them more than once.
view ChangeForm(request: ShownRequest) {
  live decision = calls.deciding_on(request.version)
  var opened = request.version

  <form
    class="card wide"
    on.submit={
      await Server.requests.change(@decision.seen, form) catch e { fail in_local_time(e) }
      router.replace("/")
    }
  >
    if request.version != @opened { <ChangedMeanwhile offer={request.offer}/> }
    <OfferFields prices={request.prices} saved={request.offer}/>
    <FormButtons accept="Save the changes" on.cancel={router.push("/")}/>
  </form>
}

// A field that has been typed in no longer shows what's saved.
view ChangedMeanwhile(offer: Offer) {
  <div class="alert warning meanwhile" role="status">
    <div>
      <p>"This request has just been changed to {offer.label} · {describe_offer(offer)}."</p>
      if offer.wished_day is some(day) { <p>"Would like {locale.date(day)}"</p> }
      if not offer.note.is_blank() { <blockquote>{offer.note}</blockquote> }
    </div>
  </div>
}

view OfferFields(prices: Prices, saved: Offer? = none) {
  var typed_count: Text? = none
  live saved_count = saved.map(offer => "{offer.egg_count}") else ""

  <Field label="Breed or name" name="label" value={saved?.label} required autocomplete="off"/>
  <div class="pair">
    <BirdField value={(saved?.bird else :chicken).name}/>
    <Field
      label="How many eggs"
      name="egg_count"
      inputmode="numeric"
      value={@saved_count}
      required
      on.input={@typed_count = value}
    />
  </div>
  <Field
    label="Day you'd like, if you have one in mind"
    name="wished_day"
    type="date"
    value={saved?.wished_day}
  />
  <NoteField label="Note for the keeper, such as when you can bring them" value={saved?.note}/>
  if (@typed_count else @saved_count).to_int() is some(number)
      and EggCount.of(number) is some(count) {
    <p id="estimate">{estimate(prices, count)}</p>
  }
}

fn estimate(prices: Prices, eggs: EggCount) -> Text {
  at_most = Bill { prices, eggs, chicks: eggs, waived: 0 }
  "That's {dollars(at_most.egg_fees())} for the eggs, and {dollars(at_most.total())} in all if every one hatches."
}
