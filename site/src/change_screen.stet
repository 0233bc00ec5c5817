// Where its owner or a keeper changes a request.
import calls
import router
import ../../src/requests { Offer, ShownRequest }
import ../../src/terms { Terms }
import ./form_parts { FormButtons }
import ./layout { Shell }
import ./offer_fields { OfferFields }
import ./owners { owner_label }
import ./prices_screen { TermsCard }
import ./refusals { in_local_time }
import ./request_details { describe_days, describe_offer, OwnersNote, Wish }

view ChangeScreen(request_id: Text) at "/change/{request_id}" in Shell {
  live request = await Server.requests.get(request_id)
  live current = await Server.terms.current()

  <title>"Change a request"</title>
  <hgroup>
    <h1>"Change {@request.offer.label}"</h1>
    <p>"{owner_label(@request.owner)} · {describe_days(@request)}"</p>
  </hgroup>
  if @request.is_changeable {
    <div class="columns">
      <ChangeForm key={request_id} request={@request}/>
      <TermsCard current={Terms { ..@current, prices: @request.prices }}/>
    </div>
  } else {
    <p class="empty">"This request has been declined or put back, so it can't be changed."</p>
  }
}

// A draft would only stop someone who had begun typing, and would then ask them more than once.
view ChangeForm(request: ShownRequest) {
  live decision = calls.deciding_on(request.version)
  var opened = request.version

  <form
    class="card wide"
    on.submit={
      await Server.requests.change(@decision.seen, form) catch e { fail in_local_time(e) }
      router.replace("/")
    }
  >
    if request.version != @opened { <ChangedMeanwhile offer={request.offer}/> }
    <OfferFields prices={request.prices} saved={request.offer}/>
    <FormButtons accept="Save the changes" on.cancel={router.push("/")}/>
  </form>
}

// A field that has been typed in no longer shows what's saved.
view ChangedMeanwhile(offer: Offer) {
  <div class="alert warning meanwhile" role="status">
    <div>
      <p>"This request has just been changed to {offer.label} · {describe_offer(offer)}."</p>
      <Wish offer={offer}/>
      <OwnersNote offer={offer}/>
    </div>
  </div>
}
