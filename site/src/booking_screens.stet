// The keeper's forms for booking a place.
import calls
import router
import ../../share/birds { Bird }
import ../../share/fates { EggCount }
import ../../src/bookings
import ../../src/incubators { Incubator }
import ../../src/outlook { Opening }
import ../../src/people
import ../../src/requests { ShownBooking, Slot }
import ./clock
import ./eggs_stop { stop_for_changed_eggs }
import ./form_parts { EggFields, Field, FormButtons, OwnerField }
import ./incubator_field { first_choice, IncubatorSelect, is_in_use }
import ./layout { KeeperOnly, Shell }
import ./owners { owner_label }
import ./refusals { in_local_time }
import ./request_details { describe_offer, live_slot, OwnersNote, Wish }
import ./wording { short_time }

view BookRequestScreen(request_id: Text) at "/book/{request_id}" in KeeperOnly {
  live request = await Server.requests.get(request_id)
  live offer = @request.offer
  live places = Server.incubators.list()
  live latest = Server.outlook.openings(@offer.bird, @offer.egg_count, request_id)
  live openings = calls.keep_previous(@latest)  // So the form stays when the eggs change.
  live decision = calls.deciding_on(@request.booking?.slot)
  var opened_with = @request.booking?.slot
  live stop = stop_for_changed_eggs(() => @offer)

  fn save(slot: Slot) {
    await @stop.save(eggs => await Server.bookings.book(request_id, @decision.seen, eggs, slot))
  }

  <title>"Book a place"</title>
  <hgroup>
    <h1>"Book {@offer.label}"</h1>
    <p>"{owner_label(@request.owner)} · {describe_offer(@offer)}"</p>
  </hgroup>
  if @places is some(places) and @openings.value is some(openings) {
    <form
      class="card reading"
      on.submit={
        // allow(unchecked-edit): `save` sends the booking that was seen.
        await save(form)
        router.replace("/")
      }
    >
      if @request.booking?.slot != @opened_with { <RebookedMeanwhile booking={@request.booking}/> }
      <Wish offer={@offer}/>
      <OwnersNote offer={@offer}/>
      <Openings openings={openings}/>
      <RequestSlotFields
        places={places}
        openings={openings}
        is_stale={@openings.is_stale}
        booked={live_slot(@request)}
      />
      <FormButtons accept="Save the booking" on.cancel={router.push("/")}/>
    </form>
  }
}

// The fields don't show another keeper's change, which a save would replace.
view RebookedMeanwhile(booking: ShownBooking?) {
  <p class="alert warning meanwhile" role="status">
    if booking is some(made) {
      "These eggs have just been booked into {made.incubator} for {short_time(made.slot.at)}."
    } else {
      "This booking has just been canceled."
    }
  </p>
}

view BookNeighborScreen() at "/book" in Shell {
  live everyone = await Server.people.list()
  live places = await Server.incubators.list()
  var bird = Bird.chicken
  var egg_count: EggCount? = none
  var incubator_id = first_choice(@places, is_in_use, none)
  live latest = Server.outlook.openings(@bird, @egg_count else 1, none)
  live openings = calls.keep_previous(@latest)
  var offered: Moment? = none

  task follow_her_changes {
    restart on @incubator_id, @bird, @egg_count

    await until @latest is not none
    @offered = earliest_in(@latest else [], @incubator_id)
  }

  <title>"Book a place"</title>
  <hgroup>
    <h1>"Book a place"</h1>
    <p>"For a neighbor who hasn't asked. They get a request, at today's prices."</p>
  </hgroup>
  <form
    class="card reading"
    on.submit={
      // allow(unchecked-edit): This adds a request, and replaces nothing.
      _ = await Server.bookings.book_for(form) catch e { fail in_local_time(e) }
      router.replace("/")
    }
  >
    <OwnerField everyone={@everyone}/>
    <EggFields
      on.bird={@bird = value}
      on.count={@egg_count = EggCount.of(value.trim().to_int() else 0)}
    />
    if @openings.value is some(openings) {
      if @egg_count is not none { <Openings openings={openings}/> }
      <SlotFields places={@places} incubator_id={edit @incubator_id} offered={@offered}/>
    }
    <FormButtons accept="Save the booking" on.cancel={router.push("/")}/>
  </form>
}

view Openings(openings: List<Opening>) {
  <ul class="list openings" aria-label="Earliest times">
    for opening in openings {
      <li>
        if opening.earliest is some(at) {
          "{opening.incubator} has room from {short_time(at)}."
        } else {
          <span class="muted">"{opening.incubator} has no room for these within 90 days."</span>
        }
      </li>
    }
  </ul>
}

fn earliest_in(openings: [Opening], incubator_id: Text?) -> Moment? {
  openings.first_where(it => it.incubator_id == incubator_id)?.earliest
}

// A change to the request's eggs isn't hers, so the offer doesn't follow it. `is_stale` says that
// the openings are still for the eggs that it had.
view RequestSlotFields(
  places: List<Incubator>,
  openings: List<Opening>,
  is_stale: Bool,
  booked: Slot?,
) {
  var booked_at = booked?.at
  var incubator_id = first_choice(places, is_in_use, booked?.incubator_id)
  var offered = earliest_in(openings, @incubator_id)

  task follow_her_changes {
    restart on @incubator_id

    await until not is_stale
    @offered = earliest_in(openings, @incubator_id)
  }

  <SlotFields
    places={places}
    incubator_id={edit @incubator_id}
    offered={@offered}
    booked_at={@booked_at}
  />
}

// Until she types a time, it's the booking's, or else the offer, which keeps up with the clock.
view SlotFields(
  places: List<Incubator>,
  edit incubator_id: Text?,
  offered: Moment?,
  booked_at: Moment? = none,
) {
  // Her clock may be slow, and the server's word takes a moment to come.
  live servers_minute = Server.outlook.present_minute()
  live minute = max(clock.minute, @servers_minute else clock.minute)

  <div class="pair">
    <IncubatorSelect
      places={places}
      is_offered={is_in_use}
      chosen_id={edit @incubator_id}
      shows_room={false}
    />
    <Field
      label="When"
      name="at"
      type="datetime-local"
      value={booked_at else offered.map(at => max(at, @minute))}
      required
    />
  </div>
}
