// The keeper's forms for putting eggs in an incubator.
import router
import ../../src/incubators
import ../../src/people
import ../../src/requests
import ../../src/setting { Placing }
import ./eggs_stop { stop_for_changed_eggs }
import ./form_parts { CountField, EggFields, FormButtons, OwnerField, WhenField }
import ./incubator_field { IncubatorField, is_in_use }
import ./layout { Shell }
import ./owners { owner_label }
import ./refusals { in_local_time }
import ./request_details { describe_offer, live_slot }

view SetEggsScreen() at "/set-eggs" in Shell {
  live everyone = await Server.people.list()
  live places = await Server.incubators.list()

  <title>"Set eggs"</title>
  <hgroup>
    <h1>"Set eggs"</h1>
    <p>"Pencil a number on each egg, starting from 1."</p>
  </hgroup>
  <form
    class="card reading"
    on.submit={
      // allow(unchecked-edit): This adds a clutch, and replaces nothing.
      id = await Server.setting.set_eggs(form) catch e { fail in_local_time(e) }
      router.push("/clutches/{id}")
    }
  >
    <OwnerField everyone={@everyone}/>
    <EggFields/>
    <IncubatorField places={@places} is_offered={is_in_use}/>
    <WhenField/>
    <FormButtons accept="Set the eggs" on.cancel={router.push("/")}/>
  </form>
}

view SetRequestedScreen(request_id: Text) at "/set-eggs/{request_id}" in Shell {
  live request = await Server.requests.get(request_id)
  live places = await Server.incubators.list()
  live stop = stop_for_changed_eggs(() => @request.offer)

  fn save(placing: Placing) -> Text {
    await @stop.save(eggs => await Server.setting.set_requested(request_id, eggs, placing))
  }

  <title>"Set eggs"</title>
  <hgroup>
    <h1>"Set {@request.offer.label}"</h1>
    <p>"{owner_label(@request.owner)} · {describe_offer(@request.offer)}"</p>
  </hgroup>
  <form
    class="card reading"
    on.submit={
      // allow(unchecked-edit): `save` sends the eggs that were seen.
      id = await save(form)
      router.replace("/clutches/{id}")
    }
  >
    <p>"Leave out any that are cracked, and pencil a number on the rest, starting from 1."</p>
    <CountField value={@request.offer.egg_count}/>
    <IncubatorField
      places={@places}
      is_offered={place => is_in_use(place) or place.id == @request.was_set?.incubator_id}
      suggested={@request.was_set?.incubator_id else live_slot(@request)?.incubator_id}
    />
    <WhenField suggested={@request.was_set?.at}/>
    <FormButtons accept="Set the eggs" on.cancel={router.push("/")}/>
  </form>
}
