// The keeper's incubators.
import icons { Icon }
import ../../src/failures
import ../../src/incubators { Incubator }
import ../../src/outlook { Outlook }
import ./booking_warnings { BookingWarnings }
import ./failure_log { FailureDialog, FailureLog }
import ./incubator_forms { IncubatorEditor, NewIncubatorDialog }
import ./layout { Shell }
import ./overfill_warning { OverfillWarning }
import ./room_chart { RoomChart }

view IncubatorsScreen() at "/incubators" in Shell {
  live listed = await Server.incubators.list()
  live outlooks = await Server.outlook.list()
  live logged = await Server.failures.list()
  var is_adding = false

  <title>"Incubators"</title>
  <header>
    <h1>"Incubators"</h1>
    <button class="primary" on.click={@is_adding = true}>
      <Icon name={icons.plus}/>"Add an incubator"
    </button>
  </header>
  if @listed.is_empty() {
    <p class="empty">"Add an incubator, and you can set eggs in it."</p>
  }
  <ul class="cards">
    for incubator in @listed {
      <IncubatorCard
        incubator={incubator}
        ahead={@outlooks.first_where(it => it.incubator_id == incubator.id)}
      />
    }
  </ul>
  <FailureLog logged={@logged}/>
  if @is_adding { <NewIncubatorDialog on.close={@is_adding = false}/> }
}

// A new incubator may come a moment before its outlook does.
view IncubatorCard(incubator: Incubator, ahead: Outlook?) {
  live details = incubator.details
  var is_editing = false
  var has_failed = false

  <li class="card stack">
    <div class="row">
      <h2>{@details.name}</h2>
      if not @details.is_in_use { <span class="badge end">"Not in use"</span> }
    </div>
    <progress
      aria-label="Places taken"
      max={@details.capacity}
      value={incubator.developing}
    ></progress>
    <p class="muted room">"{incubator.developing} of {@details.capacity} places taken"</p>
    <OverfillWarning incubator={incubator}/>
    if ahead is some(known) {
      <BookingWarnings ahead={known}/>
      <RoomChart ahead={known} capacity={@details.capacity}/>
    }
    <div class="row">
      <button aria-label="Record a failure of {@details.name}" on.click={@has_failed = true}>
        <Icon name={icons.zap_off}/>"Record a failure"
      </button>
      <button class="ghost" aria-label="Edit {@details.name}" on.click={@is_editing = true}>
        "Edit"
      </button>
    </div>
    if @has_failed {
      <FailureDialog incubator={incubator} on.close={@has_failed = false}/>
    }
    if @is_editing {
      <IncubatorEditor incubator={incubator} on.close={@is_editing = false}/>
    }
  </li>
}
