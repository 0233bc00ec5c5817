// What the keeper can do to a clutch.
import calls
import icons { Icon }
import router
import widgets/dialog
import widgets/menus
import ../../src/checks
import ../../src/clutches { Detail }
import ../../src/incubators
import ../../src/setting
import ./clock
import ./form_parts { Field, FormButtons, FormDialog, WhenField }
import ./incubator_field { IncubatorField }
import ./progress { is_incubating, next_step }

pub view ClutchActions(clutch: Detail) {
  live id = clutch.version.id
  live decision = calls.deciding_on(clutch.version)
  live next = next_step(clutch.summary, clock.today).kind
  live has_moved = clutch.events.any(entry => entry.what is :moved(_))
  var is_moving = false

  action undo_last_check() {
    skip if running

    detail = "The eggs that it found will count as developing again."
    if await dialog.confirm(
      "Undo the last check?",
      detail,
      accept: "Undo it",
      is_destructive: true,
    ) {
      await Server.checks.undo_last(@decision.seen)
    }
  }

  action undo_last_move() {
    skip if running

    detail = "The eggs will count as having stayed where they were."
    if await dialog.confirm("Undo the last move?", detail, accept: "Undo it") {
      await Server.setting.undo_move(@decision.seen)
    }
  }

  action put_back() {
    skip if running

    detail = "The eggs go back among the requests, where you can set them again or decline them."
    if await dialog.confirm("Undo the setting?", detail, accept: "Undo it", is_destructive: true) {
      await Server.setting.put_back(@decision.seen)
      router.replace("/")
    }
  }

  fn move(to: Move) {
    await Server.setting.move_eggs(@decision.seen, to.incubator_id, to.at) catch e {
      // A move that's made now has no field for its time to show a refusal at.
      fail if to.at is none { calls.CallError { ..e, field: none } } else { e }
    }
  }

  <div class="row">
    if is_incubating(clutch.summary) {
      <a class="button" class.primary={@next is :candling} href="/clutches/{@id}/record/candling">
        <Icon name={icons.flashlight}/>"Candle"
      </a>
      <a class="button" class.primary={@next is :hatch} href="/clutches/{@id}/record/hatch">
        <Icon name={icons.bird}/>"Record hatch"
      </a>
    }
    <menus.Menu class="icon" aria-label="More">
      view label() { <Icon name={icons.ellipsis}/> }
      <menus.MenuItem on.click={@is_moving = true}>"Move to another incubator"</menus.MenuItem>
      if @has_moved {
        <menus.MenuItem on.click={undo_last_move()}>"Undo the last move"</menus.MenuItem>
      }
      if clutch.summary.last_checked is not none {
        <menus.MenuItem on.click={undo_last_check()}>"Undo the last check"</menus.MenuItem>
      } else if not @has_moved {
        <menus.MenuItem on.click={put_back()}>"Undo the setting"</menus.MenuItem>
      }
    </menus.Menu>
  </div>
  if @is_moving {
    <MoveDialog
      leaving={clutch.summary.incubator}
      is_finished={not is_incubating(clutch.summary)}
      on.close={@is_moving = false}
      on.move={await move(value)}
    />
  }
}

data Move { incubator_id: Text, at: Moment? }

view MoveDialog(leaving: Str, is_finished: Bool, on.move: Move, on.close) {
  live places = Server.incubators.list()
  var needs_a_time = is_finished  // Her field stays if someone else finishes the clutch meanwhile.

  <FormDialog heading="Move the eggs from {leaving}" on.close={on.close()}>
    if @places is some(places) {
      <form
        on.submit={
          // allow(unchecked-edit): This adds a move, and replaces nothing.
          await on.move(form)
          on.close()
        }
      >
        // A move that's written up late may have been to an incubator that has since been put away.
        <IncubatorField places={places} is_offered={place => place.details.name != leaving}/>
        if @needs_a_time {
          <Field label="When" name="at" type="datetime-local" required/>
        } else {
          <WhenField/>
        }
        <FormButtons accept="Move them" on.cancel={on.close()}/>
      </form>
    }
  </FormDialog>
}
