// What the keeper can do to a clutch.
import calls
import icons { Icon }
import widgets/dialog
import widgets/menus
import ../../src/checks
import ../../src/clutches { Detail }
import ./clock
import ./progress { is_incubating, next_step }

pub view ClutchActions(clutch: Detail) {
  live id = clutch.version.id
  live decision = calls.deciding_on(clutch.version)
  live next = next_step(clutch.summary, clock.today).kind

  action undo_last_check() {
    skip if running

    detail = "The eggs that it found will count as developing again."
    if await dialog.confirm(
      "Undo the last check?",
      detail,
      accept: "Undo it",
      is_destructive: true,
    ) {
      await Server.checks.undo_last(@decision.seen)
    }
  }

  <div class="row">
    if is_incubating(clutch.summary) {
      <a class="button" class.primary={@next is :candling} href="/clutches/{@id}/record/candling">
        <Icon name={icons.flashlight}/>"Candle"
      </a>
      <a class="button" class.primary={@next is :hatch} href="/clutches/{@id}/record/hatch">
        <Icon name={icons.bird}/>"Record hatch"
      </a>
    }
    <menus.Menu class="icon" aria-label="More">
      view label() { <Icon name={icons.ellipsis}/> }
      if clutch.summary.last_checked is not none {
        <menus.MenuItem on.click={undo_last_check()}>"Undo the last check"</menus.MenuItem>
      }
    </menus.Menu>
  </div>
}
