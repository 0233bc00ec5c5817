// A booked arrival, among the keeper's chores.
import calls
import icons { Icon }
import locale
import widgets/dialog
import widgets/menus
import ../../src/bookings
import ../../src/requests { ShownBooking, ShownRequest }
import ./owners { owner_label }
import ./request_details { describe_days, describe_offer, OwnersNote, Wish }
import ./request_list { DeclineDialog }

// Its children are the badge that says which day.
pub view ArrivalRow(request: ShownRequest, booking: ShownBooking, children: view()) {
  live label = request.offer.label
  live decision = calls.deciding_on(some(booking.slot))
  var is_declining = false

  action cancel() {
    skip if running

    detail = "Their request goes back to waiting for a place."
    if await dialog.confirm(
      "Cancel the booking for {@label}?",
      detail,
      accept: "Cancel it",
      decline: "Keep it",
      is_destructive: true,
    ) {
      await Server.bookings.cancel(request.id, @decision.seen)
    }
  }

  <li>
    <div>
      <a href="/set-eggs/{request.id}">
        "Arriving at {locale.moment_time(booking.slot.at)}: {@label}"
      </a>
      <small>
        "{owner_label(request.owner)} · {describe_offer(request.offer)} · {booking.incubator}"
      </small>

      // She read the request when she booked it, so it's only repeated once it has changed.
      if request.changed_at is not none {
        <small>{describe_days(request)}</small>
        <Wish offer={request.offer} is_in_row={true}/>
        <OwnersNote offer={request.offer}/>
      }
    </div>
    <menus.Menu class="icon ghost" aria-label="Booking for {@label}">
      view label() { <Icon name={icons.ellipsis}/> }
      <menus.MenuLink href="/change/{request.id}">"Change the request"</menus.MenuLink>
      <menus.MenuLink href="/book/{request.id}">"Change the booking"</menus.MenuLink>
      <menus.MenuItem on.click={cancel()}>"Cancel the booking"</menus.MenuItem>
      <menus.MenuItem on.click={@is_declining = true}>"Decline the eggs"</menus.MenuItem>
    </menus.Menu>
    children()
    if @is_declining {
      <DeclineDialog request={request} on.close={@is_declining = false}/>
    }
  </li>
}
