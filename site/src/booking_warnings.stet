// Live eggs come first, so a place that's booked can be lost, and the keeper has to sort that out.
import ../../src/outlook { Outlook, Warning }
import ./owners { owner_label }
import ./wording { short_time }

pub view BookingWarnings(ahead: Outlook) {
  for warning in ahead.warnings key warning.booking.id {
    booking = warning.booking
    <p class="alert warning at-risk">
      <span>
        <a href="/book/{booking.id}">{booking.label}</a>
        " from {owner_label(booking.owner)} is booked for {short_time(booking.use.from)}, but {trouble(ahead, warning)}."
      </span>
    </p>
  }
}

fn trouble(ahead: Outlook, warning: Warning) -> Text {
  if ahead.is_in_use { return "{ahead.incubator} will be up to {warning.over} over" }
  if warning.over == 0 { return "{ahead.incubator} is put away" }
  "{ahead.incubator} is put away, and will be up to {warning.over} over"
}
