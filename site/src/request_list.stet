// Requests for a place, as their owner sees them, and as the keeper does.
import avatar { Avatar }
import calls
import locale
import ../../share/requested_eggs { RequestedEggs }
import ../../share/schedule { Schedule }
import ../../src/requests { Offer, ShownBooking, ShownRequest, Slot }
import ./clock { day_of }
import ./form_parts { FormButtons, FormDialog, NoteField }
import ./owners { owner_label }
import ./refusals { in_local_time }
import ./wording { short_date, short_time }

pub view RequestSection(heading: Str, listed: List<ShownRequest>, is_keeper: Bool = false) {
  if not listed.is_empty() {
    <section>
      <h2>{heading}</h2>
      <ul class="list requests">
        for request in listed { <RequestRow request={request} is_keeper={is_keeper}/> }
      </ul>
    </section>
  }
}

pub fn eggs_of(offer: Offer) -> RequestedEggs {
  RequestedEggs { bird: offer.bird, count: offer.egg_count }
}

pub fn describe_offer(offer: Offer) -> Text { eggs_of(offer).describe() }

pub fn describe_days(request: ShownRequest) -> Text {
  asked = "asked {locale.moment_date(request.asked_at, :month_and_day)}"
  changed_at = request.changed_at else return asked
  "{asked} · changed {locale.moment_date(changed_at, :month_and_day)}"
}

// It's none unless the request has a booking that hasn't lapsed.
pub fn live_slot(request: ShownRequest) -> Slot? {
  booking = try request.booking
  if booking.is_missed { none } else { booking.slot }
}

view RequestRow(request: ShownRequest, is_keeper: Bool) {
  live label = request.offer.label
  var is_declining = false

  <li>
    if is_keeper {
      <Avatar name={request.owner.name} aria-hidden="true"/>
    }
    <div>
      <strong>{@label}</strong>
      if is_keeper and request.was_set is not none {
        " " <span class="badge put-back">"Put back"</span>
      }
      <small>
        if is_keeper { "{owner_label(request.owner)} · " }
        "{describe_offer(request.offer)} · {describe_days(request)}"
      </small>
      if request.offer.wished_day is some(day) {
        <small class="wish">"Would like {locale.date(day)}"</small>
      }
      if request.booking is some(booking) { <BookingNote booking={booking} offer={request.offer}/> }
      if request.refusal is some(reason) {
        <blockquote class="danger">"Declined. {reason}"</blockquote>
      } else if request.was_set is not none and not is_keeper {
        <blockquote class="correcting">"The keeper is correcting this entry."</blockquote>
      } else if not request.offer.note.is_blank() {
        <blockquote>{request.offer.note}</blockquote>
      }
    </div>
    if is_keeper and request.refusal is none {
      <span class="row">
        <button class="ghost" aria-label="Decline {@label}" on.click={@is_declining = true}>
          "Decline"
        </button>
        <ChangeButton request={request}/>
        if request.was_set is none {
          <a class="button" aria-label="Book {@label}" href="/book/{request.id}">"Book"</a>
        }
        <a class="button" aria-label="Set {@label}" href="/set-eggs/{request.id}">"Set them"</a>
      </span>
    } else if request.may_remove {
      verb = if is_keeper {
        "Remove"
      } else if request.refusal is none {
        "Withdraw"
      } else {
        "Dismiss"
      }
      <span class="row">
        <button
          class="ghost"
          aria-label="{verb} {@label}"
          on.click={await Server.requests.withdraw(request.id)}
        >
          {verb}
        </button>
        <ChangeButton request={request}/>
      </span>
    }
    if @is_declining {
      <DeclineDialog request={request} on.close={@is_declining = false}/>
    }
  </li>
}

view ChangeButton(request: ShownRequest) {
  if request.is_changeable {
    <a class="button" aria-label="Change {request.offer.label}" href="/change/{request.id}">
      "Change"
    </a>
  }
}

view BookingNote(booking: ShownBooking, offer: Offer) {
  live at = booking.slot.at
  live due = Schedule { bird: offer.bird, set_on: day_of(@at) }.date_of(:hatch)

  if booking.is_missed {
    <p class="booking warning">"Missed the booking for {short_time(@at)}."</p>
  } else {
    <p class="booking success">
      "Booked. Bring them on {short_time(@at)}, and they'd be due on {short_date(@due)}."
    </p>
  }
}

pub view DeclineDialog(request: ShownRequest, on.close) {
  <FormDialog heading="Decline the eggs from {owner_label(request.owner)}" on.close={on.close()}>
    <form
      on.submit={
        await Server.requests.decline(request.id, form)
        on.close()
      }
    >
      <NoteField label="Tell them why"/>
      <FormButtons accept="Decline them" on.cancel={on.close()}/>
    </form>
  </FormDialog>
}
