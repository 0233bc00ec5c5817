// Requests for a place, as their owner sees them, and as the keeper does.
import avatar { Avatar }
import calls
import ../../share/schedule { Schedule }
import ../../src/requests { Offer, ShownBooking, ShownRequest }
import ./clock { day_of }
import ./form_parts { FormButtons, FormDialog, NoteField }
import ./owners { owner_label }
import ./refusals { in_local_time }
import ./request_details { describe_days, describe_offer, OwnersNote, Wish }
import ./wording { short_date, short_time }

pub view RequestSection(heading: Str, listed: List<ShownRequest>, is_keeper: Bool = false) {
  if not listed.is_empty() {
    <section>
      <h2>{heading}</h2>
      <ul class="list requests">
        for request in listed { <RequestRow request={request} is_keeper={is_keeper}/> }
      </ul>
    </section>
  }
}

view RequestRow(request: ShownRequest, is_keeper: Bool) {
  live label = request.offer.label
  var is_declining = false

  <li>
    if is_keeper {
      <Avatar name={request.owner.name} aria-hidden="true"/>
    }
    <div>
      <strong>{@label}</strong>
      if is_keeper and request.was_set is not none {
        " " <span class="badge put-back">"Put back"</span>
      }
      <small>
        if is_keeper { "{owner_label(request.owner)} · " }
        "{describe_offer(request.offer)} · {describe_days(request)}"
      </small>
      <Wish offer={request.offer} is_in_row={true}/>
      if request.booking is some(booking) { <BookingNote booking={booking} offer={request.offer}/> }
      if request.refusal is some(reason) {
        <blockquote class="danger">"Declined. {reason}"</blockquote>
      } else if request.was_set is not none and not is_keeper {
        <blockquote class="correcting">"The keeper is correcting this entry."</blockquote>
      } else {
        <OwnersNote offer={request.offer}/>
      }
    </div>
    if is_keeper and request.refusal is none {
      <span class="row">
        <button class="ghost" aria-label="Decline {@label}" on.click={@is_declining = true}>
          "Decline"
        </button>
        <ChangeButton request={request}/>
        if request.was_set is none {
          <a class="button" aria-label="Book {@label}" href="/book/{request.id}">"Book"</a>
        }
        <a class="button" aria-label="Set {@label}" href="/set-eggs/{request.id}">"Set them"</a>
      </span>
    } else if request.may_remove {
      verb = if is_keeper {
        "Remove"
      } else if request.refusal is none {
        "Withdraw"
      } else {
        "Dismiss"
      }
      <span class="row">
        <button
          class="ghost"
          aria-label="{verb} {@label}"
          on.click={await Server.requests.withdraw(request.id)}
        >
          {verb}
        </button>
        <ChangeButton request={request}/>
      </span>
    }
    if @is_declining {
      <DeclineDialog request={request} on.close={@is_declining = false}/>
    }
  </li>
}

view ChangeButton(request: ShownRequest) {
  if request.is_changeable {
    <a class="button" aria-label="Change {request.offer.label}" href="/change/{request.id}">
      "Change"
    </a>
  }
}

view BookingNote(booking: ShownBooking, offer: Offer) {
  live at = booking.slot.at
  live due = Schedule { bird: offer.bird, set_on: day_of(@at) }.date_of(:hatch)

  if booking.is_missed {
    <p class="booking warning">"Missed the booking for {short_time(@at)}."</p>
  } else {
    <p class="booking success">
      "Booked. Bring them on {short_time(@at)}, and they'd be due on {short_date(@due)}."
    </p>
  }
}

pub view DeclineDialog(request: ShownRequest, on.close) {
  <FormDialog heading="Decline the eggs from {owner_label(request.owner)}" on.close={on.close()}>
    <form
      on.submit={
        await Server.requests.decline(request.id, form)
        on.close()
      }
    >
      <NoteField label="Tell them why"/>
      <FormButtons accept="Decline them" on.cancel={on.close()}/>
    </form>
  </FormDialog>
}
