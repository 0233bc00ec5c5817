// What the screens say of a request.
import locale
import ../../share/requested_eggs { RequestedEggs }
import ../../src/requests { Offer, ShownRequest, Slot }

pub fn eggs_of(offer: Offer) -> RequestedEggs {
  RequestedEggs { bird: offer.bird, count: offer.egg_count }
}

pub fn describe_offer(offer: Offer) -> Text { eggs_of(offer).describe() }

pub fn describe_days(request: ShownRequest) -> Text {
  asked = "asked {locale.moment_date(request.asked_at, :month_and_day)}"
  changed_at = request.changed_at else return asked
  "{asked} · changed {locale.moment_date(changed_at, :month_and_day)}"
}

// It's none unless the request has a booking that hasn't lapsed.
pub fn live_slot(request: ShownRequest) -> Slot? {
  booking = try request.booking
  if booking.is_missed { none } else { booking.slot }
}

// In a list's row it's in small print, like the other details there.
pub view Wish(offer: Offer, is_in_row: Bool = false) {
  if offer.wished_day is some(day) {
    wish = "Would like {locale.date(day)}"
    if is_in_row { <small class="wish">{wish}</small> } else { <p class="wish">{wish}</p> }
  }
}

pub view OwnersNote(offer: Offer) {
  if not offer.note.is_blank() { <blockquote>{offer.note}</blockquote> }
}
