// Stops the keeper once if a request's bird or count changes while she's booking or setting it.
import calls { CallError, Seen }
import ../../share/requested_eggs { RequestedEggs }
import ../../src/requests { Offer }
import ./refusals { in_local_time }
import ./request_details { eggs_of }

// `latest` is a function, since a value would only catch up once the screen had been drawn again.
pub helper stop_for_changed_eggs(latest: fn() -> Offer) {
  // The eggs that the form opened with, or that last stopped her.
  var noticed = eggs_of(latest())

  // Makes the call unless she has to be stopped. The server compares the eggs that it's given.
  pub fn save<T: Owned>(call: fn(Seen<RequestedEggs>) -> T fails CallError) -> T {
    stop_if_unnoticed()

    // allow(unchecked-edit): A change that a refresh has brought was stopped just above.
    await call(Seen.of(@noticed)) catch e {
      // Her screen was behind, and the refusal has brought it up to date. This is her one stop.
      if e.code == "changed_elsewhere" { stop_if_unnoticed() }
      fail in_local_time(e)
    }
  }

  fn stop_if_unnoticed() {
    eggs = eggs_of(latest())
    if eggs == @noticed { return }
    @noticed = eggs
    fail calls.invalid(eggs.refusal_as_changed())
  }
}
