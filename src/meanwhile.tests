// Opens each of the keeper's forms that has an incubator, and draws what other people and the clock
// do before she presses its button.
import test_tabs { BrowserTab, css }
import time
import server/scenarios { day, TestClient, wait }
import ../share/birds { Bird }
import ./clutches
import ./main { play }
import ./people { invited }
import ./requests { Offer, Slot }
import ./screens { changed_to, enter_anns_eggs, let_screens_hear, open_move, press, press_behind }
import ./yard { add_incubator, next_minute, wait_until, Yard }

with scenarios, test_tabs

table Form        | button: Str {
  set_requested   | "Set the eggs"
  set_eggs        | "Set the eggs"
  move            | "Move them"
  book_request    | "Save the booking"
  book_a_neighbor | "Save the booking"
}

fn Form.is_booking(self) -> Bool { self is :book_request | :book_a_neighbor }

type Place = Int where 0 <= it <= 2
type Few = Int where 1 <= it <= 3
type Days = Int where 0 <= it <= 30

// Apart from Bo's, these are done to the request or the clutch that the form is for.
type Doing =
  | books(Place, Days)
  | cancels
  | changes(Bird, Few)
  | puts_away(Place)
  | puts_in_use(Place)
  | moves(Place)
  | finishes
  | lets_it_lapse
  | bo_fills(Place, Days)
  | bo_withdraws

const names: List<Text> = ["Shed", "Porch", "Attic"]

// `others` has a second keeper. The clutch is in the shed, and any booking is about to lapse.
data Scene {
  yard: Yard,
  others: Yard,
  bo: TestClient,
  places: List<Text>,
  request_id: Text,
  clutch_id: Text,
}

fn Scene.new(booked: Place?) -> Scene {
  yard = Yard()
  places: List<Text> = [yard.shed, yard.porch, add_incubator(yard.keeper, "Attic", 12)]
  (others, today) = (Yard { ..yard, keeper: invited("di", :keeper).0 }, next_minute())
  (request_id, clutch_id) = (yard.ask(2, bird: :chicken), yard.set(1))
  if booked is some(place) { yard.book(request_id, places[place], today) }
  wait_until(today + day - 2m)
  Scene { yard, others, bo: invited("bo").0, places, request_id, clutch_id }
}

fn Scene.open(self, form: Form) -> BrowserTab {
  tab = match form {
    :set_requested => @yard.keeper.open_tab("/set-eggs/{@request_id}")
    :set_eggs => @yard.keeper.open_tab("/set-eggs")
    :move => open_move(@yard, @clutch_id)
    :book_request => @yard.keeper.open_tab("/book/{@request_id}")
    :book_a_neighbor => @yard.keeper.open_tab("/book")
  }

  if form is :set_eggs | :book_a_neighbor { enter_anns_eggs(tab, 2) }
  tab
}

// Some are refused, such as a booking in an incubator that's put away.
fn Scene.happen(self, doing: Doing) {
  _ = match doing {
    :books(place, days) => @others.book(@request_id, @places[place], Clock.now() + day * days)
    :cancels => @others.cancel(@request_id)
    :changes(bird, egg_count) =>
      @others.change(@request_id, was => Offer { ..was, bird, egg_count })
    :puts_away(place) => @others.put_away(@places[place])
    :puts_in_use(place) => @others.put_in_use(@places[place])
    :moves(place) => @others.move(@clutch_id, @places[place])
    :finishes => @others.record(@clutch_id, :candling, [:lost])
    :lets_it_lapse => wait(3m)
    :bo_fills(place, days) => {
      _ = @others.booked([22, 5, 11][place], @places[place], Clock.now() + day * days, by: @bo)
    }
    :bo_withdraws => {
      for request in @bo.send(Server.requests.list()) {
        @bo.send(Server.requests.withdraw(request.id))
      }
    }
  } catch e {
    expect e.kind is :invalid
  }

  let_screens_hear()
}

// Where and when the form's eggs were booked, set or moved.
fn Scene.saved(self, form: Form) -> Slot? {
  if form.is_booking() {
    return (try @yard.ann.send(Server.requests.list()).last()).booking?.slot
  }

  clutches = @yard.ann.send(Server.clutches.list())
  clutch = try clutches.first_where(it => (it.id == @clutch_id) == (form is :move))
  arrival = try @yard.clutch(clutch.id).events.last_where(it => it.what is :set(_) | :moved(_))
  Slot { incubator_id: @places[try names.find(clutch.incubator)], at: arrival.at }
}

// It's none if the form has no time, which means now.
fn shown_time(tab: BrowserTab) -> Moment? {
  if not tab.is_visible("When") { return none }
  time.parse("{tab.value("When")}:00Z") else panic("the time is blank")
}

// She may first be stopped for a change to the eggs, and for one to the booking or the clutch.
// Returns why it's still refused, if it is.
fn save(tab: BrowserTab, form: Form) -> Text? {
  for _ in 0..2 {
    if press(tab, form.button).is_empty() { return none }
    wait(1s)
  }

  press(tab, form.button).first()
}

const move_refusals: List<Text> = [
  "The eggs are already there.",
  "That's before the eggs went into their present incubator.",
  "That's after the check that finished this clutch.",
]

test "whatever others do, a form keeps its incubator and time, and saves those or says why not" (
  form: Form,
  booked: Place?,
  filled: (Place, Days)?,
  chosen: u8?,
  types_a_time: Bool,
  doings: [Doing; 4],
) {
  set_time_limit(3m)
  play(() => {
    scene = Scene(booked)
    if filled is some((place, days)) { scene.happen(:bo_fills(place, days)) }
    tab = scene.open(form)
    options = tab.texts(css("[name=incubator_id] option"))
    if chosen is some(n) { tab.type("Incubator", options[Int(n) % options.size]) }
    if types_a_time {
      if not form.is_booking() { tab.click("This happened earlier") }
      tab.type("When", if form.is_booking() { "2027-03-20T10:00" } else { "2027-03-01T12:00" })
    }

    has_booked_time = form is :book_request and booked is not none and not types_a_time
    is_offer = form.is_booking() and not types_a_time and not has_booked_time
    (incubator_id, first_time) = (tab.value("Incubator"), shown_time(tab))
    for doing in doings {
      scene.happen(doing)
      minute = Clock.now().round_down(1m)
      expect tab.value("Incubator") == incubator_id
      expect shown_time(tab)
        == first_time.map(at => if is_offer and at < minute { minute } else { at })
    }

    name = names[scene.places.find(incubator_id) else panic("no incubator is shown")]
    at = shown_time(tab) else Clock.now().round_down(1m)
    if save(tab, form) is some(reason) {
      has_bo_asked = not scene.bo.send(Server.requests.list()).is_empty()
      expect reason == "{name} isn't in use."
        or (form is :move and move_refusals.has(reason))
        or (has_booked_time and reason == "That time has passed.")
        or (has_bo_asked and reason.starts_with("{name} would be "))
    } else {
      expect scene.saved(form) == Slot { incubator_id, at }
    }
  })
}

const asked = Offer { label: "Pekins", bird: :chicken, egg_count: 5 }

// The last differs in all but its eggs.
const offers: List<Offer> = [
  asked,
  Offer { ..asked, bird: :duck },
  Offer { ..asked, egg_count: 4 },
  Offer { ..asked, bird: :duck, egg_count: 20 },
  Offer { ..asked, label: "Marans", note: "Soon.", wished_day: time.date(Moment.epoch()) },
]

fn eggs_in(offer: Offer) -> Text { "{offer.bird.label} · {offer.egg_count} eggs" }

test "she's stopped once for each change of eggs, whether or not her screen has heard of it" {
  set_time_limit(3m)
  play(() => {
    (yard, form) = (Yard(), each(Form.set_requested, Form.book_request))
    (heard, unheard) = (offers[each(0..5)], offers[each(0..5)])
    id = yard.ask(asked.egg_count, asked.label, asked.bird)
    tab = yard.keeper.open_tab("/")
    tab.click(if form.is_booking() { "Book Pekins" } else { "Set Pekins" })
    yard.change(id, _ => heard)
    let_screens_hear()
    if eggs_in(heard) != eggs_in(asked) {
      expect press(tab, form.button) == [changed_to(eggs_in(heard))] and yard.slot(id) is none
    }

    said = press_behind(tab, form.button, true, () => yard.change(id, _ => unheard))
    if eggs_in(unheard) == eggs_in(heard) {
      expect said == []
    } else {
      expect said == [changed_to(eggs_in(unheard))] and yard.slot(id) is none
      expect press(tab, form.button) == []
    }

    if form.is_booking() {
      expect yard.slot(id)?.incubator_id == yard.shed
    } else {
      [clutch] = yard.ann.send(Server.clutches.list()) else never
      expect clutch.bird == unheard.bird and clutch.fates.size == unheard.egg_count
      expect tab.is_visible("ann · {unheard.bird.label} · Shed")
        and tab.count(css(".fate")) == unheard.egg_count
    }
  })
}
