// Opens each of the keeper's forms that has an incubator, and draws what other people and the clock
// do before she presses its button.
import test_tabs { BrowserTab, css }
import server/scenarios { day, wait }
import ./clutches
import ./incubators { add_incubator }
import ./main { play }
import ./open_forms { let_screens_hear, open_move, press }
import ./people { invited }
import ./requests
import ./yard { next_minute, wait_until, Yard }

with scenarios, test_tabs

table Form        | button: Str {
  set_requested   | "Set the eggs"
  set_eggs        | "Set the eggs"
  move            | "Move them"
  book_request    | "Save the booking"
  book_a_neighbor | "Save the booking"
}

type Place = Int where 0 <= it <= 2
type Days = Int where 0 <= it <= 30

// These are done to the request or the clutch that the form is for.
type Doing =
  | books(Place, Days)
  | cancels
  | puts_away(Place)
  | puts_in_use(Place)
  | moves(Place)
  | lets_it_lapse

const names: List<Text> = ["Shed", "Porch", "Attic"]

// `others` has a second keeper. The clutch is in the shed, and any booking is about to lapse.
data Scene { yard: Yard, others: Yard, places: List<Text>, request_id: Text, clutch_id: Text }

fn Scene.new(booked: Place?) -> Scene {
  yard = Yard()
  places: List<Text> = [yard.shed, yard.porch, add_incubator(yard.keeper, "Attic", 12)]
  (others, today) = (Yard { ..yard, keeper: invited("di", :keeper).0 }, next_minute())
  (request_id, clutch_id) = (yard.ask(3, bird: :chicken), yard.set(1))
  if booked is some(place) { yard.book(request_id, places[place], today) }
  wait_until(today + day - 2m)
  Scene { yard, others, places, request_id, clutch_id }
}

fn Scene.open(self, form: Form) -> BrowserTab {
  tab = match form {
    :set_requested => @yard.keeper.open_tab("/set-eggs/{@request_id}")
    :set_eggs => @yard.keeper.open_tab("/set-eggs")
    :move => open_move(@yard, @clutch_id)
    :book_request => @yard.keeper.open_tab("/book/{@request_id}")
    :book_a_neighbor => @yard.keeper.open_tab("/book")
  }

  if form is :set_eggs | :book_a_neighbor {
    tab.type("Whose eggs", "an")
    tab.click("ann (ann@example.com)")
    tab.type("Breed or name", "Jumbos")
    tab.type("How many eggs", "3")
  }

  tab
}

// Some are refused, such as a booking in an incubator that's put away.
fn Scene.happen(self, doing: Doing) {
  _ = match doing {
    :books(place, days) => @others.book(@request_id, @places[place], Clock.now() + day * days)
    :cancels => @others.cancel(@request_id)
    :puts_away(place) => @others.put_away(@places[place])
    :puts_in_use(place) => @others.put_in_use(@places[place])
    :moves(place) => @others.move(@clutch_id, @places[place])
    :lets_it_lapse => wait(3m)
  } catch e {
    expect e.kind is :invalid
  }

  let_screens_hear()
}

// Returns the id of the incubator that the form's eggs are now in, or are booked into.
fn Scene.saved_place(self, form: Form) -> Text? {
  if form is :book_request | :book_a_neighbor {
    return (try @yard.ann.send(Server.requests.list()).last()).booking?.slot.incubator_id
  }

  clutches = @yard.ann.send(Server.clutches.list())
  clutch = try clutches.first_where(it => (it.id == @clutch_id) == (form is :move))
  @places[try names.find(clutch.incubator)]
}

// She may be stopped for someone else's change first. Returns why it's still refused, if it is.
fn save(tab: BrowserTab, form: Form) -> List<Text> {
  if press(tab, form.button).is_empty() { return [] }
  wait(1s)
  press(tab, form.button)
}

test "whatever others do, a form keeps its incubator, and saves that one or says why not" (
  form: Form,
  booked: Place?,
  chosen: u8?,
  doings: [Doing; 4],
) {
  set_time_limit(3m)
  play(() => {
    scene = Scene(booked)
    tab = scene.open(form)
    options = tab.texts(css("[name=incubator_id] option"))
    if chosen is some(n) { tab.type("Incubator", options[Int(n) % options.size]) }
    if form is :book_request and booked is not none { tab.type("When", "2027-03-20T10:00") }
    shown = tab.value("Incubator")
    for doing in doings {
      scene.happen(doing)
      expect tab.value("Incubator") == shown
    }

    name = names[scene.places.find(shown) else panic("no incubator is shown")]
    if save(tab, form).first() is some(reason) {
      expect reason == "{name} isn't in use." or reason == "The eggs are already there."
    } else {
      expect scene.saved_place(form) == shown
    }
  })
}
