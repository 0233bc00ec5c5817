// Changing a request, through the page. Each scene begins on Monday, March 1.
import calls { Seen }
import test_tabs { BrowserTab, css }
import time
import server/scenarios { becomes_true, day, wait }
import ./account { joined }
import ./main { play }
import ./people { invited }
import ./requests { Offer }
import ./screens { lines }
import ./terms
import ./yard { ask_the_keeper, marans, next_minute, set_prices, Yard }

with scenarios, test_tabs

const wish_field = "Day you'd like, if you have one in mind"
const note_field = "Note for the keeper, such as when you can bring them"

fn save_count(tab: BrowserTab, count: Str) {
  tab.type("How many eggs", count)
  tab.click("Save the changes")
}

test "the form has the request's own prices, and it keeps those and its place" {
  play(() => {
    yard = Yard()
    _ = (yard.ask_for_marans(), yard.ask(3, by: invited("bo").0))
    set_prices(yard.keeper, 1, 3)
    tab = yard.ann.open_tab("/")
    tab.click("Change Marans")
    expect tab.texts(css(".terms dd")) == ["$0.50", "$2.00"]
    expect tab.is_visible("That's $6.00 for the eggs, and $30.00 in all if every one hatches.")
    tab.type("How many eggs", "8")
    if each(false, true) { tab.reload() }
    expect tab.is_visible("That's $4.00 for the eggs, and $20.00 in all if every one hatches.")
    tab.click("Save the changes")
    expect tab.texts(css(".requests small")) == ["Chicken · 8 eggs · asked Mar 1 · changed Mar 1"]

    keepers_tab = yard.keeper.open_tab("/")
    expect keepers_tab.texts(css(".requests strong")) == ["Marans", "Pekins"]
    keepers_tab.click("Set Marans")
    expect keepers_tab.value("How many eggs") == "8"
    keepers_tab.click("Set the eggs")
    expect keepers_tab.texts(css(".bill dd")) == ["$4.00", "$0.00", "$4.00"]
  })
}

// Returns the request's lines on Ann's home screen, and then on the keeper's.
fn both_see(yard: Yard) -> List<List<Text>> {
  [copy yard.ann, copy yard.keeper].map(person => {
    tab = person.open_tab("/")
    lines = tab.texts(css(".requests strong, .requests small, .requests blockquote"))
    tab.close()  // Days are slow to pass while a tab is open.
    lines
  })
}

test "both see the new details and the day of the latest change, and a wish and a note can go" {
  play(() => {
    yard = Yard()
    id = yard.ask_for_marans()
    wait(day * 2)
    var tab = yard.ann.open_tab("/change/{id}")
    tab.type("Breed or name", "Pekins")
    tab.type("Bird", "Duck (28 days)")
    tab.type(wish_field, "2027-03-10")
    tab.type(note_field, "After five.")
    tab.click("Save the changes")
    details = "Duck · 12 eggs · asked Mar 1 · changed"
    expect both_see(yard) == [
      ["Pekins", "{details} Mar 3", "Would like Mar 10, 2027", "After five."],
      ["Pekins", "ann · {details} Mar 3", "Would like Mar 10, 2027", "After five."],
    ]

    tab.close()
    wait(day)
    tab = yard.ann.open_tab("/")
    tab.click("Change Pekins")
    fields: List<Text> = ["Breed or name", "Bird", "How many eggs", wish_field, note_field]
    expect fields.map(field => tab.value(field))
      == ["Pekins", "duck", "12", "2027-03-10", "After five."]
    for field in [wish_field, note_field] { tab.type(field, "") }
    tab.click("Save the changes")
    expect both_see(yard) == [["Pekins", "{details} Mar 4"], ["Pekins", "ann · {details} Mar 4"]]

    keepers_tab = yard.keeper.open_tab("/")
    for target in ["Set Pekins", "Set the eggs"] { keepers_tab.click(target) }
    expect keepers_tab.screen().contains("Apr 1") and keepers_tab.is_visible("Due in 28 days")
  })
}

test "the limits are those for asking" {
  play(() => {
    yard = Yard()
    id = yard.ask_for_marans()
    before = yard.request(id)
    tab = yard.ann.open_tab("/change/{id}")
    for count in ["0", "101"] {
      save_count(tab, count)
      expect tab.texts(css(".field-error")) == ["Enter a number from 1 to 100."]
    }

    tab.type("Breed or name", " ")
    save_count(tab, "9")
    expect tab.texts(css(".field-error")) == ["Name the eggs in up to 60 characters."]
    tab.click("Cancel")
    expect yard.request(id) == before

    for count in [1, 100] {
      tab.click("Change Marans")
      save_count(tab, "{count}")
      expect yard.request(id).offer == Offer { ..marans, egg_count: count }
    }
  })
}

test "saving the form untouched doesn't mark the request as changed" {
  play(() => {
    yard = Yard()
    prices = Seen.of(yard.ann.send(Server.terms.current()).prices)
    wished_day = time.date(Clock.now() - day)
    full = Offer { ..marans, bird: :goose, wished_day, note: " Two\nlines " }
    id = yard.ann.send(Server.requests.ask(prices, each(marans, full)))
    before = yard.request(id)
    tab = yard.ann.open_tab("/")
    for target in ["Change Marans", "Save the changes"] { tab.click(target) }
    expect yard.request(id) == before and tab.address() == "/"
    expect not tab.screen().contains("changed")
  })
}

test "the keeper changes a request at its own prices, and another neighbor gets no form" {
  play(() => {
    yard = Yard()
    id = yard.ask_for_marans()
    expect joined("bo").open_tab("/change/{id}").texts(css("h1"))
      == ["That request has been withdrawn, or its eggs have been set."]

    set_prices(yard.keeper, 1, 3)
    (tab, anns_tab) = (yard.keeper.open_tab("/"), yard.ann.open_tab("/"))
    tab.click("Change Marans")
    expect tab.texts(css(".terms dd")) == ["$0.50", "$2.00"]
    save_count(tab, "10")
    expect becomes_true(
      2s,
      () => anns_tab.is_visible("Chicken · 10 eggs · asked Mar 1 · changed Mar 1"),
    )
  })
}

test "a form that's open when the eggs are set saves nothing, and says why" {
  play(() => {
    yard = Yard()
    id = yard.ask_for_marans()
    tab = yard.ann.open_tab("/change/{id}")
    tab.type("How many eggs", "9")
    is_late = each(true, false)
    if is_late {
      tab.set_network(:late_request(5s))
      tab.click("Save the changes")
    }

    clutch = yard.set_requested(id, 12, yard.shed)
    tab.set_network(:ok)
    wait(10s)
    expect tab.screen().contains("That request has been withdrawn, or its eggs have been set.")
    expect yard.clutch(clutch).eggs.size == 12 and yard.ann.send(Server.requests.list()).is_empty()
  })
}

test "a declined or put-back request has no button to change it, and no form" {
  play(() => {
    yard = Yard()
    _ = yard.ask(2, "Silkies")
    yard.keeper.send(Server.requests.decline(yard.ask(2), ""))
    yard.put_back(yard.set(12))
    tab = each(copy yard.ann, copy yard.keeper).open_tab("/")
    expect tab.is_visible("Change Silkies")
    expect not tab.is_visible("Change Pekins") and not tab.is_visible("Change Marans")
    for request in yard.ann.send(Server.requests.list())[1..] {
      tab.visit("/change/{request.id}")
      expect tab.is_visible("This request has been declined or put back, so it can't be changed.")
      expect tab.count(css("form")) == 0
    }
  })
}

test "a save is stopped once if someone else has changed the request since the form was opened" {
  set_time_limit(2m)
  play(() => {
    yard = Yard()
    id = yard.ask_for_marans()
    (tab, keepers_tab) = (yard.ann.open_tab("/change/{id}"), yard.keeper.open_tab("/change/{id}"))
    has_begun = each(true, false)
    if has_begun { tab.type("How many eggs", "9") }
    keepers_tab.type(note_field, "Told me over the fence.")
    save_count(keepers_tab, "10")
    wait(each(0s, 3s, 20m))
    if not has_begun { tab.type("How many eggs", "9") }
    tab.click("Save the changes")
    expect tab.count(css(".form-error")) == 1 and yard.request(id).offer.egg_count == 10
    expect tab.texts(css(".meanwhile p, .meanwhile blockquote")) == [
      "This request has just been changed to Marans · Chicken · 10 eggs.",
      "Told me over the fence.",
    ]

    tab.click("Save the changes")
    expect yard.request(id).offer
      == Offer { ..marans, egg_count: 9, note: "Told me over the fence." }
  })
}

test "a change whose reply is lost is saved once, and isn't taken for someone else's" {
  play(() => {
    yard = Yard()
    id = yard.ask_for_marans()
    tab = yard.ann.open_tab("/change/{id}")
    tab.set_network(:lost_reply(1), only: "/_calls/requests/change")
    save_count(tab, "9")
    wait(30s)
    expect tab.address() == "/" and yard.request(id).version.revision == 2
  })
}

// ## Booked requests

test "an owner changes her booked request, and the keeper sees that among her chores" {
  play(() => {
    (yard, today) = (Yard(), next_minute())
    _ = yard.booked(12, yard.shed, today + day * 5, "Marans")
    wait(day)
    tab = yard.ann.open_tab("/")
    tab.click("Change Marans")
    tab.type("Bird", "Coturnix quail (18 days)")
    tab.type(wish_field, "2027-03-10")
    tab.type(note_field, "Could it be later?")
    save_count(tab, "15")
    expect tab.texts(css(".form-error")) == [ask_the_keeper]
    save_count(tab, "8")
    expect tab.texts(css(".booking"))[0].ends_with("they'd be due on Wed, Mar 24.")

    expect yard.keeper.open_tab("/").texts(css(".chores small, .chores blockquote")) == [
      "ann · Coturnix quail · 8 eggs · Shed",
      "asked Mar 1 · changed Mar 2",
      "Would like Mar 10, 2027",
      "Could it be later?",
    ]
  })
}

test "the keeper changes a booked request from her chores, and is told when it wouldn't fit" {
  play(() => {
    (yard, today) = (Yard(), next_minute())
    _ = yard.booked(12, yard.shed, today + day, "Marans")
    _ = yard.booked(9, yard.shed, today + day * 5, by: invited("bo").0)
    tab = yard.keeper.open_tab("/")
    for target in ["Booking for Marans", "Change the request"] { tab.click(target) }
    save_count(tab, "16")
    expect lines(tab, ".form-error") == ["Shed would be 1 over on Sat, Mar 6 at 9:01 AM."]
    save_count(tab, "15")
    tab.click("Incubators")
    expect tab.texts(css(".card:first-child .weeks dd"))[0] == "0 free"
  })
}
