// What the keeper's forms save when things change while they're open. Each scene's day 0 is Monday,
// March 1, at 9:01.
import test_tabs { BrowserTab, css }
import server/scenarios { day, wait }
import ../share/birds { Bird }
import ../share/fates { Fate }
import ./main { play }
import ./people { invited }
import ./requests { Offer, Slot }
import ./screens {
  changed_to, enter_anns_eggs, let_screens_hear, lines, open_move, press, press_behind,
}
import ./setting { Placing }
import ./yard { add_incubator, next_minute, wait_until, Yard }
import ./clutches

with scenarios, test_tabs

// ## The incubator

test "Set keeps the booked incubator when the booking lapses, is canceled or is moved" {
  play(() => {
    (yard, today) = (Yard(), next_minute())
    id = yard.booked(4, yard.porch, today)
    wait_until(today + day - 2m)
    tab = yard.keeper.open_tab("/set-eggs/{id}")
    meanwhile = each("lapses", "canceled", "moved")
    if meanwhile == "canceled" { yard.cancel(id) }
    if meanwhile == "moved" { yard.book(id, yard.shed, today + day * 2) }
    wait_until(today + day + 1m)
    expect press(tab, "Set the eggs") == []

    [clutch] = yard.ann.send(Server.clutches.list()) else never
    _ = yard.break_down(yard.porch)
    yard.record(clutch.id, :candling, List.filled(4, Fate.lost))
    expect clutch.incubator == "Porch" and yard.total(clutch.id) == 0
  })
}

test "changing a booking keeps its incubator when it lapses" {
  play(() => {
    (yard, today) = (Yard(), next_minute())
    id = yard.booked(4, yard.porch, today)
    wait_until(today + day - 2m)
    tab = yard.keeper.open_tab("/book/{id}")
    tab.type("When", "2027-03-05T10:00")
    wait_until(today + day + 1m)
    expect press(tab, "Save the booking") == []
    expect yard.slot(id) == Slot { incubator_id: yard.porch, at: today + day * 4 + 59m }
  })
}

test "Set is refused if the incubator that it shows is put away" {
  play(() => {
    yard = Yard()
    tab = yard.keeper.open_tab("/set-eggs/{yard.ask(4, bird: :chicken)}")
    yard.put_away(yard.shed)
    let_screens_hear()
    expect press(tab, "Set the eggs") == ["Shed isn't in use."]
    expect tab.texts(css("option")) == ["Porch (room for 6)", "Shed (not in use)"]
    expect yard.ann.send(Server.clutches.list()).is_empty()

    tab.type("Incubator", "Porch (room for 6)")
    expect press(tab, "Set the eggs") == [] and tab.is_visible("ann · Chicken · Porch")
  })
}

test "Move is refused if the incubator that it shows is put away" {
  play(() => {
    yard = Yard()
    (id, _) = (yard.set(3), add_incubator(yard.keeper, "Attic"))
    tab = open_move(yard, id)
    yard.put_away(yard.porch)
    let_screens_hear()
    expect press(tab, "Move them") == ["Porch isn't in use."]
    expect yard.clutch(id).summary.incubator == "Shed"
  })
}

test "Book is refused if the incubator that it shows is put away" {
  play(() => {
    yard = Yard()
    id = yard.ask(4)
    tab = yard.keeper.open_tab("/book/{id}")
    tab.type("When", "2027-03-20T10:00")
    yard.put_away(yard.shed)
    let_screens_hear()
    expect press(tab, "Save the booking") == ["Shed isn't in use."] and yard.slot(id) is none
    expect tab.texts(css("option")) == ["Porch", "Shed (not in use)"]
  })
}

test "Set starts with no incubator if the booked one has been put away" {
  play(() => {
    (yard, today) = (Yard(), next_minute())
    id = yard.booked(4, yard.porch, today)
    yard.put_away(yard.porch)
    tab = yard.keeper.open_tab("/set-eggs/{id}")
    expect tab.texts(css("option")) == ["Shed (room for 24)"] and tab.value("Incubator") == ""
    expect press(tab, "Set the eggs") == ["Choose one of the options."]
    expect yard.ann.send(Server.clutches.list()).is_empty()

    tab.type("Incubator", "Shed (room for 24)")
    expect press(tab, "Set the eggs") == [] and tab.is_visible("ann · Chicken · Shed")
  })
}

test "a form with no incubator chosen gets none when others come into use" {
  play(() => {
    (yard, today) = (Yard(), next_minute())
    id = yard.booked(4, yard.porch, today + day)
    yard.put_away(yard.porch)
    is_booking = each(true, false)
    tab = yard.keeper.open_tab(if is_booking { "/book/{id}" } else { "/set-eggs/{id}" })
    yard.put_in_use(yard.porch)
    _ = add_incubator(yard.keeper, "Attic")
    let_screens_hear()
    expect tab.count(css("option")) == 3 and tab.value("Incubator") == ""
    expect press(tab, if is_booking { "Save the booking" } else { "Set the eggs" })
      == ["Choose one of the options."]
  })
}

test "with every incubator put away, each form says to add one" {
  play(() => {
    (yard, _) = (Yard(), next_minute())
    for incubator_id in [copy yard.shed, copy yard.porch] { yard.put_away(incubator_id) }
    _ = yard.ask(4, bird: :chicken)
    tab = yard.keeper.open_tab("/")
    tab.click(each("Set eggs", "Book a place", "Set Pekins", "Book Pekins"))
    expect tab.is_visible("Add an incubator first.")
  })
}

// ## What she has entered

test "Book keeps her incubator and time through a change to the request" {
  play(() => {
    (yard, today) = (Yard(), next_minute())
    (bird, egg_count, is_booked) =
      each((Bird.chicken, 5, false), (Bird.duck, 4, false), (Bird.chicken, 3, true))
    id = yard.ask(4, bird: :chicken)
    if is_booked { yard.book(id, yard.shed, today + day * 3) }
    (was, tab) = (yard.slot(id), yard.keeper.open_tab("/book/{id}"))
    tab.type("Incubator", "Porch")
    tab.type("When", "2027-03-20T10:00")
    yard.change(id, offer => Offer { ..offer, bird, egg_count })
    let_screens_hear()
    expect press(tab, "Save the booking") == [changed_to("{bird.label} · {egg_count} eggs")]
    expect yard.slot(id) == was

    expect press(tab, "Save the booking") == []
    expect yard.slot(id) == Slot { incubator_id: yard.porch, at: today + day * 19 + 59m }
  })
}

test "Move keeps her time when another keeper finishes the clutch" {
  play(() => {
    yard = Yard()
    id = yard.set(1, at: Clock.now() - day * 10)
    tab = open_move(yard, id)
    tab.click("This happened earlier")
    tab.type("When", "2027-02-27T12:00")
    yard.record(id, :candling, [:lost])
    let_screens_hear()
    expect tab.value("When") == "2027-02-27T12:00"
    expect press(tab, "Move them")[0].contains("has changed since")
    expect press(tab, "Move them") == [] and yard.clutch(id).summary.incubator == "Porch"
  })
}

test "a move that's made now is refused if another keeper has finished the clutch" {
  play(() => {
    yard = Yard()
    id = yard.set(1, at: Clock.now() - day * 10)
    tab = open_move(yard, id)
    yard.record(id, :candling, [:lost], Clock.now() - 1h)
    let_screens_hear()
    expect press(tab, "Move them")[0].contains("has changed since")
    expect press(tab, "Move them") == ["That's after the check that finished this clutch."]
  })
}

// ## The time that's offered

// Opens Book for a request of Ann's, or else Book a place, for 10 chicken eggs.
fn open_book(yard: Yard, has_asked: Bool) -> BrowserTab {
  if has_asked {
    return yard.keeper.open_tab("/book/{yard.ask(10, bird: :chicken)}")
  }

  tab = yard.keeper.open_tab("/book")
  enter_anns_eggs(tab, 10)
  tab
}

fn anns_slot(yard: Yard) -> Slot? {
  (try yard.ann.send(Server.requests.list()).first()).booking?.slot
}

test "an offered time stays when there's room sooner, and the list says that there is" {
  play(() => {
    yard = Yard()
    ((bo, _), today) = (invited("bo"), next_minute())
    bos = yard.booked(20, yard.shed, today + day, by: bo)
    tab = open_book(yard, each(true, false))
    expect tab.value("When") == "2027-03-26T09:01"
    yard.recount(bos, 14, by: bo)
    let_screens_hear()
    expect lines(tab, ".openings li")[0] == "Shed has room from Mon, Mar 1 at 9:01 AM."
    expect press(tab, "Save the booking") == []
    expect anns_slot(yard) == Slot { incubator_id: yard.shed, at: today + day * 25 }
  })
}

test "an offered time stays when it no longer fits, and is refused" {
  play(() => {
    yard = Yard()
    ((bo, _), today) = (invited("bo"), next_minute())
    tab = open_book(yard, each(true, false))
    _ = yard.booked(20, yard.shed, today + day, by: bo)
    let_screens_hear()
    expect press(tab, "Save the booking") == ["Shed would be 6 over on Tue, Mar 2 at 9:01 AM."]
    expect anns_slot(yard) is none
  })
}

test "the time follows her own change of count, bird or incubator, until she types one" {
  play(() => {
    yard = Yard()
    ((bo, _), today) = (invited("bo"), next_minute())
    (bos, _) =
      (yard.booked(20, yard.shed, today + day, by: bo), add_incubator(yard.keeper, "Attic"))
    (tab, has_typed) = (open_book(yard, false), each(false, true))
    if has_typed { tab.type("When", "2027-04-02T10:00") }
    yard.recount(bos, 14, by: bo)
    let_screens_hear()
    (field, entry) =
      each(("How many eggs", "9"), ("Bird", "Duck (28 days)"), ("Incubator", "Attic"))
    tab.type(field, entry)
    expect tab.value("When") == if has_typed { "2027-04-02T10:00" } else { "2027-03-01T09:01" }
  })
}

test "the time goes blank for an incubator where the eggs never fit, and comes back" {
  play(() => {
    (yard, _) = (Yard(), next_minute())
    tab = open_book(yard, true)
    tab.type("Incubator", "Porch")
    expect tab.value("When") == ""
    expect press(tab, "Save the booking") == ["This is required."] and anns_slot(yard) is none
    tab.type("Incubator", "Shed")
    expect tab.value("When") == "2027-03-01T09:01"
  })
}

test "a booked time stays when she chooses another incubator" {
  play(() => {
    (yard, today) = (Yard(), next_minute())
    id = yard.booked(4, yard.shed, today + day * 5)
    tab = yard.keeper.open_tab("/")
    for target in ["Booking for Silkies", "Change the booking"] { tab.click(target) }
    tab.type("Incubator", "Porch")
    expect tab.value("When") == "2027-03-06T09:01" and press(tab, "Save the booking") == []
    expect yard.slot(id) == Slot { incubator_id: yard.porch, at: today + day * 5 }
  })
}

test "an offered time that passes keeps up with the present minute, even where it no longer fits" {
  play(() => {
    yard = Yard()
    ((_, bo_id), today) = (invited("bo"), next_minute())
    _ = yard.set(20, at: today - day * 23 + 2m, owner_id: bo_id)
    tab = open_book(yard, each(true, false))
    expect tab.value("When") == "2027-03-01T09:03"
    wait_until(today + 3m + 3s)
    expect lines(tab, ".openings li")[0] == "Shed has room from Tue, Mar 2 at 9:03 AM."
    expect tab.value("When") == "2027-03-01T09:04"
  })
}

test "a press at 9:04 books an offer of 9:01 for 9:04" {
  play(() => {
    (yard, today) = (Yard(), next_minute())
    tab = open_book(yard, each(true, false))
    wait_until(today + 3m + each(0s, 59s))
    expect press(tab, "Save the booking") == []
    expect anns_slot(yard) == Slot { incubator_id: yard.shed, at: today + 3m }
  })
}

test "Book keeps its time when another keeper books the request, and she's stopped once" {
  play(() => {
    (yard, today) = (Yard(), next_minute())
    (id, was_booked) = (yard.ask(4), each(true, false))
    if was_booked { yard.book(id, yard.shed, today + day * 3) }
    tab = yard.keeper.open_tab("/book/{id}")
    yard.book(id, yard.porch, today + day * 9)
    let_screens_hear()
    expect press(tab, "Save the booking")[0].contains("has changed since")
    expect yard.slot(id) == Slot { incubator_id: yard.porch, at: today + day * 9 }
    expect lines(tab, ".meanwhile")
      == ["These eggs have just been booked into Porch for Wed, Mar 10 at 9:01 AM."]

    expect press(tab, "Save the booking") == []
    at = if was_booked { today + day * 3 } else { today }
    expect yard.slot(id) == Slot { incubator_id: yard.shed, at }
  })
}

test "Book keeps its incubator and time when the booking is canceled, and she's stopped once" {
  play(() => {
    (yard, today) = (Yard(), next_minute())
    id = yard.booked(4, yard.porch, today + day * 5)
    tab = yard.keeper.open_tab("/")
    for target in ["Booking for Silkies", "Change the booking"] { tab.click(target) }
    yard.cancel(id)
    let_screens_hear()
    expect lines(tab, ".meanwhile") == ["This booking has just been canceled."]
    expect press(tab, "Save the booking")[0].contains("has changed since") and yard.slot(id) is none

    expect press(tab, "Save the booking") == []
    expect yard.slot(id) == Slot { incubator_id: yard.porch, at: today + day * 5 }
  })
}

// ## A screen that's behind

test "Set is stopped once by a change of eggs that the screen hasn't heard of" {
  play(() => {
    yard = Yard()
    id = yard.ask(12, bird: :chicken)
    tab = yard.keeper.open_tab("/set-eggs/{id}")
    tab.type("How many eggs", "11")
    change = Offer { label: "Pekins", bird: :duck, egg_count: 8 }
    said = press_behind(tab, "Set the eggs", each(false, true), () => yard.change(id, _ => change))
    expect said == [changed_to("Duck · 8 eggs")]
    expect yard.ann.send(Server.clutches.list()).is_empty()

    expect press(tab, "Set the eggs") == []
    expect tab.is_visible("ann · Duck · Shed") and tab.count(css(".fate")) == 11
    expect tab.texts(css(".calendar strong")) == ["Mon, Mar 29"]
  })
}

test "a new note doesn't stop Set" {
  play(() => {
    yard = Yard()
    id = yard.ask(12, bird: :chicken)
    tab = yard.keeper.open_tab("/set-eggs/{id}")
    tab.type("How many eggs", "11")
    change = Offer { label: "Pekins", bird: :chicken, egg_count: 12, note: "After five." }
    expect press_behind(tab, "Set the eggs", false, () => yard.change(id, _ => change)) == []
    expect tab.is_visible("ann · Chicken · Shed") and tab.count(css(".fate")) == 11
  })
}

test "Book is stopped once by a change of eggs that the screen hasn't heard of" {
  play(() => {
    (yard, today) = (Yard(), next_minute())
    id = yard.ask(5, bird: :chicken)
    tab = yard.keeper.open_tab("/book/{id}")
    tab.type("When", "2027-03-20T10:00")
    said = press_behind(tab, "Save the booking", each(false, true), () => yard.recount(id, 20))
    expect said == [changed_to("Chicken · 20 eggs")] and yard.slot(id) is none

    expect press(tab, "Save the booking") == [] and yard.request(id).offer.egg_count == 20
    expect yard.slot(id) == Slot { incubator_id: yard.shed, at: today + day * 19 + 59m }
  })
}

test "one stop tells her of new eggs and another keeper's booking, if she'd heard of neither" {
  play(() => {
    (yard, today) = (Yard(), next_minute())
    id = yard.ask(5, bird: :chicken)
    tab = yard.keeper.open_tab("/book/{id}")
    said = press_behind(tab, "Save the booking", true, () => {
      yard.recount(id, 4)
      yard.book(id, yard.porch, today + day * 9)
    })

    expect said == [changed_to("Chicken · 4 eggs")] and tab.has_text(css(".meanwhile"), "Porch")
    expect press(tab, "Save the booking") == [] and yard.slot(id)?.incubator_id == yard.shed
  })
}

test "after a long outage, her first press that gets through is stopped" {
  play(() => {
    yard = Yard()
    id = yard.ask(12, bird: :chicken)
    tab = yard.keeper.open_tab("/set-eggs/{id}")
    tab.set_network(:offline)
    yard.recount(id, 8)
    tab.click("Set the eggs")
    wait(1m)
    tab.set_network(:ok)
    wait(1m)
    expect press(tab, "Set the eggs") == [changed_to("Chicken · 8 eggs")]
    expect press(tab, "Set the eggs") == [] and tab.count(css(".fate")) == 8
  })
}

// ## An incubator that's put away

test "a put-back clutch is set again in its own incubator, though that's put away" {
  play(() => {
    yard = Yard()
    (bos, today) = (yard.ask(1, by: invited("bo").0), next_minute())
    mistake = yard.set(5, at: today - day * 3, into: yard.porch)
    _ = yard.break_down(yard.porch, today - day)
    yard.put_away(yard.porch)
    tab = yard.keeper.open_tab("/clutches/{mistake}")
    for target in ["More", "Undo the setting", "Undo it", "Set Marans"] { tab.click(target) }
    expect tab.value("Incubator") == yard.porch and tab.value("When") == "2027-02-26T09:01"
    expect tab.texts(css("option")) == ["Shed (room for 24)", "Porch (not in use)"]

    tab.type("How many eggs", "7")
    expect press(tab, "Set the eggs") == ["Porch only has room for 6 more."]
    tab.type("How many eggs", "4")
    tab.click("This happened earlier")
    expect press(tab, "Set the eggs") == ["Porch isn't in use."]
    tab.click("This happened earlier")
    for option in ["Shed (room for 24)", "Porch (not in use)"] { tab.type("Incubator", option) }
    expect press(tab, "Set the eggs") == []

    [clutch] = yard.ann.send(Server.clutches.list()) else never
    expect (clutch.incubator, clutch.set_at) == ("Porch", today - day * 3)
    yard.record(clutch.id, :candling, List.filled(4, Fate.lost))
    expect yard.total(clutch.id) == 0

    tab.visit("/set-eggs/{bos}")
    expect tab.texts(css("option")) == ["Shed (room for 24)"]
    placing = Placing { egg_count: 1, incubator_id: yard.porch, at: today - day * 3 }
    expect yard.keeper.send(Server.setting.set_requested(bos, yard.seen_eggs(bos), placing)) fails e
      and e.message == "Porch isn't in use."
  })
}
