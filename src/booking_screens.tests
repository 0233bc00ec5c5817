// Bookings, through the page. Each scene's day 0 is Monday, March 1, at 9:01.
import test_tabs { BrowserTab, css, open_blank_tab }
import server/scenarios { becomes_true, day, wait }
import ../share/fates { Fate }
import ./account { sign_in_by_form }
import ./main { play }
import ./people { invited }
import ./requests { Slot }
import ./screens { enter_anns_eggs, lines, warnings_shown }
import ./setting
import ./yard { add_incubator, next_minute, wait_until, Yard }

with scenarios, test_tabs

test "the form offers the earliest times, says why it refuses, and the owner sees the booking" {
  play(() => {
    yard = Yard()
    ((bo, bo_id), today) = (invited("bo"), next_minute())
    _ = (yard.set(20, at: today - day * 10, owner_id: bo_id), yard.ask(10, "Silkies", :chicken))
    tab = yard.keeper.open_tab("/")
    tab.click("Book Silkies")
    expect lines(tab, ".openings li") == [
      "Shed has room from Sun, Mar 14 at 9:01 AM.",
      "Porch has no room for these within 90 days.",
    ]
    expect tab.value("When") == "2027-03-14T09:01"

    tab.type("When", "2027-03-06T09:01")
    tab.click("Save the booking")
    expect lines(tab, ".form-error") == ["Shed would be 6 over on Sat, Mar 6 at 9:01 AM."]
    tab.type("When", "2027-03-14T09:01")
    tab.click("Save the booking")
    expect tab.address() == "/"
    expect lines(yard.ann.open_tab("/"), ".booking")
      == ["Booked. Bring them on Sun, Mar 14 at 9:01 AM, and they'd be due on Sun, Apr 4."]
    expect bo.open_tab("/").count(css(".booking")) == 0
  })
}

test "a refusal gives the reader's own time" {
  play(() => {
    (yard, today) = (Yard(), next_minute())
    shelf = add_incubator(yard.keeper, "Top shelf", 6)
    (_, id) = (yard.booked(6, shelf, today + day * 5), yard.ask(2))
    tab = open_blank_tab()
    tab.set_time_zone("Pacific/Honolulu")
    tab.visit("/book/{id}")
    sign_in_by_form(tab, "keeper", "a-password")
    tab.type("Incubator", "Top shelf")
    expect tab.value("When") == "2027-03-29T23:01"
    tab.type("When", "2027-03-03T12:00")
    tab.click("Save the booking")
    expect lines(tab, ".form-error") == ["Top shelf would be 2 over on Fri, Mar 5 at 11:01 PM."]
  })
}

test "the keeper books for a neighbor who hasn't asked, and the offers follow the eggs" {
  play(() => {
    (yard, today) = (Yard(), next_minute())
    _ = yard.booked(20, yard.shed, today + day * 22, by: invited("bo").0)
    tab = yard.keeper.open_tab("/")
    tab.click("Book a place")
    expect lines(tab, ".openings li") == []
    enter_anns_eggs(tab, 7)
    expect lines(tab, ".openings li")[0].starts_with("Shed has room from Fri, Apr 16")
    tab.type("Bird", "Coturnix quail (18 days)")
    expect lines(tab, ".openings li")[0].starts_with("Shed has room from Mon, Mar 1 ")

    tab.type("When", "2027-03-03T10:00")
    tab.click("Save the booking")
    expect lines(tab, ".form-error")[0].starts_with("Shed would be 3 over on Tue, Mar 23")
    tab.type("When", "2027-03-02T08:00")
    tab.click("Save the booking")
    anns_tab = yard.ann.open_tab("/")
    expect lines(anns_tab, ".requests small") == ["Coturnix quail · 7 eggs · asked Mar 1"]
    expect lines(anns_tab, ".booking")
      == ["Booked. Bring them on Tue, Mar 2 at 8:00 AM, and they'd be due on Sat, Mar 20."]
  })
}

test "a put-back request is marked, and has no button to book it" {
  play(() => {
    yard = Yard()
    _ = yard.ask(2)
    yard.put_back(yard.set(3))
    tab = yard.keeper.open_tab("/")
    expect lines(tab, ".requests li:last-child .badge") == ["Put back"]
      and tab.count(css(".put-back")) == 1
    expect tab.is_visible("Book Pekins") and not tab.is_visible("Book Marans")
  })
}

test "open screens show both sides that a booking was missed, and it can be booked again" {
  play(() => {
    (yard, today) = (Yard(), next_minute())
    id = yard.booked(6, yard.porch, today + day)
    wait_until(today + day * 2 - 1m)
    (tab, anns_tab) = (yard.keeper.open_tab("/"), yard.ann.open_tab("/"))
    expect lines(anns_tab, ".booking")[0].starts_with("Booked.")
    wait(1m + 3s)
    for reader in [tab, anns_tab] {
      expect lines(reader, ".requests .booking")
        == ["Missed the booking for Tue, Mar 2 at 9:01 AM."]
    }

    tab.click("Book Silkies")
    tab.type("When", "2027-03-05T17:30")
    tab.click("Save the booking")
    expect yard.slot(id)?.incubator_id == yard.shed
    expect becomes_true(2s, () => lines(anns_tab, ".booking")[0].starts_with("Booked."))
  })
}

// ## Arrivals

test "booked arrivals join the chores in order, and stop waiting for a place" {
  play(() => {
    (yard, today) = (Yard(), next_minute())
    _ = yard.booked(6, yard.porch, today + day * 9)
    tab = yard.keeper.open_tab("/")
    expect lines(tab, ".chores small") == ["ann · Chicken · 6 eggs · Porch"]
    expect not tab.is_visible("Waiting for a place")

    _ = (yard.set(2), yard.ask(2), yard.booked(1, yard.shed, today + 3h, "Later"))
    _ = yard.booked(1, yard.shed, today + 2h, "Sooner")
    tab.reload()
    expect lines(tab, ".chores li > div > a:first-child") == [
      "Arriving at 11:01 AM: Sooner",
      "Arriving at 12:01 PM: Later",
      "First candling: Marans",
      "Arriving at 9:01 AM: Silkies",
    ]
    expect lines(tab, ".chores .badge") == ["Today", "Today", "Mon, Mar 8", "Wed, Mar 10"]
    expect lines(tab, ".requests strong") == ["Pekins"]
  })
}

test "setting an arrival starts with its incubator and count, which can be changed" {
  play(() => {
    (yard, today) = (Yard(), next_minute())
    _ = (yard.booked(4, yard.porch, today), yard.booked(2, yard.porch, today + day, "Others"))
    tab = yard.keeper.open_tab("/")
    tab.click(css(".chores li:first-child > div > a"))
    expect tab.value("How many eggs") == "4"
    tab.type("How many eggs", "5")
    tab.click("Set the eggs")
    expect lines(tab, ".form-error") == ["Porch would be 1 over on Tue, Mar 2 at 9:01 AM."]
    tab.type("Incubator", "Shed (room for 24)")
    tab.click("Set the eggs")
    expect tab.is_visible("ann · Chicken · Shed") and tab.count(css(".fate")) == 5
  })
}

test "the form for eggs with no request also says when they'd take a promised place" {
  play(() => {
    (yard, today) = (Yard(), next_minute())
    _ = yard.booked(20, yard.shed, today + day * 20)
    tab = yard.keeper.open_tab("/set-eggs")
    enter_anns_eggs(tab, 10)
    tab.click("Set the eggs")
    expect lines(tab, ".form-error") == ["Shed would be 6 over on Sun, Mar 21 at 9:01 AM."]
  })
}

test "the keeper changes a booking from her chores, and then cancels or declines it" {
  play(() => {
    (yard, today) = (Yard(), next_minute())
    id = yard.booked(6, yard.porch, today + day * 5)
    tab = yard.keeper.open_tab("/")
    for target in ["Booking for Silkies", "Change the booking"] { tab.click(target) }
    expect tab.value("When") == "2027-03-06T09:01"
    tab.type("When", "2027-03-07T09:01")
    tab.click("Save the booking")
    expect yard.slot(id) == Slot { incubator_id: yard.porch, at: today + day * 6 }

    tab.click("Booking for Silkies")
    if each(true, false) {
      for target in ["Cancel the booking", "Cancel it"] { tab.click(target) }
      expect tab.is_visible("Book Silkies")
    } else {
      for target in ["Decline the eggs", "Decline them"] { tab.click(target) }
      expect tab.is_visible("Remove Silkies")
    }

    expect tab.count(css(".chores, .booking")) == 0 and yard.slot(id) is none
  })
}

test "an owner withdraws a booked request from her own screen" {
  play(() => {
    yard = Yard()
    _ = yard.booked(6, yard.porch, Clock.now() + day)
    tab = yard.keeper.open_tab("/")
    yard.ann.open_tab("/").click("Withdraw Silkies")
    expect becomes_true(2s, () => tab.count(css(".chores")) == 0)
  })
}

// ## Warnings

fn porch_warnings(yard: Yard) -> List<Text> {
  warnings_shown(yard, ".at-risk", card: ".card:nth-child(2)")
}

test "the keeper is warned of a booking whose incubator is over or put away, and it stays booked" {
  play(() => {
    yard = Yard()
    ((_, bo_id), today) = (invited("bo"), next_minute())
    _ = yard.booked(6, yard.porch, today + day * 5)
    bos = yard.set(6, at: today - day * 10, owner_id: bo_id)
    booking = "Silkies from ann is booked for Sat, Mar 6 at 9:01 AM"
    yard.move(bos, yard.porch)
    expect porch_warnings(yard) == ["{booking}, but Porch will be up to 6 over."]
    anns_tab = yard.ann.open_tab("/")
    expect lines(anns_tab, ".booking")[0].starts_with("Booked.")
      and anns_tab.count(css(".at-risk")) == 0

    yard.keeper.send(Server.setting.undo_move(yard.seen(bos)))
    expect porch_warnings(yard) == []
    yard.resize(yard.porch, 4)
    expect porch_warnings(yard) == ["{booking}, but Porch will be up to 2 over."]
    yard.put_away(yard.porch)
    expect porch_warnings(yard) == ["{booking}, but Porch is put away, and will be up to 2 over."]
    yard.resize(yard.porch, 6)
    expect porch_warnings(yard) == ["{booking}, but Porch is put away."]
  })
}

test "a booking in an incubator that's put away doesn't slip into another" {
  play(() => {
    yard = Yard()
    id = yard.booked(6, yard.porch, Clock.now() + day)
    yard.put_away(yard.porch)
    tab = yard.keeper.open_tab("/")
    for target in [css(".at-risk a"), "Save the booking"] { tab.click(target) }
    expect tab.is_visible("Choose one of the options.")
      and yard.slot(id)?.incubator_id == yard.porch
    tab.type("Incubator", "Shed")
    tab.click("Save the booking")
    expect yard.slot(id)?.incubator_id == yard.shed and tab.count(css(".at-risk")) == 0
  })
}

test "a warning comes to an open screen when overdue eggs stay another day" {
  play(() => {
    (yard, today) = (Yard(), next_minute())
    _ = yard.set(2, at: today - day * 24 + 1m, into: yard.porch)
    _ = yard.booked(6, yard.porch, today + 1m)
    tab = yard.keeper.open_tab("/")
    expect tab.count(css(".at-risk")) == 0
    wait(1m + 3s)
    expect lines(tab, ".at-risk")[0].ends_with("Porch will be up to 2 over.")
  })
}

// ## An incubator's card

test "a card gives the places that are free in each coming week, and whose eggs take the rest" {
  play(() => {
    yard = Yard()
    ((_, bo_id), today) = (invited("bo"), next_minute())
    _ = yard.finished_clutch("Gone")
    bos = yard.set(21, at: today - day * 10, owner_id: bo_id)
    yard.record(bos, :candling, [:infertile] + List.filled(20, Fate.developing))
    _ = yard.ask(3)
    _ = yard.booked(1, yard.shed, today + day * 60, "Late")
    _ = yard.booked(10, yard.shed, today + day * 13)
    tab = yard.keeper.open_tab("/incubators")
    shed = ".card:first-child"
    expect lines(tab, "{shed} .weeks dt")
      == ["Mar 1", "Mar 8", "Mar 15", "Mar 22", "Mar 29", "Apr 5"]
    expect lines(tab, "{shed} .weeks dd") == [4, 4, 14, 14, 14, 14].map(n => "{n} free")
    expect lines(tab, ".card:last-child .weeks dd") == List<Text>.filled(6, "6 free")
    expect lines(tab, ".occupants li") == [
      "Marans · bo · 20 eggs Expected to stay until Sun, Mar 14 at 9:01 AM",
      "Silkies · ann · 10 eggs Booked from Sun, Mar 14 at 9:01 AM until Wed, Apr 7 at 9:01 AM",
      "Late · ann · 1 egg Booked from Fri, Apr 30 at 9:01 AM until Mon, May 24 at 9:01 AM",
    ]

    yard.resize(yard.shed, 18)
    expect becomes_true(2s, () => lines(tab, "{shed} .weeks dd")[1..3] == ["2 over", "8 free"])
  })
}
