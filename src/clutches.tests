import test_tabs { css, open_blank_tab }
import server/scenarios { day, wait }
import ./account { joined, sign_in_by_form }
import ./main { play }
import ./yard { Yard }

with scenarios, test_tabs

// A scene starts on Monday, March 1, at 09:00 UTC.
test "an owner's cards say when each clutch is due" {
  play(() => {
    yard = Yard()
    tab = yard.ann.open_tab("/")
    expect tab.is_visible("You have no eggs in an incubator right now.")
    for age in [21, 0, 23, 20] { _ = yard.set(2, "Day {age}", Clock.now() - day * age) }
    tab.reload()
    expect tab.texts(css(".clutch h3")) == ["Day 0", "Day 20", "Day 21", "Day 23"]
    expect tab.texts(css(".outlook strong"))
      == ["Due in 21 days", "Due tomorrow", "Due today", "2 days past due"]
    expect tab.texts(css(".outlook .end"))
      == ["Mon, Mar 22", "Tue, Mar 2", "Mon, Mar 1", "Sat, Feb 27"]
    expect tab.count(css(".egg.developing")) == 8
  })
}

test "the due date is on the reader's calendar, and the countdown moves at their midnight" {
  play(() => {
    yard = Yard()
    _ = yard.set(2)
    tab = open_blank_tab()
    tab.set_time_zone("Pacific/Honolulu")  // It's still Sunday there, at 23:00.
    tab.visit("/")
    sign_in_by_form(tab, "ann", "a-password")
    expect tab.is_visible("Sun, Mar 21") and tab.is_visible("Due in 21 days")
    wait(62m)
    expect tab.is_visible("Due in 20 days")
  })
}

test "a clutch's screen has its eggs and its dates, and a stranger can't open it" {
  play(() => {
    yard = Yard()
    id = yard.set(3, at: Clock.now() - day * 5)
    tab = yard.ann.open_tab("/")
    expect tab.attribute(css("progress"), "value") == "5"
      and tab.attribute(css("progress"), "max") == "21"
    tab.click("Marans")
    expect tab.attribute(css("progress"), "value") == "5"
    expect tab.texts(css("#headline")) == ["Due in 16 days"] and tab.is_visible("Day 5 of 21")
    expect tab.texts(css(".tally dd")) == ["3", "0", "0", "0"]
    expect tab.texts(css(".calendar dd"))
      == ["Wed, Feb 24", "about Wed, Mar 3", "about Sun, Mar 14", "Wed, Mar 17"]
    expect tab.texts(css(".story strong")) == ["Set in Shed"]
    expect joined("bo").open_tab("/clutches/{id}").is_visible("That clutch wasn't found.")
  })
}

test "the keeper's home has her figures, and her chores with the most urgent first" {
  play(() => {
    yard = Yard()
    tab = yard.keeper.open_tab("/")
    expect tab.is_visible("Getting started")

    yard.accept(yard.finished_clutch())
    _ = yard.finished_clutch()
    _ = (yard.set(2, "Late", Clock.now() - day * 9), yard.set(3, "Ready", Clock.now() - day * 21))
    yard.record(yard.set(2, "Candled", Clock.now() - day * 7), :candling, [:lost, :developing])
    tab.reload()
    expect tab.texts(css(".stats dd")) == ["6", "6", "50%", "$10.00"]
    expect tab.texts(css(".chores a"))
      == ["First candling: Late", "Hatch: Ready", "Last candling: Candled"]
    expect tab.texts(css(".chores .badge")) == ["Since Sat, Feb 27", "Today", "Fri, Mar 12"]
    tab.click("Hatch: Ready")
    for target in ["Mark all the rest", "Save the hatch", "Home"] { tab.click(target) }
    expect tab.texts(css(".stats dd")) == ["3", "9", "60%", "$10.00"]

    anns_tab = yard.ann.open_tab("/")
    expect anns_tab.texts(css("main h2, main h3"))
      == ["Bills to settle", "Ready", "Marans", "Marans", "In the incubator", "Candled", "Late"]
  })
}

test "the keeper's table has each count under its own heading" {
  play(() => {
    yard = Yard()
    found =
      [Fate.developing, :infertile, :infertile, :lost, :lost, :lost] + List.filled(4, Fate.hatched)
    yard.record(yard.set(10), :hatch, found)
    tab = yard.keeper.open_tab("/clutches")
    expect tab.texts(css("th"))[5..] == ["Eggs", "Developing", "Infertile", "Lost", "Hatched"]
    expect tab.texts(css("td"))[5..] == ["10", "1", "2", "3", "4"]
  })
}
