import calls { Edit }
import tasks
import test_tabs { css }
import server/scenarios { day, wait }
import ../share/fates { Fate }
import ./account { joined }
import ./clutches
import ./incubators { Details }
import ./main { play }
import ./people { invited }
import ./screens { enter_anns_eggs, open_move }
import ./yard { Yard }
import ./checks
import ./bills

with scenarios

test "a clutch is listed for its owner and the keeper, and nobody else" {
  play(() => {
    yard = Yard()
    _ = (yard.set(2, "Marans"), yard.set(3, "Silkies", Clock.now() - day))
    listed = yard.ann.send(Server.clutches.list())
    expect listed.map(clutch => (clutch.label, clutch.fates.size))
      == [("Marans", 2), ("Silkies", 3)]
    expect yard.keeper.send(Server.clutches.list()) == listed
    expect joined("bo").send(Server.clutches.list()).is_empty()
  })
}

test "eggs are only set in an incubator that's in use and has room" {
  play(() => {
    yard = Yard()
    _ = yard.set(20)
    expect yard.set(5) fails e and e.message == "Shed only has room for 4 more."
    _ = yard.set(4)
    expect yard.set(1) fails e and e.message == "Shed is full."

    yard.resize(yard.shed, 48)
    yard.put_away(yard.shed)
    expect yard.set(1) fails e and e.message == "Shed isn't in use."
  })
}

test "eggs can't be set in the future, in the wrong year, for nobody, or by a neighbor" {
  play(() => {
    yard = Yard()
    expect yard.set(6, at: Clock.now() + 1h) fails e and e.message == "That time hasn't come yet."
    expect yard.set(6, at: Clock.now() - day * 366) fails e
      and e.message.contains("over a year ago")
    expect yard.set(6, owner_id: "nobody") fails e and e.message.contains("whose eggs")
    placing = Placing { egg_count: 6, incubator_id: yard.shed }
    expect yard.ann.send(Server.setting.set_eggs(yard.ann_id, "Marans", :chicken, placing)) fails e
      and e.kind is :forbidden
  })
}

test "the keeper sets eggs by the form, and finds them in her table and the incubator"
    with test_tabs {
  play(() => {
    yard = Yard()
    tab = yard.keeper.open_tab("/clutches")
    expect tab.is_visible("No eggs have been set yet.")
    tab.click("Set eggs")
    enter_anns_eggs(tab, 7, "Runners")
    tab.type("Bird", "Duck (28 days)")
    tab.type("Incubator", "Porch (room for 6)")
    tab.click("This happened earlier")
    tab.type("When", "2027-02-27T18:30")
    tab.click("Set the eggs")
    expect tab.is_visible("Porch only has room for 6 more.")

    tab.type("How many eggs", "5")
    tab.click("Set the eggs")
    expect tab.is_visible("Day 2 of 28") and tab.is_visible("ann · Duck · Porch")
    tab.click("Clutches")
    expect tab.texts(css("tbody td"))
      == ["Runners", "ann", "Duck", "Incubating", "Mar 27, 2027", "5", "5", "0", "0", "0"]
    tab.click("Incubators")
    expect tab.texts(css(".room")) == ["0 of 24 places taken", "5 of 6 places taken"]
  })
}

test "once eggs are moved, only their new incubator's failures waive them" with test_tabs {
  play(() => {
    yard = Yard()
    id = yard.set(2, at: Clock.now() - day * 3)
    tab = open_move(yard, id)
    tab.click("This happened earlier")
    tab.type("When", "2027-02-27T12:00")
    tab.click("Move them")
    expect tab.is_visible("ann · Chicken · Porch")

    _ = yard.break_down(yard.shed, Clock.now() - 4h)
    yard.record(id, :candling, [:lost, :developing], Clock.now() - 3h)
    _ = yard.break_down(yard.porch, Clock.now() - 2h)
    yard.record(id, :candling, [:lost, :lost])
    tab.reload()
    expect tab.texts(css(".fate")) == ["Lost", "Lost, no fee"]
    expect tab.texts(css(".story .day")) == ["Day 0", "Day 1", "Day 3", "Day 3", "Day 3"]
    expect tab.texts(css(".story strong")) == [
      "Set in Shed",
      "Moved to Porch",
      "Candling",
      "Porch failed, with 1 egg developing",
      "Candling",
    ]

    for target in ["More", "Undo the last move", "Undo it"] { tab.click(target) }
    expect tab.texts(css(".fate")) == ["Lost, no fee", "Lost, no fee"]
  })
}

test "a move needs a keeper, and room for the eggs that are still developing" {
  play(() => {
    yard = Yard()
    id = yard.set(7)
    moving = Server.setting.move_eggs(yard.seen(id), yard.porch, none)
    expect yard.ann.send(moving) fails e and e.kind is :forbidden
    expect yard.keeper.send(moving) fails e and e.message == "Porch only has room for 6 more."
    yard.record(id, :candling, [:infertile] + List.filled(6, Fate.developing))
    yard.move(id, yard.porch)
    expect yard.keeper.send(Server.incubators.list()).map(place => place.developing) == [0, 6]
  })
}

// ## Moves that are written up late

// Six eggs were set in the shed 25 days ago. That incubator failed on day 19, and the hatch on day
// 21 found two chicks and four lost. Returns the clutch's id, and when it was set.
fn hatched_after_failure(yard: Yard, broken_id: Str) -> (Text, Moment) {
  set_at = Clock.now() - day * 25
  id = yard.set(6, at: set_at)
  _ = yard.break_down(broken_id, set_at + day * 19)
  yard.record(id, :hatch, [:hatched, :hatched, :lost, :lost, :lost, :lost], set_at + day * 21)
  (id, set_at)
}

test "a forgotten move is written up after the hatch, until the bill is accepted" {
  play(() => {
    yard = Yard()
    (id, set_at) = hatched_after_failure(yard, yard.porch)
    expect yard.total(id) == 7.00
    yard.move(id, yard.porch, set_at + day * 18)
    expect yard.total(id) == 5.00
    yard.keeper.send(Server.setting.undo_move(yard.seen(id)))
    expect yard.total(id) == 7.00

    expect yard.move(id, yard.porch, each(some(set_at + day * 22), none)) fails e
      and e.message == "That's after the check that finished this clutch."
    yard.accept(id)
    expect yard.move(id, yard.porch, set_at + day * 18) fails e
      and e.message.contains("has accepted the bill")
    expect yard.total(id) == 7.00
  })
}

test "a late move that raises a bill stops its owner from accepting the old one" with test_tabs {
  play(() => {
    yard = Yard()
    (id, set_at) = hatched_after_failure(yard, yard.shed)
    tab = yard.ann.open_tab("/clutches/{id}")
    tab.click("Accept the bill")
    yard.move(id, yard.porch, set_at + day * 18)
    wait(2s)
    expect tab.is_visible("Accept this bill for $5.00?")
    tab.click("Accept")
    expect tab.has_text(css("body"), "has changed since")
      and tab.texts(css(".total dd")) == ["$7.00"]
    expect yard.clutch(id).summary.stage is :billed
  })
}

test "of a late move and an acceptance at the same time, just one is saved" {
  play(() => {
    yard = Yard()
    (id, set_at) = hatched_after_failure(yard, yard.shed)
    people = [copy yard.ann, copy yard.keeper]
    sent = [
      Server.bills.accept(id, Seen.of(yard.clutch(id).summary.bill)),
      Server.setting.move_eggs(yard.seen(id), yard.porch, set_at + day * 18),
    ]
    replies = simulate(only: [], () => tasks.map_index(2, i => people[i].post_call(sent[i])))

    expect replies.count(reply => reply.status() == 200) == 1
    clutch = yard.clutch(id).summary
    if replies[0].status() == 200 {
      expect clutch.stage is :accepted
        and clutch.bill.total() == 5.00
        and clutch.incubator == "Shed"
    } else {
      expect clutch.stage is :billed and clutch.bill.total() == 7.00
    }
  })
}

test "a late move is saved though the incubator is now full or put away" {
  play(() => {
    yard = Yard()
    id = yard.set(6, at: Clock.now() - day * 10)
    is_full = each(true, false)
    if is_full {
      _ = yard.set(6, at: Clock.now() - day, into: yard.porch, owner_id: invited("bo").1)
    } else {
      yard.put_away(yard.porch)
    }

    expect yard.move(id, yard.porch) fails e
      and e.message == if is_full { "Porch is full." } else { "Porch isn't in use." }
    yard.move(id, yard.porch, Clock.now() - day * 5)
    expect yard.clutch(id).summary.incubator == "Porch"
    expect yard.move(id, yard.shed, Clock.now() - day * 6) fails e and e.message.contains("before")
    yard.move(id, yard.shed, Clock.now() - day * 4)
    expect yard.clutch(id).events.map(event => event.what)
      == [:set("Shed"), :moved("Porch"), :moved("Shed")]
  })
}

test "the keeper writes up a finished clutch's move to an incubator that's put away"
    with test_tabs {
  play(() => {
    yard = Yard()
    (id, _) = hatched_after_failure(yard, yard.porch)
    yard.put_away(yard.porch)
    tab = open_move(yard, id)
    tab.type("Incubator", "Porch (not in use)")
    tab.type("When", "2027-02-22T09:00")
    tab.click("Move them")
    expect tab.texts(css(".total dd")) == ["$5.00"]
    expect tab.texts(css(".story strong"))
      == ["Set in Shed", "Moved to Porch", "Porch failed, with 6 eggs developing", "Hatch"]
    expect tab.texts(css(".story .day")) == ["Day 0", "Day 18", "Day 19", "Day 21"]
  })
}

test "a time in the present minute, or just ahead, is a move made now" {
  play(() => {
    yard = Yard()
    id = yard.set(7, at: Clock.now() - day)
    wait(30s)
    minute = Clock.now().round_down(1m)
    expect yard.move(id, yard.porch, minute + each(0s, 1m)) fails e
      and e.message == "Porch only has room for 6 more."
    expect yard.move(id, "attic", minute - 1m) fails e and e.message == "There's no such incubator."
    yard.move(id, yard.porch, minute - 1m)
  })
}

test "the check that finished a clutch is the last one that found anything" {
  play(() => {
    yard = Yard()
    set_at = Clock.now().round_down(1m) - day * 20
    id = yard.set(1, at: set_at)
    for age in [7, 14] {
      yard.record(id, :candling, [:developing], set_at + day * age)
    }

    yard.keeper.send(Server.checks.correct(yard.seen(id), 0, [:lost], ""))
    expect yard.move(id, yard.porch, set_at + day * 7 + 1m) fails e
      and e.message == "That's after the check that finished this clutch."
    yard.move(id, yard.porch, set_at + day * 7)
  })
}
