import calls { Edit }
import tasks
import test_tabs { css }
import server/scenarios { becomes_true, day, wait }
import ./account { joined }
import ./clutches { Summary }
import ./main { play }
import ./people { id_of }
import ./setting { Placing }
import ./terms
import ./yard { next_minute, set_prices, Yard }

with scenarios

test "a request keeps the prices that its owner saw, for as many eggs as they bring" {
  play(() => {
    yard = Yard()
    (request, old_prices) = (yard.ask(6), yard.ann.send(Server.terms.current()).prices)
    set_prices(yard.keeper, 3, 9)
    (eggs, placing) = (yard.seen_eggs(request), Placing { egg_count: 5, incubator_id: yard.shed })
    id = yard.keeper.send(Server.setting.set_requested(request, eggs, placing))
    expect yard.total(id) == 2.50
    expect yard.keeper.send(Server.setting.set_requested(request, eggs, placing)) fails e
      and e.kind is :not_found

    asking =
      Server.requests.ask(Seen.of(old_prices), Offer { label: "More", bird: :duck, egg_count: 2 })
    expect yard.ann.send(asking) fails e and e.code == "changed_elsewhere"
  })
}

test "a request that's withdrawn just as it's set is one or the other" {
  play(() => {
    yard = Yard()
    id = yard.ask(6)
    placing = Placing { egg_count: 6, incubator_id: yard.shed }
    setting_them = Server.setting.set_requested(id, yard.seen_eggs(id), placing)
    replies = simulate(only: [], () => tasks.map_index(2, i => {
      if i == 0 {
        yard.keeper.post_call(setting_them)
      } else {
        yard.ann.post_call(Server.requests.withdraw(id))
      }
    }))

    expect replies.map(reply => reply.status()).sorted() == [200, 404]
    expect yard.ann.send(Server.clutches.list()).is_empty() == (replies[1].status() == 200)
  })
}

test "only a keeper declines, a stranger can't withdraw, and a declined request isn't set" {
  play(() => {
    yard = Yard()
    id = yard.ask(6)
    expect yard.ann.send(Server.requests.decline(id, "")) fails e and e.kind is :forbidden
    expect joined("bo").send(Server.requests.withdraw(id)) fails e and e.kind is :not_found
    yard.keeper.send(Server.requests.decline(id, ""))
    expect yard.set_requested(id, 6, yard.shed) fails e
      and e.message == "That request has been declined."
  })
}

test "a neighbor can have five requests at once" {
  play(() => {
    yard = Yard()
    for _ in 0..5 { _ = yard.ask(1) }
    expect yard.ask(1) fails e and e.message.contains("5 requests at once")
  })
}

test "the keeper can put a clutch back even if its owner has five requests" {
  play(() => {
    yard = Yard()
    for _ in 0..5 { _ = yard.ask(1) }
    yard.put_back(yard.set(3))
    expect yard.ann.send(Server.requests.list()).size == 6
  })
}

test "a clutch that was set by mistake goes back to being a request, until it's checked" {
  play(() => {
    yard = Yard()
    (mistake, checked) = (yard.set(3), yard.finished_clutch())
    set_prices(yard.keeper, 3, 9)
    expect yard.ann.send(Server.setting.put_back(yard.seen(mistake))) fails e
      and e.kind is :forbidden
    yard.put_back(mistake)
    [request] = yard.ann.send(Server.requests.list()) else never
    expect request.offer.egg_count == 3 and request.prices.per_egg == 0.50
    expect yard.clutch(mistake) fails e and e.kind is :not_found
    expect yard.put_back(checked) fails e and e.message.contains("been checked")
  })
}

test "an invitation can't be deleted once its neighbor has eggs here" {
  play(() => {
    yard = Yard()
    yard.keeper.send(Server.people.invite("bo", "bo@example.com", :neighbor))
    bo_id = id_of(yard.keeper, "bo")
    _ = yard.set(2, owner_id: bo_id)
    expect yard.keeper.send(Server.people.withdraw(bo_id)) fails e
      and e.message.contains("has eggs here")
  })
}

// ## Through the page

test "a neighbor asks, and the keeper sets what they bring, and can undo that" with test_tabs {
  play(() => {
    yard = Yard()
    tab = yard.ann.open_tab("/")
    tab.click("Ask for a place")
    tab.type("Breed or name", "Silkies")
    tab.type("How many eggs", "7")
    expect tab.is_visible("That's $3.50 for the eggs, and $17.50 in all if every one hatches.")
    tab.click("Send the request")
    expect tab.texts(css(".requests small")) == ["Chicken · 7 eggs · asked Mar 1"]

    keepers_tab = yard.keeper.open_tab("/")
    keepers_tab.click("Set Silkies")
    expect keepers_tab.value("How many eggs") == "7"
    keepers_tab.type("How many eggs", "6")
    keepers_tab.click("Set the eggs")
    expect keepers_tab.texts(css(".bill dd")) == ["$3.00", "$0.00", "$3.00"]
    expect becomes_true(
      2s,
      () => tab.is_visible("Due in 21 days") and tab.count(css(".requests")) == 0,
    )

    for target in ["More", "Undo the setting", "Undo it"] { keepers_tab.click(target) }
    expect keepers_tab.texts(css(".requests small")) == ["ann · Chicken · 6 eggs · asked Mar 1"]
  })
}

test "a neighbor names the day they'd like, and the keeper sees it" with test_tabs {
  play(() => {
    yard = Yard()
    _ = yard.ask(2)
    tab = yard.ann.open_tab("/ask")
    tab.type("Breed or name", "Silkies")
    tab.type("How many eggs", "7")
    tab.type("Day you'd like, if you have one in mind", "2027-03-06")
    tab.click("Send the request")
    expect tab.texts(css(".wish")) == ["Would like Mar 6, 2027"]
    expect yard.keeper.open_tab("/").texts(css(".wish")) == ["Would like Mar 6, 2027"]
  })
}

test "a wish may be for any day at all, and the keeper's screens still show it" with test_tabs {
  play(() => {
    yard = Yard()
    wished_day = Date.parse(each("0000-01-01", "1969-12-31", "9999-12-31")) else never
    prices = Seen.of(yard.ann.send(Server.terms.current()).prices)
    offer = Offer { label: "Pekins", bird: :duck, egg_count: 2, wished_day }
    _ = yard.ann.send(Server.requests.ask(prices, offer))
    tab = yard.keeper.open_tab("/")
    expect tab.has_text(css(".wish"), "Would like")
    tab.click("Book Pekins")
    expect tab.has_text(css(".wish"), "Would like")
  })
}

test "a neighbor reads why they were declined, and dismisses it" with test_tabs {
  play(() => {
    yard = Yard()
    _ = yard.ask(6)
    keepers_tab = yard.keeper.open_tab("/")
    keepers_tab.click("Decline Pekins")
    keepers_tab.type("Tell them why", "I'm away in April.")
    keepers_tab.click("Decline them")
    expect not keepers_tab.is_visible("Set Pekins")

    tab = yard.ann.open_tab("/")
    expect tab.is_visible("Declined. I'm away in April.")
    tab.click("Dismiss Pekins")
    expect tab.count(css(".requests")) == 0
  })
}

// ## Putting a clutch back

// Does what the menu offers for undoing a setting, and sets the eggs again with another count.
fn mend_count(yard: Yard, id: Str, egg_count: Int) -> Text {
  tab = yard.keeper.open_tab("/clutches/{id}")
  for target in ["More", "Undo the setting", "Undo it", "Set Marans"] { tab.click(target) }
  tab.type("How many eggs", "{egg_count}")
  tab.click("Set the eggs")
  Text(tab.address().strip_prefix("/clutches/") else panic("the eggs weren't set again"))
}

test "mending a clutch's count keeps its due date and its waivers" with test_tabs {
  play(() => {
    yard = Yard()
    mistake = yard.set(3, at: Clock.now() - day * 5, into: yard.porch)
    _ = yard.break_down(yard.porch, Clock.now() - day * 3)
    id = mend_count(yard, mistake, 2)
    yard.record(id, :candling, [:lost, :developing])

    tab = yard.ann.open_tab("/clutches/{id}")
    expect tab.texts(css(".fate")) == ["Lost, no fee", "Developing"]
    expect tab.is_visible("Due in 16 days") and tab.is_visible("ann · Chicken · Porch")
  })
}

test "eggs that were put back don't slip into another incubator if theirs is put away"
    with test_tabs {
  play(() => {
    yard = Yard()
    yard.put_back(yard.set(3))
    yard.put_away(yard.shed)
    tab = yard.keeper.open_tab("/")
    for target in ["Set Marans", "Set the eggs"] { tab.click(target) }
    expect tab.is_visible("Shed isn't in use.")  // They were set in the present minute.
    expect yard.ann.send(Server.clutches.list()).is_empty()
  })
}

test "an incubator that's put away only takes its own put-back eggs, for an earlier minute" {
  play(() => {
    (yard, today) = (Yard(), next_minute())
    (was_in, ago) = (each(copy yard.porch, copy yard.shed), each(1m, 0s, -1m))
    yard.put_back(yard.set(3, into: was_in))
    [request] = yard.ann.send(Server.requests.list()) else never
    yard.put_away(yard.porch)
    wait(30s)
    placing = Placing { egg_count: 3, incubator_id: yard.porch, at: today - ago }
    call = Server.setting.set_requested(request.id, yard.seen_eggs(request.id), placing)
    if was_in == yard.porch and ago > 0s {
      expect yard.clutch(yard.keeper.send(call)).summary.incubator == "Porch"
    } else {
      expect yard.keeper.send(call) fails e and e.message == "Porch isn't in use."
    }

    expect yard.set(1, at: today - day, into: yard.porch) fails e
      and e.message == "Porch isn't in use."
  })
}

type MinutesAgo = Int where 0 <= it <= 50_000

test "undoing a setting and setting the eggs again changes nothing that the keeper didn't" (
  bird: Bird,
  is_in_porch: Bool,
  set: MinutesAgo,
  failed: MinutesAgo,
  is_moved: Bool,
  is_put_away: Bool,
) with test_tabs {
  play(() => {
    yard = Yard()
    (here, there) = if is_in_porch { (yard.porch, yard.shed) } else { (yard.shed, yard.porch) }
    placing = Placing { egg_count: 3, incubator_id: here, at: Clock.now() - 1m * set }
    id = yard.keeper.send(Server.setting.set_eggs(yard.ann_id, "Marans", bird, placing))
    _ = yard.break_down(here, Clock.now() - 1m * failed)
    if is_moved { yard.move(id, there) }

    if is_put_away { yard.put_away(here) }
    set_prices(yard.keeper, 3, 9)
    wait(1h)

    tab = yard.keeper.open_tab("/clutches/{id}")
    tab.click("More")
    expect tab.is_visible("Undo the setting") == not is_moved
    if is_moved { return }

    before = yard.clutch(id)
    after = yard.clutch(mend_count(yard, id, 3))
    expect after.events == before.events
      and after.summary == Summary { ..before.summary, id: after.summary.id }
  })
}

test "a clutch isn't put back while that would forget a move" {
  play(() => {
    yard = Yard()
    id = yard.set(3)
    yard.move(id, yard.porch)
    expect yard.put_back(id) fails e and e.message == "These eggs have been moved. Undo that first."
    yard.keeper.send(Server.setting.undo_move(yard.seen(id)))
    yard.put_back(id)
  })
}

// ## Who may remove a request

test "an owner can't withdraw eggs that the keeper has put back, until they're declined"
    with test_tabs {
  play(() => {
    yard = Yard()
    _ = yard.ask(6)
    yard.put_back(yard.set(3, at: Clock.now() - day * 5))
    [_, put_back] = yard.ann.send(Server.requests.list()) else never
    expect yard.ann.send(Server.requests.withdraw(put_back.id)) fails e
      and e.message == "The keeper is correcting this entry, so it can't be withdrawn."

    tab = yard.ann.open_tab("/")
    expect tab.texts(css(".requests .correcting")) == ["The keeper is correcting this entry."]
    tab.click("Withdraw Pekins")
    expect tab.texts(css(".requests strong")) == ["Marans"]
      and tab.count(css(".requests button")) == 0

    yard.keeper.send(Server.requests.decline(put_back.id, "Those were Bo's."))
    expect becomes_true(2s, () => tab.is_visible("Dismiss Marans"))
    expect tab.count(css(".correcting")) == 0
    tab.click("Dismiss Marans")
    expect tab.count(css(".requests")) == 0
  })
}

test "the keeper removes a declined request, and can then delete a mistyped invitee"
    with test_tabs {
  play(() => {
    yard = Yard()
    yard.keeper.send(Server.people.invite("Cy", "cy@example.com", :neighbor))
    id = yard.set(2, owner_id: id_of(yard.keeper, "cy"))
    tab = yard.keeper.open_tab("/clutches/{id}")
    for target in ["More", "Undo the setting", "Undo it"] { tab.click(target) }
    expect not tab.is_visible("Remove Marans")
    for target in ["Decline Marans", "Decline them", "Remove Marans"] { tab.click(target) }
    expect tab.count(css(".requests")) == 0

    for target in ["People", "Change cy@example.com", "Delete"] { tab.click(target) }
    expect yard.keeper.send(Server.people.list()).map(person => person.name).sorted()
      == ["Keeper", "ann"]
  })
}

test "the keeper can't remove a request that she hasn't declined" {
  play(() => {
    yard = Yard()
    _ = yard.ask(6)
    yard.put_back(yard.set(3))
    id = yard.keeper.send(Server.requests.list())[each(0, 1)].id
    expect yard.keeper.send(Server.requests.withdraw(id)) fails e
      and e.message == "Decline that request first."
    expect yard.ann.send(Server.requests.list()).size == 2
  })
}
