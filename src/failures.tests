import test_tabs { css }
import server/scenarios { becomes_true, day, wait }
import ../share/fates { Fate }
import ./main { play }
import ./screens { open_move }
import ./yard { Yard }
import ./clutches

with scenarios

test "the keeper records a failure late, and it takes its place in the owner's story"
    with test_tabs {
  play(() => {
    yard = Yard()
    id = yard.finished_clutch()
    tab = yard.keeper.open_tab("/incubators")
    tab.click("Record a failure of Shed")
    expect tab.has_text(css("dialog"), "while it was still broken, record another failure")
    tab.type("What happened, for the owners to read", "The power went out.")
    tab.click("This happened earlier")
    tab.type("When", "2027-02-18T03:00")
    tab.click("Record the failure")
    expect tab.texts(css(".affected")) == ["Marans · ann: 6 developing then, 2 lost since"]

    anns_tab = yard.ann.open_tab("/clutches/{id}")
    expect anns_tab.texts(css(".story strong"))
      == ["Set in Shed", "Candling", "Shed failed, with 6 eggs developing", "Hatch"]
    expect anns_tab.is_visible("The power went out.")
    expect anns_tab.texts(css(".waived .egg-number")) == ["4", "5"]

    tab.click(css(".list button"))
    tab.click("Remove it")
    expect tab.is_visible("Nothing has failed so far.")
    expect becomes_true(2s, () => anns_tab.count(css(".waived")) == 0)
  })
}

test "an owner isn't told of a failure that caught none of their eggs" {
  play(() => {
    yard = Yard()
    id = yard.finished_clutch()
    untouched = yard.ann.send(Server.clutches.get(id))
    _ = yard.break_down(yard.porch, Clock.now() - day * 10)
    _ = yard.break_down(yard.shed, Clock.now() - day * 22)
    _ = yard.break_down(yard.shed)
    expect yard.ann.send(Server.clutches.get(id)) == untouched
    expect yard.keeper.send(Server.failures.list()).map(failure => failure.affected.size)
      == [0, 0, 0]
  })
}

test "only a keeper records or removes a failure, of a real incubator, in the past" {
  play(() => {
    yard = Yard()
    id = yard.break_down(yard.shed)
    expect yard.ann.send(Server.failures.record(yard.shed, "", none)) fails e
      and e.kind is :forbidden
    expect yard.ann.send(Server.failures.remove(id)) fails e and e.kind is :forbidden
    expect yard.break_down("attic") fails e and e.message == "There's no such incubator."
    expect yard.break_down(yard.shed, Clock.now() + 1h) fails e
      and e.message == "That time hasn't come yet."
  })
}

test "an incubator's failures and their waivers outlast putting it away" with test_tabs {
  play(() => {
    yard = Yard()
    id = yard.set(4)
    _ = yard.break_down(yard.shed)
    yard.record(id, :candling, List.filled(4, Fate.lost))
    expect yard.total(id) == 0

    tab = yard.keeper.open_tab("/incubators")
    for target in ["Edit Shed", "In use", "Save"] { tab.click(target) }
    expect tab.is_visible("Not in use")
    expect tab.texts(css(".affected")) == ["Marans · ann: 4 developing then, 4 lost since"]
    expect yard.total(id) == 0
  })
}

test "after a failure, the keeper is reminded which eggs are waived" with test_tabs {
  play(() => {
    yard = Yard()
    tab = yard.keeper.open_tab("/clutches/{yard.set(2)}/record/candling")
    expect tab.count(css(".alert")) == 0
    _ = yard.break_down(yard.shed)
    tab.reload()
    expect tab.has_text(css(".alert"), "mark it as lost")
  })
}

// Two eggs were set 15 days ago, and candled on days 7 and 14. Returns the id, and when they were
// set.
fn candled_twice(yard: Yard) -> (Text, Moment) {
  set_at = Clock.now().round_down(1m) - day * 15
  id = yard.set(2, at: set_at)
  for age in [7, 14] {
    yard.record(id, :candling, [:developing, :developing], set_at + day * age)
  }

  (id, set_at)
}

test "she's reminded when she corrects a check after the failure, and not one before it"
    with test_tabs {
  play(() => {
    yard = Yard()
    (id, set_at) = candled_twice(yard)
    _ = yard.break_down(yard.shed, set_at + day * 10)
    tab = yard.keeper.open_tab("/clutches/{id}/correct/0")
    expect tab.count(css(".alert")) == 0
    tab.visit("/clutches/{id}/correct/1")
    expect tab.count(css(".alert")) == 1 and tab.has_text(css(".alert"), "mark it as lost")
  })
}

test "the advice is on a check's screen just if an egg that's marked lost there is waived"
    with test_tabs {
  set_time_limit(2m)
  play(() => {
    yard = Yard()
    (id, set_at) = candled_twice(yard)
    failed_after = each(-1m, day * 7, day * 7 + 1m, day * 14, day * 14 + 1m)
    _ = yard.break_down(each(yard.shed, yard.porch), set_at + failed_after)
    tab = yard.keeper.open_tab("/clutches/{id}/" + each("correct/0", "correct/1", "record/hatch"))
    has_advice = tab.screen().contains("mark it as lost")
    for target in ["Lost", "Egg 1, developing", css("form button.primary")] { tab.click(target) }
    egg = yard.clutch(id).eggs[0]
    expect egg.fate is :lost and has_advice == egg.is_waived
  })
}

// ## Ties

test "eggs that were moved out at the time that's shown for a failure were in it" with test_tabs {
  play(() => {
    yard = Yard()
    id = yard.set(2, at: Clock.now() - day * 7)
    wait(20s)
    _ = yard.break_down(yard.shed)
    wait(2h)
    expect yard.keeper.open_tab("/incubators").texts(css(".failure strong"))
      == ["Shed, Mar 1, 2027, 9:00 AM"]

    tab = open_move(yard, id)
    tab.click("This happened earlier")
    tab.type("When", "2027-03-01T09:00")
    tab.click("Move them")
    yard.record(id, :candling, [:lost, :lost])
    expect yard.clutch(id).summary.bill.waived == 2
  })
}

type Change = sets | moves_in | moves_out | finds_lost

// When something happens, within two minutes, and whether the keeper types in that time.
data Timing { second: Second, is_typed: Bool }
type Second = Int where 0 <= it < 120

// Waits for it to happen, and gives what the form then sends, which has no seconds.
fn Timing.reach(self, start: Moment) -> Moment? {
  wait(max(0s, start + 1s * @second - Clock.now()))
  if @is_typed { start + 1m * (@second / 60) } else { none }
}

test "a waiver goes by the minutes that the screens show, whether or not they were typed" (
  change: Change,
  changed: Timing,
  failed: Timing,
) {
  play(() => {
    yard = Yard()
    first_place = if change is :moves_in { yard.porch } else { yard.shed }
    var id = yard.set(1, at: Clock.now() - day, into: first_place)
    start = Clock.now().round_up(1m)
    if failed.second <= changed.second { _ = yard.break_down(yard.shed, failed.reach(start)) }

    at = changed.reach(start)
    match change {
      :sets => id = yard.set(1, at: at)
      :moves_in => yard.move(id, yard.shed, at)
      :moves_out => yard.move(id, yard.porch, at)
      :finds_lost => yard.record(id, :candling, [:lost], at)
    }

    if failed.second > changed.second { _ = yard.break_down(yard.shed, failed.reach(start)) }
    wait(1h)
    if change is not :finds_lost { yard.record(id, :candling, [:lost]) }

    (changed_in, failed_in) = (changed.second / 60, failed.second / 60)
    was_in_it = if change is :sets | :moves_in {
      changed_in <= failed_in
    } else {
      failed_in <= changed_in
    }

    expect yard.clutch(id).eggs[0].is_waived == was_in_it
  })
}
