import tasks
import test_tabs { css }
import server/scenarios { becomes_true, day, kill, start, wait }
import ./clutches { Detail }
import ./main { play }
import ./people { invited }
import ./yard { next_minute, Yard }

with scenarios

test "of two keepers who candle the same clutch at once, one is told that it has changed" {
  play(() => {
    yard = Yard()
    (id, (helper, _)) = (yard.set(2), invited("helper", :keeper))
    (keepers, seen) = ([copy yard.keeper, helper], yard.seen(id))
    findings: List<List<Fate>> = [[:infertile, :developing], [:developing, :lost]]
    replies = simulate(only: [], () => tasks.map_index(2, i => {
      keepers[i].post_call(Server.checks.record(seen, :candling, findings[i], "", none))
    }))

    winner = replies.find_where(reply => reply.status() == 200) else never
    expect replies[1 - winner].contains("changed_elsewhere")
    expect yard.clutch(id).summary.fates == findings[winner]
  })
}

test "a check is saved once, even if it's sent again after a restart" {
  play(() => {
    yard = Yard()
    id = yard.set(2)
    same_call = yard.keeper.with_header("idempotency-key", "first-candling")
    recording = Server.checks.record(yard.seen(id), :candling, [:lost, :developing], "", none)
    same_call.send(recording)
    kill()
    start([])
    same_call.send(recording)
    expect yard.clutch(id).events.map(event => event.what) == [:set("Shed"), :checked(0, :candling)]
  })
}

test "an owner can't record, correct or undo a check" {
  play(() => {
    yard = Yard()
    id = yard.set(2)
    yard.record(id, :candling, [:infertile, :developing])
    seen = yard.seen(id)
    attempts = [
      Server.checks.record(seen, :hatch, [:infertile, :lost], "", none),
      Server.checks.correct(seen, 0, [:lost, :developing], ""),
      Server.checks.undo_last(seen),
    ]

    for attempt in attempts {
      expect yard.ann.send(attempt) fails e and e.kind is :forbidden
    }
  })
}

test "a screen that's behind can't undo a check that it hasn't shown" {
  play(() => {
    yard = Yard()
    id = yard.set(2, at: Clock.now() - day * 2)
    yard.record(id, :candling, [:infertile, :developing], Clock.now() - day)
    behind = yard.seen(id)
    yard.record(id, :candling, [:infertile, :lost])
    expect yard.keeper.send(Server.checks.undo_last(behind)) fails e
      and e.code == "changed_elsewhere"
  })
}

test "a check can't be in the future, and the eggs that it takes out free their room" {
  play(() => {
    yard = Yard()
    id = yard.set(2)
    expect yard.record(id, :candling, [:lost, :lost], Clock.now() + 1h) fails e
      and e.message == "That time hasn't come yet."
    yard.record(id, :candling, [:infertile, :developing])
    expect yard.set(24) fails e and e.message == "Shed only has room for 23 more."
  })
}

// ## Through the page

test "an owner watches their clutch shrink as the keeper candles it and it hatches" with test_tabs {
  play(() => {
    yard = Yard()
    id = yard.set(6, at: Clock.now() - day * 21)
    (tab, anns_tab) = (yard.keeper.open_tab("/clutches/{id}"), yard.ann.open_tab("/clutches/{id}"))
    tab.click("Candle")
    for target in [
      "Egg 1, developing", "Egg 2, developing", "Egg 1, infertile", "Lost", "Egg 5, developing",
    ] {
      tab.click(target)
    }

    expect tab.texts(css(".tally dd")) == ["4", "1", "1", "0"]
    tab.type("Note for the owner", "Good veins.")
    tab.click("This happened earlier")
    tab.type("When", "2027-02-15T20:00")
    tab.click("Save the candling")

    tab.click("Record hatch")
    expect tab.is_disabled("Egg 2, infertile")
    for target in ["Lost", "Egg 6, developing", "Hatched", "Mark all the rest", "Save the hatch"] {
      tab.click(target)
    }

    expect becomes_true(2s, () => anns_tab.is_visible("3 chicks from 6 eggs"))
    expect anns_tab.texts(css(".fate"))
      == ["Hatched", "Infertile", "Hatched", "Hatched", "Lost", "Lost"]
    expect anns_tab.texts(css(".tally dd")) == ["0", "1", "2", "3"]
    expect anns_tab.texts(css(".story .day")) == ["Day 0", "Day 7", "Day 21"]
    expect anns_tab.texts(css(".story .counts"))
      == ["6 developing", "4 developing, 1 infertile, 1 lost", "1 infertile, 2 lost, 3 hatched"]
    expect anns_tab.count(css(".story .egg")) == 6 + 4 + 3
      and anns_tab.count(css(".tray .hatched")) == 3
    expect anns_tab.is_visible("Good veins.")
    expect not anns_tab.is_visible("More") and not anns_tab.is_visible("Edit check 1")
    anns_tab.visit("/clutches/{id}/correct/0")
    expect anns_tab.is_visible("Only the keeper can do that.")
  })
}

test "the keeper corrects an earlier check, and undoes the last" with test_tabs {
  play(() => {
    yard = Yard()
    id = yard.set(3, at: Clock.now() - day * 14)
    yard.record(id, :candling, [:infertile, :developing, :developing], Clock.now() - day * 7)
    yard.record(id, :candling, [:infertile, :developing, :lost])
    tab = yard.keeper.open_tab("/clutches/{id}")
    tab.click("Edit check 1")
    expect tab.is_disabled("Egg 3, lost")
    for target in ["Egg 1, infertile", "Egg 2, developing", "Save the correction"] {
      tab.click(target)
    }

    expect tab.texts(css(".fate")) == ["Developing", "Infertile", "Lost"]

    for target in ["More", "Undo the last check", "Undo it"] { tab.click(target) }
    expect tab.texts(css(".fate")) == ["Developing", "Infertile", "Developing"]
    expect tab.texts(css(".story .day")) == ["Day 0", "Day 7"]
  })
}

test "a check that's undone while it's open to correct loses its form" with test_tabs {
  play(() => {
    (yard, today) = (Yard(), next_minute())
    id = yard.set(2, at: today - day * 7)
    yard.record(id, :candling, [:lost, :developing])
    tab = yard.keeper.open_tab("/clutches/{id}")
    tab.click("Edit check 1")
    expect tab.count(css("form")) == 1
    yard.keeper.send(Server.checks.undo_last(yard.seen(id)))
    expect becomes_true(3s, () => tab.is_visible("There's no such check. It may have been undone."))
    expect tab.count(css("form")) == 0
  })
}

// ## Candling once there are chicks

// Six eggs were set 21 days ago. Day 7 found eggs 1 and 2 infertile, and today eggs 3 to 5 hatched
// and egg 6 was lost. The bill is $8.50.
fn six_eggs(yard: Yard, failure_day: Int = 3) -> Text {
  set_at = Clock.now() - day * 21
  id = yard.set(6, at: set_at)
  _ = yard.break_down(yard.shed, set_at + day * failure_day)
  clear: List<Fate> = [:infertile, :infertile]
  yard.record(id, :candling, clear + List.filled(4, Fate.developing), set_at + day * 7)
  yard.record(id, :hatch, with_second_egg(:infertile))
  id
}

fn with_second_egg(fate: Fate) -> List<Fate> {
  [:infertile, fate, :hatched, :hatched, :hatched, :lost]
}

fn correct_second_egg(yard: Yard, id: Str, fate: Fate) {
  yard.keeper.send(Server.checks.correct(yard.seen(id), 0, with_second_egg(fate), ""))
}

// Four eggs were set 23 days ago. Eggs 1 and 2 hatched on day 21, and the shed failed on day 22.
fn four_eggs(yard: Yard) -> Text {
  id = yard.set(4, at: Clock.now() - day * 23)
  yard.record(id, :hatch, [:hatched, :hatched, :developing, :developing], Clock.now() - day * 2)
  _ = yard.break_down(yard.shed, Clock.now() - day)
  id
}

test "a candling is corrected after the hatch, and the bill follows" with test_tabs {
  play(() => {
    yard = Yard()
    id = six_eggs(yard)
    expect yard.total(id) == 8.50
    tab = yard.keeper.open_tab("/clutches/{id}")
    for target in ["Edit check 1", "Lost", "Egg 2, infertile"] { tab.click(target) }
    expect not tab.screen().contains("This finishes the clutch")
    tab.click("Save the correction")

    anns_tab = yard.ann.open_tab("/clutches/{id}")
    expect anns_tab.texts(css(".tally dd")) == ["0", "1", "2", "3"]
    expect anns_tab.texts(css(".fate"))
      == ["Infertile", "Lost, no fee", "Hatched", "Hatched", "Hatched", "Lost, no fee"]
    expect anns_tab.texts(css(".total dd")) == ["$8.00"]
    expect anns_tab.texts(css(".story strong"))
      == ["Set in Shed", "Shed failed, with 6 eggs developing", "Candling", "Hatch"]
    expect anns_tab.texts(css(".story .day")) == ["Day 0", "Day 3", "Day 7", "Day 21"]
  })
}

test "an egg that's corrected to lost isn't waived by a failure after its candling" {
  play(() => {
    yard = Yard()
    id = six_eggs(yard, failure_day: 10)
    correct_second_egg(yard, id, :lost)
    clutch = yard.clutch(id)
    expect clutch.summary.fates == with_second_egg(:lost)
    expect clutch.eggs.map(egg => egg.is_waived) == [false, false, false, false, false, true]
    expect clutch.summary.bill.total() == 8.50
  })
}

test "a candling's note is changed after the hatch" with test_tabs {
  play(() => {
    yard = Yard()
    id = six_eggs(yard)
    tab = yard.keeper.open_tab("/clutches/{id}/correct/0")
    tab.type("Note for the owner", "Both were clear.")
    tab.click("Save the correction")

    anns_tab = yard.ann.open_tab("/clutches/{id}")
    expect anns_tab.texts(css(".story blockquote")) == ["Both were clear."]
    expect anns_tab.texts(css(".total dd")) == ["$8.50"]
  })
}

test "an egg that's corrected to developing holds up the bill, and can still hatch" {
  play(() => {
    yard = Yard()
    id = six_eggs(yard)
    correct_second_egg(yard, id, :developing)
    expect yard.clutch(id).summary.fates == with_second_egg(:developing)
    expect yard.accept(id) fails e and e.message.contains("still developing")

    wait(day)
    yard.record(id, :hatch, with_second_egg(:hatched))
    expect yard.total(id) == 10.50
  })
}

test "late eggs are candled after the others have hatched" with test_tabs {
  play(() => {
    yard = Yard()
    id = four_eggs(yard)
    tab = yard.keeper.open_tab("/clutches/{id}")
    for target in ["Candle", "Lost", "Egg 3, developing", "Save the candling"] { tab.click(target) }
    expect tab.address() == "/clutches/{id}"
    expect tab.texts(css(".fate")) == ["Hatched", "Hatched", "Lost, no fee", "Developing"]
    tab.close()

    wait(day)
    yard.record(id, :hatch, [:hatched, :hatched, :lost, :hatched])
    clutch = yard.clutch(id)
    expect clutch.eggs.map(egg => egg.is_waived) == [false, false, true, false]
    expect clutch.summary.bill.total() == 7.50
  })
}

test "a late candling can't add a chick, or take one away" {
  play(() => {
    yard = Yard()
    id = four_eggs(yard)
    before = yard.clutch(id)
    expect yard.record(id, :candling, [:hatched, :hatched, :hatched, :developing]) fails e
      and e.message == "To count chicks, record a hatch."
    expect yard.record(id, :candling, [:lost, :hatched, :developing, :developing]) fails e
      and e.message == "Another check has already counted egg 1 as hatched."
    expect yard.clutch(id) == before
  })
}

test "a candling can't be corrected to find a chick" {
  play(() => {
    yard = Yard()
    id = six_eggs(yard)
    expect correct_second_egg(yard, id, :hatched) fails e
      and e.message == "To count chicks, record a hatch."
    expect yard.total(id) == 8.50
  })
}

test "a candling can't be corrected once the bill is accepted" {
  play(() => {
    yard = Yard()
    id = six_eggs(yard)
    yard.accept(id)
    expect correct_second_egg(yard, id, :lost) fails e
      and e.message == "Its owner has accepted the bill, so this clutch can't change."
    expect yard.total(id) == 8.50
  })
}

// ## Any series of checks

// A step changes one egg on the tray as it stands. `corrects` counts round the saved checks.
type Position = Int where 0 <= it < 3
type Step = records(CheckKind, Position, Fate) | corrects(u8, Position, Fate) | breaks
type Steps = List<Step> where it.size <= 10

// The notebook has no times. It only remembers which check counted each egg, and how many checks
// came before the first failure.
test "a check is saved unless it takes another check's egg, or a candling finds a chick" (
  steps: Steps,
) {
  play(() => {
    yard = Yard()
    id = yard.set(3)
    var kinds = List<CheckKind>(), tray = List.filled(3, Fate.developing)
    var counted_by: List<Int?> = [none, none, none]
    var checks_before_failure: Int? = none
    for step in steps {
      wait(1m)
      (index, kind, egg, fate) = match step {
        :records(kind, egg, fate) => (kinds.size, kind, egg, fate)
        :corrects(_, _, _) if kinds.is_empty() => continue
        :corrects(n, egg, fate) => (Int(n) % kinds.size, kinds[Int(n) % kinds.size], egg, fate)
        :breaks => {
          _ = yard.break_down(yard.shed)
          checks_before_failure = checks_before_failure else kinds.size
          continue
        }
      }

      var fates = copy tray
      fates[egg] = fate
      is_new = index == kinds.size
      reply = yard.keeper.post_call(
        if is_new {
          Server.checks.record(yard.seen(id), kind, fates, "", none)
        } else {
          Server.checks.correct(yard.seen(id), index, fates, "")
        }
      )

      is_its_egg = (counted_by[egg] else index) == index
      is_sound = if is_its_egg { kind is :hatch or fate is not :hatched } else { fate == tray[egg] }
      should_save = is_sound and (tray.has(:developing) or not is_new)
      expect reply.status() == if should_save { 200 } else { 400 }
      if should_save {
        tray = fates
        if is_new { kinds.push(kind) }
        if is_its_egg {
          counted_by[egg] = if fate is :developing { none } else { index }
        }
      }

      Detail { eggs, summary, .. } = yard.clutch(id)
      expect eggs.map(one => one.fate) == tray and eggs.map(one => one.found_by) == counted_by

      waived = [0, 1, 2].count(i => {
        tray[i] is :lost
          and (counted_by[i], checks_before_failure) is (some(check), some(before))
          and check >= before
      })

      expect summary.bill.total().units
        == 50 * (3 - waived) + 200 * tray.count(one => one is :hatched)
    }
  })
}

test "the tray says that it finishes the clutch just when saving does" with test_tabs {
  play(() => {
    yard = Yard()
    id = yard.set(2, at: Clock.now() - day * 21)
    yard.record(id, each(:candling, :hatch), [:lost, each(:developing, :lost)], Clock.now() - day)
    was_incubating = yard.clutch(id).summary.stage is :incubating
    tab = yard.keeper.open_tab(
      "/clutches/{id}/" + each("correct/0", "record/candling", "record/hatch")
    )
    second_egg = css("button.cup:last-child")
    for _ in 0..each(0..=2) {
      if not tab.is_disabled(second_egg) { tab.click(second_egg) }
    }

    says_it_finishes = tab.screen().contains("This finishes the clutch")
    tab.click(css("form button.primary"))
    expect says_it_finishes == (was_incubating and yard.clutch(id).summary.stage is :billed)
  })
}

// ## A tray that hasn't been saved

test "a half-finished candling is still there after a reload" with test_tabs {
  play(() => {
    yard = Yard()
    id = yard.set(3, at: Clock.now() - day * 7)
    tab = yard.keeper.open_tab("/clutches/{id}/record/candling")
    for target in ["Egg 1, developing", "Lost", "Egg 3, developing"] { tab.click(target) }
    wait(2s)
    tab.reload()
    tab.click("Save the candling")
    expect yard.clutch(id).summary.fates == [:infertile, :developing, :lost]
  })
}

test "the marks for one check aren't put on another that takes its place" with test_tabs {
  play(() => {
    yard = Yard()
    id = yard.set(2, at: Clock.now() - day * 21)
    yard.record(id, :candling, [:lost, :developing], Clock.now() - day * 7)
    tab = yard.keeper.open_tab("/clutches/{id}/correct/0")
    tab.click("Egg 2, developing")
    tab.hide()
    wait(1m)
    yard.keeper.send(Server.checks.undo_last(yard.seen(id)))
    yard.record(id, :hatch, [:hatched, :hatched])
    tab.show()
    expect becomes_true(5s, () => tab.is_visible("Correct a hatch"))
    expect tab.texts(css(".fate")) == ["Hatched", "Hatched"]
  })
}

type Interruption = reloads | goes_back | opens_it_again | closes_the_tab

fn tray_screens() -> Text { each("record/candling", "record/hatch", "correct/0") }

// Egg 4 was found infertile a week ago, and the other three are developing.
fn candled_clutch(yard: Yard) -> Text {
  id = yard.set(4, at: Clock.now() - day * 21)
  yard.record(id, :candling, List.filled(3, Fate.developing) + [:infertile], Clock.now() - day * 7)
  id
}

test "whatever interrupts a check, what was entered comes back and is what's saved" with test_tabs {
  set_time_limit(2m)
  play(() => {
    yard = Yard()
    id = candled_clutch(yard)
    address: Text = "/clutches/{id}/" + tray_screens()
    var tab = yard.keeper.open_tab(address)
    for target in ["Lost", "Egg 1, developing", "Infertile", "Egg 3, developing"] {
      tab.click(target)
    }

    tab.type("Note for the owner", "One to go.")
    is_new = address.contains("record")
    if is_new {
      tab.click("This happened earlier")
      tab.type("When", "2027-02-28T20:00")
    }

    wait(2s)
    match each(Interruption.all) {
      :reloads => tab.reload()
      :goes_back => {
        tab.click("Incubators")
        tab.back()
      }
      :opens_it_again => {
        tab.click("Incubators")
        tab.visit(address)
      }
      :closes_the_tab => {
        tab.close()
        tab = yard.keeper.open_tab(address)
      }
    }

    wait(2s)
    expect tab.texts(css(".fate")) == ["Lost", "Developing", "Infertile", "Infertile"]
    tab.click(css("form button.primary"))
    saved = copy (yard.clutch(id).events.last() else never)
    expect saved.fates == [:lost, :developing, :infertile, :infertile]
      and saved.note == "One to go."
    if is_new { expect "{saved.at}" == "2027-02-28T20:00:00.000Z" }
  })
}

test "nothing of a check that was saved or canceled is offered again" with test_tabs {
  play(() => {
    yard = Yard()
    id = candled_clutch(yard)
    address: Text = "/clutches/{id}/" + tray_screens()
    tab = yard.keeper.open_tab(address)
    for target in ["Lost", "Egg 1, developing"] { tab.click(target) }
    tab.type("Note for the owner", "A mistake.")
    wait(2s)
    tab.click(each("Cancel", css("form button.primary")))

    // Whatever was saved is taken back, so that it can only come from the page.
    while yard.clutch(id).events.size > 2 {
      yard.keeper.send(Server.checks.undo_last(yard.seen(id)))
    }

    yard.keeper.send(
      Server.checks.correct(yard.seen(id), 0, List.filled(3, Fate.developing) + [:infertile], "")
    )
    tab.visit(address)
    wait(2s)
    expect tab.texts(css(".fate")) == ["Developing", "Developing", "Developing", "Infertile"]
    expect not tab.screen().contains("A mistake.")
  })
}

test "a check is stopped once if someone changes the clutch while it's open" with test_tabs {
  play(() => {
    yard = Yard()
    id = candled_clutch(yard)
    tab = yard.keeper.open_tab("/clutches/{id}/" + tray_screens())
    for target in ["Lost", "Egg 1, developing"] { tab.click(target) }
    theirs: List<Fate> = [:developing, :infertile, :developing, :infertile]
    yard.keeper.send(Server.checks.correct(yard.seen(id), 0, theirs, ""))
    wait(2s)
    tab.click(css("form button.primary"))
    expect tab.has_text(css("form"), "has changed since")
      and yard.clutch(id).summary.fates == theirs

    wait(1s)
    tab.click(css("form button.primary"))
    expect yard.clutch(id).summary.fates == [:lost, :infertile, :developing, :infertile]
  })
}

test "a correction that comes back doesn't undo a later one without asking" with test_tabs {
  play(() => {
    yard = Yard()
    id = candled_clutch(yard)
    tab = yard.keeper.open_tab("/clutches/{id}/correct/0")
    for target in ["Lost", "Egg 1, developing", "Incubators"] { tab.click(target) }
    theirs: List<Fate> = [:infertile, :infertile, :developing, :infertile]
    yard.keeper.send(Server.checks.correct(yard.seen(id), 0, theirs, ""))
    tab.visit("/clutches/{id}/correct/0")
    wait(2s)
    tab.click("Save the correction")
    expect yard.clutch(id).summary.fates == theirs

    for target in ["Keep mine", "Save the correction"] { tab.click(target) }
    expect yard.clutch(id).summary.fates == [:lost, :infertile, :developing, :infertile]
  })
}
