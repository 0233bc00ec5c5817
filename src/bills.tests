import tasks
import test_tabs { css }
import server/scenarios { becomes_true, day, kill, start, wait }
import ../share/fates { Fate }
import ./account { joined, signed_in }
import ./checks
import ./clutches { Detail }
import ./diary { Account, Delay, Diary, Entry, Place, round }
import ./failures
import ./history { Event }
import ./main { play }
import ./people { invited }
import ./setting
import ./yard { next_minute, set_prices, Yard }

with scenarios

// The finished clutch has 8 eggs at $0.50 and 3 chicks at $2, and a failure on day 11 waives 2
// eggs.
test "nothing that the keeper does afterward changes an accepted bill" {
  play(() => {
    yard = Yard()
    (id, failure) = (yard.finished_clutch(), yard.break_down(yard.shed, Clock.now() - day * 10))
    yard.accept(id)
    accepted = yard.clutch(id)
    expect accepted.summary.bill.total() == 9.00

    set_prices(yard.keeper, 9, 9)
    yard.keeper.send(Server.failures.remove(failure))
    late_at = Clock.now().round_down(1m) - day * 20
    _ = yard.break_down(yard.shed, late_at)
    correction =
      Server.checks.correct(yard.seen(id), 1, [:infertile] + List.filled(7, Fate.lost), "")
    for attempt in [correction, Server.checks.undo_last(yard.seen(id))] {
      expect yard.keeper.send(attempt) fails e and e.message.contains("has accepted the bill")
    }

    kill()
    start([])

    // The later failure is only added to what the owner is told.
    var events = copy accepted.events
    events.insert(1, Event { at: late_at, what: :failed("Shed", 8) })
    expect yard.clutch(id) == Detail { ..accepted, events, missed_waivers: 1 }
  })
}

test "a bill is accepted once, by its owner, when it's final" {
  play(() => {
    yard = Yard()
    expect yard.accept(yard.set(2)) fails e and e.message.contains("still developing")

    id = yard.finished_clutch()
    accepting = Server.bills.accept(id, Seen.of(yard.clutch(id).summary.bill))
    expect yard.keeper.send(accepting) fails e and e.message == "Only its owner can accept a bill."
    expect joined("bo").send(accepting) fails e and e.kind is :not_found
    yard.ann.send(accepting)
    expect yard.ann.send(accepting) fails e and e.message == "You've already accepted this bill."
  })
}

test "an owner can't accept a bill of their own making" {
  play(() => {
    yard = Yard()
    id = yard.finished_clutch()
    forged = Bill { ..yard.clutch(id).summary.bill, waived: 8 }
    expect yard.ann.send(Server.bills.accept(id, Seen.of(forged))) fails e
      and e.code == "changed_elsewhere"
  })
}

test "if a waiver is removed just as the owner accepts, they never accept the higher bill" {
  play(() => {
    yard = Yard()
    (id, failure) = (yard.finished_clutch(), yard.break_down(yard.shed, Clock.now() - day * 10))
    people = [copy yard.ann, copy yard.keeper]
    sent = [
      Server.bills.accept(id, Seen.of(yard.clutch(id).summary.bill)),
      Server.failures.remove(failure),
    ]
    replies = simulate(only: [], () => tasks.map_index(2, i => people[i].post_call(sent[i])))

    clutch = yard.clutch(id).summary
    if replies[0].status() == 200 {
      expect clutch.stage is :accepted and clutch.bill.total() == 9.00
    } else {
      expect clutch.stage is :billed and clutch.bill.total() == 10.00
    }
  })
}

test "an acceptance is saved once, even if the server crashes or its disk fails" {
  play(() => {
    yard = Yard()
    id = yard.finished_clutch()
    same_call = yard.ann.with_header("idempotency-key", "accepting")
    accepting = Server.bills.accept(id, Seen.of(yard.clutch(id).summary.bill))
    _ = simulate(() => same_call.post_call(accepting))
    same_call.send(accepting)
    expect yard.clutch(id).summary.stage is :accepted
  })
}

test "only a keeper marks a bill as paid, and only once it's accepted" {
  play(() => {
    yard = Yard()
    id = yard.finished_clutch()
    paying = Server.bills.set_paid(id, true)
    expect yard.keeper.send(paying) fails e
      and e.message == "Its owner has to accept the bill first."
    yard.accept(id)
    expect yard.ann.send(paying) fails e and e.kind is :forbidden
    yard.keeper.send(paying)
    expect yard.clutch(id).summary.stage is :paid
  })
}

// ## Against the keeper's diary

type Entries = List<Entry> where it.size <= 16

test "what the owner is shown matches the keeper's diary" (entries: Entries) {
  set_time_limit(2m)
  play(() => { _ = follow_diary(entries) })
}

// Few drawn diaries are this eventful.
test "a bill that's mended in every way is accepted as the diary has it" {
  play(() => {
    account = follow_diary([
      :breaks(:porch, 0),
      :records(:candling, [:infertile, :developing, :developing], 0),
      :moves(2),  // The eggs turn out to have reached the porch just as it failed.
      :corrects(0, [:lost, :developing, :developing]),
      :undoes_move,
      :records(:hatch, [:lost, :hatched, :hatched], 0),
      :undoes_check,
      :records(:hatch, [:lost, :hatched, :lost], 1),
      :breaks(:shed, 2),
      :accepts,
      :removes_failure(1),
      :undoes_check,
    ])

    expect account.is_waived == [false, false, true] and account.cents == 300
  })
}

test "failures that come after a bill is accepted are told as the diary has them" (
  before: Delay?,
  after: [(Place, Delay); 2],
  removed: u8?,
) {
  play(() => {
    var entries: List<Entry> = [
      :records(:candling, [:lost, :developing, :developing], 0),
      :moves(0),
    ]
    if before is some(delay) { entries.push(:breaks(:porch, delay)) }
    entries += [:records(:hatch, [:lost, :hatched, :lost], 0), :accepts]
    for (place, delay) in after { entries.push(:breaks(place, delay)) }
    if removed is some(n) { entries.push(:removes_failure(n)) }
    _ = follow_diary(entries)
  })
}

// Sends each entry to the server, and compares what Ann then sees. Returns the final account.
fn follow_diary(entries: [Entry]) -> Account {
  (yard, set_at) = (Yard(), Clock.now() - day)
  id = yard.set(3, at: set_at)
  var diary = Diary {}, failure_ids = List<Text>()
  for entry in entries {
    var is_saved = true
    send_entry(yard, id, set_at, edit failure_ids, diary, entry) catch e {
      expect e.kind is :invalid or e.message == "There's no such check."
      is_saved = false
    }

    expect is_saved == diary.write(entry)
    expect shown_account(yard, id) == diary.account()
  }

  kill()
  start([])
  expect shown_account(yard, id) == diary.account()
  diary.account()
}

fn send_entry(
  yard: Yard,
  id: Str,
  set_at: Moment,
  edit failure_ids: List<Text>,
  diary: Diary,
  entry: Entry,
) {
  (keeper, seen, now) = (yard.keeper, yard.seen(id), set_at + 1h * diary.hour)
  match entry {
    :records(kind, marks, delay) =>
      yard.record(id, kind, diary.tray(diary.looks.size, marks), now - 1h * delay)
    :corrects(n, marks) => {
      index = round(n, diary.looks.size)
      keeper.send(Server.checks.correct(seen, index, diary.tray(index, marks), ""))
    }
    :undoes_check => keeper.send(Server.checks.undo_last(seen))
    :moves(delay) => yard.move(id, id_of(yard, diary.other_place()), now - 1h * delay)
    :undoes_move => keeper.send(Server.setting.undo_move(seen))
    :breaks(place, delay) => failure_ids.push(yard.break_down(id_of(yard, place), now - 1h * delay))
    :removes_failure(n) => if not failure_ids.is_empty() {
      keeper.send(Server.failures.remove(failure_ids.remove(round(n, failure_ids.size))))
    }
    :puts_away(place) => yard.put_away(id_of(yard, place))
    :accepts => yard.accept(id)
  }
}

fn id_of(yard: Yard, place: Place) -> Text {
  if place is :shed { yard.shed } else { yard.porch }
}

fn shown_account(yard: Yard, id: Str) -> Account {
  clutch = yard.ann.send(Server.clutches.get(id))
  expect yard.ann.send(Server.clutches.list()) == [clutch.summary]
  Account {
    fates: clutch.summary.fates,
    is_waived: clutch.eggs.map(egg => egg.is_waived),
    cents: clutch.summary.bill.total().units,
    failures: clutch.events.count(event => event.what is :failed(_, _)),
    missed: clutch.missed_waivers,
  }
}

// ## Through the page

test "an owner reads their bill and accepts it, and the keeper marks it as paid" with test_tabs {
  play(() => {
    yard = Yard()
    (id, _) = (yard.finished_clutch(), yard.break_down(yard.shed, Clock.now() - day * 10))
    (tab, keepers_tab) = (yard.ann.open_tab("/"), yard.keeper.open_tab("/clutches/{id}"))
    expect keepers_tab.is_visible("Waiting for ann to accept it.")
      and keepers_tab.count(css(".bill button")) == 0
    expect tab.texts(css(".outlook > *")) == ["3 chicks from 8 eggs", "$9.00", "Bill ready"]
    tab.click("Marans")
    expect tab.texts(css(".bill dt"))
      == ["8 eggs × $0.50", "3 chicks × $2.00", "2 eggs lost after a failure", "Total"]
    expect tab.texts(css(".bill dd")) == ["$4.00", "$6.00", "−$1.00", "$9.00"]

    tab.click("Accept the bill")
    tab.set_network(:lost_reply(1))
    tab.click("Accept")
    wait(45s)
    expect tab.is_visible("Accepted on Mar 1, 2027, so it can't change.")
      and tab.count(css(".bill button")) == 0
    expect not keepers_tab.is_visible("More") and not keepers_tab.is_visible("Edit check 1")
    keepers_tab.click("Mark as paid")
    expect becomes_true(2s, () => tab.texts(css(".bill .badge")) == ["Paid"])
    wait(1s)
    keepers_tab.click("Mark as unpaid")
    expect keepers_tab.texts(css(".bill .badge")) == ["To pay"]
  })
}

test "a clutch with no fertile egg has no hatch rate, and is a past hatch once it's paid"
    with test_tabs {
  play(() => {
    (yard, today) = (Yard(), next_minute())
    id = yard.set(3, at: today - day * 7)
    yard.record(id, :candling, List.filled(3, Fate.infertile))
    (tab, keepers_tab) = (yard.ann.open_tab("/clutches/{id}"), yard.keeper.open_tab("/"))
    expect keepers_tab.texts(css(".stats dt"))[2] == "Fertile eggs that hatched"
      and keepers_tab.texts(css(".stats dd"))[2] == "–"

    tab.click("Accept the bill")
    expect tab.is_visible("Accept this bill for $1.50?")
    tab.click("Accept")
    keepers_tab.visit("/clutches/{id}")
    keepers_tab.click("Mark as paid")
    tab.visit("/")
    expect tab.texts(css("main h2, main h3")) == ["Past hatches", "Marans"]
    tab.click("Marans")
    expect tab.is_visible("0 chicks from 3 eggs")
      and tab.is_visible("Marked as paid on Mar 1, 2027.")
  })
}

test "a disabled owner's clutch stays, and he accepts its bill once he's enabled" with test_tabs {
  play(() => {
    (yard, _) = (Yard(), next_minute())
    id = yard.finished_clutch(owner_id: invited("bo").1)
    tab = yard.keeper.open_tab("/people")
    for target in ["Change bo@example.com", "Disable"] { tab.click(target) }
    tab.visit("/set-eggs")
    tab.type("Whose eggs", "example")
    expect tab.is_visible("ann (ann@example.com)") and not tab.is_visible("bo (bo@example.com)")
    tab.visit("/clutches/{id}")
    expect tab.is_visible("bo · Chicken · Shed") and tab.is_visible("3 chicks from 8 eggs")

    for target in ["People", "Change bo@example.com", "Enable"] { tab.click(target) }
    bos_tab = signed_in("bo").open_tab("/clutches/{id}")
    bos_tab.click("Accept the bill")
    expect bos_tab.is_visible("Accept this bill for $10.00?")
    bos_tab.click("Accept")
    expect yard.clutch(id).summary.stage is :accepted and yard.total(id) == 10.00
  })
}

test "a bill that changes while its owner is being asked isn't accepted" with test_tabs {
  play(() => {
    yard = Yard()
    (id, failure) = (yard.finished_clutch(), yard.break_down(yard.shed, Clock.now() - day * 10))
    tab = yard.ann.open_tab("/clutches/{id}")
    tab.click("Accept the bill")
    yard.keeper.send(Server.failures.remove(failure))
    wait(2s)
    expect tab.is_visible("Accept this bill for $9.00?")
    tab.click("Accept")
    expect tab.has_text(css("body"), "has changed since")
      and tab.texts(css(".total dd")) == ["$10.00"]
    expect yard.clutch(id).summary.stage is :billed
  })
}

test "the keeper is told when a failure comes too late for an accepted bill" with test_tabs {
  play(() => {
    yard = Yard()
    (id, _) = (yard.finished_clutch(), yard.break_down(yard.shed, Clock.now() - day * 10))
    yard.accept(id)
    _ = yard.break_down(yard.shed, Clock.now() - day * 20)
    expect yard.keeper.open_tab("/incubators").texts(css(".failure p")) == [
      "Marans · ann: 6 developing then, 2 lost since",
      "Marans · ann: 8 developing then, 3 lost since",
      "ann had already accepted the bill, so it still charges for 1 of those.",
    ]
  })
}

test "an owner is told of failures that came after they accepted, and what those would have waived"
    with test_tabs {
  play(() => {
    (yard, (bo, bo_id)) = (Yard(), invited("bo"))
    bos_id = yard.set(2, at: Clock.now() - day * 21, into: yard.porch, owner_id: bo_id)
    yard.record(bos_id, :hatch, [:lost, :hatched])
    yard.accept(bos_id, by: bo)
    (id, bos_before) = (yard.finished_clutch(), bo.send(Server.clutches.get(bos_id)))
    yard.accept(id)
    late = [10, 12].map(
      age => yard.keeper.send(
        Server.failures.record(yard.shed, "Dark on day {age}.", Clock.now() - day * (21 - age))
      )
    )

    tab = yard.ann.open_tab("/clutches/{id}")
    missed =
      "Failures recorded since this bill was accepted would have waived 2 fees, $1.00 in all."
    told: List<Text> = ["{missed} You can settle that with the keeper."]
    expect tab.texts(css(".story blockquote")) == ["Dark on day 10.", "Dark on day 12."]
    expect tab.texts(css(".bill .missed")) == told
    expect tab.texts(css(".bill dd")) == ["$4.00", "$6.00", "$10.00"]
      and tab.count(css(".waived")) == 0
    expect yard.keeper.open_tab("/clutches/{id}").texts(css(".missed"))
      == ["{missed} Its owner is told that they can settle that with you."]
    expect bo.send(Server.clutches.get(bos_id)) == bos_before

    yard.keeper.send(Server.failures.remove(late[0]))
    tab.reload()
    expect tab.texts(css(".story blockquote")) == ["Dark on day 12."]
    expect tab.texts(css(".missed")) == told

    yard.keeper.send(Server.failures.remove(late[1]))
    tab.reload()
    expect tab.count(css(".story .failed")) == 0 and tab.count(css(".missed")) == 0
    expect tab.texts(css(".total dd")) == ["$10.00"]
  })
}

test "missed waivers are at the bill's own price, even once it's paid" with test_tabs {
  play(() => {
    yard = Yard()
    is_free = each(false, true)
    set_prices(yard.keeper, if is_free { 0 } else { 3 }, 2)
    (id, _) = (yard.finished_clutch(), yard.break_down(yard.shed, Clock.now() - day * 10))
    yard.accept(id)
    yard.keeper.send(Server.bills.set_paid(id, true))
    set_prices(yard.keeper, 9, 9)
    _ = yard.break_down(yard.shed, Clock.now() - day * 20)
    tab = yard.ann.open_tab("/clutches/{id}")
    expect tab.count(css(".story .failed")) == 2
    expect if is_free {
      tab.count(css(".missed")) == 0
    } else {
      tab.has_text(css(".missed"), "would have waived 1 fee, $3.00 in all.")
    }
  })
}

test "the bills add up by stage, and leave out what's incubating or someone else's" with test_tabs {
  play(() => {
    yard = Yard()
    _ = (yard.set(4), yard.break_down(yard.shed, Clock.now() - day * 10))
    paid = yard.finished_clutch("First")
    yard.accept(paid)
    yard.keeper.send(Server.bills.set_paid(paid, true))
    set_prices(yard.keeper, 1, 2)
    yard.accept(yard.finished_clutch("Second"))
    _ = (yard.finished_clutch("Third"), yard.finished_clutch("Fourth"))

    tab = each(yard.keeper, yard.ann).open_tab("/bills")
    expect tab.texts(css(".stats dd")) == ["$24.00", "$12.00", "$9.00", "$7.00"]
    expect tab.texts(css("tbody a")) == ["Fourth", "Third", "Second", "First"]
    expect tab.texts(css("tbody strong")) == ["$12.00", "$12.00", "$12.00", "$9.00"]
    expect tab.texts(css("tbody td:nth-last-child(2)")) == ["$2.00", "$2.00", "$2.00", "$1.00"]
    expect joined("bo").open_tab("/bills").texts(css(".stats dd")).all(sum => sum == "$0.00")
  })
}
