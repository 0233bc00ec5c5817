import tasks
import server/scenarios { day, kill, start }
import ../share/fates { Fate }
import ./account { joined }
import ./checks
import ./failures
import ./main { play }
import ./terms { set_prices }
import ./yard { Yard }

with scenarios

// The finished clutch has 8 eggs at $0.50 and 3 chicks at $2, and a failure on day 11 waives 2
// eggs.
test "nothing that the keeper does afterward changes an accepted bill" {
  play(() => {
    yard = Yard()
    (id, failure) = (yard.finished_clutch(), yard.break_down(yard.shed, Clock.now() - day * 10))
    yard.accept(id)
    accepted = yard.clutch(id)
    expect accepted.summary.bill.total() == 9.00

    set_prices(yard.keeper, 9, 9)
    yard.keeper.send(Server.failures.remove(failure))
    _ = yard.break_down(yard.shed, Clock.now() - day * 20)
    correction =
      Server.checks.correct(yard.seen(id), 1, [:infertile] + List.filled(7, Fate.lost), "")
    for attempt in [correction, Server.checks.undo_last(yard.seen(id))] {
      expect yard.keeper.send(attempt) fails e and e.message.contains("has accepted the bill")
    }

    kill()
    start([])
    expect yard.clutch(id) == accepted
  })
}

test "a bill is accepted once, by its owner, when it's final" {
  play(() => {
    yard = Yard()
    expect yard.accept(yard.set(2)) fails e and e.message.contains("still developing")

    id = yard.finished_clutch()
    accepting = Server.bills.accept(id, Seen.of(yard.clutch(id).summary.bill))
    expect yard.keeper.send(accepting) fails e and e.message == "Only its owner can accept a bill."
    expect joined("bo").send(accepting) fails e and e.kind is :not_found
    yard.ann.send(accepting)
    expect yard.ann.send(accepting) fails e and e.message == "You've already accepted this bill."
  })
}

test "an owner can't accept a bill of their own making" {
  play(() => {
    yard = Yard()
    id = yard.finished_clutch()
    forged = Bill { ..yard.clutch(id).summary.bill, waived: 8 }
    expect yard.ann.send(Server.bills.accept(id, Seen.of(forged))) fails e
      and e.code == "changed_elsewhere"
  })
}

test "if a waiver is removed just as the owner accepts, they never accept the higher bill" {
  play(() => {
    yard = Yard()
    (id, failure) = (yard.finished_clutch(), yard.break_down(yard.shed, Clock.now() - day * 10))
    people = [copy yard.ann, copy yard.keeper]
    sent = [
      Server.bills.accept(id, Seen.of(yard.clutch(id).summary.bill)),
      Server.failures.remove(failure),
    ]
    replies = simulate(only: [], () => tasks.map_index(2, i => people[i].post_call(sent[i])))

    clutch = yard.clutch(id).summary
    if replies[0].status() == 200 {
      expect clutch.stage is :accepted and clutch.bill.total() == 9.00
    } else {
      expect clutch.stage is :billed and clutch.bill.total() == 10.00
    }
  })
}

test "an acceptance is saved once, even if the server crashes or its disk fails" {
  play(() => {
    yard = Yard()
    id = yard.finished_clutch()
    same_call = yard.ann.with_header("idempotency-key", "accepting")
    accepting = Server.bills.accept(id, Seen.of(yard.clutch(id).summary.bill))
    _ = simulate(() => same_call.post_call(accepting))
    same_call.send(accepting)
    expect yard.clutch(id).summary.stage is :accepted
  })
}

test "only a keeper marks a bill as paid, and only once it's accepted" {
  play(() => {
    yard = Yard()
    id = yard.finished_clutch()
    paying = Server.bills.set_paid(id, true)
    expect yard.keeper.send(paying) fails e
      and e.message == "Its owner has to accept the bill first."
    yard.accept(id)
    expect yard.ann.send(paying) fails e and e.kind is :forbidden
    yard.keeper.send(paying)
    expect yard.clutch(id).summary.stage is :paid
  })
}
