import tasks
import server/scenarios { day, kill, start }
import ./main { play }
import ./people { invited }
import ./yard { Yard }

with scenarios

test "of two keepers who candle the same clutch at once, one is told that it has changed" {
  play(() => {
    yard = Yard()
    (id, (helper, _)) = (yard.set(2), invited("helper", :keeper))
    (keepers, seen) = ([copy yard.keeper, helper], yard.seen(id))
    findings: List<List<Fate>> = [[:infertile, :developing], [:developing, :lost]]
    replies = simulate(only: [], () => tasks.map_index(2, i => {
      keepers[i].post_call(Server.checks.record(seen, :candling, findings[i], "", none))
    }))

    winner = replies.find_where(reply => reply.status() == 200) else never
    expect replies[1 - winner].contains("changed_elsewhere")
    expect yard.clutch(id).summary.fates == findings[winner]
  })
}

test "a check is saved once, even if it's sent again after a restart" {
  play(() => {
    yard = Yard()
    id = yard.set(2)
    same_call = yard.keeper.with_header("idempotency-key", "first-candling")
    recording = Server.checks.record(yard.seen(id), :candling, [:lost, :developing], "", none)
    same_call.send(recording)
    kill()
    start([])
    same_call.send(recording)
    expect yard.clutch(id).events.map(event => event.what) == [:set("Shed"), :checked(0, :candling)]
  })
}

test "an owner can't record, correct or undo a check" {
  play(() => {
    yard = Yard()
    id = yard.set(2)
    yard.record(id, :candling, [:infertile, :developing])
    seen = yard.seen(id)
    attempts = [
      Server.checks.record(seen, :hatch, [:infertile, :lost], "", none),
      Server.checks.correct(seen, 0, [:lost, :developing], ""),
      Server.checks.undo_last(seen),
    ]

    for attempt in attempts {
      expect yard.ann.send(attempt) fails e and e.kind is :forbidden
    }
  })
}

test "a screen that's behind can't undo a check that it hasn't shown" {
  play(() => {
    yard = Yard()
    id = yard.set(2, at: Clock.now() - day * 2)
    yard.record(id, :candling, [:infertile, :developing], Clock.now() - day)
    behind = yard.seen(id)
    yard.record(id, :candling, [:infertile, :lost])
    expect yard.keeper.send(Server.checks.undo_last(behind)) fails e
      and e.code == "changed_elsewhere"
  })
}

test "a check can't be in the future, and the eggs that it takes out free their room" {
  play(() => {
    yard = Yard()
    id = yard.set(2)
    expect yard.record(id, :candling, [:lost, :lost], Clock.now() + 1h) fails e
      and e.message == "That time hasn't come yet."
    yard.record(id, :candling, [:infertile, :developing])
    expect yard.set(24) fails e and e.message == "Shed only has room for 23 more."
  })
}
