import test_tabs { css }
import server/scenarios { day, TestClient }
import ./account { signed_in }
import ./checks
import ./main { play }
import ./people { invited }
import ./screens { warnings_shown }
import ./setting
import ./yard { add_incubator, Yard }

with scenarios

test "the keeper adds an incubator, and later puts it away" with test_tabs {
  play(() => {
    tab = signed_in("keeper").open_tab("/incubators")
    expect tab.is_visible("Add an incubator, and you can set eggs in it.")
    tab.click("Add an incubator")
    tab.type("Name", "Shed")
    tab.type("Eggs it holds", "0")
    tab.click("Add")
    expect tab.is_visible("Enter a number from 1 to 1,000.")
    tab.type("Eggs it holds", "24")
    tab.click("Add")
    expect tab.texts(css(".card h2")) == ["Shed"] and not tab.is_visible("Not in use")

    tab.click("Edit Shed")
    tab.click("In use")
    tab.click("Save")
    expect tab.is_visible("Not in use")
  })
}

test "two incubators can't have the same name" {
  play(() => {
    keeper = signed_in("keeper")
    _ = add_incubator(keeper, "Shed")
    expect add_incubator(keeper, "shed ") fails e
      and e.message == "Another incubator has that name."
  })
}

// ## Too many eggs

test "the keeper is warned while a late move leaves an incubator with too many eggs"
    with test_tabs {
  play(() => {
    yard = Yard()
    id = yard.set(6, at: Clock.now() - day * 10)
    _ = yard.set(6, at: Clock.now() - day, into: yard.porch, owner_id: invited("bo").1)
    expect warnings_shown(yard, ".overfilled") == []
    yard.move(id, yard.porch, Clock.now() - day * 5)
    expect warnings_shown(yard, ".overfilled") == ["Porch has 6 eggs too many."]
    expect yard.ann.open_tab("/").count(css(".overfilled")) == 0
    yard.move(id, yard.shed, Clock.now() - day * 4)
    expect warnings_shown(yard, ".overfilled") == []

    yard.keeper.send(Server.setting.undo_move(yard.seen(id)))
    expect warnings_shown(yard, ".overfilled") == ["Porch has 6 eggs too many."]
  })
}

test "an incubator that's put away has a warning only if it has too many eggs" with test_tabs {
  play(() => {
    yard = Yard()
    (id, another) = (yard.set(6, at: Clock.now() - day * 10), yard.set(2, at: Clock.now() - day))
    yard.put_away(yard.porch)
    yard.move(id, yard.porch, Clock.now() - day * 5)
    expect warnings_shown(yard, ".overfilled") == []
    yard.move(another, yard.porch, Clock.now() - 1h)
    expect warnings_shown(yard, ".overfilled") == ["Porch has 2 eggs too many."]
  })
}

test "a correction or an undo that overfills an incubator is saved, with a warning" with test_tabs {
  play(() => {
    yard = Yard()
    id = yard.set(1)
    yard.record(id, :candling, [:lost])
    _ = yard.set(24)
    seen = yard.seen(id)
    yard.keeper.send(
      each(Server.checks.undo_last(seen), Server.checks.correct(seen, 0, [:developing], ""))
    )
    expect warnings_shown(yard, ".overfilled") == ["Shed has 1 egg too many."]
    yard.record(id, :candling, [:infertile])
    expect warnings_shown(yard, ".overfilled") == []
  })
}
