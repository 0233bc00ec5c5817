import test_tabs { css }
import server/scenarios { TestClient }
import ./account { signed_in }
import ./main { play }

with scenarios

pub fn add_incubator(keeper: TestClient, name: Str, capacity: Int = 48) -> Text {
  keeper.send(Server.incubators.add(Details { name, capacity }))
}

test "the keeper adds an incubator, and later puts it away" with test_tabs {
  play(() => {
    tab = signed_in("keeper").open_tab("/incubators")
    expect tab.is_visible("Add an incubator, and you can set eggs in it.")
    tab.click("Add an incubator")
    tab.type("Name", "Shed")
    tab.type("Eggs it holds", "0")
    tab.click("Add")
    expect tab.is_visible("Enter a number from 1 to 1,000.")
    tab.type("Eggs it holds", "24")
    tab.click("Add")
    expect tab.texts(css(".card h2")) == ["Shed"] and not tab.is_visible("Not in use")

    tab.click("Edit Shed")
    tab.click("In use")
    tab.click("Save")
    expect tab.is_visible("Not in use")
  })
}

test "two incubators can't have the same name" {
  play(() => {
    keeper = signed_in("keeper")
    _ = add_incubator(keeper, "Shed")
    expect add_incubator(keeper, "shed ") fails e
      and e.message == "Another incubator has that name."
  })
}
