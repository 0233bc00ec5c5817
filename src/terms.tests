import test_tabs { css }
import server/scenarios { TestClient }
import ./account { joined, signed_in }
import ./main { play }
import ./yard { set_prices, Yard }

with scenarios

test "the keeper sets the prices, and a neighbor can only read them" with test_tabs {
  play(() => {
    tab = signed_in("keeper").open_tab("/prices")
    tab.type("Dollars per egg", "-1")
    tab.click("Save prices")
    expect tab.is_visible("Enter a price from 0 to 100.")
    tab.type("Dollars per egg", "0.75")
    tab.type("How to bring eggs and pay", "Use the side gate.")
    tab.click("Save prices")

    ann = joined("ann")
    anns_tab = ann.open_tab("/prices")
    expect anns_tab.texts(css(".terms dd")) == ["$0.75", "$2.00"]
    expect anns_tab.is_visible("Use the side gate.") and not anns_tab.is_visible("Save prices")
    expect set_prices(ann, 0, 0) fails e and e.kind is :forbidden
  })
}

test "an owner is told how to pay once they've accepted their bill" with test_tabs {
  play(() => {
    yard = Yard()
    seen = yard.keeper.send(Server.terms.current())
    _ = yard.keeper.send(Server.terms.update(Edit.of(seen, Terms {
      ..seen,
      notice: "Use the tin.",
    })))

    tab = yard.ann.open_tab("/clutches/{yard.finished_clutch()}")
    expect not tab.is_visible("Use the tin.")
    tab.click("Accept the bill")
    tab.click("Accept")
    expect tab.is_visible("Use the tin.")
  })
}
