import calls { Edit }
import test_tabs { BrowserTab, css }
import server/scenarios { becomes_true, day, TestClient }
import ./account
import ./main { play }
import ./people { invited }
import ./yard { Yard }

with scenarios, test_tabs

fn rename(person: TestClient, name: Str) {
  was = person.send(Server.account.my_name())
  _ = person.send(Server.account.rename(Edit.of(was, name)))
}

// Who the keeper sees on the requests, the clutches, the bills and the log of failures.
fn owners_shown(tab: BrowserTab) -> List<List<Text>> {
  [
    ("/", ".requests small"),
    ("/clutches", "tbody td:nth-child(2)"),
    ("/bills", "tbody td:nth-child(2)"),
    ("/incubators", ".affected"),
  ].map(((address, selector)) => {
    tab.visit(address)
    tab.texts(css(selector)).sorted()
  })
}

fn with_owners(first: Str, second: Str) -> List<List<Text>> {
  owners: List<Text> = [first, second]
  [
    owners.map(owner => "{owner} · Duck · 2 eggs · asked Mar 1"),
    owners,
    owners,
    owners.map(owner => "Marans ({owner}): 6 developing then, 2 lost since"),
  ]
}

test "while two neighbors have one name, the keeper sees their addresses, and they don't" {
  play(() => {
    (yard, (bo, bo_id)) = (Yard(), invited("bo"))
    bos_yard = Yard { ..yard, ann: bo, ann_id: bo_id }
    id = yard.finished_clutch()
    _ = (yard.ask(2), bos_yard.ask(2), bos_yard.finished_clutch())
    _ = yard.break_down(yard.shed, Clock.now() - day * 10)
    rename(bo, "ANN")
    tab = yard.keeper.open_tab("/")
    expect owners_shown(tab) == with_owners("ANN (bo@example.com)", "ann (ann@example.com)")

    anns_tab = yard.ann.open_tab("/")
    for address in ["/clutches", "/bills", "/clutches/{id}"] { anns_tab.visit(address) }
    expect anns_tab.is_visible("ann · Chicken · Shed")
      and not anns_tab.received_text().contains("@example.com")

    tab.visit("/clutches/{id}")
    expect tab.is_visible("Waiting for ann (ann@example.com) to accept it.")
    rename(bo, "bo")
    expect becomes_true(2s, () => tab.is_visible("Waiting for ann to accept it."))
    expect owners_shown(tab) == with_owners("ann", "bo")
  })
}
