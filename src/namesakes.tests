import test_tabs { BrowserTab, css }
import server/scenarios { becomes_true, day }
import ./account { rename_to }
import ./main { play }
import ./people { invited }
import ./yard { Yard }
import ./requests

with scenarios, test_tabs

// Who the keeper sees on the requests, the clutches, the bills and the log of failures.
fn owners_shown(tab: BrowserTab) -> List<List<Text>> {
  [
    ("/", ".requests small"),
    ("/clutches", "tbody td:nth-child(2)"),
    ("/bills", "tbody td:nth-child(2)"),
    ("/incubators", ".affected"),
  ].map(((address, selector)) => {
    tab.visit(address)
    tab.texts(css(selector)).sorted()
  })
}

fn with_owners(first: Str, second: Str) -> List<List<Text>> {
  owners: List<Text> = [first, second]
  [
    owners.map(owner => "{owner} · Duck · 2 eggs · asked Mar 1"),
    owners,
    owners,
    owners.map(owner => "Marans · {owner}: 6 developing then, 2 lost since"),
  ]
}

test "while two neighbors have one name, the keeper sees their addresses, and they don't" {
  play(() => {
    (yard, (bo, bo_id)) = (Yard(), invited("bo"))
    id = yard.finished_clutch()
    _ = (yard.ask(2), yard.ask(2, by: bo), yard.finished_clutch(owner_id: bo_id))
    _ = yard.break_down(yard.shed, Clock.now() - day * 10)
    rename_to(bo, "ANN")
    tab = yard.keeper.open_tab("/")
    expect owners_shown(tab) == with_owners("ANN (bo@example.com)", "ann (ann@example.com)")

    anns_tab = yard.ann.open_tab("/")
    for address in ["/clutches", "/bills", "/clutches/{id}"] { anns_tab.visit(address) }
    expect anns_tab.is_visible("ann · Chicken · Shed")
      and not anns_tab.received_text().contains("@example.com")

    tab.visit("/clutches/{id}")
    expect tab.is_visible("Waiting for ann (ann@example.com) to accept it.")
    rename_to(bo, "bo")
    expect becomes_true(2s, () => tab.is_visible("Waiting for ann to accept it."))
    expect owners_shown(tab) == with_owners("ann", "bo")
  })
}

table Spelling | text: Str    | is_same: Bool {
  same         | "Zoë"        | true
  capitals     | "ZOË"        | true
  padded       | " zoë\u{a0}" | true
  no_accent    | "Zoe"        | false
  longer       | "Zoë Two"    | false
}

type Account = neighbor | keeper | never_signed_in | disabled

// It has no eggs, so its name is only on the list of people.
fn add_account(yard: Yard, name: Str, account: Account) {
  if account is :never_signed_in {
    return yard.keeper.send(Server.people.invite(name, "cy@example.com", :neighbor))
  }

  (person, id) = invited("cy", if account is :keeper { :keeper } else { :neighbor })
  rename_to(person, name)
  if account is :disabled { yard.keeper.send(Server.people.set_disabled(id, true)) }
}

fn expect_each_mention(tab: BrowserTab, has_address: Bool) {
  followers = tab.screen().split_text("Zoë").list()[1..]
  expect not followers.is_empty()
  expect followers.all(text => text.starts_with(" (ann@example.com)") == has_address)
}

test "wherever the keeper sees an owner, the address is there just if any account has that name" (
  spelling: Spelling,
  account: Account,
) {
  set_time_limit(2m)
  play(() => {
    yard = Yard()
    rename_to(yard.ann, "Zoë")
    add_account(yard, spelling.text, account)
    (billed, accepted) = (yard.finished_clutch(), yard.finished_clutch())
    (incubating, request) = (yard.set(2), yard.ask(2))
    yard.keeper.send(Server.requests.decline(yard.ask(2, "Runners"), ""))
    booked = yard.booked(2, yard.porch, Clock.now() + day)
    yard.resize(yard.porch, 1)
    yard.accept(accepted)
    _ = yard.break_down(yard.shed, Clock.now() - day * 10)

    tab = yard.keeper.open_tab("/")
    tab.click("Decline Pekins")
    expect_each_mention(tab, spelling.is_same)
    for address in [
      "/clutches", "/bills", "/incubators", "/set-eggs/{request}", "/clutches/{billed}",
      "/clutches/{accepted}", "/clutches/{incubating}/record/candling", "/book/{booked}",
    ] {
      tab.visit(address)
      expect_each_mention(tab, spelling.is_same)
    }
  })
}
