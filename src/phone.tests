// These need layout, so they run in Chromium.
import calls { Edit }
import test_tabs { BrowserTab, css }
import server/scenarios { day, TestClient }
import ./account { rename_to, signed_in }
import ./failures
import ./main { play }
import ./people { invited }
import ./requests { Offer }
import ./terms { Terms }
import ./yard { add_incubator, Yard }

with scenarios, test_tabs

fn open_phone(person: TestClient) -> BrowserTab {
  tab = person.open_tab("/")
  tab.resize(390, 800)
  tab
}

// Returns those of the screens that scroll sideways.
fn too_wide(tab: BrowserTab, addresses: [Text]) -> List<Text> {
  addresses.filter(address => {
    tab.visit(address)
    tab.overflows_horizontally(css("html"))
  })
}

fn screens_of(id: Str) -> List<Text> {
  ["", "/record/candling", "/record/hatch", "/correct/0", "/correct/1"].map(
    rest => "/clutches/{id}{rest}"
  )
}

test "a clutch's screens fit a phone, though its name is 60 characters with no spaces" {
  set_time_limit(2m)
  play(() => {
    yard = Yard()
    set_at = Clock.now() - day * 15
    id = yard.set(2, "W".repeat(60), set_at)
    for age in [7, 14] {
      yard.record(id, :candling, [:developing, :developing], set_at + day * age)
    }

    _ = yard.break_down(yard.shed, set_at + day * 10)
    expect too_wide(open_phone(yard.keeper), screens_of(id)) == []
  })
}

// Every text that people can type is as long as it may be, with no spaces. Ann's name is shared, so
// the keeper sees her long address too.
fn wordy_yard() -> Yard {
  (keeper, (ann, ann_id)) = (signed_in("keeper"), invited("w".repeat(60)))
  for person in [copy keeper, copy ann] { rename_to(person, "W".repeat(100)) }
  (shed, porch) = (add_incubator(keeper, "W".repeat(40), 24), add_incubator(keeper, "M".repeat(40)))
  was = keeper.send(Server.terms.current())
  _ = keeper.send(Server.terms.update(Edit.of(was, Terms { ..was, notice: "W".repeat(500) })))
  Yard { keeper, ann, ann_id, shed, porch }
}

test "every screen and dialog fits a phone, with each name and note at its longest" {
  set_time_limit(3m)
  play(() => {
    yard = wordy_yard()
    (label, note) = ("W".repeat(60), "W".repeat(500))
    (billed, accepted) = (yard.finished_clutch(label), yard.finished_clutch(label))
    yard.accept(accepted)
    _ = yard.keeper.send(Server.failures.record(yard.shed, note, Clock.now() - day * 10))
    (incubating, request) = (yard.set(2, label), yard.ask(2, label))
    yard.keeper.send(Server.requests.decline(yard.ask(2, "M".repeat(60)), note))
    yard.move(incubating, yard.porch)
    yard.put_back(yard.set(2, "Q".repeat(60)))
    booked = yard.booked(2, yard.shed, Clock.now() + day, "B".repeat(60))
    for id in [copy request, copy booked] { yard.change(id, was => Offer { ..was, note }) }
    yard.resize(yard.shed, 1)

    shared: List<Text> = [
      "/",
      "/clutches",
      "/bills",
      "/prices",
      "/account",
      "/clutches/{incubating}",
      "/clutches/{accepted}",
      "/change/{request}",
    ]
    expect too_wide(open_phone(yard.ann), shared + ["/ask", "/clutches/{billed}"]) == []

    tab = open_phone(yard.keeper)
    keepers: List<Text> = [
      "/incubators",
      "/people",
      "/set-eggs",
      "/set-eggs/{request}",
      "/book",
      "/book/{booked}",
    ]
    expect too_wide(tab, shared + keepers + screens_of(billed)) == []

    dialogs: List<(Text, List<Text>)> = [
      ("/", ["Decline {label}"]),
      ("/", ["Booking for {"B".repeat(60)}", "Cancel the booking"]),
      ("/clutches/{incubating}", ["More", "Move to another incubator"]),
      ("/incubators", ["Record a failure of {"W".repeat(40)}"]),
    ]
    for (address, targets) in dialogs {
      tab.visit(address)
      for target in targets { tab.click(target) }
      expect not tab.overflows_horizontally(css("dialog"))
    }
  })
}
