// These need layout, so they run in Chromium.
import test_tabs { BrowserTab, css }
import server/scenarios { day, TestClient }
import ./main { play }
import ./yard { Yard }

with scenarios, test_tabs

fn open_phone(person: TestClient) -> BrowserTab {
  tab = person.open_tab("/")
  tab.resize(390, 800)
  tab
}

// Returns those of the screens that scroll sideways.
fn too_wide(tab: BrowserTab, addresses: [Text]) -> List<Text> {
  addresses.filter(address => {
    tab.visit(address)
    tab.overflows_horizontally(css("html"))
  })
}

fn screens_of(id: Str) -> List<Text> {
  ["", "/record/candling", "/record/hatch", "/correct/0", "/correct/1"].map(
    rest => "/clutches/{id}{rest}"
  )
}

test "a clutch's screens fit a phone, though its name is 60 characters with no spaces" {
  set_time_limit(2m)
  play(() => {
    yard = Yard()
    set_at = Clock.now() - day * 15
    id = yard.set(2, "W".repeat(60), set_at)
    for age in [7, 14] {
      yard.record(id, :candling, [:developing, :developing], set_at + day * age)
    }

    _ = yard.break_down(yard.shed, set_at + day * 10)
    expect too_wide(open_phone(yard.keeper), screens_of(id)) == []
  })
}
