// What the scenes share for reading a screen and working its forms.
import test_tabs { BrowserTab, css }
import server/scenarios { wait }
import ./yard { Yard }

// ## Reading a screen

// Times have a narrow space before AM.
pub fn lines(tab: BrowserTab, selector: Str) -> List<Text> {
  tab.texts(css(selector)).map(text => text.replace("\u{202f}", " "))
}

// An open screen has heard of a change by then.
pub fn let_screens_hear() { wait(3s) }

// Returns those on the keeper's home screen, which have to be all those on the incubators' screen
// too, and on this card.
pub fn warnings_shown(yard: Yard, selector: Str, card: Str = ".card") -> List<Text> {
  tab = yard.keeper.open_tab("/")
  at_home = lines(tab, selector)
  tab.click("Incubators")
  expect lines(tab, "{card} {selector}") == at_home and tab.count(css(selector)) == at_home.size
  tab.close()
  at_home
}

// ## Working a form

// Presses a button, and returns whatever the form then says is wrong.
pub fn press(tab: BrowserTab, button: Str) -> List<Text> {
  tab.click(button)
  lines(tab, ".form-error, .field-error")
}

// The change reaches the server before her press does, and her screen hasn't heard of it by then.
pub fn press_behind(tab: BrowserTab, button: Str, is_offline: Bool, change: fn()) -> List<Text> {
  tab.set_network(if is_offline { :offline } else { :late_request(5s) })
  if is_offline { change() }
  tab.click(button)
  if not is_offline { change() }
  tab.set_network(:ok)
  wait(10s)
  lines(tab, ".form-error, .field-error")
}

// What the keeper is told when a change of eggs stops her.
pub fn changed_to(eggs: Str) -> Text {
  "This request has just been changed to {eggs}. Check it, and try again."
}

pub fn open_move(yard: Yard, clutch_id: Str) -> BrowserTab {
  tab = yard.keeper.open_tab("/clutches/{clutch_id}")
  for target in ["More", "Move to another incubator"] { tab.click(target) }
  tab
}

// Fills in a form for eggs that come with no request.
pub fn enter_anns_eggs(tab: BrowserTab, egg_count: Int, label: Str = "Jumbos") {
  tab.type("Whose eggs", "an")
  tab.click("ann (ann@example.com)")
  tab.type("Breed or name", label)
  tab.type("How many eggs", "{egg_count}")
}
