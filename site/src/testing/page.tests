// Steps and readings that the page tests share.
import test_tabs { BrowserTab, becomes_true, css, open_blank_tab, wait }
import ../act { Act }
import ../band { Speaker }
import ../ride { Ride, Steer }
import ../score { Note }

// Real sound needs Chromium, where a long ride is slow. band.tests and app.tests do use it.
pub data Silence {}

pub Silence is Speaker {
  fn wake(self) {}
  fn sound(self, _note: Note) {}
}

// A desktop's window is 1280 by 800. A small window is quick to draw, for a long ride whose
// pictures will be read. A phone has a touch screen.
pub type Device = desktop | small_window | phone(width: Int, height: Int)

// Tabs share what's saved, unless they name different browsers.
pub fn open_page(address: Str, device: Device = :desktop, browser: Str = "tab") -> BrowserTab {
  tab = open_blank_tab(browser: browser)
  match device {
    :desktop => {}
    :small_window => tab.resize(400, 330)
    :phone(width, height) => {
      tab.add_touch_screen()
      tab.resize(width, height)
    }
  }

  load(tab, address)

  // Measuring moves the test to Chromium, before any riding is done that it would have to repeat.
  if device == :small_window { _ = tab.bounding_box(css("main")) }
  tab
}

// Ten frames a second are the fewest at which a ride loses no time.
pub fn load(tab: BrowserTab, address: Str) {
  tab.visit(address)
  tab.set_frame_rate(10)
}

// Starts a ride, and waits until the bicycle is about to move.
pub fn set_off(tab: BrowserTab) {
  tab.click("Ride!")
  wait(1s)
}

pub fn text_of(tab: BrowserTab, selector: Str) -> Text { tab.texts(css(selector)).join(" | ") }

// Where the gauge's needle is, from 0 at the left to 100 at the right.
pub fn needle(tab: BrowserTab) -> F64 { percent_in_style(tab, ".needle") }

// Reads a style such as "width: 40%".
pub fn percent_in_style(tab: BrowserTab, selector: Str) -> F64 {
  style = tab.attribute(css(selector), "style") else panic("{selector} has no style")
  amount = style.cut(':').1 else panic("can't read {style}")
  amount.cut('%').0.trim().to_float() else panic("can't read {style}")
}

// Rides as a player would, by reading the cue and pressing the key that it asks for.
pub fn obey_cue(tab: BrowserTab, tenths: Int) {
  for _ in 0..tenths {
    cue = text_of(tab, ".cue")
    key = if cue.contains("←") { "left" } else if cue.contains("→") { "right" } else { "x" }
    tab.key_down(key)
    wait(100ms)
    tab.key_up(key)
  }
}

// Steers for the middle until the poster is up, and waits out the second in which it takes no
// press.
pub fn fall_off(tab: BrowserTab) {
  tab.key_down("left")
  expect becomes_true(15s, () => tab.is_visible("Ride again"))
  tab.key_up("left")
  wait(1s)
}

// Rides hands off, up to the start of the tumble.
pub fn coast_to_tumble(tab: BrowserTab) {
  set_off(tab)
  expect becomes_true(25s, () => text_of(tab, ".cue") == "Timber!")
}

// Returns at the moment that the poster opens.
pub fn wait_for_poster(tab: BrowserTab) {
  expect becomes_true(2s, () => tab.is_visible(css("#poster")))
}

// Whether the poster is that of a hands-off ride in ring 412.
pub fn shows_coasting_poster(tab: BrowserTab) -> Bool {
  tab.is_visible(css("#poster"))
    and tab.name_of(css("#poster")).contains("0 acrobats ★ 22 humps ★ 2 of pure silk")
    and tab.address() == "/?ring=412"
}

data Hold { steer: Steer, time: Duration = 0s }

// Steers both an act and the page, which is at the same point of the same ride. Each choice is held
// for a tenth of a second, until there's none.
pub fn ride_by_keys(tab: BrowserTab, edit act: Act, choose: fn(Ride) -> Steer?) {
  var holds = List<Hold>()
  while choose(act.ride) is some(steer) {
    act.advance(100.0, :player(steer))
    if holds.last()?.steer != steer { holds.push(Hold { steer }) }
    holds[holds.size - 1].time += 100ms
  }

  // Each step is slow in Chromium, so a key is held in one wait.
  for hold in holds {
    if key_for(hold.steer) is some(key) { tab.key_down(key) }
    wait(hold.time)
    if key_for(hold.steer) is some(key) { tab.key_up(key) }
  }
}

// Rides ring 1 by the keys, and then pauses. It gives the act that the page should now be showing.
pub fn ride_and_pause(tab: BrowserTab, choose: fn(Ride) -> Steer?) -> Act {
  var act = Act(1)
  set_off(tab)
  ride_by_keys(tab, edit act, choose)
  tab.press("p")
  expect text_of(tab, "#humps") == "{act.ride.humps}"
  expect needle(tab).is_near(50.0 + F64(act.ride.aim()) / 60.0, 0.001)
  act
}

table key_for(steer: Steer) -> Str? {
  :inward   => "left"
  :straight => none
  :outward  => "right"
}
