import test_tabs { BrowserTab, css, wait }
import ./ring { Ring }
import ./art/ink
import ./helpers {
  front_axle_x, ink_at, needle, obey_cue, open_show, percent_in_style, set_off, text_of,
}

with test_tabs

// The inks at the foot of the humps under the bicycle.
fn hump_inks(tab: BrowserTab) -> List<Text> {
  [0.45, 0.5, 0.55].map(x => ink_at(tab, ".side-view canvas", x, 0.9))
}

test "the understudy rides over gold humps until the player is ready" {
  tab = open_show()
  wait(3s)
  expect hump_inks(tab).has(ink.gold) and not hump_inks(tab).has(ink.red)
  expect tab.is_focused("Ride!")
}

test "straying turns the humps red, and the gauge says to swing the other way" {
  (key, end, cue) = each(("right", 100.0, "← Swing in!"), ("a", 0.0, "Swing out! →"))
  tab = open_show()
  set_off(tab)
  tab.key_down(key)
  wait(3s)
  expect needle(tab) == end and text_of(tab, ".cue") == cue
  expect hump_inks(tab).has(ink.red) and not hump_inks(tab).has(ink.gold)
}

test "the diamond is on the gold just when the cue asks for no steering" {
  set_time_limit(120s)
  tab = open_show()
  set_off(tab)
  reach = percent_in_style(tab, ".notch") / 2.0
  expect reach.is_near(50.0 * 400.0 / 3000.0, 0.001)
  var seen = Set<Bool>()
  for step in 0..30 {
    is_on_gold = (needle(tab) - 50.0).abs() <= reach
    expect is_on_gold != text_of(tab, ".cue").contains("Swing")
    seen.add(is_on_gold)
    if step == 15 { tab.key_down("left") }
    if step < 15 { obey_cue(tab, 1) } else { wait(100ms) }
  }

  expect seen.size == 2
}

// The first dip is under the front hub as a ride starts, and the others pass through there.
fn is_star_under_front_hub(tab: BrowserTab) -> Bool {
  box = tab.bounding_box(css(".side-view canvas"))
  x = front_axle_x(box.width, box.height / 4.0) / box.width
  ink_at(tab, ".side-view canvas", x, 0.9575) == ink.gold
}

test "only a dip that caught its corner gets a star" {
  set_time_limit(120s)
  tab = open_show()
  tab.click("Ride!")
  wait(500ms)
  expect is_star_under_front_hub(tab)
  tab.key_down("right")
  wait(3s)
  for _ in 0..20 {
    wait(100ms)
    expect not is_star_under_front_hub(tab)
  }
}

test "the latest key steers, and the earlier one takes over when it's let go" {
  tab = open_show()
  set_off(tab)
  tab.key_down("left")
  tab.key_down("right")
  expect text_of(tab, ".held") == "Out"
  tab.key_up("right")
  expect text_of(tab, ".held") == "In"
  tab.key_up("left")
  expect text_of(tab, ".held") == ""
}

test "a finger steers until it lifts, even off the button, or is interrupted" {
  tab = open_show()
  set_off(tab)
  tab.finger_down("Swing out", 20.0, 20.0)
  tab.finger_move("Swing out", 20.0, -200.0)
  wait(2s)
  expect needle(tab) > 75.0
  if each(true, false) { tab.finger_up() } else { tab.cancel_touch() }
  expect tab.count(css(".held")) == 0
}

test "leaving the tab pauses the ride and lets go of the keys" {
  tab = open_show()
  set_off(tab)
  tab.key_down("right")
  wait(500ms)
  tab.hide()
  tab.show()
  before = needle(tab)
  wait(2s)
  expect needle(tab) == before and tab.count(css(".held")) == 0
  tab.click("On with the show")
  expect text_of(tab, ".cue") == "Ready…"
  wait(2s)
  expect needle(tab) != before
}

// The ink on the ring's floor where the smooth line meets a hump.
fn ink_on_line(tab: BrowserTab, hump: Int) -> Text {
  box = tab.bounding_box(css(".ring-view canvas"))
  (angle, reach) = (Ring(1).dip_angles(0)[hump], F64(Ring(1).line_at(hump)) / 220.0)
  up = (5.8 - 0.72 * reach * angle.cos()) / 14.6 * box.width / box.height
  ink_at(tab, ".ring-view canvas", 0.5 + reach * angle.sin() / 14.6, 1.0 - up)
}

test "the ring shows the smooth line only where it has been found" {
  tab = open_show()
  wait(8s)
  expect [2, 5, 8].all(hump => ink_on_line(tab, hump) == ink.gold)
  expect ink_on_line(tab, 26) != ink.gold
  set_off(tab)
  expect ink_on_line(tab, 5) != ink.gold
}

// The side view is 4 sides high, and starts 0.48 below the dips. A hub is gold with a black pin.
fn hubs_are_level(tab: BrowserTab) -> Bool {
  box = tab.bounding_box(css(".side-view canvas"))
  y = 1.0 - (0.48 + 0.7071) / 4.0
  scale = box.height / 4.0
  [-1.7627, 0.0].all(offset => {
    x = (front_axle_x(box.width, scale) + offset * scale) / box.width
    inks = [y - 0.012, y, y + 0.012].map(it => ink_at(tab, ".side-view canvas", x, it))
    inks == [ink.gold, ink.black, ink.gold]
  })
}

test "the hubs are drawn dead level on the smooth line, and not off it" {
  tab = open_show()
  for _ in 0..12 {
    wait(200ms)
    expect hubs_are_level(tab)
  }

  set_off(tab)
  tab.key_down("right")
  wait(4s)
  expect not hubs_are_level(tab)
}

test "the page survives a visitor who presses everything" {
  set_time_limit(120s)
  open_show().run_random_steps(40)
}
