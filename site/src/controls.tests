import test_tabs { becomes_true, css, wait }
import ./band { Speaker }
import ./testing/page { Silence, needle, open_page, set_off, shows_coasting_poster, text_of }

with test_tabs, Speaker = Silence {}

// Humps are short near the middle, which sends the needle to the left.
test "each key swings the way that the player is told" {
  set_time_limit(120s)
  (key, lever, end) = each(
    ("left", "In", 0.0),
    ("up", "In", 0.0),
    ("a", "In", 0.0),
    ("right", "Out", 100.0),
    ("down", "Out", 100.0),
    ("d", "Out", 100.0),
  )

  tab = open_page("/?ring=1")
  set_off(tab)
  tab.key_down(key)
  wait(2s)
  expect text_of(tab, ".held") == lever and needle(tab) == end
  tab.key_up(key)
  expect text_of(tab, ".held") == ""
}

test "each button swings the way that it says" {
  (button, end) = each(("Swing in", 0.0), ("Swing out", 100.0))
  tab = open_page("/?ring=1")
  set_off(tab)
  tab.hover(button)
  tab.pointer_down()
  wait(2s)
  expect needle(tab) == end
}

test "the latest key steers, and the earlier one takes over when it's let go" {
  tab = open_page("/?ring=1")
  set_off(tab)
  tab.key_down("left")
  tab.key_down("right")
  expect text_of(tab, ".held") == "Out"
  tab.key_up("right")
  expect text_of(tab, ".held") == "In"
  tab.key_up("left")
  expect text_of(tab, ".held") == ""
}

test "the latest finger steers, and the earlier one takes over when it lifts" {
  tab = open_page("/?ring=412", device: :phone(390, 664))
  set_off(tab)
  tab.finger_down("Swing in", 20.0, 20.0)
  tab.finger_down("Swing out", 20.0, 20.0, finger: 2)
  expect text_of(tab, ".held") == "Out"
  tab.finger_up(finger: 2)
  expect text_of(tab, ".held") == "In"
  tab.finger_up()
  expect text_of(tab, ".held") == ""
}

test "a right click on a steering button neither starts a ride nor steers one" {
  set_time_limit(120s)
  tab = open_page("/?ring=412")
  tab.right_click("Swing in")
  expect tab.is_visible("Ride!")
  set_off(tab)
  always(() => tab.count(css(".held")) == 0, () => tab.right_click("Swing in"))
  expect becomes_true(25s, () => tab.is_visible(css("#poster")))
  expect shows_coasting_poster(tab)
}

test "a finger steers until it lifts, even off the button, or is interrupted" {
  tab = open_page("/?ring=1")
  set_off(tab)
  tab.finger_down("Swing out", 20.0, 20.0)
  tab.finger_move("Swing out", 20.0, -200.0)
  wait(2s)
  expect needle(tab) > 75.0
  if each(true, false) { tab.finger_up() } else { tab.cancel_touch() }
  expect tab.count(css(".held")) == 0
}

test "a button that is held until the poster covers it doesn't steer the next ride" {
  set_time_limit(120s)
  tab = open_page("/?ring=1")
  set_off(tab)
  is_finger = each(true, false)
  tab.hover("Swing in")
  if is_finger { tab.finger_down("Swing in", 20.0, 20.0) } else { tab.pointer_down() }
  expect becomes_true(15s, () => tab.is_visible("Ride again"))
  if is_finger { tab.finger_up() } else { tab.pointer_up() }
  wait(1s)
  tab.click("Ride again")
  expect text_of(tab, ".cue") == "Ready…" and tab.count(css(".held")) == 0
}

test "a shortcut of the browser's doesn't grab the handlebars" {
  tab = open_page("/?ring=1")
  for keys in ["ctrl+d", "alt+d", "meta+a"] { tab.press(keys) }
  expect tab.is_visible("Ride!")
  tab.press("d")
  expect not tab.is_visible("Ride!")
}

test "the ride stays paused while P is held" {
  tab = open_page("/?ring=1")
  set_off(tab)
  tab.key_down("p")
  tab.key_repeat("p")
  expect tab.is_visible("Intermission")
}

test "no key does more for being held until it repeats" {
  set_time_limit(120s)
  tab = open_page("/?ring=1")
  tab.click("Ride!")
  letters = "a b c d e f g h i j k l m n o p q r s t u v w x y z"
  for key in "{letters} left right up down escape".words() {
    tab.key_down(key)
    pressed = (tab.screen(), tab.texts(css(".held")))
    tab.key_repeat(key)
    expect (key, (tab.screen(), tab.texts(css(".held")))) == (key, pressed)
    tab.key_up(key)
  }
}
