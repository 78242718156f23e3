import test_tabs { BrowserTab, becomes_true, css, wait }
import ./art/ink
import ./band { Speaker }
import ./helpers { Silence, fall_off, ink_at, open_show, set_off, text_of }

with test_tabs, Speaker = Silence {}

// The inks along the line on which the star's name is printed.
fn name_inks(tab: BrowserTab) -> List<Text> {
  List.filled_by(20, step => ink_at(tab, "#poster", 0.1 + 0.01 * F64(step), 0.125))
}

test "a tumble freezes into a poster of that ride, which can be signed and saved" {
  set_time_limit(120s)
  tab = open_show()
  set_off(tab)
  fall_off(tab)
  humps = text_of(tab, "#humps")
  expect tab.name_of(css("#poster"))
    == "THE GREAT QUADRINI in A Person on a Bicycle. The wheels, it must be said, are square. "
      + "0 acrobats ★ {humps} humps ★ 1 of pure silk. "
      + "Evening ★ Positively the last appearance in Ring No. 1."
  expect name_inks(tab).has(ink.red)

  tab.type("Your stage name", "Zoé")
  expect tab.name_of(css("#poster")).starts_with("ZOÉ in ")
  expect name_inks(tab).all(color => color == ink.paper)

  // The browser encodes the picture in real time, which the page's simulated clock can't bound.
  tab.click("Save poster")
  while text_of(tab, "dialog [role=status]").is_empty() { wait(100ms) }
  expect text_of(tab, "dialog [role=status]") == "Hot off the press."
  [file] = tab.downloads() else panic("there should be one download")
  expect file.name == "square-wheel-ring-1.png" and file.body[1..4] == "PNG".bytes
}

test "riding again starts afresh, and the next poster is already signed" {
  tab = open_show()
  set_off(tab)
  fall_off(tab)
  tab.type("Your stage name", "madame pad")
  tab.click("Ride again")
  expect text_of(tab, "#humps") == "0" and tab.attribute(css(".wobble"), "aria-valuenow") == "0"
  fall_off(tab)
  expect tab.name_of(css("#poster")).starts_with("MADAME PAD in ")

  tab.press("escape")
  expect tab.count(css("#poster")) == 0 and tab.is_focused("Ride!")
}

test "a button that is held until the poster covers it doesn't steer the next ride" {
  tab = open_show()
  set_off(tab)
  is_finger = each(true, false)
  tab.hover("Swing in")
  if is_finger { tab.finger_down("Swing in", 20.0, 20.0) } else { tab.pointer_down() }
  expect becomes_true(15s, () => tab.is_visible("Ride again"))
  if is_finger { tab.finger_up() } else { tab.pointer_up() }
  wait(1s)
  tab.click("Ride again")
  expect text_of(tab, ".cue") == "Ready…" and tab.count(css(".held")) == 0
}

test "a poster that was closed by Escape can still be seen" {
  tab = open_show()
  set_off(tab)
  fall_off(tab)
  tab.press_in("Your stage name", "escape")
  expect tab.is_visible("See poster")
}

// What the poster says, how the ride is hailed, and the inks up the middle of the tumble.
fn read_poster(tab: BrowserTab) -> (Text, Text, List<Text>) {
  inks = List.filled_by(20, step => ink_at(tab, "#poster", 0.5, 0.3 + 0.025 * F64(step)))
  (tab.name_of(css("#poster")), text_of(tab, "dialog h2"), inks)
}

type Slip = key(Str) | click_outside | look_away

test "until the next ride, no slip of the hand takes the poster away" {
  set_time_limit(120s)
  tab = open_show()
  set_off(tab)
  fall_off(tab)
  tab.type("Your stage name", "Zoé")
  printed = read_poster(tab)

  keys = ["escape", "enter", "left", "up", "tab", "escape"].map(key => Slip.key(key))
  for slip in keys + [:click_outside, :look_away] {
    match slip {
      :key(key) => tab.press_in("Your stage name", key)
      :click_outside => {
        tab.point_at(css("dialog"), -20.0, 20.0)
        tab.pointer_down()
        tab.pointer_up()
      }
      :look_away => {
        tab.hide()
        tab.show()
      }
    }

    wait(1s)
    if tab.is_visible("See poster") { tab.click("See poster") }
    expect tab.is_visible(css("#poster")) and read_poster(tab) == printed
  }
}

test "holding Enter on See poster doesn't go on to press Ride again" {
  tab = open_show()
  set_off(tab)
  fall_off(tab)
  tab.press("escape")
  tab.focus("See poster")
  tab.key_down("enter")
  tab.key_repeat("enter")
  tab.key_up("enter")
  expect tab.is_visible(css("#poster"))
  tab.press("enter")
  expect text_of(tab, ".cue") == "Ready…"
}

test "holding Enter on Change show doesn't go on to ride, which would lose the poster" {
  tab = open_show()
  set_off(tab)
  fall_off(tab)
  tab.focus("Change show")
  tab.key_down("enter")
  tab.key_repeat("enter")
  tab.key_up("enter")
  expect tab.is_visible("See poster")
}
