import test_tabs { BrowserTab, becomes_true, css, wait }
import ./art/ink
import ./band { Speaker }
import ./helpers {
  Pointer, Silence, coast_to_tumble, fall_off, ink_at, middle_of, open_phone, open_show, set_off,
  shows_coasting_poster, text_of, wait_for_poster,
}
import ./point { Point }

with test_tabs, Speaker = Silence {}

// The inks along the line on which the star's name is printed.
fn name_inks(tab: BrowserTab) -> List<Text> {
  List.filled_by(20, step => ink_at(tab, "#poster", 0.1 + 0.01 * F64(step), 0.125))
}

test "a tumble freezes into a poster of that ride, which can be signed and saved" {
  set_time_limit(120s)
  tab = open_show()
  set_off(tab)
  fall_off(tab)
  humps = text_of(tab, "#humps")
  expect tab.name_of(css("#poster"))
    == "THE GREAT QUADRINI in A Person on a Bicycle. The wheels, it must be said, are square. "
      + "0 acrobats ★ {humps} humps ★ 1 of pure silk. "
      + "Evening ★ Positively the last appearance in Ring No. 1."
  expect name_inks(tab).has(ink.red)

  tab.type("Your stage name", "Zoé")
  expect tab.name_of(css("#poster")).starts_with("ZOÉ in ")
  expect name_inks(tab).all(color => color == ink.paper)

  // The browser encodes the picture in real time, which the page's simulated clock can't bound.
  tab.click("Save poster")
  while text_of(tab, "dialog [role=status]").is_empty() { wait(100ms) }
  expect text_of(tab, "dialog [role=status]") == "Hot off the press."
  [file] = tab.downloads() else panic("there should be one download")
  expect file.name == "square-wheel-ring-1.png" and file.body[1..4] == "PNG".bytes
}

test "riding again starts afresh, and the next poster is already signed" {
  tab = open_show()
  set_off(tab)
  fall_off(tab)
  tab.type("Your stage name", "madame pad")
  tab.click("Ride again")
  expect text_of(tab, "#humps") == "0" and tab.attribute(css(".wobble"), "aria-valuenow") == "0"
  fall_off(tab)
  expect tab.name_of(css("#poster")).starts_with("MADAME PAD in ")

  tab.press("escape")
  expect tab.count(css("#poster")) == 0 and tab.is_focused("Ride!")
}

test "a button that is held until the poster covers it doesn't steer the next ride" {
  tab = open_show()
  set_off(tab)
  is_finger = each(true, false)
  tab.hover("Swing in")
  if is_finger { tab.finger_down("Swing in", 20.0, 20.0) } else { tab.pointer_down() }
  expect becomes_true(15s, () => tab.is_visible("Ride again"))
  if is_finger { tab.finger_up() } else { tab.pointer_up() }
  wait(1s)
  tab.click("Ride again")
  expect text_of(tab, ".cue") == "Ready…" and tab.count(css(".held")) == 0
}

fn is_on_screen(tab: BrowserTab, target: Str, width: Int, height: Int) -> Bool {
  tab.bounding_boxes(target).all(box => {
    box.x >= 0.0
      and box.y >= 0.0
      and box.x + box.width <= F64(width)
      and box.y + box.height <= F64(height)
  })
}

test "the ride and its poster fit a phone, either way up" {
  (width, height) = each((360, 660), (800, 360))
  tab = open_show()
  tab.resize(width, height)
  expect is_on_screen(tab, css("button, canvas"), width, height)
  expect not tab.overflows_horizontally(css("html, .scoreboard, .gauge"))
  set_off(tab)
  fall_off(tab)
  expect is_on_screen(tab, css("dialog button, #poster"), width, height)
}

test "the gauge keeps off the steering buttons on a small phone that's on its side" {
  tab = open_show()
  tab.resize(568, 320)
  expect not tab.bounding_box(css(".track")).overlaps(tab.bounding_box("Swing out"))
}

test "a ride fits a small phone on its side, under its address bar" {
  set_time_limit(120s)
  (width, height) = each((740, 280), (568, 260))
  tab = open_show(address: each("/?ring=412", "/?ring=412&show=gala"))
  tab.resize(width, height)
  set_off(tab)
  expect becomes_true(15s, () => text_of(tab, "#humps") == "14")
  expect tab.attribute(css(".wobble"), "aria-valuenow") == "51"
  expect text_of(tab, ".cue") == "Swing out! →"
  for part in ["main", ".picture", ".tube", ".cue", ".track", ".needle", ".lever", "dd"] {
    expect (part, is_on_screen(tab, css(part), width, height)) == (part, true)
  }
}

// These run from a folded or split phone to a laptop, and lie on both sides of each change of
// layout.
const widths = [280, 320, 400, 568, 699, 700, 1280]
const heights = [320, 400, 520, 521, 800]

// From 568 wide, the game fits these too.
const low_heights = [260, 290, 319]

// The parts are all on the screen, and none lies over another or spills out of its box.
fn is_laid_out(tab: BrowserTab, parts: Str, width: Int, height: Int) -> Bool {
  boxes = tab.bounding_boxes(css(parts))
  is_on_screen(tab, css(parts), width, height)
    and boxes.all(box => boxes.count(other => other.overlaps(box)) == 1)
    and not tab.overflows_horizontally(css(parts))
}

// The windows in which the parts aren't laid out, or the picture is too small to make out.
fn bad_windows(tab: BrowserTab, parts: Str, picture: Str) -> List<(Int, Int)> {
  var bad = List<(Int, Int)>()
  for width in widths {
    for height in if width >= 568 { low_heights[..] + heights[..] } else { copy heights[..] } {
      tab.resize(width, height)
      is_good = is_laid_out(tab, parts, width, height)
        and is_on_screen(tab, css("main, button"), width, height)
        and tab.is_visible(css(picture))
        and tab.bounding_boxes(css(picture)).all(box => min(box.width, box.height) >= 100.0)
      if not is_good { bad.push((width, height)) }
    }
  }

  bad
}

test "every part of the show has room of its own, in a window of any shape" {
  set_time_limit(4m)

  // A touch screen has taller buttons.
  tab = if each(false, true) { open_phone(400, 400) } else { open_show() }
  tab.visit(each("/?ring=1", "/?ring=8888&show=gala"))
  tab.set_frame_rate(10)
  welcome = bad_windows(tab, ".tickets button, .placard > *, .lever", ".side-view")

  // This brings up the longest cue.
  set_off(tab)
  tab.key_down("left")
  wait(2s)
  tab.key_up("left")
  tab.press("p")
  ride = bad_windows(tab, ".billing, .picture, .lever, .gauge, .scoreboard", ".side-view")
  pause = bad_windows(tab, ".placard > *, .lever", ".side-view")

  tab.press("p")
  fall_off(tab)
  poster = bad_windows(tab, "#poster, .box-office > *", "#poster")
  tab.press("escape")
  encore = bad_windows(tab, ".tickets button, .placard > *, .lever", ".side-view")
  expect [welcome, ride, pause, poster, encore] == [[], [], [], [], []]
}

test "a poster that was closed by Escape can still be seen" {
  tab = open_show()
  set_off(tab)
  fall_off(tab)
  tab.press_in("Your stage name", "escape")
  expect tab.is_visible("See poster")
}

// What the poster says, how the ride is hailed, and the inks up the middle of the tumble.
fn read_poster(tab: BrowserTab) -> (Text, Text, List<Text>) {
  inks = List.filled_by(20, step => ink_at(tab, "#poster", 0.5, 0.3 + 0.025 * F64(step)))
  (tab.name_of(css("#poster")), text_of(tab, "dialog h2"), inks)
}

type Slip = key(Str) | click_outside | look_away

test "until the next ride, no slip of the hand takes the poster away" {
  set_time_limit(120s)
  tab = open_show()
  set_off(tab)
  fall_off(tab)
  tab.type("Your stage name", "Zoé")
  printed = read_poster(tab)

  keys = ["escape", "enter", "left", "up", "tab", "escape"].map(key => Slip.key(key))
  for slip in keys + [:click_outside, :look_away] {
    match slip {
      :key(key) => tab.press_in("Your stage name", key)
      :click_outside => {
        tab.point_at(css("dialog"), -20.0, 20.0)
        tab.pointer_down()
        tab.pointer_up()
      }
      :look_away => {
        tab.hide()
        tab.show()
      }
    }

    wait(1s)
    if tab.is_visible("See poster") { tab.click("See poster") }
    expect tab.is_visible(css("#poster")) and read_poster(tab) == printed
  }
}

test "holding Enter on See poster doesn't go on to press Ride again" {
  tab = open_show()
  set_off(tab)
  fall_off(tab)
  tab.press("escape")
  tab.focus("See poster")
  tab.key_down("enter")
  tab.key_repeat("enter")
  tab.key_up("enter")
  expect tab.is_visible(css("#poster"))
  tab.press("enter")
  expect text_of(tab, ".cue") == "Ready…"
}

test "holding Enter on Change show doesn't go on to ride, which would lose the poster" {
  tab = open_show()
  set_off(tab)
  fall_off(tab)
  tab.focus("Change show")
  tab.key_down("enter")
  tab.key_repeat("enter")
  tab.key_up("enter")
  expect tab.is_visible("See poster")
}

test "late steering taps leave the poster alone, and a later tap is heeded" {
  set_time_limit(120s)
  tab = open_phone(390, 664)
  coast_to_tumble(tab)
  wait_for_poster(tab)
  for (gap, button) in [(100ms, "Try a new ring"), (400ms, "Save poster"), (400ms, "Ride again")] {
    wait(gap)
    tab.tap(button)
    expect shows_coasting_poster(tab)
  }

  wait(700ms)
  expect tab.downloads().is_empty() and text_of(tab, "dialog [role=status]") == ""
  tab.tap("Try a new ring")
  expect text_of(tab, ".cue") == "Ready…" and text_of(tab, "#ring") != "412"
}

test "a finger that lands on In during the tumble presses nothing as it lifts" {
  set_time_limit(120s)
  tab = open_phone(390, 664)
  coast_to_tumble(tab)
  wait(1600ms)
  Pointer.finger.down(tab, Point(50.0, 566.0))
  expect text_of(tab, ".held") == "In"
  wait_for_poster(tab)
  wait(each(100ms, 1500ms))
  tab.finger_up()
  expect shows_coasting_poster(tab)
}

test "the keys work as soon as the poster opens" {
  tab = open_show(address: "/?ring=412")
  coast_to_tumble(tab)
  wait_for_poster(tab)
  wait(100ms)
  tab.press("enter")
  expect text_of(tab, ".cue, #ring") == "Ready… | 412"
}

test "each new poster's buttons are dimmed for a second, but not those that See poster brings back" {
  tab = open_show(address: "/?ring=412")
  coast_to_tumble(tab)
  wait_for_poster(tab)
  wait(900ms)
  expect tab.count(css(".wet button")) == 5
  wait(100ms)
  expect tab.count(css(".wet button")) == 0

  tab.press("escape")
  coast_to_tumble(tab)
  wait_for_poster(tab)
  expect tab.count(css(".wet button")) == 5
  tab.press("escape")
  tab.click("See poster")
  expect tab.count(css(".wet button")) == 0
  tab.click("Ride again")
  expect text_of(tab, ".cue") == "Ready…"
}

test "a later click on the poster doesn't make a finger that's still down from the tumble count" {
  set_time_limit(120s)
  tab = open_phone(390, 664)
  coast_to_tumble(tab)
  wait(1600ms)
  Pointer.finger.down(tab, Point(50.0, 566.0))
  wait_for_poster(tab)
  wait(1s)
  tab.click("Your stage name")
  expect tab.is_focused("Your stage name")
  tab.finger_up()
  expect shows_coasting_poster(tab)
}

// All that a press on the poster could change.
fn read_effects(tab: BrowserTab) -> (Text, List<Text>, Int, Text?) {
  (tab.screen(), tab.texts(css("button:focus")), tab.downloads().size, tab.copied())
}

test "no part of a new poster heeds a press that began before its first second was over" {
  set_time_limit(4m)
  pointer = each(Pointer.all)
  tab = open_phone(390, 664)
  set_off(tab)
  fall_off(tab)

  for part in tab.bounding_boxes(css("#poster, .box-office :is(input, button)")) {
    tab.press("enter")
    tab.key_down("left")
    expect becomes_true(15s, () => text_of(tab, ".cue") == "Timber!")
    tab.key_up("left")

    // The tumble takes 1.8 seconds, so this ends just as the poster has opened.
    wait(1600ms)
    pointer.press(tab, middle_of(part), 200ms)
    expect tab.is_visible(css("#poster")) and tab.is_focused("Ride again")
    untouched = read_effects(tab)
    expect untouched.2 == 0 and untouched.3 is none

    // The last of these begins at 0.9 seconds, and ends at 1.2.
    for (gap, time) in [(100ms, 0ms), (400ms, 100ms), (300ms, 300ms)] {
      wait(gap)
      pointer.press(tab, middle_of(part), time)
      expect read_effects(tab) == untouched
    }
  }

  pointer.press(tab, middle_of(tab.bounding_box("Ride again")), 100ms)
  expect text_of(tab, ".cue") == "Ready…"
}
