import test_tabs { BoundingBox, BrowserTab, becomes_true, css, wait }
import ./band { Speaker }
import ./point { Point }
import ./testing/page {
  Silence, coast_to_tumble, fall_off, open_page, set_off, shows_coasting_poster, text_of,
  wait_for_poster,
}

with test_tabs, Speaker = Silence {}

type Pointer = finger | mouse

// Presses whatever is at a point of the window.
fn Pointer.down(self, tab: BrowserTab, spot: Point) {
  front = css(if tab.count(css("dialog")) > 0 { "dialog" } else { "main" })
  box = tab.bounding_box(front)
  match self {
    :finger => tab.finger_down(front, spot.x - box.x, spot.y - box.y)
    :mouse => {
      tab.point_at(front, spot.x - box.x, spot.y - box.y)
      tab.pointer_down()
    }
  }
}

fn Pointer.press(self, tab: BrowserTab, spot: Point, time: Duration) {
  @down(tab, spot)
  wait(time)
  if self == :finger { tab.finger_up() } else { tab.pointer_up() }
}

fn middle_of(box: BoundingBox) -> Point { Point(box.x + box.width / 2.0, box.y + box.height / 2.0) }

test "late steering taps leave the poster alone, and a later tap is heeded" {
  set_time_limit(120s)
  tab = open_page("/?ring=412", device: :phone(390, 664))
  coast_to_tumble(tab)
  wait_for_poster(tab)
  for (gap, button) in [(100ms, "Try a new ring"), (400ms, "Save poster"), (400ms, "Ride again")] {
    wait(gap)
    tab.tap(button)
    expect shows_coasting_poster(tab)
  }

  wait(700ms)
  expect tab.downloads().is_empty() and text_of(tab, "dialog [role=status]") == ""
  tab.tap("Try a new ring")
  expect text_of(tab, ".cue") == "Ready…" and text_of(tab, "#ring") != "412"
}

test "a finger that lands on In during the tumble presses nothing as it lifts" {
  set_time_limit(120s)
  tab = open_page("/?ring=412", device: :phone(390, 664))
  coast_to_tumble(tab)
  wait(1600ms)
  Pointer.finger.down(tab, Point(50.0, 566.0))
  expect text_of(tab, ".held") == "In"
  wait_for_poster(tab)
  wait(each(100ms, 1500ms))
  tab.finger_up()
  expect shows_coasting_poster(tab)
}

test "the keys work as soon as the poster opens" {
  tab = open_page("/?ring=412")
  coast_to_tumble(tab)
  wait_for_poster(tab)
  wait(100ms)
  tab.press("enter")
  expect text_of(tab, ".cue, #ring") == "Ready… | 412"
}

test "each new poster's buttons are dimmed for a second, but not those that See poster brings back" {
  tab = open_page("/?ring=412")
  coast_to_tumble(tab)
  wait_for_poster(tab)
  wait(900ms)
  expect tab.count(css(".wet button")) == 5
  wait(100ms)
  expect tab.count(css(".wet button")) == 0

  tab.press("escape")
  coast_to_tumble(tab)
  wait_for_poster(tab)
  expect tab.count(css(".wet button")) == 5
  tab.press("escape")
  tab.click("See poster")
  expect tab.count(css(".wet button")) == 0
  tab.click("Ride again")
  expect text_of(tab, ".cue") == "Ready…"
}

test "a poster that's closed and brought back within its first second takes a press at once" {
  set_time_limit(120s)
  tab = open_page("/?ring=412")
  coast_to_tumble(tab)
  wait_for_poster(tab)
  wait(100ms)
  tab.press("escape")
  tab.click("See poster")
  expect tab.count(css(".wet button")) == 0
  tab.click("Copy link to this ring")
  expect text_of(tab, "dialog [role=status]") == "Copied. Go and dare someone."
}

test "a later click on the poster doesn't make a finger that's still down from the tumble count" {
  set_time_limit(120s)
  tab = open_page("/?ring=412", device: :phone(390, 664))
  coast_to_tumble(tab)
  wait(1600ms)
  Pointer.finger.down(tab, Point(50.0, 566.0))
  wait_for_poster(tab)
  wait(1s)
  tab.click("Your stage name")
  expect tab.is_focused("Your stage name")
  tab.finger_up()
  expect shows_coasting_poster(tab)
}

// All that a press on the poster could change.
fn read_effects(tab: BrowserTab) -> (Text, List<Text>, Int, Text?) {
  (tab.screen(), tab.texts(css("button:focus")), tab.downloads().size, tab.copied())
}

test "no part of a new poster heeds a press that began before its first second was over" {
  set_time_limit(4m)
  pointer = each(Pointer.all)
  tab = open_page("/?ring=412", device: :phone(390, 664))
  set_off(tab)
  fall_off(tab)

  for part in tab.bounding_boxes(css("#poster, .box-office :is(input, button)")) {
    tab.press("enter")
    tab.key_down("left")
    expect becomes_true(15s, () => text_of(tab, ".cue") == "Timber!")
    tab.key_up("left")

    // The tumble takes 1.8 seconds, so this ends just as the poster has opened.
    wait(1600ms)
    pointer.press(tab, middle_of(part), 200ms)
    expect tab.is_visible(css("#poster")) and tab.is_focused("Ride again")
    untouched = read_effects(tab)
    expect untouched.2 == 0 and untouched.3 is none

    // The last of these begins at 0.9 seconds, and ends at 1.2.
    for (gap, time) in [(100ms, 0ms), (400ms, 100ms), (300ms, 300ms)] {
      wait(gap)
      pointer.press(tab, middle_of(part), time)
      expect read_effects(tab) == untouched
    }
  }

  pointer.press(tab, middle_of(tab.bounding_box("Ride again")), 100ms)
  expect text_of(tab, ".cue") == "Ready…"
}

test "a double tap on the poster's Change show keeps the poster, and a later tap on Out rides" {
  set_time_limit(120s)
  tab = open_page("/?ring=412", device: :phone(375, 667))
  coast_to_tumble(tab)
  wait_for_poster(tab)
  wait(2s)
  spot = Point(324.0, 567.0)
  Pointer.finger.press(tab, spot, 0ms)
  wait(120ms)
  Pointer.finger.press(tab, spot, 0ms)
  expect tab.is_visible("See poster")
  tab.tap("See poster")
  expect shows_coasting_poster(tab)

  wait(1s)
  Pointer.finger.press(tab, spot, 0ms)
  wait(1s)
  Pointer.finger.down(tab, spot)
  expect text_of(tab, ".held, .cue") == "Ready… | Out"
}

// What a press on the first screen could change.
fn read_choices(tab: BrowserTab) -> (Text, Bool) {
  choices = text_of(tab, "[aria-pressed=true] span, .placard button, .held")
  (choices, tab.is_visible("Turn sound off"))
}

type Exit = poster | pause

// Goes from the first screen to one that has a "Change show".
fn Exit.reach(self, tab: BrowserTab) {
  tab.press_in(if self == :poster { "See poster" } else { "Ride!" }, "enter")
  if self == :pause { tab.press("p") }
}

test "whatever takes the place of either Change show heeds no press there for half a second" {
  set_time_limit(4m)
  (exit, pointer) = (each(Exit.all), each(Pointer.all))
  tab = open_page("/?ring=412", device: :phone(375, 667))
  if exit == :poster {
    set_off(tab)
    fall_off(tab)
    tab.press("escape")
  }

  untouched = read_choices(tab)
  for (width, height) in [(375, 667), (360, 640), (568, 320), (800, 360)] {
    tab.resize(width, height)

    // Under test, `bounding_box` can be out by half a line, so only the drift crosses the edges.
    for (across, down, drift) in [(0.05, 0.3, -16.0), (0.5, 0.5, 0.0), (0.9, 0.7, 16.0)] {
      exit.reach(tab)
      box = tab.bounding_box("Change show")
      spot = Point(box.x + across * box.width, box.y + down * box.height)
      pointer.press(tab, spot, 0ms)
      expect read_choices(tab) == untouched

      // The last of these begins just inside the half second, and ends after it.
      for (gap, time) in [(120ms, 0ms), (360ms, 100ms)] {
        wait(gap)
        pointer.press(tab, spot.plus(Point(drift, drift)), time)
        expect read_choices(tab) == untouched
      }

      wait(1s)
    }
  }
}

test "Change show delays no press elsewhere, none after half a second, and none in a ride" {
  set_time_limit(120s)
  tab = open_page("/?ring=412", device: :phone(375, 667))
  set_off(tab)
  fall_off(tab)
  spot = Point(324.0, 567.0)
  Pointer.finger.press(tab, spot, 0ms)

  (pause, key, target, lever) = each(
    (0ms, "x", middle_of(tab.bounding_box("Swing in")), "In"),
    (500ms, "x", spot, "Out"),
    (0ms, "enter", spot, "Out"),
  )

  wait(pause)
  tab.press(key)
  for _ in 0..3 {
    Pointer.finger.down(tab, target)
    expect text_of(tab, ".held") == lever and text_of(tab, ".cue") == "Ready…"
    tab.finger_up()
    wait(50ms)
  }
}
