import test_tabs { BrowserTab, css, wait }
import ./band { Speaker }
import ./helpers {
  Pointer, Silence, coast_to_tumble, fall_off, middle_of, open_phone, open_show, set_off,
  shows_coasting_poster, text_of, wait_for_poster,
}
import ./point { Point }

with test_tabs, Speaker = Silence {}

const pressed = "[aria-pressed=true] span"

test "the first screen explains each show, and has the address's one chosen" {
  (query, title) = each(("&show=gala", "Gala"), ("", "Evening"), ("&show=opera", "Evening"))
  tab = open_show(address: "/?ring=77{query}")
  expect text_of(tab, pressed) == title
  expect text_of(tab, ".tickets button > *")
    == "Matinée | The ride in slow motion | Evening | Full speed, until you fall | "
      + "Gala | Win ten changing laps, steering by the road"
}

test "the show that's chosen is the one that's ridden, by the button or by steering" {
  (title, query, humps) =
    each(("Matinée", "&show=matinee", "2"), ("Evening", "", "3"), ("Gala", "&show=gala", "3"))
  tab = open_show(address: "/?ring=412&show=gala")
  tab.click(title)
  wait(1s)
  expect text_of(tab, pressed) == title and tab.address() == "/?ring=412{query}"
  expect text_of(tab, "#record") == "0"
  expect text_of(tab, ".placard strong").contains("diamond") == (title != "Gala")

  if each(true, false) { tab.click("Ride!") } else { tab.press("left") }
  wait(3s)
  expect text_of(tab, "#show, #humps") == "{title} | {humps}"
}

test "changing show at the pause abandons the ride, but keeps its record" {
  tab = open_show(address: "/?ring=412")
  tab.click("Matinée")
  set_off(tab)
  while text_of(tab, "#humps") != "10" { wait(500ms) }
  tab.press("p")
  tab.click("Change show")
  expect tab.is_focused("Ride!") and not tab.is_visible("See poster")
  expect text_of(tab, "#show, #ring, #record") == "Matinée | 412 | 10"
}

test "nor does it bring back the poster of the ride before" {
  tab = open_show()
  set_off(tab)
  fall_off(tab)
  tab.click("Change show")
  expect tab.is_visible("See poster")
  set_off(tab)
  tab.press("p")
  tab.click("Change show")
  expect not tab.is_visible("See poster")
}

test "a poster comes back with its own show, whichever has been chosen since" {
  tab = open_show(address: "/?ring=412&show=matinee")
  tab.click("Gala")
  set_off(tab)
  fall_off(tab)
  printed = tab.name_of(css("#poster"))
  expect printed.contains("Gala") and text_of(tab, "h2") == "A new record!"

  tab.click("Change show")
  tab.click("Evening")
  expect tab.address() == "/?ring=412"
  tab.click("See poster")
  expect tab.name_of(css("#poster")) == printed and text_of(tab, "h2") == "A new record!"
  tab.click("Copy link to this ring")
  expect (tab.copied() else "").ends_with("/?ring=412&show=gala")
  tab.click("Ride again")
  expect text_of(tab, ".cue, #show") == "Ready… | Gala"
}

test "the chosen show outlasts the understudy's starting over" {
  set_time_limit(120s)
  tab = open_show(address: "/?ring=412&show=gala")
  wait(55s)
  expect text_of(tab, "#show, #acrobats, #record") == "Gala | 0 | 0"
}

test "a double tap on the poster's Change show keeps the poster, and a later tap on Out rides" {
  set_time_limit(120s)
  tab = open_phone(375, 667)
  coast_to_tumble(tab)
  wait_for_poster(tab)
  wait(2s)
  spot = Point(324.0, 567.0)
  Pointer.finger.press(tab, spot, 0ms)
  wait(120ms)
  Pointer.finger.press(tab, spot, 0ms)
  expect tab.is_visible("See poster")
  tab.tap("See poster")
  expect shows_coasting_poster(tab)

  wait(1s)
  Pointer.finger.press(tab, spot, 0ms)
  wait(1s)
  Pointer.finger.down(tab, spot)
  expect text_of(tab, ".held, .cue") == "Ready… | Out"
}

// What a press on the first screen could change.
fn read_choices(tab: BrowserTab) -> (Text, Bool) {
  (text_of(tab, "{pressed}, .placard button, .held"), tab.is_visible("Turn sound off"))
}

type Exit = poster | pause

// Goes from the first screen to one that has a "Change show".
fn Exit.reach(self, tab: BrowserTab) {
  tab.press_in(if self == :poster { "See poster" } else { "Ride!" }, "enter")
  if self == :pause { tab.press("p") }
}

test "whatever takes the place of either Change show heeds no press there for half a second" {
  set_time_limit(4m)
  (exit, pointer) = (each(Exit.all), each(Pointer.all))
  tab = open_phone(375, 667)
  if exit == :poster {
    set_off(tab)
    fall_off(tab)
    tab.press("escape")
  }

  untouched = read_choices(tab)
  for (width, height) in [(375, 667), (360, 640), (568, 320), (800, 360)] {
    tab.resize(width, height)

    // Under test, `bounding_box` can be out by half a line, so only the drift crosses the edges.
    for (across, down, drift) in [(0.05, 0.3, -16.0), (0.5, 0.5, 0.0), (0.9, 0.7, 16.0)] {
      exit.reach(tab)
      box = tab.bounding_box("Change show")
      spot = Point(box.x + across * box.width, box.y + down * box.height)
      pointer.press(tab, spot, 0ms)
      expect read_choices(tab) == untouched

      // The last of these begins just inside the half second, and ends after it.
      for (gap, time) in [(120ms, 0ms), (360ms, 100ms)] {
        wait(gap)
        pointer.press(tab, spot.plus(Point(drift, drift)), time)
        expect read_choices(tab) == untouched
      }

      wait(1s)
    }
  }
}

test "Change show delays no press elsewhere, none after half a second, and none in a ride" {
  set_time_limit(120s)
  tab = open_phone(375, 667)
  set_off(tab)
  fall_off(tab)
  spot = Point(324.0, 567.0)
  Pointer.finger.press(tab, spot, 0ms)

  (pause, key, target, lever) = each(
    (0ms, "x", middle_of(tab.bounding_box("Swing in")), "In"),
    (500ms, "x", spot, "Out"),
    (0ms, "enter", spot, "Out"),
  )

  wait(pause)
  tab.press(key)
  for _ in 0..3 {
    Pointer.finger.down(tab, target)
    expect text_of(tab, ".held") == lever and text_of(tab, ".cue") == "Ready…"
    tab.finger_up()
    wait(50ms)
  }
}
