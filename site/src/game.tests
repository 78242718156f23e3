import test_tabs { becomes_true, css, wait }
import ./band { Speaker }
import ./testing/page {
  Silence, coast_to_tumble, fall_off, needle, open_page, set_off, shows_coasting_poster, text_of,
  wait_for_poster,
}

with test_tabs, Speaker = Silence {}

test "a pause holds the ride, even one that comes before the bicycle has moved" {
  tab = open_page("/?ring=1")
  tab.click("Ride!")
  wait(each(500ms, 3s))
  if each(true, false) { tab.press("p") } else { tab.click("Pause") }
  humps = text_of(tab, "#humps")
  wait(3s)
  expect tab.is_visible("Intermission") and text_of(tab, "#humps") == humps
  tab.press("p")
  wait(2s)
  expect not tab.is_visible("Intermission") and text_of(tab, "#humps") != humps
}

test "leaving the tab pauses the ride and lets go of the keys" {
  tab = open_page("/?ring=1")
  set_off(tab)
  tab.key_down("right")
  wait(500ms)
  tab.hide()
  tab.show()
  before = needle(tab)
  wait(2s)
  expect needle(tab) == before and tab.count(css(".held")) == 0
  tab.click("On with the show")
  expect text_of(tab, ".cue") == "Ready…"
  wait(2s)
  expect needle(tab) != before
}

test "steering at the intermission moves nothing, and the ride goes on as if it hadn't stopped" {
  set_time_limit(120s)
  tab = open_page("/?ring=412")
  set_off(tab)
  expect becomes_true(5s, () => text_of(tab, "#humps") == "5")
  tab.press("p")
  before = needle(tab)
  tab.key_down("left")
  wait(2s)
  expect tab.is_visible("Intermission") and text_of(tab, "#humps") == "5" and needle(tab) == before
  tab.key_up("left")
  tab.press("p")
  expect text_of(tab, ".cue") == "Ready…"
  expect becomes_true(25s, () => tab.is_visible(css("#poster")))
  expect shows_coasting_poster(tab)
}

test "a tumble can't be paused, by the key or by leaving the tab" {
  tab = open_page("/?ring=412")
  coast_to_tumble(tab)
  expect not tab.is_visible("Pause")
  always(
    () => not tab.is_visible("Intermission"),
    () => {
      tab.press("p")
      tab.hide()
      tab.show()
      wait_for_poster(tab)
    },
  )

  expect shows_coasting_poster(tab)
}

test "steering on the first screen takes over from the understudy" {
  tab = open_page("/?ring=1")
  wait(2s)
  if each(true, false) { tab.press("left") } else { tab.click("Swing out") }
  expect text_of(tab, ".cue") == "Ready…" and text_of(tab, "#humps") == "0"
}

test "the understudy starts over at the third acrobat, and earns no record or billing" {
  set_time_limit(120s)
  tab = open_page("/?ring=412")
  for (time, counts) in [(53s, "2 | 95 | 0"), (1s, "0 | 0 | 0")] {
    wait(time)
    expect text_of(tab, "#acrobats, #humps, #record") == counts
    expect text_of(tab, ".billing > *")
      == "Now in the ring: your understudy | The Great Square Wheel Ride | "
        + "Two wheels! Eight corners! No brakes!"
  }
}

test "the chosen show outlasts the understudy's starting over" {
  set_time_limit(120s)
  tab = open_page("/?ring=412&show=gala")
  wait(55s)
  expect text_of(tab, "#show, #acrobats, #record") == "Gala | 0 | 0"
}

test "changing show at the pause abandons the ride, but keeps its record" {
  set_time_limit(120s)
  tab = open_page("/?ring=412")
  tab.click("Matinée")
  set_off(tab)
  while text_of(tab, "#humps") != "10" { wait(500ms) }
  tab.press("p")
  tab.click("Change show")
  expect tab.is_focused("Ride!") and not tab.is_visible("See poster")
  expect text_of(tab, "#show, #ring, #record") == "Matinée | 412 | 10"
}

test "changing show at the pause doesn't bring back the poster of the ride before" {
  set_time_limit(120s)
  tab = open_page("/?ring=1")
  set_off(tab)
  fall_off(tab)
  tab.click("Change show")
  expect tab.is_visible("See poster")
  set_off(tab)
  tab.press("p")
  tab.click("Change show")
  expect not tab.is_visible("See poster")
}

test "a poster comes back with its own show, whichever has been chosen since" {
  set_time_limit(120s)
  tab = open_page("/?ring=412&show=matinee")
  tab.click("Gala")
  set_off(tab)
  fall_off(tab)
  printed = tab.name_of(css("#poster"))
  expect printed.contains("Gala") and text_of(tab, "h2") == "A new record!"

  tab.click("Change show")
  tab.click("Evening")
  expect tab.address() == "/?ring=412"
  tab.click("See poster")
  expect tab.name_of(css("#poster")) == printed and text_of(tab, "h2") == "A new record!"
  tab.click("Copy link to this ring")
  expect (tab.copied() else "").ends_with("/?ring=412&show=gala")
  tab.click("Ride again")
  expect text_of(tab, ".cue, #show") == "Ready… | Gala"
}
