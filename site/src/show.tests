import test_tabs { css, wait }
import ./band { Speaker }
import ./testing/page { Silence, fall_off, needle, open_page, set_off, text_of }

with test_tabs, Speaker = Silence {}

test "a pause holds the ride, even one that comes before the bicycle has moved" {
  tab = open_page("/?ring=1")
  tab.click("Ride!")
  wait(each(500ms, 3s))
  if each(true, false) { tab.press("p") } else { tab.click("Pause") }
  humps = text_of(tab, "#humps")
  wait(3s)
  expect tab.is_visible("Intermission") and text_of(tab, "#humps") == humps
  tab.press("p")
  wait(2s)
  expect not tab.is_visible("Intermission") and text_of(tab, "#humps") != humps
}

test "leaving the tab pauses the ride and lets go of the keys" {
  tab = open_page("/?ring=1")
  set_off(tab)
  tab.key_down("right")
  wait(500ms)
  tab.hide()
  tab.show()
  before = needle(tab)
  wait(2s)
  expect needle(tab) == before and tab.count(css(".held")) == 0
  tab.click("On with the show")
  expect text_of(tab, ".cue") == "Ready…"
  wait(2s)
  expect needle(tab) != before
}

test "steering on the first screen takes over from the understudy" {
  tab = open_page("/?ring=1")
  wait(2s)
  if each(true, false) { tab.press("left") } else { tab.click("Swing out") }
  expect text_of(tab, ".cue") == "Ready…" and text_of(tab, "#humps") == "0"
}

test "a page that stalls doesn't ride on without the player" {
  tab = open_page("/?ring=1")
  set_off(tab)
  tab.set_frame_rate(1)

  // Each frame counts for a tenth of a second, and a hump takes six of those.
  wait(9s)
  expect text_of(tab, "#humps") == "1"
}

test "changing show at the pause abandons the ride, but keeps its record" {
  tab = open_page("/?ring=412")
  tab.click("Matinée")
  set_off(tab)
  while text_of(tab, "#humps") != "10" { wait(500ms) }
  tab.press("p")
  tab.click("Change show")
  expect tab.is_focused("Ride!") and not tab.is_visible("See poster")
  expect text_of(tab, "#show, #ring, #record") == "Matinée | 412 | 10"
}

test "changing show at the pause doesn't bring back the poster of the ride before" {
  tab = open_page("/?ring=1")
  set_off(tab)
  fall_off(tab)
  tab.click("Change show")
  expect tab.is_visible("See poster")
  set_off(tab)
  tab.press("p")
  tab.click("Change show")
  expect not tab.is_visible("See poster")
}

test "a poster comes back with its own show, whichever has been chosen since" {
  tab = open_page("/?ring=412&show=matinee")
  tab.click("Gala")
  set_off(tab)
  fall_off(tab)
  printed = tab.name_of(css("#poster"))
  expect printed.contains("Gala") and text_of(tab, "h2") == "A new record!"

  tab.click("Change show")
  tab.click("Evening")
  expect tab.address() == "/?ring=412"
  tab.click("See poster")
  expect tab.name_of(css("#poster")) == printed and text_of(tab, "h2") == "A new record!"
  tab.click("Copy link to this ring")
  expect (tab.copied() else "").ends_with("/?ring=412&show=gala")
  tab.click("Ride again")
  expect text_of(tab, ".cue, #show") == "Ready… | Gala"
}
