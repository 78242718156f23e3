import test_tabs { css, wait }
import ./band { Speaker }
import ./helpers { Silence, fall_off, open_show, set_off, text_of }

with test_tabs, Speaker = Silence {}

const pressed = "[aria-pressed=true] span"

test "the first screen explains each show, and has the address's one chosen" {
  (query, title) = each(("&show=gala", "Gala"), ("", "Evening"), ("&show=opera", "Evening"))
  tab = open_show(address: "/?ring=77{query}")
  expect text_of(tab, pressed) == title
  expect text_of(tab, ".tickets button > *")
    == "Matinée | The ride in slow motion | Evening | Full speed, until you fall | "
      + "Gala | Win ten changing laps, steering by the road"
}

test "the show that's chosen is the one that's ridden, by the button or by steering" {
  (title, query, humps) =
    each(("Matinée", "&show=matinee", "2"), ("Evening", "", "3"), ("Gala", "&show=gala", "3"))
  tab = open_show(address: "/?ring=412&show=gala")
  tab.click(title)
  wait(1s)
  expect text_of(tab, pressed) == title and tab.address() == "/?ring=412{query}"
  expect text_of(tab, "#record") == "0"
  expect text_of(tab, ".placard strong").contains("diamond") == (title != "Gala")

  if each(true, false) { tab.click("Ride!") } else { tab.press("left") }
  wait(3s)
  expect text_of(tab, "#show, #humps") == "{title} | {humps}"
}

test "changing show at the pause abandons the ride, but keeps its record" {
  tab = open_show(address: "/?ring=412")
  tab.click("Matinée")
  set_off(tab)
  while text_of(tab, "#humps") != "10" { wait(500ms) }
  tab.press("p")
  tab.click("Change show")
  expect tab.is_focused("Ride!") and not tab.is_visible("See poster")
  expect text_of(tab, "#show, #ring, #record") == "Matinée | 412 | 10"
}

test "nor does it bring back the poster of the ride before" {
  tab = open_show()
  set_off(tab)
  fall_off(tab)
  tab.click("Change show")
  expect tab.is_visible("See poster")
  set_off(tab)
  tab.press("p")
  tab.click("Change show")
  expect not tab.is_visible("See poster")
}

test "a poster comes back with its own show, whichever has been chosen since" {
  tab = open_show(address: "/?ring=412&show=matinee")
  tab.click("Gala")
  set_off(tab)
  fall_off(tab)
  printed = tab.name_of(css("#poster"))
  expect printed.contains("Gala") and text_of(tab, "h2") == "A new record!"

  tab.click("Change show")
  tab.click("Evening")
  expect tab.address() == "/?ring=412"
  tab.click("See poster")
  expect tab.name_of(css("#poster")) == printed and text_of(tab, "h2") == "A new record!"
  tab.click("Copy link to this ring")
  expect (tab.copied() else "").ends_with("/?ring=412&show=gala")
  tab.click("Ride again")
  expect text_of(tab, ".cue, #show") == "Ready… | Gala"
}

test "the chosen show outlasts the understudy's starting over" {
  set_time_limit(120s)
  tab = open_show(address: "/?ring=412&show=gala")
  wait(55s)
  expect text_of(tab, "#show, #acrobats, #record") == "Gala | 0 | 0"
}
