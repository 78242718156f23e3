import test_tabs { wait }
import ./band { Speaker }
import ./testing/page { Silence, open_page, text_of }

with test_tabs, Speaker = Silence {}

const pressed = "[aria-pressed=true] span"

test "the first screen explains each show, and has the address's one chosen" {
  (query, title) = each(("&show=gala", "Gala"), ("", "Evening"), ("&show=opera", "Evening"))
  tab = open_page("/?ring=77{query}")
  expect text_of(tab, pressed) == title
  expect text_of(tab, ".tickets button > *")
    == "Matinée | The ride in slow motion | Evening | Full speed, until you fall | "
      + "Gala | Win ten changing laps, steering by the road"
}

test "the show that's chosen is the one that's ridden, by the button or by steering" {
  (title, query, humps) =
    each(("Matinée", "&show=matinee", "2"), ("Evening", "", "3"), ("Gala", "&show=gala", "3"))
  tab = open_page("/?ring=412&show=gala")
  tab.click(title)
  wait(1s)
  expect text_of(tab, pressed) == title and tab.address() == "/?ring=412{query}"
  expect text_of(tab, "#record") == "0"
  expect text_of(tab, ".placard strong").contains("diamond") == (title != "Gala")

  if each(true, false) { tab.click("Ride!") } else { tab.press("left") }
  wait(3s)
  expect text_of(tab, "#show, #humps") == "{title} | {humps}"
}
