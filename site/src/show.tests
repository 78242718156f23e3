import test_tabs { BrowserTab, open_tab, wait }
import ./band { Speaker }
import ./helpers { Silence, fall_off, obey_cue, open_show, set_off, text_of }

with test_tabs, Speaker = Silence {}

test "the address chooses the ring" {
  expect text_of(open_show(address: "/?ring=4711"), "#ring") == "4711"
}

test "the address chooses the show, and one that it doesn't know is Evening" {
  (asked, title, settled) = each(
    ("&show=matinee", "Matinée", "&show=matinee"),
    ("&show=gala", "Gala", "&show=gala"),
    ("", "Evening", ""),
    ("&show=evening", "Evening", ""),
    ("&show=opera", "Evening", ""),
  )

  tab = open_show(address: "/?ring=77{asked}")
  expect text_of(tab, "#show, #ring") == "{title} | 77" and tab.address() == "/?ring=77{settled}"
}

test "an address with no real ring gets one, which outlasts a reload" {
  tab = open_show(address: each("/", "/?ring=0", "/?ring=10000", "/?ring=lion"))
  number = text_of(tab, "#ring")
  expect 1 <= (number.to_int() else 0) <= 9999 and tab.address() == "/?ring={number}"
  tab.reload()
  expect text_of(tab, "#ring") == number
}

test "the poster offers the same ring, a link to it, or a new one, all in the same show" {
  set_time_limit(120s)
  (query, title) = each(("&show=matinee", "Matinée"), ("", "Evening"), ("&show=gala", "Gala"))
  tab = open_show(address: "/?ring=77{query}")
  set_off(tab)
  fall_off(tab)
  tab.click("Copy link to this ring")
  expect (tab.copied() else "").starts_with("http")
    and (tab.copied() else "").ends_with("/?ring=77{query}")
  tab.click("Ride again")
  expect text_of(tab, "#show, #ring") == "{title} | 77"

  fall_off(tab)
  tab.click("Try a new ring")
  expect text_of(tab, "#ring") != "77" and tab.address() == "/?ring={text_of(tab, "#ring")}{query}"
  expect text_of(tab, ".cue") == "Ready…" and text_of(tab, "#show") == title
}

test "the record is the player's longest ride, and is kept" {
  tab = open_show()
  wait(3s)
  expect text_of(tab, "#record") == "0"

  set_off(tab)
  obey_cue(tab, 30)
  fall_off(tab)
  longest = text_of(tab, "#humps")
  expect text_of(tab, "#record") == longest and text_of(tab, "h2") == "A new record!"

  tab.click("Ride again")
  fall_off(tab)
  expect text_of(tab, "#humps") != longest and text_of(tab, "h2") == "What a finish!"
  tab.reload()
  expect text_of(tab, "#record") == longest
}

test "a pause holds the ride, even one that comes before the bicycle has moved" {
  tab = open_show()
  tab.click("Ride!")
  wait(each(500ms, 3s))
  if each(true, false) { tab.press("p") } else { tab.click("Pause") }
  humps = text_of(tab, "#humps")
  wait(3s)
  expect tab.is_visible("Intermission") and text_of(tab, "#humps") == humps
  tab.press("p")
  wait(2s)
  expect not tab.is_visible("Intermission") and text_of(tab, "#humps") != humps
}

test "the band can be silenced by its button or its key, and stays so" {
  tab = open_show()
  tab.click("Turn sound off")
  tab.reload()
  set_off(tab)
  wait(2s)
  expect tab.is_visible("Turn sound on") and Speaker.sound.calls.is_empty()
  tab.press("m")
  wait(1s)
  expect tab.is_visible("Turn sound off") and not Speaker.sound.calls.is_empty()
}

test "steering on the first screen takes over from the understudy" {
  tab = open_show()
  wait(2s)
  if each(true, false) { tab.press("left") } else { tab.click("Swing out") }
  expect text_of(tab, ".cue") == "Ready…" and text_of(tab, "#humps") == "0"
}

test "the record and the stage name go with the player to another ring" {
  tab = open_show()
  set_off(tab)
  fall_off(tab)
  longest = text_of(tab, "#humps")
  tab.type("Your stage name", "Zoé")

  tab.visit("/?ring=2")
  expect text_of(tab, "#record") == longest
  set_off(tab)
  fall_off(tab)
  expect tab.value("Your stage name") == "Zoé"
}

test "a page that stalls doesn't ride on without the player" {
  tab = open_show()
  set_off(tab)
  tab.set_frame_rate(1)

  // Each frame counts for a tenth of a second, and a hump takes six of those.
  wait(9s)
  expect text_of(tab, "#humps") == "1"
}

test "muting the band in a browser that can't save leaves the handlebars clear" {
  tab = open_show()
  tab.set_storage_full(true)
  set_off(tab)
  tab.press("m")
  expect tab.is_visible("Turn sound on") and not tab.is_visible("Dismiss")
}

// Changes all that the browser keeps, and gives what the page shows while the bicycle is moving.
fn screens_while_riding(tab: BrowserTab) -> List<Text> {
  tab.set_frame_rate(10)
  set_off(tab)
  tab.press("m")
  wait(2s)
  first_ride = tab.screen()
  fall_off(tab)
  tab.type("Your stage name", "Zoé")
  tab.click("Ride again")
  wait(3s)
  [first_ride, tab.screen()]
}

test "a ride looks just the same in a browser that can't save anything" {
  usual = screens_while_riding(open_tab("/?ring=1"))
  full = open_tab("/?ring=1", browser: "full")
  full.set_storage_full(true)
  expect screens_while_riding(full) == usual
}

test "the poster says when the browser couldn't save" {
  tab = open_show()
  set_off(tab)
  is_record_lost = each(true, false)
  tab.set_storage_full(is_record_lost)
  fall_off(tab)
  warning = "This browser can't keep your record, name or sound."
  expect tab.is_visible(warning) == is_record_lost

  tab.set_storage_full(true)
  tab.type("Your stage name", "Zoé")
  expect tab.is_visible(warning)
}

test "a record ride still counts if the page is left at the intermission" {
  tab = open_show()
  set_off(tab)
  obey_cue(tab, 50)
  tab.press("p")
  expect text_of(tab, "#humps") == "8"
  tab.reload()
  expect text_of(tab, "#record") == "8"
}

type Move = ride | fall | pause | reload

fn number_in(tab: BrowserTab, selector: Str) -> Int {
  text_of(tab, selector).to_int() else panic("{selector} has no number")
}

test "the record is the furthest that any tab has ridden, however the rides end" {
  set_time_limit(120s)
  moves = [each(Move.all), each(Move.all)]
  tabs = [open_show(), open_show(address: "/?ring=2")]
  for tab in tabs { set_off(tab) }

  var furthest = number_in(tabs[0], "#humps")
  for index, tab in tabs {
    match moves[index] {
      :ride => obey_cue(tab, 10)
      :fall => fall_off(tab)
      :pause => tab.press("p")
      :reload => {
        tab.reload()
        tab.set_frame_rate(10)
        tab.click("Ride!")
      }
    }

    for open in tabs { furthest = max(furthest, number_in(open, "#humps")) }
    expect tabs.map(open => number_in(open, "#record")) == [furthest, furthest]
  }
}

test "a ride that another tab has since beaten isn't a new record, and nor is a tie" {
  tab = open_show()
  set_off(tab)
  fall_off(tab)
  expect text_of(tab, "h2") == "A new record!"
  tab.click("Ride again")
  wait(1s)
  fall_off(tab)
  expect text_of(tab, "#humps") == text_of(tab, "#record")
    and text_of(tab, "h2") == "What a finish!"

  tab.store(:local, "most-humps", "1")
  tab.click("Ride again")
  wait(3s)
  expect text_of(tab, "#record") == "3"
  tab.store(:local, "most-humps", "500", is_heard: each(true, false))
  fall_off(tab)
  expect text_of(tab, "#record") == "500" and text_of(tab, "h2") == "What a finish!"
}
