import test_tabs { BrowserTab, becomes_true, css, wait }
import ./band { Speaker }
import ./testing/page { Silence, fall_off, load, obey_cue, open_page, set_off, text_of }

with test_tabs, Speaker = Silence {}

test "the record is the player's longest ride, and is kept" {
  tab = open_page("/?ring=1")
  wait(3s)
  expect text_of(tab, "#record") == "0"

  set_off(tab)
  obey_cue(tab, 30)
  fall_off(tab)
  longest = text_of(tab, "#humps")
  expect text_of(tab, "#record") == longest and text_of(tab, "h2") == "A new record!"

  tab.click("Ride again")
  fall_off(tab)
  expect text_of(tab, "#humps") != longest and text_of(tab, "h2") == "What a finish!"
  tab.reload()
  expect text_of(tab, "#record") == longest
}

test "a record ride still counts if the page is left at the intermission" {
  tab = open_page("/?ring=1")
  set_off(tab)
  obey_cue(tab, 50)
  tab.press("p")
  expect text_of(tab, "#humps") == "8"
  tab.reload()
  expect text_of(tab, "#record") == "8"
}

type Move = ride | fall | pause | reload

fn number_in(tab: BrowserTab, selector: Str) -> Int {
  text_of(tab, selector).to_int() else panic("{selector} has no number")
}

test "the record is the furthest that any tab has ridden, however the rides end" {
  set_time_limit(120s)
  moves = [each(Move.all), each(Move.all)]
  tabs = [open_page("/?ring=1"), open_page("/?ring=2")]
  for tab in tabs { set_off(tab) }

  var furthest = number_in(tabs[0], "#humps")
  for index, tab in tabs {
    match moves[index] {
      :ride => obey_cue(tab, 10)
      :fall => fall_off(tab)
      :pause => tab.press("p")
      :reload => {
        tab.reload()
        tab.set_frame_rate(10)
        tab.click("Ride!")
      }
    }

    for open in tabs { furthest = max(furthest, number_in(open, "#humps")) }
    expect tabs.map(open => number_in(open, "#record")) == [furthest, furthest]
  }
}

test "a ride that another tab has since beaten isn't a new record, and nor is a tie" {
  tab = open_page("/?ring=1")
  set_off(tab)
  fall_off(tab)
  expect text_of(tab, "h2") == "A new record!"
  tab.click("Ride again")
  wait(1s)
  fall_off(tab)
  expect text_of(tab, "#humps") == text_of(tab, "#record")
    and text_of(tab, "h2") == "What a finish!"

  tab.store(:local, "most-humps", "1")
  tab.click("Ride again")
  wait(3s)
  expect text_of(tab, "#record") == "3"
  tab.store(:local, "most-humps", "500", is_heard: each(true, false))
  fall_off(tab)
  expect text_of(tab, "#record") == "500" and text_of(tab, "h2") == "What a finish!"
}

// Loads each show afresh, and reads its scoreboard.
fn all_records(tab: BrowserTab) -> List<Text> {
  Show.all[..].map(show => {
    load(tab, "/?ring=412&show={show.name}")
    text_of(tab, "#show, #record")
  })
}

test "a record that's saved as most-humps is Evening's, and each show keeps its own" {
  set_time_limit(120s)
  tab = open_page("/?ring=1")
  tab.store(:local, "most-humps", "55")
  expect all_records(tab) == ["Matinée | 0", "Evening | 55", "Gala | 0"]

  for show in Show.all {
    load(tab, "/?ring=412&show={show.name}")
    set_off(tab)
    expect becomes_true(25s, () => tab.is_visible("Ride again"))
    expect tab.name_of(css("#poster"))
      .contains("0 acrobats ★ 22 humps ★ 2 of pure silk. {show.title}")
    expect text_of(tab, "h2") == if show == :evening { "What a finish!" } else { "A new record!" }
  }

  expect all_records(tab) == ["Matinée | 22", "Evening | 55", "Gala | 2"]
}

test "tabs that ride different shows at once each raise just their own record, as they go" {
  set_time_limit(120s)
  tabs = Show.all.map(show => open_page("/?ring=412&show={show.name}"))
  for tab in tabs { tab.click("Ride!") }
  wait(6s)
  expect all_records(tabs[0]) == ["Matinée | 5", "Evening | 7", "Gala | 2"]
}

test "a ride doesn't lower a record that another tab has raised, even unheard" {
  set_time_limit(120s)
  (show, key) =
    each(("matinee", "most-humps-matinee"), ("evening", "most-humps"), ("gala", "most-silk-gala"))
  tab = open_page("/?ring=412&show={show}")
  set_off(tab)
  tab.store(:local, key, "500", is_heard: each(true, false))
  wait(3s)
  expect tab.stored(:local, key) == "500" and text_of(tab, "#record") == "500"
}

test "the poster says when any show's record couldn't be saved" {
  set_time_limit(120s)
  tab = open_page("/?ring=1&show={each(Show.all).name}")
  tab.set_storage_full(true)
  set_off(tab)
  fall_off(tab)
  expect tab.is_visible("This browser can't keep your record, name or sound.")
}

test "a Gala's scoreboard counts pure silk, and mere humps don't beat its record" {
  set_time_limit(120s)
  tab = open_page("/?ring=412&show=gala")
  tab.store(:local, "most-silk-gala", "3")
  set_off(tab)
  wait(5s)
  expect text_of(tab, "#humps, #silk, #record") == "7 | 2 | 3"
  fall_off(tab)
  expect text_of(tab, "#record, h2") == "3 | What a finish!"

  load(tab, "/?ring=412")
  expect tab.count(css("#silk")) == 0
}
