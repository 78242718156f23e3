import test_tabs { BrowserTab, becomes_true, css, wait }
import ./band { Speaker }
import ./helpers { Silence, fall_off, open_show, set_off, text_of }

with test_tabs, Speaker = Silence {}

fn go_to(tab: BrowserTab, show: Show) {
  tab.visit("/?ring=412&show={show.name}")
  tab.set_frame_rate(10)
}

// Loads each show afresh, and reads its scoreboard.
fn all_records(tab: BrowserTab) -> List<Text> {
  Show.all[..].map(show => {
    go_to(tab, show)
    text_of(tab, "#show, #record")
  })
}

test "an old record is Evening's, and each show goes on to keep its own" {
  set_time_limit(120s)
  tab = open_show()
  tab.store(:local, "most-humps", "55")
  expect all_records(tab) == ["Matinée | 0", "Evening | 55", "Gala | 0"]

  for show in Show.all {
    go_to(tab, show)
    set_off(tab)
    expect becomes_true(25s, () => tab.is_visible("Ride again"))
    expect tab.name_of(css("#poster"))
      .contains("0 acrobats ★ 22 humps ★ 2 of pure silk. {show.title}")
    expect text_of(tab, "h2") == if show == :evening { "What a finish!" } else { "A new record!" }
  }

  expect all_records(tab) == ["Matinée | 22", "Evening | 55", "Gala | 2"]
}

test "tabs that ride different shows at once each raise just their own record, as they go" {
  set_time_limit(120s)
  tabs = Show.all.map(show => open_show(address: "/?ring=412&show={show.name}"))
  for tab in tabs { tab.click("Ride!") }
  wait(6s)
  expect all_records(tabs[0]) == ["Matinée | 5", "Evening | 7", "Gala | 2"]
}

test "a ride doesn't lower a record that another tab has raised, even unheard" {
  set_time_limit(120s)
  (show, key) =
    each(("matinee", "most-humps-matinee"), ("evening", "most-humps"), ("gala", "most-silk-gala"))
  tab = open_show(address: "/?ring=412&show={show}")
  set_off(tab)
  tab.store(:local, key, "500", is_heard: each(true, false))
  wait(3s)
  expect tab.stored(:local, key) == "500" and text_of(tab, "#record") == "500"
}

test "the poster says when any show's record couldn't be saved" {
  set_time_limit(120s)
  tab = open_show(address: "/?ring=1&show={each(Show.all).name}")
  tab.set_storage_full(true)
  set_off(tab)
  fall_off(tab)
  expect tab.is_visible("This browser can't keep your record, name or sound.")
}

test "a Gala's scoreboard counts pure silk, and mere humps don't beat its record" {
  set_time_limit(120s)
  tab = open_show(address: "/?ring=412&show=gala")
  tab.store(:local, "most-silk-gala", "3")
  set_off(tab)
  wait(5s)
  expect text_of(tab, "#humps, #silk, #record") == "7 | 2 | 3"
  fall_off(tab)
  expect text_of(tab, "#record, h2") == "3 | What a finish!"

  go_to(tab, :evening)
  expect tab.count(css("#silk")) == 0
}
