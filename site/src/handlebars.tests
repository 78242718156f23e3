import test_tabs { BrowserTab, becomes_true, css, wait }
import ./act { Act }
import ./band { Speaker }
import ./ride { Steer }
import ./testing/page {
  Silence, needle, obey_cue, open_page, percent_in_style, ride_by_keys, set_off, text_of,
}

with test_tabs, Speaker = Silence {}

test "the diamond is on the gold just when the cue asks for no steering" {
  set_time_limit(120s)
  tab = open_page("/?ring=1")
  set_off(tab)
  reach = percent_in_style(tab, ".notch") / 2.0
  expect reach.is_near(50.0 * 400.0 / 3000.0, 0.001)
  var seen = Set<Bool>()
  for step in 0..30 {
    is_on_gold = (needle(tab) - 50.0).abs() <= reach
    expect is_on_gold != text_of(tab, ".cue").contains("Swing")
    seen.add(is_on_gold)
    if step == 15 { tab.key_down("left") }
    if step < 15 { obey_cue(tab, 1) } else { wait(100ms) }
  }

  expect seen.size == 2
}

// The gauge's words, and whether it has a diamond.
fn read_gauge(tab: BrowserTab) -> (Text, Bool) {
  (text_of(tab, ".cue, .curtain"), tab.count(css(".needle")) == 1)
}

const shut: (Text, Bool) = (" | Watch the road", false)

test "a Gala's curtain opens as the wheel rolls onto a hump that will end in a miss" {
  (number, cue) = each((412, "← Swing in!"), (77, "Swing out! →"))
  tab = open_page("/?ring={number}&show=gala")
  tab.click("Ride!")
  expect read_gauge(tab) == ("Ready… | Watch the road", false)
  wait(1s)
  for _ in 0..11 {
    wait(100ms)
    expect read_gauge(tab) == shut and tab.count(css(".astray")) == 0
  }

  wait(100ms)
  expect read_gauge(tab) == (cue, true) and text_of(tab, "#humps") == "2"
  expect becomes_true(20s, () => text_of(tab, ".cue") == "Timber!")
}

test "a Gala's curtain stays open until the wheel is on a hump with no miss at either end" {
  tab = open_page("/?ring=412&show=gala")
  var act = Act(412, show: :gala)
  set_off(tab)
  ride_by_keys(tab, edit act, ride => if ride.humps < 2 { Steer.straight } else { none })
  ride_by_keys(tab, edit act, ride => if ride.crossing.exit != 0 {
    steering.cue(ride)
  } else {
    none
  })

  expect act.ride.crossing.entry != 0 and read_gauge(tab).1
  ride_by_keys(tab, edit act, ride => if ride.crossing.entry != 0 {
    steering.cue(ride)
  } else {
    none
  })

  expect act.ride.crossing.exit == 0 and read_gauge(tab) == shut
}

test "a Matinée and an Evening have no curtain" {
  tab = open_page(each("/?ring=412", "/?ring=412&show=matinee"))
  set_off(tab)
  wait(200ms)
  expect read_gauge(tab) == ("Pure silk!", true)
}

test "a flawless Gala never opens the curtain, and ends in a poster of triumph" {
  set_time_limit(10m)
  tab = open_page("/?ring=412&show=gala")
  var act = Act(412, show: :gala)
  set_off(tab)
  always(
    () => tab.count(css(".needle")) == 0,
    () => {
      ride_by_keys(tab, edit act, ride => if ride.is_over() { none } else { steering.cue(ride) })
      tab.key_down("left")
      tab.press("p")
      expect text_of(tab, ".cue") == "Bravo!" and text_of(tab, "h2") == ""
      wait(2s)
    },
  )

  expect text_of(tab, "#acrobats, #humps, #silk, #record, h2")
    == "10 | 320 | 320 | 320 | A triumph!"
  label = tab.name_of(css("#poster"))
  expect label.contains("Infinity Outnumbered!!! All of history was merely the opening act.")
  expect label.contains("10 acrobats ★ 320 humps ★ 320 of pure silk. Gala")
  tab.press("escape")
  tab.click("See poster")
  expect text_of(tab, "h2") == "A triumph!"
}
