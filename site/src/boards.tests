import test_tabs { css, wait }
import ./band { Speaker }
import ./ride { Steer }
import ./testing/page {
  Silence, obey_cue, open_page, percent_in_style, ride_and_pause, set_off, text_of,
}

with test_tabs, Speaker = Silence {}

test "a lap that obeys the cue is free of wobble, and earns an acrobat and better billing" {
  set_time_limit(120s)
  tab = open_page("/?ring=1")
  expect text_of(tab, "h1") == "The Great Square Wheel Ride"
  set_off(tab)

  // A matching hump takes 10,000 / 68 ticks, which is 0.59 seconds.
  obey_cue(tab, 180)
  expect (text_of(tab, "#acrobats"), text_of(tab, "#humps")) == ("0", "30")
  expect text_of(tab, "h1") == "A Person on a Bicycle"

  obey_cue(tab, 12)
  expect (text_of(tab, "#acrobats"), text_of(tab, "#humps")) == ("1", "32")
  expect text_of(tab, ".herald, h1") == "Enter Mademoiselle Fifi! | The Daring Duo"
  expect tab.attribute(css(".wobble"), "aria-valuenow") == "0"
}

test "each of the worst clunks adds six percent to a lone rider's wobble" {
  tab = open_page("/?ring=1")
  set_off(tab)
  tab.key_down("left")
  var readings = List<(Int, Int)>()
  for _ in 0..2 {
    wait(3s)
    wobble = tab.attribute(css(".wobble"), "aria-valuenow")?.to_int() else panic("no wobble")
    readings.push((text_of(tab, "#humps").to_int() else panic("no humps"), wobble))
  }

  expect readings[1].1 - readings[0].1 == 6 * (readings[1].0 - readings[0].0)
  expect readings[1].1 > readings[0].1
  expect percent_in_style(tab, ".tube div") == F64(readings[1].1)
}

test "the smallest clink shows on the wobble bar" {
  tab = open_page("/?ring=1")
  act = ride_and_pause(tab, ride => if ride.wobble == 0 { Steer.straight } else { none })
  expect act.ride.wobble == 818
  expect tab.attribute(css(".wobble"), "aria-valuenow") == "1"
  expect percent_in_style(tab, ".tube div") == 1.0
}
