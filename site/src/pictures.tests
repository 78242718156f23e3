// These read the canvases back. Most compare them with an act that was steered in the same way.
import test_tabs { BrowserTab, wait }
import ./act { Act }
import ./art/ink { black, gold, maroon, paper, red, straw }
import ./band { Speaker }
import ./point { Point, mix }
import ./ride { Steer }
import ./ring { Ring }
import ./road { Hump, Road, Wheel, level, wheelbase }
import ./steering
import ./testing/canvas {
  Lens, close_up_lens, on_floor, plate_lens, ring_lens, side_extent, side_lens,
}
import ./testing/page {
  Silence, fall_off, needle, open_page, ride_and_pause, ride_by_keys, set_off, text_of,
}

with test_tabs, Speaker = Silence {}

// A sharp screen gives even a thin stroke some pixels of pure ink.
fn look_closely(tab: BrowserTab, width: Int, height: Int) {
  tab.resize(width, height, pixel_ratio: 2.0)
  wait(200ms)
}

// The inks at the foot of the humps under the bicycle.
fn hump_inks(lens: Lens) -> List<Text> {
  [0.45, 0.5, 0.55].map(share => lens.ink_at(Point(mix(lens.left, lens.right, share), -0.08)))
}

test "the understudy rides over gold humps until the player is ready" {
  tab = open_page("/?ring=1")
  wait(3s)
  inks = hump_inks(side_lens(tab))
  expect inks.has(gold) and not inks.has(red)
  expect tab.is_focused("Ride!")
}

test "straying turns the humps red, and the gauge says to swing the other way" {
  (key, end, cue) = each(("right", 100.0, "← Swing in!"), ("a", 0.0, "Swing out! →"))
  tab = open_page("/?ring=1")
  set_off(tab)
  tab.key_down(key)
  wait(3s)
  expect needle(tab) == end and text_of(tab, ".cue") == cue
  inks = hump_inks(side_lens(tab))
  expect inks.has(red) and not inks.has(gold)
}

test "only a dip that caught its corner gets a star" {
  set_time_limit(120s)
  tab = open_page("/?ring=1")
  tab.click("Ride!")
  wait(500ms)

  // The first dip is under the front hub as a ride starts, and the others pass through there.
  (lens, under_front_hub) = (side_lens(tab), Point(0.0, -0.31))
  expect lens.ink_at(under_front_hub) == gold
  tab.key_down("right")
  wait(3s)
  for _ in 0..20 {
    wait(100ms)
    expect lens.ink_at(under_front_hub) != gold
  }
}

// A hub is gold with a black pin.
fn hubs_are_level(lens: Lens) -> Bool {
  [-1.7627, 0.0].all(x => {
    [0.048, 0.0, -0.048].map(up => lens.ink_at(Point(x, 0.7071 + up))) == [gold, black, gold]
  })
}

test "the hubs are drawn dead level on the smooth line, and not off it" {
  tab = open_page("/?ring=1")
  for _ in 0..12 {
    wait(200ms)
    expect hubs_are_level(side_lens(tab))
  }

  set_off(tab)
  tab.key_down("right")
  wait(4s)
  expect not hubs_are_level(side_lens(tab))
}

// Each hump has its true height, and is gold just if it's within 4% of a side. The red ones that
// haven't been passed say which way they're wrong.
fn expect_humps(lens: Lens, road: Road) {
  for hump in road.humps.filter(it => lens.shows(it.middle(), 0.05)) {
    (x, top) = (hump.middle(), hump.height_at(hump.middle()))
    expect lens.ink_at(Point(x, top - 0.015)) == black
    expect lens.ink_at(Point(x, top - 0.05))
      == if 9600 <= hump.crossing.length <= 10_400 { gold } else { red }
    expect lens.sign_on(hump) == match hump.crossing.length {
      0..=9599 if hump.right() > 0.0 => "-"
      10_401..=20_000 if hump.right() > 0.0 => "+"
      else => ""
    }
  }
}

// Reads the sign on a hump's face, from its middle and from just above the bar of a minus.
fn Lens.sign_on(self, hump: Hump) -> Text {
  match [-0.04, 0.08].map(y => @ink_at(Point(hump.middle(), y)) == paper) {
    [true, true] => "+"
    [true, false] => "-"
    else => ""
  }
}

// The hub is on the axle, and the tire's lower edges are those of the square that the road holds
// up.
fn expect_wheel(lens: Lens, road: Road, wheel: Wheel) {
  expect lens.ink_at(wheel.axle) == black
  expect lens.ink_at(wheel.axle.plus(Point(0.0, 0.048))) == gold
  for index in 0..4 {
    for share in [0.2, 0.5, 0.8] {
      edge = wheel.corner(index).toward(wheel.corner(index + 1), share)
      if edge.y > wheel.axle.y - 0.2 { continue }
      expect [0.83, 0.96].map(reach => lens.ink_at(wheel.axle.toward(edge, reach))) == [red, black]

      // A tire that was drawn too fat would hide the gap that a miss leaves.
      outside = wheel.axle.toward(edge, 1.05)
      hump = road.humps.last_where(it => it.left <= outside.x) else panic("the road is too short")
      if outside.y > hump.height_at(outside.x) + 0.02 { expect lens.ink_at(outside) != black }
    }
  }
}

// A dip that has been passed has a gold star or a legible word, and one that's ahead has neither.
fn expect_verdicts(lens: Lens, road: Road) {
  for hump in road.humps.filter(it => lens.shows(it.right(), 0.16)) {
    inks =
      List.filled_by(31, step => lens.ink_at(Point(hump.right() + F64(step - 15) / 100.0, -0.32)))
    is_passed = hump.right() <= 0.0
    expect inks.has(gold) == (is_passed and hump.crossing.exit == 0)
    expect inks.has(paper) == (is_passed and hump.crossing.exit != 0)
    expect inks.has(black)
  }
}

// Behind the bicycle, the ribbon is where the axles were, and is gold just where they were in step.
// This gives how far it was seen to rise above the ruled line.
fn expect_ribbon(lens: Lens, road: Road) -> F64 {
  var highest = 0.0
  for hump in road.humps {
    is_in_step = hump.crossing.entry == 0 and hump.crossing.exit == 0
    for x in [0.1, 0.5, 0.9].map(share => mix(hump.left, hump.right(), share)) {
      if not lens.shows(x, 0.05) or x > -wheelbase - 0.75 { continue }
      axle = road.wheel_at(x).axle
      expect lens.ink_at(axle) == if is_in_step { gold } else { red }
      if axle.y > level + 0.05 { expect lens.ink_at(Point(x, level)) == maroon }
      highest = max(highest, axle.y - level)
    }
  }

  highest
}

// Everyone has a red or gold badge on the chest, where the tent behind them has only pale inks.
fn expect_troupe(lens: Lens, act: Act) {
  for figure in act.figures() {
    chest = figure.hips.plus(Point(0.0, 0.285 * figure.size()).turned(figure.lean))
    expect [red, gold].has(lens.ink_at(chest))
  }
}

// This gives the ribbon's greatest rise. Any over 0.05 takes it clear of the ruled line.
fn expect_scene(lens: Lens, act: Act) -> F64 {
  road = act.road()
  expect_humps(lens, road)
  expect_wheel(lens, road, road.wheel_at(0.0))
  expect_wheel(lens, road, road.wheel_at(-wheelbase))
  expect_verdicts(lens, road)
  expect_troupe(lens, act)
  expect_ribbon(lens, road)
}

test "a stray's misfits show in the humps, the wheels, the words and the ribbon" {
  set_time_limit(120s)
  astray = each(Steer.inward, Steer.outward)
  tab = open_page("/?ring=1", device: :small_window)
  act = ride_and_pause(tab, ride => if ride.humps < 6 { astray } else { none })
  look_closely(tab, 1400, 660)
  expect expect_scene(side_lens(tab), act) > 0.05
}

test "a slight miss shows in the side view, even on the gold humps that follow it" {
  set_time_limit(120s)
  tab = open_page("/?ring=1", device: :small_window)
  act = ride_and_pause(tab, ride => match ride.humps {
    0 => Steer.straight
    1..=4 => if ride.length_ahead(1) > 10_300 { Steer.inward } else { Steer.straight }
    else => none
  })

  clinks = act.road().humps.filter(it => it.number is 1..=2).map(it => it.crossing)
  expect clinks[0].exit == 409 and clinks[1].length <= 10_400 and clinks[1].exit != 0
  look_closely(tab, 1400, 660)
  _ = expect_scene(side_lens(tab), act)
}

test "as a Gala starts, the third hump is red, and tells whether it's too long or too short" {
  set_time_limit(120s)
  (number, sign) = each((412, "+"), (77, "-"))
  tab = open_page("/?ring={number}&show=gala", device: :small_window)
  tab.click("Ride!")
  look_closely(tab, 1400, 660)
  lens = side_lens(tab)
  humps = Act(number, show: :gala).road().humps.filter(it => it.number is 0..=2)
  expect humps.map(it => lens.ink_at(Point(it.left + 0.1, -0.1))) == [gold, gold, red]
  expect humps.map(it => lens.sign_on(it)) == ["", "", sign]
}

// Ring 77's Matinée on a narrow phone, paused after a second and a half with hands off.
fn pause_on_phone() -> (BrowserTab, Act) {
  tab = open_page("/?ring=77&show=matinee", device: :small_window)
  set_off(tab)
  wait(1500ms)
  tab.press("p")
  look_closely(tab, 344, 866)
  var act = Act(77, show: :matinee)
  act.advance(1500.0, :player(:straight))
  (tab, act)
}

test "on a narrow phone, each minus ahead is half a side wide, and has red above and below it" {
  set_time_limit(120s)
  (tab, act) = pause_on_phone()

  // The picture is 8.2 matching humps wide.
  box = side_extent(tab)
  lens = side_lens(tab, sides_high: 8.2 * 0.8814 * box.height / box.width)
  ahead = act.road().humps.filter(it => it.left > 0.0 and lens.shows(it.middle(), 0.26))
  expect ahead.size == 3
  for hump in ahead {
    for x in [-0.24, 0.0, 0.24].map(it => hump.middle() + it) {
      expect [-0.145, -0.04, 0.06].map(y => lens.ink_at(Point(x, y))) == [red, paper, red]
    }
  }
}

test "the close-up has the rider's feet on the pedals, and legs above them" {
  set_time_limit(120s)
  (tab, act) = pause_on_phone()
  lens = close_up_lens(tab)
  expect [false, true].map(is_near => lens.ink_at(act.bicycle().pedal(is_near))) == [maroon, maroon]

  // The rider's shorts are red.
  rider = act.figures()[0]
  expect lens.ink_at(rider.hips.plus(rider.legs[1].root.toward(rider.legs[1].joint, 0.3))) == red
}

test "under a tall tower, the close-up shows the front wheel meeting the road" {
  set_time_limit(4m)
  tab = open_page("/?ring=1", device: :small_window)
  act = ride_and_pause(tab, ride => match ride.humps {
    0..=96 => steering.cue(ride)
    97..=101 => Steer.outward
    else => none
  })

  expect act.ride.acrobats() == 3 and act.ride.wobble > 0
  look_closely(tab, 1280, 800)
  expect expect_scene(side_lens(tab, sides_high: 6.7), act) > 0.05

  (lens, road) = (close_up_lens(tab), act.road())
  expect_humps(lens, road)
  expect_wheel(lens, road, road.wheel_at(0.0))
  expect_verdicts(lens, road)
  expect lens.ink_at(Point(0.9, level)) == maroon
}

test "the poster shows the frozen tumble, over the very clunks that caused it" {
  set_time_limit(120s)
  var act = Act(1)
  while not act.is_frozen() { act.advance(100.0, :player(:inward)) }

  tab = open_page("/?ring=1", device: :small_window)
  set_off(tab)
  fall_off(tab)
  look_closely(tab, 1280, 800)
  lens = plate_lens(tab, act)
  expect_troupe(lens, act)
  expect_humps(lens, act.road())
  expect_verdicts(lens, act.road())
  expect_wheel(lens, act.road(), act.bicycle().front)
}

// Where the smooth line of ring 1 meets a hump.
fn on_line(hump: Int) -> Point { on_floor(Ring(1).dip_angles(0)[hump], Ring(1).line_at(hump)) }

test "the ring shows the smooth line only where it has been found" {
  tab = open_page("/?ring=1")
  wait(8s)
  expect [2, 5, 8].all(hump => ring_lens(tab).ink_at(on_line(hump)) == gold)
  expect ring_lens(tab).ink_at(on_line(26)) != gold
  set_off(tab)
  expect ring_lens(tab).ink_at(on_line(5)) != gold
}

test "the ring shows where the rider is, and a dot for each hump that strayed" {
  set_time_limit(120s)
  astray = each(Steer.inward, Steer.outward)
  tab = open_page("/?ring=1", device: :small_window)
  act = ride_and_pause(tab, ride => if ride.humps < 4 { astray } else { none })
  look_closely(tab, 1280, 800)
  lens = ring_lens(tab)

  dips = act.ride.ring.dip_angles(0)
  for hump in 1..=2 {
    radius = act.marks[hump].strayed_to else panic("hump {hump} wasn't strayed on")
    expect lens.ink_at(on_floor(dips[hump], radius)) == red
  }

  // The rider's gold badge is on a red chest, over the saddle.
  rider = act.figures()[0]
  floor = on_floor(mix(dips[4], dips[5], act.ride.share_of_hump()), act.ride.radius)
  hips = floor.plus(Point(0.0, rider.hips.y))
  chest = [Point(0.0, 0.28), Point(-0.11, 0.39)]
  expect chest.map(spot => lens.ink_at(hips.plus(spot.turned(rider.lean)))) == [gold, red]
}

// Obeys the cue up to this many humps.
fn ride_to(tab: BrowserTab, edit act: Act, humps: Int) {
  ride_by_keys(tab, edit act, ride => if ride.humps < humps { steering.cue(ride) } else { none })
}

test "a Gala's pictures show its tenth lap's layout and whole tower, and its poster all eleven" {
  set_time_limit(15m)
  tab = open_page("/?ring=412&show=gala", device: :small_window)
  var act = Act(412, show: :gala)
  set_off(tab)
  ride_to(tab, edit act, 298)
  tab.press("p")
  look_closely(tab, 1280, 800)
  expect_troupe(side_lens(tab, sides_high: 12.1), act)

  // The stars are those of this lap alone, and the wedges are this lap's.
  (lens, dips) = (ring_lens(tab), act.ride.ring.dip_angles(288))
  for hump in [0, 2, 4, 20, 25, 30] {
    expect (lens.ink_at(on_floor(dips[hump], act.ride.ring.line_at(288 + hump))) == gold)
      == (hump < 10)
  }

  for hump in 18..31 {
    inks =
      [0.2, 0.8].map(share => lens.ink_at(on_floor(mix(dips[hump], dips[hump + 1], share), 1350)))
    expect inks == [if hump % 2 == 0 { straw } else { paper }; 2]
  }

  tab.resize(400, 330, pixel_ratio: 1.0)
  tab.press("p")
  wait(1s)
  ride_to(tab, edit act, 320)
  act.advance(2000.0, :player(:straight))
  wait(2s)
  look_closely(tab, 1280, 800)
  expect tab.is_visible("A triumph!") and act.figures().size == 11
  poster = plate_lens(tab, act)
  expect_troupe(poster, act)

  // The humps past the finish would be red, but the poster has only gold ones, with no sign.
  expect act.road().humps.any(it => it.crossing.length < 9600 and poster.shows(it.middle(), 0.1))
  for hump in act.road().matching_ahead().humps.filter(it => poster.shows(it.middle(), 0.3)) {
    for (across, y) in [(0.0, 0.1), (0.0, -0.04), (-0.2, -0.1), (0.2, -0.1)] {
      expect poster.ink_at(Point(hump.middle() + across, y)) == gold
    }
  }
}
