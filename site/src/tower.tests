import ./act { Act }
import ./ride { Steer }
import ./ring { RingNumber }
import ./steering
import ./testing/acts { act_after, ride_until }

test "on the smooth line, the tower stands straight and doesn't stir" {
  var act = act_after(5, laps: 4)
  act.advance(1500.0, :understudy)
  heights = act.figures().map(performer => performer.hips.y)
  expect heights.size == 5 and heights == heights.sorted()
  for _ in 0..100 {
    act.advance(68.0, :understudy)
    for story, performer in act.figures() {
      expect performer.lean.is_near(0.0, 1e-9) and performer.hips.y.is_near(heights[story], 1e-9)
    }
  }
}

test "a new acrobat leaps in from the wings, and lands over the rider" {
  var act = act_after(5, laps: 1)
  expect act.figures()[1].hips.x > 5.0
  act.advance(1500.0, :understudy)
  expect act.figures()[1].hips.x.is_near(act.figures()[0].hips.x, 1e-9)
}

test "a misfit throws each acrobat further than the one below" {
  var act = act_after(5, laps: 4), furthest = [0.0; 5]
  act.advance(1500.0, :understudy)
  upright = act.figures()[0].hips.x
  for _ in 0..100 {
    act.advance(20.0, :player(:outward))
    for story, performer in act.figures() {
      furthest[story] = max(furthest[story], (performer.hips.x - upright).abs())
    }
  }

  for story in 1..5 { expect furthest[story] > furthest[story - 1] }
}

// Everyone but an acrobat who is still somersaulting in, as a lap begins.
fn landed(act: Act) -> List<Figure> { act.figures()[..=(act.ride.humps - 2) / humps_per_lap] }

// The furthest that anyone leans in two seconds of the understudy's riding.
fn furthest_lean(edit act: Act) -> F64 {
  var furthest = 0.0
  for _ in 0..50 {
    act.advance(40.0, :understudy)
    for performer in landed(act) { furthest = max(furthest, performer.lean.abs()) }
  }

  furthest
}

test "a shaken tower rocks less as the wobble drains, and is still once it has gone" {
  var act = act_after(5, laps: 2)
  astray = each(Steer.inward, Steer.outward)
  ride_until(edit act, :player(astray), it => it.wobble >= 15_000)

  // Once the misfits are well behind both wheels, only the wobble is left to move the tower.
  silky_humps = act.ride.silky_humps
  while act.ride.silky_humps < silky_humps + 2 { act.advance(4.0, :player(steering.cue(act.ride))) }
  act.advance(3000.0, :understudy)

  var earlier = furthest_lean(edit act)
  expect act.ride.wobble > 0 and earlier > 0.02
  while act.ride.wobble > 0 {
    later = furthest_lean(edit act)
    expect later < earlier
    earlier = later
  }

  act.advance(100.0, :understudy)
  expect furthest_lean(edit act) < 1e-9
}

test "a tower of a hundred is as still on the smooth line as any other" {
  var act = act_after(5, laps: 100)
  act.advance(1000.0, :understudy)
  expect act.figures().size == 101 and furthest_lean(edit act) < 1e-9
}

test "a tall tower stands straight for a player who keeps the diamond on the gold" {
  var act = act_after(5, laps: 10)
  act.advance(1500.0, :understudy)
  for _ in 0..100 {
    act.advance(100.0, :player(steering.cue(act.ride)))
    expect act.ride.crossing.is_in_step() and act.ride.wobble == 0
    expect act.figures()[10].hips.x.is_near(act.figures()[0].hips.x, 0.01)
  }
}

type Laps = Int where 0 <= it <= 55

// Whatever makes anyone lean, the road has to show a missed dip for it. A jolt reaches the top of
// the tallest tower within eight humps.
fn expect_honest_lean(number: RingNumber, laps: Laps, nudges: [Steer; 8]) {
  var act = act_after(number, laps: laps, humps: 2, frame_ms: 100.0)
  var last_shaken: F64? = none
  for frame in 0..400 {
    steer = if frame % 50 < 8 { nudges[frame / 50] } else { steering.cue(act.ride) }
    act.advance(20.0, :player(steer))
    if act.ride.has_fallen() { return }

    // The sway eases to a stop within a tenth of a second of the bar emptying.
    if act.ride.wobble > 0 { last_shaken = act.seconds() }
    is_calm = last_shaken.map(time => act.seconds() - time > 0.1) else true
    is_upright = landed(act).all(performer => performer.lean.is_near(0.0, 1e-9))
    recent = act.road().humps.filter(it => act.ride.humps - 8 <= it.number <= act.ride.humps)
    if is_calm and recent.all(it => it.crossing.exit == 0) { expect is_upright }
    if act.ride.crossing.entry != 0 { expect not is_upright }
  }
}

test "however a tower is steered, it leans at a missed dip, and never without one" (
  number: RingNumber,
  laps: Laps,
  nudges: [Steer; 8],
) {
  expect_honest_lean(number, laps, nudges)
}

test "a tower leans only at a missed dip, even as another acrobat leaps on in a quick lap" {
  nudges: [Steer; 8] = [:inward, :inward, :outward, :outward, :inward, :inward, :outward, :inward]
  expect_honest_lean(9662, 27, nudges)
}

test "at a triumph the tenth acrobat leaps on, and even a shaken tower ends up standing straight" {
  var act = act_after(5, humps: 316, show: :gala)
  is_shaken = each(false, true)
  ride_until(edit act, if is_shaken { :player(:outward) } else { :understudy }, it => it.is_over())
  expect act.ride.has_triumphed() and (act.ride.wobble > 50_000) == is_shaken
  expect act.figures()[10].hips.x > 4.0
  while not act.is_frozen() { act.advance(100.0, :player(:outward)) }

  figures = act.figures()
  expect figures.size == 11 and figures.all(it => it.lean == 0.0 and not it.is_alarmed)
  for story in 1..=10 {
    feet = figures[story].hips.minus(Point(0.0, 0.54 * figures[story].size()))
    perch = figures[story - 1].perch()
    expect feet.x.is_near(perch.x, 1e-9) and feet.y.is_near(perch.y, 1e-9)
  }
}
