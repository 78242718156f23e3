import ./crossing { Miss, perfect }
import ./ring { Length, Ring, RingNumber }
import ./steering
import ./testing/acts { act_after, ride_until }

fn road_of(crossings: [Crossing]) -> Road {
  var humps = List<Hump>(), start = 0
  for number, hump in crossings {
    humps.push(Hump { number, left: width_of(start), crossing: hump })
    start += hump.length
  }

  Road { humps }
}

// This finds the gap between a wheel and the road the slow way, from points all round its edge.
fn gap_under(wheel: Wheel, road: Road) -> F64 {
  var gap = F64.infinity()
  for index in 0..4 {
    for step in 0..200 {
      spot = wheel.corner(index).toward(wheel.corner(index + 1), F64(step) / 200.0)
      hump = road.humps.last_where(it => it.left <= spot.x) else panic("the road is too short")
      gap = min(gap, spot.y - hump.height_at(spot.x))
    }
  }

  gap
}

test "a hump is drawn as long as the rules say, from dip to dip" (length: Length) {
  hump = Hump { number: 0, left: 0.0, crossing: Crossing(0, length) }
  var measured = 0.0, previous = Point {}
  for step in 1..=500 {
    x = hump.right() * F64(step) / 500.0
    measured += (x - previous.x).hypot(hump.height_at(x) - previous.y)
    previous = Point(x, hump.height_at(x))
  }

  expect measured.is_near(F64(length) / 10_000.0, 1e-5) and previous.y.is_near(0.0, 1e-12)
}

test "the axle is dead level at every position on a matching hump, whatever its neighbors" {
  neighbor = Crossing { ..perfect, length: each(4000, 10_000, 20_000) }
  road = road_of([neighbor, neighbor, perfect, neighbor, neighbor])
  for progress in 0..=side {
    wheel = road.wheel_at(road.humps[2].left + width_of(progress))
    expect wheel.axle.y.is_near(0.7071067811865476, 1e-12)
  }
}

test "both axles are dead level for a whole lap of the smooth line" (number: RingNumber) {
  var ride = Ride(Ring(number))
  while ride.acrobats() == 0 {
    for _ in 0..97 { steering.tick_along_line(edit ride) }
    road = Road([perfect; 4], ride)
    expect road.wheel_at(0.0).axle.y.is_near(level, 1e-12)
    expect road.wheel_at(-wheelbase).axle.y.is_near(level, 1e-12)
  }
}

test "a wheel always touches the road, and never sinks in" (
  entry: Miss,
  lengths: [Length; 7],
  along: u8,
) {
  var crossings = List<Crossing>()
  for length in lengths {
    crossings.push(Crossing(crossings.last()?.exit else entry, length))
  }

  road = road_of(crossings)
  x = mix(road.humps[3].left, road.humps[3].right(), F64(along) / 255.0)
  expect -1e-9 < gap_under(road.wheel_at(x), road) < 1e-4
}

test "even the smallest miss lifts the axle by a fiftieth of a side" {
  miss = each(401, -401, 3000, -3000)
  road = road_of([Crossing(miss, side); 4])
  expect road.wheel_at(road.humps[2].left).axle.y > level + 0.02
}

test "a wheel doesn't jump as it passes from one hump to the next" (
  entry: Miss,
  first: Length,
  second: Length,
) {
  before = Crossing(entry, first)
  road = road_of([perfect, before, Crossing(before.exit, second), perfect])
  dip = road.humps[2].left
  (leaving, entering) = (road.wheel_at(dip - 1e-9), road.wheel_at(dip + 1e-9))
  expect leaving.angle.is_near(entering.angle, 1e-6)
  expect leaving.axle.y.is_near(entering.axle.y, 1e-6)
}

test "a bump starts from nothing where a wheel falls out of step" (length: Length) {
  near_match = Crossing(0, each(9600, 10_400))
  road = road_of([perfect, near_match, Crossing(0, length), perfect])
  expect road.bump_at(road.humps[2].left - 0.1) == 0.0
  expect road.bump_at(road.humps[2].left + 1e-9).is_near(0.0, 1e-6)
}

test "a hump that only nearly matches moves the axle by under a hundredth of a side" (along: u8) {
  road = road_of([Crossing(0, each(9600, 10_400)); 5])
  x = mix(road.humps[2].left, road.humps[2].right(), F64(along) / 255.0)
  expect road.wheel_at(x).axle.y.is_near(level, 0.01)
}

test "past a Gala's finish, the road can be made to match without changing what was ridden" {
  var act = act_after(412, humps: 318, show: :gala)
  is_astray = each(false, true)
  ride_until(edit act, if is_astray { :player(:inward) } else { :understudy }, it => it.is_over())

  (real, humps) = (act.road().humps, act.road().matching_ahead().humps)
  expect act.ride.has_triumphed() and humps.map(it => it.number) == real.map(it => it.number)
  expect humps.filter(it => it.number <= 320) == real.filter(it => it.number <= 320)
  expect humps.all(it => it.crossing.length == side) == not is_astray
  for index, hump in humps {
    if hump.number > 320 {
      expect hump.crossing.length == side and hump.left == humps[index - 1].right()
    }
  }
}
