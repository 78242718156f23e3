import ./testing/acts { act_after, ride_until }

test "a ride goes the same way at any frame rate" {
  var smooth = Act(3), choppy = Act(3)
  for _ in 0..480 { smooth.advance(6.25, :player(:outward)) }
  for _ in 0..30 { choppy.advance(100.0, :player(:outward)) }
  expect smooth == choppy and smooth.seconds() == 3.0
}

test "the road keeps the humps that were ridden, each joined to the next" (steers: [Steer; 8]) {
  var act = Act(3), ridden = Map<Int, Crossing>()
  for steer in steers {
    for _ in 0..5 {
      ridden[act.ride.humps] = act.ride.crossing
      act.advance(100.0, :player(steer))
    }
  }

  humps = act.road().humps
  for number, hump in ridden {
    expect humps.any(it => it.number == number and it.crossing == hump)
  }

  for index in 1..humps.size {
    expect humps[index].left.is_near(humps[index - 1].right(), 1e-9)
    expect humps[index].crossing.entry == humps[index - 1].crossing.exit
  }
}

test "a find stays marked, but a stray is forgotten once the line is found there" {
  var act = Act(3)
  ride_until(edit act, :player(:outward), it => it.humps == 2)
  expect act.marks[..4].map(it => it.is_found) == [true, false, false, false]
  expect act.marks[2].strayed_to == act.ride.radius and act.marks[3].strayed_to is none

  act = act_after(3, laps: 1)
  expect act.marks.all(it => it == Mark { is_found: true })
  ride_until(edit act, :player(:outward), it => it.humps == 34)
  expect act.marks[2] == Mark { is_found: true, strayed_to: act.ride.radius }
  while act.ride.humps < 66 { act.advance(4.0, :player(steering.cue(act.ride))) }
  expect act.marks[2] == Mark { is_found: true }
}

test "the humps shown ahead are those that the bicycle meets if it steers no further" (
  number: RingNumber,
  swerve: Steer,
) {
  var act = Act(number)
  act.advance(800.0, :player(swerve))
  for shown in act.road().humps.filter(it => it.number > act.ride.humps)[..8] {
    ride_until(edit act, :player(:straight), it => it.humps == shown.number)
    expect act.ride.crossing == shown.crossing
  }
}

test "a jolt comes as the front axle is over a dip, with its corner visibly out of it" (
  number: RingNumber,
  steers: [Steer; 8],
) {
  var act = Act(number)
  for tick in 0..1000 {
    (humps, wobble) = (act.ride.humps, act.ride.wobble)
    act.advance(4.0, :player(steers[tick / 125]))
    if act.ride.humps == humps { continue }

    // This measures the shapes that are drawn, and asks the rules only whether there was a jolt.
    road = act.road()
    dip = road.humps.map(it => it.left).min_by(x => x.abs()) else panic("there's no road")
    expect -0.01 < dip <= 0.0
    wheel = road.wheel_at(dip)
    gaps = List.filled_by(4, index => (wheel.corner(index).x - dip).hypot(wheel.corner(index).y))
    if act.ride.wobble > wobble {
      expect gaps.all(gap => gap > 0.03)
    } else {
      expect gaps.any(gap => gap < 1e-9)
    }
  }
}

fn digest(so_far: u32, numbers: [Int]) -> u32 {
  var hash = so_far
  for number in numbers { hash = hash *% 31 +% u32.wrap(number) }

  hash
}

// A link holds only a ring's number, and the line is drawn from that. So a change to the waves, or
// to the random numbers behind them, would send every shared link to a different line. This is the
// digest of two laps in all 9,999 rings, and may change only if that's intended.
test "every ring's line has its fingerprint, so a shared link keeps its ring" {
  set_time_limit(120s)
  var lines: u32 = 0
  for number in 1..=ring.ring_count {
    laid = Act(number).ride.ring
    lines = digest(lines, List.filled_by(64, hump => Int(laid.line_at(hump))))
  }

  expect lines == 589_856_632
}

// Saved records and posters can be compared only while a ride is just as hard. These are digests of
// every tick, with a stray in most laps, so they catch any change to the speed, the steering, the
// jolts, the forgiveness or the sway. They may change only along with one of those rules.
test "nine laps of each show have their fingerprint, so the same keys give the same ride" {
  set_time_limit(120s)
  (show, fingerprint) =
    each((Show.matinee, 950_676_237), (Show.evening, 2_315_863_926), (Show.gala, 2_486_469_594))
  var rides: u32 = 0
  for number in [1, 77, 412, 9999] {
    var act = Act(number, show: show)
    while act.ride.humps < 9 * 32 {
      is_astray = act.ride.humps % 40 == 7
      act.advance(4.0, :player(if is_astray { :outward } else { steering.cue(act.ride) }))
      now = act.ride
      expect not now.has_fallen()
      rides = digest(rides, [now.radius, now.humps, now.silky_humps, now.progress, now.wobble])
      rides = digest(rides, [act.sway])
    }
  }

  expect rides == fingerprint
}

// Rides until it's done, and gives the seconds that took on the clock.
fn time_until(edit act: Act, rider: Rider, is_done: fn(Ride) -> Bool) -> Text {
  var ms = 0.0
  while not is_done(act.ride) {
    act.advance(2.0, rider)
    ms += 2.0
  }

  (ms / 1000.0).to_fixed(1)
}

test "with hands off in ring 412, every show falls at the same dip" {
  (show, seconds) = each((Show.matinee, "20.4"), (Show.evening, "13.6"), (Show.gala, "13.6"))
  var act = Act(412, show: show)
  expect time_until(edit act, :player(:straight), it => it.has_fallen()) == seconds
  expect (act.ride.acrobats(), act.ride.humps, act.ride.silky_humps) == (0, 22, 2)
}

test "the first lap on the line takes half as long again in a Matinée" {
  (show, seconds) = each((Show.matinee, "28.2"), (Show.evening, "18.8"), (Show.gala, "18.8"))
  var act = Act(412, show: show)
  expect time_until(edit act, :understudy, it => it.humps == 32) == seconds
}

test "on the line, the ninth to twelfth laps are each quicker than the last" {
  (show, laps) = each(
    (Show.evening, ["12.8", "12.3", "11.9", "11.4"]),
    (Show.matinee, ["19.2", "18.5", "17.8", "17.1"]),
  )

  var act = act_after(each(412, 77), laps: 8, show: show)
  for index, seconds in laps {
    expect time_until(edit act, :understudy, it => it.acrobats() == 9 + index) == seconds
  }
}

test "on the line, nine laps of an Evening take 139.3 seconds, and twelve take 174.9" {
  (show, humps, seconds) =
    each((Show.evening, 288, "139.3"), (Show.evening, 384, "174.9"), (Show.matinee, 384, "262.3"))
  var act = Act(each(412, 77), show: show)
  expect time_until(edit act, :understudy, it => it.humps == humps) == seconds
  expect act.ride.silky_humps == humps
}

test "with hands off after eleven laps, the fall comes at the twelfth lap's pace" {
  (show, seconds) = each((Show.matinee, "3.6"), (Show.evening, "2.4"))
  var act = act_after(412, laps: 11, show: show)
  expect time_until(edit act, :player(:straight), it => it.has_fallen()) == seconds
  expect (act.ride.acrobats(), act.ride.humps, act.ride.silky_humps) == (11, 357, 354)
}

test "a Matinée looks just like an Evening that's played back slowly" (
  number: RingNumber,
  steers: [Steer; 12],
) {
  var slow = Act(number, show: :matinee), quick = Act(number)
  for steer in steers {
    slow.advance(900.0, :player(steer))
    quick.advance(600.0, :player(steer))
    expect (slow.ride.radius, slow.ride.wobble) == (quick.ride.radius, quick.ride.wobble)
    expect slow.road() == quick.road() and slow.marks == quick.marks
    if quick.ride.has_fallen() { return }
    expect slow.figures() == quick.figures()
  }
}

test "only a Gala sweeps its stars away as a lap begins" {
  (show, stars) = each((Show.matinee, 32), (Show.evening, 32), (Show.gala, 1))
  var act = Act(412, show: show)
  for lap in 1..10 {
    ride_until(edit act, :understudy, it => it.humps == 32 * lap - 1)
    expect act.marks.count(it => it.is_found) == 32
    ride_until(edit act, :understudy, it => it.humps == 32 * lap)
    expect act.marks.count(it => it.is_found) == stars
  }
}

test "a Gala sweeps away the dots of its strays as a lap begins" {
  var act = act_after(412, humps: 28, show: :gala)
  ride_until(edit act, :player(:outward), it => it.humps == 31)
  expect act.marks.count(it => it.strayed_to is not none) == 3
  ride_until(edit act, :player(:outward), it => it.humps == 32)
  expect act.marks[0] == Mark { strayed_to: act.ride.radius }
  expect act.marks[1..].all(it => it == Mark {})
}

test "the humps seen beyond a Gala's starting line are already the next lap's" {
  var gala = Act(412, show: :gala), evening = Act(412)
  gala.advance(18_000.0, :understudy)
  evening.advance(18_000.0, :understudy)
  beyond = gala.road().humps.filter(it => it.number is 32..=39)
  expect gala.ride.humps == 30 and beyond != evening.road().humps.filter(it => it.number is 32..=39)
  for shown in beyond {
    ride_until(edit gala, :player(:straight), it => it.humps == shown.number)
    expect gala.ride.crossing == shown.crossing
  }
}

test "a Gala that's ridden on its lines triumphs at 151.6 seconds, and keeps its last stars" {
  var act = Act(412, show: :gala)
  expect time_until(edit act, :understudy, it => it.is_over()) == "151.6"
  expect act.ride.has_triumphed() and act.ride.silky_humps == 320 and not act.is_frozen()
  act.advance(1800.0, :player(:inward))
  expect act.is_frozen() and act.tumble() is none and act.marks.all(it => it.is_found)
}

test "a Matinée and an Evening ride on past 320 humps" {
  var act = Act(412, show: each(:matinee, :evening))
  act.advance(240_000.0, :understudy)
  expect act.ride.humps > 330 and not act.ride.is_over()
}
