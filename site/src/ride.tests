import ./steering

fn ride_for(edit ride: Ride, ticks: Int, steer: Steer) {
  for _ in 0..ticks { ride.tick(steer) }
}

// The next tick brings this ride's corner down.
fn about_to_land(humps: Int, miss: Miss, wobble: Int) -> Ride {
  require humps >= 0 and 0 <= wobble < breaking_point
  require miss == 0 or miss.abs() > catch_width

  landing = Crossing { ..perfect, exit: miss }
  Ride { ..Ride(Ring(1)), humps, crossing: landing, progress: side - 1, wobble }
}

test "steering moves a step each tick, and stops at the curb and the rail" {
  var ride = Ride(Ring(1))
  start = ride.radius
  ride_for(edit ride, 30, :outward)
  ride_for(edit ride, 30, :straight)
  expect ride.radius == start + 30
  ride_for(edit ride, 700, :outward)
  expect ride.radius == 1400
  ride_for(edit ride, 900, :inward)
  expect ride.radius == 600
}

test "the same miss shakes a taller tower more" {
  (humps, wobble) = each((5, 2000), (37, 3000), (165, 7000))
  var ride = about_to_land(humps, each(1000, -1000), 0)
  ride.tick(:straight)
  expect (ride.wobble, ride.humps, ride.silky_humps) == (wobble, humps + 1, 0)
}

test "the smallest clunk doesn't fell even a very tall tower" {
  (acrobats, wobble) = each((13, 6015), (40, 16_842), (247, 99_849))
  var ride = about_to_land(acrobats * humps_per_lap, each(401, -401), 0)
  ride.tick(:straight)
  expect ride.wobble == wobble and not ride.has_fallen()
}

test "a corner in its dip calms the tower" {
  var ride = about_to_land(5, 0, 10_000)
  ride.tick(:straight)
  expect (ride.wobble, ride.humps, ride.silky_humps) == (7500, 6, 1)
}

test "a lap earns an acrobat, unless its last dip brings the tower down" {
  var steady = about_to_land(31, 1000, 97_999), shaky = about_to_land(31, 1000, 98_000)
  steady.tick(:straight)
  shaky.tick(:straight)
  expect steady.acrobats() == 1 and not steady.has_fallen()
  expect shaky.acrobats() == 0 and shaky.has_fallen()
}

test "a Gala's last corner is a fall if it fills the bar, and otherwise a triumph" {
  (wobble, ending) = each((89_000, (true, false, 9, 319)), (88_999, (false, true, 10, 320)))
  var ride = Ride { ..about_to_land(319, each(1000, -1000), wobble), show: :gala }
  ride.tick(:straight)
  expect (ride.has_fallen(), ride.has_triumphed(), ride.acrobats(), ride.humps) == ending

  ended = ride
  ride_for(edit ride, 500, :outward)
  expect ride == ended
}

test "a rider who holds one course falls within two laps" (number: ring.RingNumber, steer: Steer) {
  var ride = Ride(Ring(number))
  while not ride.has_fallen() and ride.acrobats() < 2 { ride.tick(steer) }
  expect ride.has_fallen()
}

test "even the gentlest ring has to be steered" {
  var ride = Ride(Ring(1370))
  while not ride.has_fallen() and ride.acrobats() < 2 { ride.tick(:straight) }

  expect ride.has_fallen()
}

test "each of the first twelve laps is quicker than the one before" {
  var ride = Ride(Ring(1)), ticks = [0; 12]
  while ride.acrobats() < 12 {
    ticks[ride.acrobats()] += 1
    steering.tick_along_line(edit ride)
  }

  tenths = ticks.map(count => (10 * count + ticks_per_second / 2) / ticks_per_second)
  expect tenths == [188, 178, 168, 160, 152, 145, 139, 133, 128, 123, 119, 114]
}

// The worst bends of these rings are 50, 45 and 35 steps.
test "the bicycle stops gaining speed only once the ring's line would be too quick to steer" {
  (number, fastest_lap) = each((412, 34), (77, 39), (6511, 55))
  var ride = Ride(Ring(number))
  while ride.acrobats() < 70 {
    lap = ride.acrobats() + 1
    expect ride.speed() == 64 + 4 * min(lap, fastest_lap) and ride.crossing == perfect
    steering.tick_along_line(edit ride)
  }
}

// The page reads the keys only once a frame, so a line that needed them every tick would be no use.
test "at any ring's top speed, twenty changes of key a second can ride it without a clunk" {
  set_time_limit(120s)
  for number in 1..=ring.ring_count {
    var ride = Ride { ..Ride(Ring(number)), humps: 60 * humps_per_lap }
    top_speed = ride.speed()
    while ride.acrobats() < 62 and ride.wobble == 0 {
      ride_for(edit ride, 13, steering.follow_line(ride))
    }

    expect (number, ride.silky_humps, ride.speed()) == (number, 64, top_speed)
  }
}
