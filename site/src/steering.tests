import ./act { Act }
import ./ride { ticks_per_second }
import ./ring { RingNumber, humps_per_lap, ring_count }

// A person can't change keys at every tick. This one holds each choice for a tenth of a second.
fn hold(edit ride: Ride, steer: Steer) {
  for _ in 0..ticks_per_second / 10 { ride.tick(steer) }
}

test "slow fingers that obey the cue ride twelve laps without a clunk, in every ring" {
  set_time_limit(5m)
  for number in 1..=ring_count {
    var ride = Ride(Ring(number))
    while ride.acrobats() < 12 and ride.wobble == 0 { hold(edit ride, cue(ride)) }

    expect (number, ride.wobble, ride.silky_humps) == (number, 0, 12 * humps_per_lap)
  }
}

// This knows only whether the next hump is gold, too short or too long.
fn read_road(ride: Ride) -> Steer {
  length = ride.length_ahead(1)
  if length > 10_400 { :inward } else if length < 9600 { :outward } else { :straight }
}

test "slow fingers that steer by the road win the Gala without a clunk, in every ring" {
  set_time_limit(5m)
  for number in 1..=ring_count {
    var ride = Act(number, show: :gala).ride
    while not ride.is_over() { hold(edit ride, read_road(ride)) }

    expect (number, ride.has_triumphed(), ride.silky_humps) == (number, true, 320)
  }
}

fn expect_recovery(number: RingNumber, astray: Steer) {
  var ride = Ride(Ring(number))
  while ride.humps < 4 { hold(edit ride, astray) }

  expect ride.wobble > 0
  expect cue(ride).steps == -astray.steps

  while ride.humps < humps_per_lap {
    hold(edit ride, cue(ride))
    expect not ride.has_fallen()
    if ride.humps >= 16 { expect ride.crossing.entry == 0 and ride.crossing.exit == 0 }
  }
}

test "the cue brings a stray back into step within twelve humps, to stay" (number: RingNumber) {
  expect_recovery(number, each(:inward, :outward))
}

test "the cue brings a stray back even where the line runs from the rider, and then doubles back" {
  expect_recovery(2999, :inward)
}
