import ./ride { ticks_per_second }
import ./ring { RingNumber, humps_per_lap }

// A person can't change keys at every tick. This one holds each choice for a tenth of a second.
fn hold(edit ride: Ride, steer: Steer) {
  for _ in 0..ticks_per_second / 10 { ride.tick(steer) }
}

test "slow fingers that obey the cue ride twelve laps without a clunk" (number: RingNumber) {
  var ride = Ride(Ring(number))
  while ride.acrobats() < 12 {
    hold(edit ride, cue(ride))
    expect ride.wobble == 0
  }

  expect ride.silky_humps == 12 * humps_per_lap
}

test "the cue brings a stray back into step within a third of a lap" (number: RingNumber) {
  astray = each(Steer.inward, Steer.outward)
  var ride = Ride(Ring(number))
  while ride.humps < 4 { hold(edit ride, astray) }
  expect ride.wobble > 0
  expect cue(ride).steps == -astray.steps

  while ride.humps < 15 and not ride.has_fallen() { hold(edit ride, cue(ride)) }
  expect ride.crossing.entry == 0 and ride.crossing.exit == 0
}
