// Which way to steer, and the proof that every ring's smooth line can be steered.
import ./crossing { Crossing, catch_width, perfect }
import ./playbill { Show }
import ./ride { Ride, Steer }
import ./ring { Ring, side }

// The advice that the player is given.
pub fn cue(ride: Ride) -> Steer {
  spec miss = Crossing(ride.crossing.exit, ride.ring.hump_length(ride.humps + 1, ride.radius)).exit
  claim (result == :inward) == (miss > 0) and (result == :outward) == (miss < 0)

  if ride.aim() > catch_width { return :inward }
  if ride.aim() < -catch_width { return :outward }
  :straight
}

// How a rider who knew the ring by heart would steer.
pub fn follow_line(ride: Ride) -> Steer {
  line = ride.ring.line_at(ride.humps + 1)
  if ride.radius > line { return :inward }
  if ride.radius < line { return :outward }
  :straight
}

// The wheel is in step on a matching hump, the tower is still, and there is time to steer to the
// next hump's line. The tick that reaches that hump steers too, so it can take the last step.
spec fn is_on_line(ride: Ride) -> Bool {
  // A proof's numbers have no limit, but `line_at` takes an Int.
  next_hump = min(ride.humps + 1, Int.max_value())
  steps_to_go = (ride.ring.line_at(next_hump) - ride.radius).abs()
  has_time = (steps_to_go - 1) * ride.speed() < side - ride.progress
  ride.crossing == perfect and ride.wobble == 0 and has_time
}

// Together, these two say that `follow_line` keeps a ride perfect in any ring, for ever or until
// its triumph.
pub proof fn starts_on_line(ring: Ring, show: Show) { claim is_on_line(Ride(ring, show: show)) }

pub fn tick_along_line(edit ride: Ride) {
  claim if is_on_line(old ride) { is_on_line(ride) }

  // It doesn't get there by standing still, by swerving as no player can, or by changing the ring.
  claim if is_on_line(old ride) and not old ride.has_triumphed() {
    ride.humps > old ride.humps or ride.progress > old ride.progress
  }

  claim (ride.radius - old ride.radius).abs() <= 1 and identical(ride.ring, old ride.ring)
  claim if is_on_line(old ride) and ride.humps > old ride.humps {
    ride.radius == ride.ring.line_at(ride.humps)
  }

  ride.tick(follow_line(ride))
}
