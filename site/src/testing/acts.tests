// Rides an act without a page, to wherever a test needs it.
import ../act { Act, Rider }
import ../playbill { Show }
import ../ride { Ride, Steer }
import ../ring { RingNumber }

// A frame of 4 ms has at most one tick, so the act stops in the very tick that it's done. A longer
// one stops it a little later, as a real screen would.
pub fn ride_until(edit act: Act, rider: Rider, is_done: fn(Ride) -> Bool, frame_ms: F64 = 4.0) {
  while not is_done(act.ride) { act.advance(frame_ms, rider) }
}

// An act that the understudy has ridden for this many laps, and then this many humps.
pub fn act_after(
  number: RingNumber,
  laps: Int = 0,
  humps: Int = 0,
  show: Show = :evening,
  frame_ms: F64 = 4.0,
) -> Act {
  var act = Act(number, show: show)
  ride_until(edit act, :understudy, it => it.humps >= 32 * laps + humps, frame_ms: frame_ms)
  act
}

pub type TowerHumps = Int where 0 <= it < 11 * 32

// Rides the line for a while, then holds each swerve for a second, and the last until the ride has
// frozen. Each frame is checked, unless its top acrobat is past the tenth or still leaping in.
pub fn check_tower_frames(
  take act: Act,
  smooth_humps: TowerHumps,
  swerves: [Steer],
  check: fn(Act),
) {
  ride_until(edit act, :understudy, it => it.humps >= smooth_humps or it.is_over(), frame_ms: 100.0)

  var frame = 0
  while not act.is_frozen() and act.ride.acrobats() <= 10 {
    act.advance(50.0, :player(swerves[min(frame / 20, swerves.size - 1)]))
    frame += 1
    if act.tower_height() == F64(act.ride.acrobats()) { check(act) }
  }
}
