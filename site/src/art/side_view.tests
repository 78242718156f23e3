import ../playbill { Show }
import ../ride { Steer }
import ../ring { RingNumber }
import ../testing/acts { TowerHumps, act_after, check_tower_frames, ride_until }

// This far into a lap, the newest acrobat has landed.
const leap_humps = 2

test "wherever the wheels are small, the whole close-up is in the picture, and clear of them" {
  acrobats = each(0..=12)
  act = act_after(1, laps: acrobats, humps: leap_humps)
  for percent in 60..=300 {
    (camera, close_up) = frame(act, F64(percent) / 100.0)
    expect camera.left < -wheelbase - 0.71 and camera.right > 0.71 and camera.bottom < 0.0
    expect (close_up is none) == (acrobats < 3 and percent >= 76)
    area = close_up else continue
    expect camera.left < area.left and area.top < camera.top
    expect area.bottom > 1.8
  }
}

test "a picture of any shape shows two whole matching humps beyond the front axle, all the time" {
  var act = act_after(1, laps: each(0, 2, 3, 10), humps: leap_humps)
  for _ in 0..40 {
    act.advance(16.0, :understudy)
    next = act.road().humps.first_where(it => it.left > 0.0) else panic("there's no road ahead")
    for tenths in 3..=47 {
      (camera, _) = frame(act, F64(tenths) / 10.0)
      expect camera.right > next.left + 2.0 * 0.8814
    }
  }
}

test "the side view has room for ten acrobats" {
  act = act_after(1, laps: each(0..=10), humps: leap_humps)
  (camera, _) = frame(act, each(0.7, 1.6, 3.0))
  for figure in act.figures() { expect figure.perch().y + 0.5 < camera.top }
}

// A face has a radius of 0.175, and the valance hangs down by at most 4.4% of the picture.
fn expect_top_head(act: Act) {
  top = act.figures()[act.ride.acrobats()]
  (face, radius) = (top.face(), 0.175 * top.size())
  for aspect in [0.3, 0.76, 1.3, 4.7] {
    (camera, _) = frame(act, aspect)
    expect camera.left + radius < face.x < camera.right - radius
    expect face.y + radius < camera.top - 0.044 * camera.height()
  }
}

test "up to ten acrobats, the top one's head stays in the side view, however they're thrown" (
  number: RingNumber,
  show: Show,
  smooth_humps: TowerHumps,
  swerves: [Steer; 3],
) {
  set_time_limit(120s)
  check_tower_frames(Act(number, show: show), smooth_humps, swerves, expect_top_head)
}

test "the top head stays in the side view for each size of tower, on the worst humps of both kinds" {
  (acrobats, hump, way) = (each(0..=10), each(2, 12, 22, 28), each(Steer.inward, Steer.outward))
  check_tower_frames(Act(412), 32 * acrobats + hump, [way], expect_top_head)
}

test "the top head stays in a narrow side view when two acrobats sway far back" {
  check_tower_frames(Act(2040, show: :gala), 65, [:straight, :inward, :straight], expect_top_head)
}

test "the road reaches the edge of a very wide screen, for a rider who is making for the curb" {
  var act = act_after(1, laps: 7, humps: leap_humps, frame_ms: 100.0)
  ride_until(edit act, :player(:inward), it => it.has_fallen(), frame_ms: 100.0)
  (camera, _) = frame(act, 4.7)
  expect act.road().humps.any(hump => hump.right() > camera.right)
}

type Humps = Int where 0 <= it < 31 * 32

fn expect_full_road(number: RingNumber, smooth_humps: Humps, astray: Steer) {
  var act = act_after(number, humps: smooth_humps, frame_ms: 100.0)
  while not act.is_frozen() {
    act.advance(200.0, :player(astray))

    // This is the side view's shape on a monitor of 32 by 9.
    (camera, _) = frame(act, 4.7)
    road = act.road()
    expect road.humps.any(hump => hump.left < camera.left)
    expect road.humps.any(hump => hump.right() > camera.right)
  }
}

test "the road fills the picture from a stray to the end of its tumble, under up to 30 acrobats" (
  number: RingNumber,
  smooth_humps: Humps,
  astray: Steer,
) {
  expect_full_road(number, smooth_humps, astray)
}

test "the road fills the picture when the camera pulls far back in the middle of a tall tumble" {
  expect_full_road(1, 704, :outward)
  expect_full_road(4, 821, :inward)
  expect_full_road(5596, 927, :inward)
}
