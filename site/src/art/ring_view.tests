import ../playbill { Show }
import ../ride { Steer }
import ../ring { RingNumber }
import ../testing/acts { TowerHumps, check_tower_frames }

fn expect_top_head(act: Act) {
  face = act.figures()[act.ride.acrobats()].face()
  ahead = face.x - act.bicycle().place(saddle).x
  for aspect in [0.4, 1.0, 2.5] {
    Staging { camera, spot, angle, size, .. } = Staging(act, aspect)
    seen = spot.plus(Point(if angle.cos() < 0.0 { -ahead } else { ahead }, face.y).times(size))
    hat = 0.33 * size
    expect camera.left + hat < seen.x < camera.right - hat
    expect camera.bottom < seen.y < camera.top - hat
  }
}

test "up to ten acrobats, the top one's head stays in the ring view, however they're thrown" (
  number: RingNumber,
  show: Show,
  smooth_humps: TowerHumps,
  swerves: [Steer; 3],
) {
  set_time_limit(120s)
  check_tower_frames(Act(number, show: show), smooth_humps, swerves, expect_top_head)
}

test "on the smooth line, the top head stays in the ring view without the camera having to move" {
  var act = Act(each(1, 77, 412))
  while act.ride.acrobats() <= 10 {
    if act.ride.humps % 32 >= 2 { expect_top_head(act) }
    for aspect in [0.4, 1.0, 2.5] {
      camera = Staging(act, aspect).camera
      expect camera.left == -camera.right and camera.bottom == -5.8
    }

    act.advance(400.0, :understudy)
  }
}
