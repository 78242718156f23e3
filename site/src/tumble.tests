import ./art/side_view
import ./testing/acts { act_after, ride_until }

test "a tumble starts where the tower stood, and then freezes for good" {
  var act = act_after(9, laps: 3)
  ride_until(edit act, :player(:outward), it => it.has_fallen())
  standing = act.figures()
  act.advance(1.0, :player(:straight))
  for story, flung in act.figures() { expect flung.hips.y.is_near(standing[story].hips.y, 0.01) }
  expect not act.is_frozen()

  act.advance(duration_ms, :player(:straight))
  frozen = act.figures()
  act.advance(500.0, :player(:inward))
  expect act.is_frozen() and act.figures() == frozen and frozen != standing
}

test "everyone is frozen inside the picture, and clear of each other" {
  var act = act_after(9, laps: each(0, 1, 2, 5, 12, 40))
  ride_until(edit act, :player(each(:inward, :outward)), it => it.has_fallen())
  act.advance(duration_ms, :player(:straight))
  figures = act.figures()
  camera = side_view.frame_everyone(figures, each(0.7, 1.1, 2.5))
  for story, flung in figures {
    expect camera.left + 1.0 < flung.hips.x < camera.right - 1.0 and flung.hips.y < camera.top - 1.0
    for other in figures[..story] {
      expect (flung.hips.x - other.hips.x).hypot(flung.hips.y - other.hips.y) > 1.0
    }
  }
}
