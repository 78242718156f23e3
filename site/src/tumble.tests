import ./act { Act }
import ./art/side_view

// An act whose tower has just broken, with at least this many acrobats.
fn just_fallen(acrobats: Int, way: ride.Steer) -> Act {
  var act = Act(9)
  while act.ride.acrobats() < acrobats { act.advance(100.0, :understudy) }
  while not act.ride.has_fallen() { act.advance(4.0, :player(way)) }

  act
}

test "a tumble starts where the tower stood, and then freezes for good" {
  var act = just_fallen(3, :outward)
  standing = act.figures()
  act.advance(1.0, :player(:straight))
  for story, flung in act.figures() { expect flung.hips.y.is_near(standing[story].hips.y, 0.01) }
  expect not act.is_frozen()

  act.advance(duration_ms, :player(:straight))
  frozen = act.figures()
  act.advance(500.0, :player(:inward))
  expect act.is_frozen() and act.figures() == frozen and frozen != standing
}

test "everyone is frozen inside the picture, and clear of each other" {
  var act = just_fallen(each(0, 1, 2, 5, 12, 40), each(:inward, :outward))
  act.advance(duration_ms, :player(:straight))
  figures = act.figures()
  camera = side_view.frame_everyone(figures, each(0.7, 1.1, 2.5))
  for story, flung in figures {
    expect camera.left + 1.0 < flung.hips.x < camera.right - 1.0 and flung.hips.y < camera.top - 1.0
    for other in figures[..story] {
      expect (flung.hips.x - other.hips.x).hypot(flung.hips.y - other.hips.y) > 1.0
    }
  }
}
