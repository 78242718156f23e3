import ./act { Act }

fn after_laps(laps: Int) -> Act {
  var act = Act(5)
  while act.ride.acrobats() < laps { act.advance(4.0, :understudy) }

  act
}

test "on the smooth line, the tower stands straight and doesn't stir" {
  var act = after_laps(4)
  act.advance(1500.0, :understudy)
  heights = act.figures().map(performer => performer.hips.y)
  expect heights.size == 5 and heights == heights.sorted()
  for _ in 0..100 {
    act.advance(68.0, :understudy)
    for story, performer in act.figures() {
      expect performer.lean.is_near(0.0, 1e-9) and performer.hips.y.is_near(heights[story], 1e-9)
    }
  }
}

test "a new acrobat leaps in from the wings, and lands over the rider" {
  var act = after_laps(1)
  expect act.figures()[1].hips.x > 5.0
  act.advance(1500.0, :understudy)
  expect act.figures()[1].hips.x.is_near(act.figures()[0].hips.x, 1e-9)
}

test "a misfit throws each acrobat further than the one below" {
  var act = after_laps(4), furthest = [0.0; 5]
  act.advance(1500.0, :understudy)
  upright = act.figures()[0].hips.x
  for _ in 0..100 {
    act.advance(20.0, :player(:outward))
    for story, performer in act.figures() {
      furthest[story] = max(furthest[story], (performer.hips.x - upright).abs())
    }
  }

  for story in 1..5 { expect furthest[story] > furthest[story - 1] }
}
