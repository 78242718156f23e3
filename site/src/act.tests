test "a ride goes the same way at any frame rate" {
  var smooth = Act(3), choppy = Act(3)
  for _ in 0..480 { smooth.advance(6.25, :player(:outward)) }
  for _ in 0..30 { choppy.advance(100.0, :player(:outward)) }
  expect smooth == choppy and smooth.seconds() == 3.0
}

test "the road keeps the humps that were ridden, each joined to the next" (steers: [Steer; 8]) {
  var act = Act(3), ridden = Map<Int, Crossing>()
  for steer in steers {
    for _ in 0..5 {
      ridden[act.ride.humps] = act.ride.crossing
      act.advance(100.0, :player(steer))
    }
  }

  humps = act.road().humps
  for number, hump in ridden {
    expect humps.any(it => it.number == number and it.crossing == hump)
  }

  for index in 1..humps.size {
    expect humps[index].left.is_near(humps[index - 1].right(), 1e-9)
    expect humps[index].crossing.entry == humps[index - 1].crossing.exit
  }
}
