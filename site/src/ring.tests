test "a number always gives the same ring, and the next gives another" {
  expect Ring(7).line == Ring(7).line
  expect Ring(7).line != Ring(8).line
}

test "a hump's length is in proportion to its distance from the middle" {
  ring = Ring { number: 1, line: List.filled(humps_per_lap, LineRadius(1000)) }
  expect ring.hump_length(0, 600) == 6000
  expect ring.hump_length(5, 1000) == 10_000
  expect ring.hump_length(40, 1400) == 14_000
}

test "the line snakes in every ring" {
  for number in 1..=ring_count {
    line = Ring(number).line
    expect (line.max() else 0) - (line.min() else 0) >= 120
  }
}

test "the wedges fill the ring, and are all as wide where the line crosses them" (
  number: RingNumber,
) {
  ring = Ring(number)
  angles = ring.dip_angles()
  expect angles[humps_per_lap].is_near(tau, 1e-9)
  for hump in 0..humps_per_lap {
    width = (angles[hump + 1] - angles[hump]) * F64(ring.line_at(hump))
    expect width.is_near(angles[1] * F64(ring.line_at(0)), 1e-6)
  }
}
