test "a number always gives the same ring, and the next gives another" {
  expect Ring(7).lines == Ring(7).lines
  expect Ring(7).lines != Ring(8).lines
}

test "a hump's length is in proportion to its distance from the middle" {
  ring = Ring { ..Ring(1), lines: [Line { radii: List.filled(humps_per_lap, LineRadius(1000)) }] }
  expect ring.hump_length(0, 600) == 6000
  expect ring.hump_length(5, 1000) == 10_000
  expect ring.hump_length(40, 1400) == 14_000
}

test "every line snakes in every ring" {
  set_time_limit(120s)
  for number in 1..=ring_count {
    for line in Ring(number, line_count: 10).lines {
      expect (line.radii.max() else 0) - (line.radii.min() else 0) >= 120
    }
  }
}

test "the wedges fill the ring, and are all as wide where the line crosses them" (
  number: RingNumber,
) {
  ring = Ring(number, line_count: 10)
  start = each(0, 32, 288)
  angles = ring.dip_angles(start + each(0, 31))
  expect angles[humps_per_lap].is_near(tau, 1e-9)
  for hump in 0..humps_per_lap {
    width = (angles[hump + 1] - angles[hump]) * F64(ring.line_at(start + hump))
    expect width.is_near(angles[1] * F64(ring.line_at(start)), 1e-6)
  }
}

fn line_on_lap(ring: Ring, lap: Int) -> List<LineRadius> {
  List.filled_by(32, hump => ring.line_at(32 * lap + hump))
}

test "every relaid ring starts with its own line, and then has nine that are each new" {
  set_time_limit(120s)
  for number in 1..=ring_count {
    ring = Ring(number, line_count: 10)
    lines = List.filled_by(10, lap => line_on_lap(ring, lap))
    expect lines[0] == line_on_lap(Ring(number), 0) and Set.of(lines).size == 10
    for lap in 1..10 {
      lengths = List.filled_by(32, hump => ring.hump_length(32 * lap + hump, lines[lap - 1][hump]))
      expect lengths.count(length => length < 9600 or length > 10_400) >= 8
    }
  }
}

test "a ring always gives the same ten lines, and the tenth stays down" (number: RingNumber) {
  ring = Ring(number, line_count: 10)
  expect ring == Ring(number, line_count: 10)
  expect line_on_lap(ring, each(10, 11, 500)) == line_on_lap(ring, 9)
}

test "the ten lines don't change from one release to the next, so an old link still holds" {
  ring = Ring(412, line_count: 10)
  expect List.filled_by(10, lap => ring.line_at(32 * lap + 12))
    == [1119, 1074, 928, 964, 890, 1060, 1193, 956, 919, 918]
}
