fn misses_over(lengths: [Int]) -> List<Int> {
  var miss: Miss = 0, misses = List<Int>()
  for length in lengths {
    miss = Crossing(miss, length).exit
    misses.push(miss)
  }

  misses
}

test "misfits add up, outlast matching humps, and are undone by the opposite misfit" {
  expect misses_over([10_600, 10_600, 10_000, 9400, 9400]) == [600, 1200, 1200, 600, 0]
  expect misses_over([9000, 10_000, 11_000]) == [-1000, -1000, 0]
}

test "a dip catches a near miss, and only a near one" {
  expect misses_over([10_400, 10_400, 9600, 10_401]) == [0, 0, 0, 401]
}

test "a wheel that strays for long skids, and never comes round into step by itself" {
  expect misses_over([15_000, 15_000, 15_000, 7000]) == [3000, 3000, 3000, 0]
}
