import ../crossing { Crossing }
import ../ring { inner_curb, outermost_line }

test noise {
  401  => "clink"
  999  => "clink"
  1000 => "clunk!"
  1999 => "clunk!"
  2000 => "CLONK!"
  3000 => "CLONK!"
}

// The shortest hump is at the curb, where the line is at its outermost.
test "a minus has its full width, and has red above and below it, on any short hump" {
  for length in side * inner_curb / outermost_line..9600 {
    hump = Hump { number: 1, left: 0.5, crossing: Crossing(0, length) }
    for widest in [0.26, 0.35, 0.44, 0.52] {
      width = min(widest, 0.8 * (hump.right() - hump.left))
      (low, high) = minus_box(hump, width / 2.0)
      expect (high.x - low.x).is_near(width, 1e-9) and high.y - low.y > 0.24 * width
      expect low.y > -depth + 0.029
      expect [low.x, high.x].all(x => high.y < hump.height_at(x) - outline - 0.029)
    }
  }
}
