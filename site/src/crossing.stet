// How a wheel falls out of step with the humps, and gets back in.
import ./ring { Length, Radius, Ring, side }

// A corner that comes down this near to a dip slides into it.
pub const catch_width = 400

// A wheel that is this far out of step skids, and gets no further out.
pub const worst_miss = 3000

// The player is told that these are 4% and 30% of a side.
claim 100 * catch_width == 4 * side and 100 * worst_miss == 30 * side

// How far before its dip a corner comes down. It's negative for a corner that comes down late, and
// zero when the wheel is in step.
pub type Miss = Int where -worst_miss <= it <= worst_miss

// One hump as the wheel rolls over it, with the misses at the dips on either side.
pub data Crossing { length: Length, entry: Miss, exit: Miss }

pub const perfect = Crossing { length: side, entry: 0, exit: 0 }

// The wheel rolls out one side for each hump, so whatever is left over adds to its miss.
pub fn Crossing.new(entry: Miss, length: Length) -> Crossing {
  claim result.entry == entry and result.length == length

  // A matching hump keeps a wheel in step.
  claim if entry == 0 and length == side { result == perfect }

  // A corner drops into its dip if it's near enough, and otherwise misses by enough to see.
  claim (result.exit == 0) == ((entry + length - side).abs() <= catch_width)
  claim result.exit == 0 or result.exit.abs() * 25 > side

  // A miss is as large as the misfits that made it, up to the point where the wheel skids.
  claim if result.exit != 0 {
    result.exit == (entry + length - side).clamp(-worst_miss, worst_miss)
  }

  // The only way back into step is to swing the other way. Matching humps won't do it.
  claim if entry > catch_width and length >= side { result.exit >= entry }
  claim if entry < -catch_width and length <= side { result.exit <= entry }

  miss = aim(entry, length)
  Crossing { length, entry, exit: if miss.abs() <= catch_width { 0 } else { miss } }
}

pub fn Crossing.is_in_step(self) -> Bool { @entry == 0 and @exit == 0 }

// Where the corner at the end of a hump comes down, before the dip has had its chance to catch it.
pub fn aim(entry: Miss, length: Length) -> Miss {
  (entry + length - side).clamp(-worst_miss, worst_miss)
}

// Whether a hump is near enough to a side's length to keep a wheel in step.
pub fn fits(length: Length) -> Bool {
  claim result == (Crossing(0, length).exit == 0)

  (length - side).abs() <= catch_width
}

// The smooth line is no knife edge. A hump fits for at least 31 steps on either side of it.
pub proof fn the_line_has_width(ring: Ring, hump: Int, radius: Radius) {
  claim if (radius - ring.line_at(hump)).abs() <= 31 { fits(ring.hump_length(hump, radius)) }
}
