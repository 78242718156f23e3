// A performer's body, and the poses that it takes.
import ./point { Point }

// Limbs are measured from the hips, on a figure that is upright and of size 1.
pub data Limb { root: Point, joint: Point, end: Point }

// `story` is 0 for the rider, 1 for the acrobat on the rider's shoulders, and so on up.
pub data Figure {
  story: Int,
  hips: Point,
  lean: F64,
  arms: [Limb; 2],
  legs: [Limb; 2],
  is_alarmed: Bool = false,
}

pub const head = Point(0.0, 0.64)
const shoulder = Point(0.15, 0.39)
const hip = Point(0.08, 0.0)
const standing_foot = Point(0.27, -0.54)

// The troupe gets a little smaller toward the top.
fn size_at(story: Int) -> F64 { 0.72 + 0.28 * F64(0.7).powi(story) }

pub fn Figure.size(self) -> F64 { size_at(@story) }

// The middle of the face.
pub fn Figure.face(self) -> Point { @hips.plus(head.times(@size()).turned(@lean)) }

// Where the next acrobat stands.
pub fn Figure.perch(self) -> Point { @hips.plus(Point(0.0, 0.5 * @size()).turned(@lean)) }

// A limb of two equal bones, which bends to the side that `bend` gives as 1 or -1.
fn limb(root: Point, end: Point, bone: F64, bend: F64) -> Limb {
  span = end.minus(root)
  reach = max(span.x.hypot(span.y), 0.01)
  bulge = max(bone * bone - reach * reach / 4.0, 0.0).sqrt()
  joint = root.toward(end, 0.5).plus(Point(-span.y, span.x).times(bend * bulge / reach))
  Limb { root, joint, end }
}

fn on_side(spot: Point, side: F64) -> Point { Point(spot.x * side, spot.y) }

// `raise` is the arm's angle above the horizontal.
fn arm(side: F64, raise: F64) -> Limb {
  hand = shoulder.plus(Point(0.45, 0.0).turned(-raise))
  limb(on_side(shoulder, side), on_side(hand, side), 0.24, -side)
}

fn leg(side: F64, foot: Point) -> Limb { limb(on_side(hip, side), on_side(foot, side), 0.32, side) }

// An acrobat who stands on `perch`, and tips their arms by `flap` to keep their balance.
pub fn standing(story: Int, perch: Point, lean: F64, flap: F64) -> Figure {
  Figure {
    story,
    hips: perch.plus(Point(0.0, -standing_foot.y * size_at(story)).turned(lean)),
    lean,
    arms: [arm(-1.0, 0.25 - flap), arm(1.0, 0.25 + flap)],
    legs: [leg(-1.0, standing_foot), leg(1.0, standing_foot)],
  }
}

// The rider steers with one hand, and salutes the house with the other.
pub fn riding(hips: Point, lean: F64, grip: Point, pedals: [Point; 2]) -> Figure {
  hand = grip.minus(hips).turned(-lean)
  feet = pedals.map(pedal => pedal.minus(hips).turned(-lean))
  Figure {
    story: 0,
    hips,
    lean,
    arms: [arm(-1.0, 0.3 - 3.0 * lean), limb(shoulder, hand, 0.3, -1.0)],
    legs: [limb(Point {}, feet[0], 0.54, 1.0), limb(Point {}, feet[1], 0.54, 1.0)],
  }
}

// Throws the limbs wide, by a `share` from 0 to 1. Each `whim` gives a different sprawl.
pub fn Figure.flailing(self, share: F64, whim: F64) -> Figure {
  var flung = Figure { ..self, is_alarmed: true }
  for index, side in [-1.0, 1.0] {
    kick = hip.plus(Point(0.0, -0.56).turned(-0.6 - 0.45 * (whim + side).sin()))
    flung.arms[index] = @arms[index].toward(arm(side, 0.5 + 0.6 * (whim - side).cos()), share)
    flung.legs[index] = @legs[index].toward(leg(side, kick), share)
  }

  flung
}

fn Limb.toward(self, other: Limb, share: F64) -> Limb {
  Limb {
    root: @root.toward(other.root, share),
    joint: @joint.toward(other.joint, share),
    end: @end.toward(other.end, share),
  }
}
