// The road, as if the ring were cut open along the bicycle's path.
import ../crossing
import ../point { Point, mix }
import ../ring { side }
import ../road { Hump, Road, level }
import ./camera { Camera }
import ./ink { Pen, black, gold, maroon, paper, red, straw }
import ./tent { horizon }

const depth = 0.16
const outline = 0.03

pub fn draw(pen: Pen, camera: Camera, road: Road) {
  draw_spokes(pen, camera, road)
  camera.band(pen, camera.bottom, 0.0, black)
  for hump in road.humps {
    if hump.right() > camera.left and hump.left < camera.right { draw_hump(pen, camera, hump) }
  }
}

// Each hump runs back toward the middle of the ring, and narrows as it goes.
fn draw_spokes(pen: Pen, camera: Camera, road: Road) {
  camera.band(pen, 0.0, horizon, paper)
  hub = Point((camera.left + camera.right) / 2.0, horizon)
  for hump in road.humps {
    if hump.number % 2 == 0 {
      ink.shape(pen, [hub, Point(hump.left, 0.0), Point(hump.right(), 0.0)], straw)
    }
  }
}

// The outline lies inside the hump, so that the wheel is seen to touch just where it does.
fn draw_hump(pen: Pen, camera: Camera, hump: Hump) {
  fits = crossing.fits(hump.crossing.length)
  ink.shape(pen, profile(hump, 0.0), black)
  ink.shape(pen, profile(hump, outline), if fits { gold } else { red })
  if hump.right() <= 0.0 {
    draw_verdict(pen, hump)
  } else if not fits {
    draw_sign(pen, camera, hump)
  }
}

fn profile(hump: Hump, inset: F64) -> List<Point> {
  steps = 20
  (left, right) = (hump.left + inset / 3.0, hump.right() - inset / 3.0)
  top = List.filled_by(steps + 1, step => {
    x = mix(left, right, F64(step) / F64(steps))
    Point(x, hump.height_at(x) - inset)
  })

  top + [Point(right, -depth), Point(left, -depth)]
}

// A plus marks a hump that's too long, and a minus one that's too short. They hang below the road's
// surface, where no wheel can hide them, and grow as the camera pulls back.
fn draw_sign(pen: Pen, camera: Camera, hump: Hump) {
  reach = min((0.03 * camera.height()).clamp(0.13, 0.26), 0.4 * (hump.right() - hump.left))
  if hump.crossing.length > side {
    center = Point(hump.middle(), 0.11 - reach)
    for half in [Point(reach, 0.3 * reach), Point(0.3 * reach, reach)] {
      ink.box(pen, center.minus(half), center.plus(half), paper)
    }
  } else {
    (corner, opposite) = minus_box(hump, reach)
    ink.box(pen, corner, opposite, paper)
  }
}

// A minus that touched the dark band would look like a gap in the road. So it lies midway up the
// red, and is flattened if that's what it takes to leave a rim of red above and below.
fn minus_box(hump: Hump, reach: F64) -> (Point, Point) {
  rim = 0.03
  room = hump.height_at(hump.middle() + reach) - outline + depth
  center = Point(hump.middle(), room / 2.0 - depth)
  half = Point(reach, min(0.3 * reach, room / 2.0 - rim))
  (center.minus(half), center.plus(half))
}

// Under each dip that the front wheel has passed, this says how its corner came down.
fn draw_verdict(pen: Pen, hump: Hump) {
  spot = Point(hump.right(), -0.31)
  miss = hump.crossing.exit.abs()
  if miss == 0 {
    ink.shape(pen, ink.star(spot, 0.09), gold)
  } else {
    ink.words(
      pen,
      noise(miss),
      spot,
      0.12 + F64(miss) / 60_000.0,
      0.8 * (hump.right() - hump.left),
      paper,
    )
  }
}

table noise(miss: Int) -> Str {
  0..=999     => "clink"
  1000..=1999 => "clunk!"
  else        => "CLONK!"
}

// A ruled line shows dead level, and the ribbon over it is the path that the axles really took.
pub fn draw_axle_path(pen: Pen, camera: Camera, road: Road) {
  ink.line(pen, [Point(camera.left, level), Point(camera.right, level)], 0.01, maroon)
  steps = 10
  for hump in road.humps {
    if hump.right() < camera.left or hump.left >= 0.0 { continue }
    end = min(hump.right(), 0.0)
    path = List.filled_by(steps + 1, step => {
      road.wheel_at(mix(hump.left, end, F64(step) / F64(steps))).axle
    })

    ink.line(pen, path, 0.045, if hump.crossing.is_in_step() { gold } else { red })
  }
}
