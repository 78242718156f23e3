// The whole ring and the whole tower, as they look from the cheap seats.
import browser
import math { tau }
import ../act { Act }
import ../bicycle { saddle }
import ../point { Point, mix }
import ../ring { humps_per_lap, inner_curb, rail }
import ./camera { Camera, aspect_of }
import ./ink { Pen, black, gold, maroon, paper, red, straw }
import ./machine
import ./people

const steps_per_unit = 220.0
const foreshortening = 0.72

// The ride starts at the near side, and goes counterclockwise.
fn on_floor(angle: F64, radius: Int) -> Point {
  Point(angle.sin(), -foreshortening * angle.cos()).times(F64(radius) / steps_per_unit)
}

fn wedge(from: F64, to: F64, inner: Int, outer: Int) -> List<Point> {
  angles = [from, mix(from, to, 0.5), to]
  angles.map(it => on_floor(it, outer)) + angles.reversed().map(it => on_floor(it, inner))
}

// The picture starts this far below the middle of the ring, and is at least this large.
const bottom = -5.8
const least_width = 14.6
const least_height = 12.5

// What the picture shows, and where in it the act stands, at what size. The act is drawn with its
// saddle over `spot`, so all of it is shifted back by `saddle_x`.
data Staging { camera: Camera, dips: List<F64>, spot: Point, angle: F64, size: F64, saddle_x: F64 }

fn Staging.new(act: Act, aspect: F64) -> Staging {
  var camera = Camera(0.0, bottom, max(least_height, least_width / aspect), aspect)
  dips = act.ride.ring.dip_angles(act.ride.humps)
  hump = act.ride.humps % humps_per_lap
  angle = mix(dips[hump], dips[hump + 1], act.ride.share_of_hump())
  spot = on_floor(angle, act.ride.radius)
  size = act_size(camera, act.tower_height())
  saddle_x = act.bicycle().place(saddle).x

  // Near the rail a head can still reach the edge, so the camera follows everyone who has landed.
  for figure in act.figures().filter(it => F64(it.story) <= act.tower_height()) {
    face = Point(facing(angle) * (figure.face().x - saddle_x), figure.face().y)
    camera = camera.following(spot.plus(face.times(size)), head_room * size)
  }

  Staging { camera, dips, spot, angle, size, saddle_x }
}

// At full size, a face needs this much room round it, and the act is this tall.
const head_room = 0.4
const lone_height = 3.0
const height_per_story = 0.8

// How far up the picture the act stands on the far side of the ring.
const far_side = 4.2

// A tall tower is shrunk, so that it still fits when it's there.
fn act_size(camera: Camera, stories: F64) -> F64 {
  min(1.0, (camera.top - far_side) / (lone_height + height_per_story * stories))
}

// This is 1 where the bicycle goes to the right, and -1 where it goes to the left.
fn facing(angle: F64) -> F64 { F64(1).copysign(angle.cos()) }

pub fn draw(pen: Pen, act: Act) {
  staging = Staging(act, aspect_of(pen))
  Staging { camera, dips, spot, .. } = staging
  camera.aim(pen)
  camera.band(pen, camera.bottom, camera.top, maroon)
  ink.sunburst(pen, Point(0.0, camera.top + 3.0), 2.0 * camera.height() + camera.width(), red)
  lamp = Point(spot.x * 0.8, camera.top + 9.0)
  ink.shape(pen, [lamp, Point(spot.x - 2.4, 0.0), Point(spot.x + 2.4, 0.0)], gold)
  draw_rail(pen)
  draw_floor(pen, dips)
  draw_marks(pen, act, dips)
  draw_act(pen, act, staging)
}

fn draw_rail(pen: Pen) {
  blocks = 48
  edge = List.filled_by(blocks, block => on_floor(tau * F64(block) / F64(blocks), rail + 150))
  ink.shape(pen, edge.map(it => it.plus(Point(0.0, -0.4))), black)
  ink.shape(pen, edge, black)
  for block in 0..blocks {
    (from, to) = (tau * F64(block) / F64(blocks), tau * F64(block + 1) / F64(blocks))
    ink.shape(pen, wedge(from, to, rail + 50, rail + 130), if block % 2 == 0 { gold } else { red })
  }
}

fn draw_floor(pen: Pen, dips: [F64]) {
  (inner, outer) = (inner_curb - 60, rail + 30)
  for hump in 0..humps_per_lap {
    color = if hump % 2 == 0 { straw } else { paper }
    ink.shape(pen, wedge(dips[hump], dips[hump + 1], inner, outer), color)
  }

  ink.line(pen, [on_floor(0.0, inner), on_floor(0.0, outer)], 0.12, black)
  centerpiece = ink.star(Point {}, 2.1, tips: 8).map(it => Point(it.x, it.y * foreshortening))
  ink.shape(pen, centerpiece, gold)
}

// Stars mark the smooth line wherever it has been found. Dots mark where the last lap strayed.
fn draw_marks(pen: Pen, act: Act, dips: [F64]) {
  lap_start = act.ride.acrobats() * humps_per_lap
  for hump, mark in act.marks {
    if mark.strayed_to is some(radius) { ink.disc(pen, on_floor(dips[hump], radius), 0.12, red) }
    if mark.is_found {
      center = on_floor(dips[hump], act.ride.ring.line_at(lap_start + hump))
      ink.shape(pen, ink.star(center, 0.42, waist: 0.5), black)
      ink.shape(pen, ink.star(center, 0.29, waist: 0.5), gold)
    }
  }
}

// The bicycle turns with the ring, though never quite edge on. Its passengers face the house.
fn draw_act(pen: Pen, act: Act, staging: Staging) {
  Staging { spot, angle, size, saddle_x, .. } = staging
  heading = Point(facing(angle) * max(angle.cos().abs(), 0.3), foreshortening * angle.sin())
  ink.placed(pen, spot, 0.0, size, () => {
    pen.transform(heading.x, heading.y, 0, 1, -saddle_x * heading.x, -saddle_x * heading.y)
    machine.draw(pen, act.bicycle())
  })

  ink.placed(pen, spot, 0.0, size, () => {
    pen.transform(facing(angle), 0, 0, 1, -saddle_x * facing(angle), 0)
    people.draw(pen, act.figures())
  })
}
