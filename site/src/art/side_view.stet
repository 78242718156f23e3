// The large picture, in which wheel meets road.
import ../act { Act }
import ../figure { Figure }
import ../point { Point, mix }
import ../road { Road, matching_width, wheelbase }
import ./camera { Camera, aspect_of }
import ./humps
import ./ink { Pen, black, gold, paper }
import ./machine
import ./people
import ./tent

const middle = -wheelbase / 2.0
const bottom = -0.48
const narrowest = 4.4

// A rider sees the hump under the front wheel, and two whole matching humps beyond it.
const road_ahead = 3.1 * matching_width
const road_behind = wheelbase + 0.85

// The camera pulls back as the tower grows, for this many acrobats. Once the wheels start to look
// small, a close-up of the front one slides in.
const most_stories = 10.0

// A picture that's narrower than this has small wheels, and so a close-up, from the start.
const narrow_aspect = 0.76

pub fn draw(pen: Pen, act: Act) {
  (camera, close_up) = frame(act, aspect_of(pen))
  camera.aim(pen)
  draw_scene(pen, camera, act, act.road(), close_up: close_up)
}

// Gives what the picture shows, and the part of that which the close-up covers.
fn frame(act: Act, aspect: F64) -> (Camera, Camera?) {
  stories = act.tower_height()
  slid_in = if aspect < narrow_aspect { 1.0 } else { (1.6 * (stories - 2.25)).clamp(0.0, 1.0) }

  // A narrow picture gives up the road behind for the road ahead, until a swaying tower or the
  // close-up needs that room.
  least_width = road_ahead + mix(road_behind + 0.25 * stories, wheelbase + road_ahead, slid_in)
  height = max(4.0 + 0.9 * min(stories, most_stories), least_width / aspect)
  center = max(middle, road_ahead - height * aspect / 2.0)

  fallen = act.tumble()?.share else 0.0
  last_height = if fallen > 0.0 { frame_everyone(act.figures(), aspect).height() } else { height }
  camera = Camera(mix(center, middle, fallen), bottom, mix(height, last_height, fallen), aspect)
  arrival = slid_in - fallen
  (camera, if arrival > 0.0 { close_up_area(camera, arrival) } else { none })
}

// `arrival` runs from 0, when the close-up is off to the left, to 1 when it's in place.
fn close_up_area(camera: Camera, arrival: F64) -> Camera {
  size = min(0.32 * camera.width(), 0.5 * camera.height())
  left = camera.left + size * mix(-1.1, 0.08, arrival)
  top = camera.top - 0.09 * camera.height()
  Camera { left, right: left + size, bottom: top - size, top }
}

fn draw_close_up(pen: Pen, area: Camera, act: Act) {
  for (border, color) in [(0.035, black), (0.025, gold), (0.008, black)] {
    area.fill(pen, -border * area.width(), color)
  }

  road = act.road()
  lens = Camera(0.0, bottom, 2.2, 1.0)
  lens.inset(pen, area, () => {
    lens.fill(pen, 0.0, paper)
    humps.draw(pen, lens, road)
    humps.draw_axle_path(pen, lens, road)
    machine.draw(pen, act.bicycle())
    people.draw(pen, act.figures()[..1])
  })
}

pub fn frame_everyone(figures: [Figure], aspect: F64) -> Camera {
  var height = narrowest / aspect
  for figure in figures {
    height = max(height, figure.hips.y + 1.35 - bottom)
    height = max(height, 2.0 * ((figure.hips.x - middle).abs() + 1.1) / aspect)
  }

  Camera(middle, bottom, height, aspect)
}

pub fn draw_scene(pen: Pen, camera: Camera, act: Act, road: Road, close_up: Camera? = none) {
  tent.draw(pen, camera, act.seconds() * 0.4)
  humps.draw(pen, camera, road)
  humps.draw_axle_path(pen, camera, road)
  machine.draw(pen, act.bicycle())

  // A tower that sways as far as the close-up passes in front of it.
  if close_up is some(area) { draw_close_up(pen, area, act) }
  people.draw(pen, act.figures())
  tent.draw_valance(pen, camera)
}
