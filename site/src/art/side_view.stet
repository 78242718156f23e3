// The large picture, in which wheel meets road.
import ../act { Act }
import ../figure { Figure }
import ../point { Point, mix }
import ../road { Road, matching_width, wheelbase }
import ./camera { Camera, aspect_of }
import ./humps
import ./ink { Pen, black, gold, paper }
import ./machine
import ./people
import ./tent

// Lengths here are in wheels' sides, and the front axle is at x = 0.
const middle = -wheelbase / 2.0
const bottom = -0.48

pub fn draw(pen: Pen, act: Act) {
  (camera, close_up) = frame(act, aspect_of(pen))
  camera.aim(pen)
  draw_scene(pen, camera, act, act.road(), close_up: close_up)
}

// Where the picture is centered along the road, and how high it is.
data Shot { center: F64, height: F64 }

// Gives what the picture shows, and the part of that which the close-up covers.
fn frame(act: Act, aspect: F64) -> (Camera, Camera?) {
  stories = act.tower_height()
  var arrival = close_up_arrival(stories, aspect)
  var shot = riding_shot(stories, arrival, aspect)

  // A tumble takes the camera to where it sees everyone, and sends the close-up away.
  if act.tumble() is some(tumble) {
    shot.center = mix(shot.center, middle, tumble.share)
    shot.height = mix(shot.height, frame_everyone(act.figures(), aspect).height(), tumble.share)
    arrival -= tumble.share
  }

  camera = Camera(shot.center, bottom, shot.height, aspect)
  (camera, if arrival > 0.0 { close_up_area(camera, arrival) } else { none })
}

// The camera pulls back as the tower grows, for this many acrobats.
const most_stories = 10.0
const lone_height = 4.0
const height_per_story = 0.9

fn height_for_tower(stories: F64) -> F64 {
  lone_height + height_per_story * min(stories, most_stories)
}

// A rider sees the hump under the front wheel, and two whole matching humps beyond it.
const road_ahead = 3.1 * matching_width

// Behind the rear axle, there has to be room for its wheel and for a swaying tower.
const past_rear_axle = 0.85
const sway_per_story = 0.25

// The close-up needs as much room behind the bicycle as there is ahead of it.
fn road_behind(stories: F64, arrival: F64) -> F64 {
  mix(wheelbase + past_rear_axle + sway_per_story * stories, wheelbase + road_ahead, arrival)
}

// A picture that's too narrow for that much road pulls back further. It's centered on the bicycle,
// unless that would cut off the road ahead.
fn riding_shot(stories: F64, arrival: F64, aspect: F64) -> Shot {
  least_width = road_ahead + road_behind(stories, arrival)
  height = max(height_for_tower(stories), least_width / aspect)
  Shot { center: max(middle, road_ahead - height * aspect / 2.0), height }
}

// A tumble or a poster has this much room for the bicycle, and round each performer.
const bicycle_room = 4.4
const above_hips = 1.35
const beside_hips = 1.1

pub fn frame_everyone(figures: [Figure], aspect: F64) -> Camera {
  var height = bicycle_room / aspect
  for figure in figures {
    height = max(height, figure.hips.y + above_hips - bottom)
    height = max(height, 2.0 * ((figure.hips.x - middle).abs() + beside_hips) / aspect)
  }

  Camera(middle, bottom, height, aspect)
}

// The close-up is needed once the wheels look small, as they always do in a picture this narrow.
const narrow_aspect = 0.76

// In any other, it slides in during the third acrobat's leap.
const slide_starts_at = 2.25
const slide_per_story = 1.6

// This runs from 0, when the close-up is off to the left, to 1 when it's in place.
fn close_up_arrival(stories: F64, aspect: F64) -> F64 {
  if aspect < narrow_aspect { return 1.0 }
  (slide_per_story * (stories - slide_starts_at)).clamp(0.0, 1.0)
}

// The close-up is a square near the top left, under the valance.
fn close_up_area(camera: Camera, arrival: F64) -> Camera {
  (share_of_width, share_of_height, share_above) = (0.32, 0.5, 0.09)
  size = min(share_of_width * camera.width(), share_of_height * camera.height())

  // These place its left edge, in its own widths from the picture's.
  (off_stage, in_place) = (-1.1, 0.08)
  left = camera.left + size * mix(off_stage, in_place, arrival)
  top = camera.top - share_above * camera.height()
  Camera { left, right: left + size, bottom: top - size, top }
}

pub fn draw_scene(pen: Pen, camera: Camera, act: Act, road: Road, close_up: Camera? = none) {
  tent.draw(pen, camera, act.seconds() * 0.4)
  humps.draw(pen, camera, road)
  humps.draw_axle_path(pen, camera, road)
  machine.draw(pen, act.bicycle())

  // A tower that sways as far as the close-up passes in front of it.
  if close_up is some(area) { draw_close_up(pen, area, act, road) }
  people.draw(pen, act.figures())
  tent.draw_valance(pen, camera)
}

// The close-up is centered on the front wheel, and is this wide.
const close_up_width = 2.2

fn draw_close_up(pen: Pen, area: Camera, act: Act, road: Road) {
  for (border, color) in [(0.035, black), (0.025, gold), (0.008, black)] {
    area.fill(pen, -border * area.width(), color)
  }

  lens = Camera(0.0, bottom, close_up_width, 1.0)
  lens.inset(pen, area, () => {
    lens.fill(pen, 0.0, paper)
    humps.draw(pen, lens, road)
    humps.draw_axle_path(pen, lens, road)
    machine.draw(pen, act.bicycle())
    people.draw(pen, act.figures()[..1])
  })
}
