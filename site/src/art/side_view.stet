// The large picture, in which wheel meets road.
import ../act { Act }
import ../figure { Figure }
import ../point { mix }
import ../road { wheelbase }
import ../tower
import ./camera { Camera, aspect_of }
import ./humps
import ./ink { Pen }
import ./machine
import ./people
import ./tent

const middle = -wheelbase / 2.0
const bottom = -0.48
const narrowest = 4.4

// The camera pulls back as the tower grows, but only so far, since the wheels have to stay large.
const tallest = 7.2

pub fn draw(pen: Pen, act: Act) {
  aspect = aspect_of(pen)
  for_tower = max(min(4.0 + 0.8 * tower.height(act.ride), tallest), narrowest / aspect)
  height = match act.tumble() {
    some(tumble) => mix(for_tower, frame_everyone(act.figures(), aspect).height(), tumble.share)
    none => for_tower
  }

  camera = Camera(middle, bottom, height, aspect)
  camera.aim(pen)
  draw_scene(pen, camera, act)
}

pub fn frame_everyone(figures: [Figure], aspect: F64) -> Camera {
  var height = narrowest / aspect
  for figure in figures {
    height = max(height, figure.hips.y + 1.35 - bottom)
    height = max(height, 2.0 * ((figure.hips.x - middle).abs() + 1.1) / aspect)
  }

  Camera(middle, bottom, height, aspect)
}

pub fn draw_scene(pen: Pen, camera: Camera, act: Act) {
  road = act.road()
  tent.draw(pen, camera, act.seconds() * 0.4)
  humps.draw(pen, camera, road)
  humps.draw_axle_path(pen, camera, road)
  machine.draw(pen, act.bicycle())
  people.draw(pen, act.figures())
  tent.draw_valance(pen, camera)
}
