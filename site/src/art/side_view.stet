// The large picture, in which wheel meets road.
import ../act { Act }
import ../bicycle { Bicycle }
import ../road { wheelbase }
import ../tower
import ./camera { Camera, aspect_of }
import ./humps
import ./ink { Pen }
import ./machine
import ./people
import ./tent

const narrowest = 4.6

// The camera pulls back as the tower grows, but only so far, since the wheels have to stay large.
const tallest = 7.0

pub fn draw(pen: Pen, act: Act) {
  aspect = aspect_of(pen)
  height = min(4.0 + 0.78 * tower.height(act.ride), tallest)
  camera = Camera(-wheelbase / 2.0, -0.48, max(height, narrowest / aspect), aspect)
  camera.aim(pen)
  draw_scene(pen, camera, act)
}

pub fn draw_scene(pen: Pen, camera: Camera, act: Act) {
  road = act.road()
  tent.draw(pen, camera, act.seconds() * 0.4)
  humps.draw(pen, camera, road)
  humps.draw_axle_path(pen, camera, road)
  machine.draw(pen, Bicycle(road))
  people.draw(pen, act.figures())
  tent.draw_valance(pen, camera)
}
