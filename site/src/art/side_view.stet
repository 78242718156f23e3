// The large picture, in which wheel meets road.
import ../act { Act }
import ../bicycle { Bicycle }
import ../road { wheelbase }
import ./camera { Camera, aspect_of }
import ./humps
import ./ink { Pen }
import ./machine
import ./tent

const narrowest = 4.6

pub fn draw(pen: Pen, act: Act) {
  aspect = aspect_of(pen)
  camera = Camera(-wheelbase / 2.0, -0.48, max(4.0, narrowest / aspect), aspect)
  camera.aim(pen)
  draw_scene(pen, camera, act)
}

pub fn draw_scene(pen: Pen, camera: Camera, act: Act) {
  road = act.road()
  tent.draw(pen, camera, act.seconds() * 0.4)
  humps.draw(pen, camera, road)
  humps.draw_axle_path(pen, camera, road)
  machine.draw(pen, Bicycle(road))
  tent.draw_valance(pen, camera)
}
