// The big top behind the bicycle. It's printed in pale inks, so that the act stands out.
import ../point { Point }
import ./camera { Camera }
import ./ink { Pen, black, gold, ochre, paper, red, straw, tan }

pub const horizon = 1.2

const seat_width = 0.42

// `passed` is how far the stands have slid by.
pub fn draw(pen: Pen, camera: Camera, passed: F64) {
  camera.band(pen, camera.bottom, camera.top, paper)
  hub = Point((camera.left + camera.right) / 2.0, horizon)
  ink.sunburst(pen, hub, camera.width() + camera.height(), straw)
  draw_crowd(pen, camera, horizon + 0.5, passed * 0.7, ochre)
  draw_crowd(pen, camera, horizon + 0.24, passed, tan)
  camera.band(pen, horizon, horizon + 0.24, tan)
  camera.band(pen, horizon + 0.03, horizon + 0.21, paper)
  for (_, x) in seats_in_view(camera, passed) {
    ink.shape(pen, ink.star(Point(x, horizon + 0.115), 0.07), ochre)
  }
}

// Gives each seat's number, and where it is.
fn seats_in_view(camera: Camera, passed: F64) -> List<(Int, F64)> {
  first = ((camera.left + passed) / seat_width).floor().to_int_clamped()
  count = (camera.width() / seat_width).to_int_clamped(0, 200) + 3
  List.filled_by(count, index => (first + index, F64(first + index) * seat_width - passed))
}

fn draw_crowd(pen: Pen, camera: Camera, bench: F64, passed: F64, color: Str) {
  camera.band(pen, horizon, bench, color)
  for (seat, x) in seats_in_view(camera, passed) {
    head = Point(x, bench + 0.24 + 0.035 * (F64(seat) * 2.4).sin())
    ink.disc(pen, Point(x, bench), 0.18, color)
    ink.disc(pen, head, 0.095, color)
    if seat.floor_mod(7) is 0 | 2 | 5 {
      crown = if seat.floor_mod(7) == 2 { 0.13 } else { 0.22 }
      ink.box(pen, head.plus(Point(-0.14, 0.04)), head.plus(Point(0.14, 0.07)), color)
      ink.box(pen, head.plus(Point(-0.08, 0.04)), head.plus(Point(0.08, crown)), color)
    }
  }
}

// The scalloped edge of the roof, along the top of the picture.
pub fn draw_valance(pen: Pen, camera: Camera) {
  count = (camera.width() / camera.height() * 7.0).to_int_clamped(3, 60) * 2 + 1
  radius = camera.width() / F64(count) / 2.0
  for index in 0..count {
    center = Point(camera.left + F64(2 * index + 1) * radius, camera.top)
    ink.disc(pen, center, radius * 1.05, black)
    ink.disc(pen, center, radius * 0.92, if index % 2 == 0 { red } else { gold })
  }
}
