// The bicycle's wheels and frame.
import ../bicycle { Bicycle, crank, handlebar, saddle }
import ../point { Point }
import ../road { Wheel }
import ./ink { Pen, black, gold, paper, red }

pub fn draw(pen: Pen, bicycle: Bicycle) {
  draw_wheel(pen, bicycle.rear)
  draw_wheel(pen, bicycle.front)
  draw_frame(pen, bicycle)
  draw_crank(pen, bicycle)
}

fn square(wheel: Wheel, size: F64) -> List<Point> {
  List.filled_by(4, index => wheel.axle.toward(wheel.corner(index), size))
}

// The tire's outer edge is the very square that the road holds up.
fn draw_wheel(pen: Pen, wheel: Wheel) {
  for (size, color) in [(1.0, black), (0.92, red), (0.74, black), (0.71, paper)] {
    ink.shape(pen, square(wheel, size), color)
  }

  for stud in square(wheel, 0.82) { ink.disc(pen, stud, 0.028, gold) }
  ink.placed(pen, wheel.axle, wheel.angle, 1.0, () => {
    ink.shape(pen, ink.star(Point {}, 0.35, tips: 12, waist: 0.35), red)
  })
}

fn draw_frame(pen: Pen, bicycle: Bicycle) {
  (rear, front) = (bicycle.rear.axle, bicycle.front.axle)
  seat_joint = bicycle.place(Point(-0.22, 0.8))
  head_joint = bicycle.place(Point(0.66, 0.86))
  bracket = bicycle.place(crank)
  for tube in [
    [seat_joint, rear, bracket],
    [seat_joint, head_joint, bracket],
    [bracket, seat_joint, bicycle.place(saddle)],
    [front, bicycle.place(Point(0.56, 1.26)), bicycle.place(handlebar)],
  ] {
    ink.outlined_line(pen, tube, 0.055, gold)
  }

  seat = [Point(-0.15, -0.09), Point(0.17, -0.11)].map(end => bicycle.place(saddle.plus(end)))
  ink.line(pen, seat, 0.11, black)
  for axle in [rear, front] {
    ink.outlined_disc(pen, axle, 0.07, gold)
    ink.disc(pen, axle, 0.025, black)
  }
}

fn draw_crank(pen: Pen, bicycle: Bicycle) {
  bracket = bicycle.place(crank)
  ink.placed(pen, bracket, bicycle.rear.angle, 1.0, () => {
    ink.outlined_shape(pen, ink.star(Point {}, 0.14, tips: 10, waist: 0.78), paper)
  })

  ink.line(pen, [bicycle.pedal(false), bicycle.pedal(true)], 0.05, black)
}
