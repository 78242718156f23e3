// Faces, hair and hats, drawn about the middle of the head.
import ../point { Point }
import ../troupe { Head }
import ./ink { Pen, black, gold, maroon, ochre, paper, red, tan }

const sides = [-1.0, 1.0]

pub fn draw(pen: Pen, head: Head, is_alarmed: Bool) {
  draw_behind_face(pen, head)
  ink.outlined_disc(pen, Point {}, 0.155, if head == :bear { tan } else { paper })
  if head == :bear { ink.disc(pen, Point(0.0, -0.06), 0.08, paper) }
  draw_expression(pen, is_alarmed)
  draw_over_face(pen, head)
}

fn draw_behind_face(pen: Pen, head: Head) {
  for side in sides {
    match head {
      :bear => ink.outlined_disc(pen, Point(0.12 * side, 0.13), 0.055, tan)
      :clown =>
        ink.outlined_shape(pen, ink.star(Point(0.16 * side, 0.04), 0.1, tips: 7, waist: 0.7), red)
      :plumed => ink.outlined_disc(pen, Point(0.06 * side, 0.02), 0.15, maroon)
      :bun => ink.outlined_disc(pen, Point(0.06 * side, 0.07), 0.125, ochre)
      :ringmaster | :strongman => ink.outlined_disc(pen, Point(0.165 * side, 0.0), 0.03, paper)
    }
  }
}

fn draw_expression(pen: Pen, is_alarmed: Bool) {
  for side in sides {
    eye = Point(0.058 * side, 0.035)
    if is_alarmed {
      ink.disc(pen, eye, 0.046, black)
      ink.disc(pen, eye, 0.035, paper)
    }

    ink.disc(pen, eye, 0.018, black)
  }

  if is_alarmed {
    ink.disc(pen, Point(0.0, -0.09), 0.04, maroon)
  } else {
    smile = [Point(-0.05, -0.075), Point(-0.02, -0.1), Point(0.02, -0.1), Point(0.05, -0.075)]
    ink.line(pen, smile, 0.02, red)
  }
}

fn draw_over_face(pen: Pen, head: Head) {
  match head {
    :ringmaster => {
      draw_mustache(pen)
      ink.shape(pen, ink.mirrored([Point(0.11, 0.12), Point(0.135, 0.32)]), black)
      ink.box(pen, Point(-0.112, 0.15), Point(0.112, 0.19), gold)
      ink.line(pen, [Point(-0.18, 0.125), Point(0.18, 0.125)], 0.04, black)
    }
    :strongman => draw_mustache(pen)
    :clown => {
      ink.outlined_shape(pen, ink.mirrored([Point(0.08, 0.14), Point(0.0, 0.31)]), gold)
      ink.disc(pen, Point(0.0, -0.02), 0.042, red)
    }
    :plumed => {
      for x in [-0.1, 0.1, 0.0] {
        ink.outlined_line(pen, [Point(0.0, 0.15), Point(x, 0.29 - x.abs() / 2.0)], 0.05, red)
      }

      ink.outlined_disc(pen, Point(0.0, 0.15), 0.03, gold)
    }
    :bear => ink.disc(pen, Point(0.0, -0.025), 0.03, black)
    :bun => ink.outlined_disc(pen, Point(0.0, 0.23), 0.06, ochre)
  }
}

fn draw_mustache(pen: Pen) {
  for side in sides {
    curl = [Point(0.0, -0.03), Point(0.06 * side, -0.055), Point(0.115 * side, -0.02)]
    ink.line(pen, curl, 0.032, black)
  }
}
