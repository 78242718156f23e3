// What the acrobats hold, drawn about the hand.
import math { pi, tau }
import ../point { Point }
import ../troupe { Prop }
import ./ink { Pen, black, gold, paper, red }

// `side` is -1 for the hand on the left, and 1 for the other.
pub fn draw(pen: Pen, prop: Prop, side: F64) {
  match prop {
    :pennant => draw_pennant(pen, side)
    :dumbbell => draw_dumbbell(pen)
    :hoop => draw_hoop(pen, side)
    :parasol if side > 0.0 => ink.placed(pen, Point {}, 0.35, 1.0, () => draw_parasol(pen))
    :teacup if side < 0.0 => draw_teacup(pen)
    else => {}
  }
}

fn draw_pennant(pen: Pen, side: F64) {
  ink.outlined_shape(pen, [Point(0.0, 0.44), Point(0.34 * side, 0.33), Point(0.0, 0.22)], red)
  ink.line(pen, [Point(0.0, -0.08), Point(0.0, 0.47)], 0.03, black)
}

fn draw_dumbbell(pen: Pen) {
  ends = [Point(0.0, -0.16), Point(0.0, 0.16)]
  ink.line(pen, ends, 0.04, black)
  for end in ends {
    ink.disc(pen, end, 0.095, black)
    ink.disc(pen, end.plus(Point(-0.03, 0.03)), 0.02, paper)
  }
}

fn draw_hoop(pen: Pen, side: F64) {
  center = Point(0.17 * side, 0.08)
  rim = List.filled_by(21, step => center.plus(Point(0.19, 0.0).turned(tau * F64(step) / 20.0)))
  ink.outlined_line(pen, rim, 0.03, gold)
}

fn draw_parasol(pen: Pen) {
  hub = Point(0.0, 0.33)
  ink.line(pen, [Point(0.0, -0.08), Point(0.0, 0.68)], 0.03, black)
  rim = List.filled_by(8, rib => hub.plus(Point(-0.29, 0.0).turned(pi * F64(rib) / 7.0)))
  ink.outlined_shape(pen, rim, red)
  for rib in 1..7 by 2 { ink.shape(pen, [hub, rim[rib], rim[rib + 1]], paper) }
}

fn draw_teacup(pen: Pen) {
  ink.outlined_disc(pen, Point(-0.11, 0.16), 0.025, paper)
  ink.outlined_shape(pen, ink.mirrored([Point(0.05, 0.09), Point(0.09, 0.21)]), gold)
  ink.line(pen, [Point(-0.14, 0.07), Point(0.14, 0.07)], 0.03, black)
}
