// The performers' bodies and costumes.
import ../figure { Figure, Limb, head }
import ../point { Point }
import ../troupe { Performer, Suit }
import ./heads
import ./ink { Pen, gold, maroon, paper, red, tan }
import ./props

table cloth(suit: Suit) -> Str {
  :red     => red
  :gold    => gold
  :striped => paper
  :dark    => maroon
}

table trim(suit: Suit) -> Str {
  :red or :dark     => gold
  :gold or :striped => red
}

// The top of the tower is drawn first, so that no face is hidden by the legs above it.
pub fn draw(pen: Pen, figures: [Figure]) {
  for figure in reverse figures {
    ink.placed(pen, figure.hips, figure.lean, figure.size(), () => draw_figure(pen, figure))
  }
}

fn draw_figure(pen: Pen, figure: Figure) {
  performer = troupe.at_story(figure.story)
  skin = if performer.head == :bear { tan } else { paper }
  for leg in figure.legs { draw_leg(pen, leg, skin, cloth(performer.suit)) }
  for index, arm in figure.arms {
    ink.placed(pen, arm.end, 0.0, 1.0, () => props.draw(pen, performer.prop, F64(2 * index - 1)))
    ink.outlined_line(pen, [arm.root, arm.joint, arm.end], 0.075, skin)
    ink.outlined_disc(pen, arm.end, 0.045, skin)
  }

  draw_torso(pen, performer)
  ink.placed(pen, head, 0.0, 1.0, () => { heads.draw(pen, performer.head, figure.is_alarmed) })
}

fn draw_leg(pen: Pen, leg: Limb, skin: Str, shorts: Str) {
  ink.outlined_line(pen, [leg.root, leg.joint, leg.end], 0.095, skin)
  ink.outlined_line(pen, [leg.root, leg.root.toward(leg.joint, 0.45)], 0.13, shorts)
  toe = leg.end.plus(Point(F64(0.09).copysign(leg.end.x), -0.01))
  ink.outlined_line(pen, [leg.joint.toward(leg.end, 0.7), leg.end, toe], 0.08, maroon)
}

fn draw_torso(pen: Pen, performer: Performer) {
  half = [Point(0.11, -0.05), Point(0.11, 0.12), Point(0.21, 0.4), Point(0.16, 0.46)]
  ink.outlined_shape(pen, ink.mirrored(half), cloth(performer.suit))
  color = trim(performer.suit)
  if performer.suit == :striped {
    for (y, reach) in [(0.16, 0.125), (0.26, 0.16), (0.36, 0.195)] {
      ink.box(pen, Point(-reach, y), Point(reach, y + 0.05), color)
    }
  } else {
    ink.shape(pen, ink.star(Point(0.0, 0.28), 0.11), color)
  }

  ink.box(pen, Point(-0.11, 0.05), Point(0.11, 0.11), color)
  if performer.head is :plumed | :bun {
    tutu = [
      Point(0.11, 0.11), Point(0.34, 0.01), Point(0.22, -0.01), Point(0.2, -0.08),
      Point(0.09, -0.04), Point(0.0, -0.1),
    ]
    ink.outlined_shape(pen, ink.mirrored(tutu), color)
  }
}
