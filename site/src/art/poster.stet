// The souvenir poster, with the frozen ending in the middle. The sheet is 100 wide and 140 high.
import browser
import ../act { Act }
import ../billing { Wording }
import ../point { Point }
import ./camera { Camera }
import ./ink { Pen, black, gold, paper, red }
import ./side_view

const sheet = Camera { left: -50.0, right: 50.0, bottom: 0.0, top: 140.0 }
const plate = Camera { left: -44.0, right: 44.0, bottom: 27.0, top: 103.0 }

pub fn draw(pen: Pen, act: Act, wording: Wording) {
  sheet.aim(pen)
  for (inset, color) in [(0.0, red), (2.0, gold), (2.9, black), (3.3, paper)] {
    sheet.fill(pen, inset, color)
  }

  draw_heading(pen, wording)
  draw_plate(pen, act)
  draw_ribbon(pen, wording.boast)
  ink.words(pen, wording.feats.upper_ascii(), Point(0.0, 13.2), 3.7, 86.0, black)
  ink.words(pen, wording.venue.upper_ascii(), Point(0.0, 7.6), 2.4, 76.0, red)
  for x in [-42.0, 42.0] {
    for y in [7.6, 132.6] { ink.shape(pen, ink.star(Point(x, y), 1.9), red) }
  }
}

fn draw_heading(pen: Pen, wording: Wording) {
  ink.words(pen, "THE GREAT SQUARE WHEEL RIDE PRESENTS", Point(0.0, 132.6), 2.9, 76.0, black)
  for (offset, color) in [(0.75, black), (0.4, gold), (0.0, red)] {
    ink.words(pen, wording.star, Point(offset, 122.4 - offset), 13.0, 87.0, color)
  }

  ink.words(pen, "— in —", Point(0.0, 114.2), 2.8, 80.0, red)
  ink.words(pen, wording.headline.upper_ascii(), Point(0.0, 108.6), 6.2, 88.0, black)
}

fn draw_plate(pen: Pen, act: Act) {
  plate.fill(pen, -0.5, black)
  camera = side_view.frame_everyone(act.figures(), plate.width() / plate.height())

  // Nobody has to steer past the finish, so no misfit there spoils a triumph.
  road = if act.ride.has_triumphed() { act.road().matching_ahead() } else { act.road() }
  camera.inset(pen, plate, () => side_view.draw_scene(pen, camera, act, road))
}

fn draw_ribbon(pen: Pen, boast: Str) {
  ink.shape(pen, ink.mirrored([Point(44.5, 25.0), Point(42.0, 21.4), Point(44.5, 17.8)]), red)
  ink.words(pen, boast, Point(0.0, 21.5), 3.7, 80.0, paper)
}
