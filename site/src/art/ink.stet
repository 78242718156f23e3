// The poster's inks, and the few strokes that everything is drawn with.
import browser
import math { pi, tau }
import ../point { Point }

pub const paper = "#f8ebc8"
pub const straw = "#f3d792"
pub const ochre = "#e2b55e"
pub const tan = "#d39449"
pub const gold = "#f0ab18"
pub const red = "#c4211c"
pub const maroon = "#861312"
pub const black = "#35100c"

const typeface = "Rockwell, 'Bookman Old Style', Georgia, 'DejaVu Serif', serif"

pub type Pen = CanvasRenderingContext2D

fn trace_path(pen: Pen, points: [Point]) {
  pen.begin_path()
  for spot in points { pen.line_to(spot.x, spot.y) }
}

pub fn shape(pen: Pen, points: [Point], color: Str) {
  trace_path(pen, points)
  pen.fill_style = color
  pen.fill()
}

pub fn line(pen: Pen, points: [Point], width: F64, color: Str) {
  trace_path(pen, points)
  pen.line_width = width
  pen.line_cap = :round
  pen.line_join = :round
  pen.stroke_style = color
  pen.stroke()
}

pub fn disc(pen: Pen, center: Point, radius: F64, color: Str) {
  pen.begin_path()
  pen.arc(center.x, center.y, radius, 0, tau)
  pen.fill_style = color
  pen.fill()
}

pub fn box(pen: Pen, corner: Point, opposite: Point, color: Str) {
  pen.fill_style = color
  pen.fill_rect(corner.x, corner.y, opposite.x - corner.x, opposite.y - corner.y)
}

// Outlines are this wide, where a wheel's side is 1.
const keyline = 0.02

pub fn outlined_line(pen: Pen, points: [Point], width: F64, color: Str) {
  line(pen, points, width + 2.0 * keyline, black)
  line(pen, points, width, color)
}

pub fn outlined_disc(pen: Pen, center: Point, radius: F64, color: Str) {
  disc(pen, center, radius + keyline, black)
  disc(pen, center, radius, color)
}

pub fn outlined_shape(pen: Pen, points: [Point], color: Str) {
  line(pen, points + points[..1], 2.0 * keyline, black)
  shape(pen, points, color)
}

// Completes a symmetrical outline from its right half.
pub fn mirrored(half: [Point]) -> List<Point> {
  half + half.reversed().map(spot => Point(-spot.x, spot.y))
}

pub fn star(center: Point, radius: F64, tips: Int = 5, waist: F64 = 0.42) -> List<Point> {
  List.filled_by(2 * tips, index => {
    reach = if index % 2 == 0 { radius } else { radius * waist }
    center.plus(Point(0.0, reach).turned(pi * F64(index) / F64(tips)))
  })
}

pub fn sunburst(pen: Pen, center: Point, reach: F64, color: Str) {
  rays = 22
  for ray in 0..rays {
    edge = Point(0.0, reach).turned(tau * (F64(ray) - 0.25) / F64(rays))
    shape(pen, [center, center.plus(edge), center.plus(edge.turned(pi / F64(rays)))], color)
  }
}

// Draws with the origin moved, turned clockwise and scaled.
pub fn placed(pen: Pen, origin: Point, angle: F64, size: F64, draw: fn()) {
  pen.save()
  pen.translate(origin.x, origin.y)
  pen.rotate(-angle)
  pen.scale(size, size)
  draw()
  pen.restore()
}

// Centers a line of type, and condenses it if it's wider than `room`. Browsers set tiny fonts
// badly, so it's set large and then scaled.
pub fn words(pen: Pen, text: Str, center: Point, size: F64, room: F64, color: Str) {
  scale = size / 100.0
  pen.save()
  pen.translate(center.x, center.y)
  pen.scale(scale, -scale)
  pen.font = "bold 100px {typeface}"
  pen.text_align = :center
  pen.fill_style = color
  pen.fill_text(text, 0, 35, max_width: room / scale)
  pen.restore()
}
