// Every picture is drawn with y pointing up, in units of its own.
import browser
import ../point { Point }
import ./ink { Pen }

// The part of the scene that a picture shows.
pub data Camera { left: F64, right: F64, bottom: F64, top: F64 }

pub fn Camera.new(middle: F64, bottom: F64, height: F64, aspect: F64) -> Camera {
  half_width = height * aspect / 2.0
  Camera { left: middle - half_width, right: middle + half_width, bottom, top: bottom + height }
}

pub fn Camera.width(self) -> F64 { @right - @left }

pub fn Camera.height(self) -> F64 { @top - @bottom }

// Pans no further than it takes to see a spot, with a margin all round it.
pub fn Camera.following(self, spot: Point, margin: F64) -> Camera {
  across = spot.x - spot.x.clamp(@left + margin, @right - margin)
  up = spot.y - spot.y.clamp(@bottom + margin, @top - margin)
  Camera { left: @left + across, right: @right + across, bottom: @bottom + up, top: @top + up }
}

pub fn aspect_of(pen: Pen) -> F64 { F64(pen.canvas.width) / F64(pen.canvas.height) }

// Makes what the camera sees fill the pen's canvas.
pub fn Camera.aim(self, pen: Pen) {
  scale = F64(pen.canvas.height) / @height()
  pen.set_transform(scale, 0.0, 0.0, -scale, -@left * scale, @top * scale)
}

pub fn Camera.band(self, pen: Pen, bottom: F64, top: F64, color: Str) {
  ink.box(pen, Point(@left, bottom), Point(@right, top), color)
}

// Fills all but a margin round the edge.
pub fn Camera.fill(self, pen: Pen, margin: F64, color: Str) {
  corner = Point(@left + margin, @bottom + margin)
  ink.box(pen, corner, Point(@right - margin, @top - margin), color)
}

// Draws what the camera sees in one `area` of a larger picture.
pub fn Camera.inset(self, pen: Pen, area: Camera, draw: fn()) {
  scale = area.height() / @height()
  origin = Point(area.left - @left * scale, area.bottom - @bottom * scale)
  ink.placed(pen, origin, 0.0, scale, () => {
    pen.begin_path()
    pen.rect(@left, @bottom, @width(), @height())
    pen.clip()
    draw()
  })
}
