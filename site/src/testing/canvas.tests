// Reads the inks off the page's canvases. The pictures' measurements are written out again here, so
// that a slip in the game's own can't move both the picture and the place where a test looks.
import test_tabs { BrowserTab, css }
import ../act { Act }
import ../art/side_view
import ../point { Point }
import ../road { wheelbase }

// Where a scene should be on a canvas. `origin` is the pixel of the scene's own origin, `scale` is
// in pixels to a side, and the scene shows from `left` to `right`.
pub data Lens { tab: BrowserTab, canvas: Text, origin: Point, scale: F64, left: F64, right: F64 }

pub fn Lens.ink_at(self, spot: Point) -> Text {
  color = @tab.color_at(css(@canvas), @origin.x + @scale * spot.x, @origin.y - @scale * spot.y)
  "#{color.r.hex(2)}{color.g.hex(2)}{color.b.hex(2)}"
}

pub fn Lens.shows(self, x: F64, margin: F64) -> Bool { @left + margin < x < @right - margin }

pub data Extent { width: F64, height: F64 }

// The side view's size. This goes by the canvas's own pixels, as `color_at` does, since under test
// the height of a narrow window's `bounding_box` can differ from them by a line of text.
pub fn side_extent(tab: BrowserTab) -> Extent {
  canvas = css(".side-view canvas")
  box = tab.bounding_box(canvas)
  sizes = ["width", "height"].map(name => {
    tab.attribute(canvas, name)?.to_float() else panic("there's no {name}")
  })

  density = (sizes[0] / box.width).round()
  Extent { width: sizes[0] / density, height: sizes[1] / density }
}

// The side view starts 0.48 below the dips, and is 4 sides high until the camera pulls back. It's
// centered between the wheels, unless that would leave under 3.1 matching humps ahead.
pub fn side_lens(tab: BrowserTab, sides_high: F64 = 4.0) -> Lens {
  box = side_extent(tab)
  scale = box.height / sides_high
  front_axle = min(box.width / 2.0 + 0.8814 * scale, box.width - 3.1 * 0.8814 * scale)
  origin = Point(front_axle, box.height - 0.48 * scale)
  (left, right) = (-origin.x / scale, (box.width - origin.x) / scale)
  Lens { tab, canvas: ".side-view canvas", origin, scale, left, right }
}

// The close-up is a square near the top left. It's 2.2 sides wide, and centered on the front wheel.
pub fn close_up_lens(tab: BrowserTab) -> Lens {
  box = side_extent(tab)
  size = min(0.32 * box.width, 0.5 * box.height)
  scale = size / 2.2
  origin = Point(0.58 * size, 0.09 * box.height + size - 0.48 * scale)
  Lens { tab, canvas: ".side-view canvas", origin, scale, left: -1.1, right: 1.1 }
}

// The ring view is 14.6 wide, and starts 5.8 below the middle of the ring.
pub fn ring_lens(tab: BrowserTab) -> Lens {
  box = tab.bounding_box(css(".ring-view canvas"))
  scale = box.width / 14.6
  origin = Point(box.width / 2.0, box.height - 5.8 * scale)
  Lens { tab, canvas: ".ring-view canvas", origin, scale, left: -7.3, right: 7.3 }
}

// A point of the ring's floor. Angles go counterclockwise from the near side.
pub fn on_floor(angle: F64, radius: Int) -> Point {
  Point(angle.sin(), -0.72 * angle.cos()).times(F64(radius) / 220.0)
}

// The poster's sheet is 100 wide and 140 high, and is measured from the middle of its foot.
pub fn sheet_lens(tab: BrowserTab) -> Lens {
  scale = tab.bounding_box(css("#poster")).width / 100.0
  origin = Point(50.0 * scale, 140.0 * scale)
  Lens { tab, canvas: "#poster", origin, scale, left: -50.0, right: 50.0 }
}

// The poster's picture of the act is on a plate of 88 by 76, which is 27 from the sheet's foot.
pub fn plate_lens(tab: BrowserTab, act: Act) -> Lens {
  sheet = sheet_lens(tab)
  camera = side_view.frame_everyone(act.figures(), 88.0 / 76.0)
  scale = 76.0 * sheet.scale / camera.height()
  origin = sheet.origin.plus(Point(scale * wheelbase / 2.0, -27.0 * sheet.scale - 0.48 * scale))
  Lens { ..sheet, origin, scale, left: camera.left, right: camera.right }
}
