// Every screen has to fit its window. These test style.css, in each of its layouts.
import test_tabs { BrowserTab, becomes_true, css, wait }
import ./band { Speaker }
import ./testing/page { Device, Silence, fall_off, open_page, set_off, text_of }

with test_tabs, Speaker = Silence {}

fn is_on_screen(tab: BrowserTab, target: Str, width: Int, height: Int) -> Bool {
  tab.bounding_boxes(target).all(box => {
    box.x >= 0.0
      and box.y >= 0.0
      and box.x + box.width <= F64(width)
      and box.y + box.height <= F64(height)
  })
}

test "the ride and its poster fit a phone, either way up" {
  (width, height) = each((360, 660), (800, 360))
  tab = open_page("/?ring=1")
  tab.resize(width, height)
  expect is_on_screen(tab, css("button, canvas"), width, height)
  expect not tab.overflows_horizontally(css("html, .scoreboard, .gauge"))
  set_off(tab)
  fall_off(tab)
  expect is_on_screen(tab, css("dialog button, #poster"), width, height)
}

test "the gauge keeps off the steering buttons on a small phone that's on its side" {
  tab = open_page("/?ring=1")
  tab.resize(568, 320)
  expect not tab.bounding_box(css(".track")).overlaps(tab.bounding_box("Swing out"))
}

test "a ride fits a small phone on its side, under its address bar" {
  set_time_limit(120s)
  (width, height) = each((740, 280), (568, 260))
  tab = open_page(each("/?ring=412", "/?ring=412&show=gala"))
  tab.resize(width, height)
  set_off(tab)
  expect becomes_true(15s, () => text_of(tab, "#humps") == "14")
  expect tab.attribute(css(".wobble"), "aria-valuenow") == "51"
  expect text_of(tab, ".cue") == "Swing out! →"
  for part in ["main", ".picture", ".tube", ".cue", ".track", ".needle", ".lever", "dd"] {
    expect (part, is_on_screen(tab, css(part), width, height)) == (part, true)
  }
}

// These run from a folded or split phone to a laptop, and lie on both sides of each change of
// layout.
const widths = [280, 320, 400, 568, 699, 700, 1280]
const heights = [320, 400, 520, 521, 800]

// From 568 wide, the game fits these too.
const low_heights = [260, 290, 319]

// The parts are all on the screen, and none lies over another or spills out of its box.
fn is_laid_out(tab: BrowserTab, parts: Str, width: Int, height: Int) -> Bool {
  boxes = tab.bounding_boxes(css(parts))
  is_on_screen(tab, css(parts), width, height)
    and boxes.all(box => boxes.count(other => other.overlaps(box)) == 1)
    and not tab.overflows_horizontally(css(parts))
}

// The windows in which the parts aren't laid out, or the picture is too small to make out.
fn bad_windows(tab: BrowserTab, parts: Str, picture: Str) -> List<(Int, Int)> {
  var bad = List<(Int, Int)>()
  for width in widths {
    for height in if width >= 568 { low_heights[..] + heights[..] } else { copy heights[..] } {
      tab.resize(width, height)
      is_good = is_laid_out(tab, parts, width, height)
        and is_on_screen(tab, css("main, button"), width, height)
        and tab.is_visible(css(picture))
        and tab.bounding_boxes(css(picture)).all(box => min(box.width, box.height) >= 100.0)
      if not is_good { bad.push((width, height)) }
    }
  }

  bad
}

test "every part of each screen has room of its own, in a window of any shape" {
  set_time_limit(4m)

  // A touch screen has taller buttons.
  device = each(Device.desktop, Device.phone(400, 400))
  tab = open_page(each("/?ring=1", "/?ring=8888&show=gala"), device: device)
  welcome = bad_windows(tab, ".tickets button, .placard > *, .lever", ".side-view")

  // This brings up the longest cue.
  set_off(tab)
  tab.key_down("left")
  wait(2s)
  tab.key_up("left")
  tab.press("p")
  ride = bad_windows(tab, ".billing, .picture, .lever, .gauge, .scoreboard", ".side-view")
  pause = bad_windows(tab, ".placard > *, .lever", ".side-view")

  tab.press("p")
  fall_off(tab)
  poster = bad_windows(tab, "#poster, .box-office > *", "#poster")
  tab.press("escape")
  encore = bad_windows(tab, ".tickets button, .placard > *, .lever", ".side-view")
  expect [welcome, ride, pause, poster, encore] == [[], [], [], [], []]
}
