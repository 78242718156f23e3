import test_tabs { BrowserTab, css, wait }
import ./art/ink
import ./band { Speaker }
import ./point { Point }
import ./testing/canvas { sheet_lens }
import ./testing/page {
  Silence, coast_to_tumble, fall_off, open_page, set_off, shows_coasting_poster, text_of,
  wait_for_poster,
}

with test_tabs, Speaker = Silence {}

// The inks along the line on which the star's name is printed.
fn name_inks(tab: BrowserTab) -> List<Text> {
  sheet = sheet_lens(tab)
  List.filled_by(20, step => sheet.ink_at(Point(F64(step) - 40.0, 122.5)))
}

test "a tumble freezes into a poster of that ride, which can be signed and saved" {
  set_time_limit(120s)
  tab = open_page("/?ring=1")
  set_off(tab)
  fall_off(tab)
  humps = text_of(tab, "#humps")
  expect tab.name_of(css("#poster"))
    == "THE GREAT QUADRINI in A Person on a Bicycle. The wheels, it must be said, are square. "
      + "0 acrobats ★ {humps} humps ★ 1 of pure silk. "
      + "Evening ★ Positively the last appearance in Ring No. 1."
  expect name_inks(tab).has(ink.red)

  tab.type("Your stage name", "Zoé")
  expect tab.name_of(css("#poster")).starts_with("ZOÉ in ")
  expect name_inks(tab).all(color => color == ink.paper)

  // The browser encodes the picture in real time, which the page's simulated clock can't bound.
  tab.click("Save poster")
  while text_of(tab, "dialog [role=status]").is_empty() { wait(100ms) }
  expect text_of(tab, "dialog [role=status]") == "Hot off the press."
  [file] = tab.downloads() else panic("there should be one download")
  expect file.name == "square-wheel-ring-1.png" and file.body[1..4] == "PNG".bytes
}

test "riding again starts afresh, and the next poster is already signed" {
  tab = open_page("/?ring=1")
  set_off(tab)
  fall_off(tab)
  tab.type("Your stage name", "madame pad")
  tab.click("Ride again")
  expect text_of(tab, "#humps") == "0" and tab.attribute(css(".wobble"), "aria-valuenow") == "0"
  fall_off(tab)
  expect tab.name_of(css("#poster")).starts_with("MADAME PAD in ")

  tab.press("escape")
  expect tab.count(css("#poster")) == 0 and tab.is_focused("Ride!")
}

test "a stage name stops at 24 letters, and typing it sets off no shortcut" {
  tab = open_page("/?ring=412")
  coast_to_tumble(tab)
  wait_for_poster(tab)
  wait(1s)
  tab.type("Your stage name", "Madame Pompadour and Her Bears")
  expect tab.value("Your stage name") == "Madame Pompadour and Her"
  expect tab.name_of(css("#poster"))
    .starts_with("MADAME POMPADOUR AND HER in A Person on a Bicycle.")
  tab.press("escape")
  expect tab.is_visible("Turn sound off")
}

test "a poster that's brought back has lost its notice" {
  tab = open_page("/?ring=412")
  coast_to_tumble(tab)
  wait_for_poster(tab)
  wait(1s)
  tab.click("Copy link to this ring")
  expect text_of(tab, "dialog [role=status]") == "Copied. Go and dare someone."
  tab.press("escape")
  tab.click("See poster")
  expect shows_coasting_poster(tab) and text_of(tab, "dialog [role=status]") == ""
}

test "the poster offers the same ring, a link to it, or a new one, all in the same show" {
  set_time_limit(120s)
  (query, title) = each(("&show=matinee", "Matinée"), ("", "Evening"), ("&show=gala", "Gala"))
  tab = open_page("/?ring=77{query}")
  set_off(tab)
  fall_off(tab)
  tab.click("Copy link to this ring")
  expect (tab.copied() else "").starts_with("http")
    and (tab.copied() else "").ends_with("/?ring=77{query}")
  tab.click("Ride again")
  expect text_of(tab, "#show, #ring") == "{title} | 77"

  fall_off(tab)
  tab.click("Try a new ring")
  expect text_of(tab, "#ring") != "77" and tab.address() == "/?ring={text_of(tab, "#ring")}{query}"
  expect text_of(tab, ".cue") == "Ready…" and text_of(tab, "#show") == title
}

test "the poster says when the browser couldn't save" {
  tab = open_page("/?ring=1")
  set_off(tab)
  is_record_lost = each(true, false)
  tab.set_storage_full(is_record_lost)
  fall_off(tab)
  warning = "This browser can't keep your record, name or sound."
  expect tab.is_visible(warning) == is_record_lost

  tab.set_storage_full(true)
  tab.type("Your stage name", "Zoé")
  expect tab.is_visible(warning)
}

test "a poster that was closed by Escape can still be seen" {
  tab = open_page("/?ring=1")
  set_off(tab)
  fall_off(tab)
  tab.press_in("Your stage name", "escape")
  expect tab.is_visible("See poster")
}

// What the poster says, how the ride is hailed, and the inks up the middle of the tumble.
fn read_poster(tab: BrowserTab) -> (Text, Text, List<Text>) {
  sheet = sheet_lens(tab)
  inks = List.filled_by(20, step => sheet.ink_at(Point(0.0, 98.0 - 3.5 * F64(step))))
  (tab.name_of(css("#poster")), text_of(tab, "dialog h2"), inks)
}

type Slip = key(Str) | click_outside | look_away

test "until the next ride, no slip of the hand takes the poster away" {
  set_time_limit(120s)
  tab = open_page("/?ring=1")
  set_off(tab)
  fall_off(tab)
  tab.type("Your stage name", "Zoé")
  printed = read_poster(tab)

  keys = ["escape", "enter", "left", "up", "tab", "escape"].map(key => Slip.key(key))
  for slip in keys + [:click_outside, :look_away] {
    match slip {
      :key(key) => tab.press_in("Your stage name", key)
      :click_outside => {
        tab.point_at(css("dialog"), -20.0, 20.0)
        tab.pointer_down()
        tab.pointer_up()
      }
      :look_away => {
        tab.hide()
        tab.show()
      }
    }

    wait(1s)
    if tab.is_visible("See poster") { tab.click("See poster") }
    expect tab.is_visible(css("#poster")) and read_poster(tab) == printed
  }
}

test "holding Enter on See poster doesn't go on to press Ride again" {
  tab = open_page("/?ring=1")
  set_off(tab)
  fall_off(tab)
  tab.press("escape")
  tab.focus("See poster")
  tab.key_down("enter")
  tab.key_repeat("enter")
  tab.key_up("enter")
  expect tab.is_visible(css("#poster"))
  tab.press("enter")
  expect text_of(tab, ".cue") == "Ready…"
}

test "holding Enter on Change show doesn't go on to ride, which would lose the poster" {
  set_time_limit(120s)
  tab = open_page("/?ring=1")
  set_off(tab)
  fall_off(tab)
  tab.focus("Change show")
  tab.key_down("enter")
  tab.key_repeat("enter")
  tab.key_up("enter")
  expect tab.is_visible("See poster")
}
