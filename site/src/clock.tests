import test_tabs { wait }
import ./band { Speaker }
import ./testing/page { Silence, open_page, set_off, text_of }

with test_tabs, Speaker = Silence {}

test "a page that stalls doesn't ride on without the player" {
  tab = open_page("/?ring=1")
  set_off(tab)
  tab.set_frame_rate(1)

  // Each frame counts for a tenth of a second, and a hump takes six of those.
  wait(9s)
  expect text_of(tab, "#humps") == "1"
}
