// These test the page as a whole.
import test_tabs { BrowserTab, wait }
import ./testing/page { Silence, fall_off, open_page, set_off, text_of }

with test_tabs

test "the record and the stage name go with the player to another ring" with Speaker = Silence {} {
  tab = open_page("/?ring=1")
  set_off(tab)
  fall_off(tab)
  longest = text_of(tab, "#humps")
  tab.type("Your stage name", "Zoé")

  tab.visit("/?ring=2")
  expect text_of(tab, "#record") == longest
  set_off(tab)
  fall_off(tab)
  expect tab.value("Your stage name") == "Zoé"
}

// Changes all that the browser keeps, and gives what the page shows while the bicycle is moving.
fn screens_while_riding(tab: BrowserTab) -> List<Text> {
  set_off(tab)
  tab.press("m")
  wait(2s)
  first_ride = tab.screen()
  fall_off(tab)
  tab.type("Your stage name", "Zoé")
  tab.click("Ride again")
  wait(3s)
  [first_ride, tab.screen()]
}

test "a ride looks just the same in a browser that can't save anything" with Speaker = Silence {} {
  usual = screens_while_riding(open_page("/?ring=1"))
  full = open_page("/?ring=1", browser: "full")
  full.set_storage_full(true)
  expect screens_while_riding(full) == usual
}

test "the page survives a visitor who presses everything" {
  set_time_limit(120s)
  open_page("/?ring=1").run_random_steps(40)
}
