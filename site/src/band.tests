import test_tabs { wait }
import ./testing/page { Silence, obey_cue, open_page, set_off, text_of }

with test_tabs

test "the band can be silenced by its button or its key, and stays so" with Speaker = Silence {} {
  tab = open_page("/?ring=1")
  tab.click("Turn sound off")
  tab.reload()
  set_off(tab)
  wait(2s)
  expect tab.is_visible("Turn sound on") and Speaker.sound.calls.is_empty()
  tab.press("m")
  wait(1s)
  expect tab.is_visible("Turn sound off") and not Speaker.sound.calls.is_empty()
}

test "muting a browser that can't save leaves the handlebars clear" with Speaker = Silence {} {
  tab = open_page("/?ring=1")
  tab.set_storage_full(true)
  set_off(tab)
  tab.press("m")
  expect tab.is_visible("Turn sound on") and not tab.is_visible("Dismiss")
}

// A panic in the band would fail this. The script test/sound.mjs checks what is heard.
test "the real speaker gets through a tune, a stray and a hidden tab" {
  set_time_limit(120s)
  tab = open_page("/?ring=1")
  set_off(tab)
  obey_cue(tab, 15)
  tab.key_down(each("left", "right"))
  wait(3s)
  tab.hide()
  tab.show()
  tab.click("On with the show")
  wait(2s)
  expect text_of(tab, ".cue").contains("Swing") and tab.is_visible("Turn sound off")
}
