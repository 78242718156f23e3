import test_tabs
import ./band { Speaker }
import ./testing/page { Silence, open_page, text_of }

with test_tabs, Speaker = Silence {}

test "the address chooses the ring" { expect text_of(open_page("/?ring=4711"), "#ring") == "4711" }

test "the address chooses the show, and one that it doesn't know is Evening" {
  (asked, title, settled) = each(
    ("&show=matinee", "Matinée", "&show=matinee"),
    ("&show=gala", "Gala", "&show=gala"),
    ("", "Evening", ""),
    ("&show=evening", "Evening", ""),
    ("&show=opera", "Evening", ""),
  )

  tab = open_page("/?ring=77{asked}")
  expect text_of(tab, "#show, #ring") == "{title} | 77" and tab.address() == "/?ring=77{settled}"
}

test "an address with no real ring gets one, which outlasts a reload" {
  tab = open_page(each("/", "/?ring=0", "/?ring=10000", "/?ring=lion"))
  number = text_of(tab, "#ring")
  expect 1 <= (number.to_int() else 0) <= 9999 and tab.address() == "/?ring={number}"
  tab.reload()
  expect text_of(tab, "#ring") == number
}

test "an odd address is read as far as it makes sense, and is then tidied" {
  (asked, shown, settled) = each(
    ("?ring=9999", "Evening | 9999", "?ring=9999"),
    ("?ring=0077", "Evening | 77", "?ring=77"),
    ("?ring=77&show=Gala", "Evening | 77", "?ring=77"),
    ("?show=matinee&ring=77&x=1", "Matinée | 77", "?ring=77&show=matinee"),
  )

  tab = open_page("/{asked}")
  expect text_of(tab, "#show, #ring") == shown and tab.address() == "/{settled}"
}

test "an address with no real ring still chooses its show" {
  tab = open_page("/?ring=-5&show=gala")
  number = text_of(tab, "#ring").to_int() else panic("there's no ring")
  expect 1 <= number <= 9999 and text_of(tab, "#show") == "Gala"
  expect tab.address() == "/?ring={number}&show=gala"
}
