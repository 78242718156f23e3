import test_tabs { TestColor, css, open_tab, wait }

test "the understudy rides over gold humps" with test_tabs {
  tab = open_tab("/")
  wait(1s)
  expect tab.color_at(css("#side-view"), 300.0, 503.0)
    == TestColor { r: 240, g: 171, b: 24, a: 255 }
}
