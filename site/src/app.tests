import test_tabs { TestColor, css, open_tab, wait }

test "the fresh roll is drawn on its spindle" with test_tabs {
  tab = open_tab("/")
  wait(100ms)
  expect tab.color_at(css("canvas"), 368.0, 404.0) == TestColor { r: 27, g: 69, b: 70, a: 255 }
}
