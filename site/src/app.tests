import test_tabs { css, open_tab, wait }

with test_tabs

test "the first screen shows the pearl and the lure, and says that it's a toy" {
  tab = open_tab("/")
  wait(100ms)

  // The sea is drawn at four fifths of its size, 40 pixels down.
  expect tab.color_at(css(".stage canvas"), 208.0, 360.0).r == 255
  expect tab.color_at(css(".stage canvas"), 808.0, 420.0).g == 255
  expect tab.color_at(css(".stage canvas"), 780.0, 420.0).g < 90
  expect tab.has_text(css("footer"), "Nothing that it shows has any medical meaning.")
}
