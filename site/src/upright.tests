// The layout of a dive, a seat check and the tricks, in windows that are upright or square.
import test_tabs { BoundingBox, BrowserTab, css, wait }
import ./player { Player, is_within, open_sea }
import ./rules/chart { Eye }
import ./rules/pretend { circle }

with test_tabs

const parts = ":is(h1, p, li, .badge, label, button, .toast > span)"

// Every control and every piece of text is wholly in the window, and clear of the others.
fn expect_apart(tab: BrowserTab, width: Int, height: Int) {
  window = BoundingBox { x: 0.0, y: 0.0, width: F64(width), height: F64(height) }
  boxes = tab.bounding_boxes(css(parts))
  for i, box in boxes {
    expect is_within(box, window)
    expect boxes[..i].filter(other => other.overlaps(box)) == []
  }
}

test "in a short upright window, the tricks' buttons and tabs are clear, and Find my seat works" {
  set_time_limit(2m)
  tab = open_sea(saved: [circle.map(:left), circle.map(:right)])
  tab.click("Watch the tricks with my {each(Eye.left, Eye.right).name} eye")
  for (width, height) in [(640, 650), (560, 560), (720, 780), (375, 553)] {
    tab.resize(width, height)
    expect_apart(tab, width, height)
    tab.click("Find my seat")
    expect tab.texts(css("h1")) == ["Finding your seat"]
    tab.click("Back to the tricks")
  }
}

// Any two presses end the first sweep.
fn play_to_the_answer(tab: BrowserTab) {
  for _ in 0..2 {
    wait(1400ms)
    tab.press("space")
  }

  wait(600ms)
  expect tab.count(css(".choices button.icon")) == 4
}

test "in a short upright window, the briefing, the answers and a pause are clear of all else" {
  set_time_limit(2m)
  (width, height) = each((375, 553), (360, 560), (640, 650))
  tab = open_sea(saved: [circle.map(:right)])
  tab.resize(width, height)
  for buttons in [
    ["Remap my right eye"][..],
    ["Watch the tricks with my right eye", "Find my seat"],
  ] {
    for button in buttons { tab.click(button) }
    expect_apart(tab, width, height)
    tab.click("Begin")
    play_to_the_answer(tab)
    expect_apart(tab, width, height)
    tab.press("escape")
    wait(2100ms)
    expect_apart(tab, width, height)
    tab.click("Home")
  }
}
