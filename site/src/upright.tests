// The layout of a dive, a seat check and the tricks, in windows that are upright or square.
import test_tabs { BoundingBox, BrowserTab, becomes_true, css, wait }
import ./player { Player, is_within, open_sea, open_tricks, open_with_maps }
import ./rules/chart { Eye }
import ./rules/pretend { Patch, circle }

with test_tabs

const parts = ":is(h1, p, li, .badge, label, button, .toast > span)"

// Every control and every piece of text is wholly in the window, and clear of the others.
fn expect_apart(tab: BrowserTab, width: Int, height: Int) {
  window = BoundingBox { x: 0.0, y: 0.0, width: F64(width), height: F64(height) }
  boxes = tab.bounding_boxes(css(parts))
  for i, box in boxes {
    expect is_within(box, window)
    expect boxes[..i].filter(other => other.overlaps(box)) == []
  }
}

test "in a short upright window, the tricks' buttons and tabs are clear, and Find my seat works" {
  set_time_limit(2m)
  tab = open_tricks(open_with_maps(), each(Eye.left, Eye.right)).tab
  for (width, height) in [(640, 650), (560, 560), (720, 780), (375, 553)] {
    tab.resize(width, height)
    expect_apart(tab, width, height)
    tab.click("Find my seat")
    expect tab.texts(css("h1")) == ["Finding your seat"]
    tab.click("Back to the tricks")
  }
}

// Any two presses end the first sweep.
fn play_to_the_answer(tab: BrowserTab) {
  for _ in 0..2 {
    wait(1400ms)
    tab.press("space")
  }

  wait(600ms)
  expect tab.count(css(".choices button.icon")) == 4
}

test "in a short upright window, the briefing, the answers and a pause are clear of all else" {
  set_time_limit(2m)
  (width, height) = each((375, 553), (360, 560), (640, 650))
  tab = open_sea(saved: [circle.map(:right)])
  tab.resize(width, height)
  for buttons in [
    ["Remap my right eye"][..],
    ["Watch the tricks with my right eye", "Find my seat"],
  ] {
    for button in buttons { tab.click(button) }
    expect_apart(tab, width, height)
    tab.click("Begin")
    play_to_the_answer(tab)
    expect_apart(tab, width, height)
    tab.press("escape")
    wait(2100ms)
    expect_apart(tab, width, height)
    tab.click("Home")
  }
}

// The sea from this many units below the pearl down to its floor.
fn sea_below(y: Int, width: Int, height: Int) -> BoundingBox {
  unit = F64(width) / 1600.0
  top = F64(height) / 2.0 + F64(y - 50) * unit
  BoundingBox { x: 0.0, y: top, width: F64(width), height: F64(480 - y) * unit }
}

// The pixel ratio keeps the sea at one size on the screen, so that points and fits stay in use.
fn open_window(tab: BrowserTab, width: Int, height: Int) {
  tab.resize(width, height, pixel_ratio: 800.0 / F64(width))
}

// A resting light is in the middle of a patch that the first sweep has crossed, so it's never over
// 250 units above the pearl. One that's drifting can go anywhere in the sea.
fn expect_usable(tab: BrowserTab, width: Int, height: Int) {
  expect_apart(tab, width, height)
  expect not tab.overflows_horizontally(css(parts))
  sea = sea_below(if tab.count(css(".running")) == 0 { -250 } else { -380 }, width, height)
  expect tab.bounding_boxes(css(parts)).filter(box => box.overlaps(sea)) == []
}

// For each width, the windows run from the shortest to one with room to spare.
fn expect_usable_in_any_window(tab: BrowserTab) {
  for width in [360, 390, 440, 500, 550, 768] {
    for spare in [0, 40, 80, 130, 190, 300] {
      height = max(width, 550) + spare
      open_window(tab, width, height)
      expect_usable(tab, width, height)
    }
  }

  tab.resize(800, 450)
}

// A pass doesn't outlast a resize, so each window gets one of its own.
fn expect_usable_passes(tab: BrowserTab) {
  for (width, height) in [(360, 550), (440, 550), (550, 550), (390, 700)] {
    open_window(tab, width, height)
    wait(2100ms)
    tab.click(css(".choices .primary"))
    expect_usable(tab, width, height)
    play_to_the_answer(tab)
    expect_usable(tab, width, height)
    tab.click(css(".bar > button:last-child"))
  }

  tab.resize(800, 450)
  wait(2100ms)
}

// A touch screen has larger controls, and the left eye's screens are mirrored.
fn each_player() -> Player {
  (eye, has_touch_screen) = each((Eye.left, true), (Eye.right, false))
  Player { tab: open_sea(saved: [circle.map(eye)], has_touch_screen: has_touch_screen), eye }
}

test "in any upright window, all that a dive shows is in view, apart, and off the light" {
  set_time_limit(10m)
  player = each_player()
  tab = player.tab
  tab.click("Remap my {player.eye.name} eye")
  expect_usable_in_any_window(tab)
  expect_usable_passes(tab)

  // This pause has the most words, and the next has the widest buttons.
  tab.click("Carry on")
  wait(2s)
  tab.press("space")
  expect becomes_true(20s, () => player.choices() == ["Carry on"])
  expect player.hears()[0] == "The light never came back"
  expect_usable_in_any_window(tab)
  player.pause_at_four_points()
  expect player.choices() == ["Carry on", "Finish with 4 points"]
  expect_usable_in_any_window(tab)

  // The shrimp celebrates, beside the warning that the map wasn't saved.
  tab.set_storage_full(true)
  tab.click("Finish with 4 points")
  tab.click("Use the new map")
  expect player.news()[0] == "Hooray, a new map!" and tab.is_visible("Dismiss")
  expect_usable_in_any_window(tab)
}

test "in any upright window, so is all that a seat check and the tricks show" {
  set_time_limit(10m)
  player = each_player()
  tab = player.tab
  tab.click("Watch the tricks with my {player.eye.name} eye")
  tab.click("Mend the kelp")
  player.check_seat(circle.at(110, 4))
  expect player.news()[0] == "Found your seat!"
  expect_usable_in_any_window(tab)
  for _ in 0..5 {
    tab.click("Next trick")
    for (width, height) in [(360, 550), (390, 550), (550, 550)] {
      // The sea has changed size, which is the shrimp's longest news.
      tab.resize(width, height)
      wait(100ms)
      expect_usable(tab, width, height)
    }
  }

  // The briefing has the fit's badge above it, and a refusal has three buttons.
  tab.resize(800, 450)
  tab.click("Find my seat")
  expect becomes_true(1s, () => player.badge().starts_with("Seat fit"))
  expect_usable_in_any_window(tab)
  expect_usable_passes(tab)
  tab.click("Back to the tricks")
  player.check_seat(Patch { ..circle, half_width: 80.0, half_height: 80.0 })
  expect becomes_true(3s, () => player.choices().has("Remap"))
  expect_usable_in_any_window(tab)
}

test "the hint to turn the screen shows in an upright window, wherever there's room for it" {
  set_time_limit(2m)
  hint = "This works best with the screen turned sideways."
  tab = open_with_maps()
  screen = each("Home", "Remap my right eye", "Watch the tricks with my right eye")
  if screen != "Home" { tab.click(screen) }
  for (width, height, has_room) in [
    (390, 844, true),
    (390, 700, true),
    (390, 699, false),
    (375, 553, false),
  ] {
    tab.resize(width, height)
    expect tab.is_visible(hint) == (has_room or screen == "Home")
  }

  tab.resize(800, 450)
  expect not tab.is_visible(hint)
}
