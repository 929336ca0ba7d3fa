// What counts as a change of the sea's size, on each screen that depends on it.
import test_tabs { BoundingBox, css, wait }
import ./player { Player, open_sea, open_tricks }
import ./rules/pretend { circle }

with test_tabs

// Tries every mix of a window, in the screen's pixels, the browser's own zoom and a pinch. `look`
// is told whether the sea still covers as much of the screen as it did in `open_sea`.
fn with_each_enlargement(player: Player, look: fn(Bool)) {
  for (width, height) in [(800, 450), (1000, 450), (880, 500)] {
    for zoom in [1.0, 1.25] {
      (across, down) = (F64(width) / zoom, F64(height) / zoom)
      for is_pinched in [false, true] {
        player.tab.resize(across.to_int_clamped(), down.to_int_clamped(), pixel_ratio: zoom)
        if is_pinched { player.pinch() }
        wait(2100ms)
        look(min(9 * width, 16 * height) == 9 * 800 and not is_pinched)
        if is_pinched { player.pinch_back() }
        player.tab.resize(800, 450)
        wait(100ms)
      }
    }
  }
}

test "however the page is enlarged, a dive carries on exactly when the sea is the same size" {
  set_time_limit(6m)
  player = Player { tab: open_sea(), eye: :right }
  player.tab.click("Map my right eye")
  player.keep_points(1)
  player.tab.press("escape")
  with_each_enlargement(player, keeps_size => {
    expect player.choices() == [if keeps_size { "Carry on" } else { "Start again" }]
    expect player.tally() == "1 of 12 edge points kept"
  })
}

test "however the page is enlarged, a fit is used exactly when the sea is the same size" {
  set_time_limit(6m)
  player = open_tricks(open_sea(saved: [circle.map(:right)]), :right)
  player.check_seat(circle.at(110, 4))
  with_each_enlargement(player, keeps_size => {
    expect (player.badge() != "Saved map") == keeps_size
  })
}

// The tests' scroll bars take up no room, so this checks that the page gives no cause for one.
test "whatever the page shows or takes away, the sea fills the window and nothing can scroll" {
  set_time_limit(4m)
  (width, height) = each((800, 450), (375, 553))
  window = BoundingBox { x: 0.0, y: 0.0, width: F64(width), height: F64(height) }
  player = Player { tab: open_sea(saved: [circle.map(:right)]), eye: :right }
  tab = player.tab
  tab.resize(width, height)
  tab.set_storage_full(true)
  tab.click("Remap my right eye")
  player.keep_points(4)

  // These bring up both questions, the warning, the news, and each screen's switches and buttons.
  in_dive = ["Sound", "Home", "Stay", "Finish with 4 points", "Use the new map"]
  in_check = ["Find my seat", "Sound", "Begin", "Sound", "Stop", "Back to the tricks"]
  for label in in_dive[..] + in_check + ["Dismiss", "Next trick", "Outline"] {
    tab.click(label)
    wait(2100ms)
    expect tab.bounding_box(css(".stage > canvas")) == window
    expect tab.bounding_box(css("html")).height <= window.height
    expect not tab.overflows_horizontally(css("html"))
  }
}
