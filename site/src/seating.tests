import test_tabs { becomes_true, css, wait }
import ./player { Player, moves_for, open_sea, open_tricks, open_with_maps }
import ./rules/chart { Chart, Eye }
import ./rules/pretend { Patch, begun_check, circle, late_dive }
import ./rules/sea { Point }

with test_tabs

const moved = circle.at(110, 4)
const no_fit = "Saved map"
const fit_at_110 = "Seat fit: 110%, turned 4° down"

// Looks all round the edge of the patch. The water has very little red in it.
fn Player.sees_creature_at_edge(self, patch: Patch) -> Bool {
  List.filled_by(48, i => 7.5 * F64(i)).any(degrees => {
    (x, y) = patch.edge_at(degrees)
    @color(x, y).r > 120
  })
}

test "after a check the trick starts again, every trick is where the patch is, and nothing is saved" {
  set_time_limit(6m)
  player = open_tricks(open_with_maps(), :right)
  player.watch("Swallow a fish")
  tab = player.tab
  saved_text = tab.stored(:local, "logbook")
  wait(4s)
  expect player.sees_creature_at_edge(moved) and player.badge() == no_fit

  player.check_seat(moved)
  expect player.news() == ["Found your seat!", "Your patch is at 110%, turned 4° down."]
  expect player.hears() == ["Eye on my pearl", "The clownfish is swimming by."]
  for name in ["clownfish", "angelfish", "pufferfish"] {
    expect becomes_true(12s, () => player.hears()[1] == "The {name} is still there. Peek!")
    body = player.color(768.0, 131.0)
    expect max(body.r, body.b) > 200 and not player.sees_creature_at_edge(moved)
  }

  tab.click("Outline")
  expect player.sees_outline_of(110, 4) and not player.sees_outline_of(100, 0)
  tab.click("Outline")

  // These are the kelp's stem, the starfish, the jelly's heart and the lure.
  tab.click("Next trick")
  wait(100ms)
  expect player.color(763.0, 300.0).g == 0xcf and player.color(700.0, 300.0).g != 0xcf
  tab.click("Next trick")
  wait(100ms)
  expect player.color(763.0, 131.0).r == 255 and player.color(660.0, 50.0).r < 150
  tab.click("Next trick")
  wait(100ms)
  expect player.color(850.0, 131.0).g == 0x23 and player.color(920.0, 131.0).g == 0xc9
  tab.click("Next trick")
  wait(100ms)
  expect player.sees_light(763.0, 131.0) and player.sees_outline_of(110, 4)
  expect player.badge() == fit_at_110 and player.news().is_empty()
  expect tab.stored(:local, "logbook") == saved_text
}

test "the left eye is checked on its own side, and the right eye doesn't get its fit" {
  set_time_limit(4m)
  tab = open_with_maps()
  cards = tab.texts(css(".eye-card p"))
  player = open_tricks(tab, :left)
  tab.click("Find my seat")
  wait(100ms)
  expect tab.texts(css(".briefing strong"))[0] == "Cover your right eye"
  expect player.sees_light(700.0, 70.0) and not player.sees_outline_of(100, 0)
  tab.click("Back to the tricks")

  player.check_seat(circle.at(88, -3))
  expect player.news()[1] == "Your patch is at 88%, turned 3° up."
  expect player.sees_light(618.0, 29.0) and player.sees_outline_of(88, -3)
  tab.click("Home")
  expect tab.texts(css(".eye-card > p")) == cards
  other_eye = open_tricks(tab, :right)
  expect other_eye.badge() == no_fit and other_eye.sees_outline_of(100, 0)
}

test "a player who takes a second over every press gets a fit" {
  set_time_limit(6m)
  player = open_tricks(open_with_maps(), :right)
  player.begin_check()
  player.replay(moved.persist(begun_check(circle.map(:right)), 1s).moves)
  wait(200ms)
  expect player.badge() == fit_at_110
}

test "the map of a late dive gets a fit at the first try" {
  set_time_limit(4m)
  saved = late_dive().dive.survey.chart() else panic("there's no chart")
  player = open_tricks(open_sea(saved: [saved]), :right)
  player.begin_check()
  player.replay(moved.check_seat(begun_check(saved)).moves)
  wait(200ms)
  expect player.badge() == fit_at_110
}

test "a late first pass with a wrong arrow is discarded, and the check goes on by touch" {
  set_time_limit(4m)
  player = open_tricks(open_with_maps(), :right)
  player.begin_check()
  moves = moves_for(moved)
  player.replay(moves[..2].map(((time, move)) => (time + 1s, move)))
  player.tab.press(if player.read_arrow() == "up" { "down" } else { "up" })
  expect player.hears()[1] == "You missed my arrow, so that pass is discarded."

  // The arrow has to be read before it's gone, and its buttons come after that.
  var now = 0s
  for (time, move) in moves {
    wait(time - now)
    now = time
    if move == :press {
      player.tab.tap(css(".stage > canvas"))
    } else {
      Player { ..player, uses_touch: true }.answer()
    }
  }

  wait(200ms)
  expect player.badge() == fit_at_110
}

test "a patch that doesn't match gets no fit, and the offer of a remap" {
  set_time_limit(4m)
  player = open_tricks(open_with_maps(), :right)
  player.check_seat(Patch { ..circle, half_width: 80.0, half_height: 80.0 })
  expect player.hears()
    == ["This doesn't match the map", "I found your edge too far inside the outline."]
  expect player.choices().is_empty()
  wait(2s)
  expect player.choices() == ["Try again", "Back to the tricks", "Remap"]
  if each(true, false) {
    player.tab.click("Back to the tricks")
    expect player.badge() == no_fit and player.sees_outline_of(100, 0) and player.news().is_empty()
  } else {
    player.tab.click("Remap")
    expect player.tab.texts(css("h1")) == ["Mapping your right eye"]
  }
}

test "a second check ends the fit at Begin, and any break drops its places" {
  set_time_limit(10m)
  player = open_tricks(open_with_maps(), :right)
  tab = player.tab
  player.check_seat(moved)
  tab.click("Find my seat")
  tab.click("Back to the tricks")
  expect player.badge() == fit_at_110

  for cause in ["You stopped it", "The window changed size", "You left the window"] {
    player.begin_check()
    player.replay(moves_for(moved, patience: 40s))
    expect player.tally() == "2 of 4 places measured" and player.badge() == no_fit
    match cause {
      "You stopped it" => tab.press("escape")
      "The window changed size" => tab.resize(900, 450)
      else => {
        tab.hide()
        tab.show()
      }
    }

    for _ in 0..7 {
      wait(250ms)
      tab.press("space")
      expect player.hears() == ["The check has ended", "{cause}, so its places are dropped."]
      expect player.choices().is_empty()
    }

    tab.resize(800, 450)
    wait(500ms)
    expect player.choices() == ["Try again", "Back to the tricks"]
    expect player.tally() == "0 of 4 places measured"
    tab.click("Back to the tricks")
    expect player.badge() == no_fit and player.sees_outline_of(100, 0)
  }

  player.begin_check()
  tab.click("Stop")
  wait(2100ms)
  tab.press("space")
  player.replay(moves_for(moved))
  wait(200ms)
  expect player.badge() == fit_at_110
}

test "a check in which the light never goes ends, and says so" {
  set_time_limit(2m)
  player = open_tricks(open_with_maps(), :left)
  player.begin_check()
  expect becomes_true(30s, () => player.hears()[0] == "The light never went")
  expect player.hears()[1].starts_with("Is your right eye covered?") and player.choices().is_empty()
  wait(2100ms)
  expect player.choices() == ["Try again", "Back to the tricks"]
}

test "a check that the player walks away from ends, and drops its places" {
  set_time_limit(4m)
  player = open_tricks(open_with_maps(), :right)
  player.begin_check()
  player.replay(moves_for(moved, patience: 40s))
  expect player.tally() == "2 of 4 places measured"
  expect becomes_true(60s, () => not player.choices().is_empty())
  expect player.hears() == ["Have a blink", "Too many passes didn't count, so the check has ended."]
  expect player.tally() == "0 of 4 places measured"
  expect player.choices() == ["Try again", "Back to the tricks"]
}

test "an outline that would run out of the sea gets no fit, and the offer of a remap" {
  set_time_limit(4m)
  patch = Patch { center: Point { x: 950, y: 95 }, half_width: 190.0, half_height: 190.0 }
  saved = patch.map(:right)
  player = open_tricks(open_sea(saved: [saved]), :right)
  player.begin_check()
  player.replay(patch.at(116, -5).check_seat(begun_check(saved)).moves)
  wait(2100ms)
  expect player.hears() == [
    "That runs out of the sea",
    "The outline wouldn't all be in the sea from there. Try sitting nearer.",
  ]
  expect player.choices() == ["Try again", "Back to the tricks", "Remap"]
}

test "a fit isn't used in a sea of another size, or after a reload" {
  set_time_limit(4m)
  player = open_tricks(open_with_maps(), :right)
  tab = player.tab
  player.check_seat(moved)
  tab.resize(960, 540)
  wait(100ms)
  expect player.news()[0] == "The sea has changed size" and player.badge() == no_fit
  expect tab.color_at(css(".stage > canvas"), 0.6 * 960.0, 0.6 * 470.0).g > 230

  // The sea is at half size again, 50 pixels from the left.
  tab.resize(900, 450)
  wait(100ms)
  expect player.news()[0] == "Found your seat!" and player.badge() == fit_at_110
  expect tab.color_at(css(".stage > canvas"), 50.0 + 0.5 * 1023.0, 0.5 * 531.0).g > 230

  tab.resize(800, 450)
  tab.reload()
  tab.click("Watch the tricks with my right eye")
  expect player.badge() == no_fit and player.sees_outline_of(100, 0)
}

test "a pinch sets a fit aside until it's pinched back, and ends a check" {
  set_time_limit(4m)
  player = open_tricks(open_with_maps(), :right)
  player.check_seat(circle.at(115, -4))
  player.pinch()
  expect player.badge() == no_fit
  expect player.news()
    == ["The sea has changed size", "Put the window back, or pinch back, to use your seat fit."]

  player.pinch_back()
  expect player.badge() == "Seat fit: 115%, turned 4° up" and player.sees_outline_of(115, -4)

  player.begin_check()
  player.replay(moves_for(moved, patience: 40s))
  player.pinch()
  expect player.hears()
    == ["The check has ended", "The sea changed size, so its places are dropped."]
  expect player.tally() == "0 of 4 places measured"
}

test "every trick offers a check, and its controls keep out of each other's way on any screen" {
  set_time_limit(4m)
  player = open_tricks(open_with_maps(), each(Eye.left, Eye.right))
  tab = player.tab
  for (width, height) in [(390, 700), (667, 320), (800, 450), (1366, 640)] {
    tab.resize(width, height)
    for _ in 0..5 {
      expect not tab.bounding_box("Find my seat").overlaps(tab.bounding_box(css(".playbill")))
      tab.click("Next trick")
    }

    tab.click("Find my seat")
    expect not tab.bounding_box(css(".briefing")).overlaps(tab.bounding_box(css(".bar")))
    back = tab.bounding_box("Back to the tricks")
    expect back.y + back.height <= F64(height)
    tab.click("Back to the tricks")
  }
}
