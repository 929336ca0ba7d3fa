import test_tabs { BrowserTab, becomes_true, css, wait }
import ./player { Player, open_sea, saved_chart }
import ./rules/dive { Dive, Pause }
import ./rules/pretend { circle, oval }
import ./rules/samples { chart_of }

with test_tabs

test "a whole dive saves the player's own patch, under that eye alone" {
  set_time_limit(10m)
  player = Player { tab: open_sea(), eye: :left }
  player.begin()
  player.find_patch()
  player.trace([180, 0, 270, 90, 210, 30, 300, 120, 240, 60, 330])
  expect player.tally() == "11 of 12 edge points kept"
  player.trace([150])
  wait(200ms)
  expect player.tab.texts(css("h1")) == ["Tricks for your left eye"]
  expect player.news() == ["Hooray, a new map!", "12 points, and room for about 100 full moons."]
  expect player.hears()[0] == "There's your blind patch"

  expect saved_chart(player.tab, :right) is none
  outline = saved_chart(player.tab, :left)?.outline() else []
  expect outline.size == 12
  for corner in outline { expect circle.distance_to_edge(corner) <= 4.0 }
}

test "after a slow first press the tricks still open, and the other eye's map is unchanged" {
  set_time_limit(6m)
  right = chart_of(:right, samples.diamond)
  player = Player { tab: open_sea(saved: [right]), eye: :left }
  player.tab.click("Map my left eye")
  player.replay(oval.play(Dive(:left), [1.4s]).moves)
  wait(200ms)
  expect player.tab.texts(css("h1")) == ["Tricks for your left eye"]

  expect saved_chart(player.tab, :right) == right
  outline = saved_chart(player.tab, :left)?.outline() else []
  expect outline.size == 12
  for corner in outline { expect oval.distance_to_edge(corner) <= 8.0 }
}

test "a player who takes a second over every press gets to the tricks within ten minutes" {
  set_time_limit(10m)
  player = Player { tab: open_sea(), eye: :right }
  player.tab.click("Map my right eye")
  player.replay(circle.play(Dive(:right), delay: 1s, patience: 10m).moves)
  wait(200ms)
  expect player.tab.texts(css("h1")) == ["Tricks for your right eye"]

  outline = saved_chart(player.tab, :right)?.outline() else []
  expect outline.size == 12
  for corner in outline { expect circle.distance_to_edge(corner) <= 8.0 }
}

test "the shrimp says when it has lost the patch, and carrying on starts the search again" {
  set_time_limit(6m)
  played = circle.play(Dive(:right), [350ms, 350ms, 2.4s, 2.4s])
  player = Player { tab: open_sea(), eye: :right }
  player.tab.click("Map my right eye")
  player.replay(played.moves_before(:lost))
  expect becomes_true(60s, () => player.hears()[0] == "I've lost the patch")
  expect player.hears()[1] == "Keep your head still, and we'll start the search again."
  expect player.tally() == "3 of 12 edge points kept"
  wait(2100ms)
  expect player.tab.texts(css(".choices button")) == ["Carry on"]

  player.tab.click("Carry on")
  expect player.tally() == "0 of 12 edge points kept"
  player.find_patch()
  player.trace([180])
  expect player.tally() == "1 of 12 edge points kept"
}

test "the shrimp says that two passes disagreed if the outward press took two seconds" {
  set_time_limit(2m)
  moves = circle.play(Dive(:right), List.filled(5, 350ms) + [2s]).moves_through_spoke(1)
  player = Player { tab: open_sea(), eye: :right }
  player.tab.click("Map my right eye")
  player.replay(moves)
  expect player.hears()[1] == "Those two disagreed, so no point."
  expect player.tally() == "0 of 12 edge points kept"
}

test "the briefing says to cover the other eye" {
  tab = open_sea()
  tab.click("Map my right eye")
  expect tab.texts(css(".briefing strong"))[0] == "Cover your left eye"
}

test "a wrong arrow discards the pass, and passes that disagree keep no point" {
  set_time_limit(2m)
  player = Player { tab: open_sea(), eye: :right, uses_touch: true }
  player.begin()
  player.find_patch()
  player.report_crossing(180.0, true)
  player.tab.press(if player.read_arrow() == "up" { "down" } else { "up" })
  expect player.hears()
    == ["Press when the light goes", "You missed my arrow, so that pass is discarded."]

  player.report_crossing(180.0, true)
  player.answer()
  expect player.hears() == ["Press when the light is back", "Now she drifts out again."]
  wait(1500ms)
  player.tab.press("space")
  player.answer()
  expect player.hears()[1] == "Those two disagreed, so no point."
  expect player.tally() == "0 of 12 edge points kept"

  player.trace([0])
  expect player.hears()[1] == "Those two agreed. Point kept."
  expect player.tally() == "1 of 12 edge points kept"
}

// Which way an arrow's icon points, going by the stroke that draws its shaft from tail to tip.
fn drawn_direction(tab: BrowserTab, icon: Text) -> List<Text> {
  shafts = [("M12 19V5", "up"), ("M5 12h14", "right"), ("M12 5v14", "down"), ("M19 12H5", "left")]
  path = tab.attribute(css("{icon} path"), "d") else ""
  shafts.filter(((shaft, _)) => path.contains(shaft)).map(((_, direction)) => "{direction}")
}

test "the pearl shows all four arrows, each drawn the way that it has to be answered" {
  set_time_limit(4m)
  player = Player { tab: open_sea(), eye: :left }
  tab = player.tab
  player.begin()
  var seen = Set<Text>()
  for _ in 0..40 {
    for _ in 0..2 {
      wait(1400ms)
      tab.press("space")
    }

    arrow = player.read_arrow()
    expect drawn_direction(tab, ".pearl") == [arrow]
    seen.add(arrow)
    wait(600ms)
    expect drawn_direction(tab, "button[aria-label={arrow}]") == [arrow]
    if seen.size == 4 { break }

    // A pause drops the sweep, so the same one comes again with another arrow.
    tab.press("escape")
    tab.click("Carry on")
  }

  expect seen.size == 4
}

test "a held key reports once, and a sweep that's left unfinished gets advice" {
  set_time_limit(2m)
  player = Player { tab: open_sea(), eye: :right }
  player.begin()
  wait(4s)
  player.tab.key_down("space")
  wait(1s)
  player.tab.key_repeat("space")
  player.tab.key_up("space")
  wait(12s)
  expect player.hears()[0] == "The light never came back"

  player.tab.press("space")
  wait(16s)
  expect player.hears()[0] == "The light never went"
  expect player.hears()[1].starts_with("Is your left eye covered?")
}

test "a press as the light comes back to its resting place doesn't dismiss the shrimp's advice" {
  set_time_limit(2m)
  player = Player { tab: open_sea(), eye: :right }
  player.begin()

  // This player sits so far back that the sweep ends inside their patch.
  wait(12s)
  player.tab.press("space")
  expect player.hears()[0] == "Press when the light is back"
  expect becomes_true(5s, () => player.sees_light(750.0, 75.0))
  wait(350ms)
  player.tab.press("space")
  expect player.hears()[0] == "The light never came back"
}

// Plays up to the moment at which the dive pauses by itself for this reason.
fn play_until_paused(player: Player, reason: Pause) {
  tab = player.tab
  tab.click("Map my {player.eye.name} eye")
  if reason == :lost {
    player.replay(circle.play(Dive(player.eye), [350ms, 350ms, 2.4s, 2.4s]).moves_before(:lost))
  } else {
    tab.click("Begin")
    presses = match reason {
      :never_vanished => 0
      :never_returned => 1
      else => 6
    }

    // No arrow is answered, so each second press wastes a sweep.
    for press in 0..presses {
      wait(if press % 2 == 0 { 8s } else { 1s })
      tab.press("space")
    }
  }

  expect becomes_true(60s, () => not tab.is_visible("Pause"))
}

test "when a dive pauses by itself, no key or tap that was meant for the pass can end the pause" {
  set_time_limit(6m)
  (reason, headline) = each(
    (Pause.never_vanished, "The light never went"),
    (Pause.never_returned, "The light never came back"),
    (Pause.struggling, "Have a blink"),
    (Pause.lost, "I've lost the patch"),
  )
  player = Player { tab: open_sea(), eye: :right }
  tab = player.tab
  play_until_paused(player, reason)
  for _ in 0..7 {
    tab.press("space")
    expect player.hears()[0] == headline

    // A finger may be on its way to the arrow buttons, which were just here.
    expect tab.count(css(".caption button")) == 0
    wait(250ms)
  }

  wait(500ms)
  tab.press("space")
  expect player.hears()[0] == "Press when the light goes"
}

test "a pass that's interrupted is dropped, and starts again from its beginning" {
  set_time_limit(2m)
  player = Player { tab: open_sea(), eye: :right }
  player.begin()
  for interruption in ["key", "button", "other tab", "resize"] {
    expect player.hears()[0] == "Press when the light goes"
    wait(2s)
    player.tab.press("space")
    expect player.hears()[0] == "Press when the light is back"
    match interruption {
      "key" => player.tab.press("escape")
      "button" => player.tab.click("Pause")
      "resize" => player.tab.resize(900, 500)
      else => {
        player.tab.hide()
        player.tab.show()
      }
    }

    wait(100ms)
    expect player.hears()[0] == "Paused"
    player.tab.press("space")
  }
}

fn keep_six_points() -> Player {
  player = Player { tab: open_sea(), eye: :right }
  player.tab.click("Map my right eye")
  player.keep_points(6)
  expect player.tally() == "6 of 12 edge points kept"
  player
}

test "in a pause the lure is a green star, and the points don't glow" {
  set_time_limit(4m)
  player = keep_six_points()
  (x, y) = circle.edge_at(180.0)
  beside_point = player.color(x - 8.0, y)
  player.tab.press("escape")
  wait(100ms)
  expect player.hears()[1].contains("her green light")
  expect player.color(x, y).r > 150
  expect player.color(x - 8.0, y) == beside_point
  for (dx, dy) in [(-18.0, 0.0), (18.0, 0.0), (0.0, 18.0)] {
    expect player.color(F64(circle.center.x) + dx, F64(circle.center.y) + dy).g > 150
  }
}

const resized = "The sea has changed size"

test "a dive can't carry on in a larger window, but can once the window is put back" {
  set_time_limit(6m)
  player = keep_six_points()
  tab = player.tab
  tab.resize(960, 540)
  for _ in 0..7 {
    wait(250ms)
    expect player.hears()[0] == resized
    expect tab.count(css(".caption button")) == 0
    tab.press("space")
  }

  // Space never starts again by itself, however late it comes.
  wait(500ms)
  tab.press("space")
  expect player.choices() == ["Start again", "Finish with 6 points"]
  expect player.tally() == "6 of 12 edge points kept"

  tab.resize(800, 450)
  expect player.hears()[0] == "Paused" and player.choices() == ["Carry on", "Finish with 6 points"]
  tab.press("space")
  player.trace([300, 120, 240, 60, 330, 150])
  wait(200ms)
  outline = saved_chart(tab, :right)?.outline() else []
  expect outline.size == 12
  for corner in outline { expect circle.distance_to_edge(corner) <= 8.0 }
}

test "a dive can't carry on after a pinch, but can once it's pinched back" {
  set_time_limit(6m)
  player = keep_six_points()
  player.tab.press("escape")
  player.pinch()
  wait(2s)
  expect player.hears()
    == [resized, "Put the window back, or pinch back, to keep your points. Or start again."]
  expect player.choices() == ["Start again", "Finish with 6 points"]

  player.pinch_back()
  expect player.choices() == ["Carry on", "Finish with 6 points"]
  player.tab.click("Carry on")
  player.trace([300, 120, 240, 60, 330, 150])
  wait(200ms)
  expect player.news()[1].starts_with("12 points")
}

test "a pinch in an outward pass costs no points, but that spoke starts again" {
  set_time_limit(4m)
  player = keep_six_points()
  player.report_crossing(300.0, true)
  player.answer()
  wait(2s)
  expect player.hears()[0] == "Press when the light is back"
  player.pinch()
  expect player.hears()[0] == resized

  player.pinch_back()
  player.tab.click("Carry on")
  expect player.tally() == "6 of 12 edge points kept"
  expect player.hears()[0] == "Press when the light goes"
}

test "starting again in a larger window drops the points, and begins with the first sweep" {
  set_time_limit(4m)
  player = keep_six_points()
  tab = player.tab
  tab.resize(960, 540)
  wait(2100ms)
  tab.click("Start again")
  expect player.tally() == "0 of 12 edge points kept"

  // The first sweep sets off 180 out and 18 down, and the sea is now drawn at three fifths.
  wait(1300ms)
  expect player.hears()[0] == "Press when the light goes"
  expect tab.color_at(css(".stage > canvas"), 0.6 * 442.0, 0.6 * 418.0).g > 230
}

test "a resize is an ordinary pause while the sea is within 1% of its size at the first point" {
  set_time_limit(4m)
  player = keep_six_points()
  for (width, height) in [(900, 450), (806, 453), (804, 452), (807, 454)] {
    player.tab.resize(width, height)
    wait(100ms)
    expect player.hears()[0] == "Paused"
    player.tab.click("Carry on")
    wait(500ms)
    expect player.hears()[0] == "Press when the light goes"
  }

  player.tab.resize(812, 457)
  wait(2100ms)
  expect player.hears()[0] == resized
  expect player.choices() == ["Start again", "Finish with 6 points"]
  player.tab.click("Finish with 6 points")
  expect player.tab.texts(css("h1")) == ["Tricks for your right eye"]
}

test "leaving asks before points are lost, and four points are enough to finish early" {
  set_time_limit(4m)
  player = Player { tab: open_sea(), eye: :right }
  tab = player.tab
  player.begin()
  tab.click("Home")
  player.begin()
  player.find_patch()
  player.trace([180, 0, 270])
  (x, y) = circle.edge_at(180.0)
  expect player.color(x, y).r < 50
  tab.click("Home")
  expect tab.is_visible("You'll lose its 3 edge points.")
  tab.click("Stay")
  wait(100ms)
  expect player.color(x, y).r > 150
  expect tab.texts(css(".choices button")) == ["Carry on"]

  tab.click("Carry on")
  player.trace([90])
  tab.press("escape")
  tab.click("Finish with 4 points")
  expect saved_chart(tab, :right)?.outline().size == 4
}

test "turning the sound off isn't taken for a report, leaves Space to the dive, and is remembered" {
  player = Player { tab: open_sea(), eye: :right }
  player.begin()
  wait(2s)
  expect player.tab.is_checked("Sound")
  player.tab.click("Sound")
  expect player.hears()[0] == "Press when the light goes"
  player.tab.press("space")
  expect player.hears()[0] == "Press when the light is back"

  player.tab.reload()
  player.begin()
  expect not player.tab.is_checked("Sound")
}

test "with storage full, the sound switch works, brings no scroll bar, and costs no points" {
  set_time_limit(2m)
  player = Player { tab: open_sea(), eye: :right }
  tab = player.tab
  tab.set_storage_full(true)
  tab.click("Map my right eye")
  tab.click("Sound")
  player.keep_points(3)
  tab.press("escape")
  for is_on in [false, true] {
    wait(2100ms)
    expect tab.is_checked("Sound") == is_on and tab.bounding_box(css("html")).height <= 450.0
    expect player.choices() == ["Carry on"] and player.tally() == "3 of 12 edge points kept"
    tab.click("Sound")
  }
}
