import json
import test_tabs { css, wait }
import ./player { Player, open_sea, patch_radius, patch_x, patch_y }
import ./rules/logbook { Logbook }

with test_tabs

test "a whole dive saves the player's own patch, under that eye alone" {
  set_time_limit(5m)
  player = Player { tab: open_sea(), eye: :left }
  player.begin()
  player.find_patch()
  player.trace([180, 0, 270, 90, 210, 30, 300, 120, 240, 60, 330])
  expect player.tally() == "11 of 12 edge points kept"
  player.trace([150])
  wait(200ms)

  logbook = json.decode<Logbook>(player.tab.stored(:local, "logbook") else "")
  expect logbook.chart(:right) is none
  outline = logbook.chart(:left)?.outline() else []
  expect outline.size == 12
  for corner in outline {
    expect (F64(corner.x) - patch_x).hypot(F64(corner.y) - patch_y).is_near(patch_radius, 4.0)
  }
}

test "the briefing says to cover the other eye" {
  tab = open_sea()
  tab.click("Map my right eye")
  expect tab.texts(css(".briefing strong"))[0] == "Cover your left eye"
}

test "a wrong arrow discards the pass, and passes that disagree keep no point" {
  set_time_limit(2m)
  player = Player { tab: open_sea(), eye: :right, uses_touch: true }
  player.begin()
  player.find_patch()
  player.report_crossing(180.0, true)
  player.tab.press(if player.read_arrow() == "up" { "down" } else { "up" })
  expect player.hears()
    == ["Press when the light goes", "You missed my arrow, so that pass is discarded."]

  player.report_crossing(180.0, true)
  player.answer()
  expect player.hears() == ["Press when the light is back", "Now she drifts out again."]
  wait(1500ms)
  player.tab.press("space")
  player.answer()
  expect player.hears()[1] == "Those two disagreed, so no point."
  expect player.tally() == "0 of 12 edge points kept"

  player.trace([0])
  expect player.hears()[1] == "Those two agreed. Point kept."
  expect player.tally() == "1 of 12 edge points kept"
}

test "a held key reports once, and a sweep that's left unfinished gets advice" {
  set_time_limit(2m)
  player = Player { tab: open_sea(), eye: :right }
  player.begin()
  wait(4s)
  player.tab.key_down("space")
  wait(1s)
  player.tab.key_repeat("space")
  player.tab.key_up("space")
  wait(11s)
  expect player.hears()[0] == "The light never came back"

  player.tab.press("space")
  wait(16s)
  expect player.hears()[0] == "The light never went"
  expect player.hears()[1].starts_with("Is your left eye covered?")
}
