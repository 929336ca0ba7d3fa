// What counts as a press, which has to be the same in a dive and in a seat check.
import test_tabs { css, wait }
import ./player { Player, open_tricks, open_with_maps }

with test_tabs

const before_a_press = "Press when the light goes"
const after_a_press = "Press when the light is back"

// A dive or a seat check, two seconds after "Begin".
fn each_first_sweep() -> Player {
  player = Player { tab: open_with_maps(), eye: :right }
  if each("dive", "seat check") == "dive" {
    player.tab.click("Remap my right eye")
    player.tab.click("Begin")
  } else {
    open_tricks(player.tab, :right).begin_check()
  }

  wait(2s)
  expect player.hears()[0] == before_a_press
  player
}

test "a left click on the sea is a press, and a right click isn't" {
  set_time_limit(2m)
  player = each_first_sweep()
  player.tab.right_click(css(".stage > canvas"))
  expect player.hears()[0] == before_a_press
  player.tab.click(css(".stage > canvas"))
  expect player.hears()[0] == after_a_press
}

test "using the sound switch isn't a press, and holding Space for a second is just one" {
  set_time_limit(2m)
  player = each_first_sweep()
  tab = player.tab
  tab.click("Sound")
  expect player.hears()[0] == before_a_press and not tab.is_checked("Sound")
  tab.key_down("space")
  wait(1s)
  tab.key_repeat("space")
  tab.key_up("space")
  expect player.hears()[0] == after_a_press
}
