import test_tabs { BrowserTab, css, wait }
import ./player { Player, is_within, logbook_text, moves_for, open_tricks, open_with_maps }
import ./rules/chart { Eye }
import ./rules/pretend { Patch, circle }
import ./rules/samples { chart_of }

with test_tabs

// What the badge says, and where "Line up" has its light and its outline.
data Seen { badge: Text, x: F64, y: F64, percent: Int, degrees: Int }

const saved_map = Seen { badge: "Saved map", x: 700.0, y: 70.0, percent: 100, degrees: 0 }

const at_110 = Seen {
  badge: "Seat fit: 110%, turned 4° down",
  x: 763.0,
  y: 131.0,
  percent: 110,
  degrees: 4,
}

const at_88 = Seen {
  badge: "Seat fit: 88%, turned 3° up",
  x: 618.0,
  y: 29.0,
  percent: 88,
  degrees: -3,
}

const at_95 = Seen {
  badge: "Seat fit: 95%, turned 2° down",
  x: 662.0,
  y: 90.0,
  percent: 95,
  degrees: 2,
}

const counts: Text = "12 of 12 edge points, and about 100 full moons in area."

// Each of these helpers starts at Home.
fn find_seat(tab: BrowserTab, eye: Eye, seen: Seen) {
  open_tricks(tab, eye).check_seat(circle.at(seen.percent, seen.degrees))
  tab.click("Home")
}

// The eye's card and its tricks have to agree.
fn expect_seat(tab: BrowserTab, eye: Eye, seen: Seen) {
  fit: List<Text> = if seen == saved_map { [] } else { [seen.badge, "Drop the fit"] }
  expect tab.texts(css("#card-{eye.name} :is(p, button)"))
    == [counts, "Watch the tricks", "Remap", ""] + fit

  player = open_tricks(tab, eye)
  expect player.badge() == seen.badge and player.hears()[0] == "There's your blind patch"
  expect player.sees_outline_of(seen.percent, seen.degrees) and player.sees_light(seen.x, seen.y)
  expect player.badge() == seen.badge and player.news().is_empty()
  tab.click("Home")
}

// The places on a cross through the fitted patch where there's a creature, once the fish rests.
fn resting_fish(player: Player) -> List<(F64, F64)> {
  wait(4s)
  expect player.hears()[1] == "The clownfish is still there. Peek!"
  steps = List.filled_by(41, i => 7.0 * F64(i - 20))
  cross = steps.flat_map(step => [(763.0 + step, 131.0), (763.0, 131.0 + step)])
  cross.filter(((x, y)) => player.color(x, y).r > 120)
}

test "the tricks open with the fit after Home, the clownfish is where it was, and nothing is saved" {
  set_time_limit(6m)
  tab = open_with_maps()
  saved_text = tab.stored(:local, "logbook")
  picture = tab.attribute(css("#card-right .thumbnail path"), "d")
  player = open_tricks(tab, :right)
  tab.click("Swallow a fish")
  player.check_seat(circle.at(110, 4))
  expect player.news()[0] == "Found your seat!"
  fish = resting_fish(player)
  expect fish.size > 20
  tab.click("Home")
  expect tab.attribute(css("#card-right .thumbnail path"), "d") == picture

  expect_seat(tab, :right, at_110)
  _ = open_tricks(tab, :right)
  tab.click("Swallow a fish")
  expect resting_fish(player) == fish
  expect tab.stored(:local, "logbook") == saved_text
  expect tab.stored_keys(:local) == ["logbook"] and tab.stored_keys(:session).is_empty()
}

test "each eye has its own fit, however often they're switched, until a reload" {
  set_time_limit(8m)
  tab = open_with_maps()
  find_seat(tab, :right, at_110)
  expect_seat(tab, :left, saved_map)
  find_seat(tab, :left, at_88)
  for _ in 0..3 {
    expect_seat(tab, :left, at_88)
    expect_seat(tab, :right, at_110)
  }

  tab.reload()
  for eye in Eye.all { expect_seat(tab, eye, saved_map) }
}

test "Home before Begin keeps a fit, and Home in the middle of a check ends that eye's" {
  set_time_limit(8m)
  tab = open_with_maps()
  find_seat(tab, :right, at_110)
  find_seat(tab, :left, at_88)
  player = open_tricks(tab, :right)
  tab.click("Find my seat")
  tab.click("Home")
  expect_seat(tab, :right, at_110)
  expect_seat(tab, :left, at_88)

  open_tricks(tab, :right).begin_check()
  player.replay(moves_for(circle.at(110, 4), patience: 40s))
  expect player.tally() == "2 of 4 places measured"
  tab.click("Home")
  expect_seat(tab, :right, saved_map)
  expect_seat(tab, :left, at_88)
  open_tricks(tab, :right).begin_check()
  expect player.tally() == "0 of 4 places measured"
}

test "a later check replaces the fit, and one that's refused ends it, even by way of Remap" {
  set_time_limit(8m)
  tab = open_with_maps()
  find_seat(tab, :right, at_110)
  find_seat(tab, :right, at_95)
  expect_seat(tab, :right, at_95)

  open_tricks(tab, :right).check_seat(Patch { ..circle, half_width: 80.0, half_height: 80.0 })
  wait(2s)
  tab.click("Remap")
  tab.click("Home")
  expect_seat(tab, :right, saved_map)
}

test "a window that changes size at Home sets the fit aside, until it's put back" {
  set_time_limit(4m)
  tab = open_with_maps()
  find_seat(tab, :right, at_110)
  tab.resize(960, 540)
  player = open_tricks(tab, :right)
  expect player.badge() == "Saved map" and player.news()[0] == "The sea has changed size"
  wait(100ms)
  expect tab.color_at(css(".stage > canvas"), 0.6 * 960.0, 0.6 * 470.0).g > 230

  tab.click("Home")
  expect tab.texts(css("#card-right .fit p")) == [at_110.badge]
  tab.resize(800, 450)
  expect_seat(tab, :right, at_110)
}

test "dropping a fit by keyboard asks nothing, keeps the focus in its card, and spares the other" {
  set_time_limit(8m)
  tab = open_with_maps()
  saved_text = tab.stored(:local, "logbook")
  find_seat(tab, :right, at_110)
  find_seat(tab, :left, at_88)
  tab.focus("Forget my right eye's map")
  tab.press("tab")
  expect tab.is_focused("Drop the fit for my right eye")
  tab.press("enter")
  expect tab.count(css("dialog")) == 0 and tab.is_focused(css("#card-right"))
  expect_seat(tab, :right, saved_map)
  expect_seat(tab, :left, at_88)
  expect tab.stored(:local, "logbook") == saved_text
}

test "with both fits, the cards' words and buttons are clear of all else, on any screen" {
  set_time_limit(8m)
  tab = open_with_maps()
  find_seat(tab, :right, at_110)
  find_seat(tab, :left, at_88)
  for (width, height) in [(390, 700), (667, 320), (1366, 640), (761, 601), (821, 601)] {
    tab.resize(width, height)
    expect not tab.overflows_horizontally(css("html"))
    for card in ["#card-left", "#card-right"] {
      frame = tab.bounding_box(css(card))
      expect not frame.overlaps(tab.bounding_box(css(".caption")))
      parts = tab.bounding_boxes(css("{card} :is(.thumbnail, h2, p, button)"))
      expect parts.size == 8
      for i, box in parts {
        expect is_within(box, frame) and not parts[..i].any(other => other.overlaps(box))
      }
    }
  }
}

fn finish_short_remap(player: Player, answer: Str) {
  player.tab.click("Remap my {player.eye.name} eye")
  player.pause_at_four_points()
  player.tab.click("Finish with 4 points")
  player.tab.click(answer)
  wait(200ms)
}

test "a fit outlasts a remap that's left or turned down, but not one that replaces its map" {
  set_time_limit(8m)
  tab = open_with_maps()
  player = Player { tab, eye: :right }
  find_seat(tab, :right, at_110)
  tab.click("Remap my right eye")
  tab.click("Home")
  expect_seat(tab, :right, at_110)

  finish_short_remap(player, "Keep the old map")
  expect player.badge() == at_110.badge and player.news().is_empty()
  tab.click("Home")
  finish_short_remap(player, "Use the new map")
  expect player.badge() == "Saved map" and player.sees_outline_of(100, 0)
  tab.click("Home")
  expect tab.count(css(".fit")) == 0
}

test "a fit goes with a map that's forgotten, or that another tab replaces, and with no other" {
  set_time_limit(8m)
  tab = open_with_maps()
  find_seat(tab, :right, at_110)
  find_seat(tab, :left, at_88)
  tab.click("Forget my left eye's map")
  tab.click("Cancel")
  expect_seat(tab, :left, at_88)
  tab.click("Forget my left eye's map")
  tab.click("Forget")
  expect tab.count(css("#card-left .fit")) == 0
  tab.store(:local, "logbook", logbook_text([circle.map(:left), circle.map(:right)]))
  expect_seat(tab, :left, saved_map)
  expect_seat(tab, :right, at_110)

  tab.store(:local, "logbook", logbook_text([chart_of(:right, samples.diamond)]))
  expect tab.count(css(".fit")) == 0
  player = open_tricks(tab, :right)
  wait(100ms)
  expect player.badge() == "Saved map" and player.sees_light(750.0, 75.0)
}

test "open tricks keep their map and its fit until Home, though another tab has forgotten it" {
  set_time_limit(4m)
  tab = open_with_maps()
  player = open_tricks(tab, :right)
  player.check_seat(circle.at(110, 4))
  tab.store(:local, "logbook", logbook_text([circle.map(:left)]))
  expect player.sees_outline_of(110, 4) and player.badge() == at_110.badge
  tab.click("Home")
  expect tab.has_text(css("#card-right"), "Uncharted")
}
