import test_tabs { BrowserTab, wait }
import ./player { Player, open_sea, open_tricks }
import ./rules/chart { Eye }
import ./rules/samples { chart_of }

with test_tabs

// The patch is a diamond around (750, 75), and reaches 150 each way. The other eye's is larger.
fn open_with_diamond(eye: Eye) -> BrowserTab {
  open_sea(saved: [chart_of(eye, samples.diamond), chart_of(eye.other(), [260; 12])])
}

// The water has very little red in it, and the creatures have plenty.
fn shows_creature(player: Player, x: F64, y: F64) -> Bool { player.color(x, y).r > 120 }

// Looks all round the diamond, 17 units inside its sides.
fn is_margin_empty(player: Player) -> Bool {
  for step in -9..=9 {
    x = 14.0 * F64(step)
    for y in [126.0 - x.abs(), x.abs() - 126.0] {
      if shows_creature(player, 750.0 + x, 75.0 + y) { return false }
    }
  }

  true
}

test "lining up shows this eye's outline on this eye's side, with the lure inside it" {
  eye = each(Eye.left, Eye.right)
  player = open_tricks(open_with_diamond(eye), eye)
  wait(100ms)
  expect player.hears()[1].starts_with("Cover your {player.eye.other().name} eye")
  expect player.sees_light(750.0, 75.0) and player.news().is_empty()
  for (x, y) in [(600.0, 75.0), (900.0, 75.0), (750.0, -75.0), (750.0, 225.0)] {
    expect player.color(x, y).r == 255
  }
}

test "each fish swims in, rests clear of the margin, and swims on" {
  set_time_limit(2m)
  player = open_tricks(open_with_diamond(:left), :left)
  player.tab.press("space")
  for name in ["clownfish", "angelfish", "pufferfish"] {
    wait(500ms)
    expect player.hears() == ["Eye on my pearl", "The {name} is swimming by."]
    expect not shows_creature(player, 755.0, 75.0)
    wait(4500ms)
    expect player.hears() == ["Gulp!", "The {name} is still there. Peek!"]
    expect shows_creature(player, 755.0, 75.0) and is_margin_empty(player)
    wait(5s)
  }
}

test "the outline only shows during a trick if it's asked for" {
  player = open_tricks(open_with_diamond(:right), :right)
  player.tab.click("Swallow a fish")
  for is_shown in [false, true, false] {
    wait(100ms)
    expect (player.color(900.0, 75.0).r == 255) == is_shown
    player.tab.click("Outline")
  }
}

test "a patch with no room says so, and nothing is drawn in it" {
  player = open_tricks(open_sea(saved: [chart_of(:right, [30; 12])]), :right)
  player.tab.click("Swallow a fish")
  wait(5s)
  expect player.hears()[0] == "No room for this one"
  expect not shows_creature(player, 750.0, 75.0)
}

test "the kelp is whole through the margin, and only broken well inside the patch" {
  player = open_tricks(open_with_diamond(:right), :right)
  player.watch("Mend the kelp")
  expect player.hears()[0] == "Is the kelp whole?"
  for dy in [-300.0, -150.0, -122.0, 122.0, 150.0, 300.0] {
    expect player.color(750.0, 75.0 + dy).g == 0xcf
  }

  expect player.color(750.0, 15.0).g < 80 and player.color(750.0, 135.0).g < 80
}

test "the starfish is in the patch, and the minnows are all round it" {
  player = open_tricks(open_with_diamond(:left), :left)
  player.watch("Close the shoal")
  expect player.hears()[0] == "Only minnows?"
  expect player.color(750.0, 75.0).r == 255
  for (dx, dy) in [(-160.0, 0.0), (160.0, 0.0), (0.0, -156.0), (0.0, 156.0), (80.0, 52.0)] {
    expect player.color(750.0 + dx, 75.0 + dy).b == 255
  }
}

test "the jelly is gold on both sides of the outline, and the last trick leads to the first" {
  player = open_tricks(open_with_diamond(:right), :right)
  player.watch("Gild the jelly")
  expect player.hears()[0] == "Gold all through?"
  expect player.color(750.0, 75.0).g == 0x23
  for (dx, dy) in [(63.0, 63.0), (-63.0, -63.0), (175.0, 0.0), (0.0, -175.0)] {
    expect player.color(750.0 + dx, 75.0 + dy).g == 0xc9
  }

  player.tab.click("Next trick")
  expect player.hears()[0] == "There's your blind patch"
}
