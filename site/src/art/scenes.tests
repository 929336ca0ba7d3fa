// These read the canvas all round the margin, to see that what's drawn keeps to it as the rules do.
import test_tabs { TestColor, becomes_true, wait }
import ../player { Player, open_sea, open_tricks }
import ../rules/chart { Chart }
import ../rules/props { HiddenProp, Prop, hide }
import ../rules/ruler { clearance, is_inside }
import ../rules/samples { chart_of, lopsided }
import ../rules/scenery { whole_shoal }

with test_tabs

// A pixel is 2 units square, so one that's read this far inside the outline is all in the margin.
const depth = 17.0

fn each_chart() -> Chart {
  each(
    chart_of(:right, samples.diamond),
    chart_of(:left, samples.slanted),
    chart_of(:left, lopsided(0)),
    chart_of(:right, lopsided(8)),
  )
}

// With reduced motion the backdrop stands still, so only a prop can change a pixel.
fn still_scene(chart: Chart, trick: Str) -> Player {
  tab = open_sea(saved: [chart])
  tab.set_reduced_motion(true)
  player = open_tricks(tab, chart.eye)
  player.watch(trick)

  // The fish take half a minute, which is quicker to play with few frames.
  tab.set_frame_rate(4)
  player
}

fn staged(prop: Prop, chart: Chart) -> HiddenProp {
  hide(prop, chart.outline()) else panic("there should be room")
}

// The colors all round the outline, at most 8 units apart. Unless it's told otherwise, it reads
// them just short of where the margin ends.
fn margin_colors(player: Player, chart: Chart, inset: F64 = depth) -> List<TestColor> {
  outline = chart.outline()
  var colors = List<TestColor>()
  for i, from in outline {
    to = outline[(i + 1) % outline.size]
    length = from.distance_to(to)
    (run, rise) = (F64(to.x - from.x) / length, F64(to.y - from.y) / length)
    for along in 0..length.to_int_clamped() by 8 {
      x = F64(from.x) + F64(along) * run - inset * rise
      y = F64(from.y) + F64(along) * rise + inset * run
      colors.push(player.color(x, y))
    }
  }

  expect colors.size > 90
  colors
}

// The color at a place on a prop, in hundredths of its size.
fn color_on(player: Player, hidden: HiddenProp, forward: F64) -> TestColor {
  pose = hidden.pose
  (distance, angle) = (forward * F64(pose.size) / 100.0, F64(pose.tilt).to_radians())
  player.color(
    F64(pose.center.x) + distance * angle.cos(),
    F64(pose.center.y) + distance * angle.sin(),
  )
}

fn is_hidden(x: F64, y: F64, chart: Chart, by_units: F64) -> Bool {
  is_inside(x, y, chart.outline()) and clearance(x, y, chart.outline()) > by_units
}

// The crab and the starfish are red, and nothing around them is.
fn is_red(color: TestColor) -> Bool { color.r > color.g + 20 }

test "a resting fish fills its footprint, and changes no pixel of the margin" {
  set_time_limit(4m)
  chart = each_chart()
  player = still_scene(chart, "Swallow a fish")
  school = [Prop.clownfish, Prop.angelfish, Prop.pufferfish].map(prop => staged(prop, chart))
  ends = [-55.0, 55.0]
  water = school.map(fish => ends.map(end => color_on(player, fish, end)))
  empty_margin = margin_colors(player, chart)
  for i, fish in school {
    resting = "The {fish.prop.name} is still there. Peek!"
    expect becomes_true(30s, () => player.hears()[1] == resting)
    expect margin_colors(player, chart) == empty_margin
    for j, end in ends { expect color_on(player, fish, end) != water[i][j] }
  }
}

test "the kelp's stem is whole right through the margin, and the crab stays out of it" {
  set_time_limit(2m)
  chart = each_chart()
  player = still_scene(chart, "Mend the kelp")
  gap = staged(:kelp_gap, chart)
  expect is_red(color_on(player, gap, 20.0))
  expect not margin_colors(player, chart).any(is_red)

  // Both sides of the stem are followed from well above the patch to well below it.
  (center, size) = (gap.pose.center, gap.pose.size)
  for x in [-0.08, 0.08].map(share => F64(center.x) + share * F64(size)) {
    for y in center.y - size - 100..center.y + size + 100 by 4 {
      if is_hidden(x, F64(y), chart, depth) { continue }
      expect player.color(x, F64(y)) == TestColor { r: 0x8f, g: 0xcf, b: 0x4e, a: 255 }
    }

    expect player.color(x, F64(center.y) - 0.65 * F64(size)).g < 100
  }
}

test "no minnow is missing from the margin or beyond it, and the starfish stays out of it" {
  set_time_limit(2m)
  chart = each_chart()
  player = still_scene(chart, "Close the shoal")
  starfish = staged(:starfish, chart)
  expect is_red(color_on(player, starfish, 15.0))
  expect not margin_colors(player, chart).any(is_red)

  var seen = 0
  for place in whole_shoal(starfish.pose.center, 400.0) {
    (x, y) = (F64(place.x), F64(place.y))
    if clearance(x, y, chart.outline()) > 25.0 { continue }
    expect player.color(x, y).b == 255
    seen += 1

    // There's water just past a minnow's bounds, so a missing one leaves no wider a hole.
    if not is_hidden(x, y, chart, 0.0) {
      expect player.color(x + 20.0, y).b < 200 and player.color(x, y + 13.0).b < 200
    }
  }

  expect seen > 25
}

test "the jelly is plain gold in the margin and just beyond, and its heart fills its footprint" {
  set_time_limit(2m)
  chart = each_chart()
  player = still_scene(chart, "Gild the jelly")
  gold = TestColor { r: 0xff, g: 0xc9, b: 0x4d, a: 255 }
  for inset in [depth, -20.0] {
    expect margin_colors(player, chart, inset: inset).all(color => color == gold)
  }

  heart = staged(:jelly_heart, chart)
  for forward in [-78.0, 78.0] { expect color_on(player, heart, forward).g == 0x23 }
}

test "the lure is lined up in the middle of its footprint, and not in the margin" {
  set_time_limit(2m)
  chart = each_chart()
  player = still_scene(chart, "Line up")
  expect color_on(player, staged(:lure, chart), 0.0).g > 245
  expect margin_colors(player, chart).all(color => color.g <= 245)
}
