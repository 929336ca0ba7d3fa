import ./chart { Chart }
import ./props { hide }
import ./ruler { tightest_clearance }
import ./samples { chart_of, lopsided }

test "a rectangle's corners go all the way round it" {
  rectangle = Rectangle { center: Point { x: 100, y: 50 }, half_width: 17, half_height: 10 }
  expect rectangle.corners().map(corner => (corner.x, corner.y))
    == [(83, 40), (117, 40), (117, 60), (83, 60)]
}

// Each hole is really made, and is as far from the outline as a prop is.
fn expect_hidden_holes(chart: Chart) {
  gap = hide(:kelp_gap, chart.outline()) else panic("there should be room")
  cut = kelp_cut(gap)
  expect cut.half_height * 10 > gap.pose.size * 8
  expect tightest_clearance(cut.corners(), chart.outline()) >= 19.999

  starfish = hide(:starfish, chart.outline()) else panic("there should be room")
  whole = whole_shoal(starfish.pose.center, 400.0)
  parted = parted_shoal(whole, starfish)
  expect whole.has(starfish.pose.center) and not parted.has(starfish.pose.center)
  for place in whole.filter(place => not parted.has(place)) {
    expect tightest_clearance(minnow_bounds(place).corners(), chart.outline()) >= 19.999
  }
}

test "the kelp's cut and the shoal's hole keep the margin in a lopsided patch" {
  expect_hidden_holes(chart_of(:left, lopsided(each(0..12))))
}

test "the kelp's cut and the shoal's hole keep the margin in a jagged patch" (bumps: [u8; 12]) {
  expect_hidden_holes(chart_of(:left, bumps.map(bump => 100 + Int(bump) / 2)))
}
