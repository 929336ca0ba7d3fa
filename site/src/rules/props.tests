import ./chart { Chart }
import ./ruler { tightest_clearance }
import ./samples { chart_of, lopsided }

test "each prop fills a usual patch right up to the margin" {
  chart = chart_of(:right, each(samples.oval, samples.diamond))
  hidden =
    hide(Prop.all[each(0..Prop.all.size)], chart.outline()) else panic("there should be room")
  expect 19.999 <= tightest_clearance(hidden.footprint, chart.outline()) < 22.0
}

test "a prop hides in a jagged patch, and keeps the margin" (prop: Prop, bumps: [u8; 12]) {
  chart = chart_of(:left, bumps.map(bump => 70 + Int(bump) / 2))
  hidden = hide(prop, chart.outline()) else panic("there should be room")
  expect tightest_clearance(hidden.footprint, chart.outline()) >= 19.999
}

test "each prop hides in a lopsided patch, whichever way that lies, and keeps the margin" {
  chart = chart_of(:right, lopsided(each(0..12)))
  for prop in Prop.all {
    hidden = hide(prop, chart.outline()) else panic("there should be room")
    expect hidden.pose.size >= 80
    expect 19.999 <= tightest_clearance(hidden.footprint, chart.outline()) < 22.0
  }
}

test "in any outline at all, a prop keeps the margin or is left out" (
  prop: Prop,
  reaches: [u8; 12],
) {
  edges = samples.edges_of(reaches.map(reach => Int(reach)))
  chart = Chart.from_edges(:left, samples.center, edges) else return
  hidden = hide(prop, chart.outline()) else return
  expect tightest_clearance(hidden.footprint, chart.outline()) >= 19.999
}

test "a long fish turns to lie along a slanted patch" {
  expect hide(:clownfish, chart_of(:right, samples.slanted).outline())?.pose.tilt == 30
}

test "nothing is squeezed into a patch that's hardly wider than the margin" (prop: Prop) {
  expect hide(prop, chart_of(:right, [30; 12]).outline()) is none
}
