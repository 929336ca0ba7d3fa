import ./dive { Dive }
import ./pretend { circle }
import ./samples { chart_of, edges_of }

test "the outline joins the kept points, and skips the spokes that have none" {
  expect chart_of(:left, [100, 0, 0, 150, 0, 0, 120, 0, 0, 170, 0, 130]).outline() == [
    Point { x: 850, y: 75 },
    Point { x: 750, y: 225 },
    Point { x: 630, y: 75 },
    Point { x: 750, y: -95 },
    Point { x: 862, y: 9 },
  ]
}

test "three empty spokes in a row leave the outline open, wherever they are" {
  first = each(0..spoke_count)
  var edges = edges_of(samples.oval)
  for offset in 0..3 {
    expect Chart.from_edges(:left, samples.center, edges) is not none
    edges[(first + offset) % spoke_count] = none
  }

  expect Chart.from_edges(:left, samples.center, edges) is none
}

test "a point can't be kept under another spoke" {
  var edges = edges_of(samples.oval)
  edges.swap(0, each(1..spoke_count))
  expect Chart.from_edges(:left, samples.center, edges) is none
}

// Seen from 2,799 units away, this diamond is 5.73 by 5.93 degrees, or 17 square degrees. The moon
// is 0.21 of one, and goes into that 81 times.
expect chart_of(:right, samples.diamond).moons() == 80

test "a slow press in the first sweep doesn't change how many moons a patch holds" {
  delay = each(350ms, 1.8s, 2.4s)
  expect circle.play(Dive(:right), [delay]).dive.survey.chart()?.moons() == 100
}
