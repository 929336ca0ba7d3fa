test "an inward pass and an outward one run opposite ways, and stop at the shore" {
  center = Point { x: 700, y: 300 }
  (inner, shore) = (Point { x: 700, y: 330 }, Point { x: 700, y: 480 })
  inward = Probe.along(center, 3, :inward, 30, 400, 50.0)
  outward = Probe.along(center, 3, :outward, 30, 400, 50.0)
  expect (inward.from, inward.to) == (shore, inner)
  expect (outward.from, outward.to) == (inner, shore)
  expect inward.point(1.0).y == 430 and outward.point(1.0).y == 380
}
