import ./pretend { circle, late_dive }

test "the oval through a map's corners is the patch, even if a long side cuts off a third of it" {
  outline = late_dive().dive.survey.chart()?.outline() else panic("there's no chart")
  oval = Oval.through(outline)
  expect oval.middle.distance_to(circle.center) <= 3.0
  expect oval.half_width.is_near(130.0, 3.0) and oval.half_height.is_near(130.0, 3.0)
}

test "any corners at all get an oval that's no larger than the sea" (corners: [(u8, u8); 4]) {
  oval = Oval.through(corners.map(((x, y)) => Point { x: 6 * Int(x), y: Int(y) % 3 }))
  expect 0.0 < oval.half_width <= 1600.0 and oval.half_height > 0.0
}
