const square = [
  Point { x: 0, y: 0 },
  Point { x: 100, y: 0 },
  Point { x: 100, y: 100 },
  Point { x: 0, y: 100 },
]

test "a point keeps the margin of a square only if it's 20 inside every side" {
  (x, y) = (each(-30, 0, 19, 20, 50, 80, 81, 130), each(-30, 19, 20, 80, 81, 130))
  expect keeps_margin([Point { x, y }], square) == (20 <= x <= 80 and 20 <= y <= 80)
}

test "one corner that sticks out is enough to refuse a prop" {
  expect not keeps_margin([Point { x: 50, y: 50 }, Point { x: 10, y: 50 }], square)
}

test "nothing keeps the margin of an outline that has no inside" {
  middle = Point { x: 50, y: 50 }
  expect not keeps_margin([middle], square[..each(0..3)])
  expect not keeps_margin([middle], [middle, middle, middle])
}
