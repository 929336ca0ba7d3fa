import ./ruler
import ./samples { chart_of }

const unmoved = Seat { out: 10_000, down: 0 }

test "a seat scales and turns about the pearl, and a positive turn moves the patch down" {
  (scale, degrees, middle) =
    each((1.1, 4.0, Point { x: 763, y: 131 }), (0.88, -3.0, Point { x: 618, y: 29 }))
  seat = Seat.of(scale, degrees.to_radians())
  expect seat.carry(Point { x: 700, y: 70 }) == middle
  expect F64(seat.percent()).is_near(100.0 * scale, 0.001) and F64(seat.degrees()) == degrees
}

test "a place may be 20 units inside the outline or 50 outside it, and no more" {
  square = [(600, 0), (900, 0), (900, 300), (600, 300)].map(((x, y)) => Point { x, y })
  cases: List<(Int, Int, Misfit?)> = [
    (620, 150, none),
    (621, 150, :place_inside),
    (750, 350, none),
    (750, 351, :place_outside),
    (930, -40, none),
    (931, -40, :place_outside),
    (560, 0, none),
  ]

  for (x, y, reason) in cases { expect misfit(square, [square[0], Point { x, y }]) == reason }
}

test "a place is judged as a ruler would, in any outline" (reaches: [u8; 12], x: u8, y: u8) {
  outline = chart_of(:left, reaches.map(reach => 10 + Int(reach))).outline()
  for (across, down) in [(1, 1), (1, -1), (-1, 1), (-1, -1)] {
    place = Point { x: 750 + across * Int(x), y: 75 + down * Int(y) }
    distance = ruler.clearance(F64(place.x), F64(place.y), outline)
    (limit, reason) = if ruler.is_inside(F64(place.x), F64(place.y), outline) {
      (20.0, Misfit.place_inside)
    } else {
      (50.0, Misfit.place_outside)
    }

    expect misfit(outline, [place]) == if distance > limit + 0.000001 { reason } else { none }
  }
}

test "an outline that reaches past the shore is refused, however well the places match" {
  measured = chart_of(:right, [150, 0, 0, 400, 0, 0, 150, 0, 0, 150, 0, 0])
  touching = chart_of(:right, [150, 0, 0, 405, 0, 0, 150, 0, 0, 150, 0, 0])
  past = chart_of(:right, [150, 0, 0, 406, 0, 0, 150, 0, 0, 150, 0, 0])
  expect SeatFit.accept(touching, measured, unmoved, 1000).outline() == touching.outline()
  expect SeatFit.accept(past, measured, unmoved, 1000) fails Misfit.out_of_sea
}

test "a fit suits a sea that's up to 1% larger or smaller" {
  chart = chart_of(:right, samples.oval)
  fit = SeatFit.accept(chart, chart, unmoved, 1000)
  expect [989, 990, 1010, 1011].map(size => fit.suits(size)) == [false, true, true, false]
}
