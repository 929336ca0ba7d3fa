import ./samples { chart_of, lopsided }

fn expect_seat(found: Seat, percent: Int, degrees: Int) {
  expect (found.percent(), found.degrees()) == (percent, degrees)
}

test "any four corners that go round an outline give the seat that it was seen from" {
  chart = chart_of(:right, each(samples.oval, samples.slanted, lopsided(0), lopsided(8)))
  (percent, degrees) = (each(85, 100, 120), each(-5, 0, 5))
  corners = Seat.of(F64(percent) / 100.0, F64(degrees).to_radians()).outline(chart)
  first = each(0..3)
  places = [0, 3, 6, 9].map(spoke => corners[first + spoke])
  expect_seat(likeliest_seat(chart.outline(), places), percent, degrees)
}

test "places between the corners of a four-point map don't pull it toward them" {
  // These are all on the circle through the diamond's corners, and its sides are 30 to 40 inside.
  places = [(615, 140), (885, 140), (815, -60), (815, 210)].map(((x, y)) => Point { x, y })
  expect_seat(likeliest_seat(chart_of(:right, samples.diamond).outline(), places), 100, 0)
}

test "a patch that's only smaller isn't taken for one that has moved" {
  (saved, measured) = (chart_of(:right, [130; 12]), chart_of(:right, [80; 12]))
  expect_seat(likeliest_seat(saved.outline(), measured.outline()), 100, 0)
}

test "even an outline that has no size, or lies on the pearl, gets a proposal" {
  outline = List.filled(4, each(Point { x: 0, y: 0 }, Point { x: -100, y: 0 }, samples.center))
  expect likeliest_seat(outline, chart_of(:left, samples.diamond).outline()).percent() > 0
}
