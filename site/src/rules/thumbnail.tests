import ./samples { chart_of, lopsided }

test "a lopsided outline is centered at the usual scale, and only a huge one is shrunk" {
  expect view_box_around(sketch(chart_of(:right, samples.oval)))
    == ViewBox { left: -100, top: -100, side: 200 }

  // This one runs from -4 to 92, or from -92 to 4 for the left eye.
  expect view_box_around(sketch(chart_of(:right, lopsided(0))))
    == ViewBox { left: -56, top: -100, side: 200 }
  expect view_box_around(sketch(chart_of(:left, lopsided(0))))
    == ViewBox { left: -144, top: -100, side: 200 }

  expect view_box_around(sketch(chart_of(:right, [300; 12])))
    == ViewBox { left: -128, top: -128, side: 256 }
}

test "a map that's been edited to lie on the pearl, or behind it, still gets a picture" {
  var reaches = [50; 12]
  reaches[6] = each(1550, 1600)
  expect sketch(chart_of(:right, reaches)).size == 12
}
