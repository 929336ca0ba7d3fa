import ./samples { chart_of, lopsided }

test "a lopsided outline is centered at the usual scale, and only a huge one is shrunk" {
  expect frame_around(sketch(chart_of(:right, samples.oval)))
    == Frame { left: -100, top: -100, side: 200 }

  // This one runs from -4 to 108, or from -108 to 4 for the left eye.
  expect frame_around(sketch(chart_of(:right, lopsided(0))))
    == Frame { left: -48, top: -100, side: 200 }
  expect frame_around(sketch(chart_of(:left, lopsided(0))))
    == Frame { left: -152, top: -100, side: 200 }

  expect frame_around(sketch(chart_of(:right, [300; 12])))
    == Frame { left: -128, top: -128, side: 256 }
}
