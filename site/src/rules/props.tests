import ./samples { chart_of }

// These two measure a fit in the textbook way, and share nothing with `fits`.
fn is_inside(x: F64, y: F64, outline: [Point]) -> Bool {
  var crossings = 0
  for i, a in outline {
    b = outline[(i + 1) % outline.size]
    if (F64(a.y) > y) == (F64(b.y) > y) { continue }
    if x < F64(a.x) + (y - F64(a.y)) * F64(b.x - a.x) / F64(b.y - a.y) { crossings += 1 }
  }

  crossings % 2 == 1
}

fn clearance(x: F64, y: F64, outline: [Point]) -> F64 {
  var nearest = F64.infinity()
  for i, a in outline {
    b = outline[(i + 1) % outline.size]
    (run, rise, dx, dy) = (F64(b.x - a.x), F64(b.y - a.y), x - F64(a.x), y - F64(a.y))
    share = ((dx * run + dy * rise) / (run * run + rise * rise)).clamp(0.0, 1.0)
    nearest = min(nearest, (dx - share * run).hypot(dy - share * rise))
  }

  nearest
}

// Walks round the footprint, and returns how near it comes to the outline.
fn tightest_clearance(fitted: Fitted, outline: [Point]) -> F64 {
  var tightest = F64.infinity()
  for i, a in fitted.footprint {
    b = fitted.footprint[(i + 1) % fitted.footprint.size]
    for tenth in 0..10 {
      x = F64(a.x) + F64((b.x - a.x) * tenth) / 10.0
      y = F64(a.y) + F64((b.y - a.y) * tenth) / 10.0
      expect is_inside(x, y, outline)
      tightest = min(tightest, clearance(x, y, outline))
    }
  }

  tightest
}

test "each prop fills a usual patch right up to the margin" {
  chart = chart_of(:right, each(samples.oval, samples.diamond))
  fitted = fit(Prop.all[each(0..Prop.all.size)], chart) else panic("it should fit")
  expect 19.999 <= tightest_clearance(fitted, chart.outline()) < 22.0
}

test "a prop fits in a jagged patch, and keeps the margin" (prop: Prop, bumps: [u8; 12]) {
  chart = chart_of(:left, bumps.map(bump => 70 + Int(bump) / 2))
  fitted = fit(prop, chart) else panic("it should fit")
  expect tightest_clearance(fitted, chart.outline()) >= 19.999
}

test "a long fish turns to lie along a slanted patch" {
  slanted = chart_of(:right, [130, 220, 130, 85, 75, 85, 130, 220, 130, 85, 75, 85])
  expect fit(:clownfish, slanted)?.pose.tilt == 30
}

test "nothing is squeezed into a patch that's hardly wider than the margin" (prop: Prop) {
  expect fit(prop, chart_of(:right, [30; 12])) is none
}
