import ./samples { chart_of }

test "recording, replacing and forgetting one eye's chart leaves the other's alone" {
  eye = each(Eye.left, Eye.right)
  kept = chart_of(eye.other(), samples.oval)
  var logbook = Logbook()
  logbook.record(kept)
  expect logbook.chart(eye) is none

  logbook.record(chart_of(eye, samples.oval))
  logbook.record(chart_of(eye, samples.diamond), given_up: chart_of(eye, samples.oval))
  expect logbook.chart(eye) == chart_of(eye, samples.diamond)

  logbook.forget(eye)
  expect logbook.chart(eye) is none
  expect logbook.chart(eye.other()) == kept
}

test "a poorer map is refused, unless the map that's given up is the one that's there" {
  (oval, diamond) = (chart_of(:left, samples.oval), chart_of(:left, samples.diamond))
  var logbook = Logbook()
  logbook.record(oval)
  given_up = each(none, some(chart_of(:left, samples.slanted)))
  expect logbook.record(diamond, given_up) fails BetterMap { .. }
  expect logbook.chart(:left) == oval
}

test "saved text reads back, unless it has been edited to break a rule" {
  var logbook = Logbook()
  logbook.record(chart_of(:left, samples.diamond))
  saved = json.encode(logbook)
  expect json.try_decode<Logbook>(saved) == logbook

  (honest, edited) = each(
    (`"eye":"left"`, `"eye":"right"`),
    (`"answered":"up"`, `"answered":"down"`),
    (`"inward":{"reach":150`, `"inward":{"reach":50`),
    (`"x":750`, `"x":0`),
  )
  expect json.try_decode<Logbook>(saved.replace(honest, edited)) is none
}

// This is what the first release wrote. A tab that still runs it has to read what's saved today.
const first_release_text = `{"right":{"eye":"right","center":{"x":700,"y":70},"edges":[`
  + `{"inward":{"reach":100,"check":{"shown":"up","answered":"up"}},`
  + `"outward":{"reach":120,"check":{"shown":"left","answered":"left"}}},null,null,`
  + `{"inward":{"reach":150,"check":{"shown":"down","answered":"down"}},`
  + `"outward":{"reach":130,"check":{"shown":"up","answered":"up"}}},null,null,`
  + `{"inward":{"reach":90,"check":{"shown":"right","answered":"right"}},`
  + `"outward":{"reach":90,"check":{"shown":"down","answered":"down"}}},null,null,`
  + `{"inward":{"reach":160,"check":{"shown":"left","answered":"left"}},`
  + `"outward":{"reach":180,"check":{"shown":"right","answered":"right"}}},null,null]}}`

test "a map from the first release is read as it was measured, and written as it was" {
  logbook = json.decode_saved<Logbook>(first_release_text)
  expect json.encode(logbook) == first_release_text
  expect Logbook.from_saved_text(first_release_text) == logbook

  chart = logbook.chart(:right) else panic("there's no chart")
  expect chart.outline().map(corner => (corner.x, corner.y))
    == [(810, 70), (700, 210), (610, 70), (700, -100)]
  expect chart.edges[3]?.inward.reach == 150 and chart.edges[3]?.outward.reach == 130
}
