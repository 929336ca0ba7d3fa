import ./samples { chart_of }

test "recording, replacing and forgetting one eye's chart leaves the other's alone" {
  eye = each(Eye.left, Eye.right)
  kept = chart_of(eye.other(), samples.oval)
  var logbook = Logbook()
  logbook.record(kept)
  expect logbook.chart(eye) is none

  logbook.record(chart_of(eye, samples.oval))
  logbook.record(chart_of(eye, samples.diamond))
  expect logbook.chart(eye) == chart_of(eye, samples.diamond)

  logbook.forget(eye)
  expect logbook.chart(eye) is none
  expect logbook.chart(eye.other()) == kept
}

test "saved text reads back, unless it has been edited to break a rule" {
  var logbook = Logbook()
  logbook.record(chart_of(:left, samples.diamond))
  saved = json.encode(logbook)
  expect json.try_decode<Logbook>(saved) == logbook

  (honest, edited) = each(
    (`"eye":"left"`, `"eye":"right"`),
    (`"answered":"up"`, `"answered":"down"`),
    (`"inward":{"reach":150`, `"inward":{"reach":50`),
    (`"x":750`, `"x":0`),
  )
  expect json.try_decode<Logbook>(saved.replace(honest, edited)) is none
}
