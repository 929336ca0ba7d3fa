import ./samples { chart_of }

test "a map is poorer if it has fewer points, however large it is" {
  (diamond, oval) = (chart_of(:left, samples.diamond), chart_of(:left, samples.oval))
  expect is_poorer(diamond, oval) and is_poorer(diamond, chart_of(:left, [36; 12]))
  expect not is_poorer(oval, diamond) and not is_poorer(oval, oval)
}

test "a smaller map is only poorer if it has no room for a trick that the saved one has room for" {
  diamond = chart_of(:left, samples.diamond)
  (small, tight) = (chart_of(:left, [40; 12]), chart_of(:left, samples.tight_diamond))
  expect lost_tricks(tight, diamond) == [Trick.line_up, Trick.shoal, Trick.jelly]
  expect is_poorer(tight, diamond) and is_poorer(chart_of(:left, [36; 12]), diamond)
  expect not is_poorer(small, diamond) and not is_poorer(tight, tight)
}
