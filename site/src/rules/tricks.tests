import ./samples { chart_of }

expect [0.0, 1.5, 3.0, 5.0, 7.0, 8.5, 10.0].map(journey) == [-1.0, -0.25, 0.0, 0.0, 0.0, 0.25, -1.0]

test "the fish take ten seconds each, and then start again" {
  cast = Trick.fish.cast(chart_of(:left, samples.oval).outline())
  expect [9.9, 10.0, 25.0, 30.0].filter_map(seconds => on_stage(cast, seconds)?.prop)
    == [Prop.clownfish, Prop.angelfish, Prop.pufferfish, Prop.clownfish]
}
