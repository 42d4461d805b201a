// Only damaged bytes can hold so small an inflow, but a reader accepts it.
test "a pair with next to no inflow still leaves errors that are numbers" {
  settings = Settings { capacity: 100, bias_error: 0.0, efficiency_error: 10.0 }
  (full, empty) = (Level { percent: 100.0, error: 0.5 }, Level { percent: 0.0, error: 0.5 })
  since = Stretch.of(-100.0, 1h, settings).then(Stretch.of(1e-320, 1h, settings))
  var filter = Filter.new(empty, settings)
  expect filter.learn(empty, [Mark { level: full, since }], none, settings) == :capacity_learned
}
