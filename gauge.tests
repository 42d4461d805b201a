test "inflow and outflow are totaled apart" {
  var gauge = Gauge.new()
  gauge.add_amount(70, over: 1m)
  gauge.add_amount(-30, over: 1m)
  gauge.add_rate(-5, over: 30m)
  expect gauge.totals.inflow == Total { units: 70 }
  expect gauge.totals.outflow == Total { units: 32, parts: 1_800_000_000 }
  expect gauge.totals.outflow.to_float() == 32.5
}

test "samples of far less than a unit add up with nothing lost" {
  var gauge = Gauge.new()
  for _ in 0..3600 { gauge.add_rate(7, over: 1s) }
  expect gauge.totals.inflow == Total { units: 7 }
}

test "a refused flow changes nothing" {
  var gauge = Gauge.new()
  gauge.add_amount(Int.max_value(), over: 1h)
  before = copy gauge
  expect gauge.add_amount(-1, over: -1us) fails :negative_duration
  expect gauge.add_rate(-1, over: -1us) fails :negative_duration
  expect gauge.add_amount(1, over: 1s) fails :total_too_large
  expect gauge.add_rate(1, over: 1h) fails :total_too_large
  expect gauge.add_amount(Int.min_value(), over: 1s) fails :total_too_large
  expect gauge == before
}
