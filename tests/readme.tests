// The examples in README.md.

import gauge { Gauge, Point, RestingTable, Settings }

test "the README's example gives what it says" {
  var battery = Gauge.new(Settings { capacity: 3000 }, :full)
  battery.add_rate(-600, over: 2h)
  expect battery.display.round() == 60.0

  points = [Point { reading: 3.4, percent: 0.0 }, Point { reading: 4.2, percent: 100.0 }]
  voltages = RestingTable.new(points, reading_error: 0.005)
  battery.add_rate(0, over: 30m)
  expect battery.add_anchor(voltages.anchor(3.8)) == :capacity_learned
  expect battery.estimate.percent.round() == 50.0 and battery.capacity().round() == 2415.0

  battery.add_rate(0, over: 4m)
  expect battery.display.round() == 56.0
}

test "the README's example of lost inflow gives what it says" {
  settings = Settings { capacity: 100_000, efficiency: 90.0, efficiency_error: 10.0 }
  var battery = Gauge.new(settings, :full)
  battery.add_rate(-5000, over: 8h)
  expect battery.inflow_to_fill().round() == 44444.0
  battery.add_rate(10_000, over: 5h)
  expect battery.add_anchor(:full) == :efficiency_learned and battery.efficiency().round() == 81.0
}
