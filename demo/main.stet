// A worn battery with a biased current sensor, over a month of daily use. The gauge is told only
// the label's capacity, the sensor's readings, a settled voltage and when the charger finishes.

import gauge { Gauge, Point, RestingTable, Settings }

// What the gauge doesn't know.
const real_mah = 2400.0
const sensor_bias_ma = 4

type Battery { mah: F64 = real_mah }

fn Battery.percent(self) -> F64 { @mah / real_mah * 100.0 }

fn Battery.resting_millivolts(self) -> F64 { (3400.0 + 8.0 * @percent()).round() }

// Runs a current through the battery, and gives the gauge the sensor's reading once a minute.
fn run(edit battery: Battery, edit gauge: Gauge, milliamps: Int, minutes: Int) {
  for _ in 0..minutes {
    battery.mah += F64(milliamps) / 60.0
    gauge.add_rate(milliamps + sensor_bias_ma, over: 1m)
  }
}

fn print_row(day: Int, battery: Battery, gauge: Gauge) {
  print_cells([
    "{day}",
    battery.percent().to_fixed(1),
    gauge.display.to_fixed(1),
    "{gauge.estimate.percent.to_fixed(1)} +-{gauge.estimate.error.to_fixed(1)}",
    gauge.capacity().to_fixed(0),
    gauge.bias().to_fixed(1),
  ])
}

fn print_cells(cells: [Text]) {
  Console.print(cells.map(cell => cell.pad_start(13)).join(""))
}

fn main() {
  points = [Point { reading: 3400.0, percent: 0.0 }, Point { reading: 4200.0, percent: 100.0 }]
  voltages = RestingTable.new(points, reading_error: 5.0)
  var battery = Battery {}, gauge = Gauge.new(Settings { capacity: 3000 }, :full)

  print_cells(["day", "true %", "display %", "estimate %", "capacity mAh", "bias mA"])
  for day in 1..=30 {
    hours = 4 + day % 5
    run(edit battery, edit gauge, milliamps: -240, minutes: hours * 60)
    if day <= 4 or day % 10 == 0 { print_row(day, battery, gauge) }

    run(edit battery, edit gauge, milliamps: 0, minutes: 10 * 60)
    _ = gauge.add_anchor(voltages.anchor(battery.resting_millivolts()))

    run(edit battery, edit gauge, milliamps: 960, minutes: hours * 15)
    _ = gauge.add_anchor(:full)
  }

  Console.print("The truth is {real_mah} mAh and {sensor_bias_ma} mA.")
  Console.print(
    "The sensor counted {gauge.totals.inflow.units} mAh in and {gauge.totals.outflow.units} out."
  )
}
