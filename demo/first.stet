import gauge { Gauge, Point, RestingTable, Settings }

fn main() {
  // The label says 3000 mAh, so rates are in mA. Outflow is negative.
  var battery = Gauge.new(Settings { capacity: 3000 }, :full)
  battery.add_rate(-600, over: 2h)
  Console.print("It shows {battery.display.round()}%.")

  // After half an hour to settle, the voltage says that it's really half full.
  points = [Point { reading: 3.4, percent: 0.0 }, Point { reading: 4.2, percent: 100.0 }]
  voltages = RestingTable.new(points, reading_error: 0.005)
  battery.add_rate(0, over: 30m)
  if battery.add_anchor(voltages.anchor(3.8)) is :surprising { Log.line("check the sensor") }
  Console.print("It's at {battery.estimate.percent.round()}% of {battery.capacity().round()} mAh.")

  // The display gets there gradually.
  battery.add_rate(0, over: 4m)
  Console.print("Four minutes later, it shows {battery.display.round()}%.")
}
