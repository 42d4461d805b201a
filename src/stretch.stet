import ./settings { Settings, percent_of_nominal }

// What the sensor reported over some time. Amounts are in percent of the nominal capacity.
pub data Stretch { net: F64 = 0.0, both_ways: F64 = 0.0, hours: F64 = 0.0 }

pub fn Stretch.of(amount: F64, over: Duration, settings: Settings) -> Stretch {
  net = percent_of_nominal(settings, amount)
  Stretch { net, both_ways: net.abs(), hours: over.float_seconds() / 3600.0 }
}

pub fn Stretch.then(self, next: Stretch) -> Stretch {
  Stretch {
    net: @net + next.net,
    both_ways: @both_ways + next.both_ways,
    hours: @hours + next.hours,
  }
}
