import ./settings { Settings, percent_of_nominal }

// What the sensor reported over some time. Amounts are in percent of the nominal capacity.
pub data Stretch { net: F64 = 0.0, both_ways: F64 = 0.0, hours: F64 = 0.0 }

// Whether it's no larger than an Int's worth of rate, over the longest Duration, could make it.
pub spec fn Stretch.is_one_flow(self) -> Bool {
  -1e32 <= @net <= 1e32 and 0.0 <= @both_ways <= 1e32 and 0.0 <= @hours <= 3e9
}

pub fn Stretch.of(amount: F64, over: Duration, settings: Settings) -> Stretch {
  proved require -1e29 <= amount <= 1e29 and over >= 0s

  claim result.is_one_flow()

  net = percent_of_nominal(settings, amount)
  Stretch { net, both_ways: net.abs(), hours: over.float_seconds() / 3600.0 }
}

pub fn Stretch.then(self, next: Stretch) -> Stretch {
  Stretch {
    net: @net + next.net,
    both_ways: @both_ways + next.both_ways,
    hours: @hours + next.hours,
  }
}
