// A simulated battery that loses some of its charge, is worn, and has a biased sensor.

import gauge { Anchor, Gauge, Level, Outcome, Percent, Settings }
import random
import ./helpers { Run, mean, root_mean_square }

const real_capacity = 80_000.0
const real_bias = 50.0
const measurements: Str = embed "../MEASUREMENTS.md"

// Fourteen working days alternate with `idle_days`, for a year at each of the true `efficiencies`.
data Trial {
  efficiencies: List<F64> = [85.0],
  error: Percent = 2.0,
  idle_days: Int = 14,
  // Whether every working day is the same, from full down to 40 and back.
  is_regular: Bool = false,
  settings: Settings = Settings { capacity: 100_000, efficiency: 90.0, efficiency_error: 10.0 },
  // Whether the gauge is saved and restored after every call.
  restarts: Bool = false,
}

type Battery {
  trial: Trial,
  rng: random.Rng,
  run: Run,
  percent: F64 = 100.0,
  efficiency: F64 = 100.0,
  // How far the display was from the truth after each hour, and what came of each anchor.
  misses: List<F64> = [],
  outcomes: List<Outcome> = [],
}

fn Trial.run(self, seed: Int) -> Battery {
  run = Run { gauge: Gauge.new(@settings, :full), restarts: @restarts }
  var battery = Battery { trial: self, rng: random.new(seed), run }
  for efficiency in @efficiencies {
    battery.efficiency = efficiency
    for day in 0..364 {
      if day % (14 + @idle_days) < 14 {
        battery.work(ends_full: @is_regular or day % 7 == 6)
      } else {
        battery.move_to(battery.percent, hours: 24)
      }
    }
  }

  battery
}

fn Battery.work(edit self, ends_full: Bool) {
  @move_to(if @trial.is_regular { 40.0 } else { 20.0 + 35.0 * @rng.float() }, hours: 10)
  @move_to(@percent, hours: 4)
  reading = (@percent + @trial.error * @rng.normal()).clamp(0.0, 100.0)
  @give(:near(Level { percent: reading, error: @trial.error }))

  @move_to(if ends_full { 100.0 } else { 60.0 + 35.0 * @rng.float() }, hours: 10)
  if ends_full { @give(:full) }
}

fn Battery.move_to(edit self, take percent: F64, hours: Int) {
  step = (percent - @percent) / F64(hours)
  stored = step / 100.0 * real_capacity
  flow = if stored > 0.0 { stored * 100.0 / @efficiency } else { stored }
  rate = (flow + real_bias).round().to_int() else panic("the rate is small")
  for _ in 0..hours {
    @percent += step
    @run.add_rate(rate, over: 1h)
    @misses.push(@run.gauge.display - @percent)
  }
}

fn Battery.give(edit self, anchor: Anchor) { @outcomes.push(@run.add_anchor(anchor)) }

// How far each answer ends from the truth, in either direction, so that errors can't cancel.
data Misses {
  efficiency: F64,  // In points.
  capacity: F64,    // In percent.
  bias: F64,        // In units per hour.
  display: F64,     // The root mean square over the last 182 days, in points.
}

// The means of 20 batteries.
fn Trial.misses(self) -> Misses {
  batteries = List.filled_by(20, seed => @run(seed))
  Misses {
    efficiency: mean(batteries.map(one => (one.run.gauge.efficiency() - one.efficiency).abs())),
    capacity: mean(
      batteries.map(one => 100.0 * (one.run.gauge.capacity() / real_capacity - 1.0).abs())
    ),
    bias: mean(batteries.map(one => (one.run.gauge.bias() - real_bias).abs())),
    display: mean(batteries.map(one => root_mean_square(one.misses.last_items(182 * 24)))),
  }
}

test "with 2-point readings, the efficiency, the capacity and the bias are all learned" {
  misses = Trial { efficiencies: [each(70.0, 85.0, 100.0)] }.misses()
  expect misses.efficiency <= 2.0 and misses.capacity <= 2.0
  expect misses.bias <= 15.0 and misses.display < 2.0
}

test "with 8-point readings, the efficiency and the capacity are learned, but less well" {
  misses = Trial { efficiencies: [each(70.0, 85.0, 100.0)], error: 8.0 }.misses()
  expect misses.efficiency <= 3.0 and misses.capacity <= 4.0 and misses.display < 4.5
}

test "an efficiency that drops after a year is followed" {
  expect Trial { efficiencies: [90.0, 80.0] }.misses().efficiency <= 2.0
}

test "a gauge that's saved and restored after every call gives the same answers" {
  (kept, restarted) = (Trial {}.run(1), Trial { restarts: true }.run(1))
  expect restarted.run.gauge == kept.run.gauge and restarted.misses == kept.misses
  expect restarted.outcomes == kept.outcomes and kept.outcomes.has(:efficiency_learned)
}

test "a year of standing idle with a biased and noisy sensor leaves the efficiency alone" {
  var rng = random.new(each(0..5)), gauge = Gauge.new(Trial {}.settings, :full)
  for _ in 0..364 {
    for _ in 0..24 { gauge.add_rate(rng.between(-150, 250), over: 1h) }
    _ = gauge.add_anchor(:full)
  }

  expect gauge.efficiency() == 90.0
}

test "MEASUREMENTS.md gives the misses that are measured" {
  set_time_limit(120s)
  (battery, trial) = each(
    ("Keeps 70%", Trial { efficiencies: [70.0] }),
    ("Keeps 85%", Trial {}),
    ("Keeps 100%", Trial { efficiencies: [100.0] }),
    ("Keeps 90%, and 80% for a second year", Trial { efficiencies: [90.0, 80.0] }),
    ("Keeps 85%, with the default settings", Trial { settings: Settings { capacity: 100_000 } }),
    (
      "Keeps 85%, with a rest threshold of 100",
      Trial { settings: Settings { ..Trial {}.settings, rest_threshold: 100 } },
    ),
    ("Keeps 85%, and is never idle", Trial { idle_days: 0 }),
    (
      "Keeps 70%, never idle, every day alike",
      Trial { efficiencies: [70.0], idle_days: 0, is_regular: true },
    ),
  )

  error = each(2.0, 8.0)
  misses = Trial { ..trial, error }.misses()
  cells = [
    misses.efficiency.to_fixed(1),
    "{misses.capacity.to_fixed(1)}%",
    misses.bias.to_fixed(0),
    misses.display.to_fixed(1),
  ]
  heading = "| {battery} | {error} | "
  expect measurements.lines().first_where(line => line.starts_with(heading))
    == "{heading}{cells.join(" | ")} |"
}

expect measurements.contains(
  "| Battery | Reading's error | Efficiency | Capacity | Bias | Display |"
)
