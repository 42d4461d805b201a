// A store whose level is read over and over, with fresh noise each time. Of enough readings some
// are far out, and those are the ones that don't pass for repeats.

import gauge { Anchor, Gauge, Level, Settings }
import ./wandering { Trial }

// Each move takes 4 hours, and is followed by 8 with a reading each minute. The sensor is perfect.
fn polled_store(low: F64) -> Trial {
  Trial {
    low,
    high: 100.0 - low,
    move_time: 4h,
    is_counted_exactly: true,
    pause: 8h,
    readings_in_pause: 480,
  }
}

test "a reading each minute of every pause leaves a store its size" {
  set_time_limit(120s)
  trial = each(
    polled_store(low: 30.0),
    Trial { ..polled_store(low: 30.0), error: 4.0 },
    polled_store(low: 20.0),
    Trial { ..polled_store(low: 10.0), capacity: 80_000.0 },
  )

  expect trial.miss(stores: 30) <= 10.0
}

test "polling every six seconds, or while the store is in use, leaves it its size" {
  set_time_limit(300s)
  (readings_in_pause, readings_on_the_way) = each((4800, 0), (1, 2400), (480, 240))
  trial = Trial { ..polled_store(low: each(20.0, 30.0)), readings_in_pause, readings_on_the_way }
  expect trial.miss(stores: 8) <= 10.0
}

test "a store that's far smaller than its nominal is still learned, though it's polled" {
  (capacity, readings_on_the_way) = (each(25_000.0, 40_000.0), each(0, 30))
  trial = Trial { ..polled_store(low: 10.0), capacity, readings_on_the_way, readings_in_pause: 60 }
  expect trial.miss(stores: 30) <= 10.0
}

// Each reading's noise is up to 2.56 errors either way, so that polls are often far apart.
data Series { level: u8, first_noise: i8, later_noise: [i8; 4] }

fn noisy(percent: Int, noise: i8) -> Anchor {
  :near(Level { percent: F64(percent) + 2.0 * F64(noise) / 50.0, error: 2.0 })
}

test "whatever the polls of a series say, the gauge learns what it would from the first" (
  pauses: [Series; 12],
) {
  var once = Gauge.new(Settings { capacity: 1000, efficiency_error: 10.0 }, :full), percent = 100
  var polled = copy once
  for series in pauses {
    next = 10 + Int(series.level) % 80
    once.add_amount(10 * (next - percent), over: 24h)
    polled.add_amount(10 * (next - percent), over: 24h)
    percent = next

    first = noisy(percent, series.first_noise)
    var outcomes = List.filled(1, once.add_anchor(first))
    outcomes.push(polled.add_anchor(first))
    for noise in series.later_noise { outcomes.push(polled.add_anchor(noisy(percent, noise))) }

    // A surprise is news, even in the middle of a series.
    if outcomes.has(:surprising) { return }
    expect (polled.capacity() - once.capacity()).abs() <= 1e-6
    expect (polled.bias() - once.bias()).abs() <= 1e-6
    expect (polled.efficiency() - once.efficiency()).abs() <= 1e-6
  }
}
