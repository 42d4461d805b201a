// A surprise makes the gauge doubt what it has learned, until true anchors have borne it out.

import gauge { Gauge, Outcome, Percent, Settings }
import random
import ./helpers { Run, near, tank }

fn draw(edit run: Run) {
  run.add_amount(-250, over: 8h)
  run.add_amount(0, over: 2h)
}

fn refill(edit run: Run) {
  run.add_amount(250, over: 8h)
  _ = run.add_anchor(:full)
  run.add_amount(0, over: 6h)
}

test "a second false reading is surprising too, a month or a year after the first" {
  false_days = [30, each(60, 395)]
  var run = Run(tank, :full)
  for day in 1..425 {
    draw(edit run)
    is_false = false_days.has(day)
    outcome = run.add_anchor(near(if is_false { 5.0 } else { 75.0 }, 2.0))
    expect (outcome == :surprising) == is_false
    refill(edit run)
  }

  draw(edit run)
  expect run.gauge.capacity() == 1000.0 and (run.gauge.display - 75.0).abs() <= 1.0
}

test "a store that really has shrunk is learned, whether it's read daily or monthly" {
  (days_apart, last_day) = each((1, 40), (30, 120))
  var run = Run(tank, :full)
  for day in 1..=last_day {
    draw(edit run)
    if day < 30 {
      _ = run.add_anchor(near(75.0, 2.0))
    } else if day % days_apart == 0 {
      _ = run.add_anchor(near(5.0, 2.0))
    }

    refill(edit run)
  }

  expect 250.0 <= run.gauge.capacity() <= 280.0
}

// Each day the store is drawn from full by `depth` points, and read.
data Habit { depth: Int, error: Percent }

fn Habit.draw(self, edit gauge: Gauge) { gauge.add_amount(-10 * @depth, over: 10h) }

fn Habit.refill(self, edit gauge: Gauge) {
  gauge.add_amount(10 * @depth, over: 14h)
  _ = gauge.add_anchor(:full)
}

fn Habit.keep(self, edit gauge: Gauge, days: Int) {
  for _ in 0..days {
    @draw(edit gauge)
    _ = gauge.add_anchor(near(F64(100 - @depth), @error))
    @refill(edit gauge)
  }
}

// How many tenths of a point too low the day's reading has to be, to be surprising.
fn Habit.least_surprise(self, gauge: Gauge) -> Int {
  for tenths in 1..=1000 - 10 * @depth {
    var tried = copy gauge
    percent = F64(1000 - 10 * @depth - tenths) / 10.0
    if tried.add_anchor(near(percent, @error)) is :surprising { return tenths }
  }

  panic("no reading is surprising")
}

test "after a month of true readings, a false one is as surprising as if there had been no other" {
  settings = each(
    tank,
    Settings { ..tank, efficiency_error: 10.0 },
    Settings { ..tank, capacity_error: 5.0, bias_error: 3.0 },
  )

  habit = Habit { depth: each(5, 10, 25, 50), error: each(1.0, 2.0, 4.0) }
  var gauge = Gauge.new(settings, :full)

  // It may have learned its capacity well.
  Habit { depth: 100, error: 0.5 }.keep(edit gauge, days: each(0, 10))
  var undisturbed = copy gauge
  for _ in 0..6 {
    habit.keep(edit gauge, days: 30)
    habit.keep(edit undisturbed, days: 30)
    habit.draw(edit gauge)
    habit.draw(edit undisturbed)
    expect F64(habit.least_surprise(gauge)) <= 1.1 * F64(habit.least_surprise(undisturbed))

    expect gauge.add_anchor(near(0.0, habit.error)) == :surprising
    habit.refill(edit gauge)
    habit.refill(edit undisturbed)
  }
}

test "shallow cycles between the deep ones don't keep a real change from being learned" {
  (capacity, depth) = (each(300, 700, 900, 1500), each(0, 5, 15, 30))
  var rng = random.new(each(0..5)), gauge = Gauge.new(tank, :full)
  Habit { depth: 100, error: 0.5 }.keep(edit gauge, days: 10)
  for day in 1..=100 {
    points = if day % 25 == 0 { 80 } else { depth }
    gauge.add_amount(-capacity * points / 100, over: 10h)
    percent = (F64(100 - points) + 2.0 * rng.normal()).clamp(0.0, 100.0)
    _ = gauge.add_anchor(near(percent, 2.0))
    gauge.add_amount(capacity * points / 100, over: 14h)
    _ = gauge.add_anchor(:full)
  }

  expect (gauge.capacity() / F64(capacity) - 1.0).abs() <= 0.06
}

test "frequent anchors don't keep a real change in the bias from being learned" {
  (rate, over) = (each(-20, 5, 20), each(10m, 1h, 10h))
  var gauge = Gauge.new(tank, :full)
  for bias in [0, rate] {
    for _ in 0..20 * 24h / over {
      gauge.add_rate(bias, over)
      _ = gauge.add_anchor(:full)
    }
  }

  expect (gauge.bias() - F64(rate)).abs() <= 0.2
}

test "one true reading can bear the capacity out, and no number of fulls can" {
  (has_reading, outcome) = each((true, Outcome.surprising), (false, Outcome.capacity_learned))
  var run = Run(tank, :full)
  for day in 1..=60 {
    draw(edit run)
    if day == 1 { expect run.add_anchor(near(5.0, 2.0)) == :surprising }
    if day == 30 and has_reading { _ = run.add_anchor(near(75.0, 2.0)) }
    if day == 60 { expect run.add_anchor(near(5.0, 2.0)) == outcome }
    refill(edit run)
  }
}
