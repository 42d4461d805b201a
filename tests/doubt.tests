// A surprise makes the gauge doubt what it has learned, until true anchors have borne it out.

import gauge { Anchor, Level, Percent, Settings }
import ./helpers { Run }

// A unit is a tenth of a point.
const tank = Settings { capacity: 1000 }

fn near(percent: Percent, error: Percent) -> Anchor { :near(Level { percent, error }) }

fn draw(edit run: Run) {
  run.add_amount(-250, over: 8h)
  run.add_amount(0, over: 2h)
}

fn refill(edit run: Run) {
  run.add_amount(250, over: 8h)
  _ = run.add_anchor(:full)
  run.add_amount(0, over: 6h)
}

test "a second false reading is surprising too, a month or a year after the first" {
  false_days = [30, each(60, 395)]
  var run = Run(tank, :full)
  for day in 1..425 {
    draw(edit run)
    is_false = false_days.has(day)
    outcome = run.add_anchor(near(if is_false { 5.0 } else { 75.0 }, 2.0))
    expect (outcome == :surprising) == is_false
    refill(edit run)
  }

  draw(edit run)
  expect run.gauge.capacity() == 1000.0 and (run.gauge.display - 75.0).abs() <= 1.0
}

test "a store that really has shrunk is learned, whether it's read daily or monthly" {
  (days_apart, last_day) = each((1, 40), (30, 120))
  var run = Run(tank, :full)
  for day in 1..=last_day {
    draw(edit run)
    if day < 30 {
      _ = run.add_anchor(near(75.0, 2.0))
    } else if day % days_apart == 0 {
      _ = run.add_anchor(near(5.0, 2.0))
    }

    refill(edit run)
  }

  expect 250.0 <= run.gauge.capacity() <= 280.0
}
