// The three branches of `follow`, which the prover can only take one at a time.

part of display

proof fn follows_down(shown: Percent, step: Step, slack: Percent, least: F64) {
  spec moved = (step.to - step.from).abs()

  require step.direction is :outward, step.to < step.from
  require 0.0 <= least <= 100.0, least >= moved / 200.0 * shown - 1e-10
  require least <= 0.5 * (moved + max(shown - step.from, 0.0)) + 1e-10

  spec next = min(step.to, shown - least).clamp(max(shown - (2.0 * moved + slack), 0.0), shown)
  claim closes_in(shown, next, step, slack) by { cases shown < step.from }
  claim keeps_moving(shown, next, step)
}

proof fn follows_up(shown: Percent, step: Step, slack: Percent, least: F64) {
  spec moved = (step.to - step.from).abs()

  require step.direction is :inward, step.to > step.from
  require 0.0 <= least <= 100.0, least >= moved / 200.0 * (100.0 - shown) - 1e-10
  require least <= 0.5 * (moved + max((100.0 - shown) - (100.0 - step.from), 0.0)) + 1e-10

  spec next = max(step.to, shown + least).clamp(shown, min(shown + (2.0 * moved + slack), 100.0))
  claim closes_in(shown, next, step, slack) by { cases shown > step.from }
  claim keeps_moving(shown, next, step)
}

proof fn follows_otherwise(shown: Percent, step: Step, slack: Percent) {
  require not (step.direction is :outward and step.to < step.from)
  require not (step.direction is :inward and step.to > step.from)

  spec reach = 2.0 * (step.to - step.from).abs() + slack
  spec lowest = if step.direction is :inward { shown } else { max(shown - reach, 0.0) }
  spec highest = if step.direction is :outward { shown } else { min(shown + reach, 100.0) }
  spec next = step.to.clamp(lowest, highest)
  claim closes_in(shown, next, step, slack) by {
    cases step.direction
    cases step.to == step.from
  }

  claim keeps_moving(shown, next, step)
}
