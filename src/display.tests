test "an estimate that's a hair above empty doesn't overflow the display's step" {
  expect follow(100.0, Step { direction: :outward, from: 5e-324, to: 0.0 }, slack: 0.0) == 100.0
}

test "a step never leaves the display further from the estimate, unless the flow is against it" (
  shown: Percent,
  step: Step,
  slack: Percent,
) {
  is_against = (step.direction is :outward and step.to > step.from)
    or (step.direction is :inward and step.to < step.from)

  gap = (follow(shown, step, slack) - step.to).abs()
  expect is_against or gap <= (shown - step.from).abs() + 1e-12
}
