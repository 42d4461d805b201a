// The percentage that people see, which follows the estimate without ever surprising them.

part proofs/display

import ./anchor { is_between }
import ./settings { Percent }

// Which way the sensor says that the contents are moving.
pub type Direction = inward | outward | still

pub fn direction_of(flow: Int) -> Direction {
  claim (result is :inward) == (flow > 0) and (result is :outward) == (flow < 0)

  if flow > 0 { :inward } else if flow < 0 { :outward } else { :still }
}

// While it's catching up, the display moves this many times as fast as the flow.
const catch_up_speed = 2.0

// While it's ahead, it moves at no more than this share of the flow's speed. If it stopped, the
// gauge would look stuck.
const waiting_speed = 0.5

// One step of the estimate, which a flow moved from `from` to `to`.
pub data Step { direction: Direction, from: Percent, to: Percent }

// Whether the display got nearer to the estimate, give or take rounding, or stayed with it. Only a
// bias can move the estimate against the flow, and then the display may have to wait.
pub spec fn closes_in(shown: Percent, next: Percent, step: Step, slack: F64) -> Bool {
  opaque

  left = (next - step.to).abs()
  if step.direction.opposes(step.from, step.to) { return left <= (shown - step.to).abs() + 1e-9 }

  moved = (step.to - step.from).abs()
  is_ahead = step.direction.opposes(shown, step.from)
  gain = if is_ahead { 0.5 * moved } else { moved + slack }
  left <= max((shown - step.from).abs() - gain, 0.0) + 1e-9
}

// Whether the display went with a flow that moved the estimate, even if it was ahead.
pub spec fn keeps_moving(shown: Percent, next: Percent, step: Step) -> Bool {
  opaque

  share = (step.to - step.from).abs() / 200.0
  if step.direction is :outward and step.to < step.from {
    shown - next >= share * shown - 1e-9
  } else if step.direction is :inward and step.to > step.from {
    next - shown >= share * (100.0 - shown) - 1e-9
  } else {
    true
  }
}

spec fn Direction.opposes(self, from: Percent, to: Percent) -> Bool {
  (self is :outward and to > from) or (self is :inward and to < from)
}

// `slack` is how many points the display may move for the time that has passed, on top of the flow.
pub fn follow(shown: Percent, step: Step, slack: Percent) -> Percent {
  // So the result is proved to be a Percent, and not just checked.
  claim never panics
  claim if step.direction is :outward { result <= shown }
  claim if step.direction is :inward { result >= shown }

  spec limit = 2.0 * (step.to - step.from).abs() + slack
  claim shown - limit <= result <= shown + limit

  claim closes_in(shown, result, step, slack)
  claim keeps_moving(shown, result, step)
  claim if step.to == step.from { is_between(result, shown, step.to) }

  moved = (step.to - step.from).abs()
  reach = catch_up_speed * moved + slack
  lowest = if step.direction is :inward { shown } else { max(shown - reach, 0.0) }
  highest = if step.direction is :outward { shown } else { min(shown + reach, 100.0) }

  goal = if step.direction is :outward and step.to < step.from {
    least = least_step(moved, shown, step.from)
    proof follows_down(shown, step, slack, least)
    min(step.to, shown - least)
  } else if step.direction is :inward and step.to > step.from {
    least = least_step(moved, 100.0 - shown, 100.0 - step.from)
    proof follows_up(shown, step, slack, least)
    max(step.to, shown + least)
  } else {
    proof follows_otherwise(shown, step, slack)
    step.to
  }

  prove goal == goal  // It isn't NaN.
  prove 0.0 <= lowest <= shown <= highest <= 100.0
  goal.clamp(lowest, highest)
}

// How far the display moves even if it's ahead of the estimate. The rooms are how far each is from
// the end that they're heading for. It slows as its room runs out, so it never gets there first.
fn least_step(moved: F64, room: F64, estimate_room: F64) -> F64 {
  require 0.0 <= moved <= estimate_room, 0.0 <= room <= 100.0, 0.0 < estimate_room <= 100.0

  claim 0.0 <= result <= room
  claim result >= moved / 200.0 * room - 1e-10
  claim result <= 0.5 * (moved + max(room - estimate_room, 0.0)) + 1e-10

  (moved / estimate_room) * room * waiting_speed
}
