// Tracks how full a store is, such as a battery, a hopper or a water softener, from what flows in
// and out of it.
//
// Amounts are whole numbers of a unit that the caller chooses, and rates are in that unit per hour.
// Inflow is positive and outflow is negative.

pub module

part proofs/gauge

import bytes { Bytes }
import ./src/anchor as anchors { is_between, level_of, weigh, weighed_percent }
import ./src/display { Direction, Step, closes_in, direction_of, follow, keeps_moving }
import ./src/filter { Filter }
import ./src/history { History, Mark }
import ./src/resting_table
import ./src/series { Series }
import ./src/settings as configuration
import ./src/stretch { Stretch }
import ./src/total { parts_per_unit }

// What a gauge is given.
pub type Settings = configuration.Settings
pub type Anchor = anchors.Anchor
pub type Level = anchors.Level

// What it gives back.
pub type Outcome = anchors.Outcome
pub type Totals = total.Totals
pub type Total = total.Total

// Anchors from resting readings.
pub type RestingTable = resting_table.RestingTable
pub type Point = resting_table.Point
pub type TableError = resting_table.TableError

// Numbers with ranges. Check one from outside with `of`, as in `Percent.of(x)`.
pub type Capacity = configuration.Capacity
pub type Efficiency = configuration.Efficiency
pub type Factor = configuration.Factor
pub type Magnitude = configuration.Magnitude
pub type Percent = configuration.Percent
pub type Reading = resting_table.Reading
pub type Span = configuration.Span
pub type Threshold = configuration.Threshold

// Why a flow was refused.
pub type FlowError = negative_duration | total_too_large

FlowError is Shown {
  fn text(self) -> Text {
    match self {
      :negative_duration => "a flow can't last for a negative time"
      :total_too_large => "a total would reach 2^63 units"
    }
  }
}

pub type Gauge {
  pub readonly settings: Settings,
  // What the sensor reported, with no correction of any kind.
  pub readonly totals: Totals,
  // The best estimate of the level, and its uncertainty.
  pub readonly estimate: Level,
  // The percentage to show. It absorbs corrections gradually, and never moves against the flow.
  pub readonly display: Percent,
  filter: Filter,
  history: History,
  // There's one if the last anchor that counted was a reading, and no level has been set since.
  series: Series? = none,
}
  // The capacity is within its factor of the nominal. Saved bytes that break this are refused.
  claim 1.0 / @settings.max_capacity_factor <= @filter.scale <= @settings.max_capacity_factor

  claim every method { identical(@settings, old @settings) }

  // Nothing but a flow touches the totals.
  claim every method except [add_amount, add_rate, add_flow] { @totals == old @totals }

  // Nothing but a flow or a real change of level moves the display.
  claim every method except [add_amount, add_rate, add_flow, set_level] { @display == old @display }

  // Nothing but an anchor changes what's learned, or is remembered as an anchor.
  claim every method except [add_anchor] { identical(@capacity(), (old self).capacity()) }
  claim every method except [add_anchor] { identical(@bias(), (old self).bias()) }
  claim every method except [add_anchor] { identical(@efficiency(), (old self).efficiency()) }
  claim every method except [add_anchor, set_level] {
    identical(@history.marks, old @history.marks)
      and @history.is_empty() == (old @history).is_empty()
  }

  // Nothing but an anchor can make the next reading a repeat.
  claim every method except [add_anchor] {
    if (old @series) is none { @series is none }
  }

// So that a gauge can be saved, and carry on after a restart with all that it has learned.
pub Gauge is Bytes {
  is_saved = true
  series as "last_reading"
}

pub proof fn reads_back(gauge: Gauge) {
  claim bytes.try_decode<Gauge>(bytes.encode(gauge)) is some(restored)
    and identical(restored, gauge)
}

// The mean and standard deviation of a level that's as likely to be anywhere.
const unknown_level = Level { percent: 50.0, error: 29.0 }

// Pass none as the start if nothing is known of the level yet.
pub fn Gauge.new(settings: Settings, start: Anchor?) -> Gauge {
  claim never panics
  claim identical(result.settings, settings)
  claim result.totals.inflow.in_parts() == 0 and result.totals.outflow.in_parts() == 0
  claim result.capacity() == F64(settings.capacity) and result.bias() == 0.0
  claim result.efficiency() == settings.efficiency
  claim result.series is none

  claim result.display == result.estimate.percent and result.filter.level == result.estimate.percent
  claim if start is some(anchor) {
    result.estimate == level_of(anchor, settings) and result.history.has(anchor.percent())
  } else {
    result.estimate.percent == 50.0 and result.estimate.error == 29.0
  }

  claim every mark in result.history.marks {
    start is some(anchor) and mark.level.percent == anchor.percent()
  }

  estimate = if start is some(anchor) { level_of(anchor, settings) } else { unknown_level }
  var history = History.new()
  if start is not none { history.add_anchor(estimate) }
  Gauge {
    settings,
    totals: Totals {},
    estimate,
    display: estimate.percent,
    filter: Filter.new(estimate, settings),
    history,
  }
}

// Records the amount that a meter counted over the time since the previous flow. Record idle time
// too, as an amount of 0.
pub fn Gauge.add_amount(edit self, amount: Int, over: Duration) fails FlowError {
  claim never panics
  claim succeeds == (over >= 0s and (old @totals).has_room_for(amount * parts_per_unit))
  claim if succeeds { @totals.follows(old @totals, amount * parts_per_unit) }
  claim if fails { identical(self, old self) }
  claim @estimate.error >= old @estimate.error
  spec rests =
    over > 0s and amount.abs() * 1h.micros() < (old @settings).rest_threshold * over.micros()
  claim if rests { @has_stood_still(old self) }
  claim if succeeds and not rests { @has_counted(old self, F64(amount), over) }
  claim if amount < 0 { @display <= old @display }
  claim if amount > 0 { @display >= old @display }
  claim if succeeds { @is_catching_up(old self, direction_of(amount), over) }
  claim if succeeds { @has_moved_gradually(old self, over) }

  proof int_as_float(amount)
  parts = i128(amount) * parts_per_unit
  is_at_rest = parts.abs() < i128(@settings.rest_threshold) * over.micros()
  @add_flow(parts, F64(amount), direction_of(amount), over, is_at_rest)
}

// Records the average rate, in units per hour, over the time since the previous flow.
pub fn Gauge.add_rate(edit self, per_hour: Int, over: Duration) fails FlowError {
  claim never panics
  claim succeeds == (over >= 0s and (old @totals).has_room_for(per_hour * over.micros()))
  claim if succeeds { @totals.follows(old @totals, per_hour * over.micros()) }
  claim if fails { identical(self, old self) }
  claim @estimate.error >= old @estimate.error
  spec rests = per_hour.abs() < (old @settings).rest_threshold
  claim if rests { @has_stood_still(old self) }
  claim if succeeds and not rests { @has_counted(old self, F64(per_hour) * in_hours(over), over) }
  claim if per_hour < 0 { @display <= old @display }
  claim if per_hour > 0 { @display >= old @display }
  claim if succeeds { @is_catching_up(old self, direction_of(per_hour), over) }
  claim if succeeds { @has_moved_gradually(old self, over) }

  proof int_as_float(per_hour)
  amount = F64(per_hour) * (over.float_seconds() / 3600.0)
  is_at_rest = -@settings.rest_threshold < per_hour < @settings.rest_threshold
  @add_flow(i128(per_hour) * over.micros(), amount, direction_of(per_hour), over, is_at_rest)
}

// `parts` is the flow exactly, for the totals, and `amount` is the same flow in units.
fn Gauge.add_flow(
  edit self,
  parts: i128,
  amount: F64,
  direction: Direction,
  over: Duration,
  is_at_rest: Bool,
) fails FlowError {
  require -(1 << 124) <= parts <= 1 << 124
  proved require -1e29 <= amount <= 1e29

  claim if succeeds and not is_at_rest { @has_counted(old self, amount, over) }

  if over < 0s { fail :negative_duration }
  @totals = total.with_flow(@totals, parts) else fail :total_too_large
  if edit @series is some(series) { series.age += over }

  from = @estimate.percent
  if is_at_rest {
    // The history isn't given even the time, since a pair would count the bias over it.
    @filter.age(Stretch.of(0.0, over, @settings), @settings)
  } else {
    stretch = Stretch.of(amount, over, @settings)
    @filter.advance(stretch, @settings)
    @history.add_flow(@filter.as_counted(stretch))

    proof count_flow(old self, amount, over)
    prove identical(@filter.change_over(stretch), (old @filter).change_over(stretch))

    // The estimate is counted apart from the filter's level. A store holds no more than all, so
    // after an overshoot the estimate has to leave the end as soon as the flow turns around. The
    // filter also expects a round trip to cancel its error, which it doesn't if it touched an end.
    @estimate = Level {
      percent: (from + @filter.change_over(stretch)).clamp(0.0, 100.0),
      error: @filter.level_error().clamp(@estimate.error, 100.0),
    }
  }

  // A flow at rest keeps its direction. It may be real, and the display never moves against one.
  slack = min(@settings.display_speed * (over.float_seconds() / 60.0), 100.0)
  @display = follow(@display, Step { direction, from, to: @estimate.percent }, slack)
}

// Whether the estimate and its error stayed as they were, along with the level that the next anchor
// is judged from and the flow that it learns from. The display can only have come nearer.
spec fn Gauge.has_stood_still(self, earlier: Gauge) -> Bool {
  identical(@estimate, earlier.estimate)
    and identical(@filter.level, earlier.filter.level)
    and identical(@history, earlier.history)
    and is_between(@display, earlier.display, @estimate.percent)
}

spec fn in_hours(over: Duration) -> F64 { over.float_seconds() / 3600.0 }

// Whether the estimate moved by the amount less the bias, times the efficiency for an inflow, as a
// share of the capacity, until it reached an end. That's give or take rounding.
spec fn Gauge.has_counted(self, earlier: Gauge, amount: F64, over: Duration) -> Bool {
  is_counted(@estimate.percent, earlier, amount, over)
}

spec fn is_counted(percent: F64, earlier: Gauge, amount: F64, over: Duration) -> Bool {
  opaque

  flow = 100.0 * amount / earlier.capacity()
  offset = 100.0 * earlier.bias() * in_hours(over) / earlier.capacity()
  real = flow - offset
  stored = if amount > 0.0 { real * (earlier.efficiency() / 100.0) } else { real }
  has_moved_by(stored, earlier.estimate.percent, percent, 1.0 + flow.abs() + offset.abs())
}

// `size` is that of the numbers that went into the change, which sets how much rounding there is.
spec fn has_moved_by(change: F64, from: F64, to: F64, size: F64) -> Bool {
  opaque

  (to - (from + change).clamp(0.0, 100.0)).abs() <= 1e-12 * size
}

// Whether the display moved by no more than twice what the estimate did, plus its speed's worth.
spec fn Gauge.has_moved_gradually(self, earlier: Gauge, over: Duration) -> Bool {
  minutes = over.float_seconds() / 60.0
  limit = 2.0 * (@estimate.percent - earlier.estimate.percent).abs()
    + min(@settings.display_speed * minutes, 100.0)

  earlier.display - limit <= @display <= earlier.display + limit
}

// Whether the display absorbed its share of any correction, and went with the flow.
spec fn Gauge.is_catching_up(self, earlier: Gauge, direction: Direction, over: Duration) -> Bool {
  step = Step { direction, from: earlier.estimate.percent, to: @estimate.percent }
  slack = min(@settings.display_speed * (over.float_seconds() / 60.0), 100.0)
  closes_in(earlier.display, @display, step, slack)
    and keeps_moving(earlier.display, @display, step)
}

// Corrects the gauge at a moment when the level is known. That moment is the end of the latest
// flow, so record the flow up to now first. The display doesn't move until the flows that follow.
// It's the first reading of a series that counts, so let the store settle before giving one.
pub fn Gauge.add_anchor(edit self, anchor: Anchor) -> Outcome {
  // A repeat changes nothing, and any reading is a repeat if it's given again at once.
  claim (result is :repeated) == (old self).is_repeat(anchor)
  claim if result is :repeated { identical(self, old self) }
  claim if anchor is :near(_) { @is_repeat(anchor) }

  // Only the first reading of a series is learned from, whatever the later ones say.
  spec continues_series = (old self).continues_series(anchor)
  claim if continues_series { result is :repeated | :corrected | :surprising }
  claim if continues_series and result is not :surprising { identical(@history, old @history) }

  // Full and empty always count, and so does the reading after one.
  claim if anchor is :full | :empty { result is not :repeated and @series is none }

  // Full, empty and a surprise set the estimate outright, with their own error. Any other anchor
  // that counts is weighed against it.
  spec given = level_of(anchor, old @settings)
  claim if result is :surprising or anchor is :full | :empty { @estimate == given }
  claim if anchor is :near(_) and result is not :surprising | :repeated {
    (@estimate.percent - weighed_percent(old @estimate, given)).abs() <= 1e-9
  }

  // The estimate never moves away from the anchor, or past it.
  claim is_between(@estimate.percent, old @estimate.percent, anchor.percent())

  // The gauge is no surer than the surer of the two, so repeating an anchor can't make it sure.
  claim min(old @estimate.error, given.error) <= @estimate.error
  claim if result is not :repeated { @estimate.error <= given.error }

  // The next anchor is judged from the level that the caller is given.
  claim if result is not :repeated { @filter.level == @estimate.percent }

  claim if result is :corrected | :surprising { identical(@bias(), (old self).bias()) }

  // The efficiency changes only if the anchor says so, and never if it was set with no error.
  claim if result is not :efficiency_learned | :capacity_learned {
    identical(@efficiency(), (old self).efficiency())
  }

  claim if @settings.efficiency_error == 0.0 {
    identical(@efficiency(), (old self).efficiency()) and result is not :efficiency_learned
  }

  // The capacity changes only if an earlier anchor is far enough from this one, and not by noise.
  claim if result is not :capacity_learned { identical(@capacity(), (old self).capacity()) }
  claim if result is :capacity_learned {
    any mark in old @history.marks {
      @is_far(mark.level.percent, anchor.percent()) and (old self).is_clear_of_noise(mark, given)
    }
  }

  // Such an anchor isn't overlooked, unless it's being kept for a better partner than this, or it
  // may be only noise that put it that far.
  claim if result is :corrected | :bias_learned | :efficiency_learned and not continues_series {
    every mark in old @history.marks {
      not @is_far(mark.level.percent, anchor.percent())
        or level_of(anchor, @settings).error > mark.max_partner_error
        or not (old self).is_clear_of_noise(mark, given)
    }
  }

  // A surprising anchor may be false, so it leaves nothing for the next one to learn from.
  claim if result is :surprising { @history.is_empty() }
  claim if (old @history).is_empty() { result is :corrected | :surprising | :repeated }

  // Any other is remembered, unless it's later in a series, and no level is made up.
  claim if result is not :surprising and not continues_series { @history.has(anchor.percent()) }
  claim every mark in @history.marks {
    mark.level.percent == anchor.percent() or (old @history).has(mark.level.percent)
  }

  seen = level_of(anchor, @settings)

  outcome = if @continues_series(anchor) and edit @series is some(series) {
    if series.agrees_with(seen) { return :repeated }

    // It's a follow-up. Polling finds one sooner or later, and its noise is then all that it adds,
    // so it's paired with no other anchor. Nor does it start the series again, or polling could
    // keep one from ever ending.
    series.last_counted = seen
    @filter.learn(seen, [], none, @settings)
  } else {
    @series = if anchor is :near(_) { Series.new(seen, @totals) } else { none }
    learn_and_remember(edit @filter, edit @history, seen, @settings)
  }

  // A surprising anchor may be false, and so may the flow since every earlier one.
  if outcome is :surprising { @history = History.new() }

  // A surprise discredits the estimate, and full and empty are what 100 and 0 mean.
  if outcome is :surprising or anchor is :full | :empty {
    @estimate = seen
    @filter.set_level(seen)
  } else {
    @estimate = weigh(@estimate, seen)
    @filter.correct_level(seen, @estimate)
  }

  outcome
}

// Pairs an anchor with the earlier ones, and keeps it for later ones unless it's surprising.
fn learn_and_remember(
  edit filter: Filter,
  edit history: History,
  seen: Level,
  settings: Settings,
) -> Outcome {
  far = history.far_from(seen, settings.min_span, mark => {
    filter.is_clear_of_noise(mark.level, seen, history.flow_since(mark), settings)
  })

  outcome = filter.learn(seen, far, history.baseline_until_now(), settings)
  if outcome is :surprising { return outcome }

  if history.latest_until_now() is some(latest) { filter.bear_out(latest, seen, settings) }
  if outcome is :capacity_learned { history.use_up(seen.error) }
  history.add_anchor(seen, has_used_baseline: outcome is :bias_learned | :efficiency_learned)
  outcome
}

fn Gauge.continues_series(self, anchor: Anchor) -> Bool {
  anchor is :near(_)
    and @series is some(series)
    and series.is_continued_by(level_of(anchor, @settings), @totals, @capacity())
}

spec fn Gauge.is_repeat(self, anchor: Anchor) -> Bool {
  @continues_series(anchor)
    and @series is some(series)
    and series.agrees_with(level_of(anchor, @settings))
}

spec fn Gauge.is_far(self, a: Percent, b: Percent) -> Bool { (a - b).abs() >= @settings.min_span }

spec fn Gauge.is_clear_of_noise(self, mark: Mark, seen: Level) -> Bool {
  @filter.is_clear_of_noise(mark.level, seen, @history.flow_since(mark), @settings)
}

// Records that the contents changed without passing the sensor, as in a refill by hand, an overflow
// or a gap in the readings. That's a real change and not a correction, so the display shows it at
// once, and nothing is learned across it.
pub fn Gauge.set_level(edit self, anchor: Anchor) {
  claim never panics
  claim @estimate.percent == anchor.percent() and @display == anchor.percent()
  claim @estimate == level_of(anchor, @settings) and @filter.level == @estimate.percent
  claim @history.has(anchor.percent())
  claim every mark in @history.marks { mark.level.percent == anchor.percent() }
  claim @series is none

  seen = level_of(anchor, @settings)
  @filter.set_level(seen)
  @history = History.new()
  @history.add_anchor(seen)
  @series = none
  @estimate = seen
  @display = seen.percent
}

// The best estimate of what can be drawn from the store when it's full, in the sensor's units.
pub fn Gauge.capacity(self) -> F64 {
  // It's within its factor of the nominal, give or take rounding.
  spec factor = @settings.max_capacity_factor * (1.0 + 1e-12)
  claim F64(@settings.capacity) / factor <= result <= F64(@settings.capacity) * factor

  proof int_as_float(@settings.capacity)
  F64(@settings.capacity) / @filter.scale
}

// The best estimate of what can be drawn from the store now, in the sensor's units.
pub fn Gauge.contents(self) -> F64 { @capacity() * @estimate.percent / 100.0 }

// What the sensor is thought to report, in units per hour, when nothing flows.
pub fn Gauge.bias(self) -> F64 { F64(@settings.capacity) * @filter.bias / 100.0 }

// The percentage of the inflow that's thought to be stored.
pub fn Gauge.efficiency(self) -> Efficiency { @filter.efficiency }

// How much inflow would fill the store, in the sensor's units. It leaves the bias out.
pub fn Gauge.inflow_to_fill(self) -> F64 {
  claim result >= 0.0
  claim if @estimate.percent == 100.0 { result == 0.0 }

  // The share of it that's stored makes up the contents to the capacity, give or take rounding.
  claim (@contents() + result * @efficiency() / 100.0 - @capacity()).abs() <= 1e-12 * @capacity()

  @capacity() * (100.0 - @estimate.percent) / @efficiency()
}
