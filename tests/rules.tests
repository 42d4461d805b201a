// The rules in NOTES.md, checked through the public calls on any sequence of them. Since the gauge
// panics on a number that isn't one, this also looks for input that breaks the filter's arithmetic.

import bytes
import gauge { Anchor, Gauge, Level, Percent, Settings, Total }
import ./helpers { near, restored }

type Call =
  | amount(Int, Duration)
  | rate(Int, Duration)
  | everyday_amount(i16, u16)  // Over so many minutes.
  | anchor(Anchor)
  | set_level(Anchor)
  | restart

// What the caller has supplied. Totals are in units per hour times microseconds.
data Record { inflow: i128 = 0, outflow: i128 = 0, anchors: List<Percent> = [] }

fn exact(total: Total) -> i128 { i128(total.units) * 1h.micros() + total.parts }

fn percent_of(anchor: Anchor) -> Percent {
  match anchor {
    :full => 100.0
    :empty => 0.0
    :near(level) => level.percent
  }
}

fn check_flow(edit gauge: Gauge, edit record: Record, flow: Int, over: Duration, is_rate: Bool) {
  before = copy gauge
  moved = i128(flow) * (if is_rate { over } else { 1h }).micros()
  (inflow, outflow) = (record.inflow + max(moved, 0), record.outflow + max(-moved, 0))
  is_acceptable = over >= 0s and max(inflow, outflow) / 1h.micros() <= Int.max_value()

  {
    if is_rate { gauge.add_rate(flow, over) } else { gauge.add_amount(flow, over) }
  } catch _ {
    expect not is_acceptable and gauge == before
    return
  }

  expect is_acceptable
  record = Record { ..record, inflow, outflow }
  if flow < 0 { expect gauge.display <= before.display }
  if flow > 0 { expect gauge.display >= before.display }
  expect gauge.estimate.error >= before.estimate.error
  expect gauge.capacity() == before.capacity() and gauge.bias() == before.bias()
  expect gauge.efficiency() == before.efficiency()

  // A rate can be at rest over no time, and an amount can't.
  threshold = i128(gauge.settings.rest_threshold)
  if max(moved, -moved) < threshold * over.micros() or (is_rate and -threshold < flow < threshold) {
    expect gauge.estimate == before.estimate
  }

  for_flow = 2.0 * (gauge.estimate.percent - before.estimate.percent).abs()
  for_time = gauge.settings.display_speed * F64(over.micros()) / 60e6
  expect (gauge.display - before.display).abs() <= for_flow + for_time + 1e-9
}

fn check_anchor(edit gauge: Gauge, edit record: Record, anchor: Anchor) {
  before = copy gauge
  outcome = gauge.add_anchor(anchor)
  expect gauge.display == before.display

  (from, to, now) = (before.estimate.percent, percent_of(anchor), gauge.estimate.percent)
  expect min(from, to) <= now <= max(from, to)
  if outcome is :repeated {
    expect anchor is :near(_) and gauge == before
    return
  }

  if anchor is :near(level) and outcome is not :surprising {
    // Each pulls on the estimate in proportion to the other's variance.
    (held, pulled) = (max(level.error, 0.001).powi(2), before.estimate.error.powi(2))
    expect (now - (from * held + to * pulled) / (held + pulled)).abs() <= 1e-9
  } else {
    expect now == to
  }

  // The same anchor again tells the gauge nothing new.
  var repeated = copy gauge
  _ = repeated.add_anchor(anchor)
  expect repeated.estimate.error >= gauge.estimate.error * (1.0 - 1e-6)
  if anchor is :near(_) { expect repeated == gauge }

  if gauge.capacity() != before.capacity() {
    span = gauge.settings.min_span
    expect record.anchors.any(earlier => (earlier - percent_of(anchor)).abs() >= span)
  }

  if gauge.efficiency() != before.efficiency() {
    expect outcome is :efficiency_learned | :capacity_learned
    expect gauge.settings.efficiency_error > 0.0 and not record.anchors.is_empty()
  }

  // Nothing is learned from a surprising anchor, or from one before it.
  if record.anchors.is_empty() { expect gauge.bias() == before.bias() }
  if outcome is :surprising {
    record.anchors.clear()
  } else {
    record.anchors.push(percent_of(anchor))
  }
}

fn check_calls(settings: Settings, start: Anchor?, calls: [Call]) {
  var record = Record {}
  if start is some(anchor) { record.anchors.push(percent_of(anchor)) }
  carry_on(Gauge.new(settings, start), record, calls)
}

fn carry_on(take gauge: Gauge, take record: Record, calls: [Call]) {
  settings = gauge.settings
  for call in calls {
    match call {
      :amount(amount, over) => check_flow(edit gauge, edit record, amount, over, is_rate: false)
      :rate(rate, over) => check_flow(edit gauge, edit record, rate, over, is_rate: true)
      :everyday_amount(amount, minutes) => {
        check_flow(edit gauge, edit record, amount, Int(minutes) * 1m, is_rate: false)
      }
      :anchor(anchor) => check_anchor(edit gauge, edit record, anchor)
      :set_level(anchor) => {
        gauge.set_level(anchor)
        record.anchors = [percent_of(anchor)]
      }
      :restart => {
        reopened = restored(bytes.encode(gauge))
        expect reopened == gauge
        gauge = reopened
      }
    }

    expect exact(gauge.totals.inflow) == record.inflow
    expect exact(gauge.totals.outflow) == record.outflow
    expect 0.0 <= gauge.display <= 100.0 and gauge.bias().is_finite()
    expect 10.0 <= gauge.efficiency() <= 100.0 and gauge.inflow_to_fill() >= 0.0

    factor = settings.max_capacity_factor + 1e-9
    expect 1.0 / factor <= gauge.capacity() / F64(settings.capacity) <= factor
  }
}

// A generated threshold may put every flow at rest, so settings are tried without theirs too.
fn without_threshold(settings: Settings) -> Settings { Settings { ..settings, rest_threshold: 0 } }

test "the rules hold with any settings" (settings: Settings, start: Anchor?, calls: List<Call>) {
  check_calls(settings, start, calls)
  check_calls(without_threshold(settings), start, calls)
}

test "the rules hold with the default settings" (start: Anchor?, calls: List<Call>) {
  check_calls(Settings { capacity: 200 }, start, calls)
}

test "the rules hold while the efficiency is learned" (start: Anchor?, calls: List<Call>) {
  check_calls(Settings { capacity: 200, efficiency: 90.0, efficiency_error: 10.0 }, start, calls)
}

test "the rules hold with a rest threshold" (start: Anchor?, calls: List<Call>) {
  check_calls(Settings { capacity: 200, efficiency_error: 10.0, rest_threshold: 5 }, start, calls)
}

test "the efficiency stays as it was set until some inflow is counted" (
  settings: Settings,
  start: Anchor?,
  draws: List<(u8, u16, Anchor)>,
) {
  var gauge = Gauge.new(Settings { ..settings, capacity: 200, rest_threshold: each(0, 5) }, start)
  for (amount, minutes, anchor) in draws {
    gauge.add_amount(-Int(amount), over: Int(minutes) * 1m)
    expect gauge.add_anchor(anchor) != :efficiency_learned
    expect gauge.efficiency() == settings.efficiency
  }
}

test "the rules hold when the same calls are made over and over" (
  settings: Settings,
  calls: [Call; 5],
) {
  repeated = List.filled_by(500, i => calls[i % 5])
  check_calls(settings, none, repeated)
  check_calls(without_threshold(settings), none, repeated)
}

// Each poll is up to 255 seconds after the one before, and up to two errors from the first reading.
test "a series of polls leaves any gauge as one reading would" (
  start: Gauge,
  first: Level,
  polls: [(u8, i8); 20],
) {
  var once = copy start
  once.add_amount(0, over: 24h)  // Any earlier series is over.
  _ = once.add_anchor(:near(first))
  var polled = copy once
  for (seconds, noise) in polls {
    once.add_amount(0, over: Int(seconds) * 1s)
    polled.add_amount(0, over: Int(seconds) * 1s)
    percent = (first.percent + first.error * F64(noise) / 64.0).clamp(0.0, 100.0)
    _ = polled.add_anchor(near(percent, first.error))
    expect polled == once
  }
}

// It has learned a capacity and a bias, remembers two anchors, and is absorbing a correction.
fn saved_in_use() -> List<u8> {
  var gauge = Gauge.new(Settings { capacity: 1000, bias_error: 2.0, efficiency_error: 10.0 }, :full)
  gauge.add_rate(-80, over: 10h)
  _ = gauge.add_anchor(:empty)
  gauge.add_amount(200, over: 10h)
  _ = gauge.add_anchor(near(22.0, 2.0))
  gauge.add_rate(100, over: 1m)
  bytes.encode(gauge)
}

test "saved bytes that are cut off, or that run on, are refused" {
  saved = saved_in_use()
  expect bytes.try_decode<Gauge>(saved) is not none
  for size in 0..saved.size { expect bytes.try_decode<Gauge>(saved[..size]) is none }
  expect bytes.try_decode<Gauge>(saved + [0]) is none
}

// With no checksum, damage can leave a gauge that's wrong but possible. It still keeps the rules.
fn check_damaged(damaged: [u8], calls: [Call]) {
  gauge = bytes.try_decode<Gauge>(damaged) else return
  expect bytes.try_decode<Gauge>(bytes.encode(gauge)) == gauge  // So it holds no NaN.

  // The damage may have moved its anchors anywhere.
  anchors: List<Percent> = [0.0, 100.0]
  totals = gauge.totals
  record = Record { inflow: exact(totals.inflow), outflow: exact(totals.outflow), anchors }
  carry_on(gauge, record, calls)
}

// The first anchor is paired with a saved one, for the capacity or for the bias.
fn check_damaged_in_use(damaged: [u8]) {
  later: List<Call> = [:amount(-800, 5h), :anchor(:empty), :amount(0, 1h), :restart]
  check_damaged(damaged, [Call.amount(600, 5h), :anchor(:full)] + later)
  check_damaged(damaged, [Call.rate(1, 100h), :anchor(near(30.0, 1.0))] + later)
}

test "a gauge with any one bit flipped is refused, or keeps the rules" {
  saved = saved_in_use()
  for at, byte in saved {
    for bit in 0..8 {
      var damaged = copy saved
      damaged[at] = byte ^ (1 << bit)
      check_damaged_in_use(damaged)
    }
  }
}

fn with_float(saved: [u8], at: Size, float: F64) -> List<u8> {
  concat([saved[..at], float.bits().le_bytes(), saved[at + 8..]])
}

test "a gauge with an extreme float written anywhere is refused, or keeps the rules" {
  size = each(0.0, 5e-324, 1e-200, 1.0, 1e12, 1e30, 1e100, 1e200, 1e308, F64.infinity(), 0.0 / 0.0)
  float = size * each(1.0, -1.0)
  saved = saved_in_use()
  for at in 0..=saved.size - 8 { check_damaged_in_use(with_float(saved, at, float)) }
}

fn find_floats(saved: [u8]) -> List<Size> {
  var places = List<Size>()
  for at in 0..=saved.size - 8 {
    if bytes.try_decode<Gauge>(with_float(saved, at, 1.5)) is not none { places.push(at) }
  }

  places
}

const float_places = find_floats(saved_in_use())

expect float_places.size >= 35

test "a gauge with several floats overwritten is refused, or keeps the rules" (
  damage: [(u8, F64); 3],
  calls: List<Call>,
) {
  var saved = saved_in_use()
  for (choice, float) in damage {
    saved = with_float(saved, float_places[choice % float_places.size], float)
  }

  check_damaged_in_use(saved)
  check_damaged(saved, calls)
}

// Its private fields are generated too, so this tries whatever a reader would accept.
test "a gauge in any state keeps the rules" (gauge: Gauge, calls: List<Call>) {
  check_damaged(bytes.encode(gauge), calls)
}
