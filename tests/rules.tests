// The rules in NOTES.md, checked through the public calls on any sequence of them. Since the gauge
// panics on a number that isn't one, this also looks for input that breaks the filter's arithmetic.

import bytes
import gauge { Anchor, Gauge, Percent, Settings, Total }

type Call =
  | amount(Int, Duration)
  | rate(Int, Duration)
  | everyday_amount(i16, u16)  // Over so many minutes.
  | anchor(Anchor)
  | set_level(Anchor)
  | restart

// What the caller has supplied. Totals are in units per hour times microseconds.
data Record { inflow: i128 = 0, outflow: i128 = 0, anchors: List<Percent> = [] }

fn exact(total: Total) -> i128 { i128(total.units) * 1h.micros() + total.parts }

fn percent_of(anchor: Anchor) -> Percent {
  match anchor {
    :full => 100.0
    :empty => 0.0
    :near(level) => level.percent
  }
}

fn check_flow(edit gauge: Gauge, edit record: Record, flow: Int, over: Duration, is_rate: Bool) {
  before = copy gauge
  moved = i128(flow) * (if is_rate { over } else { 1h }).micros()
  (inflow, outflow) = (record.inflow + max(moved, 0), record.outflow + max(-moved, 0))
  is_acceptable = over >= 0s and max(inflow, outflow) / 1h.micros() <= Int.max_value()

  {
    if is_rate { gauge.add_rate(flow, over) } else { gauge.add_amount(flow, over) }
  } catch _ {
    expect not is_acceptable and gauge == before
    return
  }

  expect is_acceptable
  record = Record { ..record, inflow, outflow }
  if flow < 0 { expect gauge.display <= before.display }
  if flow > 0 { expect gauge.display >= before.display }
  expect gauge.estimate.error >= before.estimate.error
  expect gauge.capacity() == before.capacity() and gauge.bias() == before.bias()

  for_flow = 2.0 * (gauge.estimate.percent - before.estimate.percent).abs()
  for_time = gauge.settings.display_speed * F64(over.micros()) / 60e6
  expect (gauge.display - before.display).abs() <= for_flow + for_time + 1e-9
}

fn check_anchor(edit gauge: Gauge, edit record: Record, anchor: Anchor) {
  before = copy gauge
  outcome = gauge.add_anchor(anchor)
  expect gauge.display == before.display

  (from, to, now) = (before.estimate.percent, percent_of(anchor), gauge.estimate.percent)
  expect min(from, to) <= now <= max(from, to)
  if anchor is :near(level) and outcome is not :surprising {
    // Each pulls on the estimate in inverse proportion to its variance.
    (held, pulled) = (before.estimate.error.powi(-2), max(level.error, 0.001).powi(-2))
    expect (now - (from * held + to * pulled) / (held + pulled)).abs() <= 1e-9
  } else {
    expect now == to
  }

  if gauge.capacity() != before.capacity() {
    span = gauge.settings.min_span
    expect record.anchors.any(earlier => (earlier - percent_of(anchor)).abs() >= span)
  }

  record.anchors.push(percent_of(anchor))
}

fn check_calls(settings: Settings, start: Anchor?, calls: [Call]) {
  var gauge = Gauge.new(settings, start), record = Record {}
  if start is some(anchor) { record.anchors.push(percent_of(anchor)) }
  for call in calls {
    match call {
      :amount(amount, over) => check_flow(edit gauge, edit record, amount, over, is_rate: false)
      :rate(rate, over) => check_flow(edit gauge, edit record, rate, over, is_rate: true)
      :everyday_amount(amount, minutes) => {
        check_flow(edit gauge, edit record, amount, Int(minutes) * 1m, is_rate: false)
      }
      :anchor(anchor) => check_anchor(edit gauge, edit record, anchor)
      :set_level(anchor) => {
        gauge.set_level(anchor)
        record.anchors = [percent_of(anchor)]
      }
      :restart => {
        restored = bytes.try_decode<Gauge>(bytes.encode(gauge)) else panic("it didn't read back")
        expect restored == gauge
        gauge = restored
      }
    }

    expect exact(gauge.totals.inflow) == record.inflow
    expect exact(gauge.totals.outflow) == record.outflow
    expect 0.0 <= gauge.display <= 100.0 and gauge.bias().is_finite()

    factor = settings.max_capacity_factor + 1e-9
    expect 1.0 / factor <= gauge.capacity() / F64(settings.capacity) <= factor
  }
}

test "the rules hold with any settings" (settings: Settings, start: Anchor?, calls: List<Call>) {
  check_calls(settings, start, calls)
}

test "the rules hold with the default settings" (start: Anchor?, calls: List<Call>) {
  check_calls(Settings { capacity: 200 }, start, calls)
}

test "the rules hold when the same calls are made over and over" (
  settings: Settings,
  calls: [Call; 5],
) {
  check_calls(settings, none, List.filled_by(500, i => calls[i % 5]))
}
