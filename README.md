# gauge
This package tracks how full a store is when you can't look inside it, such as a battery, a hopper or a water softener. You tell it what flows in and out, and now and then you give it an *anchor*, which is a moment when the level is known. It gives you a best estimate of the level, and a percentage that's fit to show, which absorbs corrections gradually and never moves against the flow. From the anchors it learns the store's real capacity, the sensor's bias and, if you ask, how much of the inflow is stored.

## A first program
Add the package to a Stet project with `stet add PATH_TO_THIS_FOLDER local/gauge`. This program follows a battery that holds less than its label says.

```stet
import local/gauge { Gauge, Point, RestingTable, Settings }

fn main() {
  // The label says 3000 mAh, so rates are in mA. Outflow is negative.
  var battery = Gauge.new(Settings { capacity: 3000 }, :full)
  battery.add_rate(-600, over: 2h)
  Console.print("It shows {battery.display.round()}%.")

  // After half an hour to settle, the voltage says that it's really half full.
  points = [Point { reading: 3.4, percent: 0.0 }, Point { reading: 4.2, percent: 100.0 }]
  voltages = RestingTable.new(points, reading_error: 0.005)
  battery.add_rate(0, over: 30m)
  if battery.add_anchor(voltages.anchor(3.8)) is :surprising { Log.line("check the sensor") }
  Console.print("It's at {battery.estimate.percent.round()}% of {battery.capacity().round()} mAh.")

  // The display gets there gradually.
  battery.add_rate(0, over: 4m)
  Console.print("Four minutes later, it shows {battery.display.round()}%.")
}
```

It prints this:

```text
It shows 60%.
It's at 50% of 2415 mAh.
Four minutes later, it shows 56%.
```

In demo/main.stet, a longer program learns a worn battery over a month.

## Using a gauge
1. **Make it** with `Gauge.new(settings, start)`. The start is an anchor, or `none` if the level is unknown.
2. **Record every flow,** with `add_rate(per_hour, over)` or `add_amount(amount, over)`. Amounts are whole numbers, so choose a small unit, such as µAh or mL. The package reads no clock, so each flow says how long it's been since the one before, and idle time is a flow too.
3. **Give an anchor when you have one,** with `add_anchor`. It's `:full`, `:empty`, `:near(Level { percent, error })`, or a voltage or other measurement that a `RestingTable` has looked up. The last two are *readings*. An error is one standard deviation, in percentage points.
4. **Call `set_level(anchor)` instead** after a change that bypassed the sensor, such as a refill by hand or a gap in the flows. The display moves at once, and nothing is learned across it.
5. **Save it** with `bytes.encode(gauge)`, and restore it with `bytes.try_decode<Gauge>(saved)`.

| To get | Read |
|-|-|
| The percentage to show | `display` |
| The best estimate, and its error | `estimate.percent`, `estimate.error` |
| What can be drawn out, now and when it's full | `contents()`, `capacity()` |
| What the sensor reports per hour when nothing flows | `bias()` |
| The percentage of the inflow that's stored | `efficiency()` |
| The inflow that would fill it, leaving out the bias | `inflow_to_fill()` |
| The exact raw totals, in whole `units` and leftover `parts` | `totals.inflow`, `totals.outflow` |

`add_anchor` says what came of the anchor:
- `:corrected` means that it corrected the estimate. `:bias_learned`, `:efficiency_learned` and `:capacity_learned` mean that it taught something too, and each of those may include the ones before it.
- `:surprising` means that the flow can't explain it. It sets the estimate and teaches nothing. The gauge then *doubts* what it has learned, and will believe a larger change, until later anchors bear it out.
- `:repeated` means that it changed nothing. Readings of a store that has barely changed form a *series*, for up to a day, and only the first is learned from, so let the store settle before you give it. A later one is a *repeat* if it agrees with the last that counted. Otherwise it's a *follow-up*, which is like any other anchor but teaches nothing.

## Settings
Only the capacity is required. NOTES.md has the exact rules behind these.

| Setting | Default | Meaning |
|-|-|-|
| `capacity` | | The nominal capacity. |
| `capacity_error` | 20% | How far off that may be. With 0 it's never changed. |
| `bias_error` | 0.1% of the capacity | How large the bias may be, in units per hour. Use 0 for a meter that can't count when nothing flows. |
| `flow_error` | 1% | The random error in measuring one capacity's worth. |
| `end_error` | 0.5 points | How much full and empty vary. |
| `min_span` | 40 points | How far apart two anchors must be for the capacity to be relearned. Noisy readings need a margin beyond it. |
| `max_capacity_factor` | 10 | The capacity stays within this factor of the nominal. |
| `display_speed` | 1 point a minute | How fast the display absorbs a correction, on top of the flow. |
| `efficiency` | 100% | How much of the inflow is stored, from 10 to 100. |
| `efficiency_error` | 0 points | How far off that may be. With 0 it's never changed. |
| `rest_threshold` | 0 | A flow of under this many whole units per hour, either way, means that the store stood still. With 0, every flow counts. |

**If some of the inflow is lost,** as a lead-acid battery loses about 15%, set `efficiency` to your best guess. Set `efficiency_error` too if the gauge should learn it.

**If the sensor never quite reads 0,** set `rest_threshold`. A flow whose rate is under it is *at rest*, and goes into the totals without moving the estimate. Watch the sensor with the store disconnected, and choose a threshold just above its largest reading either way. If real flows are that small too, or the meter counts whole units, average the samples over longer before you give them.

## Limits
[MEASUREMENTS.md](MEASUREMENTS.md) says how accurate the gauge was on simulated stores. It can be misled in these ways.

**Idle and full stores**
- Idle time that's given as 0 counts against a learned bias, so the estimate drifts. Give what the sensor really reads, or set a `rest_threshold`, even of 1.
- An idle sensor's flicker is taken for real flow, and can teach a false bias or efficiency. Set a threshold above it.
- A charger that floats at full is taken for a bias, as is any flow that's counted past full or empty. Call `set_level` instead of `add_anchor` while that lasts. Such flow can also make a true reading surprising.
- After long storage with a biased sensor, the first run to empty can teach a capacity that's 10% out or more. Give an anchor before that run. The next full also mends it.
- Months of polling drag a parked store's estimate to the reading, even a vague one. Stop giving readings while it's parked.

**The threshold**
- A real flow under it goes unseen, and the estimate's error doesn't grow to allow for that, so it may be learned as a smaller capacity. With a sensor's offset, it can hide a real drain of nearly twice its size. Keep it under the smallest flow that matters less that offset, or anchor often.
- Time at rest doesn't teach the bias, so the bias is learned less well.
- If an idle sensor always reads on one side of 0, a display that has to move the other way waits. Give it a flow of 0.

**Learning**
- A store that's only ever anchored at full never learns its capacity. Run it to empty, or give a reading well below full, now and then. A large change can take two such runs.
- The level has to range over more than `min_span` for the capacity to be learned. The default suits a range of 60 points. For about 40, set it to 20, and give just one noisy reading for each move. For 20 or less, set `capacity_error` to 0 if you know the capacity.
- A reading just after full or empty can take its place, so that a run to the other end teaches nothing. A vague reading between two fulls slows the learning of the bias and the efficiency. Leave such readings out.
- A store that's far from all its settings may never be learned, and keeps returning `:surprising`. Make a new gauge with a nearer capacity or efficiency.
- Cycles that are all alike, with no idle time, can't tell lost inflow from a bias, and shallow ones put part of a wrong capacity into both. Set `bias_error` as low as you honestly can, or, with no threshold, give an anchor before and after a long idle spell.
- A very old anchor teaches little, so after a year of shallow cycles it may take two deep ones to learn the capacity.
- A second false reading may be believed if no true one came between, since that's how a store that has shrunk looks. Fulls alone don't count for this, so follow a surprise with a good reading well below full.

**Saving**
- Saved bytes have no checksum. Those that are cut off or impossible give `none`, but other damage can restore wrong numbers, so add your own if that matters.

## What's proved
These hold for any settings and any calls, give or take rounding. Inflow and outflow go by the sign that you supplied.

**Starting and saving**
- A new gauge shows its start, or 50 if there's none. It has the settings given, the nominal capacity, the efficiency that was set, no bias and totals of 0.
- A saved gauge reads back exactly as it was.

**Flows**
- Each flow adds exactly its amount to the total for its direction, and no other call changes the totals.
- A flow at rest leaves the estimate and its error alone, and adds nothing to the flow or the time that anchors learn from. Any other moves the estimate by its amount less the bias, times the efficiency if it's inflow, as a share of the capacity. The estimate stops at 0 and 100.
- No flow lowers the estimate's error.
- A flow is refused only if its duration is negative, or its total would reach 2^63 units, and then it changes nothing. No flow panics, and nor does `Gauge.new` or `set_level`.

**The display**
- It's always from 0 to 100. No outflow raises it, and no inflow lowers it, even at rest.
- An anchor doesn't move it, and only `set_level` moves it at once. A flow moves it by at most twice the estimate's move, plus `display_speed` for its duration.
- Each flow narrows its gap to the estimate by at least the estimate's move plus that allowance for time, until none is left, with two exceptions. If it's ahead of the estimate, it goes on with the flow, and the gap narrows by at least half the estimate's move. If the bias moves the estimate against the flow, the display can't follow, and the gap can grow.
- A flow at rest never moves it away from the estimate, or past it.

**Anchors**
- An anchor never moves the estimate away from its own level, or past it.
- Full, empty and a surprising anchor set the estimate outright, with their own error. Any other but a repeat is weighed against the estimate, each in inverse proportion to the square of its error.
- No anchor leaves the estimate's error smaller than both its own and what it was. Any but a repeat leaves it no larger than its own.
- A repeat changes nothing. Any reading is a repeat if it's given again at once, and full and empty never are.
- A follow-up or a surprising anchor teaches nothing, and isn't kept to learn from. After a surprising one, no earlier anchor is either.

**What's learned**
- The capacity changes only at an anchor that's at least `min_span` from an earlier one, and stays within `max_capacity_factor` of the nominal. The start and a set level count as anchors, but nothing before the last `set_level` does.
- The bias and the efficiency change only at an anchor whose outcome says that they may have. The efficiency is always from 10 to 100, and never changes if `efficiency_error` is 0.
- `inflow_to_fill()` is just enough, at that efficiency, to bring the contents up to the capacity. It's never negative, and it's 0 when the estimate is 100.

## What's only tested
The proofs limit when the gauge may learn. They don't say that it ever does, or that what it learns is right.
- Simulated stores test that the estimate, its error and all that's learned come close to the truth, with noise, polling, wear and false readings. They also check the figures in MEASUREMENTS.md.
- Which readings are repeats or follow-ups is tested against a model of the rule.
- Examples test most of the other rules in NOTES.md, such as which anchors are surprising, which are remembered and paired, how a doubt ends, and how fast errors grow. Generated calls also test that anchors after a rest are judged as if nothing had flowed, and that the efficiency isn't learned without inflow.
- It's proved that the check for noise lets a pair of full and empty through. That such a pair reaches the check is only tested.
- Nothing about a `RestingTable` is proved. It's tested by examples, and against a plain search.
- That the arithmetic of `add_anchor` gives a number is checked on every call, which would panic otherwise. It's tested on generated gauges in any state that can be restored.
- That damaged bytes are refused or keep the rules is tested on one saved gauge. That earlier versions' saves still open is tested on eight.
