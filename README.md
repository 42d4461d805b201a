# gauge
Tracks how full a store is when you can't look inside it: a battery, a hopper, a water softener. You give it timed flows and an occasional *anchor*, a moment when the level is known. It adds up the flow, learns the real capacity, the sensor's bias and how much of the inflow is stored, and gives you a best estimate and a percentage that's fit to show.

Add it to a Stet project with `stet add PATH_TO_THIS_FOLDER local/gauge`.

```stet
import local/gauge { Gauge, Point, RestingTable, Settings }

fn main() {
  // The label says 3000 mAh, so rates are in mA. Outflow is negative.
  var battery = Gauge.new(Settings { capacity: 3000 }, :full)
  battery.add_rate(-600, over: 2h)
  Console.print(battery.display.to_fixed(0))  // 60

  // Once it has settled, the voltage says that it's really half full.
  points = [Point { reading: 3.4, percent: 0.0 }, Point { reading: 4.2, percent: 100.0 }]
  voltages = RestingTable.new(points, reading_error: 0.005)
  battery.add_rate(0, over: 30m)
  if battery.add_anchor(voltages.anchor(3.8)) is :surprising { Log.line("check the sensor") }
  Console.print(battery.estimate.percent.to_fixed(0))  // 50
  Console.print(battery.capacity().to_fixed(0))  // 2415

  // The display gets there gradually.
  battery.add_rate(0, over: 4m)
  Console.print(battery.display.to_fixed(0))  // 56
}
```

demo/main.stet is a longer program, in which a gauge learns a worn battery over a month.

## Calls
Amounts are whole numbers, so choose a unit that's small enough, such as µAh or mL. Rates are in that unit per hour. The package reads no clock: each flow says how long it's been since the one before, and you record idle time as a flow of 0.

| Call | What it does |
|-|-|
| `Gauge.new(settings, start)` | Starts at an anchor, or at `none` if the level is unknown. |
| `add_amount(amount, over)` | Records what a meter counted. |
| `add_rate(per_hour, over)` | Records an average rate. Fractions of a unit are kept. |
| `add_anchor(anchor)` | Corrects the estimate, as of the end of the latest flow, by weighing the anchor against it. It returns `:corrected`, `:bias_learned`, `:efficiency_learned`, `:capacity_learned`, `:surprising` or `:repeated`. |
| `set_level(anchor)` | Records a change that bypassed the sensor: a refill by hand, a regeneration, an overflow or a gap in the readings. The display moves at once, and nothing is learned across it. |
| `display` | The percentage to show. |
| `estimate.percent`, `estimate.error` | The best estimate, and one standard deviation of it, in points. |
| `capacity()`, `contents()`, `bias()` | What has been learned, in your units. The capacity and the contents are what can be drawn out. The bias is what the sensor reports per hour when nothing flows. |
| `efficiency()` | The percentage of the inflow that's stored. |
| `inflow_to_fill()` | How much inflow would fill the store, in your units, leaving the bias out. |
| `totals.inflow`, `totals.outflow` | The raw totals, as whole `units` and leftover `parts`. |
| `bytes.encode(gauge)`, `bytes.try_decode<Gauge>(saved)` | Save and restore a gauge. Bytes that are cut off or hold an impossible number give `none`. They have no checksum, so other damage can restore a gauge with wrong numbers, including its totals. |

An anchor is `:full`, `:empty`, `:near(Level { percent, error })`, or a reading that a `RestingTable` has looked up. A flow fails only if its duration is negative, or its total would reach 2^63 units.

Use `set_level`, and not `add_anchor`, for as long as a full store overflows or an empty one runs dry with the meter turning. Otherwise that flow is taken for a bias, or a low efficiency.

| Setting | Default | Meaning |
|-|-|-|
| `capacity` | | The nominal capacity. |
| `capacity_error` | 20% | How far off that may be. With 0 it's never changed. |
| `bias_error` | 0.1% of the capacity | How large the bias may be, in units per hour. Use 0 for a meter that can't count when nothing flows. |
| `flow_error` | 1% | The random error in measuring one capacity's worth. |
| `end_error` | 0.5 points | How much full and empty vary. |
| `min_span` | 40 points | How far apart two anchors must be for the capacity to be relearned. Readings need a margin beyond it, as below. |
| `max_capacity_factor` | 10 | The capacity stays within this factor of the nominal. |
| `display_speed` | 1 point a minute | How fast the display absorbs a correction, on top of the flow. |
| `efficiency` | 100% | How much of the inflow is stored, from 10 to 100. |
| `efficiency_error` | 0 points | How far off that may be. With 0 it's never changed. |
| `rest_threshold` | 0 | A flow of under this many whole units per hour, either way, means that the store stood still. With 0, every flow counts. |

## When the sensor flickers at rest
A sensor that never quite reads 0 makes a parked store drift. An offset of 4 an hour takes a store of 1000 from 60 to full in under a week, and with a `rest_threshold` of 5 it stays at 60.

A flow is *at rest* when the size of its rate, as you supplied it, is under the threshold. An amount's rate is the amount divided by its duration, and an amount over no time is never at rest. Each flow is judged alone, and any other counts in full. At rest:
- The estimate and its error stay as they are, even if a bias has been learned.
- The display closes any gap to the estimate at `display_speed`, but still never moves against the sign that you supplied.
- Anchors are judged and learned from as if nothing had flowed and the sensor had had no bias. The store and the sensor still age.
- The flow is still in the totals, and still counts toward ending a repeat.

**To choose a threshold,** disconnect the store, and watch the sensor for a good while, warm and cold, at the interval that you'll really use. Set it a little above the largest reading in either direction, offset included, and below the smallest real flow that you care about. If those two overlap, average the samples over longer before you give them. Do that for a meter that counts whole units too, since one unit in a minute is a rate of 60.

Its limits are these:
- **A real drain under the threshold goes unseen until the next anchor,** and so does a trickle in. The error doesn't grow to allow for it, so a vague reading corrects little, and a good one may be surprising. If it isn't, the drain may be learned as a smaller capacity, a lower efficiency or a bias.
- **Idle time no longer teaches the bias.** It's learned only while the store is in use, where it's harder to tell from lost inflow. The figures in MEASUREMENTS.md show what that costs.
- If the sensor always reads on one side of 0, a display that has to move the other way waits until the store is used, or you give a flow of 0.

## When some of the inflow is lost
A lead-acid battery keeps only about 85% of its charge. Give your best guess of that *efficiency*, and an error if the gauge should learn it.

```stet
settings = Settings { capacity: 100_000, efficiency: 90.0, efficiency_error: 10.0 }
var battery = Gauge.new(settings, :full)
battery.add_rate(-5000, over: 8h)
Console.print(battery.inflow_to_fill().to_fixed(0))  // 44444

// It really takes 50,000.
battery.add_rate(10_000, over: 5h)
if battery.add_anchor(:full) is :efficiency_learned {
  Console.print(battery.efficiency().to_fixed(0))  // 81
}
```

A flow that you supply as positive counts as its amount less the bias, times the efficiency. The totals stay as you supplied them. The efficiency is learned from two anchors with inflow between them, which needn't be far apart in level. An anchor that relearns the capacity too returns `:capacity_learned`.

[MEASUREMENTS.md](MEASUREMENTS.md) gives how well that worked on simulated batteries.

The limit is that lost inflow and a bias both look like charge that went missing, and it takes idle time or cycles of different sizes to tell them apart.
- If the store never stands idle, or a rest threshold hides that time, the bias is several times further off, and the efficiency suffers with it.
- If its cycles are all alike too, the two can't be told apart at all, so they depend on the first guesses. The display is still right on those cycles if they're deep enough to teach the capacity, but may drift in an idle spell. So set `bias_error` as low as you honestly can, or, with no rest threshold, give an anchor before and after a long idle spell.
- Settings that are right stay right on such a routine. After five years of daily cycles, from 5 to 60 points deep and with readings of up to 8 points, the mean efficiency was within 5 points of the truth. If the cycles are too shallow to teach a capacity that's wrong, some of that error goes into the efficiency and the bias.
- With 8-point readings, the efficiency is mostly two or three times further off than with 2-point ones. Near 100 it comes out low, since noise can't push it higher.
- A sensor that jitters around 0 at rest loses a share of each positive sample and none of the negative ones, which is taken for a bias. Set a rest threshold, or average its samples before you give them.

## The first reading of a series is the one that counts
So let the store settle before you give it. After that you may poll as often as you like, since a *repeat* changes nothing at all, and returns `:repeated`.

A *reading* is a `:near` anchor that's given to `add_anchor`. It's part of the same series when all of these hold:
- The last anchor that counted was a reading, and no level has been set since. Every anchor counts, surprising or not, except a repeat.
- The flows since the first reading of that series have lasted less than 24 hours in all.
- Their raw inflow plus outflow, in points of the learned capacity, is less than the new reading's error.
- The new reading's error is at least half that of the last one that counted.

It's then a repeat if those two levels differ by no more than four times the new reading's error. Otherwise it's a *follow-up*, which corrects the estimate and may be surprising, like any other anchor. But nothing is ever learned from it, since polling would pick out the noisiest readings to learn from. With a fresh 8-point reading every minute, or every six seconds, the mean capacity of simulated stores stays within 10% of the truth.

## When an anchor is surprising
An anchor that the flow can't explain sets the estimate, teaches nothing, and returns `:surprising`. It may be false, or the store may have changed. So the gauge doubts the capacity, the bias and the efficiency, and will believe a larger change in them.

**The doubt is over when the anchors since the surprise have measured that number as well as it was known before, and agree with it.** Until then, it shrinks as far as they justify. If the capacity is only as well known as its default setting says, one 2-point reading a quarter of the way down from full is enough.

The limit is that only anchors that could have shown a change count. Fulls alone say nothing of the capacity, and small moves or vague readings say little. So a second false reading with no true one since the first may be believed, since that's just what a store that has shrunk looks like. If it's `min_span` from another anchor, it changes the capacity, and only anchors that far apart can change it back.

## Learning the capacity from noisy readings
Noise can push two readings `min_span` apart when the level has moved less, which would make the store seem small. So a pair teaches the capacity only if it's at least `min_span` apart, and also clears that span by a margin: by four of its errors going by its levels, or by one going by the flow between them. A pair's error is its two anchors' combined, so with 8-point readings that's 85 points by their levels or 51 by the flow. Full and empty need no margin.

[MEASUREMENTS.md](MEASUREMENTS.md) gives how well that worked on simulated stores. The level has to range over more than `min_span` and its margin, or a store that's really smaller goes unnoticed. So:
- If the level ranges over 60 points or more, keep the default span.
- If it ranges over about 40, set `min_span` to 20, and with 8-point readings give only one for each move.
- If it stays within about 20, readings can't be relied on to teach the capacity. Set `capacity_error` to 0 if you know it.

A pair counts for less if the bias or the efficiency was relearned between its anchors, so a very old anchor teaches next to nothing. After a year of shallow cycles, it may take a second deep one to learn the capacity.

All of this was measured with errors that are independent from one reading to the next, and not with a table that's consistently wrong.

## What's proved
These hold for any settings and any calls. Numbers are give or take rounding. Inflow and outflow go by the sign that you supplied.

**Starting and saving**
- A new gauge keeps the settings given, and shows its start, or 50 if there's none. It has the nominal capacity, the efficiency that was set, no bias and totals of 0.
- A saved gauge reads back exactly as it was.

**Flows**
- Each flow adds exactly its amount to the total for its direction, and no other call changes the totals.
- A flow that's at rest leaves the estimate and its error exactly as they were, and adds nothing to the flow or the time that anchors learn from.
- Any other flow moves the estimate by its amount less the bias, as a share of the capacity. For an inflow, that's multiplied by the efficiency. The estimate stops at 0 and 100.
- No flow lowers the estimate's error.
- A flow is refused only if its duration is negative, or its total would reach 2^63 units. Then it changes nothing.
- No flow panics, and nor does `Gauge.new` or `set_level`.

**The display**
- It's always from 0 to 100. No outflow raises it, and no inflow lowers it, even at rest.
- An anchor doesn't move it. A flow moves it by at most twice what it moves the estimate, plus `display_speed` for its duration. Only `set_level` moves it at once.
- Each flow narrows its gap to the estimate by at least as much as the estimate moved, plus `display_speed` for its duration, until none is left. There are two exceptions, and in both a gap can last for as long as the flow does:
  - If closing the gap would move the display against the flow, time alone closes none of it. The display goes on with the flow, and the gap narrows by at least half the estimate's move. At rest, that may be nothing.
  - If the learned bias moves the estimate against the flow, the display can't follow, and the gap can grow.
- A flow that's at rest never moves the display away from the estimate, or past it.

**Anchors**
- An anchor never moves the estimate away from its own level, or past it, so one that agrees leaves it where it is.
- Full, empty and a surprising anchor set the estimate outright, with their own error. Any other but a repeat is weighed against the estimate, each in inverse proportion to the square of its error.
- No anchor leaves the estimate's error smaller than both its own and what it was, so repeating one can't make the gauge ever surer. Unless it's a repeat, the error is then no more than the anchor's own.
- A repeat changes nothing. Any reading is a repeat if it's given again at once, however often. Full and empty are never repeats.
- A follow-up never changes the capacity, the bias or the efficiency, and adds no anchor for a later one to learn from. Which readings are follow-ups is only tested.
- A surprising anchor teaches nothing, and leaves no anchor for the next one to learn from.

**What's learned**
- The capacity changes only at an anchor that's at least `min_span` from an earlier one. The start and a set level count as anchors, but nothing before the last `set_level` does.
- The capacity stays within `max_capacity_factor` of the nominal.
- The bias changes only at an anchor that returns `:bias_learned`, `:efficiency_learned` or `:capacity_learned`.
- The efficiency is always from 10 to 100. It changes only at an anchor that returns `:efficiency_learned` or `:capacity_learned`, and never if `efficiency_error` is 0.
- `inflow_to_fill()`, at the gauge's efficiency, is just enough to bring the contents up to the capacity. It's never negative, and it's 0 when the estimate is 100.

## What's only tested or checked
- The proofs limit when the gauge may learn. They don't say that it ever does, that what it learns is right, or how fast its uncertainty grows. That the estimate, its uncertainty, the capacity, the efficiency and the bias are close to the truth is tested on simulated stores. So are the figures on noisy readings and lost inflow, and that noise doesn't make a store seem much smaller or less efficient, however it's polled. So is that a very old anchor does no harm, and that a cycle that's repeated comes out right. In REVIEWS.md, the first review's second and third bugs and the second review's fourth are still open.
- That true readings end a doubt, and that a real change is learned all the same, is tested on simulated stores, against a gauge that had no false readings.
- That the efficiency stays as it was set until some inflow is counted is tested on generated calls. That it isn't learned across `set_level`, and stops at 10 or 100 without a surprise, is tested by examples.
- That anchors after a rest are judged and learned from as if nothing had flowed is tested by examples, and against a gauge with no threshold. That a rest still ages the store and the sensor, and counts toward ending a repeat, is tested by examples.
- Which other readings are repeats or follow-ups is tested against a model of the rule, and at each of its edges. That includes that the first reading after full, empty, `set_level` or the start always counts.
- That a pair of full and empty is never passed over as noise is tested by examples. It's proved only of the check for noise, and not that the pair reaches it. A later reading at the same whole percent takes the place of a full or an empty, and does need a margin.
- Which anchors are surprising, which are remembered, which pairs are passed over as noise, and the rates of wear and aging are tested by examples, with each threshold tried at its edge.
- Nothing about a `RestingTable` is proved. It's tested by examples, against a plain search, and for errors that cover the true level.
- That the arithmetic of `add_anchor` always gives a number is checked on every call, which would panic otherwise. No generated input has made it, from any state that a reader accepts.
- That cut-off bytes are refused, and that damaged ones are refused or keep the rules, is tested on one saved gauge. So is reading what earlier versions saved, on seven.
