# Notes

## Rules that must always hold
1. The display never rises while I'm drawing from the store, and never falls while I'm filling it. That goes by the sign that I supplied, even at rest.
2. The display is never under 0 or over 100.
3. A correction never makes the display jump. It's absorbed as time passes and contents flow. A refill that the sensor can't see is a real change and not a correction, so `set_level`, and no other call, moves the display at once.
4. The capacity changes only when two of my anchors are far enough apart in level. That's 40 points, unless I set another span.
5. The inflow and outflow totals are exactly what I supplied, whatever share was stored, and whatever has been corrected since.
6. The gauge never gets surer of the level from flow alone.
7. A flow that's refused changes nothing.
8. An anchor never moves the estimate away from its own level, or past it.
9. A repeat changes nothing, however often I give it. The rule on series, below, says which readings are repeats.
10. Noise in honest readings doesn't make my store seem much smaller, or much less efficient, than it is, however often I poll. MEASUREMENTS.md gives the figures.
11. The efficiency is always from 10% to 100%, and changes only at an anchor that says it learned the efficiency or the capacity.
12. A flow at rest never moves the estimate. It's at rest when the size of its rate, as I supplied it, is under `rest_threshold`.
13. Once true readings have borne the gauge out, a false one is as surprising as the first was.

## Other rules
### Flows and the display
- An unknown start shows as 50%, give or take 29, and isn't an anchor. The first anchor after it is absorbed like any other correction.
- The estimate leaves 0 or 100 as soon as the flow turns around. What was counted while it stood there still counts toward whether an anchor is surprising, and what it teaches.
- Whether an anchor is surprising, and what it teaches, go by what was stored. `flow_error` and wear go by the raw flow that wasn't at rest.
- For all that an anchor is judged by or teaches, a flow at rest is no flow and no bias. Its time still ages the store and the sensor. Each flow is judged alone, and an amount's rate is the amount divided by its duration. A rate under the threshold is at rest even over no time, though an amount over no time never is.
- With no flow, the display may move either way.

### Weighing and repeats
- A reading is weighed against the estimate and the error that the gauge gave just before it, whatever it teaches. The estimate's error is then the smaller of the two. An anchor's error is taken to be at least 0.001 points, in the rule on series too.
- A reading continues a series when all of these hold. It's then a repeat if it's within four of its own errors of the last reading that counted, and otherwise a follow-up.
  - The last anchor that counted was a reading that was given to `add_anchor`, and no level has been set since. Every anchor counts, surprising or not, except a repeat.
  - The flows since the first reading of the series, at rest or not, have lasted less than 24 hours in all.
  - Their raw inflow plus outflow, in points of the learned capacity, is less than the new reading's error.
  - The new reading's error is at least half that of the last one that counted.

### Pairs of anchors
- A pair that's `min_span` apart teaches the capacity only if it clears that span by a margin: by four of its errors going by its levels, or by one going by its flow. Otherwise it's passed over, and for the bias it's like a close pair. If its flow clears the margin but its levels are under `min_span` apart, it teaches nothing, so long as its noise or the capacity's error can explain that.
  - Its error is the root of the sum of the squares of its two anchors'.
  - Its flow is the net flow between them, less the learned bias and the inflow that wasn't stored, in points of the learned capacity. While that's in doubt, a smaller one is used if the anchors since the surprise show it, by two of their errors.
- Only the latest anchor at each whole percent is remembered. A pair of full and empty needs no margin, but a later reading at the same whole percent takes the place of either, and that pair may be passed over. A level of exactly 100 or 0, with an error of exactly `end_error`, counts as full or empty here.
- Of the earlier anchors that are left, the capacity is learned from the one that measures it best, going by the flow since it and not by its level. They're then forgotten, except that those with under half the new one's error are kept, for a later anchor that also has under half that error.
- Close anchors teach the bias once its error and the efficiency's, over the time and the inflow between them, could show above their own errors. That wait starts again at an anchor with under half the earlier one's error. They teach the efficiency too if its error alone could show, over the inflow that the bias doesn't explain. An idle store can have such inflow, as when its sensor flickers to both sides of 0.
- If the bias or the efficiency was relearned between a pair's anchors, its flow can be counted at today's values or as it was at the time. The pair agrees with the gauge if its levels are anywhere between the two, and their gap adds to its noise.

### What's learned
- The bias is a steady offset. A sensor that reads a fixed share too high can't be told from a larger store, so that error goes into the capacity.
- The efficiency stays as I set it until some inflow has been counted. After that, an anchor that relearns the capacity may change it with no inflow in its pair, since it tells how much of an earlier charge was due to each.
- An anchor that would take the efficiency past 10 or 100 leaves it there, and isn't surprising for that alone. The bias takes up the remainder, along with the capacity if that's being relearned.
- The capacity is expected to wander by `capacity_error`, and the efficiency by `efficiency_error`, in four years or 1,000 full cycles, and the bias by `bias_error` in a year, so learning never stops.

### Surprise and doubt
- Unless it's a repeat, an anchor is surprising if it's over four standard deviations from what the flow predicts, or would put the capacity out of its range. The gauge forgets that anchor and all earlier ones, so a lasting change is learned from two later ones.
- Each surprise puts the capacity, the efficiency and the bias in doubt, and doubles their errors, to no less than their settings. The bias's stops at ten times its setting, the efficiency's at 100 points, and the capacity's at `max_capacity_factor` times 100%. Each is in doubt until its error is back to what it was before the surprise, or to its setting if that's less. Each pair of consecutive anchors since the latest surprise, leaving out follow-ups, gives a value for it, and its error is at most that of their weighted mean, plus its distance from that mean.

### Saved gauges
- A gauge that an earlier version saved still opens, though an earlier version may refuse one that this one saved. Where that version had no such thing, the rest threshold is 0, the efficiency is fixed at 100, the next reading counts, the gauge is in doubt, and a flow's count at the time is the raw flow.

### Tables
- A table needs two or more points, with distinct readings and a level that only rises or only falls. A reading that's past its ends by more than the reading's error is refused, and not taken for empty or full.
- A table's anchor has an error that covers the level at any reading up to four errors away, so one that's near a plateau counts for little, like one that's on it.
