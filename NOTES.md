# Notes

## Open questions
None.

## Rules that must always hold
1. The display never rises while I'm drawing from the store, and never falls while I'm filling it. That goes by the sign that I supplied, even at rest.
2. The display is never under 0 or over 100.
3. A correction never makes the display jump. It's absorbed as time passes and contents flow. A refill that the sensor can't see is a real change and not a correction, so `set_level`, and no other call, moves the display at once.
4. The capacity changes only when two of my anchors are far enough apart in level. That's 40 points, unless I set another span.
5. The inflow and outflow totals are exactly what I supplied, whatever share was stored, and whatever has been corrected since.
6. The gauge never gets surer of the level from flow alone.
7. A flow that's refused changes nothing.
8. An anchor never moves the estimate away from its own level, or past it.
9. A repeat changes nothing, however often I give it. README.md says which readings are repeats.
10. Noise in honest readings doesn't make my store seem much smaller, or much less efficient, than it is, however often I poll. README.md gives the figures.
11. The efficiency is always from 10% to 100%, and changes only at an anchor that says it learned the efficiency or the capacity.
12. If I leave `efficiency` and `efficiency_error` alone, all of the inflow is stored.
13. A flow at rest never moves the estimate. It's at rest when the size of its rate, as I supplied it, is under `rest_threshold`.
14. If I leave `rest_threshold` alone, every flow counts.
15. Once true readings have borne the gauge out, a false one is as surprising as the first was.

## Other rules
- Inflow and outflow, for the display and the efficiency, go by the sign that the caller supplied, and not by the flow less the learned bias. If a trickle is smaller than the bias and runs the other way, the display waits while the estimate moves.
- A flow at rest is still in the totals, and its amount and time still count toward ending a repeat. For the estimate, and for all that an anchor is judged by or teaches, it's no flow and no bias. Its time ages the store and the sensor, and its amount wears nothing.
- A rate under the threshold is at rest even over no time, though an amount over no time never is.
- The bias is a steady offset. A sensor that reads a fixed share too high can't be told from a larger store, so that error goes into the capacity.
- An unknown start shows as 50%, give or take 29, and isn't an anchor. The first anchor after it is absorbed like any other correction.
- The estimate stops at 0 and 100, and leaves the end as soon as the flow turns around.
- Full and empty set the estimate to exactly 100 and 0. Any other anchor that isn't surprising or a repeat is weighed against the estimate and error that the gauge gave just before it, whatever it teaches. Each counts in inverse proportion to the square of its error.
- After that weighing, the estimate's error is the smaller of the two. After full, empty or a surprising anchor, it's the anchor's own.
- The capacity, the efficiency and the bias are learned from all the flow between two anchors, including what was counted while the estimate stood at 0 or 100. That flow also counts toward whether an anchor is surprising.
- Whether an anchor is surprising, and what it teaches, go by what was stored. `flow_error` and wear go by the raw flow that wasn't at rest.
- The efficiency stays as I set it until some inflow has been counted, and nothing is learned of it across a set level. An anchor that would take it past 10 or 100 leaves it there, and isn't surprising for that alone. The bias takes up the rest, along with the capacity if that's being relearned.
- An anchor that counts again makes the gauge no surer than that anchor is. An anchor's error is at least 0.001 points, in the rule on repeats too.
- Unless it's a repeat, an anchor that's over four standard deviations from what the flow predicts, or that would put the capacity out of its range, is surprising. It sets the estimate, teaches nothing, and makes the gauge forget earlier anchors and doubt what it has learned. It isn't remembered itself, since it may be false, so a lasting change is learned from two later ones. Each surprise doubles the errors of the capacity, the efficiency and the bias, to no less than their settings. The bias's stops at ten times its setting, the efficiency's at 100 points, and the capacity's at `max_capacity_factor` times 100%.
- Each of the three is in doubt until its error is back to what it was before the surprise, or to its setting if that's less. Each pair of consecutive anchors since the latest surprise, leaving out follow-ups, gives a value for it, and its error is at most that of their weighted mean, plus its distance from that mean. A gauge that an earlier version saved is taken to be in doubt.
- A pair that's `min_span` apart is passed over unless it clears that span by four of its errors going by its levels, or by one going by its flow. Its error is the root of the sum of the squares of its two anchors'. Its flow is the net flow between them, less the learned bias and the inflow that wasn't stored, in points of the learned capacity. While that's in doubt, a smaller one is used if the anchors since the surprise show it, by two of their errors. For the bias, an anchor that's passed over is like a close one.
- A pair whose flow clears that margin, but whose levels are under `min_span` apart, teaches nothing if its noise or the capacity's error can explain that.
- A pair of full and empty is never passed over. For that, a level of exactly 100 or 0 with an error of exactly `end_error` is full or empty.
- Of the earlier anchors that are left, the capacity is learned from the one that measures it best, going by the flow since it and not by its level. Only the latest at each whole percent is remembered.
- If the bias or the efficiency was relearned between a pair's anchors, its flow can be counted at today's values or as it was at the time. The pair agrees with the gauge if its levels are anywhere between the two, and their gap adds to its noise. In what an earlier version saved, the count at the time is the raw flow.
- After the capacity is relearned, earlier anchors are forgotten. Those with under half the new one's error are kept, for a later anchor that also has under half that error.
- The bias is learned from close anchors too, once enough time has passed for it to show above their errors. The efficiency's error, over the inflow between them, counts toward that too. That wait starts again at an anchor with under half the earlier one's error.
- Close anchors relearn the efficiency only if its error alone could show above theirs, over the inflow that the bias doesn't explain. So an idle store's anchors teach only the bias. An anchor that relearns the capacity may change the efficiency with no inflow in its pair, since it tells how much of an earlier charge was due to each.
- The capacity is expected to wander by `capacity_error`, and the efficiency by `efficiency_error`, in four years or 1,000 full cycles, and the bias by `bias_error` in a year, so learning never stops.
- With no flow, the display may move either way. If it's ahead of the estimate during a flow, it slows down but doesn't stop.
- Saving and restoring makes no difference to what's a repeat, or to a doubt. A gauge that an earlier version saved still opens, with a rest threshold of 0. If that version had no efficiency, it's fixed at 100, and if it knew nothing of repeats, the next reading counts. An earlier version may refuse a gauge that this one saved.
- A table needs two or more points, with distinct readings and a level that only rises or only falls. A reading that's past its ends by more than the reading's error is refused, and not taken for empty or full.
- A table's anchor has an error that covers the level at any reading up to four errors away, so one that's near a plateau counts for little, like one that's on it.
