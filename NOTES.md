# Notes

## Open questions
- **Whose "outflow"?** The display obeys the sign that the caller supplied, and not the flow less the learned bias. If a trickle is smaller than the bias and runs the other way, the display waits while the estimate moves.
- **What about a refill that the sensor can't see,** such as a softener's regeneration? It's taken as a real change and not as a correction, so it has its own call, and that call alone moves the display at once.
- **How far is "far enough apart"?** 40 points of level, unless the caller sets another span.
- **What is "bias"?** A steady offset, in units an hour. A sensor that reads a fixed share too high can't be told from a larger store, so that error goes into the capacity.

## Rules that must always hold
1. The display never rises while I'm drawing from the store, and never falls while I'm filling it.
2. The display is never under 0 or over 100.
3. A correction never makes the display jump. It's absorbed as time passes and contents flow.
4. The capacity changes only when two of my anchors are far enough apart in level.
5. The inflow and outflow totals are exactly what I supplied, whatever has been corrected since.
6. The gauge never gets surer of the level without an anchor.
7. A flow that's refused changes nothing.
