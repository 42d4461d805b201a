# Measurements
These figures say how close the gauge came to the truth on simulated stores. The tests measure each table again, and fail if a figure in it is out of date. Every reading had an error that was independent of the others', so they say nothing of a lookup table that's consistently wrong.

## Lost inflow
This is how far from the truth the gauge ended, in either direction, as the mean of 20 simulated batteries. The bias is in units per hour, and the rest are in points unless they say otherwise. The display's figure is its root mean square error over the last 182 days.

| Battery | Reading's error | Efficiency | Capacity | Bias | Display |
|-|-|-|-|-|-|
| Keeps 70% | 2 | 0.5 | 1.0% | 6 | 1.0 |
| Keeps 70% | 8 | 1.6 | 2.0% | 12 | 2.9 |
| Keeps 85% | 2 | 0.7 | 0.9% | 5 | 1.0 |
| Keeps 85% | 8 | 1.7 | 2.2% | 10 | 2.9 |
| Keeps 100% | 2 | 0.3 | 1.0% | 5 | 0.9 |
| Keeps 100% | 8 | 2.0 | 2.9% | 10 | 3.1 |
| Keeps 90%, and 80% for a second year | 2 | 0.6 | 1.1% | 7 | 1.0 |
| Keeps 90%, and 80% for a second year | 8 | 1.2 | 3.5% | 16 | 3.0 |
| Keeps 85%, with the default settings | 2 | 15.0 | 11.1% | 246 | 8.4 |
| Keeps 85%, with the default settings | 8 | 15.0 | 29.3% | 68 | 8.2 |
| Keeps 85%, with a rest threshold of 100 | 2 | 1.3 | 1.1% | 28 | 0.9 |
| Keeps 85%, with a rest threshold of 100 | 8 | 2.0 | 1.9% | 43 | 2.4 |
| Keeps 85%, and is never idle | 2 | 1.5 | 0.9% | 25 | 1.3 |
| Keeps 85%, and is never idle | 8 | 2.0 | 1.8% | 37 | 3.5 |
| Keeps 70%, never idle, every day alike | 2 | 0.3 | 0.6% | 10 | 0.5 |
| Keeps 70%, never idle, every day alike | 8 | 1.3 | 1.5% | 44 | 0.8 |

Each was set to a capacity of 100,000 and an efficiency of 90, with an error of 10, unless its row says otherwise. It really held 80,000, started full, and had a sensor with a bias of 50 that was read hourly. On a working day it was drawn to a level from 20 to 55, left to settle, read, and charged to a level from 60 to 95, or every seventh day to full. Fourteen working days alternated with 14 idle ones, for 364 days. Where every day was alike, it went from full to 40 and back.

Lost inflow and a bias both look like charge that went missing. If the store never stands idle, or a rest threshold hides that time, the bias is several times further off, and the efficiency suffers with it. If its cycles are all alike too, the two can't be told apart at all, so the last two rows depend on the first guesses. Near 100 the efficiency comes out low, since noise can't push it higher.

Settings that are right stay right on such a routine. After five years of daily cycles, from 5 to 60 points deep and with readings of up to 8 points, the mean efficiency was within 5 points of the truth.

## The capacity, from noisy readings
Noise can push two readings `min_span` apart when the level has moved less, which would make the store seem small. So a pair has to clear that span by a margin, which NOTES.md gives. With 8-point readings and the default span, it takes 85 points by their levels or 51 by the flow.

This is how low the capacity came out, as the mean of 200 simulated stores. A negative figure means that it came out high.

| Reading's error | Span 20 | Span 40 | Span 55 | Span 70 |
|-|-|-|-|-|
| 2 points | 0.0% | 0.0% | 0.1% | 0.3% |
| 4 points | 0.0% | 0.1% | 0.5% | -0.4% |
| 8 points | 0.2% | 0.7% | 1.0% | -1.2% |

Each store had a perfect sensor and exactly its nominal capacity. It started full, and made 300 moves of 12 hours, each to a level drawn evenly from 10 to 90, and each followed by a reading with a normal error that was stated truthfully. A single store may be a few percent to either side of the mean, and over 10% with 8-point readings and a level that moves less.

Frequent noisy readings still leave it a little low. These are means of 30 such stores, at the default span:

| Levels | Readings per move | 2 points | 4 points | 8 points |
|-|-|-|-|-|
| 10 to 90 | 10 | 1% | 2% | 3% |
| 20 to 80 | 10 | 1% | 2% | 3% |
| 30 to 70 | 1 | -1% | -1% | 0% |
| 40 to 60 | 1 | -1% | -1% | 1% |
| 45 to 55 | 1 | 0% | -1% | 0% |

From 10 to 90, stores that held from 40% to 200% of their nominal were learned to within 10%, on average.

The level has to range over more than `min_span` and its margin. If it doesn't, a store that's really smaller goes unnoticed. A narrower span notices it, but lets more noise in. These are means of 30 too:

| Store, from 30 to 70 | Span | 2 points | 4 points | 8 points |
|-|-|-|-|-|
| Holds 80% of its nominal, and is never full | 40 | -25% | -25% | -25% |
| Holds 80% of its nominal, and is never full | 20 | 0% | 1% | -1% |
| The right size, after 3,000 moves | 40 | -1% | -1% | 0% |
| The right size, after 3,000 moves | 20 | 0% | 1% | 6% |
| The same, with 10 readings per move | 40 | 1% | 1% | 4% |
| The same, with 10 readings per move | 20 | 2% | 2% | 8% |

## Polling
With a fresh 8-point reading every minute, or every six seconds, the mean capacity of simulated stores stayed within 10% of the truth.
