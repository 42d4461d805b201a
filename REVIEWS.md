# Reviews

## 2027-01-09, at ae5aae2
I called the package from a program that had added it with `stet add`. Settings are the defaults unless they're given, and "55±2" is a level of 55 with an error of 2.

**Tried.** Stores with a known answer, in 14 patterns of use, at 40% to 200% of the nominal, with and without lost inflow and a rest threshold. Long storage, an aging sensor, polled readings, a reading just after full or empty, a table with a plateau, the largest flows, damaged saves and README.md's examples. Ten million flows took 3 seconds, and their totals were exact. Nothing panicked. Wherever anchors were often far apart and no real flow was under the threshold, the capacity came out close.

### Bugs, worst first
**1. After a year of shallow cycles with an aging sensor, a full that agrees with the gauge spoils the capacity and the bias.**
- *Input.* The capacity is 100,000, and that's right. Start at 55±2, and add 15,000 over an hour. On each day d from 0 to 364, the sensor's bias is b = -100 * d / 364, as a whole number. Give a rate of 2000 + b for 10 hours, b for 2 hours, and 90±2. Then give -2000 + b for 10 hours, b for 2 hours, and 70±2. Every reading is exactly true. After the year, give 1900 for 15 hours, and full.
- *Right answer.* A capacity near 100,000, and a bias near -100. Just before the full, the gauge has an estimate of 99.9, a capacity of 100,000 and a bias of -93, so the full only confirms it. NOTES.md expects the bias to wander by this much in a year.
- *What it did.* It returned `:capacity_learned`, with a capacity of **134,038** and a bias of **-62**. After -5100 for 20 hours the store is empty, and the display says **25**. Another year of the shallow cycles leaves the capacity at 134,038.
- *Nearby.* If the bias drifts to +100, the capacity is 110,765, and to -200 it's 197,464. With honest 2-point noise, 20 stores came out from 1% to 60% high. With a `capacity_error` of 0, the bias goes from -96 to -50. It's right if the start is 70±2, or if the bias is -100 throughout. README.md's warning about creep doesn't cover this, which happens at one anchor, with no noise, and with levels that range over 45 points.

**2. The first run to empty after long storage gives a capacity and a bias that contradict that run.**
- *Input.* The capacity is 100,000, and that's right. The sensor's bias is a steady +200, twice the default `bias_error`. Start full, and give a rate of 200 for 180 days, -9800 for 10 hours, and empty.
- *Right answer.* A bias near 200, and a capacity near 100,000, which fit the run exactly. Any capacity from half to twice the nominal needs a bias from 188 to 223.
- *What it did.* It returned `:capacity_learned`, with a capacity of **110,820** and a bias of **183**. By those two, the run from full to empty was a fall of 23 points.
- *Nearby.* With a bias of +300, it learns 125,635 and 243, by which the level *rose* 115 points. With a bias of +100, a `capacity_error` of 100 and 365 days, it learns 159,329. The next charge from empty to full mends it, but the display is at 90, 80 and 63 in these three when that charge ends.

**3. A reading just after full or empty can keep that pair from ever teaching the capacity.**
- *Input.* The capacity is 1000, the store really holds 800, and `min_span` is 100. Use the table in README.md's first example. Start full, and do this 100 times: give the reading 4.2, -800 over 5 hours, empty, the reading 3.4, +800 over 5 hours, and full.
- *Right answer.* A capacity of 800, as it is after the first cycle without the readings, which are exactly true. README.md and NOTES.md say that a pair of full and empty needs no margin and is never passed over.
- *What it did.* The capacity stayed at **1000**, and the display was 80 at the last full.
- *Nearby.* It's the same with a span of 96. At the default span it takes a vague reading: full, 100±30, -700 over 5 hours and empty return `:corrected`, and leave 1000. NOTES.md also says that only the latest anchor at each whole percent is remembered, so two of its rules conflict here.

### Known gaps that could hurt, for the owner to decide
The capacity is 1000 unless it's given.
- **Idle time that's recorded as 0, as README.md advises, is counted as a flow against the learned bias.** Start full, and give +1 for 100 hours, and full. A rate of 0 for 30 days then takes the display from 100 to 28. A device that sleeps, and doesn't read its sensor, would do that. README.md doesn't warn of it.
- **A steady offset holds the display away from the estimate.** With a threshold of 5, start at 60±1, and give 20±1, and +2 for 30 days. The display is still 60, for an estimate of 20. That's the open question in NOTES.md. With no threshold the gap can even grow: with a learned bias of -2, a rate of -1 for 300 hours takes it from 20 points to 50.
- **A drain under the threshold is unseen, and the gauge stays sure.** With a threshold of 5, start at 60±1, and give -4 for 140 hours. The store is at 4, and the gauge says 60±1. A true 4±15 then moves it only to 59.8. From full, -4 for 50 hours, -100 for 8 hours and empty teach a capacity of 801.
- **Polling still drags a store that's parked for months.** With a threshold of 5, start at 50±1, and each hour give +4 or -4 in turn, and 58±8. After 180 days it says 57.7±1, and a true 50±1 is surprising.
- **A charger that floats at full is taken for a bias,** unless it's reported with `set_level`. After 30 days of +2 with an hourly full, 10 days at a rate of 0 take a full store to 52.
- **A reading that agrees exactly can be surprising, after flow past full.** Start full, and give +10 for 24 hours, and -100 for 3 hours. The estimate is 70.0, and 70±2 returns `:surprising`, so the gauge forgets its anchors.
- **A store that's only ever anchored at full never learns that it has shrunk.** One that holds 400 shows 60±8 when it's empty, after 100 cycles.
- **The creep is worse than README.md's figures if the sensor ages.** The capacity is 100,000, the level ranges from 30 to 70, readings have a 2-point error, and the bias wanders by `bias_error` a year. After two years, 30 stores were 12% high on average, and the worst was 37% high. With a steady bias, that was 6% and 14%.
- **Damaged saves open.** Of 4,920 one-bit flips, 3,067 did, and 41 of those had wrong totals. The owner has already settled that there's no checksum.

## 2027-01-09, a second review, at f497c60
The code is the same as above, and I called it the same way. I looked where that review didn't, so its bugs and gaps aren't repeated. An "honest" reading is the true level plus a fresh normal error of the size that it states.

**Tried.** Noisy readings polled through each rest, years of shallow cycles with a learned efficiency, occasional false readings, vague readings between fulls, readings with errors of up to 25 points, and a store that wears to 15%. Also 40,000 random mixes of settings and use, with exact readings, and 1,500 random tables against known levels. One history gave the same answers with a unit a billion times smaller, with 600 times the samples, and when restored after each anchor. A million anchors took 3 seconds. Nothing panicked, and the tables were right.

### Bugs, worst first
**1. Polling a noisy reading through each rest makes a healthy store 30% too small.**
- *Input.* The capacity is 100,000, and that's right. The sensor is perfect. Start full, and make 300 moves of 4 hours, each to a level drawn evenly from 30 to 70. After each, rest for 8 hours, and each minute give a flow of 0 and an honest 8-point reading.
- *Right answer.* A capacity near 100,000. With one reading for each rest, the mean of 30 stores is within 1% of that. README.md says that "you may poll as often as you like", and rule 10 in NOTES.md says that noise doesn't make a store seem much smaller.
- *What it did.* The mean of 30 stores was **30% low**, and the worst was **41% low**. Over 99% of the readings returned `:repeated`.
- *Nearby.* It's 14% low with 4-point readings, 14% from 20 to 80, and 4% from 10 to 90. With the `min_span` of 20 that README.md advises for this range, it's 23%. Polling every 10 minutes leaves the mean right.

**2. On a daily routine of shallow cycles, a correct efficiency sinks year after year, and a perfect sensor gets a large bias.**
- *Input.* The capacity is 100,000 and the efficiency is 80±10, and both are right. Start at 80±1. Each day, give -10,000 over 6 hours, an honest 1-point reading of 70, +12,500 over 6 hours, an honest 1-point reading of 80, and 0 over 12 hours.
- *Right answer.* An efficiency near 80, and a bias near 0. README.md warns of cycles that are all alike in a store that's never idle, and measures a miss of under 4 points there. This store is idle for half of each day, and the readings around that time show that it has no bias.
- *What it did.* As the mean of 20 stores, the efficiency was **65** after a year, **53** after two and **19** after five. The bias was then **-401**, and five days at a flow of 0 took the display to **100**, for a store at 80. The best of the 20 had an efficiency of 25, and none had more than two surprises.
- *Nearby.* With an efficiency of 85±10, five years leave 25, or 36 with 2-point readings. Cycles from 60 to 80 leave 35, and a charge from 30 to 90 then shows 56. With 2-point readings and a low point that varies from 68 to 72, they leave 60. It stays right with exact readings, and is about 4 points low with 1-point readings and a low point from 65 to 75.

**3. A second false reading, even a year after the first, cuts the capacity to a quarter, and true anchors don't mend it.**
- *Input.* The capacity is 1000, and that's right. Start full. Each day, give -250 over 8 hours, 0 over 2 hours, 75±2, +250 over 8 hours, full, and 0 over 6 hours. On days 30 and 60, give 5±2 in place of 75±2, as a voltage that sags under a load might.
- *Right answer.* The second false reading is surprising, as the first was, and the capacity stays 1000. That's what happens if it's the only one. All the readings between the two agree exactly with 1000. NOTES.md has a surprise make the gauge doubt what it has learned, but doesn't say that the doubt outlasts any number of anchors that agree.
- *What it did.* On day 60 it returned `:capacity_learned`, with a capacity of **265**. After another year of true anchors it's still 265, and the daily draw takes the display to **5**, for a store at 75.
- *Nearby.* It's the same if the false readings are on days 30 and 395.

**4. A true but vague reading between two fulls throws away most of what they'd teach.**
- *Input.* The capacity is 100,000, and that's right. The sensor's bias is a steady +100. Start full, and on each of 30 days give rates of -9900 and then 100, for 8 hours each, the reading 20±15, a rate of 10,100 for 8 hours, and full. Every reading is exactly true. Then give -9900 for 5 hours, and park the store at 50, with a rate of 100 for 10 days.
- *Right answer.* A bias near 100, and a display near 50. Without the readings they're 99.5 and 50.1. NOTES.md says that a vague anchor "counts for little", and that a much better earlier anchor is kept for a later one that's as good.
- *What it did.* The bias was **29**, and the display was **67**.
- *Nearby.* With 20±8 they're 59 and 60, and with 20±25 they're 13 and 71. The efficiency suffers too. Set it to 90±10, with a `bias_error` of 0, start full, and give -75,000 and +100,000 over 8 hours each, and full. That teaches 75.3, for a true 75. With a true 25±15 between the two flows it teaches 86.7, and takes the correct capacity to 105,868.

### Gaps, for the owner to decide
- **README.md's advice on the threshold can hide a drain of nearly twice that size.** It says to set it above the sensor's offset, and below the smallest real flow that matters. With an offset of +4 and a real drain of 8, a threshold of 5 meets both, but the sensor reads -4. With a capacity of 1000, 70 hours of that take a store from 60 to 4, and the gauge says 60±1.
- **An idle store's anchors can return `:efficiency_learned`,** though NOTES.md says that they teach only the bias. The capacity is 100,000 and the efficiency is 85±10. Start full, and give hourly rates of +150 and -50 in turn, and a weekly full. All 52 in a year returned it. The efficiency moved by only 0.2, so I saw no harm.
