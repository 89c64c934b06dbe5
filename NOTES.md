# Notes

## Rules that must always hold
1. A battery is called worn only after an observed run from full to cutoff, with no gap or swap in it.
2. Each day's charge in, charge out and stated correction account exactly for the change in its
   estimate, as printed, and each day opens where the day before closed.
3. Missing readings are never treated as a day without sun. So a day whose log reaches `full_v` and misses
   any daylight is never `weak`, and is never evidence against its panel.
4. A reading is counted once, however often and in whatever order it's sent.
5. An upload is saved whole or not at all, and one that got `OK` survives a power cut.
6. The panel, battery or load is never blamed for dark evenings without evidence against it.
7. An evening in which the log shows the load cut off is dark, however briefly it shows that.
8. A doubted reading, which is one under three quarters of the kit's present `cutoff_v`, changes nothing
   in DAYS, CHECK or SURVEY but that kit's `doubted` figures. So in rules 1, 2, 3, 6 and 7, the log is
   without them.
9. The verdict is never `none` if the period has a reading at `cutoff_v` or less from the battery being
   judged. If the period has no reading with the load off, that goes for a replaced battery's readings too.
10. The weather is blamed only on the evidence of at least three other kits in the same village, on the
    same days, and only if most of the neighbors that logged those days were weak. Missing or doubted
    readings are never evidence of cloud, and a panel is never excused by charge that its witnesses' logs
    may have missed. So a neighbor whose day is `unknown` never turns `unchecked` into `weather`.
11. A village changes no account, and no verdict except from `panel` to `weather`.
12. SURVEY lists each of the village's kits once, with the verdict that CHECK gives it.
13. A swap changes no day before its own in DAYS, and no day's `in_ah` or `out_ah`.
14. Removing a swap brings back the answers that there would have been without it.

## Other rules
- A reading's currents hold until the next reading. Nothing is counted in a gap, or after the last one.
- A day that's all gap has no `in_ah` or `out_ah`, even if it has some lone readings.
- A day that was seen only at night shows `in_ah=0.000`, with `charging=unknown` and `estimate=guess`.
- A reading under 1 V comes from a loose logger. It's left out, and the reply counts it as `blank`.
- Empty lines are skipped. Any other line that isn't a reading refuses the upload, even a CSV header
  or a row with an empty cell between its fields.
- A battery is clearly full after 30 minutes at `full_v` or more, taking at most `usable_ah` / 20 amps.
- A cutoff is a load that's on at `cutoff_v` or less, and off at the next reading.
- A cutoff under a load of more than `usable_ah` / 5 amps may be voltage sag. It darkens the evening,
  but doesn't reset the estimate or end a run.
- The load counts as cut off from a cutoff, or from being off at `cutoff_v` or less, until it's on again
  or the battery reaches `reconnect_v`. A gap isn't counted as dark time. It ends a cutoff only if it
  holds over two hours of daylight.
- The estimate starts at half of `usable_ah`. A reset at full sets it to `usable_ah`, moved just far
  enough to agree with each run since, including one that hasn't ended.
- At the first reading after a swap that isn't doubted, the estimate and what a full charge is worth start
  again in the same way. A reading at the swap's own second is the old battery's.
- A run, a half hour at full or a reset at cutoff needs all of its readings from one battery. So a run
  that's under way at a swap is dropped. A swap doesn't end a cutoff, or change which evenings are dark.
- The log's last day closes at its last reading, so it can be `counted` although the rest is missing.
- Full sun is `panel_a`, or the day's highest panel current if that's more. Every reading of the day counts
  toward that and `peak_a`, even if a gap follows it, and so does a current that holds over midnight.
- Daylight is 05:00 to 19:00. Time at `float_v` or more is credited with full sun, like a gap. A day with
  over two hours of daylight missing is never `weak`.
- Use is `normal` only if the whole day was seen. A fast pace needs 30 minutes of light to count.
- An evening is `lit` only if all of it was seen, and something was switched on.
- A day with two runs shows the later one in DAYS. CHECK weighs both.
- CHECK blames the battery if the period has a dark evening, and its last run that wasn't `unclear` was
  `worn`. After changing a kit's size, use a new name.
- CHECK leaves out the old battery's runs unless the last date that it's given is before the swap's day,
  even if the log ends sooner. The same goes for that battery's readings in rule 17, but not in rule 9.
  The swap's day counts whole, including an evening before the swap.
- CHECK blames the panel or the load if weak charging or heavy use led up to at least half of the dark
  evenings. The lead-up is that day and the two before, but no further back than a day that was full.
  Heavy use before that day's full charge still shares the blame. A lead-up reaches back past a swap,
  since the panel and the load are the same ones.
- To see whether a kit lags, its credit of full sun is rounded up to a whole mAh, as it is for `weak`.
  So is a neighbor's, which is by its own full sun, and only for missing daylight. Nothing else is rounded,
  and exactly two thirds isn't lagging.
- `weather` takes the place of `panel` if, for more than half of the evenings in `dark_after_weak`, every
  weak day in the lead-up was `weather`. Days before the period count, and `unchecked` isn't `weather`.
- A village exists while it has a kit. It may have the same name as a kit.
- `peak_a` covers only the days whose daylight was all seen.
- The limits are 10,000 kits, 500 in a village, 2,000,000 readings for a kit or an upload, the years
  2000 to 2099, and 1,024 bytes in a line. A connection is closed after ten silent minutes.
