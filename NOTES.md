# Notes

## Rules that must always hold
1. A battery is called worn only after an observed run from full to cutoff, with no gap or swap in it.
2. Each day's charge in, charge out and stated correction account exactly for the change in its
   estimate, as printed, and each day opens where the day before closed.
3. Missing readings are never treated as a day without sun. So a day whose log reaches `full_v` and misses
   any daylight is never `weak`, and is never evidence against its panel.
4. A reading is counted once, however often and in whatever order it's sent.
5. An upload is saved whole or not at all, and one that got `OK` survives a power cut.
6. The panel, battery or load is never blamed for dark evenings without evidence against it.
7. An evening in which the log shows the load cut off is dark, however briefly it shows that.
8. A doubted reading, which is one under three quarters of the kit's present `cutoff_v`, changes nothing
   in DAYS, CHECK or SURVEY but that kit's `doubted` figures. So in rules 1, 2, 3, 6 and 7, the log is
   without them.
9. The verdict is never `none` if the period has a reading at `cutoff_v` or less from the battery being
   judged. If the period has no reading with the load off, that goes for a replaced battery's readings too.
10. The weather is blamed only on the evidence of at least three other kits in the same village, on the
    same days, and only if most of the neighbors that logged those days were weak. Missing or doubted
    readings are never evidence of cloud, and a panel is never excused by charge that its witnesses' logs
    may have missed. So a neighbor whose day is `unknown` never turns `unchecked` into `weather`.
11. A village changes no account, and no verdict except from `panel` to `weather`.
12. SURVEY lists each of the village's kits once, with the verdict that CHECK gives it.
13. A swap changes no day before its own in DAYS, and no day's `in_ah` or `out_ah`.
14. Removing a swap brings back the answers that there would have been without it.

## Other rules
### Readings
- A reading's currents hold until the next reading. Nothing is counted in a gap, or after the last one.
  Less than 1 mAh each of charge in and out is carried over midnight.
- A reading under 1 V comes from a loose logger. It isn't saved, and the reply counts it as `blank`.
- Empty lines are skipped. A row with an empty cell between its fields refuses the upload.
- A doubted reading is still saved, so UPLOAD, conflicts, FORGET and KITS treat it like any other. If a kit
  has any, CHECK ends with a sixth line, with their count over the whole log and the latest one's time.

### The account
- A day that's all gap has no `in_ah` or `out_ah`, even if it has some lone readings.
- A day that was seen only at night shows `in_ah=0.000`, with `charging=unknown` and `estimate=guess`.
- The log's last day closes at its last reading, so it can be `counted` although the rest is missing.
- A battery is clearly full after 30 minutes at `full_v` or more, taking at most `usable_ah` / 20 amps.
- A cutoff is a load that's on at `cutoff_v` or less, and off at the next reading. One that's taken for sag
  darkens the evening, but doesn't reset the estimate or end a run.
- The estimate starts at half of `usable_ah`. A reset at full sets it to `usable_ah`, moved just far
  enough to agree with each run since, including one that hasn't ended.
- `at_full_ah` only adds, and `at_cutoff_ah` only takes away. `at_limits_ah` cancels no more than the day's
  charge in or out.

### Judging a day
- Full sun is `panel_a`, or the day's highest panel current if that's more. Every reading of the day counts
  toward that and `peak_a`, even if a gap follows it, and so does a current that holds over midnight.
- Daylight is 05:00 to 19:00. Time at `float_v` or more is credited with full sun, like a gap. A day with
  over two hours of daylight missing is never `weak`.
- Use is `normal` only if the whole day was seen. A fast pace needs 30 minutes of light to count.
- An evening is `lit` only if all of it was seen, and something was switched on.
- The load counts as cut off from a cutoff, or from being off at `cutoff_v` or less, until it's on again
  or the battery reaches `reconnect_v`. A gap isn't counted as dark time. It ends a cutoff only if it
  holds over two hours of daylight.
- `dark_min` is 0 if the voltage sprang back, or the readings stopped, right after the cutoff.
- A day with two runs shows the later one in DAYS. CHECK weighs both.

### The verdict
- Heavy use on the full day that begins a lead-up shares the blame, even if it came before the full charge.
- `peak_a` covers only the days whose daylight was all seen.
- `least_a` ends CHECK's load line exactly when the period has a reading at `cutoff_v` or less, and none
  with the load off.

### Swaps
- At the first reading after a swap that isn't doubted, the estimate and what a full charge is worth start
  again as a new kit's do. A reading at the swap's own second is the old battery's.
- A run, a half hour at full or a reset at cutoff needs all of its readings from one battery. So a run
  that's under way at a swap is dropped. A swap doesn't end a cutoff, or change which evenings are dark.
- To judge the new battery, CHECK leaves out the old one's runs and low readings, though those still count
  for `least_a` and DAYS still shows the runs. It goes by the last date that it's given, even if the log
  ends sooner. The swap's day counts whole, including an evening before the swap.
- Only SWAP changes a kit's swap.

### Villages
- To see whether a kit lags, it's credited with full sun just as it is for `weak`. A neighbor's credit is
  by its own full sun, and leaves out time at `float_v`. Both are rounded up to a whole mAh, and nothing
  else is rounded.
- CHECK's panel line ends with the period's `weather=` and `unchecked=` days, and `dark_after_weather=`.
  That counts the evenings in `dark_after_weak` for which every weak day in the lead-up was `weather`,
  including days before the period. A kit in no village has none of these fields.
- A village is named like a kit, may have the same name as one, and exists while it has a kit. Only JOIN
  and LEAVE change a kit's village.
- KITS lists kits by name, with capitals before small letters. SURVEY breaks its ties in the same way.

### Sizes
- The limits are 10,000 kits, 500 in a village, 2,000,000 readings for a kit or an upload, the years
  2000 to 2099, and 1,024 bytes in a line. A connection is closed after ten silent minutes.
