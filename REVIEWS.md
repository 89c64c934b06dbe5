# Reviews

## 2027-01-07, of c8700b6
One bug was found, and it's a narrow one. Of the gaps for the owner, the first matters more.

In the cases below, kits have `usable_ah=30 panel_a=2.8 daily_ah=9`, and a reading every 5 minutes from
2027-01-01. Good, worn and dull days are those of the ticket "Record a new battery". "Dull at 0.3" has
0.3 in place of the dull day's 0.6.

### Bug: the credit of full sun overlooks a day's highest current, if a gap follows that reading
NOTES.md says "Full sun is `panel_a`, or the day's highest panel current if that's more." This shows
only when that current is over `panel_a`. It can blame a panel wrongly, or excuse one.

**A panel is blamed.**
- Input: one kit has three dull days. On each, the 12:00 reading is `12.2 3.3 0`, and the next is at 14:00.
- Right answer: `charging=unknown` and `verdict unknown`. The day's 2.4 Ah and two missing hours at 3.3 A
  come to 9 Ah, which isn't under `daily_ah`. So the gap could have made up the day (rule 3).
- The program gave `in_ah=2.400`, `charging=weak` and `verdict panel`.

**A panel is excused.**
- Input: a, b and c have three dull days. On each, the 12:00 reading is `12.2 3.3 0`, and the next is at
  13:00. Kit e has three whole days, dull at 0.68. All four are in one village.
- Right answer: e's days have `cause=unchecked`, and its verdict is `panel`. Each witness's 3 Ah and a
  missing hour at 3.3 A come to 6.3 Ah. Kit e's 4.08 Ah is under two thirds of that, so it would lag all
  three (rule 15).
- The program gave e `cause=weather` and `verdict=weather`, which means no visit.

### For the owner to decide
Each of these follows the written rules, but could send the crew to the wrong home. The worst is first.

1. **Even a short gap in the neighbors' logs can still excuse a bad panel.** NOTES.md asks this of long
   gaps, but 20 minutes is enough. Four kits are dull at 0.3 and four at 1.4, for three days. The first
   four get `panel`. Take the 06:05, 06:10 and 06:15 readings out of the better four, and their days
   become `unknown`, so they're no witnesses. The first four then get `verdict=weather` with
   `unchecked=0`, and nothing on their lines warns of it. The ticket wanted gaps never to excuse a panel.
2. **The old battery's cutoff can darken the new one's first evening.** Two dull days end in cutoffs, and
   the battery is swapped at 15:58 on a third. The new one reads 12.5 V, and the household has its lights
   on from 18:30 to 22:00. That evening is `dark dark_from=18:00 dark_min=30`. After two more days, both
   good, SURVEY says `panel`.
3. **What came before a swap can still give a verdict.** Three dull days go dark at 20:00, the battery is
   swapped at 20:28 on the third, and 14 good days follow. CHECK says `panel`, with `lit=14 dark=1`. In
   another case, two weak days before the swap's day gave `verdict panel` beside `weak=0`.
4. **A dead battery's doubted readings outlast its swap.** SURVEY shows `doubted=288` beside
   `verdict=none`, and README.md's advice for that is to put a meter on the battery.
5. **A kit's own gap, or time at `float_v`, can excuse a nearly dead panel.** Among three dull neighbors,
   a kit that's dull at 0.1 gets `panel`. With a gap from 05:00 to 05:45, or 45 minutes at 13.4 V, it
   gets `weather`. README.md's limits give only the gap.
6. **A mistyped year in SWAP hides a fault.** With a swap in 2072, a kit with three worn days is listed
   as `verdict=unknown dark=0`. Only KITS shows why.
7. **README.md's older limits are as it says.** One 9 V reading at bedtime gave `verdict battery`. One
   reading with no load turned a worn kit with a 40 mA standby draw into `verdict none`.
8. **DAYS for one day reads the whole village's history.** For 500 kits with a year of 1-minute readings,
   that took 19 s, as did CHECK. SURVEY took 39 s, and five at once took 190 s. Changes weren't held up.

### Tried, with nothing wrong
- Swaps at midnight, at a cutoff's second, in the half hour at full, and at a log's first and last readings.
- 720 random kits with swaps, gaps, doubted readings, and shuffled and repeated uploads. Rules 2, 4, 8,
  12, 13 and 14 held, and after a swap the estimate and the battery line were those of a new kit.
- Odd times, numbers and names, CRLF, long lines, an upload with no END, and one that took 11 minutes.
- Six kills while four clients uploaded, swapped and joined. No upload was torn, or lost after its `OK`.
- A second server on the same folder (refused), a folder behind a link, and each data file cut short.
  The server then either refused to start or listed the same kits and counts.
- 2,000,000 readings over a century, sent backwards. Each command took under a second.
