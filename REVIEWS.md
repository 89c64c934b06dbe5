# Reviews

## 2027-01-07, of c8700b6
One bug was found, and it's a narrow one. Of the gaps for the owner, the first matters more.

In the cases below, kits have `usable_ah=30 panel_a=2.8 daily_ah=9`, and a reading every 5 minutes from
2027-01-01. Good, worn and dull days are those of the ticket "Record a new battery". "Dull at 0.3" has
0.3 in place of the dull day's 0.6.

### Bug: the credit of full sun overlooks a day's highest current, if a gap follows that reading
NOTES.md says "Full sun is `panel_a`, or the day's highest panel current if that's more." This shows
only when that current is over `panel_a`. It can blame a panel wrongly, or excuse one.

**A panel is blamed.**
- Input: one kit has three dull days. On each, the 12:00 reading is `12.2 3.3 0`, and the next is at 14:00.
- Right answer: `charging=unknown` and `verdict unknown`. The day's 2.4 Ah and two missing hours at 3.3 A
  come to 9 Ah, which isn't under `daily_ah`. So the gap could have made up the day (rule 3).
- The program gave `in_ah=2.400`, `charging=weak` and `verdict panel`.

**A panel is excused.**
- Input: a, b and c have three dull days. On each, the 12:00 reading is `12.2 3.3 0`, and the next is at
  13:00. Kit e has three whole days, dull at 0.68. All four are in one village.
- Right answer: e's days have `cause=unchecked`, and its verdict is `panel`. Each witness's 3 Ah and a
  missing hour at 3.3 A come to 6.3 Ah. Kit e's 4.08 Ah is under two thirds of that, so it would lag all
  three (rule 15).
- The program gave e `cause=weather` and `verdict=weather`, which means no visit.

### For the owner to decide
Each of these follows the written rules, but could send the crew to the wrong home. The worst is first.

1. **Even a short gap in the neighbors' logs can still excuse a bad panel.** NOTES.md asks this of long
   gaps, but 20 minutes is enough. Four kits are dull at 0.3 and four at 1.4, for three days. The first
   four get `panel`. Take the 06:05, 06:10 and 06:15 readings out of the better four, and their days
   become `unknown`, so they're no witnesses. The first four then get `verdict=weather` with
   `unchecked=0`, and nothing on their lines warns of it. The ticket wanted gaps never to excuse a panel.
2. **The old battery's cutoff can darken the new one's first evening.** Two dull days end in cutoffs, and
   the battery is swapped at 15:58 on a third. The new one reads 12.5 V, and the household has its lights
   on from 18:30 to 22:00. That evening is `dark dark_from=18:00 dark_min=30`. After two more days, both
   good, SURVEY says `panel`.
3. **What came before a swap can still give a verdict.** Three dull days go dark at 20:00, the battery is
   swapped at 20:28 on the third, and 14 good days follow. CHECK says `panel`, with `lit=14 dark=1`. In
   another case, two weak days before the swap's day gave `verdict panel` beside `weak=0`.
4. **A dead battery's doubted readings outlast its swap.** SURVEY shows `doubted=288` beside
   `verdict=none`, and README.md's advice for that is to put a meter on the battery.
5. **A kit's own gap, or time at `float_v`, can excuse a nearly dead panel.** Among three dull neighbors,
   a kit that's dull at 0.1 gets `panel`. With a gap from 05:00 to 05:45, or 45 minutes at 13.4 V, it
   gets `weather`. README.md's limits give only the gap.
6. **A mistyped year in SWAP hides a fault.** With a swap in 2072, a kit with three worn days is listed
   as `verdict=unknown dark=0`. Only KITS shows why.
7. **README.md's older limits are as it says.** One 9 V reading at bedtime gave `verdict battery`. One
   reading with no load turned a worn kit with a 40 mA standby draw into `verdict none`.
8. **DAYS for one day reads the whole village's history.** For 500 kits with a year of 1-minute readings,
   that took 19 s, as did CHECK. SURVEY took 39 s, and five at once took 190 s. Changes weren't held up.

### Tried, with nothing wrong
- Swaps at midnight, at a cutoff's second, in the half hour at full, and at a log's first and last readings.
- 720 random kits with swaps, gaps, doubted readings, and shuffled and repeated uploads. Rules 2, 4, 8,
  12, 13 and 14 held, and after a swap the estimate and the battery line were those of a new kit.
- Odd times, numbers and names, CRLF, long lines, an upload with no END, and one that took 11 minutes.
- Six kills while four clients uploaded, swapped and joined. No upload was torn, or lost after its `OK`.
- A second server on the same folder (refused), a folder behind a link, and each data file cut short.
  The server then either refused to start or listed the same kits and counts.
- 2,000,000 readings over a century, sent backwards. Each command took under a second.

## 2027-01-07, a second review, of 2de68be
The code is the same as above, and this review looked where that one didn't. Three bugs were found. The
first gives wrong verdicts, and the other two break off long jobs. Kits and days are as above.

### Bug 1: a short gap that hides a full charge counts against the panel, and as evidence of cloud
It shows when the gap leaves no whole half hour at full, and the battery spends little of that day at
`float_v`, as when a bright morning clouds over.

- Input: a, b and c each have three days like this, but with no readings at 11:25, 11:30 or 11:35. Kit e
  has three whole days, dull at 0.7. Send `CHECK a`, then JOIN all four to a village and SURVEY it.

  | From | Volts, panel, load |
  |-|-|
  | 00:00 | 11.9, 0, 0 |
  | 09:00 | 13.0, 2, 0 |
  | 11:00 | 14.4, 0.5, 0 |
  | 12:00 | 12.8, 0.1, 0 |
  | 17:00 | 12.8, 0, 0 |
  | 18:00 | 12.5, 0, 1 |
  | 20:55 | 11.5, 0, 1 |
  | 21:00 | 11.9, 0, 0 |

- Right answer: a, b and c have `charging=unknown` and `verdict unknown`, and e has `panel`, with its days
  `unchecked`. README.md calls a day weak only "if the battery didn't fill", and these logs are at
  14.4 V on both sides of the gap. Missing readings are never a day without sun (rule 3), or evidence of
  cloud (rule 10). With the missing readings uploaded, the days are `enough`, a, b and c get `battery`,
  and e gets `panel`.
- The program gave a `charging=weak` and `verdict panel`. In the village, all four got `verdict=weather`
  with `unchecked=0`, so none of the four faulty homes gets a visit.
- Doubted readings in the gap give the same. In 15-minute logs, losing just the 11:30 reading turned e's
  `panel` into `weather`.

This isn't gap 1 above, where neighbors stop being witnesses. Here they change from `enough` to `weak`.

### Bug 2: README.md's way of sending logs hangs on several kits, and the later ones aren't saved
- Input: the bash lines under "Try it", with KIT, UPLOAD, DAYS and CHECK repeated for ten kits before the
  QUIT. Each log is 365 good days.
- Right answer: ten kits saved, and all the replies. Five such kits took 0.2 s. README.md sets no limit
  on what's sent before the replies are read.
- The program hung for a minute, and then reset the connection, with no `ERR`. The replies broke off in
  the sixth kit's DAYS. The last four kits weren't saved, though sending them had given no error. That
  happened in three tries of three. With 200 kits and 30 days each, 65 were added.
- It took about 400 KB of unread replies here. A client that read while it sent had no trouble.

### Bug 3: a long SURVEY can get `ERR down` from a healthy disk, while logs are being replaced
- Input: in a new folder, load a village of 200 kits, each with 365 dull days of 1-minute readings. Send
  SURVEY. Meanwhile, a second client goes through the kits without a pause, sending each a FORGET of that
  year and an UPLOAD of 365 good days.
- Right answer: the 200 lines, which take 16 s on a quiet server. README.md says that `down` means the
  disk failed, and it had 80 GB free.
- After 33 s, the program gave `ERR down the data folder can't be used: see the server's log`. Its log
  said "saved rows weren't read in time". All of the changes got `OK`, and the next SURVEY worked.
- It's rare. It happened on the first try in each of two new folders (once with four surveys, which all
  failed), but not in six later tries, nor with uploads alone.

### For the owner to decide
Each of these follows the written rules, but could mislead the crew. The worst is first.

1. **One lit evening clears a home whose logger dies with its lights.** One good day is followed by 29
   worn ones, each logged from 08:00 to the 11.5 V reading at 20:55. SURVEY lists it as
   `verdict=none dark=0 lit=1 full=30`, and doesn't show the 29 unknown evenings. It's the same if the
   logger writes 0 V all night.
2. **Dead panels are witnesses for cloud.** For 30 days, four kits are dull at 0, while the village's other
   two fill every day. All four get `weather`, and CHECK shows `peak_a=0.000`. README.md's limit speaks
   only of dust.
3. **SURVEY can say `none` of a battery that CHECK calls `worn`.** After one good day, the lights come on
   at 17:00 and are cut at 17:50 for five days, and the battery springs back to 12.6 V. Those evenings
   are `unknown`, and the verdict is `none`, though it holds 1.7 of its 30 Ah. So it is if they're cut at
   23:00.
4. **A logger that marks local time with `Z` goes unnoticed.** Five worn days, with a phone charged at
   noon, go from `battery` to `none` with `lit=5`. The log then has the panel charging until 23:00.
5. **A cleaned panel sends the crew back, as a replaced battery did.** Three days dull at 0.3, and then
   27 good ones, still give `panel`.
6. **`unchecked=0` doesn't mean that `panel` was checked.** A kit has four dull days, and its three
   neighbors have just the last two. A SURVEY of those two gives it `verdict=panel` with `unchecked=0`,
   though both are `weather`. The unchecked days are in the lead-up, before the period.
7. **An ordinary load can hide a worn battery in a small kit.** With `usable_ah=12`, a battery that's cut
   off after an hour each evening gets `battery` at 2.4 A. At 2.5 A it gets `unknown`, with `use=normal`,
   and no line says that the cutoffs were taken for sag.
8. **One reading of -0.001 A refuses a whole upload,** and so does a byte-order mark before the first line.
   Both get `ERR bad`, but a real logger or a spreadsheet may well write them.

### Tried, with nothing wrong
- 300 random villages of unlike kits, with ties at two thirds, gaps and time at `float_v`. Causes,
  verdicts and SURVEY's order matched a model of README.md's rules.
- 10,000 kits with the longest names, a 501st JOIN, and a village of 500 logs that each span the century.
- 2,000,000 readings a second apart, sent twice, then sent by 16 clients at once, and a restart.
- Writes that failed partway, and then worked again. No upload was torn, and each could be sent again.
- The folder moved, removed or replaced while in use. Changes soon got `ERR down`, and the moved folder
  had every upload that got `OK`.
- Each data file of a 60-kit folder with a bit flipped, cut in half, or removed. The server refused to
  start, or DAYS gave `ERR down` or the same answer. One flipped bit could stop DAYS for the whole village.
- An HTTP request, a last command with no newline, and an upload inside another. None changed anything.
