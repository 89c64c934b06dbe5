# Solar days

A TCP server for a crew that installs household solar kits. Send it a kit's logged voltage and
currents. It gives back an account of each day's charge, and says whether dark evenings point to the
panel, the battery or the load. In a village, it also tells bad weather from a bad panel, and lists the
homes to visit.

## Try it
Build and start it. It listens on this machine only, and has no sign-in.

    stet build
    tmp/main --port 7070 --data data

Then send it the logs in a folder, from bash or any other TCP client. There's one made-up log in examples/,
and a village has a file for each kit:

    exec 3<>/dev/tcp/127.0.0.1/7070
    { for log in examples/*.csv; do
        kit=$(basename "$log" .csv)
        echo "KIT $kit usable_ah=30 panel_a=2.8 daily_ah=9 gap_min=30"
        echo "UPLOAD $kit"; cat "$log"; echo; echo "END"
        echo "DAYS $kit"; echo "CHECK $kit"
      done
      echo "QUIT"; } >&3 &
    cat <&3

It replies:

    OK
    OK added=96 repeated=0 blank=0
    OK 3
    2027-01-02 readings=48 missing_min=30 open_ah=15.000 in_ah=8.430 out_ah=5.250 correction_ah=-18.180 at_full_ah=8.320 at_cutoff_ah=-24.750 at_limits_ah=-1.750 close_ah=0.000 estimate=guess charging=enough use=unknown evening=dark dark_from=20:30 dark_min=150 full=yes battery=worn capacity_ah=5.250..5.250
    2027-01-03 readings=0 missing_min=1440 open_ah=0.000 close_ah=0.000 estimate=guess charging=unknown use=unknown evening=unknown
    2027-01-04 readings=48 missing_min=30 open_ah=0.000 in_ah=7.820 out_ah=4.200 correction_ah=-3.620 at_cutoff_ah=-1.050 at_limits_ah=-2.570 close_ah=0.000 estimate=counted charging=enough use=unknown evening=dark dark_from=20:00 dark_min=180 full=yes battery=worn capacity_ah=4.200..4.200
    OK 5
    verdict battery from=2027-01-02 to=2027-01-04
    evenings lit=0 dark=2 unknown=1
    panel enough=2 weak=0 unknown=1 dark_after_weak=0 peak_a=2.380
    battery worn capacity_ah=4.200..4.200 full=2027-01-04T13:00:00+06:00 cutoff=2027-01-04T20:00:00+06:00
    load normal=0 heavy=0 unknown=3 dark_after_heavy=0
    OK

This battery filled each day, and then gave about 5 of its 30 Ah. Nothing is assumed about 3 January.
The bare `echo` keeps `END` on its own line, even if a log has no newline at its end.

**A client has to read while it sends,** which is what the last `&` is for, or else read each reply before
its next request. Once a few hundred KB of replies are unread, the server stops taking requests. If they
stay unread for a minute, it resets the connection with no `ERR`. The later requests are never run, though
sending them may have given no error. It's safe to send them all again. For the same reason, send the
replies to a file, and not to a pager.

## Commands
A request is one line. The reply is `OK …` or `ERR code advice`, and a listing is `OK n` and n lines.

| Request | What it does |
|-|-|
| `KIT name setting=number …` | Adds a kit, or replaces all its settings, which then apply to its old readings too |
| `KITS` | Lists the kits, with `village=` and `swapped=` for those that have them |
| `UPLOAD name`, readings, `END` | Saves all the readings, or none. They may be in any order, and repeats are ignored |
| `DAYS name [first last]` | Lists the days from the first reading to the last, or those between two dates |
| `CHECK name [first last]` | Gives the verdict on the log's last 30 days, less any before a swap's day, or on those between two dates |
| `FORGET name first last` | Removes those days' readings, as after uploading the wrong log |
| `SWAP name time` | Records when a kit got a new battery, in place of any other swap. `SWAP name none` removes it |
| `JOIN name village` | Puts a kit in a village, and takes it out of any other. Replies `OK kits=N`, the village's size |
| `LEAVE name` | Takes a kit out of its village, if it has one |
| `SURVEY village [first last]` | Lists CHECK's verdict on each of the village's kits, with those to visit first |
| `QUIT` | Closes the connection |

A reading is `TIME VOLTS PANEL_AMPS LOAD_AMPS`, with spaces or commas. The time is RFC 3339 in whole
seconds, and the numbers are 0 to 100 with up to 3 decimals. Days and dates are Bangladesh's (UTC+6).
The panel's current and the load's have to be logged apart, and not as one net current.

The codes are `bad`, `missing` (no such kit or village), `conflict` (two different readings for one
second), `full`, `unknown` (no such command), `busy` and `down` (the disk failed). The last three close
the connection, and so does a line that's too long. After `down` or no reply, it's safe to send the
request again.

| Setting | Default | Meaning |
|-|-|-|
| `usable_ah` | | What the battery gave from full to cutoff when new. **That's less than its label says** |
| `panel_a` | | The panel's current in full sun |
| `daily_ah` | | The daily use that the kit was sized for |
| `cutoff_v` | 11.6 | A little above where the controller cuts the load off, so that a reading catches it |
| `reconnect_v` | 12.6 | Where it turns the load back on |
| `float_v` | 13.4 | A little under its float voltage |
| `full_v` | 14.1 | A little under the voltage at which it finishes a charge |
| `gap_min` | 15 | Readings that are further apart have a gap between them |
| `idle_a` | 0.030 | A load is on when it's over this, from 0 to 1. Set it at or over the controller's standby draw, and under the smallest lamp's. That draw still counts as charge out |

## Reading a day
- **The account.** `open_ah + in_ah - out_ah + correction_ah = close_ah`, the estimate of usable charge
  left. The correction is the sum of `at_full_ah` and `at_cutoff_ah`, from resets, `at_limits_ah`,
  where counting would have gone past full or empty, and `at_swap_ah`, from starting again with a new
  battery. The estimate is a `guess` until a reset, and again after a gap or a swap.
- **`charging`** is `weak` if the battery didn't fill, and the panel brought in less than `daily_ah`
  even if it's credited with full sun during gaps. A day with any daylight missing, and any reading at
  `full_v` or more, may have filled unseen. So it's `unknown`, unless it's `enough`.
- **`use`** is `heavy` over `daily_ah`, or if the lights were cut while on pace to use that in 3 hours.
- **`evening`** is `dark` if the controller had the load off at any time from 18:00 to 23:00.
  `dark_min` can be 0, if the voltage sprang back or the readings stopped right after the cutoff.
- **`battery`** and `capacity_ah` appear when a run from full to cutoff ends. Charging during the run
  makes the capacity a range. It's `worn` if all of that is under 70% of `usable_ah`, `sound` if none
  is, and otherwise `unclear`.

CHECK's verdict names one or more of `panel` (or in a village, `weather`), `battery` and `load`. It's
`none` if evenings were seen lit and none dark, and no reading in the period was at `cutoff_v` or less.
Otherwise it's `unknown`. The lines after it count days of each kind, and the dark evenings that followed
weak charging or heavy use. NOTES.md has the finer rules and the open questions.

**`unknown`, with lit evenings and no dark ones, means that the battery ran low, so ask the household.**
The lights may have gone out unseen, as they do if the logger dies with them.

If the period has a reading at `cutoff_v` or less, but no reading with the load off, a cutoff couldn't
have been seen. Then the verdict is `unknown`, even though evenings look `lit`, and the load line ends
with `least_a=`, the period's lowest load current. If that's the controller's standby draw, send KIT
again with all of the kit's settings and an `idle_a` a little over it, and check again.

## After replacing a battery
Record when the new battery went in, with a time that's written like a reading's:

    SWAP rahima 2027-01-05T11:30:00+06:00

- Without dates, CHECK and SURVEY then cover no day before 5 January. Until the log reaches that day,
  the verdict is `unknown`.
- Runs that ended at or before the swap were the old battery's. DAYS still shows them. CHECK and SURVEY
  leave them out, unless they're given dates that end before the swap's day. A run that's under way at
  the swap is neither battery's, and is dropped.
- The old battery's readings at `cutoff_v` or less are left out just when its runs are, so they don't keep
  the verdict from being `none`. They still count for `least_a`.
- At the first reading after the swap, the estimate starts again as a `guess` of half of `usable_ah`, and
  a full charge is worth `usable_ah` once more. DAYS shows the change as `at_swap_ah`.

A kit keeps one swap, so another replaces it, and `SWAP rahima none` brings back the answers without
it. No other command changes it.

## Surveying a village
JOIN each kit to its village, which is named like a kit and holds 500 at most. KIT and FORGET leave that
alone. Upload everyone's logs, and then `SURVEY char` gives a list like this:

    OK 8
    e verdict=panel dark=3 lit=0 full=0 unchecked=0 from=2027-01-01 to=2027-01-03
    w verdict=weather,battery dark=2 lit=1 full=1 unchecked=0 from=2027-01-01 to=2027-01-03
    n verdict=unknown dark=0 lit=0 full=0 unchecked=0
    a verdict=weather dark=3 lit=0 full=0 unchecked=0 from=2027-01-01 to=2027-01-03
    b verdict=weather dark=3 lit=0 full=0 unchecked=0 from=2027-01-01 to=2027-01-03
    c verdict=weather dark=3 lit=0 full=0 unchecked=0 from=2027-01-01 to=2027-01-03
    d verdict=weather dark=3 lit=0 full=0 unchecked=0 from=2027-01-01 to=2027-01-03
    f verdict=none dark=0 lit=3 full=3 unchecked=0 from=2027-01-01 to=2027-01-03

Faults come first, then `unknown`, `weather` alone and `none`, with the most dark evenings first in each.
`full` counts the days on which the battery filled, and the rest is what CHECK gives that kit. Without
dates, that's each kit's own last 30 days, less any before its swap's day, so look at `to=` for a log
that's out of date.

| The line shows | What to do |
|-|-|
| `panel` | Visit. Clean the panel, and look for shade or a loose wire |
| `battery` | Visit. Look in DAYS for more than one `worn` run, and then replace the battery and send SWAP |
| `load` | Visit. See what's plugged in, and whether the home needs a larger kit |
| `weather` alone | No visit, since the neighbors fell short too. Survey again after some sunny days |
| `unknown`, with `lit` over 0 and `dark=0` | The battery ran low. Ask the household whether the lights go out |
| Any other `unknown` | Upload more of the kit's log. If it has dark evenings, read its DAYS and ask the household |
| `none` | Nothing |
| `unchecked` over 0 | Upload the neighbors' logs for those days, or what's missing from them, and survey again before a visit for `panel` |
| Dark evenings with `full=0` | `full_v` may be too high, and then a worn battery can't be found. Compare it with the log's voltage on a sunny day |
| `least_a` | A standby draw may be hiding cutoffs. Set `idle_a`, as above |
| `doubted` | Put a meter on the battery |

A kit's **witnesses** for a day are the others in its village whose `charging` was `enough` or `weak`. It
**lags** one if its charge in, for each amp of `panel_a`, is under two thirds of the witness's. The kit
alone is credited with full sun for that, as it is for `weak`. In DAYS, each weak day then ends with:
- `cause=unchecked` if it has fewer than three witnesses
- `cause=weather` if more than half of them were weak, and it lags at most half of them
- `cause=panel` otherwise.

A day that would be `weather` is compared again, this time also with the neighbors that have a reading that
day and `charging=unknown`, which count as not weak. Each neighbor is credited with full sun for its missing
daylight, but not for time at `float_v`. The day stays `weather` only if more than half of them all were
weak, and the kit lags at most half of them all, and at most half of the witnesses. Otherwise it's
`unchecked`.

CHECK's panel line ends with the period's `weather=` and `unchecked=` days, and `dark_after_weather=`,
the dark evenings after weak days that were all the weather's. If that's more than half of
`dark_after_weak`, the verdict names `weather` where it would have named `panel`. A kit in no village is
compared with no other, and has none of these fields.

## Doubted readings
A reading under three quarters of the kit's `cutoff_v` (8.7 V by default) is **doubted**. DAYS, CHECK and
SURVEY answer as if it had never been sent, going by the kit's present settings. It's still saved, so
UPLOAD, conflicts, FORGET and the count in KITS treat it like any other. One under 1 V is `blank`, and
isn't saved.

A dead battery gives such readings too. So if a kit has any, CHECK ends with a sixth line, whatever the
period. It counts them over the whole log, and gives the latest one's time. Put a meter on that battery.

    doubted readings=288 last=2027-01-02T23:55:00+06:00

## Limits
| Limit | What the crew can do |
|-|-|
| A glitch from three quarters of `cutoff_v` up is believed. One at bedtime can make a good battery `worn` | Before replacing a battery, look in DAYS for more than one `worn` run, or at the log just before CHECK's `cutoff=` time |
| A cutoff between two readings can look like bedtime. With a battery worn to 6 Ah, 1-minute readings found all dark evenings, 5-minute ones two thirds, and 15-minute ones a quarter | Log every minute, and keep `cutoff_v` a little above where the controller cuts off |
| Hourly readings can make a worn battery `sound`, since the last one before a cutoff counts in full | Log more often before trusting `sound` |
| Another kit's log and future dates are accepted. A future date moves CHECK's 30 days | FORGET those days, and upload the kit's own readings for them again |
| Cloud looks like a bad panel, for a kit with fewer than three witnesses | JOIN it and its neighbors to a village, and upload their logs |
| Dust on most of a village's panels looks like weather | If `weather` goes on through clear days, clean a few panels and compare |
| A panel that's only a little worse than its neighbors is excused with them | If a home stays dark after the others recover, survey just the sunny days |
| Gaps in the neighbors' logs, or days that are `unknown` for their time at `float_v`, can leave a good panel `unchecked`, and its verdict `panel` | Upload the rest of their logs, and survey again before a visit |
| A neighbor with no reading that day counts for nothing. If the sunny homes' logs are missing, a few bad panels can look like weather | Upload everyone's logs before trusting `weather` |
| A gap can hide a charge's whole finish, with every reading at `full_v`. The day can then be `weak`, and count against the panel or as cloud | If a `weak` day has `missing_min`, upload the rest of that log |
| A gap in a kit's own log can keep it from lagging, and so excuse a bad panel | If a `weather` day has `missing_min`, upload the rest of that log |
| One reading at `idle_a` or less is enough to drop `least_a`, though a standby draw may hide every cutoff | If the verdict is `unknown` with only lit evenings, look at the load current after its lights went out |

## What's proved
These hold for any log and settings, in every request that gets an answer. That no request panics is
only tested. They're about what the log shows: each reading that isn't doubted is believed, and taken to
hold until the next one unless there's a gap. So a faulty or slow logger can still give a wrong verdict
(see Limits).

**Doubted readings**
- No day or verdict is worked out from a doubted reading, and setting those aside drops no other.
- The figures for the `doubted` line are the number of such readings and the latest one's time.
- That DAYS and CHECK are otherwise the same to the letter, and that the line is printed, is only tested.

**The battery**
- Every run that a day or a verdict rests on is in the log: half an hour at full, no gap or swap, and
  then a cutoff. It's `worn` only if all that it gave in such a run is under 70% of `usable_ah`, and
  `sound` only if it fell by at least that much before the cutoff, even after all that went back in.
- That no run is missed, and that each begins at the last full reading, is only tested.

**The accounts**
- Each day's charge in, charge out and corrections equal the change in its estimate. No day is skipped,
  and each opens with the estimate that the one before closed with.
- Its charge in and out are its own seconds' currents added up, with none in a gap. Less than 1 mAh of
  each is carried over midnight.
- A day is full exactly when one of its readings ends half an hour at full, on one battery. `at_full_ah`
  appears only on such a day, and only adds. `at_cutoff_ah` appears only on a day with a cutoff, and only
  takes away. `at_limits_ah` cancels no more than the day's charge in or out. `at_swap_ah` appears only
  on the day of the first reading after the swap.
- The size of each correction, the capacity that a reset goes to, and `counted` or `guess` are only
  tested, against a model.

**Missing readings**
- A day's missing, lit and dark time are what the log shows, second by second.
- A cutoff is never taken to last through a gap with over two hours of daylight in it.
- Charging is weak only if the log shows no half hour at full that day, at most two hours of daylight
  fell in its gaps, and full sun in all of that time wouldn't have been enough.
- A day with any daylight missing, and any reading at `full_v` or more, is never weak, as a kit's own day
  or as a witness's.
- Full sun is at least `panel_a`, and at least the panel current of each of the day's readings. That it's
  no more than the day's highest is only tested, against a model.

**The verdict**
- An evening is dark exactly when the log shows the load cut off in it, even at just one reading.
- The panel (or the weather) or the load is blamed exactly when weak charging or heavy use led up to at
  least half of the period's dark evenings, and to at least one. The log shows that fault on the
  evening's day or one of the two before, with no full charge on a later one of those days.
- The battery is blamed exactly when the period has a dark evening, and of the runs that were found in
  it and aren't left out for a swap, the last that wasn't `unclear` was `worn`.
- The verdict's words name just what's blamed. The word that DAYS or CHECK prints for a run is that run's.
- The verdict is `none` exactly when an evening was lit and none dark, there's no `least_a`, and the period
  has no reading at `cutoff_v` or less, apart from the old battery's when its runs are left out.
- The verdict is never `none` if the period has a reading at `cutoff_v` or less, and no reading with the
  load off. Exactly then there's a figure for `least_a`, and it's the period's lowest load current.

**Swaps**
- The run that CHECK reports began after the swap, unless it's given dates that end before the swap's
  day. Without dates, CHECK covers just those of the log's last 30 days that aren't before that day.
  The old battery can still bear on the verdict: the swap's day counts whole, the two days before can
  lead up to a dark evening, and a swap doesn't end a cutoff.
- A swap changes no day's charge in or out. That it changes no day before its own is only tested, and so
  is the estimate that follows it, against a model.
- SWAP changes nothing that's saved but its own kit's swap, so removing one leaves no trace. No other
  command changes a swap.

**Villages**
- A kit is compared with each other kit in its village once, and with no others.
- The weather is blamed only if, on a dark evening's day or one of the two before, at least three of
  those were witnesses, and more than half of all that have a reading that day were weak. A witness is weak
  only if its own log, less doubted readings, would have fallen short even with full sun in its gaps.
- A weak day's cause, the three counts on the panel line and the choice of `weather` or `panel` are
  exactly those of "Surveying a village", given each kit's days and its full sun.
- On a `weather` day, the kit lags at most half of its witnesses, and at most half of all the neighbors
  with a reading that day, even if each had full sun in all of its missing daylight.
- Whatever the neighbors show, a kit's days and the rest of its diagnosis are the same, and its verdict
  changes only from `panel` to `weather`. That the replies are the same to the letter is only tested.
- A survey has each of the village's kits once and no other, and is refused only if there are none.
  Within a group, they're in order of dark evenings and then of names. The order of the groups is only
  tested. So is that its verdicts and figures are CHECK's, though one function gives both.
- JOIN and LEAVE change only their own kit's village, and KIT, UPLOAD and FORGET change no kit's. JOIN
  takes no village past 500 kits, and refuses a known kit only if it would.

**Saved readings**
- After any mix of commands, a kit's log is in order with one reading for a second at most, each is saved
  under its own day, and the kit's count for KITS is their number. Reading the log back gives
  just those readings.
- An upload adds all of its readings to its own kit, and changes no other reading. It's accepted if the
  kit exists, has room for all of its lines, and there's no conflict. FORGET removes just its kit's days
  in the period, and only KIT changes settings.
- This starts from an empty data folder, and takes the store's word for what its tables do. A folder
  isn't checked when it's opened, but DAYS and CHECK test that the log is in order on every call.

**Only tested** are parsing, that each command passes on the right kit, period and readings, and the
printing of every figure. So is that a refused or interrupted upload saves nothing, and that one which
got `OK` survives a power cut. So are a day's `readings=` and `dark_from`, `peak_a`, and that simulated
faults get the right verdict, and that data folders from before `idle_a`, villages and swaps open.
The lines under "Try it" are tested on ten kits with a year of readings each, and on 500 with a month.
None of it has been tried on a real kit's log.

## The code
talk.stet handles a connection, with protocol.stet and upload.stet to read and report.stet to write.
state.stet saves the settings, swaps, villages and readings. For each request, doubt.stet sets the
doubted readings aside, and days.stet goes through all the rest with account.stet, battery.stet and
tally.stet. evidence.stet then judges each day, and diagnosis.stet a period. On the largest log, that
takes under half a second.

For a kit in a village, village.stet reads the others' logs too, and weather.stet compares the days.
survey.stet checks each kit in that way. For 200 kits with a year of 5-minute readings, DAYS and CHECK
take about 2 seconds and SURVEY about 4, which slow/timed.sh holds to 10. The time grows with the
village's readings, so a survey of 340 million takes about a minute.

measures.stet says what a log shows for each second, which is what the claims about days are measured
against. It and the lemmas in src/proofs/ are never run.
