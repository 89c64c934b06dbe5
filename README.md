# Solar days

This is a TCP server for a crew that installs household solar kits, and hears that the lights go out
early. You send it each kit's logged voltage and currents. It accounts for each day's charge, and says
whether the dark evenings point to the panel, the battery or the load. Given a whole village, it also
tells bad weather from a bad panel, and lists the homes to visit. It hasn't been tried on a real kit's log.

## Try it
Build and start the server from this folder. It listens on this machine only, and has no sign-in.

    stet build
    tmp/main --port 7070 --data data

The server keeps its terminal until you stop it with Ctrl-C. So open a second terminal in this folder,
and run these lines in bash. They send each log in examples/, which has one made-up log for now.

    exec 3<>/dev/tcp/127.0.0.1/7070
    { for log in examples/*.csv; do
        kit=$(basename "$log" .csv)
        echo "KIT $kit usable_ah=30 panel_a=2.8 daily_ah=9 gap_min=30"
        echo "UPLOAD $kit"; cat "$log"; echo; echo "END"
        echo "DAYS $kit"; echo "CHECK $kit"
      done
      echo "QUIT"; } >&3 &
    cat <&3

It replies:

    OK
    OK added=96 repeated=0 blank=0
    OK 3
    2027-01-02 readings=48 missing_min=30 open_ah=15.000 in_ah=8.430 out_ah=5.250 correction_ah=-18.180 at_full_ah=8.320 at_cutoff_ah=-24.750 at_limits_ah=-1.750 close_ah=0.000 estimate=guess charging=enough use=unknown evening=dark dark_from=20:30 dark_min=150 full=yes battery=worn capacity_ah=5.250..5.250
    2027-01-03 readings=0 missing_min=1440 open_ah=0.000 close_ah=0.000 estimate=guess charging=unknown use=unknown evening=unknown
    2027-01-04 readings=48 missing_min=30 open_ah=0.000 in_ah=7.820 out_ah=4.200 correction_ah=-3.620 at_cutoff_ah=-1.050 at_limits_ah=-2.570 close_ah=0.000 estimate=counted charging=enough use=unknown evening=dark dark_from=20:00 dark_min=180 full=yes battery=worn capacity_ah=4.200..4.200
    OK 5
    verdict battery from=2027-01-02 to=2027-01-04
    evenings lit=0 dark=2 unknown=1
    panel enough=2 weak=0 unknown=1 dark_after_weak=0 peak_a=2.380
    battery worn capacity_ah=4.200..4.200 full=2027-01-04T13:00:00+06:00 cutoff=2027-01-04T20:00:00+06:00
    load normal=0 heavy=0 unknown=3 dark_after_heavy=0
    OK

This battery filled each day, and then gave about 5 of its 30 Ah. Nothing is assumed about 3 January.

For your own logs, use a file for each kit. **Keep the last `&`, since a client has to read while it
sends,** and don't send the replies to a pager. If they pile up unread for a minute, the server resets the
connection with no `ERR`, and the later requests aren't run. It's safe to send them all again.

## Finding the homes to visit
Upload everyone's logs, and put each kit in its village, as in `JOIN rahima char`. Then `SURVEY char`
gives a line like this for each kit:

    rahima verdict=battery dark=2 lit=0 full=2 unchecked=0 from=2027-01-02 to=2027-01-04

Faults come first, then `unknown`, `weather` alone and `none`, with the most dark evenings first in each.
`full` counts the days on which the battery filled. Look at `to=` for a log that's out of date.

| The line shows | What to do |
|-|-|
| `panel` | Visit. Clean the panel, and look for shade or a loose wire |
| `battery` | Visit. Look in DAYS for more than one `worn` run, and then replace the battery and send SWAP |
| `load` | Visit. See what's plugged in, and whether the home needs a larger kit |
| `weather` alone | No visit, since the neighbors fell short too. Survey again after some sunny days |
| `unknown`, with `lit` over 0 and `dark=0` | The battery ran low. Ask the household whether the lights go out |
| Any other `unknown` | Upload more of the kit's log. If it has dark evenings, read its DAYS and ask the household |
| `none` | Nothing |
| `unchecked` over 0 | Upload the neighbors' logs for those days, or what's missing from them, and survey again before a visit for `panel` |
| Dark evenings with `full=0` | `full_v` may be too high, and then a worn battery can't be found. Compare it with the log's voltage on a sunny day |
| `least_a` | The battery ran low, but the load never fell under this, so a standby draw may hide cutoffs. If it is that draw, send KIT again with all of the kit's settings and an `idle_a` a little over it |
| `doubted` | That many readings were too low to believe, and were ignored. A dead battery gives those too, so put a meter on it |

After replacing a battery, record when, as in `SWAP rahima 2027-01-05T11:30:00+06:00`. CHECK and SURVEY
then judge the new battery, unless you give dates that end before that day.

## Commands
A request is one line, and capitals matter. The reply is `OK …` or `ERR code advice`, and a listing is
`OK n` and n lines.

| Request | What it does |
|-|-|
| `KIT name setting=number …` | Adds a kit, or replaces all its settings, which then apply to its old readings too. So after changing a kit's size, use a new name |
| `KITS` | Lists the kits, with `village=` and `swapped=` for those that have them |
| `UPLOAD name`, readings, `END` | Saves all the readings, or none. They may be in any order, and repeats are ignored |
| `DAYS name [first last]` | Lists the days from the first reading to the last, or those between two dates |
| `CHECK name [first last]` | Gives the verdict on the log's last 30 days, less any before a swap's day, or on those between two dates |
| `FORGET name first last` | Removes those days' readings, as after uploading the wrong log |
| `SWAP name time` | Records when a kit got a new battery, in place of any other swap. `SWAP name none` removes it |
| `JOIN name village` | Puts a kit in a village, and takes it out of any other. Replies `OK kits=N`, the village's size |
| `LEAVE name` | Takes a kit out of its village, if it has one |
| `SURVEY village [first last]` | Lists CHECK's verdict on each of the village's kits, with those to visit first |
| `QUIT` | Closes the connection |

A reading is `TIME VOLTS PANEL_AMPS LOAD_AMPS`, with spaces or commas. The time is RFC 3339 in whole
seconds, and the numbers are 0 to 100 with up to 3 decimals. Days and dates are Bangladesh's (UTC+6).
The panel's current and the load's have to be logged apart, and not as one net current.

The codes are `bad`, `missing` (no such kit or village), `conflict` (two different readings for one
second), `full`, `unknown` (no such command), `busy` and `down` (the disk failed). The last three close
the connection, and so does a line that's too long. After `down` or no reply, it's safe to send the
request again.

| Setting | Default | Meaning |
|-|-|-|
| `usable_ah` | | What the battery gave from full to cutoff when new. **That's less than its label says** |
| `panel_a` | | The panel's current in full sun |
| `daily_ah` | | The daily use that the kit was sized for |
| `cutoff_v` | 11.6 | A little above where the controller cuts the load off, so that a reading catches it |
| `reconnect_v` | 12.6 | Where it turns the load back on |
| `float_v` | 13.4 | A little under its float voltage |
| `full_v` | 14.1 | A little under the voltage at which it finishes a charge |
| `gap_min` | 15 | Readings that are further apart have a gap between them |
| `idle_a` | 0.030 | A load is on when it's over this, from 0 to 1. Set it at or over the controller's standby draw, and under the smallest lamp's. That draw still counts as charge out |

## Reading the answers
Each line of DAYS has an account, in which `open_ah + in_ah - out_ah + correction_ah = close_ah`. That's
the estimate of the usable charge left. The correction adds up the resets (`at_full_ah`, `at_cutoff_ah` and
`at_swap_ah`) and `at_limits_ah`, where counting would have gone past full or empty. The estimate is a
`guess` until the battery is seen full or empty, and again after a gap or a swap.

- **`charging`** is `weak` if the battery didn't fill, and the panel brought in less than `daily_ah` even
  when it's credited with full sun during gaps.
- **`use`** is `heavy` over `daily_ah`, or if the lights were cut while on pace to use that in 3 hours.
- **`evening`** is `dark` if the controller had the load off at any time from 18:00 to 23:00.
- **`battery`** and `capacity_ah` appear when a *run* from full to cutoff ends. Charging during the run
  makes the capacity a range. It's `worn` if all of that is under 70% of `usable_ah`, `sound` if none is,
  and otherwise `unclear`.

CHECK gives a verdict, and then the evidence for it.
- It names **`panel`** or **`load`** if weak charging or heavy use led up to at least half of the dark
  evenings. An evening's *lead-up* is its day and the two before, but goes no further back than a full day.
- It names **`battery`** if an evening was dark, and the last run was `worn`. It skips `unclear` runs.
- It's **`none`** if evenings were seen lit and none dark, and no reading was at `cutoff_v` or less.
- Otherwise it's **`unknown`**.

In a village, each weak day also gets a `cause`. A kit's *witnesses* are the neighbors whose `charging`
that day was `enough` or `weak`. It *lags* a neighbor if its charge in, for each amp of `panel_a`, is under
two thirds of the neighbor's. A group *shows weather* if over half were weak, and the kit lags at most half.
1. With fewer than three witnesses, the day is `unchecked`.
2. If the witnesses don't show weather, it's `panel`.
3. Each neighbor is then credited with full sun for its missing daylight. The day is `weather` if the
   witnesses still show weather, and so does the group of all neighbors with a reading that day.
   Otherwise it's `unchecked`.

The verdict has **`weather`** in place of `panel` if the weather alone explains most of the dark evenings
that followed weak days. A kit in no village is compared with no other. NOTES.md has the finer rules.

## Limits
| With logs | What to do |
|-|-|
| One odd line refuses a whole upload, even a CSV header, a byte-order mark or a current of -0.001 | Mend the line that the reply names |
| A logger that marks local time with `Z` goes unnoticed | Check that the panel charges by day |
| Another kit's log is accepted, and so is a future date, which moves CHECK's 30 days | FORGET those days, and upload them again |
| A cutoff between two readings can look like bedtime. For a battery worn to 6 Ah, 15-minute readings found only a quarter of the dark evenings | Log every minute |
| One reading at `idle_a` or less drops `least_a`, though a standby draw may hide every cutoff | Look at the load current after the lights went out |
| A long SURVEY can get `ERR down` from a healthy disk while logs are being replaced | Send it again |

| With batteries | What to do |
|-|-|
| A glitch at bedtime that's too mild to be doubted can make a good battery `worn` | Read the log just before CHECK's `cutoff=` time |
| Hourly readings can make a worn battery `sound` | Log more often |
| A cutoff under more than `usable_ah` / 5 amps is taken for voltage sag, which can hide a small kit's worn battery | If a dark home is `unknown`, log an evening with a lighter load |
| A mistyped year in SWAP hides a fault, leaving `unknown` with no dates | Check `swapped=` in KITS |
| The old battery's cutoff can darken the swap's evening, and weak days before a swap can still give `panel` | Give dates that begin two days after the swap |
| The old battery's `doubted` readings still show after a swap | Compare CHECK's `last=` with the swap's time |

| With panels and weather | What to do |
|-|-|
| A cleaned panel is still blamed for up to 30 days | Give dates that begin after the cleaning |
| A full charge that a gap hides doesn't end a lead-up. If it hides every reading at `full_v`, the day can even be `weak` | Upload the rest of the log |
| A kit's own gap, or its time at `float_v`, can excuse a bad panel | Upload what's missing, and compare its `in_ah` with the neighbors' |
| Cloud looks like a bad panel on `unchecked` days. No upload settles those that come from the neighbors' time at `float_v` | Survey again after some sunny days |
| `unchecked=0` leaves out lead-up days before the period | Look at the two days before in DAYS |
| Dusty or dead panels on most homes look like weather. So can a few, if the sunny homes' logs are missing | If `weather` lasts through clear days, look at CHECK's `peak_a`, and visit |
| A panel that's only a little worse than its neighbors is excused with them | Survey just the sunny days |

An answer about a kit in a village reads all of the village's logs. For 200 kits with a year of 5-minute
readings, DAYS and CHECK take about 2 seconds, and SURVEY about 4.

## What's proved
These hold for any log and settings, in every request that gets an answer. They're about what the log
shows, so a faulty or slow logger can still give a wrong verdict.

- **The accounts.** Each day's account balances exactly, and opens where the day before closed. Its charge
  in and out are the log's currents added up, with none in a gap. A reset appears only on a day whose log
  shows its reason.
- **The battery.** It's called `worn` or `sound` only for a run that's in the log, with half an hour at
  full, no gap or swap, and then a cutoff. The run's capacity comes from those readings. CHECK reports a
  replaced battery's run only for dates that end before the swap's day, and a swap changes no day's charge
  in or out.
- **Missing readings.** A day is `weak` only if full sun in all of its missing daylight wouldn't have been
  enough. It never is if it misses any daylight and has a reading at `full_v`.
- **Doubted readings.** No day or verdict rests on one. Each is counted, and no other reading is set aside.
- **The verdict.** An evening is dark exactly when the log shows the load cut off in it. Given the days and
  the runs that were found, the verdict and `least_a` follow the rules here and in NOTES.md. Nothing is
  blamed without evidence in the log, and a home is never cleared if the battery being judged ran low.
- **The weather.** A kit is compared with each other kit in its village once, and with no others. Given
  their days, each cause follows the three steps above. Neighbors can only turn a verdict's `panel` into
  `weather`. A survey lists each of the village's kits once.
- **Saved readings.** After any mix of commands, a kit's log has each reading once, in order. An accepted
  upload adds all of its readings and changes no other, and FORGET removes just the days that it's given.
  This starts from an empty data folder, and takes the store's word for what its tables do.

`stet prove --list-claims` lists every claim.

## What's only tested
- Requests are parsed correctly and don't panic, each command passes on the right kit and dates, and each
  figure is printed correctly.
- A refused or interrupted upload saves nothing, and one that got `OK` survives a power cut. Data folders
  from earlier versions still open.
- No run is missed, and each begins at the last full reading. The size of each correction, `counted` or
  `guess`, `readings=`, `dark_from` and `peak_a` are right, and gaps get no more than full sun.
- A swap changes no day before its own. Doubted readings and villages leave the rest of a reply the same
  to the letter.
- SURVEY's groups come in the order above, and its verdicts and figures are CHECK's.
- Simulated houses with known faults get the right verdicts.
- The lines under "Try it" send ten kits with a year of readings each, and 500 with a month.

## The code
| Job | Files in src/ |
|-|-|
| Handle a connection | talk, which reads with protocol, upload and fields, and writes with report |
| Save and load a kit | state, logbook and doubt |
| Answer DAYS, CHECK and SURVEY | examine and survey, with village to find the neighbors |
| Turn a log into days | days, with account, battery, controller, tally and hours |
| Judge a day | evidence and weather |
| Judge a period | diagnosis, with scope, blame, low_battery, comparison and verdict |

Spec functions, measures.stet and the tests' models repeat the code on purpose, so keep them apart from
what they check. Lemmas are in src/proofs/. The tests in src/scenes/ run the whole server on a simulated
machine, and the scripts in test/ run the built one.

`stet prove --thorough` and `stet test --thorough --scripts` check a change. slow/timed.sh holds a large
village's answers to 10 seconds.
