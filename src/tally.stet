// What was seen during one day's daylight and evening. Times are in seconds.
import ./calendar { day_length, Second }
import ./controller { Held }
import ./hours { daylight, evening, Hours }
import ./kit { Kit }
import ./measures { is_steady, steady_total, total }
import ./readings { Reading }

// Time starts out as missing, and only a reading can make it known.
pub data Tally {
  daylight_missing: Size = daylight.until - daylight.from,
  daylight_held_back: Size = 0,  // The voltage was so high that the controller may have limited it.
  peak_panel_ma: Size = 0,
  reached_full_voltage: Bool = false,
  evening_missing: Size = evening.until - evening.from,
  evening_lit: Size = 0,
  evening_load: Size = 0,     // In milliamp-seconds, while lit.
  evening_dark: Size = 0,     // The controller had cut the load off.
  evening_cut: Bool = false,  // A reading showed that, even if no dark time followed it.
  dark_from: Int? = none,     // Counted from midnight.
}

// **Rule 3.** These are the log's own figures for the day that begins at `midnight`, up to `now`.
pub spec fn Tally.matches(self, kit: Kit, log: [Reading], midnight: Int, now: Int) -> Bool {
  opaque
  (dawn, dusk) = (midnight + 5 * 3_600, min(now, midnight + 19 * 3_600))
  (lamps_on, bedtime) = (midnight + 18 * 3_600, min(now, midnight + 23 * 3_600))
  @daylight_missing == 14 * 3_600 - total(kit, log, :seen, dawn, dusk)
    and @daylight_held_back == total(kit, log, :held_back, dawn, dusk)
    and @evening_missing == 5 * 3_600 - total(kit, log, :seen, lamps_on, bedtime)
    and @evening_lit == total(kit, log, :lit, lamps_on, bedtime)
    and @evening_load == total(kit, log, :lit_load, lamps_on, bedtime)
    and @evening_dark == total(kit, log, :dark, lamps_on, bedtime)
}

// Records what one of the day's readings shows by itself, even if a gap follows it.
pub fn Tally.note(edit self, kit: Kit, reading: Reading) {
  @peak_panel_ma = max(@peak_panel_ma, reading.panel_ma)
  if reading.battery_mv >= kit.full_mv { @reached_full_voltage = true }
}

// Records a reading that shows the load cut off.
pub fn Tally.note_cut_off(edit self, time: Second) {
  clock = time % day_length
  if not (evening.from <= clock < evening.until) { return }
  @evening_cut = true
  @dark_from = @dark_from else clock
}

// Records a stretch of time that doesn't cross midnight.
pub fn Tally.add(
  edit self,
  kit: Kit,
  log: ProofOnly<[Reading]>,
  held: Held,
  start: Second,
  seconds: Size,
) {
  spec midnight = start / 86_400 * 86_400
  proved require is_steady(kit, log, held, start, start + seconds)
  proved require @matches(kit, log, midnight, start)
  claim @matches(kit, log, midnight, start + seconds)

  spec end = start + seconds
  proof steady_total(kit, log, held, start, end, midnight + 5 * 3_600, midnight + 19 * 3_600)
  proof steady_total(kit, log, held, start, end, midnight + 18 * 3_600, midnight + 23 * 3_600)

  reading = held.reading
  stretch = Hours { from: start % day_length, until: start % day_length + seconds }

  in_daylight = stretch.overlap(daylight)
  @daylight_missing -= in_daylight
  if reading.battery_mv >= kit.float_mv { @daylight_held_back += in_daylight }
  @peak_panel_ma = max(@peak_panel_ma, reading.panel_ma)  // It may have held from yesterday.

  in_evening = stretch.overlap(evening)
  @evening_missing -= in_evening
  if reading.has_load(kit) {
    @evening_lit += in_evening
    @evening_load += reading.load_ma * in_evening
  } else if held.is_kept_off and in_evening > 0 {
    @evening_dark += in_evening
    @dark_from = @dark_from else max(stretch.from, evening.from)
  }
}
