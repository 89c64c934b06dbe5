// Judges one day against the daily use that its kit was sized for.
import ./calendar { day_length, hour, minute }
import ./days { Day }
import ./kit { Kit }

const max_missing_daylight = 2 * hour
const fast_hours = 3  // Kits are sized for about four hours of light.
const min_lit_for_pace = 30 * minute

pub type Charging = enough | weak | unknown
pub type Use = normal | heavy | unknown
pub type Evening = lit | dark | unknown

// Charging is weak only if it would still fall short had the panel been in full sun whenever
// readings were missing, or the controller may have been holding it back.
pub fn charging(kit: Kit, day: Day) -> Charging {
  // **Rule 3.** Missing daylight is never taken for darkness.
  claim if result is :weak {
    day.tally.daylight_missing <= 2 * 3_600
      and day.account.charge_in * 3_600 + day.tally.daylight_missing * kit.panel_ma
        < kit.daily_mah * 3_600
  }

  // A panel isn't blamed for a battery with no room, and isn't let off when all was seen.
  claim if day.was_full { result is :enough }
  claim if not day.was_full and day.tally.daylight_missing + day.tally.daylight_held_back == 0 {
    (result is :weak) == (day.account.charge_in < kit.daily_mah)
  }

  tally = day.tally
  if day.was_full or day.account.charge_in >= kit.daily_mah { return :enough }
  if tally.daylight_missing > max_missing_daylight { return :unknown }

  untested = tally.daylight_missing + tally.daylight_held_back
  full_sun_ma = max(kit.panel_ma, tally.peak_panel_ma)
  best_case_mah = day.account.charge_in + (untested * full_sun_ma).ceil_div(hour)
  if best_case_mah < kit.daily_mah { :weak } else { :unknown }
}

pub fn use(kit: Kit, day: Day) -> Use {
  if day.account.charge_out > kit.daily_mah or was_cut_short_at_a_fast_pace(kit, day) {
    return :heavy
  }

  if day.seen_seconds == day_length { :normal } else { :unknown }
}

// A cutoff caps what a household can use, so on a dark evening its pace counts too.
fn was_cut_short_at_a_fast_pace(kit: Kit, day: Day) -> Bool {
  tally = day.tally
  tally.evening_dark > 0
    and tally.evening_lit >= min_lit_for_pace
    and tally.evening_load * fast_hours > kit.daily_mah * tally.evening_lit
}

// An evening in which nothing was switched on doesn't show that the lights work.
pub fn evening(day: Day) -> Evening {
  if day.tally.evening_dark > 0 { return :dark }
  if day.tally.evening_missing == 0 and day.tally.evening_lit > 0 { :lit } else { :unknown }
}
