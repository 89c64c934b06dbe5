// Values that several modules' tests share.
import ./calendar
import ./kit { Kit }

pub const usual_kit = Kit {
  usable_mah: 30_000,
  panel_ma: 2_800,
  daily_mah: 9_000,
  cutoff_mv: 11_600,
  reconnect_mv: 12_600,
  float_mv: 13_400,
  full_mv: 14_100,
  gap_minutes: 15,
}

pub const new_year = 20_819 * calendar.day_length  // The start of 2027.
