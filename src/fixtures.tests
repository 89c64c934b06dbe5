// Values that several modules' tests share.
import ./calendar
import ./kit { Kit }
import ./readings { Reading }

pub const usual_kit = Kit {
  usable_mah: 30_000,
  panel_ma: 2_800,
  daily_mah: 9_000,
  cutoff_mv: 11_600,
  reconnect_mv: 12_600,
  float_mv: 13_400,
  full_mv: 14_100,
  gap_minutes: 15,
}

pub const new_year = 20_819 * calendar.day_length  // The start of 2027.

// A stretch of a log with the same reading every five minutes, or with none.
pub type Stretch =
  | steady(minutes: Int, battery_mv: Int, panel_ma: Int, load_ma: Int)
  | silent(minutes: Int)

// The log begins at the start of 2027.
pub fn log_of(stretches: [Stretch]) -> List<Reading> {
  var log = List<Reading>(), start = new_year
  for stretch in stretches {
    match stretch {
      :silent(minutes) => start += minutes * 60
      :steady(minutes, battery_mv, panel_ma, load_ma) => {
        for time in start..start + minutes * 60 by 300 {
          log.push(Reading { time, battery_mv, panel_ma, load_ma })
        }

        start += minutes * 60
      }
    }
  }

  log
}

// The panel gives this for six hours, and the lights go out at 20:00.
pub fn dull_day(panel_ma: Int = 600) -> List<Stretch> {
  [
    :steady(540, 12_000, 0, 0),
    :steady(360, 12_200, panel_ma, 0),
    :steady(180, 12_100, 0, 0),
    :steady(115, 11_900, 0, 1_000),
    :steady(5, 11_500, 0, 1_000),
    :steady(240, 11_900, 0, 0),
  ]
}

// A worn battery is full from 11:00 to 12:00. Then it clouds over, and the lights go out at 21:00.
pub const bright_morning: List<Stretch> = [
  :steady(540, 11_900, 0, 0),
  :steady(120, 13_000, 2_000, 0),
  :steady(60, 14_400, 500, 0),
  :steady(300, 12_800, 100, 0),
  :steady(60, 12_800, 0, 0),
  :steady(175, 12_500, 0, 1_000),
  :steady(5, 11_500, 0, 1_000),
  :steady(180, 11_900, 0, 0),
]
