// Values that several modules' tests share.
import ./calendar
import ./kit { Kit }
import ./readings { Reading }

pub const usual_kit = Kit {
  usable_mah: 30_000,
  panel_ma: 2_800,
  daily_mah: 9_000,
  cutoff_mv: 11_600,
  reconnect_mv: 12_600,
  float_mv: 13_400,
  full_mv: 14_100,
  gap_minutes: 15,
}

pub const new_year = 20_819 * calendar.day_length  // The start of 2027.

// ## Logs

// A stretch of a log with the same reading every five minutes, or with none.
pub type Stretch =
  | steady(minutes: Int, battery_mv: Int, panel_ma: Int, load_ma: Int)
  | silent(minutes: Int)

// The log begins at the start of 2027.
pub fn log_of(stretches: [Stretch]) -> List<Reading> {
  var log = List<Reading>(), start = new_year
  for stretch in stretches {
    match stretch {
      :silent(minutes) => start += minutes * 60
      :steady(minutes, battery_mv, panel_ma, load_ma) => {
        for time in start..start + minutes * 60 by 300 {
          log.push(Reading { time, battery_mv, panel_ma, load_ma })
        }

        start += minutes * 60
      }
    }
  }

  log
}

pub fn repeated(day: List<Stretch>, count: Size) -> List<Stretch> {
  List.filled(count, day).flat_map(stretches => stretches)
}

pub fn three_days(day: List<Stretch>) -> List<Reading> { log_of(repeated(day, 3)) }

// Whether the reading's time of day is from `from` to `through`, which are written like "11:25".
pub fn is_between(reading: Reading, from: Str, through: Str) -> Bool {
  clock = calendar.format_clock(reading.time % 86_400)
  from <= clock[..] <= through
}

pub fn missing(log: [Reading], from: Str, through: Str) -> List<Reading> {
  log.filter(reading => not is_between(reading, from, through))
}

// The controller draws 40 mA when nothing is switched on.
pub fn with_standby(log: [Reading]) -> List<Reading> {
  log.map(reading => Reading { ..reading, load_ma: max(reading.load_ma, 40) })
}

// ## Days

// The battery is full from 12:00 to 14:00. This ends at 18:00.
const sunny_until_evening: List<Stretch> = [
  :steady(480, 12_400, 0, 0),
  :steady(240, 13_000, 2_000, 0),
  :steady(120, 14_400, 500, 0),
  :steady(180, 13_600, 100, 0),
  :steady(60, 12_800, 0, 0),
]

// The battery fills, and the lights are on from 18:00 until bedtime at 21:00.
pub const good_day =
  sunny_until_evening + [Stretch.steady(180, 12_500, 0, 2_000), :steady(180, 12_500, 0, 0)]

// The battery fills, but the lights go out this long after 18:00.
pub fn worn_day(lit_minutes: Int = 180, load_ma: Int = 2_000) -> List<Stretch> {
  sunny_until_evening + [
    Stretch.steady(lit_minutes - 5, 12_500, 0, load_ma),
    :steady(5, 11_500, 0, load_ma),
    :steady(360 - lit_minutes, 11_900, 0, 0),
  ]
}

// The panel gives this for six hours, and the lights go out at 20:00.
pub fn dull_day(panel_ma: Int = 600) -> List<Stretch> {
  [
    :steady(540, 12_000, 0, 0),
    :steady(360, 12_200, panel_ma, 0),
    :steady(180, 12_100, 0, 0),
    :steady(115, 11_900, 0, 1_000),
    :steady(5, 11_500, 0, 1_000),
    :steady(240, 11_900, 0, 0),
  ]
}

// A worn battery is full from 11:00 to 12:00. Then it clouds over, and the lights go out at 21:00.
pub const bright_morning: List<Stretch> = [
  :steady(540, 11_900, 0, 0),
  :steady(120, 13_000, 2_000, 0),
  :steady(60, 14_400, 500, 0),
  :steady(300, 12_800, 100, 0),
  :steady(60, 12_800, 0, 0),
  :steady(175, 12_500, 0, 1_000),
  :steady(5, 11_500, 0, 1_000),
  :steady(180, 11_900, 0, 0),
]

// ## Generated logs

pub type Phase =
  | fill
  | nearly_fill
  | charge
  | light
  | fade  // The battery is low with the load on, so the next phase decides whether that's a cutoff.
  | cut_off
  | sag
  | idle
  | gap
  | missing_days

// Without `extra_ma`, five minutes at any of these currents is a whole number of milliamp-hours.
// The model in days.tests relies on that, and knows a fill and a fade by their figures.
pub fn Phase.stretches(self, extra_ma: Int = 0) -> List<Stretch> {
  match self {
    :fill => [:steady(40, 14_200, 600 + extra_ma, 0)]
    :nearly_fill => [:steady(20, 14_200, 600 + extra_ma, 0)]
    :charge => [:steady(120, 13_000, 3_600 + extra_ma, 120)]
    :light => [:steady(180, 12_200, 0, 4_800 + extra_ma)]
    :fade => [:steady(5, 11_000, 0, 2_400)]
    :cut_off => [:steady(5, 11_000, 0, 2_400), :steady(5, 11_900, 0, 0)]
    :sag => [:steady(5, 11_000, 0, 7_200), :steady(5, 11_900, 0, 0)]
    :idle => [:steady(600, 12_400, 0, 12)]
    :gap => [:silent(30)]
    :missing_days => [:silent(3_000)]
  }
}

pub fn log_through(phases: [Phase]) -> List<Reading> {
  log_of(phases.flat_map(phase => phase.stretches()))
}
