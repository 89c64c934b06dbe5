// What the crew knows about a kit: its settings, and when it got a new battery.
import ./calendar { Second }
import ./units { MilliampHours, Milliamps, Millivolts }

pub type Name = Text where is_name(it)

fn is_name(text: Str) -> Bool {
  1 <= text.size <= 64
    and text.bytes.all(c => c is 'a'..='z' | 'A'..='Z' | '0'..='9' | '-' | '_' | '.')
}

pub type GapMinutes = Int where 1 <= it <= 60
pub type IdleMilliamps = Int where 0 <= it <= 1_000

pub data Kit {
  usable_mah: MilliampHours,  // What the battery gave between full and cutoff when it was new.
  panel_ma: Milliamps,        // The panel's current in full sun.
  daily_mah: MilliampHours,   // The daily use that the kit was sized for.
  cutoff_mv: Millivolts,      // The controller turns the load off at or under this.
  reconnect_mv: Millivolts,   // It turns the load back on at this.
  float_mv: Millivolts,       // From here up, it may be holding the panel back.
  full_mv: Millivolts,        // It holds the battery here or higher to finish a charge.
  gap_minutes: GapMinutes,    // Readings that are further apart have a gap between them.

  // A load is on when it's over this. Kits that were saved without one are read with the default.
  idle_ma: IdleMilliamps = 30,

  // Readings after this second are from a new battery. It's set by SWAP, and not by KIT.
  swapped: Second? = none,
}
  where usable_mah > 0
    and panel_ma > 0
    and daily_mah > 0
    and cutoff_mv < reconnect_mv <= float_mv <= full_mv
