// Quantities are whole thousandths of a volt, an amp or an amp-hour, so that sums are exact. The
// ranges are generous for a household kit.

pub type Millivolts = Int where 1_000 <= it <= 100_000
pub type Milliamps = Int where 0 <= it <= 100_000
pub type MilliampHours = Int where 0 <= it <= 2_000_000

type Thousandths = Decimal(3)

// Reads "12.5" as 12,500.
pub fn parse_milli(word: Str) -> Int? { (try Thousandths.read(word)).units }

// Writes 12,500 as "12.500".
pub fn format_milli(amount: Int) -> Text { Thousandths.units(amount).text() }

expect parse_milli("12.5") == 12_500 and parse_milli("0") == 0
expect parse_milli("0.0004") is none and parse_milli("") is none
expect format_milli(-5) == "-0.005"
