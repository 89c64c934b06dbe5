// Counts charge, and keeps one day's account of the estimate. The estimate is the usable charge
// that's left, so it's 0 at cutoff. Amounts are in milliamp-hours, which is what replies print.
import ./calendar { hour }
import ./units { Milliamps }

// Turns current into whole milliamp-hours. It keeps the fraction for next time, so that rounding
// never loses a small current.
pub type Meter { pub readonly carry: Int = 0 }  // In milliamp-seconds.
  where 0 <= carry < hour

pub fn Meter.new() -> Meter { Meter {} }

pub fn Meter.count(edit self, current: Milliamps, seconds: Size) -> Size {
  claim result * 3_600 + @carry == old @carry + current * seconds

  total = @carry + current * seconds
  @carry = total % hour
  total / hour
}

// Each correction is recorded as it's made, under its reason. None is worked out as a remainder.
pub type Account {
  pub readonly opening: Size,
  pub readonly charge_in: Size = 0,
  pub readonly charge_out: Size = 0,
  pub readonly at_full: Int = 0,    // From resets when the battery was clearly full.
  pub readonly at_cutoff: Int = 0,  // From resets when it was empty.
  pub readonly at_limits: Int = 0,  // From counting that would have gone past full or empty.
  pub readonly at_swap: Int = 0,    // From starting again with a new battery.
  pub readonly estimate: Size,
}
  // **Rule 2.** The account balances exactly.
  claim @estimate - @opening
    == @charge_in - @charge_out + @at_full + @at_cutoff + @at_limits + @at_swap

  // A reset to full only adds, and one to empty only takes away. Reaching a limit can cancel charge
  // that was counted this day, and no more.
  claim @at_full >= 0 and @at_cutoff <= 0 and -@charge_in <= @at_limits <= @charge_out

pub fn Account.new(opening: Size) -> Account { Account { opening, estimate: opening } }

pub fn Account.correction(self) -> Int {
  claim result == @estimate - @opening - @charge_in + @charge_out

  @at_full + @at_cutoff + @at_limits + @at_swap
}

pub fn Account.count(edit self, charge_in: Size, charge_out: Size, capacity: Size) {
  proved require @estimate <= capacity
  claim @charge_in == old @charge_in + charge_in and @charge_out == old @charge_out + charge_out
  claim @estimate <= capacity

  // A correction can't hide charge that the battery had room for.
  spec plain_sum = old @estimate + charge_in - charge_out
  claim if 0 <= plain_sum <= capacity { @estimate == plain_sum }

  counted = @estimate + charge_in - charge_out
  @charge_in += charge_in
  @charge_out += charge_out
  @estimate = counted.clamp(0, capacity)
  @at_limits += @estimate - counted
}

pub fn Account.reset_to_full(edit self, capacity: Size) {
  proved require @estimate <= capacity
  claim @estimate == capacity

  @at_full += capacity - @estimate
  @estimate = capacity
}

pub fn Account.reset_to_empty(edit self) {
  claim @estimate == 0

  @at_cutoff -= @estimate
  @estimate = 0
}

pub fn Account.start_again(edit self, guess: Size) {
  claim @estimate == guess

  @at_swap += guess - @estimate
  @estimate = guess
}
