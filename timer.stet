// Extends the stamps of a hardware timer, which wrap, into a time that doesn't. No other module
// does arithmetic on a stamp.

must only panic explicitly

pub type TimerBits = Int where 1 <= it <= 32
pub type Hertz = Int where it >= 1

// A length of time, or the time since the first sample, in the timer's ticks.
pub type Ticks = Int where it >= 0

pub type Timer {
  // The largest stamp, after which the timer wraps to 0.
  pub readonly mask: u32,
  pub readonly stamp: u32,
  pub readonly now: Ticks = 0,
}
  claim (Int(@mask) + 1).is_power_of_two()

pub fn Timer.new(bits: TimerBits, stamp: u32) -> Timer {
  claim result.period() == 1 << bits and result.stamp == stamp and result.now == 0

  Timer { mask: u32((1 << bits) - 1), stamp }
}

pub spec fn Timer.period(self) -> Int { @mask + 1 }

// Moves on to the next sample's stamp, which has to be less than one period later. Since time is
// added up a sample at a time, a gap between edges can last for any number of periods.
pub fn Timer.advance(edit self, stamp: u32) {
  claim @stamp == stamp and @mask == old @mask
  claim @now - old @now == (Int(stamp) - old @stamp).floor_mod(@period())

  elapsed = ticks_between(@stamp, stamp, @mask)
  @now = @now.checked_add(elapsed) else panic("the driver runs for under 2^63 ticks")
  @stamp = stamp
}

pub fn ticks_between(earlier: u32, later: u32, mask: u32) -> u32 {
  proved require (Int(mask) + 1).is_power_of_two()
  claim result == (Int(later) - earlier).floor_mod(mask + 1) by { cases mask.bit_width() }

  (later -% earlier) & mask
}

// Rounds up, so a wait is never cut short. One that's too long to count never ends.
pub fn ticks_in(duration: Duration, hertz: Hertz) -> Ticks {
  require duration >= 0s

  Ticks(duration.micros().mul_div(hertz, 1_000_000, :ceiling) else Int.max_value())
}

// Rounds down. Like any Duration, the result stops at about 36,000 years.
pub fn duration_of(ticks: Ticks, hertz: Hertz) -> Duration {
  (ticks.mul_div(1_000_000, hertz, :floor) else Int.max_value()) * 1us
}
