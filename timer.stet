// Extends the stamps of a hardware timer, which wrap, into a time that doesn't. Only this module
// and skim.stet do arithmetic on a stamp.

must only panic explicitly

pub type TimerBits = Int where 1 <= it <= 32
pub type Hertz = Int where it >= 1

// A length of time, or the time since the first sample, in the timer's ticks.
pub type Ticks = Int where it >= 0

// What the hardware timer would show if it never wrapped.
pub type Count = Int where it >= 0

// Up to this time, a count fits in an Int wherever the timer started.
const last_safe_time = Int.max_value() - 0xffff_ffff

pub type Timer {
  // The largest stamp, after which the timer wraps to 0.
  pub readonly mask: u32,
  pub readonly first_count: u32,

  // Its low bits are the latest stamp, so a sample only has this one field to change.
  pub readonly count: Count,
}
  claim (Int(@mask) + 1).is_power_of_two()
  claim @first_count <= @count

pub fn Timer.new(bits: TimerBits, stamp: u32) -> Timer {
  claim result.period() == 1 << bits and result.count == stamp and result.now() == 0

  Timer { mask: u32((1 << bits) - 1), first_count: stamp, count: stamp }
}

pub spec fn Timer.period(self) -> Int { @mask + 1 }

// Whether this is the other timer, though perhaps at another time.
pub spec fn Timer.is_same_as(self, other: Timer) -> Bool {
  @mask == other.mask and @first_count == other.first_count
}

pub inline fn Timer.now(self) -> Ticks { ticks_since(@first_count, @count) }

// Each caller proves that this can't panic. It's written out because an importer's `stet prove`
// rejects a guard in an inline function that only a type's claim rules out.
pub inline fn ticks_since(earlier: Ticks, later: Ticks) -> Ticks {
  proved require earlier <= later

  Ticks.of(later - earlier) else panic("time never goes back")
}

// The count at a stamp that's less than one period after the latest. Since time is added up like
// this, a gap between edges can last for any number of periods.
pub inline fn Timer.count_at(self, stamp: u32) -> u64 {
  claim result == @count + (Int(stamp) - @count).floor_mod(@period()) by { cases @mask.bit_width() }

  u64(@count) + ticks_between(u32.wrap(@count), stamp, @mask)
}

// The same, for a sample in a block whose last count is known. Each caller proves that this can't
// panic.
pub inline fn Timer.count_up_to(self, end: Count, stamp: u32) -> Count {
  proved require @count_at(stamp) <= end
  claim @count <= result <= end and result == @count_at(stamp)

  count = @count_at(stamp)
  if count > u64(end) { panic("a block's samples are in order") }
  Count(count)
}

// The ticks from the latest sample to a later one's count.
pub inline fn Timer.ticks_until(self, count: u64) -> u64 { count -% u64(@count) }

// A count that the timer reaches no later than this time, and exactly then unless that's almost
// 2^63 ticks away.
pub inline fn Timer.deadline(self, time: u64) -> Count {
  Int(min(time, u64(last_safe_time))) + @first_count
}

pub inline fn Timer.advance_to(edit self, count: Count) {
  proved require count >= @count

  @count = count
}

pub inline fn to_count(wide: u64) -> Count {
  Count.of(wide) else panic("the timer's count stays under 2^63")
}

pub fn ticks_between(earlier: u32, later: u32, mask: u32) -> u32 {
  proved require (Int(mask) + 1).is_power_of_two()
  claim result == (Int(later) - earlier).floor_mod(mask + 1) by { cases mask.bit_width() }

  (later -% earlier) & mask
}

// Rounds up, so a wait is never cut short. One that's too long to count never ends.
pub fn ticks_in(duration: Duration, hertz: Hertz) -> Ticks {
  require duration >= 0s
  claim result == min((duration.micros() * hertz).ceil_div(1_000_000), Int.max_value())

  Ticks(duration.micros().mul_div(hertz, 1_000_000, :ceiling) else Int.max_value())
}

// Rounds down. Like any Duration, the result stops at about 36,000 years.
pub inline fn duration_of(ticks: Ticks, hertz: Hertz) -> Duration {
  claim result.micros() == min(ticks * 1_000_000 / hertz, 1 << 60)

  // For 13 days at 1 MHz, the product is small enough for a plain division.
  if ticks >= 1 << 40 { return long_duration_of(ticks, hertz) }
  ticks * 1_000_000 / hertz * 1us
}

fn long_duration_of(ticks: Ticks, hertz: Hertz) -> Duration {
  (ticks.mul_div(1_000_000, hertz, :floor) else Int.max_value()) * 1us
}
