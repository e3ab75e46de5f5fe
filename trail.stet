// Remembers the wheel's latest movement, to tell a real change of speed from edges that are only
// seen early or late.
//
// An edge may be seen anywhere within 0.2 of a count of its place, and is timed to within a sample
// and a tick. On a coarse encoder, that can move a reading by much more than a swing. But it
// doesn't add up from one reading to the next, so it's less and less of a longer stretch of them.

must only panic explicitly

import ./sampling { Sampling }
import ./settings { Settings }
import ./speed { Measurement }
import ./timer { ticks_in }

// How far apart in counts two edges' errors can be.
const chatter_counts = 0.4

// A fault, which is an illegal step or a lapse, cuts a gap out of a reading. That then isn't whole
// cycles, and with each line 0.3 of a count out, it can be wrong by this many.
const fault_counts = 1.2

// Shorter readings are joined into segments this long, so that a full trail covers over 0.6 s.
const segment_time = 10ms
const most_segments = 63

type Segments = Int where 0 <= it <= most_segments

// The totals up to the end of a segment. `turned` adds up each reading's rpm times its ticks.
type Tally { ticks: F64 = 0.0, turned: F64 = 0.0, faults: Int = 0 }

fn Tally.rpm_since(self, earlier: Tally) -> F64 {
  (@turned - earlier.turned) / (@ticks - earlier.ticks)
}

// How much faster the wheel was in one stretch than in the one before it, and the most of that
// which the edges' errors could account for. Both are in rpm.
pub data Change { gain: F64, doubt: F64 }

pub type Trail {
  one_count: F64,  // in the units of `turned`
  blur: F64,       // the ticks by which an edge's time can be out
  segment_ticks: F64,

  // A ring, in which the newest segment may still be growing.
  tallies: [Tally; most_segments + 1] = [Tally {}; most_segments + 1],
  newest: Segments = 0,
  size: Segments = 0,

  // How many of the segments are from the last restart on.
  fresh: Segments = 0,
}

pub fn Trail.new(settings: Settings) -> Trail {
  hertz = F64(settings.timer_hertz)
  Trail {
    one_count: 60.0 * hertz / F64(settings.counts_per_turn),
    blur: Sampling(settings).period.float_seconds() * hertz + 1.0,
    segment_ticks: F64(ticks_in(segment_time, settings.timer_hertz)),
  }
}

// Takes a reading, and the total of faults so far.
pub fn Trail.add(edit self, reading: Measurement, faults: Int) {
  last = @tally(0)
  if @size == 0 or last.ticks - @tally(1).ticks >= @segment_ticks {
    @newest = (@newest + 1) % @tallies.size
    (@size, @fresh) = (min(@size + 1, most_segments), min(@fresh + 1, most_segments))
  }

  ticks = F64(reading.ticks)
  @tallies[@newest] = Tally {
    ticks: last.ticks + ticks,
    turned: last.turned + reading.rpm.abs() * ticks,
    faults,
  }
}

// From now on, only this segment and later ones can show that the wheel has sped up or slowed.
pub fn Trail.restart(edit self) { @fresh = min(@size, 1) }

pub fn Trail.clear(edit self) {
  (@tallies[@newest], @size, @fresh) = (Tally { faults: @tally(0).faults }, 0, 0)
}

// Whether no steady or slowing wheel could have given the readings since the restart.
pub fn Trail.has_sped_up(self) -> Bool { @shows(1.0) }

pub fn Trail.has_slowed(self) -> Bool { @shows(-1.0) }

fn Trail.shows(self, sign: F64) -> Bool {
  for segments in 1..=@fresh / 2 {
    change = @change(segments)
    if sign * change.gain > change.doubt { return true }
  }

  false
}

// Compares the halves of the last so many ticks, if the trail reaches back that far.
pub fn Trail.change_over(self, ticks: F64) -> Change? { @change_within(@size, ticks) }

// The same, if they're all since the restart.
pub fn Trail.fresh_change_over(self, ticks: F64) -> Change? { @change_within(@fresh, ticks) }

fn Trail.change_within(self, most: Segments, ticks: F64) -> Change? {
  start = @tally(0).ticks - ticks
  for segments in 1..=most / 2 {
    if @tally(segments * 2).ticks <= start { return @change(segments) }
  }

  none
}

// Whether a segment is slower than both of its neighbours by more than this.
pub fn Trail.has_dip(self, rpm: F64) -> Bool {
  for age in 1..@size - 1 {
    if min(@rpm_in(age - 1), @rpm_in(age + 1)) - @rpm_in(age) > rpm { return true }
  }

  false
}

// Compares the newest segments with as many before them.
fn Trail.change(self, segments: Segments) -> Change {
  (start, middle, end) = (@tally(segments * 2), @tally(segments), @tally(0))
  (before, after) = (middle.rpm_since(start), end.rpm_since(middle))
  rpm = max(before, after)
  Change { gain: after - before, doubt: @doubt(start, middle, rpm) + @doubt(middle, end, rpm) }
}

// The most that the speed between two tallies can be out by, if the wheel is no faster than this.
fn Trail.doubt(self, from: Tally, to: Tally, rpm: F64) -> F64 {
  counts = if to.faults == from.faults { chatter_counts } else { chatter_counts + fault_counts }
  (counts * @one_count + rpm * @blur) / (to.ticks - from.ticks)
}

// Here and below, the newest segment's age is 0.
fn Trail.rpm_in(self, age: Segments) -> F64 { @tally(age).rpm_since(@tally(age + 1)) }

fn Trail.tally(self, age: Size) -> Tally { @tallies[(@newest - age).floor_mod(@tallies.size)] }
