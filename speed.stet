// Estimates the wheel's speed from its steps.
//
// A step that reverses the one before it only recrosses the same edge, which is all that chatter
// ever does. So speed is measured between new edges: steps in the same direction as the last step.
//
// A real encoder's edges are unevenly spaced, but the pattern repeats in every cycle of four. So a
// speed is measured over whole cycles, unless the wheel turns back before it completes one.
//
// At low speed, each cycle gives a reading. At high speed one cycle is only a few samples long, so
// they're counted over a window. The window opens and closes on an edge, which makes its error one
// sample's time, where a fixed window's would be a whole count.

must only panic explicitly

import ./model { Meter }
import ./quadrature { Step }
import ./settings { Settings }
import ./timer { Ticks, ticks_in, ticks_since }

const cycle_counts = 4

// A span can be out by a tick, which is then 0.5% of it at most, or half of the default swing.
const fewest_ticks = 200

// The first speed has no past to be smoothed with, and a fine encoder's cycle may be only a few
// samples long. Over this time, a sample of 36 us is half a default swing at the upper threshold.
const first_span = 1ms

pub type Mode = stopped | timing | counting

// The mean speed over a span of ticks, and how it was measured. It's negative if the wheel is
// turning back. When the wheel stops there's one last reading, of 0 over no time.
pub data Measurement { rpm: F64, ticks: Ticks, mode: Mode }

// The settings, in the units that the speedometer works in.
pub data Tuning {
  // The speed of a wheel that moves one count in each tick.
  unit_rpm: F64,
  count_from_rpm: F64,
  time_from_rpm: F64,
  first_span: Ticks,
  window: Ticks,
  stop_after: Ticks,
}

// The gaps that have been measured since the last reading.
pub data Span { counts: Int = 0, ticks: Ticks = 0 }

// Whether a span may end at the new edge that this step has just added to it. A wheel that has
// turned back may only be rocking, and then it would never complete its cycle.
inline fn Span.can_end(self, step: Step) -> Bool {
  has_turned_back = (@counts > 0) != (step == :forward)
  @counts % cycle_counts == 0 or has_turned_back
}

pub type Speedometer {
  pub readonly tuning: Tuning,
  pub readonly mode: Mode = :stopped,
  pub readonly rpm: F64 = 0.0,

  // The last step that was forward or back, or still if there's been none.
  pub readonly heading: Step = :still,
  pub readonly last_edge_at: Ticks = 0,

  // False if a stop, an illegal step or a lapse has spoiled the gap that began at the last edge.
  pub readonly is_gap_sound: Bool = false,
  pub readonly span: Span = Span {},
}
  claim @span.ticks <= @last_edge_at
  claim if @mode == :stopped { identical(@rpm, 0.0) }

pub spec fn Speedometer.model(self) -> Meter {
  Meter {
    tuning: @tuning,
    mode: @mode,
    rpm: @rpm,
    heading: @heading,
    last_edge_at: @last_edge_at,
    is_gap_sound: @is_gap_sound,
    counts: @span.counts,
    ticks: @span.ticks,
  }
}

pub fn Speedometer.new(settings: Settings) -> Speedometer {
  claim result.last_edge_at == 0
  claim identical(result.tuning.count_from_rpm, settings.count_from_rpm)
  claim identical(result.tuning.time_from_rpm, settings.time_from_rpm)

  tuning = Tuning {
    unit_rpm: 60.0 * F64(settings.timer_hertz) / F64(settings.counts_per_turn),
    count_from_rpm: settings.count_from_rpm,
    time_from_rpm: settings.time_from_rpm,
    first_span: ticks_in(first_span, settings.timer_hertz),
    window: ticks_in(settings.window, settings.timer_hertz),
    stop_after: ticks_in(settings.stop_after, settings.timer_hertz),
  }

  Speedometer { tuning }
}

// Takes each sample's time and step, and returns a reading if that sample completes one.
pub fn Speedometer.push(edit self, now: Ticks, step: Step) -> Measurement? {
  require now >= @last_edge_at

  spec was = old self
  spec is_new_edge = step is :forward | :back and step == was.heading
  spec is_silent = now - was.last_edge_at >= was.tuning.stop_after

  claim identical((@model(), result), was.model().sample(now, step))
  claim identical(@tuning, was.tuning)
  claim @last_edge_at == if is_new_edge { now } else { was.last_edge_at }
  claim @heading == if step is :forward | :back { step } else { was.heading }

  // Silence, and nothing else, stops the wheel.
  claim if is_silent { @mode == :stopped and @rpm == 0.0 }
  claim if not is_silent and was.mode != :stopped { @mode != :stopped }

  // Chatter and illegal steps are never taken for speed.
  claim if not is_new_edge and not is_silent {
    result is none and identical(@rpm, was.rpm) and @mode == was.mode and @span == was.span
  }

  // Every speed covers enough ticks, even if illegal steps have taken gaps out of it.
  claim if result is some(reading) and reading.mode != :stopped { reading.ticks >= 200 }

  // Each change of method needs its own threshold.
  claim if was.mode != :counting and @mode == :counting {
    @tuning.rpm_of(@span).abs() >= @tuning.count_from_rpm
  }

  claim if was.mode == :counting and @mode == :timing {
    result is some(reading) and reading.rpm.abs() <= @tuning.time_from_rpm
  }

  // Neither method is kept past its threshold, and counting covers a whole window.
  claim if result is some(reading) and reading.mode == :timing {
    not (reading.rpm.abs() >= @tuning.count_from_rpm)
  }

  claim if result is some(reading) and reading.mode == :counting {
    reading.ticks >= @tuning.window
      and (@mode == :timing) == (reading.rpm.abs() <= @tuning.time_from_rpm)
  }

  var reading: Measurement? = none
  if now - @last_edge_at >= @tuning.stop_after { reading = @stop() }

  match step {
    :still => {}
    :illegal => @is_gap_sound = false
    :forward | :back => {
      if step != @heading {
        @heading = step
      } else if @is_gap_sound {
        reading = @end_gaps(now, step, if step == :forward { 1 } else { -1 })
      } else {
        @last_edge_at = now
        @is_gap_sound = true
      }
    }
  }

  reading
}

// Takes the sample after a lapse. There's no telling when its step happened, so that neither ends a
// sound gap nor begins one.
pub fn Speedometer.push_after_lapse(edit self, now: Ticks, step: Step) -> Measurement? {
  require now >= @last_edge_at
  claim identical((@model(), result), (old self).model().after_lapse(now, step))

  @is_gap_sound = false
  stop = @push(now, step)
  @is_gap_sound = false
  stop
}

// If the gap is sound, a new edge before this time does nothing but lengthen the span.
pub inline fn Speedometer.reading_time(self) -> u64 { u64(@span_start()) + u64(@ticks_needed()) }

inline fn Speedometer.span_start(self) -> Ticks { ticks_since(@span.ticks, @last_edge_at) }

// When the wheel will have stopped, if it reaches no new edge.
pub inline fn Speedometer.stop_time(self) -> u64 { u64(@last_edge_at) + u64(@tuning.stop_after) }

// Whether a stop would change nothing.
pub fn Speedometer.is_idle(self) -> Bool {
  @mode == :stopped and not @is_gap_sound and @span == Span {}
}

// Jumps over samples that needed no attention, given the heading after them, their net count of new
// edges, and the time of the latest new edge so far.
pub inline fn Speedometer.skip(edit self, heading: Step, edges: Int, last_edge_at: Ticks) {
  proved require last_edge_at >= @last_edge_at

  counts = @span.counts.checked_add(edges) else panic("a window has under 2^63 counts")
  @span = Span { counts, ticks: ticks_since(@span_start(), last_edge_at) }
  (@heading, @last_edge_at) = (heading, last_edge_at)
}

fn Speedometer.stop(edit self) -> Measurement? {
  was_moving = @mode != :stopped
  (@rpm, @mode, @is_gap_sound, @span) = (0.0, :stopped, false, Span {})
  if was_moving { Measurement { rpm: 0.0, ticks: 0, mode: :stopped } } else { none }
}

// Takes a new edge that ends a sound gap. Its net count of `edges` includes any that were skipped
// since the last edge that the speedometer was told of.
pub inline fn Speedometer.end_gaps(edit self, now: Ticks, step: Step, edges: Int) -> Measurement? {
  proved require now >= @last_edge_at

  claim identical(@tuning, old @tuning) and @last_edge_at == now
  claim identical((@model(), result), (old self).model().skipped(step, edges, now).measured())

  // The driver calls this directly too, so it has `push`'s rules about the thresholds.
  claim if old @mode != :counting and @mode == :counting {
    @tuning.rpm_of(@span).abs() >= @tuning.count_from_rpm
  }

  claim if result is some(reading) and reading.mode == :timing {
    not (reading.rpm.abs() >= @tuning.count_from_rpm)
  }

  claim if old @mode == :counting {
    if result is some(reading) {
      reading.mode == :counting
        and reading.ticks >= @tuning.window
        and (@mode == :timing) == (reading.rpm.abs() <= @tuning.time_from_rpm)
    } else {
      @mode == :counting
    }
  }

  @skip(step, edges, now)
  if @span.ticks < @ticks_needed() or not @span.can_end(step) { return none }

  rpm = @tuning.rpm_of(@span)
  if @mode != :counting and rpm.abs() >= @tuning.count_from_rpm {
    // This span is too short to time well, so it becomes the start of the first window.
    @mode = :counting
    return none
  }

  mode: Mode = if @mode == :counting { :counting } else { :timing }
  reading = Measurement { rpm, ticks: @span.ticks, mode }
  @mode = if rpm.abs() <= @tuning.time_from_rpm { :timing } else { mode }
  (@rpm, @span) = (rpm, Span {})
  reading
}

// How long a span has to be to give a speed.
fn Speedometer.ticks_needed(self) -> Ticks {
  match @mode {
    :stopped => max(min(@tuning.first_span, @tuning.window), fewest_ticks)
    :timing => fewest_ticks
    :counting => max(@tuning.window, fewest_ticks)
  }
}

pub fn Tuning.rpm_of(self, span: Span) -> F64 { @unit_rpm * F64(span.counts) / F64(span.ticks) }
