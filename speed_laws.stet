// Laws about the speeds and the strokes of a driver, from when it's made. Like those in laws.stet,
// they're about the model, so they hold of `push` and of `feed` alike.

part proofs/speeds

import ./laws { is_wheel, position_is_exact }
import ./model { Average, Meter, Model, narrow }
import ./proofs/runs { one_count, run_follows_track, time_never_falls }
import ./quadrature { Lines, Step }
import ./run { Run, track_of }
import ./settings { Settings }
import ./speed { Measurement }
import ./strokes { Phase, Point, Rise }
import ./timer { duration_of, ticks_in }

pub spec fn is_new(run: Run, settings: Settings) -> Bool {
  identical(run.start, Model(settings, run.start.lines))
}

// Whether this many ticks are at least this long.
spec fn lasts(ticks: Int, duration: Duration, settings: Settings) -> Bool {
  ticks * 1_000_000 >= duration.micros() * settings.timer_hertz
}

// The ticks from the last new edge before a sample, or from the start, to that sample.
spec fn silence(run: Run, index: Int) -> Int { run.time(index + 1) - run.track(index).last_edge_at }

// The wheel is stopped by the caller's `stop_after` of silence, and by nothing less. That's
// reported once, and both speeds are zero for as long as it's stopped.
pub proof fn silence_stops_the_wheel(run: Run, settings: Settings, index: Int) {
  require is_new(run, settings), index >= 0, run.time(index + 1) < Int.max_value()

  spec (before, after) = (run.after(index), run.after(index + 1))
  spec is_silent = lasts(silence(run, index), settings.stop_after, settings)
  claim (run.report(index).reading?.mode == :stopped)
    == (is_silent and before.meter.mode != :stopped)
  claim if is_silent { after.meter.mode == :stopped }
  claim if not is_silent and before.meter.mode != :stopped { after.meter.mode != :stopped }
  claim if after.meter.mode == :stopped { after.meter.rpm == 0.0 and after.average.rpm == 0.0 }

  open_sample(run, settings, index)
}

// A reading has its own sample's time, rounded down, for as long as a Duration lasts.
pub proof fn reading_is_on_time(run: Run, settings: Settings, index: Int) {
  require is_new(run, settings), index >= 0, run.time(index + 1) < Int.max_value()
  claim if run.report(index).reading is some(reading) {
    reading.at.micros() == min(run.time(index + 1) * 1_000_000 / settings.timer_hertz, 1 << 60)
  }

  open_sample(run, settings, index)
}

pub spec fn has_speed(run: Run, index: Int) -> Bool {
  run.report(index).reading is some(reading) and reading.mode != :stopped
}

// A lapse is a gap of more than twice the caller's `sample_period`, rounded up to a tick. Even
// sampling has none, since a timer makes each of its gaps less than a tick longer than the period.
pub proof fn lapse_is_a_long_gap(run: Run, settings: Settings, index: Int) {
  require is_new(run, settings), index >= 0

  spec gap = run.time(index + 1) - run.time(index)
  claim run.is_after_lapse(index)
    == (settings.sample_period is some(period) and lasts(gap - 1, period * 2, settings))
  claim if settings.sample_period is some(period) and not lasts(gap - 1, period, settings) {
    not run.is_after_lapse(index)
  }
}

// A lapse is left out of the speed. From the sample after it, up to and including the next new edge
// after that, no speed is given and nothing is added to the next one.
pub proof fn lapse_is_left_out(run: Run, settings: Settings, lapse: Int, index: Int) {
  require is_new(run, settings), 0 <= lapse <= index, run.is_after_lapse(lapse)
  require every i in lapse + 1..index { not run.is_new_edge(i) }
  decreases index

  spec (before, after) = (run.after(lapse).meter, run.after(index + 1).meter)
  claim not has_speed(run, index)
  claim (after.counts, after.ticks) == (before.counts, before.ticks)
    or (after.mode == :stopped and after.counts == 0 and after.ticks == 0)
  claim if index == lapse or not run.is_new_edge(index) { not after.is_gap_sound }

  if index > lapse { lapse_is_left_out(run, settings, lapse, index - 1) }
  open_sample(run, settings, index)
}

spec fn has_no_lapse(run: Run, taken: Int) -> Bool {
  every i in 0..taken { not run.is_after_lapse(i) }
}

// Whether the wheel keeps turning through these samples, and there's no illegal step or lapse.
spec fn keeps_turning(run: Run, settings: Settings, from: Int, to: Int) -> Bool {
  every i in from..to {
    run.step(i) != :illegal
      and not run.is_after_lapse(i)
      and not lasts(silence(run, i), settings.stop_after, settings)
  }
}

// The number of new edges in these samples.
spec fn new_edges(run: Run, from: Int, to: Int) -> Int {
  decreases max(to - from, 0)

  if to <= from { 0 } else { new_edges(run, from, to - 1) + Int(run.is_new_edge(to - 1)) }
}

// A wheel that keeps turning is read, even if it only rocks. If two new edges are both the caller's
// `window` and 200 ticks apart, a speed is reported after the first of them, and within seven new
// edges of the second. That's three to end a cycle, and four more if it only starts the counting.
pub proof fn turning_wheel_is_read(run: Run, settings: Settings, first: Int, second: Int, to: Int) {
  require is_new(run, settings), 0 <= first < second < to, run.time(to) < Int.max_value()
  require run.is_new_edge(first), run.is_new_edge(second), new_edges(run, second + 1, to) >= 7
  require not run.is_after_lapse(first), keeps_turning(run, settings, first + 1, to)
  require lasts(run.time(second + 1) - run.time(first + 1), settings.window, settings)
  require run.time(second + 1) - run.time(first + 1) >= 200
  claim any i in first + 1..to { has_speed(run, i) }

  if every i in first + 1..to { not has_speed(run, i) } {
    span_grows(run, settings, first, second, to, to)
  }
}

// The edge that a sample has just crossed, whose number is the count just above it.
spec fn edge_at(counts: [Int], index: Int) -> Int {
  max(counts.get(index) else 0, counts.get(index + 1) else 0)
}

// The sample at which the span opened, if it's open after this many: the latest that gave a speed,
// or that was the first new edge from rest.
spec fn span_start(run: Run, taken: Int) -> Int {
  decreases max(taken, 0)

  if taken <= 0 { return -1 }
  meter = run.after(taken - 1).meter
  is_from_rest = not meter.is_gap_sound or meter.is_silent(run.time(taken))
  if is_from_rest or has_speed(run, taken - 1) { taken - 1 } else { span_start(run, taken - 1) }
}

spec fn mean_rpm(settings: Settings, counts: Int, ticks: Int) -> F64 {
  60.0 * F64(settings.timer_hertz) / F64(settings.counts_per_turn) * F64(narrow(counts))
    / F64(narrow(ticks))
}

// While there's no unsampled state or lapse, a speed is the counts between two edges that the wheel
// really crossed, over the time between the samples that saw them, and it has that movement's sign.
pub proof fn speed_is_the_wheels(run: Run, settings: Settings, counts: [Int], index: Int) {
  require is_new(run, settings), is_wheel(run, counts), 0 <= index < counts.size - 1
  require has_no_lapse(run, index + 1)
  require has_speed(run, index)

  spec from = span_start(run, index)
  spec turned = edge_at(counts, index) - edge_at(counts, from)
  spec ticks = run.time(index + 1) - run.time(from + 1)
  claim 0 <= from < index and run.is_new_edge(from) and run.is_new_edge(index) and ticks > 0
  claim run.report(index).reading is some(reading)
    and identical(reading.rpm, mean_rpm(settings, turned, ticks))
    and reading.rpm.is_finite()
    and (reading.rpm > 0.0) == (turned > 0)
    and (reading.rpm < 0.0) == (turned < 0)
    and (reading.mode == :timing or ticks >= ticks_in(settings.window, settings.timer_hertz))

  span_is_the_wheels(run, settings, counts, index)
  open_sample(run, settings, index)
  one_count(run.after(index).lines, run.lines_at(index), counts[index], counts[index + 1])
  mean_has_sign(settings, turned, ticks)
}

// Whether a sample's speed is reported, or else is found to have reached the upper threshold.
pub spec fn is_measured(run: Run, index: Int) -> Bool {
  has_speed(run, index)
    or (run.after(index).meter.mode != :counting and run.after(index + 1).meter.mode == :counting)
}

// Whether every new edge since the span opened goes the same way as this sample's step.
spec fn turns_one_way(run: Run, index: Int) -> Bool {
  every i in span_start(run, index) + 1..index {
    if run.is_new_edge(i) { run.step(i) == run.step(index) }
  }
}

// Uneven edges can't show in a speed. While the wheel turns one way, each is measured from an edge
// to the same edge of a later cycle, which is early or late by just as much.
pub proof fn speed_covers_whole_cycles(run: Run, settings: Settings, counts: [Int], index: Int) {
  require is_new(run, settings), is_wheel(run, counts), 0 <= index < counts.size - 1
  require has_no_lapse(run, index + 1)
  require is_measured(run, index), turns_one_way(run, index)

  spec turned = edge_at(counts, index) - edge_at(counts, span_start(run, index))
  claim turned % 4 == 0 and turned != 0

  span_is_the_wheels(run, settings, counts, index)
  span_goes_one_way(run, settings, counts, run.step(index), index)
  open_sample(run, settings, index)
  one_count(run.after(index).lines, run.lines_at(index), counts[index], counts[index + 1])
}

// A coarse timer can't show much in a speed, since one tick is at most 0.5% of the time it covers.
pub proof fn speed_covers_many_ticks(run: Run, settings: Settings, counts: [Int], index: Int) {
  require is_new(run, settings), is_wheel(run, counts), 0 <= index < counts.size - 1
  require has_no_lapse(run, index + 1)
  require is_measured(run, index)
  claim run.time(index + 1) - run.time(span_start(run, index) + 1) >= 200

  span_is_the_wheels(run, settings, counts, index)
  open_sample(run, settings, index)
}

// Smoothing never overshoots. Apart from rounding, the smoothed speed moves to somewhere between
// where it was and the new speed. No real speed comes near the limit of 1e50.
pub proof fn smoothing_stays_between(run: Run, settings: Settings, index: Int) {
  require is_new(run, settings), index >= 0, run.after(index).average.rpm.abs() <= 1e50
  claim if run.report(index).reading is some(reading) {
    is_between(reading.smoothed_rpm, run.after(index).average.rpm, reading.rpm)
  }

  spec before = run.after(index)
  spec meter = before.meter.moved(run.time(index + 1), run.step(index))
  open_sample(run, settings, index)
  if before.meter.sample(run.time(index + 1), run.step(index)).1 is some(measured)
      and measured.mode != :stopped {
    mean_has_sign(settings, meter.counts, meter.ticks)
    average_is_between(before.average, measured)
  }
}

spec fn is_between(rpm: F64, one: F64, other: F64) -> Bool {
  rounding = (one.abs() + other.abs()) * 1e-14 + 1e-30
  min(one, other) - rounding <= rpm <= max(one, other) + rounding
}

// The smoothed speed at a sample, without its sign.
spec fn smoothed_at(run: Run, index: Int) -> F64 { run.after(index + 1).average.rpm.abs() }

spec fn is_swing(low: F64, high: F64, settings: Settings) -> Bool {
  high > low + max(settings.swing_rpm, low * settings.swing_fraction)
}

// A wheel that's only coasting makes no stroke, and no pull is counted twice. From the start, or
// from a sample that had a stroke, there's no stroke until the smoothed speed has risen by the
// caller's swing from one reading to a later one.
pub proof fn no_stroke_without_a_rise(run: Run, settings: Settings, from: Int, index: Int) {
  require is_new(run, settings), -1 <= from < index
  require from == -1 or run.report(from).stroke is not none
  require never_rises(run, settings, max(from, 0), index + 1)
  claim run.report(index).stroke is none

  no_drive_begins(run, settings, from, index + 1, index)
}

spec fn never_rises(run: Run, settings: Settings, from: Int, to: Int) -> Bool {
  every i in from..to {
    every j in i + 1..to {
      if has_speed(run, i) and has_speed(run, j) {
        not is_swing(smoothed_at(run, i), smoothed_at(run, j), settings)
      }
    }
  }
}

// A stroke is one pull. Nobody is pulling during a lull, so no stroke that's reported after one
// began before it, whatever the speed did until then.
pub proof fn no_stroke_spans_a_lull(run: Run, settings: Settings, from: Int, to: Int, index: Int) {
  require is_new(run, settings), 0 <= from < to < index, is_lull(run, from, to)
  claim if run.report(index).stroke is some(stroke) { stroke.catch_at >= read_at(run, from) }

  lull_ends_the_rise(run, settings, from, to, index)
  open_rise(run, settings, index)
}

// Whether these two samples' readings are the caller's `plateau` apart, and the smoothed speed gets
// no higher than the first's in that time. It takes three plateaus if the readings jump about.
spec fn is_lull(run: Run, from: Int, to: Int) -> Bool {
  has_speed(run, from)
    and has_speed(run, to)
    and read_at(run, to) - read_at(run, from) >= longest_stall(run, to)
    and every i in from + 1..to + 1 {
      if has_speed(run, i) { smoothed_at(run, i) <= smoothed_at(run, from) }
    }
}

spec fn longest_stall(run: Run, index: Int) -> Duration {
  run.after(index + 1).detector.longest_stall(smoothed_at(run, index))
}

spec fn read_at(run: Run, index: Int) -> Duration { run.report(index).reading?.at else 0s }
