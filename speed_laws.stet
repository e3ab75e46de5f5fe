// Laws about the speeds and the strokes of a driver, from when it's made. Like those in laws.stet,
// they're about the model, so they hold of `push` and of `feed` alike.

import ./laws { is_wheel, position_is_exact }
import ./model { Average, Model, narrow }
import ./proofs/runs { one_count, run_follows_track, time_never_falls }
import ./quadrature { Lines }
import ./run { Run, track_of }
import ./settings { Settings }
import ./speed { Measurement }
import ./timer { duration_of, ticks_in }

pub spec fn is_new(run: Run, settings: Settings) -> Bool {
  identical(run.start, Model(settings, run.start.lines))
}

// What's true of the model between any two samples.
spec fn is_sane(model: Model, first: Model) -> Bool {
  meter = model.meter
  identical(meter.tuning, first.meter.tuning)
    and model.hertz == first.hertz
    and meter.tuning.window >= 1
    and meter.ticks >= 0
    and 0 <= meter.last_edge_at <= model.now
    and 0 <= model.average.memory <= model.average.time_constant
    and (not meter.is_gap_sound or meter.heading is :forward | :back)
    and (meter.mode != :stopped or (meter.rpm == 0.0 and model.average.rpm == 0.0))
}

proof fn sample_is_sane(model: Model, first: Model, now: Int, lines: Lines) {
  require is_sane(model, first), now >= model.now
  claim is_sane(model.sample(now, lines).0, first)
}

// Puts what's known of one sample in terms of the model's parts.
proof fn open_sample(run: Run, settings: Settings, index: Int) {
  require is_new(run, settings), index >= 0
  decreases index

  spec (before, after) = (run.after(index), run.after(index + 1))
  spec sampled = before.meter.sample(run.time(index + 1), run.step(index))
  claim is_sane(before, run.start) and is_sane(after, run.start)
  claim track_of(before) == run.track(index) and track_of(after) == run.track(index + 1)
  claim before.now <= after.now and identical(after.meter, sampled.0)
  claim if sampled.1 is some(measured) {
    identical(after.average, before.average.added(measured))
      and run.report(index).reading is some(reading)
      and identical((reading.rpm, reading.smoothed_rpm), (measured.rpm, after.average.rpm))
      and reading.mode == measured.mode
      and reading.at == duration_of(narrow(after.now), settings.timer_hertz)
  } else {
    run.report(index).reading is none and identical(after.average, before.average)
  }

  if index > 0 { open_sample(run, settings, index - 1) } else { unfold run.after(0) }
  run_follows_track(run, index)
  run_follows_track(run, index + 1)
  time_never_falls(run, index, index + 1)
  sample_is_sane(before, run.start, run.time(index + 1), run.lines_at(index))
  unfold run.after(index + 1)
  unfold run.report(index)
}

// Whether this many ticks are at least this long.
spec fn lasts(ticks: Int, duration: Duration, settings: Settings) -> Bool {
  ticks * 1_000_000 >= duration.micros() * settings.timer_hertz
}

// The ticks from the last new edge before a sample, or from the start, to that sample.
spec fn silence(run: Run, index: Int) -> Int { run.time(index + 1) - run.track(index).last_edge_at }

proof fn ticks_last(ticks: Int, duration: Duration, settings: Settings) {
  require duration >= 0s, ticks < Int.max_value()
  claim (ticks >= ticks_in(duration, settings.timer_hertz)) == lasts(ticks, duration, settings)
}

// The wheel is stopped by the caller's `stop_after` of silence, and by nothing less. That's
// reported once, and both speeds are zero for as long as it's stopped.
pub proof fn silence_stops_the_wheel(run: Run, settings: Settings, index: Int) {
  require is_new(run, settings), index >= 0, run.time(index + 1) < Int.max_value()

  spec (before, after) = (run.after(index), run.after(index + 1))
  spec is_silent = lasts(silence(run, index), settings.stop_after, settings)
  claim (run.report(index).reading?.mode == :stopped)
    == (is_silent and before.meter.mode != :stopped)
  claim if is_silent { after.meter.mode == :stopped }
  claim if not is_silent and before.meter.mode != :stopped { after.meter.mode != :stopped }
  claim if after.meter.mode == :stopped { after.meter.rpm == 0.0 and after.average.rpm == 0.0 }

  open_sample(run, settings, index)
  ticks_last(silence(run, index), settings.stop_after, settings)
}

// A reading has its own sample's time, rounded down, for as long as a Duration lasts.
pub proof fn reading_is_on_time(run: Run, settings: Settings, index: Int) {
  require is_new(run, settings), index >= 0, run.time(index + 1) < Int.max_value()
  claim if run.report(index).reading is some(reading) {
    reading.at.micros() == min(run.time(index + 1) * 1_000_000 / settings.timer_hertz, 1 << 60)
  }

  open_sample(run, settings, index)
}

pub spec fn has_speed(run: Run, index: Int) -> Bool {
  run.report(index).reading is some(reading) and reading.mode != :stopped
}

// Whether the wheel keeps turning through these samples, and none of their steps is illegal.
spec fn keeps_turning(run: Run, settings: Settings, from: Int, to: Int) -> Bool {
  every i in from..to {
    run.step(i) != :illegal and not lasts(silence(run, i), settings.stop_after, settings)
  }
}

// A wheel that keeps turning is read. If two new edges are the caller's `window` apart, a speed is
// reported after the first of them, and no later than the next new edge after the second.
pub proof fn turning_wheel_is_read(
  run: Run,
  settings: Settings,
  first: Int,
  second: Int,
  third: Int,
) {
  require is_new(run, settings), 0 <= first < second < third, run.time(third + 1) < Int.max_value()
  require run.is_new_edge(first), run.is_new_edge(second), run.is_new_edge(third)
  require keeps_turning(run, settings, first + 1, third + 1)
  require lasts(run.time(second + 1) - run.time(first + 1), settings.window, settings)
  claim any i in first + 1..third + 1 { has_speed(run, i) }

  if every i in first + 1..third + 1 { not has_speed(run, i) } {
    span_grows(run, settings, first, second, third, third + 1)
  }
}

// If it were never read, the span would grow, and pass a window while it was being counted.
proof fn span_grows(run: Run, settings: Settings, first: Int, second: Int, third: Int, taken: Int) {
  require is_new(run, settings), 0 <= first < second < third, run.time(third + 1) < Int.max_value()
  require run.is_new_edge(first), run.is_new_edge(second), run.is_new_edge(third)
  require keeps_turning(run, settings, first + 1, third + 1)
  require lasts(run.time(second + 1) - run.time(first + 1), settings.window, settings)
  require first < taken <= third + 1, every i in first + 1..third + 1 { not has_speed(run, i) }
  decreases taken

  spec meter = run.after(taken).meter
  claim meter.is_gap_sound and meter.ticks >= meter.last_edge_at - run.time(first + 1)
  claim if taken > second {
    meter.mode == :counting and meter.ticks >= meter.tuning.window
  }

  claim taken <= third

  open_sample(run, settings, taken - 1)
  if taken > first + 1 {
    span_grows(run, settings, first, second, third, taken - 1)
    open_sample(run, settings, first)
    time_never_falls(run, taken, third + 1)
    time_never_falls(run, second + 1, third + 1)
    prove run.step(taken - 1) != :illegal and not has_speed(run, taken - 1)
    ticks_last(silence(run, taken - 1), settings.stop_after, settings)
    ticks_last(run.time(second + 1) - run.time(first + 1), settings.window, settings)
  }
}

// The edge that a sample has just crossed, whose number is the count just above it.
spec fn edge_at(counts: [Int], index: Int) -> Int {
  max(counts.get(index) else 0, counts.get(index + 1) else 0)
}

// The sample at which the span opened, if it's open after this many: the latest that gave a speed,
// or that was the first new edge from rest.
spec fn span_start(run: Run, taken: Int) -> Int {
  decreases max(taken, 0)

  if taken <= 0 { return -1 }
  meter = run.after(taken - 1).meter
  is_from_rest = not meter.is_gap_sound or meter.is_silent(run.time(taken))
  if is_from_rest or has_speed(run, taken - 1) { taken - 1 } else { span_start(run, taken - 1) }
}

spec fn mean_rpm(settings: Settings, counts: Int, ticks: Int) -> F64 {
  60.0 * F64(settings.timer_hertz) / F64(settings.counts_per_turn) * F64(narrow(counts))
    / F64(narrow(ticks))
}

// While no state goes unsampled, a speed is the counts between two edges that the wheel really
// crossed, over the time between the samples that saw them, and it has that movement's sign.
pub proof fn speed_is_the_wheels(run: Run, settings: Settings, counts: [Int], index: Int) {
  require is_new(run, settings), is_wheel(run, counts), 0 <= index < counts.size - 1
  require has_speed(run, index)

  spec from = span_start(run, index)
  spec turned = edge_at(counts, index) - edge_at(counts, from)
  spec ticks = run.time(index + 1) - run.time(from + 1)
  claim 0 <= from < index and run.is_new_edge(from) and run.is_new_edge(index) and ticks > 0
  claim run.report(index).reading is some(reading)
    and identical(reading.rpm, mean_rpm(settings, turned, ticks))
    and reading.rpm.is_finite()
    and (reading.rpm > 0.0) == (turned > 0)
    and (reading.rpm < 0.0) == (turned < 0)
    and (reading.mode == :timing or ticks >= ticks_in(settings.window, settings.timer_hertz))

  span_is_the_wheels(run, settings, counts, index)
  open_sample(run, settings, index)
  position_is_exact(run, counts, index)
  one_count(run.after(index).lines, run.lines_at(index), counts[index], counts[index + 1])
  mean_has_sign(settings, turned, ticks)
}

proof fn span_is_the_wheels(run: Run, settings: Settings, counts: [Int], taken: Int) {
  require is_new(run, settings), is_wheel(run, counts), 0 <= taken < counts.size
  decreases taken

  spec (meter, from) = (run.after(taken).meter, span_start(run, taken))
  claim if meter.is_gap_sound {
    0 <= from < taken
      and run.is_new_edge(from)
      and meter.ticks == meter.last_edge_at - run.time(from + 1)
      and meter.counts == counts[taken] + Int(meter.heading == :back) - edge_at(counts, from)
  } else {
    meter.counts == 0 and meter.ticks == 0
  }

  if taken > 0 {
    span_is_the_wheels(run, settings, counts, taken - 1)
    open_sample(run, settings, taken - 1)
    position_is_exact(run, counts, taken - 1)
    one_count(run.after(taken - 1).lines, run.lines_at(taken - 1), counts[taken - 1], counts[taken])
  } else {
    unfold run.after(0)
  }
}

proof fn mean_has_sign(settings: Settings, counts: Int, ticks: Int) {
  require ticks > 0

  spec rpm = mean_rpm(settings, counts, ticks)
  claim rpm.abs() <= 1e41 and (rpm > 0.0) == (counts > 0) and (rpm < 0.0) == (counts < 0)

  spec unit = 60.0 * F64(settings.timer_hertz) / F64(settings.counts_per_turn)
  prove 1e-18 <= unit <= 1e21
  prove 1.0 <= F64(narrow(ticks)) <= 1e19
  if counts > 0 {
    prove 1.0 <= F64(narrow(counts)) <= 1e19
    prove 1e-38 <= rpm <= 1e41
  } else if counts == 0 {
    zero_over(unit, F64(narrow(ticks)))
  }
}

proof fn zero_over(unit: F64, ticks: F64) {
  require 1e-18 <= unit <= 1e21, 1.0 <= ticks <= 1e19
  claim unit * 0.0 / ticks == 0.0
}

// Smoothing never overshoots. Apart from rounding, the smoothed speed moves to somewhere between
// where it was and the new speed. No real speed comes near the limit of 1e50.
pub proof fn smoothing_stays_between(run: Run, settings: Settings, index: Int) {
  require is_new(run, settings), index >= 0, run.after(index).average.rpm.abs() <= 1e50
  claim if run.report(index).reading is some(reading) {
    is_between(reading.smoothed_rpm, run.after(index).average.rpm, reading.rpm)
  }

  spec before = run.after(index)
  spec meter = before.meter.moved(run.time(index + 1), run.step(index))
  open_sample(run, settings, index)
  if before.meter.sample(run.time(index + 1), run.step(index)).1 is some(measured)
      and measured.mode != :stopped {
    mean_has_sign(settings, meter.counts, meter.ticks)
    average_is_between(before.average, measured)
  }
}

spec fn is_between(rpm: F64, one: F64, other: F64) -> Bool {
  rounding = (one.abs() + other.abs()) * 1e-14 + 1e-30
  min(one, other) - rounding <= rpm <= max(one, other) + rounding
}

proof fn average_is_between(average: Average, measured: Measurement) {
  require average.memory >= 0, average.rpm.abs() <= 1e50
  require measured.mode != :stopped, measured.ticks >= 1, measured.rpm.abs() <= 1e50
  claim is_between(average.added(measured).rpm, average.rpm, measured.rpm)

  spec (past, ticks) = (F64(narrow(average.memory)), F64(measured.ticks))
  prove 0.0 <= past <= 1e19 and 1.0 <= ticks <= 1e19
  spec weight = ticks / (past + ticks)
  prove 0.0 <= weight <= 1.0
  mix_is_between(average.rpm, measured.rpm, weight)
}

proof fn mix_is_between(one: F64, other: F64, weight: F64) {
  require one.abs() <= 1e50, other.abs() <= 1e50, 0.0 <= weight <= 1.0
  claim is_between(one * (1.0 - weight) + other * weight, one, other) by {
    cases one <= other, one >= 0.0, other >= 0.0
  }
}

// The smoothed speed at a sample, without its sign.
spec fn pace(run: Run, index: Int) -> F64 { run.after(index + 1).average.rpm.abs() }

spec fn is_swing(low: F64, high: F64, settings: Settings) -> Bool {
  high > low + max(settings.swing_rpm, low * settings.swing_fraction)
}

// A wheel that's only coasting makes no stroke, and no pull is counted twice. From the start, or
// from a sample that had a stroke, there's no stroke until the smoothed speed has risen by the
// caller's swing from one reading to a later one.
pub proof fn no_stroke_without_a_rise(run: Run, settings: Settings, from: Int, index: Int) {
  require is_new(run, settings), -1 <= from < index
  require from == -1 or run.report(from).stroke is not none
  require never_rises(run, settings, max(from, 0), index + 1)
  claim run.report(index).stroke is none

  no_drive_begins(run, settings, from, index + 1, index)
  open_rower(run, settings, index)
}

spec fn never_rises(run: Run, settings: Settings, from: Int, to: Int) -> Bool {
  every i in from..to {
    every j in i + 1..to {
      if has_speed(run, i) and has_speed(run, j) {
        not is_swing(pace(run, i), pace(run, j), settings)
      }
    }
  }
}

proof fn no_drive_begins(run: Run, settings: Settings, from: Int, to: Int, taken: Int) {
  require is_new(run, settings), -1 <= from < taken <= to
  require from == -1 or run.report(from).stroke is not none
  require never_rises(run, settings, max(from, 0), to)
  decreases taken

  spec phase = run.after(taken).rower.phase
  claim phase is not :drive(_, _)
  claim if phase is :recovery(lowest) {
    every j in taken..to {
      if has_speed(run, j) { not is_swing(lowest.rpm, pace(run, j), settings) }
    }
  }

  if taken > 0 { open_rower(run, settings, taken - 1) } else { unfold run.after(0) }
  if taken > from + 1 { no_drive_begins(run, settings, from, to, taken - 1) }
}

// What one sample can do to the stroke detector.
proof fn open_rower(run: Run, settings: Settings, index: Int) {
  require is_new(run, settings), index >= 0
  decreases index

  spec (before, after) = (run.after(index).rower, run.after(index + 1).rower)
  claim identical(
    (after.swing_rpm, after.swing_fraction),
    (settings.swing_rpm, settings.swing_fraction),
  )
  claim if run.report(index).stroke is not none {
    before.phase is :drive(_, _) and after.phase is not :drive(_, _)
  }

  claim if after.phase is :recovery(lowest) {
    identical(before.phase, after.phase)
      or (has_speed(run, index) and identical(lowest.rpm, pace(run, index)))
  }

  claim if after.phase is :drive(_, _) and before.phase is not :drive(_, _) {
    has_speed(run, index)
      and before.phase is :recovery(lowest)
      and is_swing(lowest.rpm, pace(run, index), settings)
  }

  if index > 0 { open_rower(run, settings, index - 1) } else { unfold run.after(0) }
  unfold run.after(index + 1)
  unfold run.report(index)
}
