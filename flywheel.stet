// A driver for the quadrature encoder on a rowing machine's flywheel.
//
// Give it timestamped samples of the encoder's two lines. It keeps the wheel's position, flags
// illegal steps and lapses, estimates the speed and measures each stroke. It does no input or
// output, and never uses the heap.

pub module

part feeding, proofs/feeding

must only panic explicitly

import ./model { Model }
import ./quadrature {
  Decoder, both_changed, illegal_move, move_between, move_of, step_between, step_of,
}
import ./proofs/blocks { block_has_samples, has_samples, no_new_edge, steps_add_up }
import ./proofs/runs {
  count_at_sample, quiet_stretch, quietly, sample_follows_track, stamps_give_gap, time_never_falls,
}
import ./run { Journal, News, Run, is_news, track_of }
import ./sampling { Sampling }
import ./settings
import ./skim { Block, long_block, short_block }
import ./smoothing { Smoother }
import ./speed { Measurement, Speedometer }
import ./strokes { Point, StrokeDetector, Trend }
import ./timer { Count, Timer, duration_of, ticks_in, to_count }
import ./watch { Heading, Watch, step_for }

pub type Lines = quadrature.Lines
pub type Step = quadrature.Step
pub type Mode = speed.Mode
pub type Stroke = strokes.Stroke
pub type Settings = settings.Settings
pub type Hertz = timer.Hertz
pub type TimerBits = timer.TimerBits

// The mean speed since the last reading, which is negative if the wheel is turning back. The mode
// is how it was measured, and the time is since the first sample.
pub data Reading { at: Duration, rpm: F64, smoothed_rpm: F64, mode: Mode }

// What one sample showed. A stroke comes with the reading that shows its drive to be over.
pub data Report {
  step: Step,
  reading: Reading? = none,
  stroke: Stroke? = none,

  // Whether samples were missed just before this one, by the settings' `sample_period`.
  is_after_lapse: Bool = false,
}

// The timer, the decoder and the watch follow every sample. The rest only hear of the few that the
// watch picks out.
pub type Driver {
  hertz: Hertz,
  internal readonly timer: Timer,
  sampling: Sampling,
  decoder: Decoder,
  watch: Watch,
  speedometer: Speedometer,
  smoother: Smoother,
  detector: StrokeDetector,
}
  claim @speedometer.last_edge_at + @timer.first_count <= @watch.edge_count <= @timer.count

  // The watch never sleeps through a stop.
  claim @speedometer.is_idle()
    or @watch.stop_count <= @watch.edge_count + @speedometer.tuning.stop_after

  // Nor does it sleep through an edge that completes a reading, or that ends a spoiled gap.
  claim if @speedometer.is_gap_sound {
    @watch.due_count <= @speedometer.reading_time() + @timer.first_count
      and @watch.heading is -1 | 1
  } else {
    @watch.due_count <= @timer.count
      and @watch.edge_count == @speedometer.last_edge_at + @timer.first_count
  }

// The driver as model.stet describes it.
internal spec fn Driver.model(self) -> Model {
  Model {
    hertz: @hertz,
    now: @timer.now(),
    longest_gap: @sampling.longest_gap,
    lapses: @sampling.lapses,
    lines: @decoder.lines,
    position: @decoder.position,
    illegal_steps: @decoder.illegal_steps,
    meter: @watch.model(@speedometer, @timer, @decoder.position),
    average: @smoother.model(),
    detector: @detector.model(),
  }
}

internal spec fn Driver.run_over(self, stamps: [u32], lines: [Lines]) -> Run {
  Run { start: @model(), timer: @timer, stamps, lines }
}

// Whether the driver is just as the model is after this many of a run's samples.
internal spec fn Driver.is_at(self, run: Run, count: Int) -> Bool {
  count >= 0
    and identical(@model(), run.after(count))
    and track_of(@model()) == run.track(count)
    and @timer.is_same_as(run.timer)
}

pub fn lines_of(a: Bool, b: Bool) -> Lines { u8(Int(a) * 2 + Int(b)) }

// Starts from a first sample, at position 0 and stopped.
pub fn Driver.new(chosen: Settings, stamp: u32, lines: Lines) -> Driver {
  claim never allocates
  claim identical(result.model(), Model(chosen, lines))
  claim result.timer.period() == 1 << chosen.timer_bits and result.timer.first_count == stamp

  (first_timer, speedometer) = (Timer(chosen.timer_bits, stamp), Speedometer(chosen))
  Driver {
    hertz: chosen.timer_hertz,
    timer: first_timer,
    sampling: Sampling(chosen),
    decoder: Decoder(lines),
    watch: Watch(speedometer, first_timer, 0),
    speedometer,
    smoother: Smoother(ticks_in(chosen.smoothing, chosen.timer_hertz)),
    detector: StrokeDetector(chosen),
  }
}

// Takes the next sample, which has to come less than one period of the timer after the last. Keep
// sampling while the wheel is still, since that's how the driver learns that it has stopped.
pub inline fn Driver.push(edit self, stamp: u32, lines: Lines) -> Report {
  claim never allocates

  claim @timer.count == (old @timer).count_at(stamp)
  claim @timer.mask == old @timer.mask and @timer.first_count == old @timer.first_count

  // The watch hides nothing: the driver does just what the model does.
  claim identical((@model(), result), (old self).model().sample(@timer.now(), lines))

  // A sample is illegal exactly if both lines changed, and then it doesn't move the count.
  claim @decoder.lines == lines
  claim (result.step == :illegal) == both_changed(old @decoder.lines, lines)
  claim if result.step == :illegal {
    @position() == (old self).position() and @illegal_steps() == (old self).illegal_steps() + 1
  } else {
    @illegal_steps() == (old self).illegal_steps()
  }

  // Each lapse is reported and counted once, at the sample after it.
  spec was = old self
  claim result.is_after_lapse == (@timer.now() - was.timer.now() > was.sampling.longest_gap)
  claim @lapses() == was.lapses() + Int(result.is_after_lapse)

  // Only a step that repeats the last move is a new edge, so chatter gives no speed and doesn't put
  // off a stop. Silence, and nothing else, stops the wheel.
  spec step = step_between(was.decoder.lines, lines)
  spec is_move = step is :forward | :back
  spec is_new_edge = is_move and move_of(step) == was.watch.heading
  spec silence = was.timer.count_at(stamp) - was.watch.edge_count
  spec is_silent = silence >= was.speedometer.tuning.stop_after
  claim result.step == step
  claim @watch.heading == if is_move { move_of(step) } else { was.watch.heading }
  claim @watch.edge_count == if is_new_edge { @timer.count } else { was.watch.edge_count }
  claim if is_silent { @mode() == :stopped and @rpm() == 0.0 }
  claim if not is_silent and was.mode() != :stopped { @mode() != :stopped }
  claim if not is_new_edge and not is_silent {
    result.reading is none and identical(@rpm(), was.rpm()) and @mode() == was.mode()
  }

  // A stop is reported once, as it happens, and clears the smoothed speed too.
  claim (result.reading?.mode == :stopped) == (is_silent and was.mode() != :stopped)
  claim if result.reading is some(reading) and reading.mode == :stopped {
    reading.rpm == 0.0 and reading.smoothed_rpm == 0.0
  }

  // The getters show the latest reading, which has its own sample's time.
  claim if result.reading is some(reading) {
    identical((reading.rpm, reading.smoothed_rpm), (@rpm(), @smoothed_rpm()))
      and reading.at == @elapsed()
  } else {
    identical((@rpm(), @smoothed_rpm()), (was.rpm(), was.smoothed_rpm()))
  }

  // Counting begins only at an edge that reaches the upper threshold, and gives way to timing only
  // with a reading that's down to the lower one. Neither method is kept past its threshold.
  spec tuning = was.speedometer.tuning
  claim if was.mode() != :counting and @mode() == :counting {
    is_new_edge and tuning.rpm_of(@speedometer.span).abs() >= tuning.count_from_rpm
  }

  claim if was.mode() == :counting and not is_silent {
    (@mode() == :timing)
      == (result.reading is some(reading) and reading.rpm.abs() <= tuning.time_from_rpm)
  }

  claim if result.reading is some(reading) and reading.mode != :stopped {
    (reading.mode == :counting) == (was.mode() == :counting)
      and (reading.mode == :counting or not (reading.rpm.abs() >= tuning.count_from_rpm))
  }

  // A stroke is counted exactly when it's reported, which is always with a reading.
  claim @stroke_count() == was.stroke_count() + Int(result.stroke is not none)
  claim if result.stroke is some(stroke) {
    stroke.number == @stroke_count() and result.reading is not none
  }

  moved = move_between(@decoder.lines, lines)
  count = @timer.count_at(stamp)
  @watch.let_pass(count, moved, @timer, @sampling) catch _ {
    return @examine(to_count(count), lines).rebuilt()
  }

  @timer.advance_to(Count(count))
  @decoder.skip(lines, moved)
  Report { step: step_of(moved) }
}

// Returns the same report. One that a call returns is in memory, and if `push` passed that on, the
// caller's loop would have to store and load the empty report of every other sample too.
inline fn Report.rebuilt(self) -> Report {
  claim identical(result, self)

  Report {
    step: @step,
    reading: @reading.map(reading => Reading { ..reading, at: reading.at }),
    stroke: @stroke.map(stroke => Stroke { ..stroke, number: stroke.number }),
    is_after_lapse: @is_after_lapse,
  }
}

// Takes a buffer of samples, with the same effect as pushing each in turn, but several times faster
// if there are 32 or more. `receive` gets the index and the report of each sample that's illegal,
// follows a lapse or has a reading. If it fails, the samples after that one aren't taken.
pub inline fn Driver.feed<E>(
  edit self,
  stamps: [u32],
  lines: [Lines],
  receive: fn(Size, Report) fails E,
) fails E {
  require stamps.size == lines.size
  claim if succeeds { @is_at((old self).run_over(stamps, lines), stamps.size) }

  var journal: ProofOnly<Journal> = proof_only(Journal { run: @run_over(stamps, lines) })
  @feed_with_journal(stamps, lines, edit journal, receive)
}

// `feed`, with a record of its calls of `receive` for the claims. That costs nothing as it runs.
internal inline fn Driver.feed_with_journal<E>(
  edit self,
  stamps: [u32],
  lines: [Lines],
  edit journal: ProofOnly<Journal>,
  receive: fn(Size, Report) fails E,
) fails E {
  require stamps.size == lines.size
  proved require @is_ready(journal, 0, stamps, lines)
  claim @has_kept(journal, old journal)
  claim if succeeds { journal.taken == stamps.size } else { journal.ends_at_news() }

  if stamps.size < short_block { return @push_each(stamps, lines, 0, edit journal, receive) }

  // Most short buffers have nothing to report, and that's worth finding out before any other work.
  is_skimmed = stamps.size < long_block
    and @skim_short(stamps[..short_block], lines[..short_block], edit journal)
  from = if is_skimmed { short_block } else { 0 }
  if from < stamps.size { @feed_from(stamps, lines, from, edit journal, receive) }
}

// Takes a sample that the watch has picked out. Nearly all of those are the last few edges of a
// span, unless the wheel outruns the sampling, when most are one illegal step after another.
fn Driver.examine(edit self, count: Count, lines: Lines) -> Report {
  proved require count >= @timer.count
  claim @timer.count == count and @timer.is_same_as(old @timer)
  claim identical((@model(), result), (old self).model().sample(@timer.now(), lines))

  moved = move_between(@decoder.lines, lines)
  if count < @watch.stop_count and not @sampling.is_lapse(@timer.ticks_until(u64(count))) {
    if @speedometer.is_gap_sound and moved == @watch.heading and moved is -1 | 1 {
      @timer.advance_to(count)
      @decoder.skip(lines, moved)
      return @take_edge(moved)
    }

    if not @speedometer.is_gap_sound and moved == illegal_move {
      @timer.advance_to(count)
      return Report { step: @decoder.push(lines) }
    }
  }

  @examine_in_full(count, lines)
}

// Tells the speedometer of the new edge that the timer and the decoder are at, which ends a sound
// gap.
inline fn Driver.take_edge(edit self, moved: Heading) -> Report {
  proved require @speedometer.is_gap_sound and moved is -1 | 1
  claim identical(@timer, old @timer) and @speedometer.is_gap_sound
  claim identical(@decoder, old @decoder) and @watch.heading == moved
  claim @watch.edge_count == @timer.count
    and identical(@speedometer.tuning, old @speedometer.tuning)
  claim identical((@model(), result), (old self).edge_taken(moved))

  step: Step = if moved > 0 { :forward } else { :back }
  @watch.turn_to(moved)
  measurement = @speedometer.end_gaps(@timer.now(), step, @watch.edges_to(@decoder.position))
  @watch.restart_at_edge(@speedometer, @timer, @decoder.position)
  @report(step, measurement, is_after_lapse: false)
}

spec fn Driver.edge_taken(self, moved: Heading) -> (Model, Report) {
  edges = @decoder.position + Int(moved < 0) - @watch.known_edge
  (meter, measurement) =
    @speedometer.model().skipped(step_of(moved), edges, @timer.now()).measured()
  Model { ..@model(), meter }.reported(step_of(moved), measurement, false)
}

// Brings the speedometer up to date, and then takes any sample at all.
fn Driver.examine_in_full(edit self, count: Count, lines: Lines) -> Report {
  proved require count >= @timer.count
  claim @timer.count == count and @timer.is_same_as(old @timer)
  claim identical((@model(), result), (old self).model().sample(@timer.now(), lines))

  @watch.update(edit @speedometer, @timer, @decoder.position)
  is_after_lapse = @sampling.push(@timer.ticks_until(u64(count)))
  @timer.advance_to(count)
  step = @decoder.push(lines)
  measurement = if is_after_lapse {
    @speedometer.push_after_lapse(@timer.now(), step)
  } else {
    @speedometer.push(@timer.now(), step)
  }

  @watch = Watch(@speedometer, @timer, @decoder.position)
  @report(step, measurement, is_after_lapse)
}

// Passes any measurement on to the smoother and the detector, and makes the sample's report.
inline fn Driver.report(
  edit self,
  step: Step,
  measured: Measurement?,
  is_after_lapse: Bool,
) -> Report {
  claim identical(self, Driver { ..old self, smoother: @smoother, detector: @detector })
  claim identical((@model(), result), (old self).model().reported(step, measured, is_after_lapse))

  measurement = measured else return Report { step, is_after_lapse }
  @smoother.add(measurement)
  reading = Reading {
    at: @elapsed(),
    rpm: measurement.rpm,
    smoothed_rpm: @smoother.rpm,
    mode: measurement.mode,
  }

  stroke = if reading.mode == :stopped {
    @detector.stop()
  } else {
    point = Point { at: reading.at, rpm: reading.smoothed_rpm.abs(), position: @position() }
    @detector.push(point, measurement, @faults())
  }

  Report { step, reading, stroke, is_after_lapse }
}

// The counts that the wheel has turned forward since the first sample, less those that it has
// turned back.
pub fn Driver.position(self) -> Int { @decoder.position }

pub fn Driver.illegal_steps(self) -> Int { @decoder.illegal_steps }

pub fn Driver.lapses(self) -> Int { @sampling.lapses }

pub fn Driver.stroke_count(self) -> Int { @detector.count }

// The latest reading's speed.
pub fn Driver.rpm(self) -> F64 { @speedometer.rpm }

pub fn Driver.smoothed_rpm(self) -> F64 { @smoother.rpm }

// How the next reading will be measured.
pub fn Driver.mode(self) -> Mode { @speedometer.mode }

// The time from the first sample to the latest.
pub fn Driver.elapsed(self) -> Duration { duration_of(@timer.now(), @hertz) }

// A fault is an illegal step or a lapse. Either means that counts may have been missed, so the
// trail, the ledger and the drag factor each ask whether this total grew between two readings.
internal fn Driver.faults(self) -> Int {
  @illegal_steps().checked_add(@lapses()) else panic("there are under 2^63 samples")
}

internal fn Driver.trend(self) -> Trend { @detector.trend() }

// The edge that had been crossed last, if the latest sample had a reading. Chatter moves the
// position, but not this.
internal fn Driver.reading_edge(self) -> Int { @watch.known_edge }
