// A driver for the quadrature encoder on a rowing machine's flywheel.
//
// Give it timestamped samples of the encoder's two lines. It keeps the wheel's position, flags
// illegal steps, estimates the speed and measures each stroke. It does no input or output, and
// never uses the heap.

pub module

must only panic explicitly

import ./quadrature { Decoder, both_changed }
import ./settings
import ./skim
import ./smoothing { Smoother }
import ./speed { Measurement, Speedometer }
import ./strokes { Point, StrokeDetector }
import ./timer { Timer, duration_of, ticks_in }

pub type Lines = quadrature.Lines
pub type Step = quadrature.Step
pub type Mode = speed.Mode
pub type Stroke = strokes.Stroke
pub type Settings = settings.Settings
pub type Hertz = timer.Hertz
pub type TimerBits = timer.TimerBits

// The mean speed since the last reading, which is negative if the wheel is turning back. The mode
// is how it was measured, and the time is since the first sample.
pub data Reading { at: Duration, rpm: F64, smoothed_rpm: F64, mode: Mode }

// What one sample showed. A stroke comes with the reading that shows its drive to be over.
pub data Report { step: Step, reading: Reading? = none, stroke: Stroke? = none }

pub type Driver {
  internal readonly hertz: Hertz,
  internal readonly timer: Timer,
  internal readonly decoder: Decoder,
  internal readonly speedometer: Speedometer,
  internal readonly smoother: Smoother,
  internal readonly detector: StrokeDetector,
}
  claim @speedometer.last_edge_at <= @timer.now

pub fn lines_of(a: Bool, b: Bool) -> Lines { u8(Int(a) * 2 + Int(b)) }

// Starts from a first sample, at position 0 and stopped.
pub fn Driver.new(chosen: Settings, stamp: u32, lines: Lines) -> Driver {
  claim never allocates

  Driver {
    hertz: chosen.timer_hertz,
    timer: Timer(chosen.timer_bits, stamp),
    decoder: Decoder(lines),
    speedometer: Speedometer(chosen),
    smoother: Smoother(ticks_in(chosen.smoothing, chosen.timer_hertz)),
    detector: StrokeDetector(chosen),
  }
}

// Takes the next sample, which has to come less than one period of the timer after the last. Keep
// sampling while the wheel is still, since that's how the driver learns that it has stopped.
pub fn Driver.push(edit self, stamp: u32, lines: Lines) -> Report {
  claim never allocates

  // A sample is illegal exactly if both lines changed, and then it doesn't move the count.
  claim @decoder.lines == lines and @timer.stamp == stamp
  claim (result.step == :illegal) == both_changed(old @decoder.lines, lines)
  claim if result.step == :illegal {
    @position() == (old self).position() and @illegal_steps() == (old self).illegal_steps() + 1
  } else {
    @illegal_steps() == (old self).illegal_steps()
  }

  @timer.advance(stamp)
  step = @decoder.push(lines)
  measurement = @speedometer.push(@timer.now, step) else return Report { step }
  @report(step, measurement)
}

// Takes a buffer of samples, with the same effect as pushing each in turn, but several times faster
// if there are more than 64. `receive` gets the index and the report of each sample that's illegal
// or has a reading. If it fails, the samples after that one aren't taken.
pub fn Driver.feed<E>(edit self, stamps: [u32], lines: [Lines], receive: fn(Size, Report) fails E)
    fails E {
  require stamps.size == lines.size

  var at: Size = 0
  while at < stamps.size {
    decreases stamps.size - at

    report = @push(stamps[at], lines[at])
    if report.step == :illegal or report.reading is not none { receive(at, report) }
    at = if stamps.size > skim.block_size { @skim(stamps, lines, at + 1) } else { at + 1 }
  }
}

// Takes the samples from `from` up to the next that might have something to report, and returns
// that one's index.
simd fn Driver.skim(edit self, stamps: [u32], lines: [Lines], from: Size) -> Size {
  require stamps.size == lines.size, stamps.size > skim.block_size, 1 <= from <= stamps.size
  claim from <= result <= stamps.size
  claim never allocates

  var at = from
  while at < stamps.size {
    invariant from <= at <= stamps.size and @speedometer.last_edge_at <= @timer.now
    decreases stamps.size - at

    horizon = @speedometer.horizon(@timer.now)
    stretch = skim.stretch_at(stamps, lines, at, @timer.mask, @speedometer.heading, horizon)
    var edge_at = @speedometer.last_edge_at
    if stretch.last_edge is some(edge) {
      @timer.advance(stamps.get(edge) else panic("a stretch's edges are in its buffer"))
      edge_at = @timer.now
    }

    at += stretch.size
    @timer.advance(stamps[at - 1])
    @decoder.skip(lines[at - 1], stretch.moved)
    @speedometer.skip(stretch.heading, stretch.edges, edge_at)
    if stretch.size < skim.block_size { break }
  }

  at
}

fn Driver.report(edit self, step: Step, measurement: Measurement) -> Report {
  @smoother.add(measurement)
  reading = Reading {
    at: @elapsed(),
    rpm: measurement.rpm,
    smoothed_rpm: @smoother.rpm,
    mode: measurement.mode,
  }

  stroke = if reading.mode == :stopped {
    @detector.stop()
  } else {
    @detector.push(Point { at: reading.at, rpm: reading.smoothed_rpm.abs(), position: @position() })
  }

  Report { step, reading, stroke }
}

// The counts that the wheel has turned forward since the first sample, less those that it has
// turned back.
pub fn Driver.position(self) -> Int { @decoder.position }

pub fn Driver.illegal_steps(self) -> Int { @decoder.illegal_steps }

pub fn Driver.stroke_count(self) -> Int { @detector.count }

// The latest reading's speed.
pub fn Driver.rpm(self) -> F64 { @speedometer.rpm }

pub fn Driver.smoothed_rpm(self) -> F64 { @smoother.rpm }

// How the next reading will be measured.
pub fn Driver.mode(self) -> Mode { @speedometer.mode }

// The time from the first sample to the latest.
pub fn Driver.elapsed(self) -> Duration { duration_of(@timer.now, @hertz) }
