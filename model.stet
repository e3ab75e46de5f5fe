// What the driver does with a sample, for the claims. None of this is built.
//
// The model takes every sample in full, and is given its true time, so it has no watch, no blocks
// and no timer to wrap. The only code that it shares with the driver is `step_between`, `ticks_in`
// and `duration_of`, whose claims say exactly what they return, and the trail with the sample
// period that it's given, which are only tested.

import ./flywheel { Reading, Report }
import ./quadrature { Lines, Step, step_between }
import ./settings { Settings }
import ./speed { Measurement, Mode, Tuning }
import ./strokes { Phase, Point, Rise, Stage, Stroke }
import ./timer { Hertz, duration_of, ticks_in }
import ./trail { Trail }

// The model's speedometer. Its span is the `counts` and `ticks` since the last reading.
pub spec data Meter {
  tuning: Tuning,
  mode: Mode = :stopped,
  rpm: F64 = 0.0,
  heading: Step = :still,
  last_edge_at: Int = 0,
  is_gap_sound: Bool = false,
  counts: Int = 0,
  ticks: Int = 0,
}

pub spec fn Meter.is_new_edge(self, step: Step) -> Bool {
  step is :forward | :back and step == @heading
}

pub spec fn Meter.is_silent(self, now: Int) -> Bool { now - @last_edge_at >= @tuning.stop_after }

pub spec fn Meter.ticks_needed(self) -> Int {
  if @mode == :stopped { return max(min(@tuning.first_span, @tuning.window), 200) }
  if @mode == :counting { max(@tuning.window, 200) } else { 200 }
}

pub spec fn Meter.sample(self, now: Int, step: Step) -> (Meter, Measurement?) {
  if @is_silent(now) {
    stopped = Meter { tuning: @tuning, heading: @heading, last_edge_at: @last_edge_at }
    stop = Measurement { rpm: 0.0, ticks: 0, mode: :stopped }
    return (stopped.moved(now, step), if @mode == :stopped { none } else { some(stop) })
  }

  if @is_new_edge(step) and @is_gap_sound {
    @moved(now, step).measured()
  } else {
    (@moved(now, step), none)
  }
}

// A lapse spoils the gap that it's in, and the one that the sample after it would begin.
pub spec fn Meter.after_lapse(self, now: Int, step: Step) -> (Meter, Measurement?) {
  (meter, stop) = Meter { ..self, is_gap_sound: false }.sample(now, step)
  (Meter { ..meter, is_gap_sound: false }, stop)
}

// A new edge adds its gap to the span, unless that has been spoiled.
pub spec fn Meter.moved(self, now: Int, step: Step) -> Meter {
  if step == :still { return self }
  if step == :illegal { return Meter { ..self, is_gap_sound: false } }
  if step != @heading { return Meter { ..self, heading: step } }
  if not @is_gap_sound {
    return Meter { ..self, last_edge_at: now, is_gap_sound: true }
  }

  Meter {
    ..self,
    last_edge_at: now,
    counts: @counts + counts_in(step),
    ticks: @ticks + now - @last_edge_at,
  }
}

// The meter after some samples that spoil no gap and give no reading, given the heading after them,
// their net count of new edges, and the time of the latest new edge so far.
pub spec fn Meter.skipped(self, heading: Step, edges: Int, last_edge_at: Int) -> Meter {
  ticks = @ticks + last_edge_at - @last_edge_at
  Meter { ..self, heading, last_edge_at, counts: @counts + edges, ticks }
}

// Whether the wheel is partway through a cycle, and still going the way that the span has.
pub spec fn Meter.is_mid_cycle(self) -> Bool {
  @counts % 4 != 0 and if @heading == :forward { @counts > 0 } else { @counts < 0 }
}

// Turns the span into a reading, if it's long enough and no cycle is under way.
pub spec fn Meter.measured(self) -> (Meter, Measurement?) {
  if @ticks < @ticks_needed() or @is_mid_cycle() { return (self, none) }

  rpm = @tuning.unit_rpm * F64(narrow(@counts)) / F64(narrow(@ticks))
  if @mode != :counting and rpm.abs() >= @tuning.count_from_rpm {
    return (Meter { ..self, mode: :counting }, none)
  }

  used: Mode = if @mode == :counting { :counting } else { :timing }
  next: Mode = if rpm.abs() <= @tuning.time_from_rpm { :timing } else { used }
  measurement = Measurement { rpm, ticks: narrow(@ticks), mode: used }
  (Meter { ..self, mode: next, rpm, counts: 0, ticks: 0 }, measurement)
}

pub spec fn counts_in(step: Step) -> Int {
  if step == :forward { 1 } else if step == :back { -1 } else { 0 }
}

// The model's smoother.
pub spec data Average { time_constant: Int, rpm: F64 = 0.0, memory: Int = 0 }

pub spec fn Average.added(self, reading: Measurement) -> Average {
  if reading.mode == :stopped { return Average { time_constant: @time_constant } }

  weight = F64(reading.ticks) / (F64(narrow(@memory)) + F64(reading.ticks))
  Average {
    ..self,
    rpm: @rpm * (1.0 - weight) + reading.rpm * weight,
    memory: min(@memory + reading.ticks, @time_constant),
  }
}

// The model's stroke detector.
pub spec data Detector {
  swing_rpm: F64,
  swing_fraction: F64,
  plateau: Duration,
  slope_ticks: F64,
  phase: Phase = :stopped,
  strokes: Int = 0,
  last_catch_at: Duration? = none,
  trail: Trail,
}

pub spec fn Detector.swing(self, rpm: F64) -> F64 { max(@swing_rpm, rpm * @swing_fraction) }

// How long a drive may go without a new peak, given the smoothed speed now.
pub spec fn Detector.longest_stall(self, rpm: F64) -> Duration {
  if @trail.has_dip(@swing(rpm)) { @plateau * 3 } else { @plateau }
}

pub spec fn Detector.seen_at(
  self,
  point: Point,
  measured: Measurement,
  faults: Int,
) -> (Detector, Stroke?) {
  var trail = @trail
  trail.add(measured, narrow(faults))
  Detector { ..self, trail }.moved_to(point)
}

spec fn Detector.moved_to(self, point: Point) -> (Detector, Stroke?) {
  recovering = Detector { ..self, phase: :recovery(Rise { lowest: point, highest: point }) }
  match @phase {
    :stopped => (recovering, none)
    :recovery(rise) if point.rpm <= rise.lowest.rpm => (recovering, none)
    :recovery(rise) if point.rpm > rise.highest.rpm => {
      (@risen(Rise { ..rise, highest: point }, point), none)
    }
    :recovery(rise) if point.at - rise.highest.at >= @plateau => (recovering, none)
    :recovery(rise) => (@risen(rise, point), none)
    :drive(rise, stage) if stage == :level or @is_drive_over(rise.highest, point) => {
      counted = Detector { ..recovering, strokes: @strokes + 1, last_catch_at: rise.lowest.at }
      (counted.restarted(), @stroke(rise.lowest, rise.highest))
    }
    :drive(rise, stage) => {
      highest = if point.rpm > rise.highest.rpm { point } else { rise.highest }
      (Detector { ..self, phase: :drive(Rise { ..rise, highest }, @staged(stage, point)) }, none)
    }
  }
}

spec fn Detector.risen(self, rise: Rise, point: Point) -> Detector {
  if rise.highest.rpm > rise.lowest.rpm + @swing(rise.lowest.rpm) and @trail.has_sped_up() {
    Detector { ..self, phase: :drive(rise, @staged(:light, point)) }.restarted()
  } else {
    Detector { ..self, phase: :recovery(rise) }
  }
}

pub spec fn Detector.staged(self, stage: Stage, point: Point) -> Stage {
  swing = @swing(point.rpm)
  is_steep = @trail.change_over(@slope_ticks) is some(slope)
    and slope.gain - slope.doubt > max(swing * 2.0, slope.doubt * 2.0)
  if stage == :light and is_steep { return :hard }

  is_flat = @trail.fresh_change_over(@slope_ticks) is some(change) and change.gain < swing * 0.5
  if stage == :hard and is_flat { :level } else { stage }
}

spec fn Detector.is_drive_over(self, highest: Point, point: Point) -> Bool {
  if point.rpm > highest.rpm { return false }
  has_fallen = point.rpm < highest.rpm - @swing(highest.rpm) and @trail.has_slowed()
  has_fallen or point.at - highest.at >= @longest_stall(point.rpm)
}

spec fn Detector.restarted(self) -> Detector {
  var trail = @trail
  trail.restart()
  Detector { ..self, trail }
}

pub spec fn Detector.stopped(self) -> (Detector, Stroke?) {
  var trail = @trail
  trail.clear()
  resting = Detector { ..self, phase: :stopped, last_catch_at: none, trail }
  :drive(Rise { lowest, highest }, _) = @phase else return (resting, none)
  (Detector { ..resting, strokes: @strokes + 1 }, @stroke(lowest, highest))
}

spec fn Detector.stroke(self, lowest: Point, highest: Point) -> Stroke {
  Stroke {
    number: narrow(@strokes + 1),
    catch_at: lowest.at,
    drive: highest.at - lowest.at,
    drive_counts: narrow(
      max(highest.position - lowest.position, lowest.position - highest.position)
    ),
    catch_rpm: lowest.rpm,
    peak_rpm: highest.rpm,
    period: if @last_catch_at is some(at) { some(lowest.at - at) } else { none },
  }
}

// The driver panics if a total outgrows 64 bits, so it doesn't matter what the model does then.
pub spec fn narrow(total: Int) -> Int { max(Int.min_value(), min(total, Int.max_value())) }

pub spec data Model {
  hertz: Hertz,
  now: Int = 0,
  longest_gap: Int,
  lapses: Int = 0,
  lines: Lines,
  position: Int = 0,
  illegal_steps: Int = 0,
  meter: Meter,
  average: Average,
  detector: Detector,
}

pub spec fn Model.new(settings: Settings, lines: Lines) -> Model {
  hertz = settings.timer_hertz
  tuning = Tuning {
    unit_rpm: 60.0 * F64(hertz) / F64(settings.counts_per_turn),
    count_from_rpm: settings.count_from_rpm,
    time_from_rpm: settings.time_from_rpm,
    first_span: ticks_in(1ms, hertz),
    window: ticks_in(settings.window, hertz),
    stop_after: ticks_in(settings.stop_after, hertz),
  }

  Model {
    hertz,
    longest_gap: if settings.sample_period is some(period) {
      ticks_in(period * 2, hertz)
    } else {
      Int.max_value()
    },
    lines,
    meter: Meter { tuning },
    average: Average { time_constant: ticks_in(settings.smoothing, hertz) },
    detector: Detector {
      swing_rpm: settings.swing_rpm,
      swing_fraction: settings.swing_fraction,
      plateau: settings.plateau,
      slope_ticks: F64(ticks_in(settings.plateau * 4 / 3, hertz)),
      trail: Trail(settings),
    },
  }
}

pub spec fn Model.is_lapse_until(self, now: Int) -> Bool { now - @now > @longest_gap }

pub spec fn Model.metered(self, now: Int, step: Step) -> (Meter, Measurement?) {
  if @is_lapse_until(now) { @meter.after_lapse(now, step) } else { @meter.sample(now, step) }
}

pub spec fn Model.sample(self, now: Int, lines: Lines) -> (Model, Report) {
  (step, is_after_lapse) = (step_between(@lines, lines), @is_lapse_until(now))
  (meter, measurement) = @metered(now, step)
  lapses = @lapses + Int(is_after_lapse)
  position = @position + counts_in(step)
  illegal_steps = @illegal_steps + Int(step == :illegal)
  model = Model { ..self, now, lapses, lines, position, illegal_steps, meter }
  model.reported(step, measurement, is_after_lapse)
}

// A measurement goes to the smoother, and the smoothed speed goes to the detector without its sign.
pub spec fn Model.reported(
  self,
  step: Step,
  measured: Measurement?,
  is_after_lapse: Bool,
) -> (Model, Report) {
  measurement = measured else return (self, Report { step, is_after_lapse })
  average = @average.added(measurement)
  at = duration_of(narrow(max(@now, 0)), @hertz)
  reading = Reading { at, rpm: measurement.rpm, smoothed_rpm: average.rpm, mode: measurement.mode }
  point = Point { at, rpm: average.rpm.abs(), position: narrow(@position) }
  (detector, stroke) = if reading.mode == :stopped {
    @detector.stopped()
  } else {
    @detector.seen_at(point, measurement, @illegal_steps + @lapses)
  }

  (Model { ..self, average, detector }, Report { step, reading, stroke, is_after_lapse })
}
