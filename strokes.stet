// Picks out strokes from the rise and fall of the smoothed speed.
//
// The speed falls during the recovery, is lowest at the catch, and rises through the drive. A drive
// begins when the speed has risen by a swing. It ends when the speed has fallen by a swing, has
// stalled, or has levelled off after a hard pull. A rise or a fall only counts if the trail shows
// that the wheel really sped up or slowed.

must only panic explicitly

import ./model { Detector }
import ./settings { Settings }
import ./speed { Measurement }
import ./timer { ticks_in }
import ./trail { Trail }

// A drive has stalled after a plateau with no new peak, or after this many if the readings jump
// about. The peak may then be a spike, and a light pull needs the extra time to climb past it.
const jumpy_plateaus = 3

// A drive's slope is how much faster the second half of this time was than the first. By default
// it's 0.4 s, which is the shortest that holds two readings of a 1 kHz timer.
fn slope_time(plateau: Duration) -> Duration { plateau * 4 / 3 }

// A steep slope gains more than this many swings. With one, a `gentle` pull would be steep, and its
// drive would be cut short. With six, some pulls of a racing start would be joined.
const steep_swings = 2.0

// It also gains more than this many times its doubt. The edges' errors can then hide less than half
// of it, so a pull that stays as steep goes on showing a whole swing.
const steep_doubts = 2.0

// A flat slope gains less than this many swings. That's well under what a steep one shows, but it's
// above zero, so that a short recovery shows before the next pull begins.
const flat_swings = 0.5

// A stroke is measured from its lowest speed to its highest.
pub data Stroke {
  number: Int,         // from 1
  catch_at: Duration,  // since the first sample
  drive: Duration,
  drive_counts: Int,
  catch_rpm: F64,
  peak_rpm: F64,

  // The time since the last catch, or none if this is the first since the wheel was stopped.
  period: Duration?,
}

pub fn Stroke.per_minute(self) -> F64? { 60.0 / (try @period).float_seconds() }

// The wheel at one reading. The speed has no sign here, so it doesn't matter which way round the
// lines are wired.
pub data Point { at: Duration, rpm: F64, position: Int }

// The ends of a rise in speed, which are the same point until the speed has risen at all.
pub data Rise { lowest: Point, highest: Point }

fn Rise.raised_by(self, point: Point) -> Rise {
  if point.rpm > @highest.rpm { Rise { ..self, highest: point } } else { self }
}

// How long it has gone without a new peak.
fn Rise.stall(self, point: Point) -> Duration { point.at - @highest.at }

// In the recovery, the latest rise isn't known to be a drive.
pub type Phase = stopped | recovery(Rise) | drive(Rise, Stage)

fn recovery_from(point: Point) -> Phase { :recovery(Rise { lowest: point, highest: point }) }

// How far a drive has got. After a hard pull the smoothed speed goes on creeping up, and
// the next pull may come before a plateau has passed. But no pull that has been steep is flat again
// until it's over, so a drive that has levelled off ends at the next reading.
pub type Stage = light | hard | level

// What the detector made of the latest reading.
pub type Trend =
  | stopped
  | lowest             // If a drive comes before the next of these, this is its catch.
  | undecided          // The speed is above its lowest, but that isn't known to be a drive.
  | driving(Duration)  // with the time of the highest speed so far

pub type StrokeDetector {
  swing_rpm: F64 where it >= 0.0,
  swing_fraction: F64,
  plateau: Duration where it > 0s,
  slope_ticks: F64,
  phase: Phase = :stopped,
  pub readonly count: Int = 0,
  last_catch_at: Duration? = none,

  // It's restarted as each drive begins and ends.
  trail: Trail,
}
  claim if @phase is :drive(rise, _) { rise.highest.rpm > rise.lowest.rpm + @swing(rise.lowest) }

pub spec fn StrokeDetector.model(self) -> Detector {
  Detector {
    swing_rpm: @swing_rpm,
    swing_fraction: @swing_fraction,
    plateau: @plateau,
    slope_ticks: @slope_ticks,
    phase: @phase,
    strokes: @count,
    last_catch_at: @last_catch_at,
    trail: @trail,
  }
}

pub fn StrokeDetector.new(settings: Settings) -> StrokeDetector {
  StrokeDetector {
    swing_rpm: settings.swing_rpm,
    swing_fraction: settings.swing_fraction,
    plateau: settings.plateau,
    slope_ticks: F64(ticks_in(slope_time(settings.plateau), settings.timer_hertz)),
    trail: Trail(settings),
  }
}

// Takes a point, the speed that was measured there, and the total of faults so far.
// Returns a stroke as soon as its drive is seen to be over.
pub fn StrokeDetector.push(edit self, point: Point, measured: Measurement, faults: Int) -> Stroke? {
  claim identical((@model(), result), (old self).model().seen_at(point, measured, faults))

  // A stroke comes only from a drive, and ends that drive, so none is counted twice or dropped.
  claim (result is not none) == (old @phase is :drive(_, _) and @phase is not :drive(_, _))
  claim @count == old @count + if result is none { 0 } else { 1 }
  claim if result is some(stroke) { stroke.number == @count }

  // A wheel that isn't speeding up never starts a drive.
  claim if old @phase is :stopped
      or (old @phase is :recovery(rise) and point.rpm <= rise.lowest.rpm) {
    @phase is :recovery(fresh) and identical(fresh.lowest, point)
  }

  @trail.add(measured, faults)
  match @phase {
    :stopped => @phase = recovery_from(point)
    :recovery(rise) => @follow_recovery(rise.raised_by(point), point)
    :drive(rise, stage) => return @follow_drive(rise, stage, point)
  }

  none
}

// The wheel has stopped. Returns the stroke that this cut short, if there was one.
pub fn StrokeDetector.stop(edit self) -> Stroke? {
  claim identical((@model(), result), (old self).model().stopped())
  claim (result is not none) == (old @phase is :drive(_, _)) and @phase is :stopped
  claim @count == old @count + if result is none { 0 } else { 1 }
  claim if result is some(stroke) { stroke.number == @count }

  stroke = if @phase is :drive(rise, _) { some(@count_stroke(rise)) } else { none }
  (@phase, @last_catch_at) = (:stopped, none)
  @trail.clear()
  stroke
}

pub fn StrokeDetector.trend(self) -> Trend {
  // The monitor's claims use this to say whether the driver is in a drive.
  claim (result is :driving(_)) == (@phase is :drive(_, _))

  match @phase {
    :stopped => :stopped
    :recovery(rise) => if rise.highest.rpm > rise.lowest.rpm { :undecided } else { :lowest }
    :drive(rise, _) => :driving(rise.highest.at)
  }
}

// A rise becomes a drive once it's over a swing, and the trail shows that it's real. If it stalls
// for a plateau first, that pull was too light for a stroke, and the next has a catch of its own.
inline fn StrokeDetector.follow_recovery(edit self, rise: Rise, point: Point) {
  if point.rpm <= rise.lowest.rpm or rise.stall(point) >= @plateau {
    @phase = recovery_from(point)
  } else if @is_swing(rise) and @trail.has_sped_up() {
    @phase = :drive(rise, @stage_after(:light, point))
    @trail.restart()
  } else {
    @phase = :recovery(rise)
  }
}

// The point that ends a drive begins the recovery, so it's no part of the stroke.
inline fn StrokeDetector.follow_drive(
  edit self,
  rise: Rise,
  stage: Stage,
  point: Point,
) -> Stroke? {
  proved require @is_swing(rise)

  raised = rise.raised_by(point)
  if stage == :level or @has_fallen(raised, point) or @has_stalled(raised, point) {
    @phase = recovery_from(point)
    @trail.restart()
    return @count_stroke(rise)
  }

  @phase = :drive(raised, @stage_after(stage, point))
  none
}

// The least change from a speed that isn't taken for noise.
fn StrokeDetector.swing(self, from: Point) -> F64 { max(@swing_rpm, from.rpm * @swing_fraction) }

fn StrokeDetector.is_swing(self, rise: Rise) -> Bool {
  rise.highest.rpm > rise.lowest.rpm + @swing(rise.lowest)
}

fn StrokeDetector.has_fallen(self, rise: Rise, point: Point) -> Bool {
  point.rpm < rise.highest.rpm - @swing(rise.highest) and @trail.has_slowed()
}

// A slow wheel has so little drag that it may hardly fall before the next pull, so a pull also ends
// when the speed has stopped rising for long enough.
fn StrokeDetector.has_stalled(self, rise: Rise, point: Point) -> Bool {
  stall = rise.stall(point)
  stall >= @plateau and (stall >= @plateau * jumpy_plateaus or not @trail.has_dip(@swing(point)))
}

// Without `inline`, long buffers are about 1% slower.
inline fn StrokeDetector.stage_after(self, stage: Stage, point: Point) -> Stage {
  claim result == @model().staged(stage, point)

  match stage {
    :light if @is_steep(point) => :hard
    :hard if @is_flat(point) => :level
    else => stage
  }
}

// Only the gain that isn't in doubt counts. It may reach back before the drive was recognized.
fn StrokeDetector.is_steep(self, point: Point) -> Bool {
  change = @trail.change_over(@slope_ticks) else return false
  change.gain - change.doubt > max(@swing(point) * steep_swings, change.doubt * steep_doubts)
}

// This looks at the drive alone, since the recovery before it was flat too.
fn StrokeDetector.is_flat(self, point: Point) -> Bool {
  change = @trail.fresh_change_over(@slope_ticks) else return false
  change.gain < @swing(point) * flat_swings
}

fn StrokeDetector.count_stroke(edit self, rise: Rise) -> Stroke {
  Rise { lowest, highest } = rise
  period = @last_catch_at.map(at => lowest.at - at)
  @last_catch_at = lowest.at
  @count += 1
  counts = Int.of((i128(highest.position) - lowest.position).abs())
    else panic("a drive is under 2^63 counts")
  Stroke {
    number: @count,
    catch_at: lowest.at,
    drive: highest.at - lowest.at,
    drive_counts: counts,
    catch_rpm: lowest.rpm,
    peak_rpm: highest.rpm,
    period,
  }
}
