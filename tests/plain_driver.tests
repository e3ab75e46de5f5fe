// The driver as it would be with no thought for speed, for tests to compare the real one with. It
// takes every sample in full, and shares no code with the package, apart from the records that it's
// given and gives back.

import flywheel { Lines, Mode, Reading, Report, Settings, Step, Stroke }

data Point { at: Duration, rpm: F64, position: Int }
data Tally { ticks: Int = 0, turned: F64 = 0.0, faults: Int = 0 }
data Change { gain: F64, doubt: F64, ticks: Int }

pub data PlainDriver {
  settings: Settings,
  stamp: u32,
  lines: Lines,
  now: Int = 0,
  position: Int = 0,
  illegal_steps: Int = 0,
  lapses: Int = 0,

  heading: Step = :still,
  last_edge_at: Int = 0,
  is_gap_sound: Bool = false,
  span_counts: Int = 0,
  span_ticks: Int = 0,
  mode: Mode = :stopped,
  rpm: F64 = 0.0,

  smoothed_rpm: F64 = 0.0,
  memory: Int = 0,

  // The lowest and highest points of the latest rise, unless the wheel is stopped.
  rise: (Point, Point)? = none,
  is_driving: Bool = false,
  is_hard: Bool = false,
  is_level: Bool = false,
  last_catch_at: Duration? = none,
  stroke_count: Int = 0,

  // The readings' ticks, and their speeds times their ticks, added up since the last stop. The
  // first fresh tally is the one before the latest drive began or ended.
  tallies: List<Tally> = [Tally {}],
  first_fresh: Int = 0,
}

pub fn PlainDriver.push(edit self, stamp: u32, lines: Lines) -> Report {
  gap = (Int(stamp) - @stamp).floor_mod(1 << @settings.timer_bits)
  step = step_between(@lines, lines)
  (@now, @stamp, @lines) = (@now + gap, stamp, lines)
  is_after_lapse = @settings.sample_period is some(period) and gap > @ticks_in(period + period)
  if is_after_lapse { (@lapses, @is_gap_sound) = (@lapses + 1, false) }
  report = @take_step(step)
  if is_after_lapse { @is_gap_sound = false }
  Report { ..report, is_after_lapse }
}

fn PlainDriver.take_step(edit self, step: Step) -> Report {
  var report = Report { step }
  if @now - @last_edge_at >= @ticks_in(@settings.stop_after) { report = @stop(step) }
  if step == :illegal {
    (@illegal_steps, @is_gap_sound) = (@illegal_steps + 1, false)
  }

  if step is :still | :illegal { return report }

  moved = if step == :forward { 1 } else { -1 }
  @position += moved
  if step != @heading {
    @heading = step
    return report
  }

  gap = @now - replace(edit @last_edge_at, @now)
  if not replace(edit @is_gap_sound, true) { return report }
  (@span_counts, @span_ticks) = (@span_counts + moved, @span_ticks + gap)
  @measure(step)
}

pub fn PlainDriver.elapsed(self) -> Duration {
  (@now.mul_div(1_000_000, @settings.timer_hertz, :floor) else Int.max_value()) * 1us
}

fn step_between(before: Lines, after: Lines) -> Step {
  quarter = [0, 3, 1, 2]
  steps: [Step; 4] = [:still, :forward, :illegal, :back]
  steps[(quarter[after] - quarter[before]).floor_mod(4)]
}

fn PlainDriver.ticks_in(self, duration: Duration) -> Int {
  duration.micros().mul_div(@settings.timer_hertz, 1_000_000, :ceiling) else Int.max_value()
}

fn PlainDriver.stop(edit self, step: Step) -> Report {
  (@is_gap_sound, @span_counts, @span_ticks) = (false, 0, 0)
  if @mode == :stopped { return Report { step } }

  stroke = @end_drive()
  (@mode, @rpm, @smoothed_rpm, @memory) = (:stopped, 0.0, 0.0, 0)
  (@rise, @last_catch_at, @first_fresh) = (none, none, 0)
  @tallies = [Tally { faults: @tallies[@tallies.size - 1].faults }]
  reading = Reading { at: @elapsed(), rpm: 0.0, smoothed_rpm: 0.0, mode: :stopped }
  Report { step, reading, stroke }
}

fn PlainDriver.measure(edit self, step: Step) -> Report {
  is_counting = @mode == :counting
  to_time = if @mode == :stopped { min(1ms, @settings.window) } else { 0s }
  needed = @ticks_in(if is_counting { @settings.window } else { to_time })
  if @span_ticks < needed or @span_ticks < 200 { return Report { step } }

  onward = if step == :forward { @span_counts } else { -@span_counts }
  if onward > 0 and onward % 4 != 0 { return Report { step } }

  unit_rpm = 60.0 * F64(@settings.timer_hertz) / F64(@settings.counts_per_turn)
  rpm = unit_rpm * F64(@span_counts) / F64(@span_ticks)
  if not is_counting and rpm.abs() >= @settings.count_from_rpm {
    @mode = :counting
    return Report { step }
  }

  mode: Mode = if is_counting { :counting } else { :timing }
  weight = F64(@span_ticks) / (F64(@memory) + F64(@span_ticks))
  @smoothed_rpm = @smoothed_rpm * (1.0 - weight) + rpm * weight
  @memory += min(@span_ticks, @ticks_in(@settings.smoothing) - @memory)
  @mode = if rpm.abs() <= @settings.time_from_rpm { :timing } else { mode }
  @tally(rpm, @span_ticks)
  (@rpm, @span_counts, @span_ticks) = (rpm, 0, 0)

  reading = Reading { at: @elapsed(), rpm, smoothed_rpm: @smoothed_rpm, mode }
  point = Point { at: reading.at, rpm: @smoothed_rpm.abs(), position: @position }
  Report { step, reading, stroke: @detect(point) }
}

fn PlainDriver.detect(edit self, point: Point) -> Stroke? {
  (lowest, last_highest) = @rise else (point, point)
  highest = if point.rpm > last_highest.rpm { point } else { last_highest }
  @rise = (lowest, highest)
  stalled = point.at - highest.at
  if not @is_driving {
    if point.rpm <= lowest.rpm or stalled >= @settings.plateau {
      @rise = (point, point)
    } else if highest.rpm > lowest.rpm + @swing(lowest)
        and @changes(@first_fresh).any(change => change.gain > change.doubt) {
      (@is_driving, @is_hard, @is_level) = (true, @is_steep(point), false)
      @first_fresh = @tallies.size - 2
    }

    return none
  }

  has_fallen = point.rpm < highest.rpm - @swing(highest)
    and @changes(@first_fresh).any(change => -change.gain > change.doubt)
  plateaus = if @has_dip(@swing(point)) { 3 } else { 1 }
  if not has_fallen and stalled < @settings.plateau * plateaus and not @is_level {
    @is_level =
      @is_hard and @lately(@first_fresh) is some(change) and change.gain < @swing(point) / 2.0
    @is_hard = @is_hard or @is_steep(point)
    return none
  }

  @rise = (lowest, last_highest)
  stroke = @end_drive()
  (@rise, @first_fresh) = ((point, point), @tallies.size - 2)
  stroke
}

fn PlainDriver.is_steep(self, point: Point) -> Bool {
  change = @lately(0) else return false
  change.gain > 3.0 * change.doubt and change.gain - change.doubt > 2.0 * @swing(point)
}

fn PlainDriver.lately(self, first: Int) -> Change? {
  @changes(first).filter(change => change.ticks >= @ticks_in(@settings.plateau * 4 / 3)).first()
}

fn PlainDriver.tally(edit self, rpm: F64, ticks: Int) {
  last = @tallies[@tallies.size - 1]
  if @tallies.size > 1 and last.ticks - @tallies[@tallies.size - 2].ticks < @ticks_in(10ms) {
    _ = @tallies.pop()
  }

  turned = last.turned + rpm.abs() * F64(ticks)
  @tallies.push(Tally { ticks: last.ticks + ticks, turned, faults: @illegal_steps + @lapses })
}

fn PlainDriver.rpm_between(self, from: Int, to: Int) -> F64 {
  (@tallies[to].turned - @tallies[from].turned) / F64(@tallies[to].ticks - @tallies[from].ticks)
}

// Each way to cut some of the last 64 tallies, from this one on, into two halves that end at the
// last.
fn PlainDriver.changes(self, first: Int) -> List<Change> {
  last = @tallies.size - 1
  hertz = F64(@settings.timer_hertz)
  blur = (@settings.sample_period else 40us).float_seconds() * hertz + 1.0
  List.filled_by(min(last - first, 63) / 2, i => {
    (start, middle) = (last - 2 * (i + 1), last - (i + 1))
    (before, after) = (@rpm_between(start, middle), @rpm_between(middle, last))
    doubt = [(start, middle), (middle, last)].sum(((from, to)) => {
      counts = if @tallies[to].faults > @tallies[from].faults { 1.6 } else { 0.4 }
      error = counts * 60.0 * hertz / F64(@settings.counts_per_turn) + max(before, after) * blur
      error / F64(@tallies[to].ticks - @tallies[from].ticks)
    })

    Change { gain: after - before, doubt, ticks: @tallies[last].ticks - @tallies[start].ticks }
  })
}

fn PlainDriver.has_dip(self, depth: F64) -> Bool {
  for to in max(@tallies.size - 62, 2)..@tallies.size - 1 {
    rpm = @rpm_between(to - 1, to)
    if @rpm_between(to - 2, to - 1) - rpm > depth and @rpm_between(to, to + 1) - rpm > depth {
      return true
    }
  }

  false
}

fn PlainDriver.swing(self, from: Point) -> F64 {
  max(@settings.swing_rpm, from.rpm * @settings.swing_fraction)
}

fn PlainDriver.end_drive(edit self) -> Stroke? {
  (lowest, highest) = try @rise
  if not replace(edit @is_driving, false) { return none }
  period = replace(edit @last_catch_at, lowest.at).map(at => lowest.at - at)
  @stroke_count += 1
  Stroke {
    number: @stroke_count,
    catch_at: lowest.at,
    drive: highest.at - lowest.at,
    drive_counts: (highest.position - lowest.position).abs(),
    catch_rpm: lowest.rpm,
    peak_rpm: highest.rpm,
    period,
  }
}
