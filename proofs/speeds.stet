// Lemmas for speed_laws.stet.

part of speed_laws

// What's true of the model between any two samples.
spec fn is_sane(model: Model, first: Model) -> Bool {
  meter = model.meter
  identical(meter.tuning, first.meter.tuning)
    and model.hertz == first.hertz
    and meter.tuning.window >= 1
    and meter.ticks >= 0
    and 0 <= meter.last_edge_at <= model.now
    and 0 <= model.average.memory <= model.average.time_constant
    and (not meter.is_gap_sound or meter.heading is :forward | :back)
    and (meter.mode != :stopped or (meter.rpm == 0.0 and model.average.rpm == 0.0))
}

proof fn sample_is_sane(model: Model, first: Model, now: Int, lines: Lines) {
  require is_sane(model, first), now >= model.now
  claim is_sane(model.sample(now, lines).0, first)
}

// Puts what's known of one sample in terms of the model's parts.
proof fn open_sample(run: Run, settings: Settings, index: Int) {
  require is_new(run, settings), index >= 0
  decreases index

  spec (before, after) = (run.after(index), run.after(index + 1))
  spec sampled = before.metered(run.time(index + 1), run.step(index))
  claim is_sane(before, run.start) and is_sane(after, run.start)
  claim track_of(before) == run.track(index) and track_of(after) == run.track(index + 1)
  claim before.now <= after.now and identical(after.meter, sampled.0)
  claim if sampled.1 is some(measured) {
    identical(after.average, before.average.added(measured))
      and run.report(index).reading is some(reading)
      and identical((reading.rpm, reading.smoothed_rpm), (measured.rpm, after.average.rpm))
      and reading.mode == measured.mode
      and reading.at == duration_of(narrow(after.now), settings.timer_hertz)
  } else {
    run.report(index).reading is none and identical(after.average, before.average)
  }

  if index > 0 { open_sample(run, settings, index - 1) } else { unfold run.after(0) }
  sample_is_sane(before, run.start, run.time(index + 1), run.lines_at(index))
}

proof fn ticks_last(ticks: Int, duration: Duration, settings: Settings) {
  require duration >= 0s, ticks < Int.max_value()
  claim (ticks >= ticks_in(duration, settings.timer_hertz)) == lasts(ticks, duration, settings)
}

// The most new edges that a span which is long enough can take to give a reading.
spec fn edges_left(meter: Meter) -> Int {
  4 - meter.counts.abs() % 4 + if meter.mode == :counting { 0 } else { 4 }
}

proof fn edge_brings_reading_nearer(meter: Meter, now: Int, step: Step) {
  spec (after, measured) = (meter.sample(now, step).0, meter.sample(now, step).1)

  require meter.is_gap_sound, meter.is_new_edge(step), not meter.is_silent(now), measured is none
  require after.ticks >= meter.ticks_needed()

  claim edges_left(after) < edges_left(meter)
}

// If it were never read, the span would grow past a window, and then run out of edges.
proof fn span_grows(run: Run, settings: Settings, first: Int, second: Int, to: Int, taken: Int) {
  require is_new(run, settings), 0 <= first < second < to, run.time(to) < Int.max_value()
  require run.is_new_edge(first), run.is_new_edge(second)
  require not run.is_after_lapse(first), keeps_turning(run, settings, first + 1, to)
  require lasts(run.time(second + 1) - run.time(first + 1), settings.window, settings)
  require run.time(second + 1) - run.time(first + 1) >= 200
  require first < taken <= to, every i in first + 1..to { not has_speed(run, i) }
  decreases taken

  spec meter = run.after(taken).meter
  claim meter.is_gap_sound and meter.ticks >= meter.last_edge_at - run.time(first + 1)
  claim if taken > second {
    meter.ticks >= max(meter.tuning.window, 200)
      and new_edges(run, second + 1, taken) + edges_left(meter) <= 7
  }

  open_sample(run, settings, taken - 1)
  if taken > first + 1 {
    span_grows(run, settings, first, second, to, taken - 1)
    open_sample(run, settings, first)
    time_never_falls(run, taken, to)
    time_never_falls(run, second + 1, to)
    prove run.step(taken - 1) != :illegal and not has_speed(run, taken - 1)
    ticks_last(silence(run, taken - 1), settings.stop_after, settings)
    ticks_last(run.time(second + 1) - run.time(first + 1), settings.window, settings)
    if taken > second and run.is_new_edge(taken - 1) {
      edge_brings_reading_nearer(run.after(taken - 1).meter, run.time(taken), run.step(taken - 1))
    }
  }
}

proof fn span_is_the_wheels(run: Run, settings: Settings, counts: [Int], taken: Int) {
  require is_new(run, settings), is_wheel(run, counts), 0 <= taken < counts.size
  require has_no_lapse(run, taken)
  decreases taken

  spec (meter, from) = (run.after(taken).meter, span_start(run, taken))
  claim if meter.is_gap_sound {
    0 <= from < taken
      and run.is_new_edge(from)
      and meter.ticks == meter.last_edge_at - run.time(from + 1)
      and meter.counts == counts[taken] + Int(meter.heading == :back) - edge_at(counts, from)
  } else {
    meter.counts == 0 and meter.ticks == 0
  }

  if taken > 0 {
    span_is_the_wheels(run, settings, counts, taken - 1)
    open_sample(run, settings, taken - 1)
    one_count(run.after(taken - 1).lines, run.lines_at(taken - 1), counts[taken - 1], counts[taken])
  }
}

proof fn span_goes_one_way(run: Run, settings: Settings, counts: [Int], way: Step, taken: Int) {
  require is_new(run, settings), is_wheel(run, counts), 0 <= taken < counts.size
  require has_no_lapse(run, taken)
  require every i in span_start(run, taken) + 1..taken {
    if run.is_new_edge(i) { run.step(i) == way }
  }

  decreases taken

  spec turned = run.after(taken).meter.counts
  claim if way == :forward { turned >= 0 } else { turned <= 0 }

  span_is_the_wheels(run, settings, counts, taken)
  if taken > 0 {
    span_is_the_wheels(run, settings, counts, taken - 1)
    open_sample(run, settings, taken - 1)
    if span_start(run, taken) < taken - 1 {
      span_goes_one_way(run, settings, counts, way, taken - 1)
    }
  }
}

proof fn mean_has_sign(settings: Settings, counts: Int, ticks: Int) {
  require ticks > 0

  spec rpm = mean_rpm(settings, counts, ticks)
  claim rpm.abs() <= 1e41 and (rpm > 0.0) == (counts > 0) and (rpm < 0.0) == (counts < 0)

  spec unit = 60.0 * F64(settings.timer_hertz) / F64(settings.counts_per_turn)
  prove 1e-18 <= unit <= 1e21
  prove 1.0 <= F64(narrow(ticks)) <= 1e19
  if counts > 0 {
    prove 1.0 <= F64(narrow(counts)) <= 1e19
    prove 1e-38 <= rpm <= 1e41
  } else if counts == 0 {
    zero_over(unit, F64(narrow(ticks)))
  }
}

proof fn zero_over(unit: F64, ticks: F64) {
  require 1e-18 <= unit <= 1e21, 1.0 <= ticks <= 1e19
  claim unit * 0.0 / ticks == 0.0
}

proof fn average_is_between(average: Average, measured: Measurement) {
  require average.memory >= 0, average.rpm.abs() <= 1e50
  require measured.mode != :stopped, measured.ticks >= 1, measured.rpm.abs() <= 1e50
  claim is_between(average.added(measured).rpm, average.rpm, measured.rpm)

  spec (past, ticks) = (F64(narrow(average.memory)), F64(measured.ticks))
  spec weight = ticks / (past + ticks)
  mix_is_between(average.rpm, measured.rpm, weight)
}

proof fn mix_is_between(one: F64, other: F64, weight: F64) {
  require one.abs() <= 1e50, other.abs() <= 1e50, 0.0 <= weight <= 1.0
  claim is_between(one * (1.0 - weight) + other * weight, one, other) by {
    cases one <= other, one >= 0.0, other >= 0.0
  }
}

proof fn no_drive_begins(run: Run, settings: Settings, from: Int, to: Int, taken: Int) {
  require is_new(run, settings), -1 <= from < taken <= to
  require from == -1 or run.report(from).stroke is not none
  require never_rises(run, settings, max(from, 0), to)
  decreases taken

  spec phase = run.after(taken).detector.phase
  claim phase is not :drive(_, _)
  claim if phase is :recovery(Rise { lowest, highest }) {
    not is_swing(lowest.rpm, highest.rpm, settings) and every j in taken..to {
      if has_speed(run, j) { not is_swing(lowest.rpm, smoothed_at(run, j), settings) }
    }
  }

  if taken > 0 { open_detector(run, settings, taken - 1) } else { unfold run.after(0) }
  if taken > from + 1 { no_drive_begins(run, settings, from, to, taken - 1) }
}

// What one sample can do to the stroke detector.
proof fn open_detector(run: Run, settings: Settings, index: Int) {
  require is_new(run, settings), index >= 0
  decreases index

  spec (before, after) = (run.after(index).detector, run.after(index + 1).detector)
  claim identical(
    (after.swing_rpm, after.swing_fraction),
    (settings.swing_rpm, settings.swing_fraction),
  )
  claim if run.report(index).stroke is not none {
    before.phase is :drive(_, _) and after.phase is not :drive(_, _)
  }

  claim if after.phase is :recovery(Rise { lowest, highest }) {
    is_raised = has_speed(run, index) and identical(highest.rpm, smoothed_at(run, index))
    (is_raised and identical(lowest, highest))
      or (before.phase is :recovery(Rise { lowest: kept, highest: peak })
        and identical(kept, lowest)
        and (is_raised or identical(peak, highest)))
  }

  claim if after.phase is :drive(_, _) and before.phase is not :drive(_, _) {
    has_speed(run, index)
      and before.phase is :recovery(Rise { lowest, highest })
      and (is_swing(lowest.rpm, smoothed_at(run, index), settings)
        or is_swing(lowest.rpm, highest.rpm, settings))
  }

  if index > 0 { open_detector(run, settings, index - 1) }
}

// The lowest and highest points of the latest rise, whether or not that's a drive.
spec fn rise_of(phase: Phase) -> (Point, Point)? {
  match phase {
    :stopped => none
    :recovery(rise) | :drive(rise, _) => (rise.lowest, rise.highest)
  }
}

// The time of the last of some samples, as a reading would give it.
spec fn time_after(run: Run, settings: Settings, taken: Int) -> Duration {
  duration_of(narrow(max(run.time(taken), 0)), settings.timer_hertz)
}

proof fn clock_never_falls(run: Run, settings: Settings, from: Int, to: Int) {
  require 0 <= from <= to
  claim time_after(run, settings, from) <= time_after(run, settings, to)
}

// What one sample can do to the latest rise: begin a new one, raise it, or leave it be.
proof fn open_rise(run: Run, settings: Settings, index: Int) {
  require is_new(run, settings), index >= 0
  decreases index

  spec (before, after) = (run.after(index).detector, run.after(index + 1).detector)
  spec (now, rpm) = (time_after(run, settings, index + 1), smoothed_at(run, index))
  claim after.plateau == settings.plateau
  claim if has_speed(run, index) { read_at(run, index) == now }
  claim if run.report(index).stroke is some(stroke) {
    rise_of(before.phase) is some((lowest, _)) and stroke.catch_at == lowest.at
  }

  claim if rise_of(after.phase) is some((lowest, highest)) {
    highest.at <= now
      and if has_speed(run, index) {
        not (rpm > highest.rpm)
          and (lowest.at == now
            or (rise_of(before.phase) is some((start, peak))
              and identical(start, lowest)
              and (rpm > peak.rpm
                or (identical(peak, highest) and now - peak.at < longest_stall(run, index)))))
      } else {
        identical(before.phase, after.phase)
      }
  }

  if index > 0 { open_rise(run, settings, index - 1) } else { unfold run.after(0) }
  open_sample(run, settings, index)
  clock_never_falls(run, settings, index, index + 1)
}

// A rise from before a lull sets no new peak in it, and so is over by its end.
proof fn lull_ends_the_rise(run: Run, settings: Settings, from: Int, to: Int, taken: Int) {
  require is_new(run, settings), 0 <= from < to, from < taken, is_lull(run, from, to)
  decreases taken

  spec began_at = read_at(run, from)
  claim if rise_of(run.after(taken).detector.phase) is some((lowest, highest)) {
    lowest.at >= began_at
      or (taken <= to and highest.at <= began_at and not (smoothed_at(run, from) > highest.rpm))
  }

  if taken > from + 1 { lull_ends_the_rise(run, settings, from, to, taken - 1) }
  open_rise(run, settings, from)
  open_rise(run, settings, taken - 1)
  clock_never_falls(run, settings, from + 1, taken)
}
