// Lemmas about the model's runs: how stamps give times, and what a stretch with no news does.

import ../flywheel { Report }
import ../model { Meter, Model, counts_in }
import ../quadrature { Lines, lines_at, step_between }
import ../run { Run, Track, track_of }
import ../timer { Timer, ticks_between }

pub proof fn time_never_falls(run: Run, from: Int, to: Int) {
  require from <= to
  decreases to - from
  claim run.time(from) <= run.time(to)

  if from < to { time_never_falls(run, from, to - 1) }
}

// Whether the timer shows this stamp at this time.
spec fn shows(timer: Timer, time: Int, stamp: u32) -> Bool {
  (timer.first_count + time - stamp).floor_mod(timer.period()) == 0
}

proof fn stamp_gives_gap(timer: Timer, time: Int, later: Int, stamp: u32) {
  require shows(timer, later, stamp), 0 <= later - time <= timer.mask
  claim (stamp - timer.first_count - time).floor_mod(timer.period()) == later - time
}

proof fn stamp_stands_for_time(timer: Timer, time: Int, stamp: u32, later: u32) {
  require shows(timer, time, stamp)
  claim (Int(later) - stamp).floor_mod(timer.period())
    == (later - timer.first_count - time).floor_mod(timer.period())
}

pub proof fn true_gap(timer: Timer, time: Int, later: Int, stamp: u32) {
  require stamp == (timer.first_count + later).floor_mod(timer.period())
  require 0 <= later - time < timer.period()
  claim (stamp - timer.first_count - time).floor_mod(timer.period()) == later - time
}

// A timer can jump straight to any sample that's within a period of it.
pub proof fn count_at_sample(run: Run, timer: Timer, from: Int, index: Int) {
  require timer.is_same_as(run.timer), timer.now() == run.time(from)
  require 0 <= from <= index + 1, 0 <= index, run.time(index + 1) - run.time(from) <= timer.mask
  claim timer.count_at(run.stamp(index)) == timer.first_count + run.time(index + 1)

  stamp_gives_gap(run.timer, run.time(from), run.time(index + 1), run.stamp(index))
}

// Two stamps that are within a period of each other differ by the time between them.
pub proof fn stamps_give_gap(run: Run, earlier: Int, later: Int) {
  require 0 <= earlier <= later, run.time(later + 1) - run.time(earlier + 1) <= run.timer.mask
  claim (run.stamp(later) -% run.stamp(earlier)) & run.timer.mask
    == run.time(later + 1) - run.time(earlier + 1)

  stamp_stands_for_time(run.timer, run.time(earlier + 1), run.stamp(earlier), run.stamp(later))
  stamp_gives_gap(run.timer, run.time(earlier + 1), run.time(later + 1), run.stamp(later))
  prove ticks_between(run.stamp(earlier), run.stamp(later), run.timer.mask)
    == run.time(later + 1) - run.time(earlier + 1)
}

pub proof fn sample_follows_track(model: Model, now: Int, lines: Lines) {
  claim track_of(model.sample(now, lines).0) == track_of(model).next(now, lines)
  claim model.sample(now, lines).1.step == step_between(model.lines, lines)
  claim model.sample(now, lines).0.illegal_steps
    == model.illegal_steps + Int(step_between(model.lines, lines) == :illegal)
}

pub proof fn run_follows_track(run: Run, count: Int) {
  require count >= 0
  decreases count
  claim track_of(run.after(count)) == run.track(count)

  if count > 0 { run_follows_track(run, count - 1) }
}

pub proof fn one_count(before: Lines, after: Lines, from: Int, to: Int) {
  require before == lines_at(from), after == lines_at(to), -1 <= to - from <= 1
  claim step_between(before, after) != :illegal
  claim counts_in(step_between(before, after)) == to - from
}

// The model once it has come to this track, by samples that had no news.
pub spec fn quietly(model: Model, track: Track) -> Model {
  crossed = track.position
    + Int(track.heading == :back)
    - (model.position + Int(model.meter.heading == :back))
  edges = if model.meter.is_gap_sound { crossed } else { 0 }
  meter = model.meter.skipped(track.heading, edges, track.last_edge_at)
  Model { ..model, now: track.now, lines: track.lines, position: track.position, meter }
}

// When a new edge would complete a reading.
pub spec fn reading_time(meter: Meter) -> Int {
  meter.last_edge_at - meter.ticks + meter.ticks_needed()
}

// Whether the wheel can't be seen to stop until after this time.
pub spec fn runs_until(meter: Meter, time: Int) -> Bool {
  not meter.is_silent(time) or identical(meter, Meter {
    tuning: meter.tuning,
    heading: meter.heading,
    last_edge_at: meter.last_edge_at,
  })
}

proof fn quiet_sample(model: Model, now: Int, lines: Lines) {
  spec step = step_between(model.lines, lines)

  require step != :illegal, not model.is_lapse_until(now), runs_until(model.meter, now)
  require if model.meter.is_new_edge(step) {
    model.meter.is_gap_sound and now < reading_time(model.meter)
  }

  spec position = model.position + counts_in(step)
  spec after = Model { ..model, now, lines, position, meter: model.meter.moved(now, step) }
  claim identical(model.sample(now, lines), (after, Report { step }))
}

// Samples have no news if none is illegal or late, the wheel doesn't stop, and no edge is due.
pub proof fn quiet_stretch(run: Run, model: Model, from: Int, to: Int) {
  require 0 <= from <= to, identical(model, run.after(from)), track_of(model) == run.track(from)
  require model.meter.last_edge_at <= model.now, runs_until(model.meter, run.time(to))
  require not model.meter.is_gap_sound or model.meter.heading is :forward | :back
  require every i in from..to {
    run.step(i) != :illegal
      and not run.is_after_lapse(i)
      and if run.is_new_edge(i) {
        model.meter.is_gap_sound and run.time(i + 1) < reading_time(model.meter)
      }
  }

  decreases to - from
  claim identical(run.after(to), quietly(model, run.track(to)))
  claim identical(run.news(to), run.news(from))
  claim model.meter.last_edge_at <= run.track(to).last_edge_at <= run.time(to)
  claim if model.meter.is_gap_sound {
    run.track(to).heading is :forward | :back
  } else {
    run.track(to).last_edge_at == model.meter.last_edge_at
  }

  if from < to {
    quiet_stretch(run, model, from, to - 1)
    quiet_sample(quietly(model, run.track(to - 1)), run.time(to), run.lines_at(to - 1))
  }
}
