// What the model does with a whole buffer, for the claims of `feed`. None of this is built.

import ./flywheel { Report }
import ./model { Model, counts_in }
import ./quadrature { Lines, Step, step_between }
import ./timer { Timer }

// Some samples, with the model and the timer as they were before the first.
pub spec data Run { start: Model, timer: Timer, stamps: List<u32>, lines: List<Lines> }

pub spec fn Run.stamp(self, index: Int) -> u32 { @stamps.get(index) else 0 }

pub spec fn Run.lines_at(self, index: Int) -> Lines { @lines.get(index) else 0 }

// Whether these are its samples from an index on.
pub spec fn Run.has(self, from: Int, stamps: [u32], lines: [Lines]) -> Bool {
  0 <= from and stamps.size == lines.size and every k in 0..stamps.size {
    @stamp(from + k) == stamps[k] and @lines_at(from + k) == lines[k]
  }
}

// The time after some of the samples. Each comes less than a period after the one before it.
pub spec fn Run.time(self, count: Int) -> Int {
  decreases max(count, 0)

  if count <= 0 { return @start.now }
  before = @time(count - 1)
  before + (@stamp(count - 1) - @timer.first_count - before).floor_mod(@timer.period())
}

// The model after some of the samples.
pub spec fn Run.after(self, count: Int) -> Model {
  opaque

  decreases max(count, 0)

  if count <= 0 { return @start }
  @after(count - 1).sample(@time(count), @lines_at(count - 1)).0
}

pub spec fn Run.report(self, index: Int) -> Report {
  opaque

  @after(index).sample(@time(index + 1), @lines_at(index)).1
}

pub spec data News { index: Int, report: Report }

// A receiver has to be told of each illegal step, each lapse and each reading.
pub spec fn is_news(report: Report) -> Bool {
  report.step == :illegal or report.is_after_lapse or report.reading is not none
}

// What it has to be told of some of the samples.
pub spec fn Run.news(self, count: Int) -> [News] {
  opaque

  decreases max(count, 0)

  if count <= 0 { return [] }
  report = @report(count - 1)
  if not is_news(report) { return @news(count - 1) }
  @news(count - 1) + [News { index: count - 1, report }]
}

// How far `feed` has got through a run, and what it has told its receiver.
pub spec data Journal { run: Run, taken: Int = 0, told: List<News> = [] }

pub spec fn Journal.at(self, taken: Int) -> Journal { Journal { ..self, taken } }

// Whether the last sample that was taken is the last that the receiver was told of.
pub spec fn Journal.ends_at_news(self) -> Bool {
  @told.last() is some(news) and news.index == @taken - 1
}

// The part of the model that follows from the steps alone, whatever readings there are.
pub spec data Track {
  now: Int,
  longest_gap: Int,
  lines: Lines,
  position: Int,
  heading: Step,
  last_edge_at: Int,
}

pub spec fn track_of(model: Model) -> Track {
  Track {
    now: model.now,
    longest_gap: model.longest_gap,
    lines: model.lines,
    position: model.position,
    heading: model.meter.heading,
    last_edge_at: model.meter.last_edge_at,
  }
}

pub spec fn Track.next(self, now: Int, lines: Lines) -> Track {
  step = step_between(@lines, lines)
  is_move = step is :forward | :back
  Track {
    now,
    longest_gap: @longest_gap,
    lines,
    position: @position + counts_in(step),
    heading: if is_move { step } else { @heading },
    last_edge_at: if is_move and step == @heading { now } else { @last_edge_at },
  }
}

pub spec fn Run.track(self, count: Int) -> Track {
  decreases max(count, 0)
  claim result.now == @time(count) and result.longest_gap == @start.longest_gap

  if count <= 0 { return track_of(@start) }
  @track(count - 1).next(@time(count), @lines_at(count - 1))
}

pub spec fn Run.step(self, index: Int) -> Step {
  step_between(@track(index).lines, @lines_at(index))
}

pub spec fn Run.is_after_lapse(self, index: Int) -> Bool {
  @time(index + 1) - @time(index) > @start.longest_gap
}

pub spec fn Run.is_new_edge(self, index: Int) -> Bool {
  @step(index) is :forward | :back and @step(index) == @track(index).heading
}
