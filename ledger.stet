// Divides the readings into strokes and rests, and keeps the totals.
//
// A catch is only recognized some readings after it happened. So the ledger keeps the totals as
// they were at the latest reading that may be one, and a summary is the difference between the
// totals at its two ends. That way nothing that has been counted is ever taken back.

must only panic explicitly

import math { tau }

import ./drag { Recovery, longest_recovery }
import ./figures { DragFactor, Rowed, Setup, Summary, Total, metres_per_radian }
import ./settings { Settings }

// How far things had got at one reading, since the first sample. The counts are those that the
// wheel has turned in either direction.
pub data Mark { at: Duration = 0s, counts: Total = 0, illegal_steps: Total = 0 }

// What the stroke detector made of a reading.
pub type Trend =
  | stopped
  | lowest             // If a drive comes before the next of these, this is its catch.
  | undecided          // The speed is above its lowest, but not by a swing.
  | driving(Duration)  // with the time of the highest speed so far

pub type Activity = resting | driving | recovering

// A reading at which one stroke may end and another begin.
type Boundary { mark: Mark = Mark {}, totals: Rowed = Rowed {} }

pub type Ledger {
  radians_per_count: F64,
  inertia: F64,
  pub readonly drag_factor: DragFactor,
  pub readonly activity: Activity = :resting,
  pub readonly summaries: Size = 0,

  // The totals, and the reading that they go up to.
  pub readonly totals: Rowed = Rowed {},
  counted: Mark = Mark {},

  // Where the latest stroke began and peaked, and where the next one would begin.
  start: Boundary = Boundary {},
  peak_at: Duration = 0s,
  next_start: Boundary = Boundary {},
  recovery: Recovery = Recovery(),
}

pub fn Ledger.new(settings: Settings, setup: Setup) -> Ledger {
  Ledger {
    radians_per_count: tau / F64(settings.counts_per_turn),
    inertia: setup.inertia,
    drag_factor: setup.drag_factor,
  }
}

// Takes the next reading, and returns the summary of a stroke whose end it shows.
pub fn Ledger.add(edit self, mark: Mark, trend: Trend) -> Summary? {
  var summary: Summary? = none
  if trend is :driving(peak_at) {
    if @activity == :recovering { summary = @summarize(@next_start) }
    if @activity == :resting { @counted = @next_start.mark }
    if @activity != :driving { @start = @next_start }
    (@activity, @peak_at) = (:driving, peak_at)
  } else if @activity == :driving {
    @activity = :recovering
  }

  // With a long enough plateau, a drive can be overdue too. Then only a higher peak adds to it.
  if @activity != :resting and not @is_overdue() { @count_to(mark) }

  if @activity == :recovering and (trend is :stopped or @is_overdue()) {
    // A catch that's placed before this end counts from here.
    @next_start = @boundary_at(@counted)
    summary = @summarize(@next_start)
    @activity = :resting
  }

  if trend is :lowest { @next_start = @boundary_at(mark) }

  // The wheel had turned this reading's radians before the report, so they had the old factor.
  if summary is some(reported) { @drag_factor = reported.drag_factor }
  summary
}

fn Ledger.is_overdue(self) -> Bool { @counted.at - @peak_at >= longest_recovery }

fn Ledger.boundary_at(self, mark: Mark) -> Boundary { Boundary { mark, totals: @totals } }

fn Ledger.count_to(edit self, mark: Mark) {
  radians = F64(mark.counts - @counted.counts) * @radians_per_count
  time = mark.at - @counted.at
  @totals.metres += radians * metres_per_radian(@drag_factor)
  @totals.time += time
  if mark.at == @peak_at {
    @recovery.restart()
  } else {
    @recovery.add(time, radians, mark.illegal_steps != @counted.illegal_steps)
  }

  @counted = mark
}

fn Ledger.summarize(edit self, end: Boundary) -> Summary {
  recovery = end.mark.at - @peak_at
  measured = @recovery.drag_factor(recovery, @inertia)
  @summaries += 1
  Summary {
    number: @summaries,
    rowed: end.totals.since(@start.totals),
    recovery,
    illegal_steps: end.mark.illegal_steps - @start.mark.illegal_steps,
    drag_factor: measured else @drag_factor,
    is_measured: measured is not none,
  }
}
