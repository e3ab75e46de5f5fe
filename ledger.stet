// Divides the readings into strokes and rests, and keeps the totals.
//
// A catch is only recognized some readings after it happened. So the ledger keeps the totals as
// they were at the latest reading that may be one, and a summary is the difference between the
// totals at its two ends. That way nothing that has been counted is ever taken back.

must only panic explicitly

import math { tau }

import ./drag { Recovery, longest_recovery }
import ./figures { DragFactor, Rowed, Setup, Summary, Total, metres_per_radian }
import ./settings { Settings }
import ./strokes { Trend }

// How far things had got at one reading, since the first sample. The counts are those that the
// wheel has turned in either direction, and the faults are the illegal steps and the lapses.
pub data Mark { at: Duration = 0s, counts: Total = 0, illegal_steps: Total = 0, faults: Total = 0 }

pub type Activity =
  | resting
  | driving
  | recovering
  | cut_short  // The rower is resting, but finished during a drive that the detector is still in.

// A reading at which one stroke may end and another begin.
type Boundary { mark: Mark = Mark {}, totals: Rowed = Rowed {} }

pub type Ledger {
  radians_per_count: F64,
  inertia: F64,
  pub readonly drag_factor: DragFactor,
  pub readonly activity: Activity = :resting,
  pub readonly summaries: Size = 0,

  // The totals, and the reading that they go up to.
  pub readonly totals: Rowed = Rowed {},
  counted: Mark = Mark {},

  // Where the latest stroke began and peaked, and where the next one would begin.
  start: Boundary = Boundary {},
  peak_at: Duration = 0s,
  next_start: Boundary = Boundary {},
  recovery: Recovery = Recovery(),
}

pub fn Ledger.is_resting(self) -> Bool { @activity is :resting | :cut_short }

// Whether the detector was in a drive at the latest reading.
pub spec fn Ledger.is_in_drive(self) -> Bool { @activity is :driving | :cut_short }

// The strokes that have been recognized. Each has had its summary, unless it's still going on.
pub spec fn Ledger.strokes(self) -> Int { @summaries + Int(not @is_resting()) }

// The totals that the summaries so far go up to. During a rest, that's all of them.
pub spec fn Ledger.summarized(self) -> Rowed {
  if @is_resting() { @totals } else { @start.totals }
}

// Whether the ledger is fit to take a reading at this time and these counts, or any later one.
pub spec fn Ledger.is_ready(self, at: Duration, counts: Int) -> Bool {
  0.0 <= @radians_per_count <= 7.0
    and @counted.at <= at
    and @counted.counts <= counts
    and @next_start.mark.at <= at
    and @next_start.mark.counts <= counts
    and @totals.metres >= 0.0
    and @totals.time >= 0s
    and @start.totals.time >= 0s
    and @next_start.totals.time >= 0s
    and (not @is_resting() or identical(@next_start.totals, @totals))
}

pub fn Ledger.new(settings: Settings, setup: Setup) -> Ledger {
  claim result.is_ready(0s, 0) and result.strokes() == 0

  Ledger {
    radians_per_count: tau / F64(settings.counts_per_turn),
    inertia: setup.inertia,
    drag_factor: setup.drag_factor,
  }
}

// Takes the next reading, and returns the summary of a stroke whose end it shows.
//
// Its helpers are `inline`, which makes it too large to be inlined into the monitor. Otherwise,
// short buffers take 3% more instructions. A small change here can alter that, or slow `push`
// badly, and no test notices. So time both benches, with buffers of 1 too.
pub fn Ledger.add(edit self, mark: Mark, trend: Trend) -> Summary? {
  spec was = old self
  claim @is_in_drive() == (trend is :driving(_))
  claim if trend is :stopped { @activity == :resting }
  claim @strokes() == was.strokes() + Int(trend is :driving(_) and not was.is_in_drive())
  claim @has_factor_of(was, result)

  // Only a new stroke ends a rest, and only a finish cuts a drive short.
  claim if was.is_resting() and @strokes() == was.strokes() { @is_resting() }
  claim if @activity == :cut_short { was.activity == :cut_short }

  spec is_in_order = was.is_ready(mark.at, mark.counts)
  claim if is_in_order { @is_ready(mark.at, mark.counts) }
  claim if is_in_order { @has_grown_from(was) }
  claim if is_in_order { @accounts_for(was, result) }

  var summary: Summary? = none
  match (@activity, trend) {
    (:resting, :driving(_)) => @end_rest(mark)
    (:recovering, :driving(_)) => summary = @end_recovery(mark)
    (:driving, :driving(peak_at)) => @follow_drive(mark, peak_at)
    (:cut_short, :driving(_)) => {}
    (:driving | :recovering, _) => summary = @follow_recovery(mark, trend is :stopped)
    (:resting | :cut_short, _) => @activity = :resting
  }

  if trend is :lowest { @next_start = @boundary_at(mark) }

  // The wheel had turned this reading's radians before the report, so they had the old factor.
  if summary is some(reported) { @drag_factor = reported.drag_factor }
  summary
}

// The rest up to the catch adds nothing.
inline fn Ledger.end_rest(edit self, mark: Mark) {
  @counted = @next_start.mark
  @begin_stroke(mark)
}

inline fn Ledger.end_recovery(edit self, mark: Mark) -> Summary {
  summary = @summarize(@next_start)
  @begin_stroke(mark)
  summary
}

// A drive may be recognized after its peak, but the recovery can only be followed from this
// reading. So that's taken for the peak, until there's a later one.
inline fn Ledger.begin_stroke(edit self, mark: Mark) {
  (@activity, @start, @peak_at) = (:driving, @next_start, mark.at)
  @count_to(mark)
}

// With a long enough plateau, a drive can be overdue too. Then only a higher peak adds to it.
inline fn Ledger.follow_drive(edit self, mark: Mark, peak_at: Duration) {
  @peak_at = max(@peak_at, peak_at)
  if not @is_overdue() { @count_to(mark) }
}

// The stroke ends here if the wheel has stopped, or if the next catch is overdue.
inline fn Ledger.follow_recovery(edit self, mark: Mark, is_stopped: Bool) -> Summary? {
  if not @is_overdue() { @count_to(mark) }
  if is_stopped or @is_overdue() { return @end_stroke(:resting) }
  @activity = :recovering
  none
}

// Ends the stroke where the totals have got to, and returns its summary, unless the rower is
// resting.
pub fn Ledger.finish(edit self) -> Summary? {
  if @is_resting() { return none }
  summary = @end_stroke(if @activity == :driving { :cut_short } else { :resting })
  @drag_factor = summary.drag_factor
  summary
}

// The totals haven't gone down, and a rest has added nothing.
pub spec fn Ledger.has_grown_from(self, was: Ledger) -> Bool {
  is_rest = was.is_resting() and @is_resting()
  @totals.metres >= was.totals.metres
    and @totals.time >= was.totals.time
    and (not is_rest or identical(@totals, was.totals))
}

// A summary has the next number, and just the metres and the time since the last one's end.
pub spec fn Ledger.accounts_for(self, was: Ledger, summary: Summary?) -> Bool {
  (from, to) = (was.summarized(), @summarized())
  stroke = summary else return @summaries == was.summaries and identical(to, from)
  stroke.number == @summaries
    and @summaries == was.summaries + 1
    and identical(stroke.rowed.metres, to.metres - from.metres)
    and stroke.rowed.time == to.time - from.time
}

// The factor is the latest summary's, and only one that measured it has changed it.
pub spec fn Ledger.has_factor_of(self, was: Ledger, summary: Summary?) -> Bool {
  stroke = summary else return @drag_factor == was.drag_factor
  @drag_factor == stroke.drag_factor and (stroke.is_measured or @drag_factor == was.drag_factor)
}

fn Ledger.is_overdue(self) -> Bool { @counted.at - @peak_at >= longest_recovery }

fn Ledger.boundary_at(self, mark: Mark) -> Boundary { Boundary { mark, totals: @totals } }

inline fn Ledger.count_to(edit self, mark: Mark) {
  spec was = old self
  claim identical(self, Ledger { ..was, totals: @totals, counted: mark, recovery: @recovery })
  claim if was.is_ready(mark.at, mark.counts) {
    @totals.metres >= was.totals.metres and @totals.time >= was.totals.time
  }

  radians = F64(mark.counts - @counted.counts) * @radians_per_count
  time = mark.at - @counted.at
  per_radian = metres_per_radian(@drag_factor)
  proof metres_never_fall(
    @totals.metres,
    mark.counts - @counted.counts,
    @radians_per_count,
    per_radian,
  )
  @totals.metres += radians * per_radian
  @totals.time += time
  if mark.at == @peak_at {
    @recovery.restart()
  } else {
    @recovery.add(time, radians, mark.faults - @counted.faults)
  }

  @counted = mark
}

proof fn metres_never_fall(total: F64, counts: Int, per_count: F64, per_radian: F64) {
  claim if total >= 0.0
      and counts >= 0
      and 0.0 <= per_count <= 7.0
      and per_radian >= 0.0
      and per_radian.is_finite() {
    total + F64(counts) * per_count * per_radian >= total
  }
}

// Begins a rest at the last reading that was counted.
inline fn Ledger.end_stroke(edit self, rest: Activity) -> Summary {
  // A catch that's placed before this end counts from here.
  @next_start = @boundary_at(@counted)
  @activity = rest
  @summarize(@next_start)
}

fn Ledger.summarize(edit self, end: Boundary) -> Summary {
  recovery = end.mark.at - @peak_at
  measured = @recovery.drag_factor(recovery, @inertia)
  @summaries += 1
  Summary {
    number: @summaries,
    rowed: end.totals.since(@start.totals),
    recovery,
    illegal_steps: end.mark.illegal_steps - @start.mark.illegal_steps,
    drag_factor: measured else @drag_factor,
    is_measured: measured is not none,
  }
}
