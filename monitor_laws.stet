// Laws about whole runs of a monitor, with finishes anywhere among the samples.

import ./flywheel { Lines, Settings }
import ./monitor { Monitor, Setup, Summary }

// One call of a monitor.
pub type Call = push(stamp: u32, lines: Lines) | finish

fn make(call: Call, edit monitor: Monitor) -> Summary? {
  match call {
    :push(stamp, lines) => monitor.push(stamp, lines).summary
    :finish => monitor.finish()
  }
}

// Whenever the rower is resting, each stroke has had one summary, in order, and their times add up
// to the rowing time. Those are the strokes that the driver has counted, and one more if the rower
// finished in a drive that's still open. The calls can be anything.
pub fn summarize_row(settings: Settings, setup: Setup, calls: [Call]) -> (Monitor, List<Summary>) {
  claim every i in 0..result.1.size { result.1[i].number == i + 1 }
  claim if result.0.ledger.is_resting() {
    result.1.size == result.0.driver.stroke_count() + Int(result.0.ledger.activity == :cut_short)
      and result.1.sum(summary => summary.rowed.time.micros()) == result.0.totals().time.micros()
  }

  claim if result.0.ledger.activity == :cut_short {
    calls.has(:finish) and result.0.driver.trend() is :driving(_)
  }

  claim result.0.is_level()

  var monitor = Monitor(settings, setup, 0, 0b00), summaries = List<Summary>()
  for i, call in calls {
    // The list has the ledger's summaries, and their times go up to where the last of them ended.
    invariant monitor.is_level() and summaries.size == monitor.ledger.summaries
    invariant summaries.sum(summary => summary.rowed.time.micros())
      == monitor.ledger.summarized().time.micros()

    // Only a finish cuts a drive short.
    invariant if monitor.ledger.activity == :cut_short { calls[..i].has(:finish) }

    if make(call, edit monitor) is some(summary) { summaries.push(summary) }
  }

  (monitor, summaries)
}

// The rower finishes, after any row. Whatever the wheel does then, the totals stay as they were at
// the finish, and there's no further summary, unless the driver finds a new drive.
pub fn rest_after_finish(edit monitor: Monitor, calls: [Call]) -> List<Summary> {
  proved require monitor.is_level()

  spec was = old monitor
  claim if monitor.strokes_begun() == was.strokes_begun() {
    identical(monitor.totals(), was.totals()) and result.is_empty()
  }

  _ = monitor.finish()
  var summaries = List<Summary>()
  for call in calls {
    // The rest goes on until a stroke begins.
    invariant monitor.is_level() and monitor.strokes_begun() >= was.strokes_begun()
    invariant if monitor.strokes_begun() == was.strokes_begun() {
      monitor.ledger.is_resting()
        and identical(monitor.totals(), was.totals())
        and summaries.is_empty()
    }

    if make(call, edit monitor) is some(summary) { summaries.push(summary) }
  }

  summaries
}
