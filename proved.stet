// Laws about whole runs of samples. This file is only here for its proofs, and the package's users
// can't import it.

import ./flywheel { Driver, Lines, Report, Settings, TimerBits, sample_is_next }
import ./laws { buffer_continues_run, position_is_exact, wrapping_is_invisible }
import ./model { Model }
import ./monitor { Monitor, Setup, Summary }
import ./proofs/runs { run_follows_track, true_gap }
import ./run { Run }
import ./simulator { Effort, Simulator }
import ./speed_laws {
  has_speed, speed_covers_many_ticks, speed_covers_whole_cycles, speed_is_the_wheels,
  turning_wheel_is_read,
}
import ./timer { Timer }

// The stamps are what a timer of this width shows at each true time, if it showed `start` at time
// 0, and it doesn't go all the way round between two samples.
spec fn are_stamps(stamps: [u32], times: [Int], bits: TimerBits, start: Int) -> Bool {
  stamps.size == times.size
    and every i in 0..times.size { stamps[i] == (start + times[i]).floor_mod(1 << bits) }
    and every i in 1..times.size { 0 <= times[i] - times[i - 1] < 1 << bits }
}

// A driver's time after the last sample of a run, and its report of that sample.
pub data Outcome { now: Int, report: Report? }

// The same signal is sampled with two timers, which differ in their widths and in when they wrap.
// Both drivers keep true time, and they give the same report. A run can end anywhere, so that
// holds for every sample. `wrapping_is_invisible` says less: it's about the model, takes both runs
// to start alike, and only compares the reports that are news.
pub fn wrapping_changes_nothing(
  settings: Settings,
  lines: [Lines],
  times: [Int],
  stamps: [u32],
  start: Int,
  other_bits: TimerBits,
  other_stamps: [u32],
  other_start: Int,
) -> (Outcome, Outcome) {
  proved require lines.size == times.size and times.size > 0
  proved require are_stamps(stamps, times, settings.timer_bits, start)
  proved require are_stamps(other_stamps, times, other_bits, other_start)
  claim identical(result.0, result.1)
  claim result.0.now == times[times.size - 1] - times[0]

  var driver = Driver(settings, stamps[0], lines[0])
  var other = Driver(Settings { ..settings, timer_bits: other_bits }, other_stamps[0], lines[0])
  var report: Report? = none, other_report: Report? = none
  for i in 1..times.size {
    // Both drivers have kept true time so far.
    invariant driver.timer.now() == times[i - 1] - times[0]
    invariant other.timer.now() == times[i - 1] - times[0]

    // They differ only in their timers.
    invariant identical(driver.model(), other.model()) and identical(report, other_report)

    spec (before, after) = (times[i - 1] - times[0], times[i] - times[0])
    proof true_gap(driver.timer, before, after, stamps[i])
    proof true_gap(other.timer, before, after, other_stamps[i])
    report = driver.push(stamps[i], lines[i])
    other_report = other.push(other_stamps[i], lines[i])
  }

  (
    Outcome { now: driver.timer.now(), report },
    Outcome { now: other.timer.now(), report: other_report },
  )
}

// A new driver takes a run of samples in any mix of `feed` and `push`. `sizes` has the size of the
// buffer that would begin at each sample, or 0 for a push. It ends as the model does, so each law
// in laws.stet holds of it.
pub fn take_in_pieces(
  settings: Settings,
  first_stamp: u32,
  first_lines: Lines,
  stamps: [u32],
  lines: [Lines],
  sizes: [Size],
) -> Driver {
  require stamps.size == lines.size

  spec run = new_run(settings, first_stamp, first_lines, stamps, lines)
  claim identical(result.model(), run.after(stamps.size))
  claim terminates

  var driver = Driver(settings, first_stamp, first_lines), at: Size = 0
  while at < stamps.size {
    // The driver is as the model is after the samples before `at`.
    invariant at <= stamps.size and driver.is_at(run, at)

    spec before = driver
    size = min(sizes.get(at) else stamps.size, stamps.size - at)
    if size == 0 {
      _report = driver.push(stamps[at], lines[at])
      proof sample_is_next(before, driver, _report, run, at)
      at += 1
    } else {
      driver.feed(stamps[at..at + size], lines[at..at + size], (_, _) => {})
      spec buffer = before.run_over(stamps[at..at + size], lines[at..at + size])
      proof buffer_continues_run(run, at, buffer, size)
      at += size
      proof run_follows_track(run, at)
    }
  }

  driver
}

spec fn new_run(
  settings: Settings,
  first_stamp: u32,
  first_lines: Lines,
  stamps: [u32],
  lines: [Lines],
) -> Run {
  timer = Timer(settings.timer_bits, first_stamp)
  Run { start: Model(settings, first_lines), timer, stamps, lines }
}

pub data Refused {}

// `feed` is proved for the kinds of receiver that this package gives it, so here is one that fails.
pub fn feed_until_illegal(edit driver: Driver, stamps: [u32], lines: [Lines]) fails Refused {
  require stamps.size == lines.size
  claim if succeeds {
    driver.is_at((old driver).run_over(stamps, lines), stamps.size)
  }

  driver.feed(stamps, lines, (_, report) => {
    if report.step == :illegal { fail Refused {} }
  })
}

// However long the row, it ends, and neither the simulator nor `feed` uses the heap. `feed` can't
// claim those itself, since the claims would bind its callers' receivers too.
pub fn readings_in_row(settings: Settings, efforts: [Effort]) -> Int {
  claim never allocates
  claim terminates

  var wheel = Simulator(settings), driver = Driver(settings, 0, 0b00), readings = 0
  for effort in efforts {
    wheel.row(effort, batch => {
      driver.feed(batch.stamps, batch.lines, (_, report) => {
        if report.reading is not none { readings += 1 }
      })
    })
  }

  readings
}

// One call of a monitor.
pub type Call = push(stamp: u32, lines: Lines) | finish

fn make(call: Call, edit monitor: Monitor) -> Summary? {
  match call {
    :push(stamp, lines) => monitor.push(stamp, lines).summary
    :finish => monitor.finish()
  }
}

// Whenever the rower is resting, each stroke has had one summary, in order, and their times add up
// to the rowing time. Those are the strokes that the driver has counted, and one more if the rower
// finished in a drive that's still open. The calls can be anything.
pub fn summarize_row(settings: Settings, setup: Setup, calls: [Call]) -> (Monitor, List<Summary>) {
  claim every i in 0..result.1.size { result.1[i].number == i + 1 }
  claim if result.0.ledger.is_resting() {
    result.1.size == result.0.driver.stroke_count() + Int(result.0.ledger.activity == :cut_short)
      and result.1.sum(summary => summary.rowed.time.micros()) == result.0.totals().time.micros()
  }

  claim if result.0.ledger.activity == :cut_short {
    calls.has(:finish) and result.0.driver.trend() is :driving(_)
  }

  claim result.0.is_level()

  var monitor = Monitor(settings, setup, 0, 0b00), summaries = List<Summary>()
  for i, call in calls {
    // The list has the ledger's summaries, and their times go up to where the last of them ended.
    invariant monitor.is_level() and summaries.size == monitor.ledger.summaries
    invariant summaries.sum(summary => summary.rowed.time.micros())
      == monitor.ledger.summarized().time.micros()

    // Only a finish cuts a drive short.
    invariant if monitor.ledger.activity == :cut_short { calls[..i].has(:finish) }

    if make(call, edit monitor) is some(summary) { summaries.push(summary) }
  }

  (monitor, summaries)
}

// The rower finishes, after any row. Whatever the wheel does then, the totals stay as they were at
// the finish, and there's no further summary, unless the driver finds a new drive.
pub fn rest_after_finish(edit monitor: Monitor, calls: [Call]) -> List<Summary> {
  proved require monitor.is_level()

  spec was = old monitor
  claim if monitor.strokes_begun() == was.strokes_begun() {
    identical(monitor.totals(), was.totals()) and result.is_empty()
  }

  _ = monitor.finish()
  var summaries = List<Summary>()
  for call in calls {
    // The rest goes on until a stroke begins.
    invariant monitor.is_level() and monitor.strokes_begun() >= was.strokes_begun()
    invariant if monitor.strokes_begun() == was.strokes_begun() {
      monitor.ledger.is_resting()
        and identical(monitor.totals(), was.totals())
        and summaries.is_empty()
    }

    if make(call, edit monitor) is some(summary) { summaries.push(summary) }
  }

  summaries
}

// A law whose conditions no run could meet would be true of anything. So each is given a real run
// here, where the prover has to show that it meets them.
const small: Settings = Settings { counts_per_turn: 60, timer_hertz: 20_000, timer_bits: 8 }

pub fn follow_a_chattering_run() -> Driver {
  claim result.position() == 2 and result.illegal_steps() == 0

  stamps: [u32; 4] = [1, 2, 3, 4]
  lines: [Lines; 4] = [0b00, 0b01, 0b00, 0b10]
  proof position_is_exact(new_run(small, 0, 0b01, stamps, lines), [-1, 0, -1, 0, 1], 4)
  take_in_pieces(small, 0, 0b01, stamps, lines, [0, 0, 0, 0])
}

pub fn compare_a_wrapping_run() -> (Outcome, Outcome) {
  lines: [Lines; 7] = [0b00, 0b10, 0b11, 0b01, 0b00, 0b10, 0b11]
  times = [0, 200, 400, 600, 800, 1000, 1200]
  narrow: [u32; 7] = [9, 209, 153, 97, 41, 241, 185]
  wide: [u32; 7] = [0, 200, 400, 600, 800, 1000, 1200]
  wrapping_changes_nothing(small, lines, times, narrow, 9, 32, wide, 0)
}

// A wheel that turns forward by a count in every 200 ticks, as the timer wraps.
pub proof fn laws_fit_a_turning_run() {
  spec run = new_run(
    small,
    9,
    0b00,
    [209, 153, 97, 41, 241, 185, 129, 73, 17, 217],
    [0b10, 0b11, 0b01, 0b00, 0b10, 0b11, 0b01, 0b00, 0b10, 0b11],
  )
  claim any i in 2..10 { has_speed(run, i) }

  spec stamps: [u32] = [200, 400, 600, 800, 1000, 1200, 1400, 1600, 1800, 2000]
  spec wide = new_run(Settings { ..small, timer_bits: 32 }, 0, 0b00, stamps, run.lines)

  // Both timers' stamps stand for these times.
  wrapping_is_invisible(run, wide, [0, 200, 400, 600, 800, 1000, 1200, 1400, 1600, 1800, 2000], 10)

  // The lines are those of these counts.
  spec counts = [0, 1, 2, 3, 4, 5, 6, 7, 8, 9, 10]
  position_is_exact(run, counts, 10)

  // All but the first sample are new edges, a window apart.
  turning_wheel_is_read(run, small, 1, 2, 10)

  // So one of them has a speed. Each law is called to show that this meets its conditions.
  prove every i in 2..10 {
    if has_speed(run, i) { run.is_new_edge(i) }
  } by {
    speed_is_the_wheels(run, small, counts, i)
    speed_covers_whole_cycles(run, small, counts, i)
    speed_covers_many_ticks(run, small, counts, i)
  }
}
