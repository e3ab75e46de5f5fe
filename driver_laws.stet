// Laws about whole runs of the real driver. Those in laws.stet and speed_laws.stet are about its
// model.

import ./flywheel { Driver, Lines, Report, Settings, TimerBits, sample_is_next }
import ./laws { buffer_continues_run }
import ./model { Model }
import ./proofs/runs { run_follows_track, true_gap }
import ./run { Run }
import ./timer { Timer }

// A new driver takes a run of samples in any mix of `feed` and `push`. `sizes` has the size of the
// buffer that would begin at each sample, or 0 for a push. It ends as the model does, so each law
// in laws.stet holds of it.
pub fn take_in_pieces(
  settings: Settings,
  first_stamp: u32,
  first_lines: Lines,
  stamps: [u32],
  lines: [Lines],
  sizes: [Size],
) -> Driver {
  require stamps.size == lines.size

  spec run = new_run(settings, first_stamp, first_lines, stamps, lines)
  claim identical(result.model(), run.after(stamps.size))
  claim terminates

  var driver = Driver(settings, first_stamp, first_lines), at: Size = 0
  while at < stamps.size {
    // The driver is as the model is after the samples before `at`.
    invariant at <= stamps.size and driver.is_at(run, at)

    spec before = driver
    size = min(sizes.get(at) else stamps.size, stamps.size - at)
    if size == 0 {
      _report = driver.push(stamps[at], lines[at])
      proof sample_is_next(before, driver, _report, run, at)
      at += 1
    } else {
      driver.feed(stamps[at..at + size], lines[at..at + size], (_, _) => {})
      spec buffer = before.run_over(stamps[at..at + size], lines[at..at + size])
      proof buffer_continues_run(run, at, buffer, size)
      at += size
      proof run_follows_track(run, at)
    }
  }

  driver
}

pub spec fn new_run(
  settings: Settings,
  first_stamp: u32,
  first_lines: Lines,
  stamps: [u32],
  lines: [Lines],
) -> Run {
  timer = Timer(settings.timer_bits, first_stamp)
  Run { start: Model(settings, first_lines), timer, stamps, lines }
}

// The stamps are what a timer of this width shows at each true time, if it showed `start` at time
// 0, and it doesn't go all the way round between two samples.
spec fn are_stamps(stamps: [u32], times: [Int], bits: TimerBits, start: Int) -> Bool {
  stamps.size == times.size
    and every i in 0..times.size { stamps[i] == (start + times[i]).floor_mod(1 << bits) }
    and every i in 1..times.size { 0 <= times[i] - times[i - 1] < 1 << bits }
}

// A driver's time after the last sample of a run, and its report of that sample.
pub data Outcome { now: Int, report: Report? }

// The same signal is sampled with two timers, which differ in their widths and in when they wrap.
// Both drivers keep true time, and they give the same report. A run can end anywhere, so that
// holds for every sample. `wrapping_is_invisible` says less: it's about the model, takes both runs
// to start alike, and only compares the reports that are news.
pub fn wrapping_changes_nothing(
  settings: Settings,
  lines: [Lines],
  times: [Int],
  stamps: [u32],
  start: Int,
  other_bits: TimerBits,
  other_stamps: [u32],
  other_start: Int,
) -> (Outcome, Outcome) {
  proved require lines.size == times.size and times.size > 0
  proved require are_stamps(stamps, times, settings.timer_bits, start)
  proved require are_stamps(other_stamps, times, other_bits, other_start)
  claim identical(result.0, result.1)
  claim result.0.now == times[times.size - 1] - times[0]

  var driver = Driver(settings, stamps[0], lines[0])
  var other = Driver(Settings { ..settings, timer_bits: other_bits }, other_stamps[0], lines[0])
  var report: Report? = none, other_report: Report? = none
  for i in 1..times.size {
    // Both drivers have kept true time so far.
    invariant driver.timer.now() == times[i - 1] - times[0]
    invariant other.timer.now() == times[i - 1] - times[0]

    // They differ only in their timers.
    invariant identical(driver.model(), other.model()) and identical(report, other_report)

    spec (before, after) = (times[i - 1] - times[0], times[i] - times[0])
    proof true_gap(driver.timer, before, after, stamps[i])
    proof true_gap(other.timer, before, after, other_stamps[i])
    report = driver.push(stamps[i], lines[i])
    other_report = other.push(other_stamps[i], lines[i])
  }

  (
    Outcome { now: driver.timer.now(), report },
    Outcome { now: other.timer.now(), report: other_report },
  )
}
