// Laws about any run of the model, in terms of the wheel and the caller's settings. The driver is
// proved to do what the model does, so they hold of `push` and of `feed` alike.

import ./proofs/runs { one_count, run_follows_track, sample_follows_track, true_gap }
import ./quadrature { both_changed, lines_at }
import ./run { News, Run }

// The encoder showed these counts, the first of them before the run, and moved by at most one count
// between samples. It may go back and forth in any pattern, so this covers chatter.
pub spec fn is_wheel(run: Run, counts: [Int]) -> Bool {
  counts.size > 0 and run.start.lines == lines_at(counts[0]) and every i in 1..counts.size {
    run.lines_at(i - 1) == lines_at(counts[i]) and -1 <= counts[i] - counts[i - 1] <= 1
  }
}

pub proof fn position_is_exact(run: Run, counts: [Int], taken: Int) {
  require is_wheel(run, counts), 0 <= taken < counts.size
  decreases taken
  claim run.after(taken).position == run.start.position + counts[taken] - counts[0]
  claim run.after(taken).illegal_steps == run.start.illegal_steps
  claim run.after(taken).lines == lines_at(counts[taken])

  if taken > 0 {
    position_is_exact(run, counts, taken - 1)

    // The last step moves the position as far as the wheel went.
    one_count(run.after(taken - 1).lines, run.lines_at(taken - 1), counts[taken - 1], counts[taken])
  }
}

// A sample in which both lines change is always reported, as illegal, and never moves the count.
pub proof fn illegal_step_is_told(run: Run, index: Int) {
  require index >= 0

  spec last_lines = if index == 0 { run.start.lines } else { run.lines_at(index - 1) }
  spec (before, after) = (run.after(index), run.after(index + 1))
  claim (run.report(index).step == :illegal) == both_changed(last_lines, run.lines_at(index))
  claim if run.report(index).step == :illegal {
    after.position == before.position
      and after.illegal_steps == before.illegal_steps + 1
      and identical(
        run.news(index + 1),
        run.news(index) + [News { index, report: run.report(index) }],
      )
  }
}

// A lapse is told of and counted once, at the sample after it.
pub proof fn lapse_is_told(run: Run, index: Int) {
  require index >= 0
  claim run.report(index).is_after_lapse == run.is_after_lapse(index)
  claim run.after(index + 1).lapses == run.after(index).lapses + Int(run.is_after_lapse(index))
  claim if run.is_after_lapse(index) {
    identical(run.news(index + 1), run.news(index) + [News { index, report: run.report(index) }])
  }

  run_follows_track(run, index)
}

// The samples were taken at these times, the first of which is the start's, and the timer didn't go
// all the way round between two of them.
pub spec fn is_timed(run: Run, times: [Int]) -> Bool {
  times.size > 0 and times[0] == run.start.now and every i in 1..times.size {
    0 <= times[i] - times[i - 1] < run.timer.period()
      and run.stamp(i - 1) == (run.timer.first_count + times[i]).floor_mod(run.timer.period())
  }
}

// Two timers that differ in their widths, and in when they wrap, both keep true time and give the
// same reports.
pub proof fn wrapping_is_invisible(run: Run, other: Run, times: [Int], taken: Int) {
  require identical(run.start, other.start), run.lines == other.lines
  require is_timed(run, times), is_timed(other, times), 0 <= taken < times.size
  decreases taken
  claim run.time(taken) == times[taken] and other.time(taken) == times[taken]
  claim identical(run.after(taken), other.after(taken))
  claim identical(run.news(taken), other.news(taken))

  if taken > 0 {
    wrapping_is_invisible(run, other, times, taken - 1)

    // Each timer's last stamp gives the true gap.
    true_gap(run.timer, times[taken - 1], times[taken], run.stamp(taken - 1))
    true_gap(other.timer, times[taken - 1], times[taken], other.stamp(taken - 1))
  }
}

// It makes no difference where a run is cut into buffers.
pub proof fn buffer_continues_run(run: Run, from: Int, buffer: Run, taken: Int) {
  require identical(buffer.start, run.after(from)), buffer.timer.is_same_as(run.timer)
  require run.has(from, buffer.stamps, buffer.lines), 0 <= taken <= buffer.stamps.size
  decreases taken
  claim buffer.time(taken) == run.time(from + taken)
  claim identical(buffer.after(taken), run.after(from + taken))
  claim if taken > 0 {
    identical(buffer.report(taken - 1), run.report(from + taken - 1))
  }

  if taken > 0 { buffer_continues_run(run, from, buffer, taken - 1) }
}
