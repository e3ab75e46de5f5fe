// The row in load.stet, with a monitor in place of the driver.
//
//     figures SIZE [HOURS]
//
// A size of 1 uses `push`. It prints the totals, and what the summaries and the splits add up to.

import flywheel/monitor { Monitor, Rowed, Setup, Update }
import flywheel/simulator { Batch, Simulator }

import ./piece { hour, settings }

type Sum { count: Int = 0, rowed: Rowed = Rowed {} }

fn Sum.add(edit self, rowed: Rowed) {
  @count += 1
  @rowed.metres += rowed.metres
  @rowed.time += rowed.time
}

type Sums { summaries: Sum = Sum {}, splits: Sum = Sum {} }

inline fn Sums.add(edit self, update: Update) {
  if update.report.reading is none { return }
  if update.summary is some(summary) { @summaries.add(summary.rowed) }
  for split in copy update.splits { @splits.add(split.rowed) }
}

fn give(batch: Batch, size: Size, edit monitor: Monitor, edit sums: Sums) {
  if size == 1 {
    for i, stamp in batch.stamps { sums.add(monitor.push(stamp, batch.lines[i])) }
  } else {
    for start in 0..batch.stamps.size by size {
      end = min(start + size, batch.stamps.size)
      monitor.feed(
        batch.stamps[start..end],
        batch.lines[start..end],
        (_, update) => sums.add(update),
      )
    }
  }
}

fn describe(rowed: Rowed) -> Text { "{rowed.metres.to_fixed(4)} m in {rowed.time}" }

fn main() -> u8 {
  numbers = Env.args().filter_map(arg => Size.of(try arg.to_int()))
  if numbers.size != Env.args().size or numbers.size is not 1 | 2 or numbers[0] == 0 {
    Log.line("usage: figures SIZE [HOURS]")
    return 2
  }

  (size, hours) = (numbers[0], numbers.get(1) else 20)
  var wheel = Simulator(settings), sums = Sums {}
  var monitor = Monitor(settings, Setup { inertia: 0.1 }, 0, 0b00)
  start = Clock.monotonic()
  for _ in 0..hours {
    for effort in hour {
      wheel.row(effort, batch => give(batch, size, edit monitor, edit sums))
    }
  }

  Console.print("{monitor.driver.stroke_count()} strokes: {describe(monitor.totals())}")
  Console.print("{sums.summaries.count} summaries: {describe(sums.summaries.rowed)}")
  Console.print("{sums.splits.count} splits: {describe(sums.splits.rowed)}")
  Log.line("it took {(Clock.monotonic() - start).ms()} ms")
  0
}
