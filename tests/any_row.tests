// The monitor on any signal, against a model that works out each stroke's ends with hindsight.

import math { tau }
import random

import flywheel { Driver, Lines, Settings, Stroke }
import flywheel/monitor { Monitor, Rowed, Setup, Split, Summary, Update }

import ./encoder { lines_for, swapped }
import ./plain_driver { PlainDriver }
import ./rig { expect_balance, is_news }

const setup = Setup { inertia: 0.1, drag_factor: 900.0, split_length: 100.0 }

// `finishes` says whether the rower finishes just after each sample.
data Signal { settings: Settings, stamps: List<u32>, lines: List<Lines>, finishes: List<Bool> }

// Four samples in each millisecond of pulls, nudges, coasting, steady turning, halts and reversals,
// with chatter, illegal steps and lapses. At the end, the wheel stops. Each signal is tried with no
// finishes, and with some at any moment.
fn any_signal(seed: Int) -> Signal {
  var rng = random.new(seed)
  settings = Settings {
    counts_per_turn: 24,
    timer_hertz: [1000, 100_000][rng.below(2)],
    timer_bits: 16,
    sample_period: 250us,
    stop_after: [500ms, 500ms, 7s][rng.below(3)],
    window: [10ms, 100ms][rng.below(2)],
    plateau: [300ms, 300ms, 8s][rng.below(3)],
  }

  var counts = List<Int>(), angle = 0.5, rpm = 0.0, direction = 1.0
  for _ in 0..12 {
    if rng.chance(0.1) { (rpm, direction) = (0.0, [1.0, -1.0][rng.below(2)]) }
    (gain, drive) = ([0.0, 0.003, 0.01, 0.1, 0.25][rng.below(5)], rng.between(800, 4000))
    recovery = [rng.below(10_000), rng.below(10_000), rng.between(21_000, 25_000)][rng.below(3)]
    drag = [0.0, 3.5e-8, 3.5e-8, 2.5e-7][rng.below(4)]
    illegal = [0.0, 0.0, 0.0001, 0.01][rng.below(4)]
    for i in 0..drive + recovery {
      rpm += (if i < drive { gain } else { 0.0 }) - drag * rpm * rpm
      angle += direction * (rpm * 24.0 / 240_000.0 + if rng.chance(illegal) { 2.0 } else { 0.0 })
      counts.push((angle + rng.float() * 0.01).floor().to_int() else panic("the angle is finite"))
    }
  }

  counts.grow_by(28_004, counts[counts.size - 1])
  finish_chance = each(0.0, [0.00003, 0.0001, 0.001][rng.below(3)])
  lapse_chance = [0.0, 0.0001][rng.below(2)]
  var stamps = List<u32>(), periods = 0
  for _ in counts {
    periods += if rng.chance(lapse_chance) { rng.between(2, 100) } else { 1 }
    stamps.push(u32(periods * settings.timer_hertz / 4000 % 65_536))
  }

  Signal {
    settings,
    stamps,
    lines: counts.map(lines_for),
    finishes: counts.map(_ => rng.chance(finish_chance)),
  }
}

// One reading. The counts are between its edge and the last reading's.
data Entry {
  at: Duration,
  rpm: F64,
  is_stop: Bool,
  is_driving: Bool,
  counts: Int,
  illegal_steps: Int,
  is_finish: Bool = false,  // The rower finished before the next reading.
}

// What the plain driver makes of a signal.
data Log { entries: List<Entry> = [], strokes: List<Stroke> = [] }

fn Log.new(signal: Signal) -> Log {
  var log = Log {}, edge = 0, last_edge = 0
  var driver = PlainDriver { settings: signal.settings, stamp: 0, lines: 0b00 }
  for i, stamp in signal.stamps {
    before = driver.position
    report = driver.push(stamp, signal.lines[i])
    if driver.position != before { edge = max(before, driver.position) }
    if report.reading is some(reading) {
      log.entries.push(Entry {
        at: reading.at,
        rpm: reading.smoothed_rpm.abs(),
        is_stop: reading.mode == :stopped,
        is_driving: driver.is_driving,
        counts: (edge - last_edge).abs(),
        illegal_steps: driver.illegal_steps,
      })

      last_edge = edge
    }

    if report.stroke is some(stroke) { log.strokes.push(stroke) }
    if signal.finishes[i] and edit log.entries.last() is some(latest) { latest.is_finish = true }
  }

  log
}

fn Log.first(self, is_wanted: fn(Entry) -> Bool) -> Int {
  @entries.find_where(is_wanted) else panic("the signal ends with a stop")
}

// The readings at which a stroke began, was recognized, peaked and ended.
data Extent { start: Int, known: Int, peak: Int, end: Int }

fn Log.extents(self) -> List<Extent> {
  var extents = List<Extent>()
  for stroke in @strokes {
    caught = @first(entry => entry.at == stroke.catch_at)
    var start = caught
    known = @first(entry => entry.at > stroke.catch_at and entry.is_driving)
    if extents.size > 0 {
      edit last = extents[extents.size - 1]
      if known <= last.end { last.end = start } else { start = max(start, last.end) }
    }

    // If the rower finished during the drive, the peak is the highest speed up to then. It's no
    // earlier than the stroke was recognized.
    finish = @entries[known..].find_where(entry => entry.is_finish).map(i => known + i)
    var peak = @first(entry => entry.at == stroke.catch_at + stroke.drive)
    if finish is some(cut) and cut < peak {
      peak =
        caught + (@entries[caught..=cut].find_max_by(entry => entry.rpm) else panic("it has one"))
    }

    peak = max(peak, known)
    peak_at = @entries[peak].at
    end = @first(entry => entry.at > peak_at and (entry.is_stop or entry.at >= peak_at + 6s))
    extents.push(Extent { start, known, peak, end: min(end, finish else end) })
  }

  extents
}

// What a monitor shows after one reading, and any finishes before the next.
data Shown { totals: Rowed, drag_factor: F64, summaries: List<Summary>, splits: List<Split> }

fn shown_of(signal: Signal) -> List<Shown> {
  var monitor = Monitor(signal.settings, setup, 0, 0b00), driver = Driver(signal.settings, 0, 0b00)
  var shown = List<Shown>()
  for i, stamp in signal.stamps {
    update = monitor.push(stamp, signal.lines[i])
    expect update.report == driver.push(stamp, signal.lines[i])
    if update.report.reading is not none {
      shown.push(Shown {
        totals: monitor.totals(),
        drag_factor: monitor.drag_factor(),
        summaries: if update.summary is some(summary) { [summary] } else { [] },
        splits: (copy update.splits).list(),
      })
    }

    if signal.finishes[i] and monitor.finish() is some(summary) {
      edit latest = shown[shown.size - 1]
      expect monitor.totals() == latest.totals
      latest.drag_factor = monitor.drag_factor()
      latest.summaries.push(summary)
    }
  }

  expect monitor.driver == driver
  expect_balance(monitor, shown.flat_map(each => each.summaries))
  shown
}

test "each summary is of the readings from its stroke's catch to its end" (seed: Int) {
  set_time_limit(120s)
  signal = any_signal(seed)
  (log, shown) = (Log(signal), shown_of(signal))
  (extents, summaries) = (log.extents(), shown.flat_map(each => each.summaries))
  expect summaries.size == extents.size

  for i, extent in extents {
    // A reading has the factor from before it, or from before its stroke was recognized.
    var metres = 0.0
    for k in extent.start + 1..=extent.end {
      is_in_last_stroke = i > 0 and extent.known <= extents[i - 1].end
      factor = shown[if is_in_last_stroke { k - 1 } else { max(k, extent.known) - 1 }].drag_factor
      metres += F64(log.entries[k].counts) / 24.0 * tau * (factor / 2_800_000.0).pow(1.0 / 3.0)
    }

    (start, end) = (log.entries[extent.start], log.entries[extent.end])
    expect summaries[i].rowed.metres.is_near(metres, 1e-8)
    expect summaries[i].rowed.time == end.at - start.at
    expect summaries[i].recovery == end.at - log.entries[extent.peak].at
    expect summaries[i].illegal_steps == end.illegal_steps - start.illegal_steps
  }
}

test "the totals never go down, and only a summary changes the factor" (seed: Int) {
  set_time_limit(120s)
  var totals = Rowed {}, factor = 900.0
  for now in shown_of(any_signal(seed)) {
    expect now.totals.metres >= totals.metres and now.totals.time >= totals.time
    for summary in now.summaries {
      if summary.is_measured { factor = summary.drag_factor }
      expect summary.drag_factor == factor
    }

    expect now.drag_factor == factor
    totals = now.totals
  }
}

test "each split comes as the metres reach it, and ends between the totals" (seed: Int) {
  set_time_limit(120s)
  var before = Rowed {}, number = 0, time = 0s
  for now in shown_of(any_signal(seed)) {
    for split in now.splits {
      (number, time) = (number + 1, time + split.rowed.time)
      part = (F64(number * 100) - before.metres) / (now.totals.metres - before.metres)
      wanted = part * (now.totals.time - before.time).float_seconds()
      expect split.number == number and split.rowed.metres == 100.0
      expect (time - before.time).float_seconds().is_near(wanted, 1e-6)
    }

    expect F64(number * 100) <= now.totals.metres < F64(number * 100 + 100)
    before = now.totals
  }
}

test "the figures are the same with the lines swapped" (seed: Int) {
  set_time_limit(120s)
  signal = any_signal(seed)
  expect shown_of(Signal { ..signal, lines: signal.lines.map(swapped) }) == shown_of(signal)
}

data Refused {}

test "any buffers give the updates that pushing does, even if the receiver fails" (seed: Int) {
  set_time_limit(120s)
  signal = any_signal(seed)
  var fed = Monitor(signal.settings, setup, 0, 0b00), pushed = copy fed
  var rng = random.new(seed), at = 0
  while at < signal.stamps.size {
    var end = min(at + [0, 1, 31, 32, 64, 100, 1024][rng.below(7)], signal.stamps.size)
    if signal.finishes[at..end].find(true) is some(index) { end = at + index + 1 }
    var got = List<(Int, Update)>(), wanted = List<(Int, Update)>()
    fed.feed(signal.stamps[at..end], signal.lines[at..end], (index, update) => {
      got.push((at + index, update))
      if rng.chance(0.05) { fail Refused {} }
    }) catch _ {
      end = got[got.size - 1].0 + 1
    }

    for i in at..end {
      update = pushed.push(signal.stamps[i], signal.lines[i])
      if is_news(update.report) { wanted.push((i, update)) }
    }

    if end > at and signal.finishes[end - 1] { expect fed.finish() == pushed.finish() }
    expect got == wanted and fed == pushed
    at = end
  }
}
