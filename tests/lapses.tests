// Rows in which some of the samples are lost.

import random

import flywheel { Driver, Lines, Report, Settings, Step }
import flywheel/monitor { Update }
import flywheel/simulator { Effort, Machine, Simulator, gentle, sprint, steady }

import ./rig { Rig, coasting, hardware, is_within, usual, without_period }

// Coasts for one sample, and returns what the monitor makes of that.
fn Rig.next_update(edit self) -> Update {
  var wheel = copy @wheel, monitor = copy @monitor, updates = List<Update>()
  wheel.coast(@sample_period, batch => updates.push(monitor.push(batch.stamps[0], batch.lines[0])))
  @coast(@sample_period)
  updates[0]
}

test "a buffer that's lost after the finish adds nothing" {
  var rig = Rig()
  rig.row(steady, 10)
  _ = rig.finish()
  totals = rig.monitor.totals()
  expect is_within(1.0, totals.metres, 87.5) and (totals.time - 24.9s).abs() <= 0.1s

  rig.coast(1s)
  lost = each(0, 256, 1024, 2048)
  rig.lose(lost)
  rig.coast(19s)
  expect rig.monitor.driver.lapses() == Int(lost > 0)
  expect rig.monitor.driver.stroke_count() == 10 and rig.monitor.totals() == totals
}

test "a buffer that's lost in a recovery doesn't split the stroke" {
  var rig = Rig()
  rig.row(steady, 9)
  rig.row(Effort { ..steady, recovery: 0.7s })
  rig.lose(1024)
  rig.coast(1s)
  _ = rig.finish()
  expect rig.monitor.driver.stroke_count() == 10 and rig.summaries.size == 10
  expect rig.monitor.driver.lapses() == 1 and 9.6 <= rig.summaries[9].rowed.metres <= 10.3
  expect rig.summaries[4..].all(summary => is_within(2.0, summary.drag_factor, 131.6))
}

test "a buffer that's lost in a drive loses its counts, and not the stroke or the factor" {
  var rig = Rig()
  rig.lose(1024, after: 636_000)
  rig.row(steady, 10)
  last = rig.finish() else panic("a stroke was going on")
  driver = rig.monitor.driver
  expect driver.stroke_count() == 10 and driver.lapses() == 1 and driver.illegal_steps() == 0
  expect driver.position() == rig.wheel.count - 176
  expect last.number == 10 and 9.8 <= last.rowed.metres <= 9.9
  expect last.is_measured and is_within(0.3, last.drag_factor, 131.6)
}

test "a lapse just before a finish changes neither the summary nor the totals" {
  var rig = Rig()
  rig.row(steady, 10)
  var prompt = copy rig
  rig.lose(1024)
  rig.coast(rig.sample_period * 1024)
  expect rig.next_update().report.is_after_lapse
  expect rig.finish() is some(last) and prompt.finish() == last
  expect rig.monitor.totals() == prompt.monitor.totals()

  rig.coast(9s)
  expect rig.monitor.totals() == prompt.monitor.totals() and rig.summaries == prompt.summaries
}

test "a lapse of over `stop_after` is silence, which stops the wheel and ends the stroke" {
  var rig = Rig(Settings { ..usual, timer_bits: 32 })
  rig.row(steady, 10)
  rig.lose(20_000)
  rig.coast(rig.sample_period * 20_000)
  update = rig.next_update()
  expect update.report.is_after_lapse and update.report.reading?.mode == :stopped
  expect update.summary is some(last) and last.number == 10 and 10.0 <= last.rowed.metres <= 10.1

  totals = rig.monitor.totals()
  expect totals.metres.is_near(87.5, 0.1) and (totals.time - 25.6s).abs() <= 0.1s
  rig.coast(10s - rig.sample_period * 20_001)
  expect rig.monitor.totals() == totals
  expect rig.monitor.driver.stroke_count() == 10 and rig.monitor.driver.lapses() == 1
}

test "no factor is measured across a lapse" {
  var rig = Rig()
  rig.row(steady, 9)
  rig.row(Effort { ..steady, recovery: 0s })
  lost = each(1, 2)  // One lost sample isn't a lapse.
  for _ in 0..5 {
    rig.lose(lost)
    rig.coast(0.4s)
  }

  expect rig.finish()?.is_measured == (lost == 1)
}

test "a lapse is reported once, at the sample after it, and the position follows the lines" {
  (timer_hertz, period, longest) = each((1_000_000, 36, 72), (1000, 0, 1))
  (lines, step, position) =
    each((0b00, Step.still, 0), (0b10, Step.forward, 1), (0b11, Step.illegal, 0))
  at = each(0, 31, 40, 99)
  gap = each(longest, longest + 1)
  stamps = List.filled_by(100, i => u32(i * period + if i < at { period } else { gap }))
  var driver = Driver(Settings { ..usual, timer_hertz }, 0, 0b00), told = List<(Size, Report)>()
  driver.feed(
    stamps,
    List.filled_by(100, i => Lines(if i < at { 0 } else { lines })),
    (i, report) => { told.push((i, report)) },
  )

  is_after_lapse = gap > longest
  is_news = is_after_lapse or step == :illegal
  expect told == if is_news { [(at, Report { step, is_after_lapse })] } else { [] }
  expect driver.lapses() == Int(is_after_lapse) and driver.position() == position
}

test "even sampling is never a lapse, with any timer" (seed: Int) {
  var rng = random.new(seed)
  timer_hertz = rng.between(1, 1 << rng.below(31))
  sample_period = rng.between(1, 1 << rng.below(13)) * 1us
  settings = Settings { ..usual, timer_hertz, timer_bits: rng.between(1, 32), sample_period }
  var wheel = Simulator(settings, Machine { sample_period }), driver = Driver(settings, 0, 0b00)
  wheel.coast(sample_period * 5000, batch => driver.feed(batch.stamps, batch.lines, (_, _) => {}))
  expect driver.lapses() == 0
}

test "a sample period under half the real one makes every sample a lapse, and gives no speed" {
  var short = Rig(Settings { ..usual, sample_period: 17us })
  short.row(steady)
  expect short.monitor.driver.lapses() == 69_444 and short.monitor.driver.position() == 3495
  expect short.readings == [] and short.strokes == [] and short.monitor.totals().metres == 0.0

  var half = Rig(Settings { ..usual, sample_period: 18us })
  half.row(steady)
  expect half.monitor.driver.lapses() == 0 and half.monitor.driver.position() == 3495
  expect half.strokes.size == 1
}

// The gaps are 56 us and 92 us over a period of the timer.
test "a gap's whole periods of the timer go unnoticed, and are missing from the time" {
  (lost, lapses) = each((1821, 0), (1822, 1))
  var rig = Rig()
  rig.lose(lost, after: 1000)
  rig.coast(rig.sample_period * 10_000)
  expect rig.monitor.driver.lapses() == lapses and rig.monitor.driver.elapsed() == 294_464us
}

test "with no sample period, no gap is a lapse" {
  var driver = Driver(Settings { ..without_period(usual), timer_bits: 32 }, 0, 0b00)
  expect not driver.push(0xffff_ffff, 0b00).is_after_lapse and driver.lapses() == 0
}

// Any batch may lose its first samples, from 3 ms of them up to all but its last.
test "whatever samples are lost, each speed is one that the wheel had, and each pull a stroke" (
  seed: Int,
) {
  set_time_limit(120s)
  var rng = random.new(seed)
  settings = hardware[rng.below(hardware.size)]
  effort = [gentle, steady, sprint][rng.below(3)]
  var wheel = Simulator(settings), driver = Driver(settings, 0, 0b00)
  wheel.row(effort, batch => driver.feed(batch.stamps, batch.lines, (_, _) => {}))
  wheel.row(effort, batch => driver.feed(batch.stamps, batch.lines, (_, _) => {}))
  before = driver.stroke_count()

  // The wheel's speeds in the last second, which is longer than any reading takes.
  var rpms = List.filled(30, wheel.rpm()), lapses = 0
  for next in [effort, effort, effort, coasting(4s)] {
    wheel.row(next, batch => {
      size = batch.stamps.size
      rpms = rpms[1..] + [batch.rpms[size - 1]]
      (slowest, fastest) = (rpms.min() else 0.0, rpms.max() else 0.0)
      lost = if rng.chance(0.03) { min(rng.between(84, 1024), size - 1) } else { 0 }
      driver.feed(batch.stamps[lost..], batch.lines[lost..], (_, report) => {
        if report.is_after_lapse { lapses += 1 }
        reading = report.reading else return

        // Lapses cut a reading into pieces, each of which can be out by a sample and a tick. One
        // may also begin at a bounce, 0.2 of a count late. A reading is at least 4 counts and 6 ms.
        counts = max(4.0, slowest / 60.0 * F64(settings.counts_per_turn) * 0.006)
        error = 0.006 + F64(replace(edit lapses, 0)) * (0.006 + 0.2 / counts)
        expect slowest * (1.0 - error) <= reading.rpm <= fastest * (1.0 + error)
      })
    })
  }

  expect driver.stroke_count() == before + 3
}
