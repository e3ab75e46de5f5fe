// Rows a short piece on the simulated machine, and prints what its monitor would show.

import flywheel { Settings, Stroke }
import flywheel/monitor { Monitor, Rowed, Setup, Summary }
import flywheel/simulator { Batch, Simulator, gentle, sprint, steady }

// A 64-line encoder, stamped by a 16-bit timer that wraps fifteen times a second.
const settings = Settings {
  counts_per_turn: 256,
  timer_hertz: 1_000_000,
  timer_bits: 16,
  sample_period: 36us,
}

// The starting factor is a poor guess, and the splits are short enough for this piece to have one.
const setup = Setup { inertia: 0.1, drag_factor: 100.0, split_length: 100.0 }

fn main() {
  var wheel = Simulator(settings)
  var monitor = Monitor(settings, setup, 0, 0b00)

  for (effort, strokes) in [(gentle, 3), (steady, 5), (sprint, 8)] {
    for _ in 0..strokes { wheel.row(effort, batch => follow(edit monitor, batch)) }
  }

  // The rower presses the finish button, so the coasting that follows adds nothing.
  if monitor.finish() is some(summary) {
    show(monitor.driver.elapsed(), "finished with {summarize(summary)}")
  }

  wheel.coast(2m, batch => follow(edit monitor, batch))
  Console.print(
    "The wheel turned {wheel.count} counts, and the driver counted {monitor.driver.position()}."
  )
  Console.print("In all, that's {figures(monitor.totals())}.")
}

// On a real machine, the samples would come from a buffer that the hardware fills.
fn follow(edit monitor: Monitor, batch: Batch) {
  var mode = monitor.driver.mode()
  monitor.feed(batch.stamps, batch.lines, (_, update) => {
    report = update.report
    if report.step == :illegal { Console.print("illegal step") }
    if report.is_after_lapse { Console.print("lapse") }
    reading = report.reading else return
    if reading.mode != mode {
      show(reading.at, "{reading.mode} at {reading.rpm.to_fixed(1)} rpm")
    }

    mode = reading.mode
    if report.stroke is some(stroke) { show(reading.at, describe(stroke)) }
    if update.summary is some(summary) { show(reading.at, summarize(summary)) }
    for split in copy update.splits {
      show(reading.at, "split {split.number}: {figures(split.rowed)}")
    }
  })
}

fn describe(stroke: Stroke) -> Text {
  number = "{stroke.number}".pad_start(2)
  rise = "{column(stroke.catch_rpm, 0, 4)} to {column(stroke.peak_rpm, 0, 4)} rpm"
  drive = stroke.drive.float_seconds().to_fixed(2)
  rate = stroke.per_minute().map(rate => ", {rate.to_fixed(1)} a minute") else ""
  "stroke {number}: {rise} in {drive} s{rate}"
}

fn summarize(summary: Summary) -> Text {
  number = "{summary.number}".pad_start(2)
  source = if summary.is_measured { "measured" } else { "kept" }
  "summary {number}: {figures(summary.rowed)}, drag factor {summary.drag_factor.to_fixed(0)} ({source})"
}

fn figures(rowed: Rowed) -> Text {
  pace = rowed.pace().map(pace => ", {pace.to_fixed(1)} s for 500 m") else ""
  watts = rowed.watts().map(watts => ", {watts.to_fixed(0)} W") else ""
  "{rowed.metres.to_fixed(1)} m in {rowed.time.float_seconds().to_fixed(2)} s{pace}{watts}"
}

fn show(at: Duration, news: Str) {
  Console.print("{column(at.float_seconds(), 2, 6)} s  {news}")
}

fn column(number: F64, places: u8, width: u8) -> Text { number.to_fixed(places).pad_start(width) }
