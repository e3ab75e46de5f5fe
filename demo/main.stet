// Rows a short piece on the simulated machine, and prints what its monitor would show.

import flywheel { Driver, Settings, Stroke }
import flywheel/simulator { Batch, Simulator, gentle, sprint, steady }

// A 64-line encoder, stamped by a 16-bit timer that wraps fifteen times a second.
const settings = Settings { counts_per_turn: 256, timer_hertz: 1_000_000, timer_bits: 16 }

fn main() {
  var wheel = Simulator(settings)
  var driver = Driver(settings, 0, 0b00)

  for (effort, strokes) in [(gentle, 3), (steady, 5), (sprint, 6)] {
    for _ in 0..strokes { wheel.row(effort, batch => monitor(edit driver, batch)) }
  }

  wheel.coast(2m, batch => monitor(edit driver, batch))
  Console.print(
    "The wheel turned {wheel.count} counts, and the driver counted {driver.position()}."
  )
}

// On a real machine, the samples would come from a buffer that the hardware fills.
fn monitor(edit driver: Driver, batch: Batch) {
  var mode = driver.mode()
  driver.feed(batch.stamps, batch.lines, (_, report) => {
    if report.step == :illegal { Console.print("illegal step") }
    reading = report.reading else return
    if reading.mode != mode {
      show(reading.at, "{reading.mode} at {reading.rpm.to_fixed(1)} rpm")
    }

    mode = reading.mode
    if report.stroke is some(stroke) { show(reading.at, describe(stroke)) }
  })
}

fn describe(stroke: Stroke) -> Text {
  number = "{stroke.number}".pad_start(2)
  rise = "{column(stroke.catch_rpm, 0, 4)} to {column(stroke.peak_rpm, 0, 4)} rpm"
  drive = stroke.drive.float_seconds().to_fixed(2)
  rate = stroke.per_minute().map(rate => ", {rate.to_fixed(1)} a minute") else ""
  "stroke {number}: {rise} in {drive} s{rate}"
}

fn show(at: Duration, news: Str) {
  Console.print("{column(at.float_seconds(), 2, 6)} s  {news}")
}

fn column(number: F64, places: u8, width: u8) -> Text { number.to_fixed(places).pad_start(width) }
