// Rows for an hour, which is a hundred million samples. It checks the driver against the simulated
// wheel as it goes, and says how long the driver took.

import flywheel { Driver }
import flywheel/simulator { Simulator }

import ../bench/piece { hour, settings }

fn main() {
  var wheel = Simulator(settings), driver = Driver(settings, 0, 0b00)
  var samples = 0, pulls = 0, switches = 0, worst_error = 0.0, busy = 0s
  var mode = driver.mode()

  for effort in hour {
    wheel.row(effort, batch => {
      start = Clock.monotonic()
      driver.feed(batch.stamps, batch.lines, (at, report) => {
        reading = report.reading else return
        if reading.mode != mode { switches += 1 }
        mode = reading.mode

        // Below this, the speed may change by a large part of itself within one cycle.
        rpm = batch.rpms[at]
        if rpm >= 20.0 {
          worst_error = max(worst_error, (reading.rpm / rpm - 1.0).abs())
        }
      })

      busy += Clock.monotonic() - start
      samples += batch.stamps.size
    })

    if effort.torque > 0.0 { pulls += 1 }
    if driver.stroke_count() != pulls { panic("stroke {pulls} was miscounted") }

    // A line that has bounced back shows the count before.
    if wheel.count - driver.position() is not 0 | 1 { panic("the position is off") }
  }

  Console.print("samples: {samples} in {driver.elapsed().float_seconds().to_fixed(1)} s")
  Console.print("counts: {driver.position()} of {wheel.count}")
  Console.print("strokes: {driver.stroke_count()} of {pulls}")
  Console.print("illegal steps: {driver.illegal_steps()}")
  Console.print("changes of mode: {switches}")
  Console.print("worst speed error: {(worst_error * 100.0).to_fixed(1)}%")
  Log.line("the driver took {busy.ms()} ms")
}
