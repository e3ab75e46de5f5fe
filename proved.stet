// Where the package's proofs start. Its users can't import this file.
//
// It imports the laws, so that they're proved along with the code. `feed` is only proved for the
// kinds of receiver that the package gives it, so this file gives it two more.

import ./driver_laws
import ./flywheel { Driver, Lines, Settings }
import ./laws
import ./monitor_laws
import ./proofs/examples
import ./simulator { Effort, Simulator }
import ./speed_laws

pub data Refused {}

// This receiver fails.
pub fn feed_until_illegal(edit driver: Driver, stamps: [u32], lines: [Lines]) fails Refused {
  require stamps.size == lines.size
  claim if succeeds {
    driver.is_at((old driver).run_over(stamps, lines), stamps.size)
  }

  driver.feed(stamps, lines, (_, report) => {
    if report.step == :illegal { fail Refused {} }
  })
}

// However long the row, it ends, and neither the simulator nor `feed` uses the heap. `feed` can't
// claim those itself, since the claims would bind its callers' receivers too.
pub fn readings_in_row(settings: Settings, efforts: [Effort]) -> Int {
  claim never allocates
  claim terminates

  var wheel = Simulator(settings), driver = Driver(settings, 0, 0b00), readings = 0
  for effort in efforts {
    wheel.row(effort, batch => {
      driver.feed(batch.stamps, batch.lines, (_, report) => {
        if report.reading is not none { readings += 1 }
      })
    })
  }

  readings
}
