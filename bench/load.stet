// Rows for some hours, and gives the samples to the driver in buffers of a chosen size.
//
//     load SIZE [HOURS]
//
// A size of 1 uses `push`, and 0 leaves the driver out, to time the simulator alone. It prints a
// digest of every report, so that two builds or two sizes can be compared.

import flywheel { Driver, Report }
import flywheel/simulator { Batch, Simulator }

import ./piece { hour, settings }

type Digest { readings: Int = 0, hash: u64 = 0 }

fn Digest.add(edit self, report: Report) {
  if report.step == :illegal { @mix(1) }
  reading = report.reading else return
  @readings += 1
  @mix(u64.wrap(reading.at.micros()) ^ reading.rpm.bits() ^ (reading.smoothed_rpm.bits() >> 1))
  if report.stroke is some(stroke) { @mix(u64.wrap(stroke.drive_counts) ^ stroke.peak_rpm.bits()) }
}

fn Digest.mix(edit self, word: u64) { @hash = (@hash.rotate_left(5) ^ word) *% 0x9e37_79b9 }

fn give(batch: Batch, size: Size, edit driver: Driver, edit digest: Digest) {
  if size == 1 {
    for i, stamp in batch.stamps { digest.add(driver.push(stamp, batch.lines[i])) }
  } else if size > 1 {
    for start in 0..batch.stamps.size by size {
      end = min(start + size, batch.stamps.size)
      driver.feed(batch.stamps[start..end], batch.lines[start..end], (_, report) => {
        digest.add(report)
      })
    }
  }
}

fn main() -> u8 {
  numbers = Env.args().filter_map(arg => Size.of(try arg.to_int()))
  if numbers.size != Env.args().size or numbers.size is not 1 | 2 {
    Log.line("usage: load SIZE [HOURS]")
    return 2
  }

  (size, hours) = (numbers[0], numbers.get(1) else 20)
  var wheel = Simulator(settings), driver = Driver(settings, 0, 0b00), digest = Digest {}
  start = Clock.monotonic()
  for _ in 0..hours {
    for effort in hour {
      wheel.row(effort, batch => give(batch, size, edit driver, edit digest))
    }
  }

  Console.print("counts: {driver.position()} of {wheel.count} in {driver.elapsed()}")
  Console.print("strokes: {driver.stroke_count()}")
  Console.print("readings: {digest.readings}, with the digest {digest.hash.hex(16)}")
  Log.line("it took {(Clock.monotonic() - start).ms()} ms")
  0
}
