// A moving average of the speed. Each reading counts for as long as it lasted, so timing and
// counting are smoothed alike, and a brief wild reading hardly shows.

must only panic explicitly

import ./model { Average }
import ./speed { Measurement }
import ./timer { Ticks }

pub type Smoother {
  time_constant: Ticks,
  pub readonly rpm: F64 = 0.0,

  // How much past the average stands for. It starts at 0, so that a wheel which is already
  // spinning doesn't seem to rise from zero.
  memory: Ticks = 0,
} where memory <= time_constant

pub spec fn Smoother.model(self) -> Average {
  Average { time_constant: @time_constant, rpm: @rpm, memory: @memory }
}

pub fn Smoother.new(time_constant: Ticks) -> Smoother { Smoother { time_constant } }

pub fn Smoother.add(edit self, reading: Measurement) {
  claim identical(@model(), (old self).model().added(reading))

  if reading.mode == :stopped {
    (@rpm, @memory) = (0.0, 0)
    return
  }

  weight = F64(reading.ticks) / (F64(@memory) + F64(reading.ticks))
  @rpm = @rpm * (1.0 - weight) + reading.rpm * weight
  @memory += min(reading.ticks, @time_constant - @memory)
}
