// Compares the simulator with a plain one, which works out each sample by itself.

import math { pi, tau }
import random

import flywheel { Lines, Settings, TimerBits }
import flywheel/simulator { Batch, Effort, Machine, Simulator, gentle, sprint, steady }

import ./encoder { lines_for }

data Sample { stamp: u32, lines: Lines, count: Int, rpm: F64 }

// The angle, in counts, and the timer have 32 bits after the point.
const one = 1 << 32

type PlainSimulator {
  settings: Settings,
  machine: Machine,
  rng: random.Rng,
  radians_per_second: F64 = 0.0,
  angle: i128 = one / 2,
  timer: i128,
}

fn PlainSimulator.new(settings: Settings, machine: Machine) -> PlainSimulator {
  timer = i128(machine.first_stamp) * one
  PlainSimulator { settings, machine, rng: random.new(machine.seed), timer }
}

fn PlainSimulator.row(edit self, effort: Effort) -> List<Sample> {
  period = @machine.sample_period
  total = (effort.drive + effort.recovery) / period
  var samples = List<Sample>()
  for start in 0..total by 32 {
    (time, size) = (period * start, min(32, total - start))
    phase = pi * time.float_seconds() / effort.drive.float_seconds()
    torque = if time < effort.drive { effort.torque * phase.sin() } else { 0.0 }
    rate = (period * size).float_seconds() / @machine.inertia
    driven = max(@radians_per_second + (torque - @machine.friction) * rate, 0.0)
    @radians_per_second = driven / (1.0 + @machine.drag * @radians_per_second * rate)

    bounces = @rng.next()
    for k in 0..size { samples.push(@sample(((bounces >> k) & 1) == 1)) }
  }

  samples
}

fn PlainSimulator.sample(edit self, may_bounce: Bool) -> Sample {
  turns = @radians_per_second / tau * @machine.sample_period.float_seconds()
  stride = (turns * F64(@settings.counts_per_turn) * F64(one)).to_int() else panic("it's finite")
  settled = (@machine.chatter * F64(one)).to_int() else panic("it's finite")
  @angle += stride
  @timer += i128(@machine.sample_period.micros()) * @settings.timer_hertz * one / 1_000_000

  count = Int(@angle / one)
  shown = if may_bounce and stride <= @angle % one < settled { count - 1 } else { count }
  Sample {
    stamp: u32(@timer / one % (1 << @settings.timer_bits)),
    lines: lines_for(shown),
    count,
    rpm: @radians_per_second * 60.0 / tau,
  }
}

fn compare(settings: Settings, machine: Machine, efforts: [Effort]) {
  var wheel = Simulator(settings, machine), plain = PlainSimulator(settings, machine)
  for effort in efforts {
    wanted = plain.row(effort)
    var at = 0
    wheel.row(effort, batch => {
      expect batch.stamps.size == min(1024, wanted.size - at)
      for i in 0..batch.stamps.size { expect sample_in(batch, i) == wanted[at + i] }
      at += batch.stamps.size
    })

    expect at == wanted.size and wheel.count == plain.angle / one
    expect wheel.rpm() == plain.radians_per_second * 60.0 / tau
  }
}

fn sample_in(batch: Batch, i: Size) -> Sample {
  Sample {
    stamp: batch.stamps[i],
    lines: batch.lines[i],
    count: batch.counts[i],
    rpm: batch.rpms[i],
  }
}

test "the simulator matches the plain one on a real row" {
  settings = Settings { counts_per_turn: 256, timer_hertz: 1_000_000, timer_bits: 16 }
  compare(settings, Machine {}, [gentle, steady, steady, sprint])
}

// This includes wheels that come to rest, wheels that turn by many counts in a sample, timers that
// tick by fractions, and strokes that end anywhere in a step or a batch.
test "the simulator matches the plain one on any machine" (seed: Int, timer_bits: TimerBits) {
  var rng = random.new(seed)
  settings = Settings {
    counts_per_turn: [1, 256, 4096, 1_000_000][rng.below(4)],
    timer_hertz: [1, 32_768, 1_000_000, 3_000_000_007][rng.below(4)],
    timer_bits,
  }

  machine = Machine {
    inertia: [0.01, 0.1][rng.below(2)],
    drag: [0.0, 0.00013, 0.01][rng.below(3)],
    friction: [0.0, 0.02, 5.0][rng.below(3)],
    sample_period: [1us, 36us, 1001us][rng.below(3)],
    chatter: [0.0, 0.2, 0.4][rng.below(3)],
    seed,
    first_stamp: u32.wrap(rng.next()),
  }

  period = machine.sample_period
  efforts = List.filled_by(4, _ => Effort {
    torque: [0.0, 0.5, 20.0][rng.below(3)],
    drive: period * [0, 1, 32, 1024, 1100][rng.below(5)] + rng.below(2) * 1us,
    recovery: period * [0, 31, 1024, rng.below(1500)][rng.below(4)],
  })

  compare(settings, machine, efforts)
}
