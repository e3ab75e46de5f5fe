// A simulated air rower, which supplies the samples that its encoder would.
//
// The rower's torque spins the flywheel up, and air drag and bearing friction slow it down. It has
// a one-way clutch, so it never turns back.

pub module

import math { pi, tau }
import random

import ./flywheel { Lines, Settings }

// The defaults are roughly a gym machine's. They give a hundred million samples in an hour.
pub data Machine {
  inertia: F64 = 0.1,    // in kg m^2
  drag: F64 = 0.00013,   // in N m, at 1 rad/s. It grows with the square of the speed.
  friction: F64 = 0.02,  // in N m
  sample_period: Duration = 36us,

  // After a line changes, it bounces at random until the wheel is this much of a count past the
  // edge. If the wheel comes to rest there, it never settles.
  chatter: F64 = 0.2,
  seed: Int = 1,

  // The timer's count at the start.
  first_stamp: u32 = 0,
}
  where inertia > 0.0 and drag >= 0.0 and friction >= 0.0 and sample_period > 0s,
    0.0 <= chatter <= 0.4, "chatter has to settle well before the next edge"

// One stroke. During the drive the torque is half a sine wave, whose peak is given in N m.
pub data Effort { torque: F64, drive: Duration, recovery: Duration }
  where torque >= 0.0 and drive >= 0s and recovery >= 0s

pub const gentle: Effort = Effort { torque: 0.5, drive: 1.5s, recovery: 2.5s }    // under 1 W
pub const steady: Effort = Effort { torque: 8.5, drive: 0.8s, recovery: 1.7s }    // about 200 W
pub const sprint: Effort = Effort { torque: 18.0, drive: 0.55s, recovery: 0.8s }  // about 900 W

// Consecutive samples, with what the wheel was really doing at each.
pub data Batch { stamps: [u32], lines: [Lines], counts: [Int], rpms: [F64] }
  where lines.size == stamps.size and counts.size == stamps.size and rpms.size == stamps.size

const batch_size = 1024

// The speed is worked out once for this many samples, which is about a millisecond by default.
const step_size = 32

// Angles and the timer are kept with 32 bits after the point.
const one = 1 << 32

const cycle: [Lines; 4] = [0b00, 0b10, 0b11, 0b01]

type Buffers {
  stamps: [u32; batch_size] = [0; batch_size],
  lines: [Lines; batch_size] = [0; batch_size],
  counts: [Int; batch_size] = [0; batch_size],
  rpms: [F64; batch_size] = [0.0; batch_size],
}

pub type Simulator {
  machine: Machine,
  counts_per_turn: Int,
  rng: random.Rng,
  radians_per_second: F64 = 0.0,

  // The whole counts that the wheel has turned, and how far it is into the next.
  pub readonly count: Size = 0,
  phase: u32 = one / 2,

  timer: u64,
  ticks_per_sample: u64,
  timer_mask: u32,
}

// The wheel starts at rest, with both lines low. The settings describe its encoder and its timer.
pub fn Simulator.new(settings: Settings, machine: Machine = Machine {}) -> Simulator {
  ticks_per_sample = i128(machine.sample_period.micros()) * settings.timer_hertz * one / 1_000_000
  Simulator {
    machine,
    counts_per_turn: settings.counts_per_turn,
    rng: random.new(machine.seed),
    timer: u64(machine.first_stamp) << 32,
    ticks_per_sample: u64.wrap(ticks_per_sample),
    timer_mask: u32((1 << settings.timer_bits) - 1),
  }
}

pub fn Simulator.rpm(self) -> F64 { @radians_per_second * 60.0 / tau }

// Rows one stroke, and passes its samples to `receive` a batch at a time.
pub fn Simulator.row<E>(edit self, effort: Effort, receive: fn(Batch) fails E) fails E {
  period = @machine.sample_period
  total = (effort.drive + effort.recovery) / period
  var buffers = Buffers {}
  for start in 0..total by batch_size {
    size = min(batch_size, total - start)
    for at in 0..size by step_size {
      samples = min(step_size, size - at)
      @accelerate(effort.torque_at(period * (start + at)), (period * samples).float_seconds())
      @sample(edit buffers, at, samples)
    }

    receive(Batch {
      stamps: buffers.stamps[..size],
      lines: buffers.lines[..size],
      counts: buffers.counts[..size],
      rpms: buffers.rpms[..size],
    })
  }
}

// Lets the wheel run down for a while.
pub fn Simulator.coast<E>(edit self, duration: Duration, receive: fn(Batch) fails E) fails E {
  require duration >= 0s

  @row(Effort { torque: 0.0, drive: 0s, recovery: duration }, receive)
}

fn Effort.torque_at(self, time: Duration) -> F64 {
  if time >= @drive { return 0.0 }
  @torque * (pi * time.float_seconds() / @drive.float_seconds()).sin()
}

fn Simulator.accelerate(edit self, torque: F64, seconds: F64) {
  rate = seconds / @machine.inertia

  // Friction can stop the wheel but not reverse it. Dividing by the drag keeps a long step stable.
  driven = max(@radians_per_second + (torque - @machine.friction) * rate, 0.0)
  @radians_per_second = driven / (1.0 + @machine.drag * @radians_per_second * rate)
}

// Turns the wheel at its present speed, and writes that many samples from `at`.
simd fn Simulator.sample(edit self, edit buffers: Buffers, at: Size, samples: Size) {
  require samples <= step_size, at + step_size <= batch_size

  turns = @radians_per_second / tau * @machine.sample_period.float_seconds()
  stride = (turns * F64(@counts_per_turn) * F64(one)).to_int(0, 1 << 56)
    else panic("the wheel turns by under 2^24 counts in a sample")
  settled = (@machine.chatter * F64(one)).to_int(0, one) else panic("chatter is under a count")
  bounces = @rng.next()
  (rpm, first_count, first_phase) = (@rpm(), @count, @phase)

  // A whole step is always written, since a loop of a fixed length is vectorized best.
  for k in 0..step_size {
    angle = first_phase + stride * (k + 1)
    count = first_count + (angle >> 32)
    phase = angle & (one - 1)

    // The first sample after an edge shows it, and later ones may bounce back.
    bounce = Int(stride <= phase) & Int(phase < settled) & Int((bounces >> k) & 1)
    buffers.lines[at + k] = cycle[(count - bounce) & 3]
    buffers.stamps[at + k] = u32((@timer +% @ticks_per_sample *% u64(k + 1)) >> 32) & @timer_mask
    buffers.counts[at + k] = count
    buffers.rpms[at + k] = rpm
  }

  angle = @phase + stride * samples
  @count += angle >> 32
  @phase = u32.wrap(angle)
  @timer = @timer +% @ticks_per_sample *% u64(samples)
}
