// A simulated air rower, which supplies the samples that its encoder would.
//
// The rower's torque spins the flywheel up, and air drag and bearing friction slow it down. It has
// a one-way clutch, so it never turns back.

pub module

import masks { bitmask_x32 }
import math { pi, tau }
import random

import ./flywheel { Lines, Settings }

// The defaults are roughly a gym machine's. They give a hundred million samples in an hour.
pub data Machine {
  inertia: F64 = 0.1,    // in kg m^2
  drag: F64 = 0.00013,   // in N m, at 1 rad/s. It grows with the square of the speed.
  friction: F64 = 0.02,  // in N m
  sample_period: Duration = 36us,

  // After a line changes, it bounces at random until the wheel is this much of a count past the
  // edge. If the wheel comes to rest there, it never settles.
  chatter: F64 = 0.2,
  seed: Int = 1,

  // The timer's count at the start.
  first_stamp: u32 = 0,
}
  where inertia > 0.0 and drag >= 0.0 and friction >= 0.0 and sample_period > 0s,
    0.0 <= chatter <= 0.4, "chatter has to settle well before the next edge"

// One stroke. During the drive the torque is half a sine wave, whose peak is given in N m.
pub data Effort { torque: F64, drive: Duration, recovery: Duration }
  where torque >= 0.0 and drive >= 0s and recovery >= 0s

pub const gentle: Effort = Effort { torque: 0.5, drive: 1.5s, recovery: 2.5s }    // under 1 W
pub const steady: Effort = Effort { torque: 8.5, drive: 0.8s, recovery: 1.7s }    // about 200 W
pub const sprint: Effort = Effort { torque: 18.0, drive: 0.55s, recovery: 0.8s }  // about 900 W

// Consecutive samples, with what the wheel was really doing at each.
pub data Batch { stamps: [u32], lines: [Lines], counts: [Int], rpms: [F64] }
  where lines.size == stamps.size and counts.size == stamps.size and rpms.size == stamps.size

const batch_size = 1024

// The speed is worked out once for this many samples, which is about a millisecond by default.
const step_size = 32
const batch_steps = batch_size / step_size
const physics_lead = 2

// Angles and the timer are kept with 32 bits after the point.
const one = 1 << 32

const cycle: [Lines; 4] = [0b00, 0b10, 0b11, 0b01]

// The wheel's speed during a step. The stride is the angle that it turns in each sample.
type Motion { stride: Int where 0 <= it <= 1 << 56 = 0, rpm: F64 = 0.0 }

type Buffers {
  stamps: [u32; batch_size] = [0; batch_size],
  lines: [Lines; batch_size] = [0; batch_size],
  counts: [Int; batch_size] = [0; batch_size],
  rpms: [F64; batch_size] = [0.0; batch_size],
}

pub type Simulator {
  machine: Machine,
  counts_per_turn: Int,
  rng: random.Rng,
  radians_per_second: F64 = 0.0,

  // The whole counts that the wheel has turned, and how far it is into the next.
  pub readonly count: Size = 0,
  phase: u32 = one / 2,

  timer: u64,
  ticks_per_sample: u64,
  timer_mask: u32,
}

// The wheel starts at rest, with both lines low. The settings describe its encoder and its timer.
pub fn Simulator.new(settings: Settings, machine: Machine = Machine {}) -> Simulator {
  ticks_per_sample = i128(machine.sample_period.micros()) * settings.timer_hertz * one / 1_000_000
  Simulator {
    machine,
    counts_per_turn: settings.counts_per_turn,
    rng: random.new(machine.seed),
    timer: u64(machine.first_stamp) << 32,
    ticks_per_sample: u64.wrap(ticks_per_sample),
    timer_mask: u32((1 << settings.timer_bits) - 1),
  }
}

pub fn Simulator.rpm(self) -> F64 { @radians_per_second * 60.0 / tau }

// Rows one stroke, and passes its samples to `receive` a batch at a time.
pub fn Simulator.row<E>(edit self, effort: Effort, receive: fn(Batch) fails E) fails E {
  total = (effort.drive + effort.recovery) / @machine.sample_period
  var buffers = Buffers {}
  for start in 0..total by batch_size {
    size = min(batch_size, total - start)
    @fill(edit buffers, effort, start, size)
    receive(Batch {
      stamps: buffers.stamps[..size],
      lines: buffers.lines[..size],
      counts: buffers.counts[..size],
      rpms: buffers.rpms[..size],
    })
  }
}

// Lets the wheel run down for a while.
pub fn Simulator.coast<E>(edit self, duration: Duration, receive: fn(Batch) fails E) fails E {
  require duration >= 0s

  @row(Effort { torque: 0.0, drive: 0s, recovery: duration }, receive)
}

// Writes a batch of samples, of which the first is this many samples into a stroke.
simd fn Simulator.fill(edit self, edit buffers: Buffers, effort: Effort, start: Int, size: Size) {
  require size <= batch_size

  period = @machine.sample_period
  steps = size.ceil_div(step_size)
  torques = effort.torques_from(period * start, period * step_size)
  whole_rate = (period * step_size).float_seconds() / @machine.inertia
  last_rate = (period * (size - (steps - 1) * step_size)).float_seconds() / @machine.inertia
  settled = (@machine.chatter * F64(one)).to_int(0, one - 1) else panic("chatter is under a count")

  var ticks = [u64(0); step_size]
  for k in 0..step_size { ticks[k] = @ticks_per_sample *% u64(k + 1) }

  // The physics runs ahead of the sampling, which would otherwise wait for its divisions.
  var motions = [Motion {}; batch_steps]
  for step in 0..steps + physics_lead {
    if step < steps {
      @accelerate(torques[step], if step == steps - 1 { last_rate } else { whole_rate })
      motions[step] = @motion()
    }

    if step >= physics_lead {
      at = (step - physics_lead) * step_size
      motion = motions[step - physics_lead]
      @write_wheel(edit buffers, at, motion, u32(settled))
      @write_stamps(edit buffers, at, ticks)
      @move_on(motion, min(step_size, size - at))
    }
  }
}

// The torque at each step of a batch, given the time of the first and the time between them.
inline fn Effort.torques_from(self, first: Duration, interval: Duration) -> [F64; batch_steps] {
  var torques = [0.0; batch_steps]
  if first >= @drive { return torques }

  var times = [first; batch_steps]
  for step in 1..batch_steps { times[step] = times[step - 1] + interval }
  for step in 0..batch_steps {
    pull = @torque * (pi * times[step].float_seconds() / @drive.float_seconds()).sin()
    torques[step] = if times[step] < @drive { pull } else { 0.0 }
  }

  torques
}

// The rate is the step's length in seconds, divided by the inertia.
inline fn Simulator.accelerate(edit self, torque: F64, rate: F64) {
  // Friction can stop the wheel but not reverse it. Dividing by the drag keeps a long step stable.
  driven = max(@radians_per_second + (torque - @machine.friction) * rate, 0.0)
  @radians_per_second = driven / (1.0 + @machine.drag * @radians_per_second * rate)
}

inline fn Simulator.motion(self) -> Motion {
  turns = @radians_per_second / tau * @machine.sample_period.float_seconds()
  stride = (turns * F64(@counts_per_turn) * F64(one)).to_int(0, 1 << 56)
    else panic("the wheel turns by under 2^24 counts in a sample")
  Motion { stride, rpm: @rpm() }
}

// Writes what the wheel does in the next step. A whole step is always written, and each loop here
// becomes a few vector instructions. A line bounces until the wheel's phase reaches `settled`.
inline fn Simulator.write_wheel(
  edit self,
  edit buffers: Buffers,
  at: Size,
  motion: Motion,
  settled: u32,
) {
  require at + step_size <= batch_size

  // Adding to the first eight angles is cheaper than multiplying for all of them.
  var first_angles = [0; 8], angles = [0; step_size], rpms = [motion.rpm; 8]
  for k in 0..8 { first_angles[k] = @phase + motion.stride * (k + 1) }
  for row in 0..step_size by 8 {
    for k in 0..8 { angles[row + k] = first_angles[k] + motion.stride * row }
    for k in 0..8 { buffers.rpms[at + row + k] = rpms[k] }
  }

  var phases = [u32(0); step_size], shown = [u8(0); step_size]
  for k in 0..step_size { buffers.counts[at + k] = @count + (angles[k] >> 32) }
  for k in 0..step_size { phases[k] = u32.wrap(angles[k]) }
  for k in 0..step_size { shown[k] = u8.wrap(@count + (angles[k] >> 32)) }

  // The first sample after an edge shows it, and later ones may bounce back.
  earliest = u32(min(motion.stride, settled))
  bounces = u32.wrap(@rng.next()) & bitmask_x32(k => phases[k] -% earliest < settled - earliest)
  for k in 0..step_size {
    shown[k] = if ((bounces >> k) & 1) == 1 { shown[k] -% 1 } else { shown[k] }
  }

  for k in 0..step_size { buffers.lines[at + k] = cycle[shown[k] & 3] }
}

// `ticks` has the time from the start of a step to each of its samples.
inline fn Simulator.write_stamps(self, edit buffers: Buffers, at: Size, ticks: [u64; step_size]) {
  require at + step_size <= batch_size

  var stamps = [u32(0); step_size]
  for k in 0..step_size { stamps[k] = u32((@timer +% ticks[k]) >> 32) }
  for k in 0..step_size { buffers.stamps[at + k] = stamps[k] & @timer_mask }
}

inline fn Simulator.move_on(edit self, motion: Motion, samples: Size) {
  require samples <= step_size

  angle = @phase + motion.stride * samples
  @count += angle >> 32
  @phase = u32.wrap(angle)
  @timer = @timer +% @ticks_per_sample *% u64(samples)
}
