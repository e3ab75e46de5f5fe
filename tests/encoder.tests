// What an encoder's lines show, for the tests that make their own samples.

import random

import flywheel { Lines, lines_of }

const cycle: [Lines; 4] = [0b00, 0b10, 0b11, 0b01]

pub fn lines_for(count: Int) -> Lines { cycle[count.floor_mod(4)] }

// What the driver is given if line A is wired to B's pin, and B to A's.
pub fn swapped(lines: Lines) -> Lines { lines_of((lines & 0b01) != 0, (lines & 0b10) != 0) }

// A line takes a random level from `before` each of its edges until `after` it, in counts. The
// level is drawn afresh once in `hold` samples.
pub data Chatter { before: F64 = 0.0, after: F64 = 0.0, hold: Int = 1, seed: Int = 1 }

// An encoder with flaws that the simulator's doesn't have.
pub type Encoder {
  offsets: List<F64>,
  chatter: Chatter,
  pub readonly hidden_count: Int?,
  rng: random.Rng,
  samples: Int = 0,
  has_bounced: Bool = false,
}

// Each edge comes as much of a count late as the next of the offsets, which repeat. So two of them
// are for lines A and B. The lines never show the hidden count, so that state goes unsampled.
pub fn Encoder.new(
  offsets: [F64] = [0.0],
  chatter: Chatter = Chatter {},
  hidden_count: Int? = none,
) -> Encoder {
  Encoder { offsets: copy offsets, chatter, hidden_count, rng: random.new(chatter.seed) }
}

// Takes the next sample, with the wheel at this angle in counts.
pub fn Encoder.lines_at(edit self, angle: F64) -> Lines {
  if @samples % @chatter.hold == 0 { @has_bounced = @rng.chance(0.5) }
  @samples += 1
  seen = if @has_bounced { angle - @chatter.after } else { angle + @chatter.before }
  edge = seen.round().to_int() else panic("the angle is finite")
  late = @offsets[(edge - 1).floor_mod(@offsets.size)]
  count = if seen >= F64(edge) + late { edge } else { edge - 1 }
  lines_for(count - Int(@hidden_count == count))
}
