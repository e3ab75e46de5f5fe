// Looks at a block of samples in one go with vector instructions.
//
// That gives a mask for each thing that a sample can do, with a bit for each sample.

must only panic explicitly

import masks { bitmask_x16, bitmask_x32, bitmask_x64 }

import ./quadrature { Lines, Move, illegal_move, move_between, moves }
import ./timer { Ticks, Timer }
import ./watch { Heading }

// The two sizes of block. Below, `n` is one of these.
pub const long_block = 64
pub const short_block = 32

// Samples that have no illegal step or lapse, and are all within one timer period of the sample
// before them. Before the wheel's first step it's taken to be heading forward, so that step may
// pass for an edge.
pub data Block { forward: u64, back: u64, edges: u64 }

// The block's first few samples.
pub spec fn Block.first(self, count: Int) -> Block {
  kept = low_bits(count)
  Block { forward: @forward & kept, back: @back & kept, edges: @edges & kept }
}

spec fn low_bits(count: Int) -> u64 {
  if count >= 64 { u64.max_value() } else { ~(u64.max_value() <<% max(count, 0)) }
}

// Whether a sample repeats the last move, given the heading before the block.
pub spec fn Block.repeats(self, index: Int, heading: Heading) -> Bool {
  is_heading_back = @first(index).heading(heading) < 0
  if is_heading_back { has_bit(@back, index) } else { has_bit(@forward, index) }
}

pub spec fn move_into(index: Int, lines: [Lines], last_lines: Lines) -> Move {
  require 0 <= index < lines.size

  move_between(if index == 0 { last_lines } else { lines[index - 1] }, lines[index])
}

pub spec fn gap_before(index: Int, stamps: [u32], timer: Timer) -> u32 {
  require 0 <= index < stamps.size

  stamps[index] -% if index == 0 { u32.wrap(timer.count) } else { stamps[index - 1] }
}

pub spec fn Block.is_of(
  self,
  stamps: [u32],
  lines: [Lines],
  timer: Timer,
  longest_gap: Ticks,
  last_lines: Lines,
  heading: Heading,
) -> Bool {
  n = stamps.size
  lines.size == n
    and @forward & @back == 0
    and every k in 0..n {
      gap_before(k, stamps, timer) & timer.mask <= min(timer.mask / n, longest_gap)
    }
    and every k in 0..n { move_into(k, lines, last_lines) != illegal_move }
    and every k in 0..64 {
      has_bit(@forward, k) == (k < n and move_into(k, lines, last_lines) == 1)
        and has_bit(@back, k) == (k < n and move_into(k, lines, last_lines) == -1)
        and has_bit(@edges, k) == @repeats(k, heading)
    }
}

// The timer, the lines and the heading are as at the sample before the block. Returns none if a
// step is illegal, or if the samples may be too far apart.
pub inline fn Block.of<n>(
  stamps: [u32],
  lines: [Lines],
  timer: Timer,
  longest_gap: Ticks,
  last_lines: Lines,
  heading: Heading,
) -> Block? {
  require stamps.size == n, lines.size == n
  claim if result is some(block) {
    block.is_of(stamps, lines, timer, longest_gap, last_lines, heading)
  }

  if not are_close<n>(stamps, timer, u32(min(timer.mask / u32(n), longest_gap))) { return none }

  var after = [Lines(0); n], before = [Lines(0); n], moved = [Move(0); n]
  for k in 0..n { after[k] = lines[k] }
  for k in 0..n {
    before[k] = if k == 0 { last_lines } else { after[k - 1] }
  }

  for k in 0..n { moved[k] = moves[before[k] * 4 + after[k]] }
  if bitmask<n>(k => moved[k] == illegal_move) != 0 { return none }

  forward = bitmask<n>(k => moved[k] == 1)
  back = bitmask<n>(k => moved[k] < 0)
  Block.of_steps(forward, back, heading)
}

inline fn Block.of_steps(forward: u64, back: u64, heading: Heading) -> Block {
  proved require forward & back == 0
  claim result.forward == forward and result.back == back
  claim every k in 0..64 { has_bit(result.edges, k) == result.repeats(k, heading) } by bits

  // Subtracting a step back starts a borrow, which runs up through the still samples until a step
  // forward ends it. So at each step, this has a 1 if the step before it was forward.
  follows_forward = forward -% back +% u64.wrap(Int(heading) >> 63)
  Block { forward, back, edges: (forward | back) & ~(forward ^ follows_forward) }
}

// Whether each sample comes at most this many ticks after the one before it.
inline fn are_close<n>(stamps: [u32], timer: Timer, most: u32) -> Bool {
  require stamps.size == n
  claim if result {
    every k in 0..n { gap_before(k, stamps, timer) & timer.mask <= most }
  }

  var first = [u32(0); 16], gaps = [u32(0); 16]
  for k in 0..16 { first[k] = stamps[k] }
  for k in 0..16 {
    gaps[k] = (first[k] -% if k == 0 { u32.wrap(timer.count) } else { first[k - 1] }) & timer.mask
  }

  for row in 1..n / 16 {
    invariant every i in 0..row * 16 { gap_before(i, stamps, timer) & timer.mask <= gaps[i % 16] }

    for k in 0..16 {
      gaps[k] = max(gaps[k], (stamps[row * 16 + k] -% stamps[row * 16 + k - 1]) & timer.mask)
    }
  }

  bitmask_x16(k => gaps[k] > most) == 0
}

inline fn bitmask<n>(is_set: fn(Size) -> Bool) -> u64 {
  claim every k in 0..64 { has_bit(result, k) == (k < n and is_set(k)) }

  if n == short_block { u64(bitmask_x32(k => is_set(k))) } else { bitmask_x64(k => is_set(k)) }
}

pub inline fn Block.moved(self) -> Int { @forward.count_ones() - @back.count_ones() }

// The heading after the block. Of two masks with no bit in common, the larger has the last bit.
pub inline fn Block.heading(self, before: Heading) -> Heading {
  last_move: Heading = if @forward > @back { 1 } else { -1 }
  if @forward == @back { before } else { last_move }
}

pub inline fn Block.last_edge<n>(self) -> Size? {
  claim if result is some(index) { has_bit(@edges, index) }
  claim every k in 0..64 {
    if has_bit(@edges, k) { result is some(index) and k <= index }
  }

  if @edges == 0 { none } else { @edges.bit_width() - 1 }
}

// The index of the first new edge that's at most this many ticks before the block's last sample.
pub inline fn Block.first_edge_within<n>(self, ticks: Ticks, stamps: [u32], timer: Timer) -> Size? {
  require stamps.size == n
  claim if result is some(index) {
    index < n and has_bit(@edges, index) and (stamps[n - 1] -% stamps[index]) & timer.mask <= ticks
  }

  claim every k in 0..(result else n) {
    if has_bit(@edges, k) { (stamps[n - 1] -% stamps[k]) & timer.mask > ticks }
  }

  // The compiler joins two masks of 32 stamps better than it makes one of 64.
  limit = u32(min(ticks, timer.mask))
  var early: u64 = 0
  for start in 0..n by 32 {
    early |= u64(bitmask_x32(k => ((stamps[n - 1] -% stamps[start + k]) & timer.mask) > limit))
      << start
  }

  index = (@edges & ~early).trailing_zeros()
  if index < n { index } else { none }
}

// The direction of a sample that's known to have moved.
pub inline fn Block.move_at(self, index: Size) -> Heading {
  require index < 64

  if ((@forward >> index) & 1) == 1 { 1 } else { -1 }
}

// Removes the samples up to and including this one, and returns how far they moved.
pub inline fn Block.split_through(edit self, index: Size) -> Int {
  require index < 64
  claim if has_bit(old @edges, index) { @edges < old @edges } by bits
  claim result == (old self).first(index + 1).moved()
  claim if old @forward & old @back == 0 { @forward & @back == 0 }
  claim every k in 0..64 {
    has_bit(@forward, k) == (k > index and has_bit(old @forward, k))
      and has_bit(@back, k) == (k > index and has_bit(old @back, k))
      and has_bit(@edges, k) == (k > index and has_bit(old @edges, k))
  }

  rest = ~u64(1) <<% index
  moved = (@forward & ~rest).count_ones() - (@back & ~rest).count_ones()
  (@forward, @back, @edges) = (@forward & rest, @back & rest, @edges & rest)
  moved
}

// One more sample changes the position and the heading by its own step.
pub proof fn one_more_sample(block: Block, index: Int, heading: Heading) {
  require 0 <= index < 64, block.forward & block.back == 0

  spec (before, after) = (block.first(index), block.first(index + 1))
  spec moved = Int(has_bit(block.forward, index)) - Int(has_bit(block.back, index))
  claim after.moved() == before.moved() + moved
  claim after.heading(heading) == if moved == 0 { before.heading(heading) } else { moved }

  one_more_bit(block.forward, index)
  one_more_bit(block.back, index)
}

proof fn one_more_bit(mask: u64, index: Int) {
  require 0 <= index < 64
  claim (mask & low_bits(index + 1)).count_ones()
    == (mask & low_bits(index)).count_ones() + Int(has_bit(mask, index)) by bits
}
