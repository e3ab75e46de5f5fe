// Lemmas that tie a block's masks to a run of the model. The block begins at the sample `start`.

import ../quadrature { Lines, move_of }
import ../run { Run }
import ../skim { Block, gap_before, long_block, move_into, one_more_sample, short_block }
import ../timer { Timer, ticks_between }
import ../watch { Heading, step_for }
import ./runs { count_at_sample, stamps_give_gap }

// The masks have the steps of the block's samples in `from..size`, and no other bits.
spec fn has_steps(block: Block, run: Run, start: Int, from: Int, size: Int) -> Bool {
  0 <= start
    and 0 <= from <= size <= 64
    and block.forward & block.back == 0
    and every k in 0..size { run.step(start + k) != :illegal }
    and every k in 0..64 {
      has_bit(block.forward, k) == (from <= k < size and run.step(start + k) == :forward)
        and has_bit(block.back, k) == (from <= k < size and run.step(start + k) == :back)
    }
}

// They have those samples' new edges too, and the block has no lapse, and is within one period of
// the timer.
pub spec fn has_samples(block: Block, run: Run, start: Int, from: Int, size: Int) -> Bool {
  has_steps(block, run, start, from, size)
    and run.time(start + size) - run.time(start) <= run.timer.mask
    and every i in start..start + size { not run.is_after_lapse(i) }
    and every k in 0..64 {
      has_bit(block.edges, k) == (from <= k < size and run.is_new_edge(start + k))
    }
}

// Counting and comparing the first few bits gives the position and the heading after them.
pub proof fn steps_add_up(
  block: Block,
  run: Run,
  start: Int,
  from: Int,
  size: Int,
  heading: Heading,
  count: Int,
) {
  require has_steps(block, run, start, from, size), 0 <= count <= 64
  require run.track(start + from).heading == step_for(heading)
  decreases count

  spec track = run.track(start + max(from, min(count, size)))
  claim track.position == run.track(start + from).position + block.first(count).moved()
  claim track.heading == step_for(block.first(count).heading(heading))

  if count > 0 {
    steps_add_up(block, run, start, from, size, heading, count - 1)
    one_more_sample(block, count - 1, heading)
  }
}

proof fn gaps_add_up(
  run: Run,
  start: Int,
  stamps: [u32],
  lines: [Lines],
  timer: Timer,
  most: Int,
  count: Int,
) {
  require run.has(start, stamps, lines), timer.is_same_as(run.timer), timer.now() == run.time(start)
  require 0 <= count <= stamps.size
  require every k in 0..stamps.size { gap_before(k, stamps, timer) & timer.mask <= most }
  decreases count
  claim run.time(start + count) - run.time(start) <= count * most
  claim every i in start..start + count { run.time(i + 1) - run.time(i) <= most }

  if count > 0 {
    gaps_add_up(run, start, stamps, lines, timer, most, count - 1)
    prove gap_before(count - 1, stamps, timer) & timer.mask
        == run.time(start + count) - run.time(start + count - 1) by {
      if count > 1 {
        stamps_give_gap(run, start + count - 2, start + count - 1)
      } else {
        prove timer.count_at(stamps[0])
          == timer.count + ticks_between(u32.wrap(timer.count), stamps[0], timer.mask)
      }
    }
  }
}

// Before the wheel's first step a block may show an edge too many, but if it shows none it's right.
pub proof fn block_has_samples(
  block: Block,
  run: Run,
  start: Int,
  stamps: [u32],
  lines: [Lines],
  timer: Timer,
  heading: Heading,
) {
  require run.has(start, stamps, lines), stamps.size == short_block or stamps.size == long_block
  require timer.is_same_as(run.timer), timer.now() == run.time(start)
  require run.track(start).heading == step_for(heading), block.edges == 0 or heading is -1 | 1
  require block.is_of(stamps, lines, timer, run.start.longest_gap, run.track(start).lines, heading)
  claim has_samples(block, run, start, 0, stamps.size)

  spec size = stamps.size
  gaps_add_up(run, start, stamps, lines, timer, timer.mask / size, size)
  gaps_add_up(run, start, stamps, lines, timer, run.start.longest_gap, size)
  prove every k in 0..size {
    move_into(k, lines, run.track(start).lines) == move_of(run.step(start + k))
  }

  prove has_steps(block, run, start, 0, size)
  prove every k in 0..size { has_bit(block.edges, k) == run.is_new_edge(start + k) } by {
    steps_add_up(block, run, start, 0, size, heading, k)
  }
}

pub proof fn no_new_edge(run: Run, from: Int, to: Int) {
  require 0 <= from <= to, every i in from..to { not run.is_new_edge(i) }
  decreases to - from
  claim run.track(to).last_edge_at == run.track(from).last_edge_at

  if from < to { no_new_edge(run, from, to - 1) }
}
