// Sums up a stretch of samples in which nothing happens but counting, which is nearly all of them.
//
// A block of samples is looked at in one go with vector instructions, giving a mask for each thing
// that a sample can do, with a bit for each sample. The stretch ends before the first that might
// have anything to report, and that one is left to `Driver.push`.

must only panic explicitly

import masks { bitmask_x64 }

import ./quadrature { Lines, Step, step_between }
import ./speed { Horizon }

pub const block_size = 64

// The decoder's table, as bytes that one instruction can look up.
const still_code: u8 = 0
const forward_code: u8 = 1
const back_code: u8 = 2
const illegal_code: u8 = 3
const codes: [u8; 16] = encode_steps()

fn encode_steps() -> [u8; 16] {
  var encoded = [still_code; 16]
  for i in 0..16 {
    encoded[i] = match step_between(u8(i / 4), u8(i % 4)) {
      :still => still_code
      :forward => forward_code
      :back => back_code
      :illegal => illegal_code
    }
  }

  encoded
}

pub type BlockCount = Int where -block_size <= it <= block_size

pub data Stretch {
  size: Size,
  moved: BlockCount,
  heading: Step,

  // New edges that were crossed going forward, less those going back, and the last one's index.
  edges: BlockCount,
  last_edge: Size?,
}

// Returns the stretch that begins at `from`, and has up to a block of samples. The sample before it
// is the last that the driver took, and the whole stretch is within one timer period of that.
pub inline fn stretch_at(
  stamps: [u32],
  lines: [Lines],
  from: Size,
  timer_mask: u32,
  heading: Step,
  horizon: Horizon,
) -> Stretch {
  require stamps.size == lines.size, stamps.size > block_size, 1 <= from < stamps.size
  claim from + result.size <= stamps.size

  // The buffer's last block overlaps samples that are done, whose bits are shifted out.
  start = min(from, stamps.size - block_size)
  done = from - start

  var steps = [still_code; block_size]
  for k in 0..block_size {
    steps[k] = codes[lines[start + k - 1] * 4 + lines[start + k]]
  }

  forward = bitmask_x64(k => steps[k] == forward_code) >> done
  back = bitmask_x64(k => steps[k] == back_code) >> done
  illegal = bitmask_x64(k => steps[k] == illegal_code) >> done

  // An offset is the time since the last sample that was taken. It falls if a period has passed.
  base = stamps[from - 1]
  due = bitmask_x64(k => ((stamps[start + k] -% base) & timer_mask) >= horizon.reading) >> done
  late = bitmask_x64(k => {
    offset = (stamps[start + k] -% base) & timer_mask
    (offset >= horizon.stop) | (offset < ((stamps[start + k - 1] -% base) & timer_mask))
  }) >> done

  moves = forward | back
  forward_edges = forward & moves_after(forward, heading == :forward, moves)
  back_edges = back & moves_after(back, heading == :back, moves)
  edges = forward_edges | back_edges

  eventful = illegal | late | (due & edges)
  size = min(eventful.trailing_zeros(), block_size - done)
  kept = ~eventful & (eventful -% 1)
  Stretch {
    size,
    moved: (forward & kept).count_ones() - (back & kept).count_ones(),
    // Of two masks with no bit in common, the larger has the last bit.
    heading: if (moves & kept) == 0 {
      heading
    } else if (forward & kept) > (back & kept) {
      :forward
    } else {
      :back
    },
    edges: (forward_edges & kept).count_ones() - (back_edges & kept).count_ones(),
    last_edge: if (edges & kept) == 0 { none } else { from + (edges & kept).bit_width() - 1 },
  }
}

// Returns the moves that come next after one of the `chosen` moves, and the first move too if one
// of that kind came before the block. Adding a bit just above each chosen move sends a carry
// through the still samples, as far as the next move.
inline fn moves_after(chosen: u64, came_before: Bool, moves: u64) -> u64 {
  (((chosen <<% 1) | u64(Int(came_before))) +% ~moves) & moves
}
