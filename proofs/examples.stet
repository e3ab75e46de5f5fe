// A law whose conditions no run could meet would be true of anything. So each is given a real run
// here, where the prover has to show that it meets them.

import ../driver_laws { Outcome, new_run, take_in_pieces, wrapping_changes_nothing }
import ../flywheel { Driver, Lines, Settings }
import ../laws { position_is_exact, wrapping_is_invisible }
import ../speed_laws {
  has_speed, speed_covers_many_ticks, speed_covers_whole_cycles, speed_is_the_wheels,
  turning_wheel_is_read,
}

const small: Settings = Settings { counts_per_turn: 60, timer_hertz: 20_000, timer_bits: 8 }

pub fn follow_a_chattering_run() -> Driver {
  claim result.position() == 2 and result.illegal_steps() == 0

  stamps: [u32; 4] = [1, 2, 3, 4]
  lines: [Lines; 4] = [0b00, 0b01, 0b00, 0b10]
  proof position_is_exact(new_run(small, 0, 0b01, stamps, lines), [-1, 0, -1, 0, 1], 4)
  take_in_pieces(small, 0, 0b01, stamps, lines, [0, 0, 0, 0])
}

pub fn compare_a_wrapping_run() -> (Outcome, Outcome) {
  lines: [Lines; 7] = [0b00, 0b10, 0b11, 0b01, 0b00, 0b10, 0b11]
  times = [0, 200, 400, 600, 800, 1000, 1200]
  narrow: [u32; 7] = [9, 209, 153, 97, 41, 241, 185]
  wide: [u32; 7] = [0, 200, 400, 600, 800, 1000, 1200]
  wrapping_changes_nothing(small, lines, times, narrow, 9, 32, wide, 0)
}

// A wheel that turns forward by a count in every 200 ticks, as the timer wraps.
pub proof fn laws_fit_a_turning_run() {
  spec run = new_run(
    small,
    9,
    0b00,
    [209, 153, 97, 41, 241, 185, 129, 73, 17, 217],
    [0b10, 0b11, 0b01, 0b00, 0b10, 0b11, 0b01, 0b00, 0b10, 0b11],
  )
  claim any i in 2..10 { has_speed(run, i) }

  spec stamps: [u32] = [200, 400, 600, 800, 1000, 1200, 1400, 1600, 1800, 2000]
  spec wide = new_run(Settings { ..small, timer_bits: 32 }, 0, 0b00, stamps, run.lines)

  // Both timers' stamps stand for these times.
  wrapping_is_invisible(run, wide, [0, 200, 400, 600, 800, 1000, 1200, 1400, 1600, 1800, 2000], 10)

  // The lines are those of these counts.
  spec counts = [0, 1, 2, 3, 4, 5, 6, 7, 8, 9, 10]
  position_is_exact(run, counts, 10)

  // All but the first sample are new edges, a window apart.
  turning_wheel_is_read(run, small, 1, 2, 10)

  // So one of them has a speed. Each law is called to show that this meets its conditions.
  prove every i in 2..10 {
    if has_speed(run, i) { run.is_new_edge(i) }
  } by {
    speed_is_the_wheels(run, small, counts, i)
    speed_covers_whole_cycles(run, small, counts, i)
    speed_covers_many_ticks(run, small, counts, i)
  }
}
