// A law whose conditions no run could meet would be true of anything, so each is given a real one.

const settings = Settings { counts_per_turn: 60, timer_hertz: 1000, timer_bits: 4 }

test "a chattering run is one that the law of position covers" {
  samples = [
    Sample { stamp: 0, lines: 0b01, count: -1 },
    Sample { stamp: 1, lines: 0b00, count: 0 },
    Sample { stamp: 2, lines: 0b01, count: -1 },
    Sample { stamp: 3, lines: 0b00, count: 0 },
    Sample { stamp: 4, lines: 0b10, count: 1 },
  ]

  expect follow(settings, samples).position() == 2
}

test "a run that wraps is one that the law of wrapping covers" {
  lines: [Lines; 4] = [0b00, 0b10, 0b11, 0b01]
  (narrow, wide) = wrapping_changes_nothing(
    settings,
    lines,
    [0, 10, 20, 30],
    [9, 3, 13, 7],
    9,
    32,
    [0, 10, 20, 30],
    0,
  )

  expect narrow == wide and narrow.report?.reading?.rpm == 100.0
}
