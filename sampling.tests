const crystal = Settings { counts_per_turn: 256, timer_hertz: 32_768, timer_bits: 32 }

test "a lapse is over twice the period, rounded up to a tick, and each is counted" {
  var sampling = Sampling(Settings { ..crystal, sample_period: 36us })
  expect [u64(3), 4, 0, 1000].map(gap => sampling.push(gap)) == [false, true, false, true]
  expect sampling.lapses == 2 and sampling.period == 36us
}

test "with no period given, 40 us is assumed, and no gap is a lapse" {
  sampling = Sampling(crystal)
  expect sampling.period == 40us and not sampling.is_lapse(0xffff_ffff)
}
