fn Timer.advance(edit self, stamp: u32) { @advance_to(to_count(@count_at(stamp))) }

test "time runs on through a wrap" {
  var timer = Timer(16, 65_530)
  timer.advance(4)
  expect timer.now() == 10
  timer.advance(3)
  expect timer.now() == 10 + 65_535
  timer.advance(3)
  expect timer.now() == 10 + 65_535
}

test "a timer of any width keeps true time" (bits: TimerBits, start: u32, gaps: List<u32>) {
  period = 1 << bits
  var timer = Timer(bits, u32(start % period)), elapsed = 0
  for gap in gaps {
    elapsed += gap % period
    timer.advance(u32((start + elapsed) % period))
    expect timer.now() == elapsed
  }
}

test "bits above the timer's width are ignored" {
  var timer = Timer(24, 0xab00_0010)
  timer.advance(0x1200_0015)
  expect timer.now() == 5
}

test ticks_in {
  10ms, 1_000_000                         => 10_000
  10ms, 32_768                            => 328
  1us, 1                                  => 1
  0s, 1000                                => 0
  Duration.from_seconds(1 << 40), 1 << 30 => Int.max_value()
}

test duration_of {
  32_768, 32_768                       => 1s
  3_600_000_000_000_000, 1_000_000_000 => 1000h
}

test "a long time converts as exactly as a short one" (hertz: Hertz) {
  ticks = (1 << 40) + each(-1, 0, 1)
  expect duration_of(ticks, hertz).micros() == i128(ticks) * 1_000_000 / hertz
}
