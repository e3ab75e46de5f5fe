fn detector() -> StrokeDetector {
  StrokeDetector(Settings { counts_per_turn: 256, timer_hertz: 1_000_000, timer_bits: 32 })
}

// The readings are 100 ms and 10 counts apart, and a speed of 0 is a stop.
fn strokes_in(rpms: [F64]) -> List<Stroke> {
  var strokes = List<Stroke>(), finder = detector()
  for i, rpm in rpms {
    point = Point { at: i * 100ms, rpm, position: i * 10 }
    measured = Measurement { rpm, ticks: 100_000, mode: :timing }
    found = if rpm == 0.0 { finder.stop() } else { finder.push(point, measured, 0) }
    if found is some(stroke) { strokes.push(stroke) }
  }

  strokes
}

fn swings_in(rpms: [F64]) -> List<(F64, F64)> {
  strokes_in(rpms).map(stroke => (stroke.catch_rpm, stroke.peak_rpm))
}

test "a stroke runs from the lowest speed to the highest" {
  strokes = strokes_in([520.0, 500.0, 505.0, 600.0, 700.0, 680.0, 650.0, 800.0, 780.0])
  expect strokes.size == 2
  expect strokes[0] == Stroke {
    number: 1,
    catch_at: 100ms,
    drive: 300ms,
    drive_counts: 30,
    catch_rpm: 500.0,
    peak_rpm: 700.0,
    period: none,
  }

  expect strokes[0].per_minute() is none
  expect strokes[1].number == 2 and strokes[1].per_minute() == 120.0
}

test "the trend says which reading may be the catch, and when a drive peaked" {
  var finder = detector(), trends = List.filled(1, finder.trend())
  for i, rpm in [520.0, 500.0, 500.0, 505.0, 502.0, 600.0, 598.0, 550.0] {
    _ = finder.push(
      Point { at: i * 100ms, rpm, position: i },
      Measurement { rpm, ticks: 100_000, mode: :timing },
      0,
    )
    trends.push(finder.trend())
  }

  expect trends[..6] == [:stopped, :lowest, :lowest, :lowest, :undecided, :undecided]
  expect trends[6..] == [:driving(500ms), :driving(500ms), :lowest]
}

test "ripple is no stroke, and a faster wheel may ripple more" {
  expect swings_in([100.0, 110.0, 100.0, 110.0, 99.0]) == []
  expect swings_in([100.0, 111.0, 100.0]) == [(100.0, 111.0)]
  expect swings_in([2000.0, 2019.0, 1990.0]) == []
  expect swings_in([2000.0, 2021.0, 1990.0]) == [(2000.0, 2021.0)]
}

test "a dip in the middle of a drive doesn't split it" {
  expect swings_in([500.0, 600.0, 595.0, 592.0, 700.0, 650.0]) == [(500.0, 700.0)]
}

test "slow pulls are told apart though the speed barely falls between them" {
  expect swings_in([5.0, 40.0, 39.8, 39.6, 39.4, 80.0, 79.8, 79.6, 79.4])
    == [(5.0, 40.0), (39.4, 80.0)]
}

test "a rise that stalls for a plateau is forgotten, and one that stalls for less goes on" {
  expect swings_in([20.0, 28.0, 27.0, 26.0, 25.0, 60.0, 40.0]) == [(25.0, 60.0)]
  expect swings_in([20.0, 28.0, 27.0, 26.0, 60.0, 40.0]) == [(20.0, 60.0)]
}

test "a slow rise that never stalls is one drive" {
  expect swings_in([20.0, 22.0, 24.0, 26.0, 28.0, 30.0, 32.0, 20.0]) == [(20.0, 32.0)]
}

test "a stop ends a drive, and the next stroke has no period" {
  strokes = strokes_in([5.0, 40.0, 0.0, 5.0, 40.0, 20.0])
  expect strokes.map(stroke => stroke.number) == [1, 2]
  expect strokes.all(stroke => stroke.period is none)
}

test "if the readings jump about, a drive may stall for three plateaus" {
  jumpy = [100.0, 80.0, 100.0, 105.0]
  expect swings_in(jumpy + List.filled(8, 104.0) + [130.0, 100.0]) == [(80.0, 130.0)]
  expect swings_in(jumpy + List.filled(9, 104.0) + [130.0, 100.0]).size == 2
}

test "a hard drive ends when it levels off, though the speed still creeps up" {
  expect swings_in([100.0, 200.0, 300.0, 301.0, 302.0, 303.0, 400.0, 500.0, 450.0])
    == [(100.0, 303.0), (400.0, 500.0)]
}
