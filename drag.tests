// Readings 10 ms apart, of a wheel whose 1/speed grows evenly from this speed at its peak. With an
// inertia of 0.1, a growth of 0.0013 is a factor of 130. `disturb` has each reading's time in
// milliseconds, and gives the radians that it gains and whether it has a fault.
fn coast(length: Duration, rpm: F64, growth: F64, disturb: fn(Int) -> (F64, Bool)) -> F64? {
  var recovery = Recovery()
  for ms in 10..=length.ms() by 10 {
    (gain, has_fault) = disturb(ms)
    seconds_per_radian = 60.0 / (rpm * tau) + growth * (F64(ms) - 5.0) / 1000.0
    recovery.add(10ms, 0.01 / seconds_per_radian + gain, Int(has_fault))
  }

  recovery.drag_factor(length, 0.1).map(factor => factor.round_to(1))
}

fn calm(_ms: Int) -> (F64, Bool) { (0.0, false) }

test "five slices in the middle two thirds are enough, and four aren't" {
  expect coast(0.67s, 1000.0, 0.0013, calm) == 130.0
  expect coast(0.65s, 1000.0, 0.0013, calm) is none
  expect coast(0s, 1000.0, 0.0013, calm) is none
}

test "the longest recovery fits" { expect coast(6s, 1000.0, 0.0013, calm) == 130.0 }

test "the first and the last sixth are left out" {
  expect coast(1.8s, 1000.0, 0.0013, ms => (if 300 < ms <= 1500 { 0.0 } else { 0.1 }, false))
    == 130.0
}

test "a pull in between is kept out" {
  from = each(400, 900, 1400)
  expect coast(1.8s, 1000.0, 0.0013, ms => (if ms > from { 0.03 } else { 0.0 }, false)) is none
}

test "a steady wheel, or one that speeds up, gives no factor" {
  expect coast(2s, 1000.0, each(0.0, -0.0013), calm) is none
}

test "only what's above 300 rpm counts" {
  // These reach 300 rpm after 1.51 s and 1.49 s, and the middle begins at 1 s.
  expect coast(6s, 319.72, 0.0013, ms => (if ms > 1510 { -0.1 } else { 0.0 }, false)) == 130.0
  expect coast(6s, 319.44, 0.0013, calm) is none
}

test "the factor comes from the longer side of a fault" {
  expect coast(3s, 1000.0, 0.0013, ms => (if ms <= 1200 { 0.1 } else { 0.0 }, ms == 1200)) == 130.0
  expect coast(3s, 1000.0, 0.0013, ms => (if ms >= 1800 { 0.1 } else { 0.0 }, ms == 1800)) == 130.0
}

test "coasting on both sides of a fault doesn't add up" {
  expect coast(1.2s, 1000.0, 0.0013, ms => (0.0, ms == 650)) is none
}
