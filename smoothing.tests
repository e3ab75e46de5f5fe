fn Smoother.after(edit self, rpm: F64, ticks: Ticks) -> F64 {
  @add(Measurement { rpm, ticks, mode: if ticks == 0 { :stopped } else { :timing } })
  @rpm
}

test "it starts as a plain mean, and then forgets" {
  var smoother = Smoother(30)
  expect smoother.after(100.0, 10) == 100.0
  expect smoother.after(200.0, 30) == 175.0
  expect smoother.after(75.0, 10) == 150.0
  expect smoother.after(50.0, 30) == 100.0
}

test "a stop clears it" {
  var smoother = Smoother(30)
  _ = smoother.after(100.0, 50)
  expect smoother.after(0.0, 0) == 0.0
  expect smoother.after(8.0, 1) == 8.0
}

test "a time constant of zero turns it off" {
  var smoother = Smoother(0)
  expect smoother.after(100.0, 5) == 100.0 and smoother.after(0.1, 5) == 0.1
}
