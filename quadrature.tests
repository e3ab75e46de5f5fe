test step_between {
  0b00, 0b00 => :still
  0b00, 0b10 => :forward
  0b10, 0b11 => :forward
  0b11, 0b01 => :forward
  0b01, 0b00 => :forward
  0b00, 0b01 => :back
  0b01, 0b11 => :back
  0b11, 0b10 => :back
  0b10, 0b00 => :back
  0b00, 0b11 => :illegal
  0b11, 0b00 => :illegal
  0b01, 0b10 => :illegal
  0b10, 0b01 => :illegal
}

test "a line that chatters at an edge moves the count once" {
  var decoder = Decoder(0b00)
  for lines in [u8(0b10), 0b00, 0b10, 0b00, 0b10, 0b10] { _ = decoder.push(lines) }
  expect decoder.position == 1 and decoder.illegal_steps == 0
}

test "counting carries on from the state after an illegal step" {
  var decoder = Decoder(0b00)
  expect decoder.push(0b11) == :illegal
  expect decoder.position == 0 and decoder.illegal_steps == 1
  expect decoder.push(0b01) == :forward
  expect decoder.position == 1
}
