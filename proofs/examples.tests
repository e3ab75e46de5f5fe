import ../tests/encoder { lines_for }

test "the law of position's run ends two counts on" {
  expect follow_a_chattering_run().position() == 2
}

test "the law of wrapping's run ends with the true speed" {
  (narrow, wide) = compare_a_wrapping_run()
  expect narrow == wide and narrow.report?.reading?.rpm == 100.0
}

test "a run ends the same in any pieces" {
  stamps = List.filled_by(200, i => u32(i * 5 / 2 % 256))
  lines = List.filled_by(200, i => lines_for(i / 10))
  sizes = List.filled_by(200, i => if i % 3 == 0 { Size(0) } else { Size(32 + i % 40) })
  whole = take_in_pieces(small, 0, 0b00, stamps, lines, [])
  expect whole.position() == 19 and whole.mode() == :counting
  expect take_in_pieces(small, 0, 0b00, stamps, lines, sizes) == whole
}
