type Step = u8 where it > 0

test "it picks what a plain filter does, on each side of a word's edge" (step: Step) {
  for count in [0, 1, 63, 64, 65, 128, 300] {
    expected = List.filled_by(count, file => file).filter(file => file % step == 0)
    expect files_where(count, file => file % step == 0) == expected
  }
}

test "each part's items follow the last part's, even if that had none" {
  var words = List.filled(words_in_part * 3 + 1, u64(0))
  positions = [0, words_in_part * 64 - 1, words_in_part * 128, words_in_part * 192 + 63]
  for position in positions { words[position / 64] |= u64(1) << (position % 64) }
  expect map_set_bits(words, 0, position => position) == positions.list()
}
