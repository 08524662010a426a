type Step = u8 where it > 0

test "it picks what a plain filter does, on each side of a word's edge" (step: Step) {
  for count in [0, 1, 63, 64, 65, 128, 300] {
    expected = List.filled_by(count, file => file).filter(file => file % step == 0)
    expect files_where(count, file => file % step == 0) == expected
  }
}
