test "a file's rank counts the members before it" (words: List<u64>) {
  subset = Subset.of(words)
  var members = 0
  for file in 0..words.size * 64 {
    expect subset.rank(file) == members
    members += Int(subset.has(file))
  }

  expect subset.size == members
}
