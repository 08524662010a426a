// Some of a shelf's files, as a bit for each. A file's rank is how many of them come before it.

internal type Subset {
  internal readonly words: List<u64>,
  before: List<u32>,  // How many bits are set before each word.
  internal readonly size: Size,
}

internal fn Subset.of(take words: List<u64>) -> Subset {
  var before = List<u32>(), size = 0
  before.reserve_exact(words.size)
  for word in words {
    before.push(u32(size))
    size += word.count_ones()
  }

  Subset { words, before, size }
}

internal inline fn Subset.has(self, file: Size) -> Bool {
  (@words[file / 64] >> (file % 64)) & 1 != 0
}

internal inline fn Subset.rank(self, file: Size) -> Size {
  @before[file / 64] + (@words[file / 64] & ((u64(1) << (file % 64)) - 1)).count_ones()
}

internal spec fn Subset.is_below(self, end: Int) -> Bool {
  every file in 0..@words.size * 64 { file < end or not @has(file) }
}
