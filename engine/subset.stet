// Some of the files of a shelf or of a whole archive, as a bit for each. A file's rank is how many
// of them come before it.

import ./bitmap

internal type Subset {
  internal readonly words: List<u64>,
  before: List<u32>,  // How many bits are set before each word.
  internal readonly size: Size,
}
  claim @before.size == @words.size and @size == bitmap.members(@words).size
  claim every at in 0..@words.size { @before[at] == bitmap.rank(@words, at * 64) }

internal fn Subset.of(take words: List<u64>) -> Subset {
  claim result.words == words

  var before = List<u32>(), size = 0
  before.reserve_exact(words.size)
  for at, word in words {
    invariant before.size == at and size == bitmap.rank(words, at * 64)
    invariant every earlier in 0..at { before[earlier] == bitmap.rank(words, earlier * 64) }

    proof bitmap.rank_in_word(words, at, 64)
    before.push(u32(size))
    size += word.count_ones()
  }

  Subset { words, before, size }
}

internal inline fn Subset.has(self, file: Size) -> Bool {
  claim result == bitmap.is_set(@words, file)

  (@words[file / 64] >> (file % 64)) & 1 != 0
}

internal inline fn Subset.rank(self, file: Size) -> Size {
  claim result == bitmap.rank(@words, file) by { bitmap.rank_in_word(@words, file / 64, file % 64) }

  @before[file / 64] + (@words[file / 64] & ((u64(1) << (file % 64)) - 1)).count_ones()
}
