// Picks files out of millions, on all cores.

import masks
import parallel

// Returns the numbers below `count` that pass a test, in order. The answers are gathered as bits,
// since a branch on each would often be mispredicted.
internal inline fn files_where(count: Size, is_wanted: pure fn(Size) -> Bool) -> List<Size> {
  claim every file in result { file < count and is_wanted(file) }
  claim every file in 0..count {
    if is_wanted(file) { result.has(file) }
  }

  words = parallel.filled_by(count.ceil_div(64), at => {
    masks.bitmask_x64(bit => at * 64 + bit < count and is_wanted(at * 64 + bit))
  })

  set_bits(words)
}

spec fn is_set(words: [u64], position: Int) -> Bool {
  0 <= position < words.size * 64 and has_bit(words[position / 64], position % 64)
}

fn set_bits(words: [u64]) -> List<Size> {
  claim every position: Size { result.has(position) == is_set(words, position) }

  var positions = List<Size>()
  positions.reserve(words.sum(word => word.count_ones()))
  for at, word in words {
    var rest = word
    spec var next = 0
    while rest != 0 {
      invariant 0 <= next <= 64
      invariant every bit in 0..64 { has_bit(rest, bit) == (bit >= next and has_bit(word, bit)) }
      invariant every position: Size {
        positions.has(position) == (position < at * 64 + next and is_set(words, position))
      }

      decreases rest

      bit = masks.first_set_bit(rest)
      positions.push(at * 64 + bit)
      rest = masks.clear_first_set_bit(rest)
      spec next = bit + 1
    }
  }

  positions
}
