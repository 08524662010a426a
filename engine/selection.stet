// Picks files out of millions, on all cores.

import masks
import parallel

// Returns the numbers below `count` that pass a test, in order. The answers are gathered as bits,
// since a branch on each would often be mispredicted.
internal inline fn files_where(count: Size, is_wanted: pure fn(Size) -> Bool) -> List<Size> {
  words = parallel.filled_by(count.ceil_div(64), at => {
    var word: u64 = 0
    for bit in 0..min(64, count - at * 64) { word |= u64(Int(is_wanted(at * 64 + bit))) << bit }
    word
  })

  set_bits(words)
}

fn set_bits(words: [u64]) -> List<Size> {
  var positions = List<Size>()
  positions.reserve(words.sum(word => word.count_ones()))
  for at, word in words {
    var rest = word
    while rest != 0 {
      decreases rest

      positions.push(at * 64 + masks.first_set_bit(rest))
      rest = masks.clear_first_set_bit(rest)
    }
  }

  positions
}
