// Picks files out of millions, on all cores. A choice is a bit for each file, since a branch on
// each would often be mispredicted.

import masks
import parallel

// Returns the numbers below `count` that pass a test, in order.
internal inline fn files_where(count: Size, is_wanted: pure fn(Size) -> Bool) -> List<Size> {
  tested claim every file in result { file < count and is_wanted(file) }
  tested claim every file in 0..count {
    if is_wanted(file) { result.has(file) }
  }

  words = parallel.filled_by(count.ceil_div(64), at => {
    masks.bitmask_x64(bit => at * 64 + bit < count and is_wanted(at * 64 + bit))
  })

  map_set_bits(words, Size(0), file => file)
}

const words_in_part = 1024

// Returns an item for the position of each bit that's set, in order. Each is written once, in its
// place. `blank` should be all zeros, so that no core has to write it first.
internal inline fn map_set_bits<T: Plain>(
  words: [u64],
  blank: T,
  item: pure fn(Size) -> T,
) -> List<T> {
  var bounds: List<Int> = [0]
  for part in words.chunks(words_in_part) {
    bounds.push(bounds[bounds.size - 1] + part.sum(word => word.count_ones()))
  }

  var items = List.filled(bounds[bounds.size - 1], blank)
  parallel.parts(edit items, bounds, (number, edit out) => {
    var next = 0
    for at, word in words.chunk_up_to(number, words_in_part) {
      var rest = word
      while rest != 0 {
        out[next] = item((number * words_in_part + at) * 64 + masks.first_set_bit(rest))
        next += 1
        rest = masks.clear_first_set_bit(rest)
      }
    }
  })

  items
}
