// Picks files out of millions, on all cores. A choice is a bit for each file, since a branch on
// each would often be mispredicted.

import masks
import parallel
import ./bitmap { is_set, members, rank }

// Returns the numbers below `count` that pass a test, in order.
internal inline fn files_where(count: Size, is_wanted: pure fn(Size) -> Bool) -> List<Size> {
  claim every file in result { file < count and is_wanted(file) }
  claim every file in 0..count {
    if is_wanted(file) { result.has(file) }
  }

  claim every j in 0..result.size {
    every i in 0..j { result[i] < result[j] }
  }

  words = parallel.filled_by(count.ceil_div(64), at => {
    masks.bitmask_x64(bit => at * 64 + bit < count and is_wanted(at * 64 + bit))
  })

  prove every file in 0..words.size * 64 {
    is_set(words, file) == (file < count and is_wanted(file))
  }

  proof bitmap.members_are_complete(words)
  map_set_bits(words, Size(0), file => file)
}

const words_in_part = 1024

// Returns an item for the position of each bit that's set, in order. Each is written once, in its
// place. `blank` should be all zeros, so that no core has to write it first.
internal inline fn map_set_bits<T: Plain>(
  words: [u64],
  blank: T,
  item: pure fn(Size) -> T,
) -> List<T> {
  spec positions = members(words)
  claim result.size == positions.size
  claim every at in 0..result.size { identical(result[at], item(positions[at])) }

  bounds = part_bounds(words)
  var items = List.filled(bounds[bounds.size - 1], blank)
  parallel.parts(edit items, bounds, (number, edit out) => {
    invariant every at in 0..bounds[number] { identical(items[at], item(positions[at])) }

    var next = 0
    for at, word in words.chunk_up_to(number, words_in_part) {
      invariant bounds[number] + next == rank(words, (number * words_in_part + at) * 64)
      invariant every done in 0..next {
        identical(out[done], item(positions[bounds[number] + done]))
      }

      spec (word_at, first) = (number * words_in_part + at, next)
      proof bitmap.rank_in_word(words, word_at, 64)
      var rest = word
      while rest != 0 {
        invariant bitmap.is_rest_of(rest, word) and next == first + (word ^ rest).count_ones()
        invariant every done in 0..next {
          identical(out[done], item(positions[bounds[number] + done]))
        }

        proof bitmap.takes_first_bit(words, word_at, rest)
        out[next] = item((number * words_in_part + at) * 64 + masks.first_set_bit(rest))
        next += 1
        rest = masks.clear_first_set_bit(rest)
      }
    }
  })

  items
}

// How many bits are set before each part, and then in all.
inline fn part_bounds(words: [u64]) -> List<Int> {
  claim result.size == words.size.ceil_div(words_in_part) + 1
  claim every number in 0..result.size {
    result[number] == rank(words, min(number * words_in_part, words.size) * 64)
  }

  var bounds: List<Int> = [0]
  for number in 0..words.size.ceil_div(words_in_part) {
    proof bitmap.rank_of_word(words, number * words_in_part)
    proof bitmap.rank_of_word(words, min((number + 1) * words_in_part, words.size))
    part = words.chunk_up_to(number, words_in_part)
    bounds.push(bounds[number] + part.sum(word => word.count_ones()))
  }

  bounds
}
