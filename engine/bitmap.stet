// What a list of words means as a set of positions, with a bit for each. It's only for claims.

import masks

internal spec fn is_set(words: [u64], position: Int) -> Bool {
  0 <= position < words.size * 64 and has_bit(words[position / 64], position % 64)
}

// The positions below `end` whose bits are set, in order.
internal spec fn set_below(words: [u64], end: Int) -> List<Int> {
  claim every position in result { position < end and is_set(words, position) }
  claim every j in 0..result.size {
    every i in 0..j { result[i] < result[j] }
  }

  if end <= 0 { return [] }
  earlier = set_below(words, end - 1)
  if is_set(words, end - 1) { earlier + [end - 1] } else { earlier }
}

internal spec fn members(words: [u64]) -> List<Int> { set_below(words, words.size * 64) }

// How many bits are set below a position.
internal spec fn rank(words: [u64], position: Int) -> Int { set_below(words, position).size }

internal spec fn ones_below(word: u64, bit: Int) -> Int {
  if 0 <= bit < 64 { (word & ((u64(1) << bit) - 1)).count_ones() } else { word.count_ones() }
}

proof fn next_bit_is_counted(word: u64, bit: Int) {
  require 0 <= bit < 64
  claim ones_below(word, bit + 1) == ones_below(word, bit) + Int(has_bit(word, bit))
}

internal proof fn rank_in_word(words: [u64], at: Int, bit: Int) {
  require 0 <= at < words.size, 0 <= bit <= 64
  decreases bit
  claim rank(words, at * 64 + bit) == rank(words, at * 64) + ones_below(words[at], bit)

  if bit > 0 {
    rank_in_word(words, at, bit - 1)
    next_bit_is_counted(words[at], bit - 1)
  }
}

internal proof fn rank_of_word(words: [u64], at: Int) {
  require 0 <= at <= words.size
  decreases at
  claim rank(words, at * 64) == words[..at].sum(word => word.count_ones())

  if at > 0 {
    rank_of_word(words, at - 1)
    rank_in_word(words, at - 1, 64)
  }
}

internal proof fn rank_finds(words: [u64], position: Int, end: Int) {
  require is_set(words, position), position < end
  decreases end
  claim rank(words, position) < rank(words, end)
  claim set_below(words, end)[rank(words, position)] == position

  if end > position + 1 { rank_finds(words, position, end - 1) }
}

internal proof fn members_are_complete(words: [u64]) {
  claim every position in 0..words.size * 64 {
    if is_set(words, position) {
      rank(words, position) < members(words).size
        and members(words)[rank(words, position)] == position
    }
  }
}

// Whether `rest` is a word with only some of its lowest bits cleared.
internal spec fn is_rest_of(rest: u64, word: u64) -> Bool {
  rest & ~word == 0 and (rest == 0 or word ^ rest < rest & (~rest +% 1))
}

proof fn first_bit_of_rest(rest: u64, word: u64) {
  require rest != 0, is_rest_of(rest, word)
  claim has_bit(word, masks.first_set_bit(rest))
  claim ones_below(word, masks.first_set_bit(rest)) == (word ^ rest).count_ones() by {
    prove word & ((u64(1) << masks.first_set_bit(rest)) - 1) == word ^ rest
  }

  claim is_rest_of(masks.clear_first_set_bit(rest), word)
  claim (word ^ masks.clear_first_set_bit(rest)).count_ones() == (word ^ rest).count_ones() + 1
}

// One pass of a loop over a word's bits.
internal proof fn takes_first_bit(words: [u64], at: Int, rest: u64) {
  require 0 <= at < words.size, rest != 0, is_rest_of(rest, words[at])

  spec place = rank(words, at * 64) + (words[at] ^ rest).count_ones()
  claim 0 <= place < members(words).size
    and members(words)[place] == at * 64 + masks.first_set_bit(rest)
  claim is_rest_of(masks.clear_first_set_bit(rest), words[at])
  claim (words[at] ^ masks.clear_first_set_bit(rest)).count_ones()
    == (words[at] ^ rest).count_ones() + 1

  first_bit_of_rest(rest, words[at])
  rank_in_word(words, at, masks.first_set_bit(rest))
  rank_finds(words, at * 64 + masks.first_set_bit(rest), words.size * 64)
}
