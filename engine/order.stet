// The order that a stable sort puts some keys in. It's only for claims.

// The keys' positions, from the least key's to the greatest's. Equal keys stay as they were.
internal spec fn of(keys: [Int]) -> List<Int> {
  claim result.size == keys.size
  claim every position in result { 0 <= position < keys.size }

  if keys.is_empty() { return [] }
  inserted(keys, of(keys[..keys.size - 1]), keys.size - 1)
}

internal spec fn inserted(keys: [Int], positions: [Int], next: Int) -> List<Int> {
  at = place_for(keys, positions, next)
  positions[..at] + [next] + positions[at..]
}

// It goes after the last one whose key isn't greater.
internal spec fn place_for(keys: [Int], positions: [Int], next: Int) -> Int {
  claim 0 <= result <= positions.size
  claim result == 0 or not is_above(keys, positions[result - 1], next)
  claim every at in result..positions.size { is_above(keys, positions[at], next) }

  last = positions.last() else return 0
  if not is_above(keys, last, next) { return positions.size }
  place_for(keys, positions[..positions.size - 1], next)
}

internal spec fn is_above(keys: [Int], a: Int, b: Int) -> Bool {
  0 <= a < keys.size and 0 <= b < keys.size and keys[a] > keys[b]
}

// This is what makes `of` the stable order.
internal proof fn is_stable(keys: [Int]) {
  spec positions = of(keys)
  claim is_permutation(positions, range_list(0, keys.size))
  claim every j in 0..keys.size {
    every i in 0..j {
      keys[positions[i]] < keys[positions[j]]
        or (keys[positions[i]] == keys[positions[j]] and positions[i] < positions[j])
    }
  }

  if not keys.is_empty() { is_stable(keys[..keys.size - 1]) }
}

internal proof fn depends_only_on_comparisons(a: [Int], b: [Int]) {
  require a.size == b.size
  require every i in 0..a.size {
    every j in 0..a.size { (a[i] > a[j]) == (b[i] > b[j]) }
  }

  claim of(a) == of(b)

  if not a.is_empty() {
    depends_only_on_comparisons(a[..a.size - 1], b[..b.size - 1])
    earlier = of(a[..a.size - 1])
    prove place_for(a, earlier, a.size - 1) == place_for(b, earlier, a.size - 1)
  }
}

internal proof fn keeps_sorted_keys(keys: [Int]) {
  require every at in 1..keys.size { keys[at - 1] <= keys[at] }
  claim every at in 0..keys.size { of(keys)[at] == at }

  if not keys.is_empty() { keeps_sorted_keys(keys[..keys.size - 1]) }
}

internal proof fn range_has_each_once(size: Int, position: Int) {
  require size >= 0
  claim range_list(0, size).count_of(position) == Int(0 <= position < size)

  if size > 0 { range_has_each_once(size - 1, position) }
}
