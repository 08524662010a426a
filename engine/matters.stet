// A draft has a hold's name once for each placing and release. A matter is a small number that
// equal names share, so that a history can be read with no comparing of texts.

import ./entry { Entry }
import ./texts { Texts }

internal type Matters {
  internal readonly names: read Texts,
  internal readonly numbers: List<Size>,  // For each of the names.
  internal readonly count: Size,
}
  claim @numbers.size == @names.items.size and @numbers.all(matter => matter < @count)
  claim every a, name in @names.items {
    every b, other in @names.items { (@numbers[a] == @numbers[b]) == (name == other) }
  }

internal fn Matters.new(names: Texts) -> Matters {
  from names
  claim identical(result.names, names)

  var seen = Map<Str, Size>(), numbers = List<Size>()
  numbers.reserve_exact(names.size())
  for at in 0..names.size() {
    invariant every number, entry in seen.entry_list() { entry.value == number }
    invariant numbers.size == at
      and every done, matter in numbers { seen.get(names.items[done]) == matter }

    next = seen.size
    numbers.push(seen.get_or_insert(names.at(at), next))
  }

  Matters { names, numbers, count: seen.size }
}

// The matter of a placing or a release.
internal inline fn Matters.of(self, entry: Entry) -> Size { @numbers[entry.code()] }
