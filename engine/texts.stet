// A list of short texts that share one allocation.

internal type Texts {
  joined: Text = "",
  ends: List<Size> = [],
  internal readonly items: ProofOnly<List<Text>> = proof_only([]),
}
  claim @ends.size == @items.size and @joined.size == start_of(@ends, @ends.size)
  claim every j in 0..@ends.size {
    every i in 0..j { @ends[i] <= @ends[j] }
  }
  claim every at, item in @items {
    start_of(@ends, at) <= @ends[at] <= @joined.size
      and @joined[start_of(@ends, at)..@ends[at]] == item
  }

spec fn start_of(ends: [Size], position: Int) -> Int { ends.get(position - 1) else 0 }

internal fn Texts.new() -> Texts { Texts {} }

internal fn Texts.size(self) -> Size {
  claim result == @items.size

  @ends.size
}

// Returns the new text's position.
internal fn Texts.push(edit self, text: Str) -> Size {
  claim result == old @items.size and @items == old @items + [text]

  @joined.add(text)
  @ends.push(@joined.size)
  @items = proof_only(@items + [text])
  @ends.size - 1
}

internal fn Texts.at(self, position: Size) -> Str {
  from self
  claim position < @items.size and result == @items[position]

  @joined[(if position == 0 { 0 } else { @ends[position - 1] })..@ends[position]]
}

// Keeps the first `count` of them.
internal fn Texts.truncate(edit self, count: Size) {
  claim @items == (old @items).first_items(count)

  @items = proof_only(@items.first_items(count))
  @ends.truncate(count)
  @joined.truncate(@ends.last() else 0)
}
