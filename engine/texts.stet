// A list of short texts that share one allocation.

internal type Texts { joined: Text = "", ends: List<Size> = [] }

internal fn Texts.new() -> Texts { Texts {} }

internal fn Texts.size(self) -> Size { @ends.size }

// Returns the new text's position.
internal fn Texts.push(edit self, text: Str) -> Size {
  @joined.add(text)
  @ends.push(@joined.size)
  @ends.size - 1
}

internal fn Texts.at(self, position: Size) -> Str {
  from self

  @joined[(if position == 0 { 0 } else { @ends[position - 1] })..@ends[position]]
}

// Keeps the first `count` of them.
internal fn Texts.truncate(edit self, count: Size) {
  @ends.truncate(count)
  @joined.truncate(@ends.last() else 0)
}
