// A list of short texts that share one allocation.

internal type Texts { joined: Text = "", ends: List<Size> = [] }

internal fn Texts.new() -> Texts { Texts {} }

// Returns the new text's position.
internal fn Texts.push(edit self, text: Str) -> Size {
  @joined.add(text)
  @ends.push(@joined.size)
  @ends.size - 1
}

internal fn Texts.at(self, position: Size) -> Str {
  from self

  @joined[(if position == 0 { 0 } else { @ends[position - 1] })..@ends[position]]
}

internal fn Texts.clear(edit self) {
  @joined.clear()
  @ends.clear()
}
