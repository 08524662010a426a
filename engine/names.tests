test "a name has the number of its first appearance, and any other has none" (
  listed: List<Text>,
  other: Text,
) {
  (names, distinct) = (Names.new(listed), Set.of(listed).keys())
  expect names.size() == distinct.size
  for name in listed + [other] { expect names.number(name) == distinct.find(name) }
}

test "names of any size that differ in one byte have different numbers" {
  for size in 0..40 {
    plain = "a".repeat(size)
    variants = List.filled_by(size, at => "{plain[..at]}b{plain[at + 1..]}")
    (alone, together) = (Names.new([plain]), Names.new(variants))
    expect alone.number(plain) == 0 and alone.number("{plain}a") is none
    expect together.number(plain) is none
    for at, variant in variants {
      expect alone.number(variant) is none and together.number(variant) == at
      if shortest_printed <= size <= longest_covered {
        expect not is_same(print_of(plain), print_of(variant))
      }
    }
  }
}

test "a name of zeros isn't taken for an empty slot or for a shorter one" {
  expect Names.new([]).number("\u{0}".repeat(4)) is none
  expect Names.new(["a"]).number("\u{0}".repeat(4)) is none
  expect not is_same(print_of("\u{0}".repeat(4)), print_of("\u{0}".repeat(5)))
}
