test "each kind's code leads back to it, even if a name was declared twice" {
  known = Vocabulary.new([], ["repaid", "sold", "repaid"])
  expect known.kinds.size == 6
  for code, kind in known.kinds { expect known.kind_code(kind) == u32(code) }
  expect known.kind_code(:hold_placed("repaid")) is none
}

test "classes are numbered without gaps" {
  known = Vocabulary.new(["loan", "loan", "card"], [])
  expect known.class_count() == 2
  expect known.class_code("loan") == 0 and known.class_code("card") == 1
}

test "a name that wasn't declared is refused" {
  known = Vocabulary.new(["loan"], ["repaid"])
  expect known.class_code("Loan") fails :class("Loan")
  expect known.kind_code(:other("repayed")) fails :event("repayed")
}
