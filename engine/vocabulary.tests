test "each kind's code leads back to it, even if a name was declared twice" {
  known = Vocabulary.new([], ["repaid", "sold", "repaid"])
  expect known.kinds.size == 6
  for code, kind in known.kinds { expect known.kind_code(kind) == u32(code) }
  expect known.kind_code(:hold_placed("repaid")) is none
}

test "each kind has a lane code of its own, which leads back to it and isn't `no_event`" {
  known = Vocabulary.new([], ["repaid", "sold"])
  for code in 0..known.kinds.size {
    lane_code = u32(to_lane_code(code))
    expect lane_code != no_event and lane_code < known.lane_code_count()
    expect from_lane_code(lane_code) == code
  }
}

test "classes are numbered without gaps" {
  known = Vocabulary.new(["loan", "loan", "card"], [])
  expect known.class_count() == 2
  expect known.class_code("loan") == 0 and known.class_code("card") == 1
}

test "a name that wasn't declared is refused" {
  known = Vocabulary.new(["loan"], ["repaid"])
  expect known.class_code("Loan") fails :class("Loan")
  expect known.kind_code(:other("repayed")) fails :event("repayed")
}
