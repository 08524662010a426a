part of repeats

spec fn slot_in(entry: Entry, matters: [Size]) -> Int? {
  if entry.is_hold() { return 1 + (matters.get(entry.code()) else 0) }
  if entry.code() == opening { 0 } else { none }
}

spec fn are_matters_of(matters: [Size], names: [Text]) -> Bool {
  matters.size == names.size and every a, name in names {
    every b, other in names { (matters[a] == matters[b]) == (name == other) }
  }
}
