part of repeats

spec fn slot_in(entry: Entry, matters: [Size]) -> Int? {
  if entry.is_hold() { return 1 + (matters.get(entry.code()) else 0) }
  if entry.code() == opening { 0 } else { none }
}

spec fn are_matters_of(matters: [Size], names: [Text]) -> Bool {
  matters.size == names.size and every a, name in names {
    every b, other in names { (matters[a] == matters[b]) == (name == other) }
  }
}

proof fn slots_tell_series_apart(
  entries: [Entry],
  events: [Event],
  matters: [Size],
  known: Vocabulary,
  names: [Text],
) {
  require stand_for(entries, events, known, names), are_matters_of(matters, names)
  claim every i, a in entries {
    (slot_in(a, matters) is none) == model.series_of(events[i].kind).is_empty()
  }

  claim every i, a in entries {
    every j, b in entries {
      is_shared = slot_in(a, matters) is not none and slot_in(a, matters) == slot_in(b, matters)
      is_shared == model.series_of(events[j].kind).has(events[i].kind)
        and if is_shared { (mark_of(a) == mark_of(b)) == (events[i] == events[j]) }
    }
  }
}
