part of repeats

spec fn slot_in(entry: Entry, matters: Matters) -> Int? {
  if entry.is_hold() { return 1 + (matters.numbers.get(entry.code()) else 0) }
  if entry.code() == opening_code { 0 } else { none }
}

proof fn slots_tell_series_apart(
  entries: [Entry],
  events: [Event],
  matters: Matters,
  known: Vocabulary,
) {
  require stand_for(entries, events, known, matters.names.items)
  claim every i, a in entries {
    (slot_in(a, matters) is none) == model.series_of(events[i].kind).is_empty()
  }

  claim every i, a in entries {
    every j, b in entries {
      is_shared = slot_in(a, matters) is not none and slot_in(a, matters) == slot_in(b, matters)
      is_shared == model.series_of(events[j].kind).has(events[i].kind)
        and if is_shared {
          (sighting_of(a) == sighting_of(b)) == (events[i] == events[j])
        }
    }
  }
}
