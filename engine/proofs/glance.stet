part of glance

internal spec fn are_days_apart(entries: [Entry]) -> Bool {
  every j in 0..entries.size {
    every i in 0..j { entries[i].stamp() < entries[j].stamp() }
  }
}

// The state that `steps` reaches.
spec fn state_after(entries: [Entry]) -> u32 {
  claim result is 0 | 8 | 16 | 24

  last = entries.last() else return 0
  (steps[min(last.code(), broad_kinds.size - 1)] >> state_after(entries[..entries.size - 1]))
    & spoiled
}

internal spec fn is_simple(entries: [Entry]) -> Bool {
  state_after(entries) != spoiled and every entry in entries { not entry.is_hold() }
}

proof fn simple_life(entries: [Entry], history: [Event], known: Vocabulary, names: [Text]) {
  require stand_for(entries, history, known, names), is_simple(entries)
  claim first_contradiction(history) is none and model.spans_on_hold(history).is_empty()
  claim life.is_stage_after(Stage.all[state_after(entries) / 8], history)
  claim model.counted(history) == history

  if not entries.is_empty() {
    last = entries.size - 1
    simple_life(entries[..last], history[..last], known, names)
    prove history == history[..last] + [history[last]]
    cases state_after(entries[..last]), min(entries[last].code(), broad_kinds.size - 1)
  }
}

internal proof fn simple_history(
  entries: [Entry],
  history: [Event],
  known: Vocabulary,
  names: [Text],
) {
  require stand_for(entries, history, known, names), is_simple(entries)
  claim first_contradiction(history) is none and model.spans_on_hold(history).is_empty()
  claim not has_open_hold(history)
    and history.filter(event => not model.is_hold(event.kind)) == history
  claim model.counted(history) == history

  simple_life(entries, history, known, names)
  prove every event in history { not model.is_hold(event.kind) }
  unfold has_open_hold(history)
}
