part of repeats

spec fn slot_in(slots: Slots, entry: Entry) -> Int {
  if not entry.is_hold() { return entry.code() }
  slots.kind_count + (slots.matters.get(entry.code()) else 0) * 2 + Int(entry.is_placing())
}

internal spec fn Slots.are_for(self, known: Vocabulary, names: [Text]) -> Bool {
  @kind_count == known.kinds.size and @matters.size == names.size and every a, name in names {
    every b, other in names { (@matters[a] == @matters[b]) == (name == other) }
  }
}

proof fn slots_tell_kinds_apart(
  entries: [Entry],
  events: [Event],
  slots: Slots,
  known: Vocabulary,
  names: [Text],
) {
  require stand_for(entries, events, known, names), slots.are_for(known, names)
  claim every i, a in entries {
    every j, b in entries {
      (slot_in(slots, a) == slot_in(slots, b)) == (events[i].kind == events[j].kind)
        and (undoes_next_slot(a) and slot_in(slots, a) + 1 == slot_in(slots, b))
          == model.undoes(events[i].kind, events[j].kind)
        and (a.stamp() == b.stamp()) == (events[i].on == events[j].on)
    }
  }
}

// Whether it has all that's needed to decide on an event that comes after the `earlier` ones.
spec fn Mark.is_true_of(self, event: Event, on: Stamp, earlier: [Event], whole: [Event]) -> Bool {
  (@last_word == on) == model.has_last_word(whole, event)
    and (@kept_on == on) == earlier.has(event)
    and if earlier.has(event) {
      @is_undone == model.is_undone(without_repeats(earlier, whole), event)
    }
}
