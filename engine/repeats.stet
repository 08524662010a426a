// Takes the repeats out of a history that's in order of date, in two passes and with no search.
//
// One repeat has to stay. If a hold is placed, released and placed again on its latest day, then
// dropping the second placing would let the file go under an open hold. The same goes for a file
// that's reopened, closed and reopened.

part proofs/repeats

import ./calendar { Stamp }
import ./entry { Entry, stand_for }
import ./history { Event }
import ./model { without_repeats }
import ./texts { Texts }
import ./vocabulary { Vocabulary }

// What's known of one kind of event in the current file. Each hold has two kinds of its own.
internal data Mark {
  last_word: Stamp? = none,  // The day of its last listing, unless a later one undoes that.
  kept_on: Stamp? = none,    // The day of the latest one that has been kept so far.
  is_undone: Bool = false,   // Whether one that was kept since then undoes it.
}

// Gives each kind a slot. A closure's is just before a reopening's, and a release's is just before
// its placing's.
internal data Slots { kind_count: Size, matters: [Size] }

inline fn Slots.of(self, entry: Entry) -> Size {
  claim result == slot_in(self, entry)

  if not entry.is_hold() { return entry.code() }
  @kind_count + @matters[entry.code()] * 2 + Int(entry.is_placing())
}

inline fn undoes_next_slot(entry: Entry) -> Bool {
  if entry.is_hold() { not entry.is_placing() } else { entry.code() == closure }
}

const closure = 1

// Returns how many entries are left. `marks` is scratch space, with an item for each slot.
internal fn drop(
  edit entries: [Entry],
  edit marks: [Mark],
  slots: Slots,
  listed: ProofOnly<List<Event>>,
  known: Vocabulary,
  hold_names: Texts,
) -> Size {
  spec names = hold_names.items

  proved require stand_for(entries, listed, known, names) and model.is_in_order(listed)
  proved require slots.are_for(known, names)
  claim result <= entries.size
    and stand_for(entries[..result], without_repeats(listed, listed), known, names)

  proof slots_tell_kinds_apart(entries, listed, slots, known, names)
  for at, entry in entries {
    invariant every done in 0..at {
      marks.get(slot_in(slots, entries[done])) is some(mark)
        and mark.kept_on is none
        and (mark.last_word == entries[done].stamp())
          == model.has_last_word(listed[..at], listed[done])
    }

    slot = slots.of(entry)
    marks[slot] = Mark { last_word: entry.stamp() }
    if undoes_next_slot(entry) { marks[slot + 1].last_word = none }
  }

  var kept = 0
  for at in 0..entries.size {
    invariant 0 <= kept <= at
      and stand_for(entries[..kept], without_repeats(listed[..at], listed), known, names)
    invariant every later in at..entries.size { entries[later] == (old entries)[later] }
    invariant every later in at..entries.size {
      marks.get(slot_in(slots, (old entries)[later])) is some(mark)
        and mark.is_true_of(listed[later], (old entries)[later].stamp(), listed[..at], listed)
    }

    entry = entries[at]
    (slot, on) = (slots.of(entry), entry.stamp())
    mark = marks[slot]
    if mark.kept_on == on and not (mark.is_undone and mark.last_word == on) { continue }
    marks[slot] = Mark { ..mark, kept_on: on, is_undone: false }
    if undoes_next_slot(entry) { marks[slot + 1].is_undone = true }
    entries[kept] = entry
    kept += 1
  }

  kept
}
