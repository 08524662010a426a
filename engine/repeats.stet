// Takes the repeats that are ignored out of a history that's in order of date, in two passes and
// with no search. Every listing counts, with three exceptions:
//
// 1. A repeated opening is dropped here.
// 2. So is a placing or a release that only says again what that hold's previous event did.
// 3. A closure or a reopening that repeats the previous one stays, since the rules have to see it
//    in its later place. `Life.advance` in life.stet keeps it from being a contradiction.

part proofs/repeats

import ./calendar { Stamp }
import ./entry { Entry, stand_for }
import ./history { Event }
import ./matters { Matters }
import ./model { counted }
import ./vocabulary { Vocabulary, opening_code }

// The current file's previous opening, or the previous event of one of its holds.
internal data Sighting { on: Stamp, is_placing: Bool }

inline fn sighting_of(entry: Entry) -> Sighting {
  Sighting { on: entry.stamp(), is_placing: entry.is_placing() }
}

// Openings have the first slot, and each matter has one of the rest. No other event is ignored.
inline fn slot_of(entry: Entry, matters: Matters) -> Size? {
  claim result == slot_in(entry, matters)

  if entry.is_hold() { return 1 + matters.of(entry) }
  if entry.code() == opening_code { 0 } else { none }
}

// Returns how many entries are left. `sightings` is scratch space, with an item for each slot.
internal fn drop(
  edit entries: [Entry],
  edit sightings: [Sighting?],
  matters: Matters,
  listed: ProofOnly<List<Event>>,
  known: Vocabulary,
) -> Size {
  spec names = matters.names.items

  proved require stand_for(entries, listed, known, names)
  claim result <= entries.size and stand_for(entries[..result], counted(listed), known, names)

  proof slots_tell_series_apart(entries, listed, matters, known)
  for at, entry in entries {
    invariant every done in 0..at {
      if slot_in(entries[done], matters) is some(slot) {
        slot < sightings.size and sightings[slot] is none
      }
    }

    if slot_of(entry, matters) is some(slot) { sightings[slot] = none }
  }

  var kept = 0
  for at in 0..entries.size {
    invariant 0 <= kept <= at and stand_for(entries[..kept], counted(listed[..at]), known, names)
    invariant every later in at..entries.size { entries[later] == (old entries)[later] }
    invariant every later in at..entries.size {
      if slot_in((old entries)[later], matters) is some(slot) {
        slot < sightings.size
          and (sightings[slot] == sighting_of((old entries)[later]))
            == model.is_ignored(listed[..at], listed[later])
      }
    }

    entry = entries[at]
    if slot_of(entry, matters) is some(slot) {
      if sightings[slot] == sighting_of(entry) { continue }
      sightings[slot] = sighting_of(entry)
    }

    entries[kept] = entry
    kept += 1
  }

  kept
}
