// Cuts a history down to the last event of each kind, so a repeat takes no room in a lane.
//
// No rule can tell the difference. Whether its period is running, and from which event, depends
// only on the last start, the last restart and the last stop. Whether the file is closed depends on
// the last closure and reopening, and `only_if` needs just one event.

import ./entry { Entry, stand_for }
import ./history { Event, Kind }
import ./model { last_of }
import ./standing { without_holds }
import ./vocabulary { Vocabulary }

// The events that a file's lane has.
internal spec fn of(history: [Event]) -> List<Event> { shortened(without_holds(history)) }

internal spec fn shortened(events: [Event]) -> List<Event> {
  opaque
  lasts_before(events, events.size)
}

spec fn is_superseded(events: [Event], at: Int) -> Bool {
  0 <= at and any later in at + 1..events.size { events[later].kind == events[at].kind }
}

spec fn lasts_before(events: [Event], end: Int) -> List<Event> {
  event = events.get(end - 1) else return []
  earlier = lasts_before(events, end - 1)
  if is_superseded(events, end - 1) { earlier } else { earlier + [event] }
}

// Returns how many entries are left. `last_seen` is scratch space, with an item for each kind.
internal inline fn shorten(
  edit entries: [Entry],
  edit last_seen: [Size],
  events: ProofOnly<List<Event>>,
  known: Vocabulary,
) -> Size {
  proved require stand_for(entries, events, known, [])
  claim result <= entries.size and stand_for(entries[..result], shortened(events), known, [])

  for at, entry in entries {
    invariant every done in 0..at {
      entries[done].code() < last_seen.size
        and done <= last_seen[entries[done].code()] < at
        and entries[last_seen[entries[done].code()]].code() == entries[done].code()
    }

    last_seen[entry.code()] = at
  }

  var kept = 0
  for at in 0..entries.size {
    invariant 0 <= kept <= at and stand_for(entries[..kept], lasts_before(events, at), known, [])
    invariant every later in at..entries.size { entries[later] == (old entries)[later] }

    entry = entries[at]

    entries[kept] = entry
    kept += Int(last_seen[entry.code()] == at)
  }

  kept
}

internal proof fn has_the_same_lasts(history: [Event], kinds: [Kind]) {
  require every kind in kinds { not model.is_hold(kind) }
  claim last_of(of(history), kinds) == last_of(history, kinds)

  events = without_holds(history)
  holds_are_never_last(history, kinds)
  superseded_are_never_last(events, kinds, events.size)
}

proof fn holds_are_never_last(history: [Event], kinds: [Kind]) {
  require every kind in kinds { not model.is_hold(kind) }
  claim last_of(without_holds(history), kinds) == last_of(history, kinds)

  if not history.is_empty() { holds_are_never_last(history[..history.size - 1], kinds) }
}

proof fn superseded_are_never_last(events: [Event], kinds: [Kind], end: Int) {
  require 0 <= end <= events.size,
    every later in end..events.size { not kinds.has(events[later].kind) }
  decreases end
  claim last_of(lasts_before(events, end), kinds) == last_of(events[..end], kinds)

  if end > 0 and not kinds.has(events[end - 1].kind) {
    superseded_are_never_last(events, kinds, end - 1)
  }
}
