// An event as one number, which is quick to store, move and compare.

import ./calendar { Stamp }
import ./history { Event, Kind }
import ./texts { Texts }
import ./vocabulary { Vocabulary }

// From the top, it has the date's stamp, two bits that mark the placing and the release of a hold,
// and a code. That's the kind's code, or the position of the hold's name in its draft.
internal data Entry { bits: u64 }

internal type Code = Int where 0 <= it < 1 << 40

const placed_bit: u64 = 1 << 40
const released_bit: u64 = 1 << 41

internal spec fn Entry.stands_for(
  self,
  event: Event,
  known: Vocabulary,
  hold_names: [Text],
) -> Bool {
  @stamp() == calendar.stamp_of(event.on) and match event.kind {
    :hold_placed(name) => @is_hold() and @is_placing() and hold_names.get(@code()) == name
    :hold_released(name) => @is_hold() and not @is_placing() and hold_names.get(@code()) == name
    else => not @is_hold() and known.is_kind(@code(), event.kind)
  }
}

internal spec fn stand_for(
  entries: [Entry],
  events: [Event],
  known: Vocabulary,
  hold_names: [Text],
) -> Bool {
  entries.size == events.size
    and every at, entry in entries { entry.stands_for(events[at], known, hold_names) }
}

internal inline fn Entry.of(stamp: Stamp, code: Code) -> Entry {
  claim result.stamp() == stamp and result.code() == code and not result.is_hold()

  Entry { bits: (u64(stamp) << 42) | u64(code) }
}

internal inline fn Entry.of_hold(stamp: Stamp, name: Code, is_placing: Bool) -> Entry {
  claim result.stamp() == stamp and result.code() == name
  claim result.is_hold() and result.is_placing() == is_placing

  Entry { bits: Entry.of(stamp, name).bits | (if is_placing { placed_bit } else { released_bit }) }
}

internal inline fn Entry.stamp(self) -> Stamp { u32(@bits >> 42) }

internal inline fn Entry.code(self) -> Code { Int(@bits & (placed_bit - 1)) }

internal inline fn Entry.is_hold(self) -> Bool { @bits & (placed_bit | released_bit) != 0 }

internal inline fn Entry.is_placing(self) -> Bool { @bits & placed_bit != 0 }

// The event that it was coded from.
internal fn Entry.event(self, known: Vocabulary, hold_names: Texts) -> Event {
  claim every event: Event {
    if @stands_for(event, known, hold_names.items) { result == event }
  }

  kind: Kind = if not @is_hold() {
    known.kinds[@code()]
  } else if @is_placing() {
    :hold_placed(hold_names.at(@code()))
  } else {
    :hold_released(hold_names.at(@code()))
  }

  Event { on: calendar.date_of_stamp(@stamp()), kind }
}
