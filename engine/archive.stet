// Files' histories, checked and packed once so that any number of policies can be replayed on them.
//
// A file that's on hold or contradicts itself is set aside and gets no lane, so no rule can give it
// a date.

import ./block { Block, EventRow, Shape, SpanRow, lanes }
import ./calendar
import ./history { Contradiction, Event, Hold, Span }
import ./vocabulary { UnknownName, Vocabulary }

// Slot n is lane n % 16 of block n / 16.
internal type Place = slot(Size) | held(Size) | contradictory(Size)

type Packed { kind: u32, stamp: calendar.Stamp }

pub type Archive {
  internal readonly known: Vocabulary,
  internal readonly places: List<Place> = [],  // One for each file.
  internal readonly blocks: List<Block> = [],
  event_rows: List<EventRow> = [],
  span_rows: List<SpanRow> = [],
  internal readonly open_holds: List<List<Hold>> = [],
  internal readonly contradictions: List<Contradiction> = [],
  // For each shape. It's a multiple of 16 if that shape has no block with room.
  next_slots: Map<Shape, Size> = Map(),
  packed: List<Packed> = [],  // Scratch space for the file that's being added.
}

// Takes every class that a file or a rule may have, and every name that `:other` may have.
pub fn Archive.new(classes: [Text], other_events: [Text] = []) -> Archive {
  Archive { known: Vocabulary.new(classes, other_events) }
}

pub fn Archive.size(self) -> Size { @places.size }

internal spec fn Archive.has_lane(self, file: Int) -> Bool { @places.get(file) is some(:slot(_)) }

// Adds a file with its whole history, and returns its number. Files are numbered from 0.
//
// The events may be in any order, but those of one day are taken to have happened as they're
// listed. A file that's refused isn't added.
pub fn Archive.add(edit self, class: Str, events: [Event]) -> Size fails UnknownName {
  // A file gets a lane only if each of its holds was released.
  claim if succeeds and @has_lane(result) {
    every name: Text { history.unreleased(events, name) == 0 }
  }

  claim if succeeds { result == old @places.size and @places.size == result + 1 }
  claim if succeeds { @places[..result] == old @places } else { @places == old @places }

  place = if is_in_order(events) {
    @store(class, events)
  } else {
    @store(class, events.sorted_by(event => event.on))
  }

  @places.push(place)
  @places.size - 1
}

fn is_in_order(events: [Event]) -> Bool {
  for at in 1..events.size {
    if events[at].on < events[at - 1].on { return false }
  }

  true
}

fn Archive.store(edit self, class_name: Str, events: [Event]) -> Place {
  claim if succeeds and result is :slot(_) {
    every name: Text { history.unreleased(events, name) == 0 }
  }

  claim @places == old @places

  class = @known.class_code(class_name)
  @packed.clear()
  for event in events {
    kind = @known.kind_code(event.kind) else continue
    @packed.push(Packed { kind, stamp: calendar.stamp_of(event.on) })
  }

  match take history.standing_of(events) {
    :clear(spans) => :slot(@fill_lane(class, spans))
    :held(holds) => {
      @open_holds.push(holds)
      :held(@open_holds.size - 1)
    }
    :contradictory(found) => {
      @contradictions.push(found)
      :contradictory(@contradictions.size - 1)
    }
  }
}

// Writes the packed events and these spans to a free slot, and returns it.
fn Archive.fill_lane(edit self, class: Size, spans: [Span]) -> Size {
  slot = @take_slot(Shape { class, events: @packed.size, spans: spans.size })
  (block, lane) = (@blocks[slot / lanes], slot % lanes)
  for at, event in @packed {
    edit row = @event_rows[block.first_event + at]
    row.kinds[lane] = event.kind
    row.stamps[lane] = event.stamp
  }

  for at, span in spans {
    edit row = @span_rows[block.first_span + at]
    row.firsts[lane] = calendar.day_of(span.first)
    row.lasts[lane] = calendar.day_of(span.last)
  }

  slot
}

fn Archive.take_slot(edit self, shape: Shape) -> Size {
  edit next = @next_slots.get_or_insert(shape, 0)
  if next % lanes == 0 {
    next = @blocks.size * lanes
    @blocks.push(Block { shape, first_event: @event_rows.size, first_span: @span_rows.size })
    @event_rows.grow_by(shape.events, EventRow {})
    @span_rows.grow_by(shape.spans, SpanRow {})
  }

  next += 1
  next - 1
}

internal fn Archive.events_in(self, block: Block) -> [EventRow] {
  from self

  @event_rows[block.first_event..block.first_event + block.shape.events]
}

internal fn Archive.spans_in(self, block: Block) -> [SpanRow] {
  from self

  @span_rows[block.first_span..block.first_span + block.shape.spans]
}

// Reads back the event at this position in a slot's history, not counting holds.
internal fn Archive.event(self, slot: Size, at: Size) -> Event {
  row = @events_in(@blocks[slot / lanes])[at]
  lane = slot % lanes
  Event { on: calendar.date_of_stamp(row.stamps[lane]), kind: @known.kinds[row.kinds[lane]] }
}
