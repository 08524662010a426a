// Files' histories, checked and packed once so that any number of policies can be replayed on them.
//
// A file that's on hold or contradicts itself is set aside and gets no lane, so no rule can give it
// a date.

import ./block { Block, EventRow, Shape, SpanRow, lanes }
import ./calendar
import ./draft { Draft }
import ./history { Contradiction, Event, Hold, Kind }
import ./standing { Span }
import ./vocabulary { UnknownName, Vocabulary }

// Slot n is lane n % 16 of block n / 16.
internal type Place = slot(Size) | held(Size) | contradictory(Size)

pub type Archive {
  internal readonly known: Vocabulary,
  internal readonly places: List<Place> = [],  // One for each file.
  internal readonly blocks: List<Block> = [],
  event_rows: List<EventRow> = [],
  span_rows: List<SpanRow> = [],
  internal readonly open_holds: List<List<Hold>> = [],
  internal readonly contradictions: List<Contradiction> = [],
  // For each shape. It's a multiple of 16 if that shape has no block with room.
  next_slots: Map<Shape, Size> = Map(),
  draft: Draft = Draft.new(),  // Scratch space for the file that's being added.
}

// Takes every class that a file or a rule may have, and every name that `:other` may have.
pub fn Archive.new(classes: [Text], other_events: [Text] = []) -> Archive {
  Archive { known: Vocabulary.new(classes, other_events) }
}

pub fn Archive.size(self) -> Size { @places.size }

internal spec fn Archive.has_lane(self, file: Int) -> Bool { @places.get(file) is some(:slot(_)) }

// If this is the placing of a hold, how many more times that hold was placed than it was released.
// The order of the events plays no part.
spec fn unreleased(events: [Event], kind: Kind) -> Int {
  :hold_placed(name) = kind else return 0
  events.count(event => event.kind == kind)
    - events.count(event => event.kind == :hold_released(name))
}

// Adds a file with its whole history, and returns its number. Files are numbered from 0.
//
// The events may be in any order, but those of one day are taken to have happened as they're
// listed. A file that's refused isn't added.
pub fn Archive.add(edit self, class: Str, events: [Event]) -> Size fails UnknownName {
  // A file gets a lane only if each of its holds was released.
  tested claim if succeeds and @has_lane(result) {
    every event in events { unreleased(events, event.kind) == 0 }
  }

  claim if succeeds { result == old @places.size and @places.size == result + 1 }
  claim if succeeds { @places[..result] == old @places } else { @places == old @places }

  @draft.clear()
  @draft.add(@known, class, events)
  place: Place = match take @draft.standing(0, @known) {
    :clear(count, spans) => :slot(@fill_lane(count, spans))
    :held(holds) => {
      @open_holds.push(holds)
      :held(@open_holds.size - 1)
    }
    :contradictory(found) => {
      @contradictions.push(found)
      :contradictory(@contradictions.size - 1)
    }
  }

  @places.push(place)
  @places.size - 1
}

// Writes the draft's first entries and these spans to a free slot, and returns it.
fn Archive.fill_lane(edit self, count: Size, spans: [Span]) -> Size {
  slot = @take_slot(Shape { class: @draft.files[0].class, events: count, spans: spans.size })
  (block, lane) = (@blocks[slot / lanes], slot % lanes)
  for at, entry in @draft.entries[..count] {
    edit row = @event_rows[block.first_event + at]
    row.kinds[lane] = u32(entry.code())
    row.stamps[lane] = entry.stamp()
  }

  for at, span in spans {
    edit row = @span_rows[block.first_span + at]
    row.firsts[lane] = calendar.day_of_stamp(span.first)
    row.lasts[lane] = calendar.day_of_stamp(span.last)
  }

  slot
}

fn Archive.take_slot(edit self, shape: Shape) -> Size {
  edit next = @next_slots.get_or_insert(shape, 0)
  if next % lanes == 0 {
    next = @blocks.size * lanes
    @blocks.push(Block { shape, first_event: @event_rows.size, first_span: @span_rows.size })
    @event_rows.grow_by(shape.events, EventRow {})
    @span_rows.grow_by(shape.spans, SpanRow {})
  }

  next += 1
  next - 1
}

internal fn Archive.events_in(self, block: Block) -> [EventRow] {
  from self

  @event_rows[block.first_event..block.first_event + block.shape.events]
}

internal fn Archive.spans_in(self, block: Block) -> [SpanRow] {
  from self

  @span_rows[block.first_span..block.first_span + block.shape.spans]
}

// Reads back the event at this position in a slot's history, not counting holds.
internal fn Archive.event(self, slot: Size, at: Size) -> Event {
  row = @events_in(@blocks[slot / lanes])[at]
  lane = slot % lanes
  Event { on: calendar.date_of_stamp(row.stamps[lane]), kind: @known.kinds[row.kinds[lane]] }
}
