// A shelf is a range of an archive's files, packed for replay. It's the unit of work for a core,
// and is small enough for its outcomes to stay in that core's cache.
//
// A file that's on hold or contradicts itself is set aside and gets no lane, so no rule can give it
// a date.

import ./block { Block, Run, SpanRow, lanes }
import ./calendar
import ./digest
import ./draft { Draft, DraftFile }
import ./entry { Entry }
import ./event_store { EventStore }
import ./history { Contradiction, Hold }
import ./model { File }
import ./standing { Reader, Span }
import ./texts { Texts }
import ./vocabulary { Vocabulary }

internal data Held { file: u16, holds: List<Hold> }
internal data Contradictory { file: u16, found: Contradiction }

internal type Shelf {
  internal readonly size: Size,
  internal readonly runs: List<Run> = [],
  internal readonly blocks: List<Block> = [],
  internal readonly events: EventStore = EventStore.new(0),
  internal readonly span_rows: List<SpanRow> = [],
  internal readonly held: List<Held> = [],
  internal readonly contradictory: List<Contradictory> = [],
  internal readonly given: ProofOnly<List<File>>,
}

internal spec fn Shelf.has_lane(self, file: Int) -> Bool {
  @blocks.any(block => block.files[..block.file_count].any(each => each == file))
}

internal inline fn Shelf.blocks_in(self, run: Run) -> [Block] {
  from self

  @blocks[run.first_block..run.first_block + run.block_count]
}

// Callers mostly go through the files in order, so this fetches what the next two in `held` will
// need.
internal fn Shelf.prefetch_holds_after(self, at: Size) {
  if @held.get(at + 2) is some(later) { later.holds.prefetch(0) }
  if @held.get(at + 1) is some(next) {
    for hold in next.holds.first_items(4) { hold.name.bytes.prefetch(0) }
  }
}

// A file that gets a lane, with its parts of the draft's entries and of the reader's spans.
data Clear { file: u16, span_count: u32, first_span: Size, start: Size, size: Size, group: Size }

// Where the entries of the files before this one end.
spec fn drafted_from(files: [DraftFile], position: Int) -> Int {
  if files.get(position - 1) is some(last) { last.start + last.size } else { 0 }
}

// Packs a draft's files, and leaves it empty.
internal fn Shelf.pack(edit files: Draft, known: Vocabulary) -> Shelf {
  proved require files.is_coded_by(known)
  claim result.given == old files.given and files.is_empty()

  var shelf = Shelf { size: files.files.size, given: files.given }
  var reader = Reader.new(known, files.hold_names)
  var clear = List<Clear>(), last_seen = List.filled(known.kinds.size, Size(0))
  var longest = 0, event_count = 0
  clear.reserve(shelf.size)
  for position, drafted in files.files {
    invariant reader.is_between_files()
    invariant every at in drafted_from(files.files, position)..files.entries.size {
      files.entries[at] == (old files.entries)[at]
    }

    (file, start) = (u16(position), drafted.start)
    edit entries = files.entries[start..start + drafted.size]
    match take reader.standing_of(edit entries, proof_only(files.given[position])) {
      :clear(events, spans) => {
        spec kept = standing.without_holds(files.given[position].history())
        size = digest.drop_repeats(edit entries[..events], edit last_seen, proof_only(kept), known)

        // Files with spans are kept apart, so that the other blocks have no rows for them.
        group = drafted.class * 2 + Int(spans > 0)
        first_span = reader.spans.size - spans
        clear.push(Clear { file, span_count: u32(spans), first_span, start, size, group })
        longest = max(longest, size)
        event_count += size
      }
      :held(placings) => shelf.add_held(file, placings, files.hold_names)
      :contradictory(found) => shelf.contradictory.push(Contradictory { file, found })
    }
  }

  clear.sort_by_int(each => each.group * (longest + 1) + longest - each.size)
  shelf.events = EventStore.new(event_count)
  for group in clear.chunks_by(each => each.group) {
    shelf.add_run(group, files.entries, reader.spans)
  }

  shelf.blocks.shrink_to_fit()
  shelf.span_rows.shrink_to_fit()
  shelf.held.shrink_to_fit()
  files.clear()
  shelf
}

fn Shelf.add_held(edit self, file: u16, placings: [Entry], names: Texts) {
  holds = placings.map(entry => {
    Hold { name: names.at(entry.code()), since: calendar.date_of_stamp(entry.stamp()) }
  })

  @held.push(Held { file, holds })
}

fn Shelf.add_run(edit self, group: [Clear], entries: [Entry], all_spans: [Span]) {
  @runs.push(Run {
    class: group[0].group / 2,
    first_block: @blocks.size,
    block_count: group.size.ceil_div(lanes),
    first_events: @events.end,
    first_span_row: @span_rows.size,
  })

  for first in 0..group.size by lanes {
    members = group[first..].first_items(lanes)

    // A block's histories are scattered over the draft, so the next block's are fetched meanwhile.
    for member in group[first + members.size..].first_items(lanes) {
      entries.prefetch(member.start)
      entries.prefetch(member.start + member.size - 1)
    }

    var positions = [u16(0); lanes]
    var starts: [Size; lanes] = [0; lanes]
    var sizes: [Size; lanes] = [0; lanes]
    for lane, member in members {
      (positions[lane], starts[lane], sizes[lane]) = (member.file, member.start, member.size)
    }

    events = @events.add(entries, starts, sizes)
    span_rows = if members[0].span_count == 0 { 0 } else { @add_spans(members, all_spans) }
    @blocks.push(Block {
      files: positions,
      file_count: u8(members.size),
      events,
      span_rows: u32(span_rows),
    })
  }
}

// Returns how many rows they took.
fn Shelf.add_spans(edit self, members: [Clear], all_spans: [Span]) -> Size {
  first = @span_rows.size
  for lane, member in members {
    spans = all_spans[member.first_span..member.first_span + member.span_count]
    @span_rows.grow_to(first + spans.size, SpanRow {})
    for at, span in spans {
      edit row = @span_rows[first + at]
      row.firsts[lane] = calendar.day_of_stamp(span.first)
      row.lasts[lane] = calendar.day_of_stamp(span.last)
    }
  }

  @span_rows.size - first
}
