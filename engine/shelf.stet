// A shelf is a range of an archive's files, packed for replay. It's the unit of work for a core,
// and is small enough for its outcomes to stay in that core's cache.
//
// A file that's on hold or contradicts itself is set aside and gets no lane, so no rule can give it
// a date.

import ./block { Block, Run, SpanRow, lanes }
import ./calendar
import ./draft { Draft }
import ./entry { Entry }
import ./event_store { EventStore }
import ./history { Contradiction, Hold }
import ./standing { Span }
import ./vocabulary { Vocabulary }

internal data Held { file: u16, holds: List<Hold> }
internal data Contradictory { file: u16, found: Contradiction }

internal type Shelf {
  internal readonly size: Size,
  internal readonly runs: List<Run> = [],
  internal readonly blocks: List<Block> = [],
  internal readonly events: EventStore = EventStore.new(0),
  internal readonly span_rows: List<SpanRow> = [],
  internal readonly held: List<Held> = [],
  internal readonly contradictory: List<Contradictory> = [],
}

internal spec fn Shelf.has_lane(self, file: Int) -> Bool {
  @blocks.any(block => block.files[..block.file_count].any(each => each == file))
}

internal inline fn Shelf.blocks_in(self, run: Run) -> [Block] {
  from self

  @blocks[run.first_block..run.first_block + run.block_count]
}

// A file that gets a lane. `spans` is the position of its list of them, where list 0 is empty.
data Clear { file: u16, spans: u32, start: Size, events: Size, group: Size }

// A shorter history has too few repeats to be worth a search.
const long_history = 16

// Packs a draft's files, and leaves it empty.
internal fn Shelf.pack(edit files: Draft, known: Vocabulary) -> Shelf {
  var shelf = Shelf { size: files.files.size }, clear = List<Clear>()
  var span_lists: List<List<Span>> = [[]], longest = 0
  var last_seen = List.filled(known.kinds.size, Size(0))
  clear.reserve(shelf.size)
  for position in 0..shelf.size {
    file = u16(position)
    match take files.standing(file, known) {
      :clear(all_events, spans) => {
        events = if all_events > long_history {
          files.drop_repeats(file, all_events, edit last_seen)
        } else {
          all_events
        }

        // Files with spans are kept apart, so that the other blocks have no rows for them.
        group = files.files[file].class * 2 + Int(not spans.is_empty())
        list = if spans.is_empty() { 0 } else { span_lists.size }
        if list != 0 { span_lists.push(spans) }
        clear.push(Clear { file, spans: u32(list), start: files.files[file].start, events, group })
        longest = max(longest, events)
      }
      :held(holds) => shelf.held.push(Held { file, holds })
      :contradictory(found) => shelf.contradictory.push(Contradictory { file, found })
    }
  }

  clear.sort_by_int(each => each.group * (longest + 1) + longest - each.events)
  shelf.events = EventStore.new(clear.sum(each => each.events))
  for group in clear.chunks_by(each => each.group) {
    shelf.add_run(group, files.entries, span_lists)
  }

  shelf.blocks.shrink_to_fit()
  shelf.span_rows.shrink_to_fit()
  files.clear()
  shelf
}

fn Shelf.add_run(edit self, group: [Clear], entries: [Entry], span_lists: [List<Span>]) {
  @runs.push(Run {
    class: group[0].group / 2,
    first_block: @blocks.size,
    block_count: group.size.ceil_div(lanes),
    first_events: @events.end,
    first_span_row: @span_rows.size,
  })

  for members in group.chunks(lanes) {
    var positions = [u16(0); lanes]
    var starts: [Size; lanes] = [0; lanes]
    var sizes: [Size; lanes] = [0; lanes]
    for lane, member in members {
      (positions[lane], starts[lane], sizes[lane]) = (member.file, member.start, member.events)
    }

    events = @events.add(entries, starts, sizes)
    span_rows = if members[0].spans == 0 { 0 } else { @add_spans(members, span_lists) }
    @blocks.push(Block {
      files: positions,
      file_count: u8(members.size),
      events,
      span_rows: u32(span_rows),
    })
  }
}

// Returns how many rows they took.
fn Shelf.add_spans(edit self, members: [Clear], span_lists: [List<Span>]) -> Size {
  first = @span_rows.size
  for lane, member in members {
    spans = span_lists[member.spans]
    @span_rows.grow_to(first + spans.size, SpanRow {})
    for at, span in spans {
      edit row = @span_rows[first + at]
      row.firsts[lane] = calendar.day_of_stamp(span.first)
      row.lasts[lane] = calendar.day_of_stamp(span.last)
    }
  }

  @span_rows.size - first
}
