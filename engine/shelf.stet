// A shelf is a range of an archive's files, packed for replay. It's the unit of work for a core,
// and is small enough for its outcomes to stay in that core's cache.
//
// A file that's on hold or contradicts itself is set aside and gets no lane, so no rule can give it
// a date.

import ./block { Block, EventRow, Run, SpanRow, lanes }
import ./calendar
import ./draft { Draft }
import ./history { Contradiction, Hold }
import ./standing { Span }
import ./vocabulary { Vocabulary }

internal data Held { file: u16, holds: List<Hold> }
internal data Contradictory { file: u16, found: Contradiction }

internal type Shelf {
  internal readonly size: Size,
  internal readonly runs: List<Run> = [],
  internal readonly blocks: List<Block> = [],
  internal readonly event_rows: List<EventRow> = [],
  internal readonly span_rows: List<SpanRow> = [],
  internal readonly held: List<Held> = [],
  internal readonly contradictory: List<Contradictory> = [],
}

internal spec fn Shelf.has_lane(self, file: Int) -> Bool {
  @blocks.any(block => block.files[..block.file_count].any(each => each == file))
}

// A file that gets a lane. `spans` is the position of its list of them, where list 0 is empty.
data Clear { file: u16, spans: u32, events: u32, group: Size }

// Packs a draft's files, and leaves it empty.
internal fn Shelf.pack(edit files: Draft, known: Vocabulary) -> Shelf {
  var shelf = Shelf { size: files.files.size }, clear = List<Clear>()
  var span_lists: List<List<Span>> = [[]], longest = 0
  clear.reserve(shelf.size)
  for position in 0..shelf.size {
    file = u16(position)
    match take files.standing(file, known) {
      :clear(events, spans) => {
        // Files with spans are kept apart, so that the other blocks have no rows for them.
        group = files.files[file].class * 2 + Int(not spans.is_empty())
        list = if spans.is_empty() { 0 } else { span_lists.size }
        if list != 0 { span_lists.push(spans) }
        clear.push(Clear { file, spans: u32(list), events: u32(events), group })
        longest = max(longest, events)
      }
      :held(holds) => shelf.held.push(Held { file, holds })
      :contradictory(found) => shelf.contradictory.push(Contradictory { file, found })
    }
  }

  clear.sort_by_int(each => each.group * (longest + 1) + longest - each.events)
  for group in clear.chunks_by(each => each.group) { shelf.add_run(group, files, span_lists) }
  files.clear()
  shelf
}

fn Shelf.add_run(edit self, group: [Clear], files: Draft, span_lists: [List<Span>]) {
  @runs.push(Run {
    class: group[0].group / 2,
    first_block: @blocks.size,
    block_count: group.size.ceil_div(lanes),
    first_event_row: @event_rows.size,
    first_span_row: @span_rows.size,
  })

  for members in group.chunks(lanes) {
    var positions = [u16(0); lanes]
    for lane, member in members { positions[lane] = member.file }
    @add_events(members, files)
    span_rows = if members[0].spans == 0 { 0 } else { @add_spans(members, span_lists) }
    @blocks.push(Block {
      files: positions,
      file_count: u8(members.size),
      event_rows: members[0].events,
      span_rows: u32(span_rows),
    })
  }
}

fn Shelf.add_events(edit self, members: [Clear], files: Draft) {
  first = @event_rows.size
  @event_rows.grow_by(members[0].events, EventRow {})
  for lane, member in members {
    for at, entry in files.entries_of(member.file)[..member.events] {
      edit row = @event_rows[first + at]
      row.width += 1
      row.kinds[lane] = u32(entry.code())
      row.stamps[lane] = entry.stamp()
    }
  }
}

// Returns how many rows they took.
fn Shelf.add_spans(edit self, members: [Clear], span_lists: [List<Span>]) -> Size {
  first = @span_rows.size
  for lane, member in members {
    spans = span_lists[member.spans]
    @span_rows.grow_to(first + spans.size, SpanRow {})
    for at, span in spans {
      edit row = @span_rows[first + at]
      row.firsts[lane] = calendar.day_of_stamp(span.first)
      row.lasts[lane] = calendar.day_of_stamp(span.last)
    }
  }

  @span_rows.size - first
}
