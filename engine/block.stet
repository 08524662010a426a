// A block holds the histories of up to sixteen files side by side, one in each lane of its rows.
//
// Its files are of one class, so they run the same machines, and of much the same length, so few
// lanes wait for another. A lane with no file has no events, and its answer is never read.

import ./calendar { Day, Stamp, day_from_1970 }
import ./digest
import ./entry { Entry, stand_for }
import ./event_store { Cursor, Extent }
import ./model { File, Span, spans_on_hold }
import ./vocabulary { Vocabulary, lane_code_of, no_event }

internal const lanes = 16

internal type Row = [u32; lanes]

// One event of each file, and one span on hold of each file. The ranges of a Stamp and a Day are
// what let the kernel do its arithmetic with no tests for overflow.
//
// `kinds` has lane codes. One is `no_event` if the lane's history has ended.
internal data EventRow { kinds: Row = [no_event; lanes], stamps: [Stamp; lanes] = [0; lanes] }

// Whether a lane of these rows has these entries, and then nothing.
internal spec fn has_entries(rows: [EventRow], lane: Int, entries: [Entry]) -> Bool {
  0 <= lane < lanes
    and entries.size <= rows.size
    and every at, row in rows { row.has_entry(lane, entries.get(at)) }
}

internal spec fn EventRow.has_entry(self, lane: Int, entry: Entry?) -> Bool {
  require 0 <= lane < lanes

  own = entry else return @kinds[lane] == no_event
  @kinds[lane] == lane_code_of(own.code()) and @stamps[lane] == own.stamp()
}

// A lane that has run out of spans has day 0, which is before any date.
internal data SpanRow { firsts: [Day; lanes] = [0; lanes], lasts: [Day; lanes] = [0; lanes] }

// Whether a lane of these rows has these spans, and then nothing.
internal spec fn has_spans(rows: [SpanRow], lane: Int, spans: [Span]) -> Bool {
  0 <= lane < lanes
    and spans.size <= rows.size
    and every at, row in rows { row.has_span(lane, spans.get(at)) }
}

internal spec fn SpanRow.has_span(self, lane: Int, span: Span?) -> Bool {
  require 0 <= lane < lanes

  own = span else return @firsts[lane] == 0 and @lasts[lane] == 0
  @firsts[lane] == day_from_1970(own.first) and @lasts[lane] == day_from_1970(own.last)
}

// `files` has each lane's position on its shelf.
internal data Block {
  files: [u16; lanes],
  file_count: u8,
  events: Extent,
  span_rows: u32,
  first_span_row: ProofOnly<Size>,
}

// Whether a file of this class may have a lane, and these are the entries for it.
internal spec fn is_lane_for(file: File, class: Int, entries: [Entry], known: Vocabulary) -> Bool {
  opaque

  claim if result { file.is_clear() and known.is_class(class, file.class) }

  file.is_clear()
    and known.is_class(class, file.class)
    and stand_for(entries, digest.of(file.history()), known, [])
}

// Whether each lane has its own file's events, and these rows have its spans.
internal spec fn Block.is_of(
  self,
  given: [File],
  class: Int,
  spans: [SpanRow],
  known: Vocabulary,
) -> Bool {
  opaque
  @file_count <= lanes and @events.stored.histories.size == lanes and every lane in 0..@file_count {
    given.get(@files[lane]) is some(file)
      and is_lane_for(file, class, @events.stored.histories[lane], known)
      and has_spans(spans, lane, spans_on_hold(file.history()))
  }
}

internal spec fn Block.has(self, file: Int) -> Bool {
  any lane in 0..min(@file_count, lanes) { @files[lane] == file }
}

// Some blocks of one class. Their rows follow each other, from the ones that are named here.
internal data Run {
  class: Size,
  first_block: Size,
  block_count: Size,
  first_events: Cursor,
  first_span_row: Size,
}
