// A block holds the histories of up to sixteen files side by side, one in each lane of its rows.
//
// Its files are of one class, so they run the same machines, and of much the same length, so few
// lanes wait for another. A lane with no file has no events, and its answer is never read.

import ./calendar { Day, Stamp }
import ./entry { Entry }
import ./event_store { Cursor, Extent }

internal const lanes = 16

internal type Row = [u32; lanes]

// One event of each file, and one span on hold of each file. The ranges of a Stamp and a Day are
// what let the kernel do its arithmetic with no tests for overflow.
//
// `kinds` has lane codes. One is 0 if the lane's history has ended, and else its kind's code
// plus 1.
internal data EventRow { kinds: Row = [0; lanes], stamps: [Stamp; lanes] = [0; lanes] }

// Whether a lane of these rows has these entries, and then nothing.
internal spec fn has_entries(rows: [EventRow], lane: Int, entries: [Entry]) -> Bool {
  0 <= lane < lanes
    and entries.size <= rows.size
    and every at, row in rows { row.has_entry(lane, entries.get(at)) }
}

internal spec fn EventRow.has_entry(self, lane: Int, entry: Entry?) -> Bool {
  require 0 <= lane < lanes

  own = entry else return @kinds[lane] == 0
  @kinds[lane] == own.code() + 1 and @stamps[lane] == own.stamp()
}

// A lane that has run out of spans has day 0, which is before any date.
internal data SpanRow { firsts: [Day; lanes] = [0; lanes], lasts: [Day; lanes] = [0; lanes] }

// `files` has each lane's position on its shelf.
internal data Block { files: [u16; lanes], file_count: u8, events: Extent, span_rows: u32 }

// Some blocks of one class. Their rows follow each other, from the ones that are named here.
internal data Run {
  class: Size,
  first_block: Size,
  block_count: Size,
  first_events: Cursor,
  first_span_row: Size,
}
