// A shelf's events, row after row, in three bytes each and with no room kept for empty lanes.
//
// An event has a byte for its lane code, and 16 bits for its stamp less the block's earliest, which
// reach 170 years. If that isn't enough for a block, each of its events has the rest in `overflow`.

import ./block { EventRow, Row, lanes }
import ./calendar { Stamp }
import ./entry { Entry }

// A position in each of the store's lists.
internal data Cursor { row: Size = 0, event: Size = 0, overflow: Size = 0 }

// What it takes to read one block's events back.
internal data Extent { rows: u32, earliest: Stamp, overflows: Bool }

// A row is read whole even if it's narrower, so the lists of events have a row to spare.
internal type EventStore {
  widths: List<u8> = [],  // How many lanes of each row have an event. They're the first ones.
  kinds: List<u8> = [],
  offsets: List<u16> = [],
  // The rest of the lane code, and then a byte for the rest of the offset.
  overflow: List<Row> = [],
  internal readonly end: Cursor = Cursor {},
}

// Has room for this many events.
internal fn EventStore.new(size: Size) -> EventStore {
  EventStore { kinds: List.filled(size + lanes, 0), offsets: List.filled(size + lanes, 0) }
}

// Adds a block whose lanes have these parts of `entries`. Each is in order of date, and none is
// longer than the one before.
internal fn EventStore.add(
  edit self,
  entries: [Entry],
  starts: [Size; lanes],
  sizes: [Size; lanes],
) -> Extent {
  var earliest: Stamp = (1 << 22) - 1
  for lane in 0..lanes {
    if sizes[lane] > 0 { earliest = min(earliest, entries[starts[lane]].stamp()) }
  }

  var width: Size = lanes, event = @end.event, code_bits = 0, offset_bits: u32 = 0
  for at in 0..sizes[0] {
    while sizes[width - 1] <= at { width -= 1 }
    edit kinds = @kinds[event..event + width]
    edit offsets = @offsets[event..event + width]
    for lane in 0..width {
      entry = entries[starts[lane] + at]
      (code, offset) = (entry.code() + 1, entry.stamp() - earliest)
      (kinds[lane], offsets[lane]) = (u8.wrap(code), u16.wrap(offset))
      code_bits |= code
      offset_bits |= offset
    }

    @widths.push(u8(width))
    event += width
  }

  overflows = code_bits >> 8 != 0 or offset_bits >> 16 != 0
  if overflows { @add_overflow(entries, starts, earliest) }
  @end = Cursor { row: @widths.size, event, overflow: @overflow.size }
  Extent { rows: u32(sizes[0]), earliest, overflows }
}

fn EventStore.add_overflow(edit self, entries: [Entry], starts: [Size; lanes], earliest: Stamp) {
  for at, width in @widths[@end.row..] {
    var rest: Row = [0; lanes]
    for lane, start in starts[..width] {
      entry = entries[start + at]
      rest[lane] = (u32(entry.code() + 1) & ~u32(0xff)) | ((entry.stamp() - earliest) >> 16)
    }

    @overflow.push(rest)
  }
}

const lane_numbers: Row = [0, 1, 2, 3, 4, 5, 6, 7, 8, 9, 10, 11, 12, 13, 14, 15]

// Reads the block at the cursor into `rows`, and moves the cursor past it.
internal inline fn EventStore.unpack(
  self,
  extent: Extent,
  edit cursor: Cursor,
  edit rows: [EventRow],
) {
  require rows.size == extent.rows

  for at, width in @widths[cursor.row..cursor.row + rows.size] {
    kinds = @kinds[cursor.event..cursor.event + lanes]
    offsets = @offsets[cursor.event..cursor.event + lanes]
    var codes: Row = [0; lanes], later: Row = [0; lanes]
    for k in 0..lanes { codes[k] = u32(kinds[k]) }
    for k in 0..lanes { later[k] = u32(offsets[k]) }
    if extent.overflows {
      rest = @overflow[cursor.overflow]
      for k in 0..lanes {
        codes[k] |= rest[k] & ~u32(0xff)
        later[k] |= (rest[k] & 0xff) << 16
      }

      cursor.overflow += 1
    }

    for k in 0..lanes {
      codes[k] = if lane_numbers[k] < u32(width) { codes[k] } else { 0 }
      later[k] = if lane_numbers[k] < u32(width) { later[k] } else { 0 }
    }

    var row = EventRow { kinds: codes }
    for k in 0..lanes { row.stamps[k] = extent.earliest + later[k] }
    rows[at] = row
    cursor.event += width
  }

  cursor.row += rows.size
}
