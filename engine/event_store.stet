// A shelf's events, row after row, in three bytes each and with no room kept for empty lanes.
//
// An event has a byte for its lane code, and 16 bits for its stamp less the block's earliest, which
// reach 170 years. If that isn't enough for a block, each of its events has the rest in `overflow`.

part proofs/event_store

import ./block { EventRow, Row, has_entries, lanes }
import ./calendar { Stamp }
import ./entry { Entry }
import ./vocabulary { lane_code_of, no_event, to_lane_code }

// A position in each of the store's lists.
internal data Cursor { row: Size = 0, event: Size = 0, overflow: Size = 0 }

// What it takes to read one block's events back.
internal data Extent { rows: u32, earliest: Stamp, overflows: Bool, stored: ProofOnly<Stored> }

// Where a block was stored, and the history that each lane was given. `firsts` has the position of
// each row's first event, and then the block's end.
internal spec data Stored {
  start: Cursor,
  end: Cursor,
  firsts: List<Int>,
  histories: List<List<Entry>>,
}

// A row is read whole even if it's narrower, so the lists of events have a row to spare.
internal type EventStore {
  widths: List<u8> = [],  // How many lanes of each row have an event. They're the first ones.
  kinds: List<u8> = [],
  offsets: List<u16> = [],
  // The rest of the lane code, and then a byte for the rest of the offset.
  overflow: List<Row> = [],
  internal readonly end: Cursor = Cursor {},
}
  claim @end.row == @widths.size and @end.overflow == @overflow.size

// Has room for this many events.
internal fn EventStore.new(size: Size) -> EventStore {
  EventStore { kinds: List.filled(size + lanes, 0), offsets: List.filled(size + lanes, 0) }
}

// Adds a block whose lanes have these parts of `entries`. Each is in order of date, and none is
// longer than the one before.
internal fn EventStore.add(
  edit self,
  entries: [Entry],
  starts: [Size; lanes],
  sizes: [Size; lanes],
) -> Extent {
  proved require are_parts(entries, starts, sizes)
  claim @has(result) and result.stored.start == old @end and result.stored.end == @end
  claim result.stored.histories == parts_of(entries, starts, sizes)
  claim every earlier: Extent {
    if (old self).has(earlier) { @has(earlier) }
  }

  spec histories = parts_of(entries, starts, sizes)
  var earliest: Stamp = (1 << 22) - 1
  for lane in 0..lanes {
    if sizes[lane] > 0 { earliest = min(earliest, entries[starts[lane]].stamp()) }
  }

  var width: Size = lanes, event = @end.event, code_bits = 0, offset_bits: u32 = 0
  spec var firsts: List<Int> = [event]
  for at in 0..sizes[0] {
    invariant firsts.size == at + 1 and firsts[0] == @end.event and firsts[at] == event
    invariant @widths.size == @end.row + at and (old @widths).is_prefix_of(@widths)
    invariant every row in 0..at {
      firsts[row + 1] <= event
        and @widths[@end.row + row] == firsts[row + 1] - firsts[row]
        and has_low_bits(
          @kinds,
          @offsets,
          firsts[row],
          @widths[@end.row + row],
          histories,
          row,
          earliest,
        )
        and (needs_more(code_bits, offset_bits) or is_narrow(histories, row, earliest))
    }

    while sizes[width - 1] <= at {
      invariant 0 < width <= lanes and every lane in width..lanes { sizes[lane] <= at }

      width -= 1
    }

    spec needed_more = needs_more(code_bits, offset_bits)
    edit kinds = @kinds[event..event + width]
    edit offsets = @offsets[event..event + width]
    for lane in 0..width {
      invariant code_bits >= 0 and (needs_more(code_bits, offset_bits) or not needed_more)
      invariant every done in 0..lane {
        are_low_bits(kinds[done], offsets[done], histories[done][at], earliest)
          and (needs_more(code_bits, offset_bits) or fits(histories[done][at], earliest))
      }

      entry = entries[starts[lane] + at]
      (code, offset) = (to_lane_code(entry.code()), entry.stamp() - earliest)
      (kinds[lane], offsets[lane]) = (u8.wrap(code), u16.wrap(offset))
      code_bits |= code
      offset_bits |= offset
    }

    @widths.push(u8(width))
    event += width
    spec firsts = firsts + [event]
  }

  overflows = code_bits >> 8 != 0 or offset_bits >> 16 != 0
  if overflows {
    add_overflow(edit @overflow, @widths[@end.row..], entries, starts, earliest)
  }

  @end = Cursor { row: @widths.size, event, overflow: @overflow.size }
  spec stored = Stored { start: old @end, end: @end, firsts, histories }
  Extent { rows: u32(sizes[0]), earliest, overflows, stored: proof_only(stored) }
}

fn add_overflow(
  edit overflow: List<Row>,
  widths: [u8],
  entries: [Entry],
  starts: [Size; lanes],
  earliest: Stamp,
) {
  claim overflow.size == old overflow.size + widths.size and (old overflow).is_prefix_of(overflow)
  claim every at, width in widths {
    width <= lanes and every lane in 0..width {
      starts[lane] + at < entries.size
        and is_the_rest(
          overflow[old overflow.size + at][lane],
          entries[starts[lane] + at],
          earliest,
        )
    }
  }

  for at, width in widths {
    var rest: Row = [0; lanes]
    for lane, start in starts[..width] {
      invariant every done in 0..lane {
        starts[done] + at < entries.size
          and is_the_rest(rest[done], entries[starts[done] + at], earliest)
      }

      entry = entries[start + at]
      rest[lane] =
        (u32(to_lane_code(entry.code())) & ~u32(0xff)) | ((entry.stamp() - earliest) >> 16)
    }

    overflow.push(rest)
  }
}

const lane_numbers: Row = [0, 1, 2, 3, 4, 5, 6, 7, 8, 9, 10, 11, 12, 13, 14, 15]

// Reads the block at the cursor into `rows`, and moves the cursor past it.
internal inline fn EventStore.unpack(
  self,
  extent: Extent,
  edit cursor: Cursor,
  edit rows: [EventRow],
) {
  require rows.size == extent.rows
  proved require @has(extent) and cursor == extent.stored.start
  claim cursor == extent.stored.end
  claim every lane, history in extent.stored.histories { has_entries(rows, lane, history) }

  spec stored = extent.stored
  for at, width in @widths[cursor.row..cursor.row + rows.size] {
    invariant cursor.row == stored.start.row and cursor.event == stored.firsts[at]
    invariant cursor.overflow == stored.start.overflow + if extent.overflows { at } else { 0 }

    prove @has_row(extent, at)
    kinds = @kinds[cursor.event..cursor.event + lanes]
    offsets = @offsets[cursor.event..cursor.event + lanes]
    var codes: Row = [0; lanes], later: Row = [0; lanes]
    for k in 0..lanes { codes[k] = u32(kinds[k]) }
    for k in 0..lanes { later[k] = u32(offsets[k]) }
    if extent.overflows {
      rest = @overflow[cursor.overflow]
      for k in 0..lanes {
        codes[k] |= rest[k] & ~u32(0xff)
        later[k] |= (rest[k] & 0xff) << 16
      }

      cursor.overflow += 1
    }

    for k in 0..lanes {
      codes[k] = if lane_numbers[k] < u32(width) { codes[k] } else { no_event }
      later[k] = if lane_numbers[k] < u32(width) { later[k] } else { 0 }
    }

    var row = EventRow { kinds: codes }
    for k in 0..lanes { row.stamps[k] = extent.earliest + later[k] }
    prove every lane, history in stored.histories { row.has_entry(lane, history.get(at)) } by {
      if lane < width and extent.overflows {
        rest_joins_low_bits(
          kinds[lane],
          offsets[lane],
          @overflow[cursor.overflow - 1][lane],
          history[at],
          extent.earliest,
        )
      }
    }

    rows[at] = row
    cursor.event += width
  }

  cursor.row += rows.size
}
