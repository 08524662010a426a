part of event_store

// Whether the store has the block that this extent was returned for.
internal spec fn EventStore.has(self, extent: Extent) -> Bool {
  opaque

  claim if result { extent.stored.histories.size == lanes }

  Stored { start, end, firsts, histories } = extent.stored
  histories.size == lanes
    and histories.all(history => history.size <= extent.rows)
    and firsts.size == extent.rows + 1
    and firsts[0] == start.event
    and firsts[extent.rows] == end.event
    and end.row == start.row + extent.rows
    and end.overflow == start.overflow + (if extent.overflows { extent.rows } else { 0 })
    and every at in 0..extent.rows { @has_row(extent, at) }
}

spec fn EventStore.has_row(self, extent: Extent, at: Int) -> Bool {
  Stored { start, firsts, histories, .. } = extent.stored
  width = @widths.get(start.row + at) else return false
  0 <= at < firsts.size - 1
    and firsts[at + 1] == firsts[at] + width
    and firsts[at + 1] <= @end.event
    and has_low_bits(@kinds, @offsets, firsts[at], width, histories, at, extent.earliest)
    and if extent.overflows {
      start.overflow + at < @overflow.size and every lane in 0..width {
        is_the_rest(@overflow[start.overflow + at][lane], histories[lane][at], extent.earliest)
      }
    } else {
      is_narrow(histories, at, extent.earliest)
    }
}

internal spec fn are_parts(entries: [Entry], starts: [Size; lanes], sizes: [Size; lanes]) -> Bool {
  every j in 0..lanes {
    starts[j] + sizes[j] <= entries.size and every i in 0..j { sizes[i] >= sizes[j] }
  }
}

internal spec fn parts_of(
  entries: [Entry],
  starts: [Size; lanes],
  sizes: [Size; lanes],
) -> List<List<Entry>> {
  opaque

  require are_parts(entries, starts, sizes)
  claim result.size == lanes
  claim every lane in 0..lanes {
    result[lane] == entries[starts[lane]..starts[lane] + sizes[lane]]
  }

  range_list(0, lanes).map(lane => entries[starts[lane]..starts[lane] + sizes[lane]])
}

spec fn has_low_bits(
  kinds: [u8],
  offsets: [u16],
  first: Int,
  width: Int,
  histories: [List<Entry>],
  at: Int,
  earliest: Stamp,
) -> Bool {
  histories.size == lanes
    and 0 <= at
    and 0 <= first
    and 0 <= width <= lanes
    and first + width <= min(kinds.size, offsets.size)
    and (every lane in 0..lanes { (lane < width) == (at < histories[lane].size) })
    and every lane in 0..width {
      are_low_bits(kinds[first + lane], offsets[first + lane], histories[lane][at], earliest)
    }
}

spec fn are_low_bits(kind: u8, offset: u16, entry: Entry, earliest: Stamp) -> Bool {
  entry.stamp() >= earliest
    and kind == lane_code_of(entry.code()) % 256
    and offset == (entry.stamp() - earliest) % 65_536
}

spec fn fits(entry: Entry, earliest: Stamp) -> Bool {
  lane_code_of(entry.code()) < 256 and entry.stamp() - earliest < 65_536
}

spec fn is_narrow(histories: [List<Entry>], at: Int, earliest: Stamp) -> Bool {
  every history in histories {
    if 0 <= at < history.size { fits(history[at], earliest) }
  }
}

spec fn needs_more(code_bits: Int, offset_bits: Int) -> Bool {
  code_bits >= 256 or offset_bits >= 65_536
}

spec fn is_the_rest(rest: u32, entry: Entry, earliest: Stamp) -> Bool {
  rest / 256 == lane_code_of(entry.code()) / 256
    and rest % 256 == (entry.stamp() - earliest) / 65_536
}

proof fn rest_joins_low_bits(kind: u8, offset: u16, rest: u32, entry: Entry, earliest: Stamp) {
  require are_low_bits(kind, offset, entry, earliest), is_the_rest(rest, entry, earliest)
  claim u32(kind) | (rest & ~u32(0xff)) == lane_code_of(entry.code())
  claim earliest + (u32(offset) | ((rest & 0xff) << 16)) == entry.stamp()
}
