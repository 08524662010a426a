// Stores some blocks, and checks that each lane reads back as it was given.
fn expect_round_trip(blocks: [List<List<Entry>>]) {
  var store = EventStore.new(blocks.sum(histories => histories.sum(history => history.size)))
  var cursor = Cursor {}
  for histories in blocks {
    var starts: [Size; lanes] = [0; lanes], sizes: [Size; lanes] = [0; lanes]
    for lane, history in histories {
      (starts[lane], sizes[lane]) = (histories[..lane].sum(each => each.size), history.size)
    }

    extent = store.add(histories.flatten(), starts, sizes)
    var rows = List.filled(extent.rows, EventRow {})
    store.unpack(extent, edit cursor, edit rows)
    expect cursor == store.end
    for lane in 0..lanes {
      for at, row in rows {
        if at >= sizes[lane] {
          expect row.kinds[lane] == no_event
        } else {
          expect Entry.of(row.stamps[lane], vocabulary.from_lane_code(row.kinds[lane]))
            == histories[lane][at]
        }
      }
    }
  }
}

test "any histories read back as they were" (drawn: List<List<(Stamp, u16)>>) {
  var histories = drawn.map(events => events.sorted().map(((stamp, code)) => Entry.of(stamp, code)))
  histories.sort_by(history => -history.size)
  expect_round_trip(histories.chunks(lanes).map(chunk => copy chunk))
}

test "an event reads back on each side of what three bytes hold, as does the next block" {
  first = Entry.of(200_000, 0)
  last = Entry.of(200_000 + each(u32(65_535), 65_536), each(254, 255, 256))
  expect_round_trip([[[first, last], [first], []], [[first]], [[first, last]]])
}
