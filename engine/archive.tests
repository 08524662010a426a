import ../tests/dates { event }
import ./block { EventRow }
import ./calendar

fn empty() -> Archive {
  Archive.with_shelves(Vocabulary.new(["loan", "card"], ["repaid"]), 6)
}

test "files share a block only if they have one class, and only sixteen do, longest first" {
  var archive = empty()
  closed = event("2020-01-01", :closed)
  _ = archive.add("loan", [])
  _ = archive.add("card", [closed])
  for _ in 0..16 { _ = archive.add("loan", [closed]) }
  blocks = archive.last_shelves()[0].blocks
  expect blocks.map(block => (block.files[0], block.file_count)) == [(2, 16), (0, 1), (1, 1)]
}

// The events in the archive's first lane.
fn first_history(archive: Archive) -> List<Event> {
  packed = archive.last_shelves()[0]
  extent = packed.blocks[0].events
  var rows = List.filled(extent.rows, EventRow {}), cursor = copy packed.runs[0].first_events
  packed.events.unpack(extent, edit cursor, edit rows)
  rows.map(row => {
    kind = archive.known.kinds[vocabulary.from_lane_code(row.kinds[0])]
    Event { on: calendar.date_of_stamp(row.stamps[0]), kind }
  })
}

test "a lane holds its events in order of date, without the holds" {
  var archive = empty()
  (closed, repaid) = (event("2021-01-31", :closed), event("2020-02-29", :other("repaid")))
  placed = event("2020-06-01", :hold_placed("a"))
  expect archive.add("loan", [closed, event("2020-07-01", :hold_released("a")), placed, repaid])
    == 0
  expect archive.last_shelves()[0].span_rows.size == 1
  expect first_history(archive) == [repaid, closed]
}

test "a lane keeps only the last event of each kind" {
  var archive = empty()
  events = List.filled_by(101, at => {
    event("{1900 + at}-01-01", if at % 2 == 0 { :complaint } else { :other("repaid") })
  })

  _ = archive.add("loan", events)
  expect first_history(archive) == events[99..]
}

test "a repeat takes no room in a lane" {
  var archive = empty()
  events = [event("2020-01-01", :closed), event("2020-01-01", :complaint)]
  _ = archive.add("loan", events.repeat(2))
  expect first_history(archive) == events
}

test "a file that's on hold or contradicts itself gets no lane" {
  var archive = empty()
  _ = archive.add("loan", [event("2020-01-01", :hold_placed("a"))])
  _ = archive.add("loan", [event("2020-01-01", :reopened)])
  packed = archive.last_shelves()[0]
  expect packed.held.map(each => each.file) == [0] and packed.blocks.is_empty()
  expect packed.contradictory.map(each => each.file) == [1]
}

test "a file with an unknown name is refused, and takes no number" {
  var archive = empty()
  closed = event("2020-01-01", :closed)
  unknown = [event("2020-01-01", :hold_placed("a")), closed, event("2020-01-01", :other("x"))]
  expect archive.add("lone", [closed]) fails :class("lone")
  expect archive.add("loan", unknown) fails :event("x")
  expect archive.add("loan", []) == 0 and archive.size() == 1
  expect archive.last_shelves()[0].blocks.map(block => block.events.rows) == [0]
}

test "full drafts are packed together, and the rest wait" {
  var archive = empty()
  for number in 0..64 * 5 + 1 {
    expect archive.add("loan", []) == number
    expect archive.shelves.size == if number < 64 * 4 - 1 { 0 } else { 4 }
  }

  expect archive.last_shelves().map(each => each.size) == [64, 1]
}

test "a link is refused for a number that the archive lacks, the supporter's first" {
  var archive = empty()
  for _ in 0..2 { _ = archive.add("loan", []) }
  expect archive.link(0, 2) fails UnknownFile { file: 2 }
  expect archive.link(2, 0) fails UnknownFile { file: 2 }
  expect archive.link(3, 2) fails UnknownFile { file: 3 }
  expect archive.link(2, 2) fails UnknownFile { file: 2 }
  expect archive.link(0, -1) fails UnknownFile { file: -1 }
  expect archive.link(-1, 2) fails UnknownFile { file: -1 }
  expect "{UnknownFile { file: 12_345 }}" == "the archive has no file 12345"

  archive.link(1, 1)
  expect archive.links.is_empty()
  archive.link(0, archive.add("loan", []))
  expect archive.links == [Link { supporter: 0, supported: 2 }]
}
