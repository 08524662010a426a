import ../tests/dates { event }

fn empty() -> Archive { Archive.new(["loan", "card"], ["repaid"]) }

test "files share a block only if they have one shape, and only sixteen do" {
  var archive = empty()
  closed = event("2020-01-01", :closed)
  _ = archive.add("loan", [closed])
  _ = archive.add("card", [closed])
  _ = archive.add("loan", [])
  for _ in 0..16 { _ = archive.add("loan", [closed]) }
  expect archive.places[..4] == [:slot(0), :slot(16), :slot(32), :slot(1)]
  expect archive.places[17..] == [:slot(15), :slot(48)]
}

test "a lane holds its events in order of date, without the holds" {
  var archive = empty()
  (closed, repaid) = (event("2021-01-31", :closed), event("2020-02-29", :other("repaid")))
  placed = event("2020-06-01", :hold_placed("a"))
  expect archive.add("loan", [closed, event("2020-07-01", :hold_released("a")), placed, repaid])
    == 0
  expect archive.blocks[0].shape == Shape { class: 0, events: 2, spans: 1 }
  expect archive.event(0, 0) == repaid and archive.event(0, 1) == closed
}

test "a file that's on hold or contradicts itself gets no lane" {
  var archive = empty()
  _ = archive.add("loan", [event("2020-01-01", :hold_placed("a"))])
  _ = archive.add("loan", [event("2020-01-01", :reopened)])
  expect archive.places == [:held(0), :contradictory(0)] and archive.blocks.is_empty()
}

test "a file with an unknown name is refused, and takes no number" {
  var archive = empty()
  closed = event("2020-01-01", :closed)
  expect archive.add("lone", [closed]) fails :class("lone")
  expect archive.add("loan", [closed, event("2020-01-01", :other("x"))]) fails :event("x")
  expect archive.add("loan", []) == 0 and archive.size() == 1
  expect archive.blocks.map(block => block.shape.events) == [0]
}
