import ../tests/dates { date, event }
import ./calendar
import ./draft { Draft }
import ./history { Conflict, Kind }
import ./hold_tracker { Span }

fn span(first: Str, last: Str) -> Span {
  Span { first: calendar.stamp_of(date(first)), last: calendar.stamp_of(date(last)) }
}

// A standing, with its spans looked up.
type Reading = contradictory(Contradiction) | held(List<Hold>) | clear(List<Span>)

// Reads some histories with one reader.
fn readings(histories: [List<Event>]) -> List<Reading> {
  known = Vocabulary.new(["loan"], ["repaid"])
  var files = Draft.new(), found = List<Reading>()
  for events in histories {
    files.add(known, "loan", events) catch _ { panic("the names are known") }
  }

  var reader = Reader.new(known, files.hold_names)
  for at, file in files.files {
    edit entries = files.entries[file.start..file.start + file.size]
    found.push(match reader.standing_of(edit entries, proof_only(files.given[at])) {
      :contradictory(first) => :contradictory(first)
      :held(holds) => :held(holds)
      :clear(_, spans) => :clear(copy reader.holds.spans.last_items(spans))
    })
  }

  found
}

fn standing_in(events: [Event]) -> Reading { readings([copy events])[0] }

// The conflict in these events, if they happen a day apart.
fn conflict_in(kinds: [Kind]) -> Conflict? {
  events = List.filled_by(kinds.size, at => event("2020-01-0{at + 1}", kinds[at]))
  :contradictory(found) = standing_in(events) else return none
  found.conflict
}

test conflict_in {
  []                                       => none
  [:closed]                                => none
  [:opened, :closed, :complaint, :reopened, :closed] => none
  [:hold_placed("a"), :opened]             => none
  [:hold_placed("a"), :hold_released("a"), :hold_placed("a")] => none
  [:opened, :opened]                       => :already_in_use
  [:complaint, :opened]                    => :already_in_use
  [:closed, :opened]                       => :already_in_use
  [:closed, :other("repaid"), :closed]     => :already_closed
  [:reopened]                              => :not_closed
  [:closed, :reopened, :reopened]          => :not_closed
  [:hold_placed("a"), :hold_placed("a")]   => :already_held
  [:hold_placed("a"), :hold_released("b")] => :not_held
}

fn conflict_in_one_day(kinds: [Kind]) -> Conflict? {
  :contradictory(found) = standing_in(kinds.map(kind => event("2020-01-01", kind))) else return none
  found.conflict
}

test conflict_in_one_day {
  [:opened, :closed, :complaint, :reopened, :closed] => none
  [:hold_placed("a"), :opened]                       => none
  [:hold_placed("a"), :hold_released("a"), :hold_placed("a")] => none
  [:opened, :opened]                                 => none
  [:closed, :other("repaid"), :closed]               => none
  [:closed, :reopened, :reopened]                    => none
  [:hold_placed("a"), :hold_placed("a")]             => none
  [:hold_placed("a"), :hold_released("a"), :hold_released("a")] => none
  [:complaint, :opened]                              => :already_in_use
  [:closed, :opened]                                 => :already_in_use
  [:reopened, :closed, :reopened]                    => :not_closed
  [:hold_placed("a"), :hold_released("b")]           => :not_held
}

test "the first contradiction is the one that's reported, even under a hold" {
  first = event("2020-02-01", :reopened)
  events = [event("2020-01-01", :hold_placed("a")), first, event("2020-03-01", :opened)]
  holds: List<Hold> = [Hold { name: "a", since: date("2020-01-01") }]
  expect standing_in(events)
    == :contradictory(Contradiction { event: first, conflict: :not_closed, holds })
}

test "releasing one hold leaves the others open" {
  events = [
    event("2020-01-01", :hold_placed("tax")),
    event("2020-02-01", :hold_placed("suit")),
    event("2020-03-01", :hold_placed("audit")),
    event("2020-04-01", :hold_released("tax")),
  ]

  suit = Hold { name: "suit", since: date("2020-02-01") }
  audit = Hold { name: "audit", since: date("2020-03-01") }
  expect standing_in(events) == :held([suit, audit])
}

test "holds that share a day make one span" {
  events = [
    event("2020-01-01", :hold_placed("a")),
    event("2020-01-05", :hold_placed("b")),
    event("2020-01-10", :hold_released("a")),
    event("2020-01-20", :hold_released("b")),
    event("2020-01-20", :hold_placed("c")),
    event("2020-01-25", :hold_released("c")),
    event("2020-06-01", :hold_placed("a")),
    event("2020-06-01", :hold_released("a")),
  ]

  spans = [span("2020-01-01", "2020-01-25"), span("2020-06-01", "2020-06-01")]
  expect standing_in(events) == :clear(copy spans[..])
}

test "a hold that's placed again dates from then" {
  events = [
    event("2020-01-01", :hold_placed("tax")),
    event("2020-02-01", :hold_released("tax")),
    event("2020-03-01", :hold_placed("tax")),
  ]

  expect standing_in(events) == :held([Hold { name: "tax", since: date("2020-03-01") }])
}

test "one file's holds and spans don't reach the next" {
  (placed, released) =
    (event("2020-01-01", :hold_placed("a")), event("2020-01-01", :hold_released("a")))
  histories: List<List<Event>> = [
    [placed],
    [released],
    [placed, placed],
    [placed, event("2020-01-02", :hold_placed("a"))],
    [placed, released, placed],
    [placed, released],
    [released, placed],
  ]
  (first, second) = (histories[each(0..7)], histories[each(0..7)])
  expect readings([first, second])[1] == standing_in(second)
}
