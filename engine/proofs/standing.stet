part of standing

// Whether the reader has the holds and the spans that these events leave.
spec fn Reader.follows(self, events: [Event], holds: Holds) -> Bool {
  opaque

  claim if result { holds.first_span <= @spans.size }

  (every code, name in @hold_names.items {
    model.unreleased(events, name) == Int(@is_open[@matters.numbers[code]])
  })
    and holds.open == model.open_count(events)
    and holds.open == @is_open.count(is_open => is_open)
    and holds.first_span + min(holds.open, 1) <= @spans.size
    and are_spans(@spans[holds.first_span..], model.spans_on_hold(events))
}

// Whether each open matter has a placing, by which it can be closed again.
spec fn Reader.can_set_aside(self) -> Bool {
  every matter, is_open in @is_open {
    not is_open or any entry in @placings { @matters.numbers.get(entry.code()) == matter }
  }
}

proof fn starts_following(reader: Reader, holds: Holds) {
  require reader.is_between_files(), holds.first_span == reader.spans.size, holds.open == 0
  claim reader.follows([], holds)
}

proof fn follows_other_event(reader: Reader, earlier: [Event], event: Event, holds: Holds) {
  require reader.follows(earlier, holds), not model.is_hold(event.kind)
  claim reader.follows(earlier + [event], holds)
}

proof fn count_shows_open_hold(reader: Reader, entries: [Entry], history: [Event], holds: Holds) {
  require reader.follows(history, holds), reader.can_set_aside()
  require stand_for(entries, history, reader.known, reader.hold_names.items)
  claim has_open_hold(history) == (holds.open > 0)
  claim holds.open > 0 or every is_open in reader.is_open { not is_open }
  claim are_spans(reader.spans[holds.first_span..], model.spans_on_hold(history))

  unfold has_open_hold(history)
  count_range(reader.is_open, is_open => is_open)
}

spec fn last_placing(placings: [Entry], names: [Text], name: Text) -> time.Date? {
  entry = placings.last() else return none
  if names.get(entry.code()) == name { return calendar.date_at(entry.stamp()) }
  last_placing(placings[..placings.size - 1], names, name)
}

spec fn Reader.has_placings_of(self, events: [Event]) -> Bool {
  every name: Text {
    last_placing(@placings, @hold_names.items, name) == model.last_placed(events, name)
  }
}

spec fn Reader.is_held(self, name: Text) -> Bool {
  any code, each in @hold_names.items { each == name and @is_open[@matters.numbers[code]] }
}

spec fn Reader.leaves_open(self, hold: Hold) -> Bool {
  @is_held(hold.name) and last_placing(@placings, @hold_names.items, hold.name) == hold.since
}

// Whether the reader has the open holds that these events leave, even if they contradict each
// other.
spec fn Reader.has_holds_of(self, events: [Event]) -> Bool {
  @has_placings_of(events) and every code, name in @hold_names.items {
    model.is_held(events, name) == @is_open[@matters.numbers[code]]
  }
}

spec fn Reader.has_counts_of(self, events: [Event], unreleased: Map<Size, Int>) -> Bool {
  every code, name in @hold_names.items {
    model.unreleased(events, name)
      == (unreleased.get(@matters.numbers[code]) else Int(@is_open[@matters.numbers[code]]))
  }
}

proof fn follows_the_holds(reader: Reader, events: [Event], holds: Holds) {
  require reader.follows(events, holds), reader.has_placings_of(events)
  require first_contradiction(events) is none
  claim reader.has_holds_of(events) and reader.has_counts_of(events, Map())

  model.placings_and_releases_alternate(events)
}

proof fn leaves_the_open_holds(reader: Reader, entries: [Entry], history: [Event]) {
  require reader.has_holds_of(history)
  require stand_for(entries, history, reader.known, reader.hold_names.items)
  claim every hold: Hold { reader.leaves_open(hold) == model.is_open(history, hold) }

  prove every hold: Hold { reader.leaves_open(hold) == model.is_open(history, hold) } by {
    model.open_hold_was_placed(history, hold.name)
  }
}
