part of hold_tracker

// Whether it has the holds and the spans that these events leave.
spec fn HoldTracker.has_spans_of(self, events: [Event]) -> Bool {
  opaque
  (every code, name in @names() {
    model.unreleased(events, name) == Int(@is_open[@matters.numbers[code]])
  })
    and @open_count == model.open_count(events)
    and @open_count == @is_open.count(is_open => is_open)
    and @first_span + min(@open_count, 1) <= @spans.size
    and are_spans(@spans[@first_span..], model.spans_on_hold(events))
}

// Whether each open matter has a placing, by which it can be closed again.
spec fn HoldTracker.can_close_all(self) -> Bool {
  every matter, is_open in @is_open {
    not is_open or any entry in @placings { @matters.numbers.get(entry.code()) == matter }
  }
}

internal proof fn HoldTracker.starts_following(self) {
  require @is_between_files()
  claim @follows([])
}

internal proof fn HoldTracker.follows_other_event(self, earlier: [Event], event: Event) {
  require @follows(earlier), not model.is_hold(event.kind)
  claim @follows(earlier + [event])
}

proof fn count_shows_open_hold(tracker: HoldTracker, history: [Event]) {
  require tracker.follows(history)
  claim has_open_hold(history) == (tracker.open_count > 0)
  claim tracker.open_count > 0 or every is_open in tracker.is_open { not is_open }
  claim are_spans(tracker.spans[tracker.first_span..], model.spans_on_hold(history))

  unfold has_open_hold(history)
  count_range(tracker.is_open, is_open => is_open)
  held_names_are_known(tracker, history)
}

proof fn held_names_are_known(tracker: HoldTracker, history: [Event]) {
  require tracker.has_placings_of(history)
  claim every name: Text {
    if model.is_held(history, name) { tracker.names().has(name) }
  } by {
    model.open_hold_was_placed(history, name)
  }
}

spec fn last_placing(placings: [Entry], names: [Text], name: Text) -> time.Date? {
  claim result is none or names.has(name)

  entry = placings.last() else return none
  if names.get(entry.code()) == name { return calendar.date_at(entry.stamp()) }
  last_placing(placings[..placings.size - 1], names, name)
}

spec fn HoldTracker.has_placings_of(self, events: [Event]) -> Bool {
  every name: Text {
    last_placing(@placings, @names(), name) == model.last_placed(events, name)
  }
}

spec fn HoldTracker.is_held(self, name: Text) -> Bool {
  any code, each in @names() { each == name and @is_open[@matters.numbers[code]] }
}

spec fn HoldTracker.leaves_open(self, hold: Hold) -> Bool {
  @is_held(hold.name) and last_placing(@placings, @names(), hold.name) == hold.since
}

// Whether it has the open holds that these events leave, even if they contradict each other.
spec fn HoldTracker.has_holds_of(self, events: [Event]) -> Bool {
  @has_placings_of(events) and every code, name in @names() {
    model.is_held(events, name) == @is_open[@matters.numbers[code]]
  }
}

spec fn HoldTracker.has_counts_of(self, events: [Event], unreleased: Map<Size, Int>) -> Bool {
  every code, name in @names() {
    model.unreleased(events, name)
      == (unreleased.get(@matters.numbers[code]) else Int(@is_open[@matters.numbers[code]]))
  }
}

proof fn follows_the_holds(tracker: HoldTracker, events: [Event]) {
  require tracker.follows(events), first_contradiction(events) is none
  claim tracker.has_holds_of(events) and tracker.has_counts_of(events, Map())

  model.placings_and_releases_alternate(events)
}

proof fn leaves_the_open_holds(tracker: HoldTracker, history: [Event]) {
  require tracker.has_holds_of(history)
  claim every hold: Hold { tracker.leaves_open(hold) == model.is_open(history, hold) }
}
