part of model

// What sorting a history and ignoring some of its repeats leave as it was.

spec fn on_day(events: [Event], day: Int) -> List<Event> {
  events.filter(event => epoch_day(event.on) == day)
}

pub proof fn by_date_has_the_events(events: [Event]) {
  claim is_permutation(by_date(events), events) and is_in_order(by_date(events))

  days = events.map(event => epoch_day(event.on))
  order.is_stable(days)
  prove range_list(0, days.size).map(at => events[at]) == events
}

pub proof fn history_has_the_events(file: File) {
  claim every event: Event { file.history().has(event) == file.events.has(event) }
  claim is_in_order(file.history())

  by_date_has_the_events(file.events)
  counting_keeps_order(by_date(file.events))
}

// The last event goes in ahead of just those that are on later days.
proof fn one_more_by_date(events: [Event]) {
  require not events.is_empty()

  spec (sorted, event) = (by_date(events[..events.size - 1]), events[events.size - 1])
  spec at = place_of_last(events)
  claim by_date(events) == sorted[..at] + [event] + sorted[at..]
  claim every later in at..sorted.size { sorted[later].on != event.on }
}

spec fn place_of_last(events: [Event]) -> Int {
  require not events.is_empty()

  days = events.map(each => epoch_day(each.on))
  order.place_for(days, order.of(days[..days.size - 1]), days.size - 1)
}

proof fn sorting_keeps_each_day(events: [Event], day: Int) {
  claim on_day(by_date(events), day) == on_day(events, day)

  if events.is_empty() { return }
  (earlier, event) = (events[..events.size - 1], events[events.size - 1])
  (sorted, at) = (by_date(earlier), place_of_last(events))
  sorting_keeps_each_day(earlier, day)
  one_more_by_date(events)
  filter_join(sorted[..at], sorted[at..], each => epoch_day(each.on) == day)
  if epoch_day(event.on) == day { filter_none(sorted[at..], each => epoch_day(each.on) == day) }
}

proof fn days_make_the_history(a: [Event], b: [Event]) {
  require is_in_order(a), is_in_order(b), every day: Int { on_day(a, day) == on_day(b, day) }
  claim a == b

  if a.last() is some(last) { prove on_day(b, epoch_day(last.on)).has(last) }
  if b.last() is some(last) { prove on_day(a, epoch_day(last.on)).has(last) }
  if a.is_empty() or b.is_empty() { return }
  (a_rest, b_rest, last) = (a[..a.size - 1], b[..b.size - 1], a[a.size - 1])
  prove b[b.size - 1].on == last.on

  days_make_the_history(a_rest, b_rest)
}

proof fn counting_keeps_order(events: [Event]) {
  require is_in_order(events)
  claim is_in_order(counted(events))

  if not events.is_empty() { counting_keeps_order(events[..events.size - 1]) }
}

pub proof fn all_count_without_repeats(events: [Event]) {
  require every j in 0..events.size {
    every i in 0..j { events[i] != events[j] }
  }

  claim counted(events) == events

  if not events.is_empty() { all_count_without_repeats(events[..events.size - 1]) }
}

pub proof fn repeats_are_counted(events: [Event], event: Event) {
  require is_in_order(events)

  spec (listings, counts) = (events.count_of(event), counted(events).count_of(event))
  claim min(listings, 1) <= counts <= listings
  claim if event.kind is :opened { counts <= 1 }
  claim counts == listings or not series_of(event.kind).is_empty()

  if events.is_empty() { return }
  earlier = events[..events.size - 1]
  repeats_are_counted(earlier, event)
  last_is_latest(earlier, series_of(event.kind))
  prove events == earlier + [events[earlier.size]]
}

proof fn last_of_fewer(events: [Event], kinds: [Kind], fewer: [Kind]) {
  require every kind in fewer { kinds.has(kind) }
  claim if last_of(events, kinds) is some(last) and fewer.has(last.kind) {
    last_of(events, fewer) == last
  }

  if not events.is_empty() { last_of_fewer(events[..events.size - 1], kinds, fewer) }
}

// An ignored event was already the last of its series.
pub proof fn counting_keeps_the_last(events: [Event], kinds: [Kind]) {
  require every kind in kinds {
    series_of(kind).is_empty() or kinds.all(other => series_of(kind).has(other))
  }

  claim last_of(counted(events), kinds) == last_of(events, kinds)

  if events.is_empty() { return }
  (earlier, event) = (events[..events.size - 1], events[events.size - 1])
  counting_keeps_the_last(earlier, kinds)
  if is_ignored(earlier, event) and kinds.has(event.kind) {
    last_of_fewer(earlier, series_of(event.kind), kinds)
  }
}

pub proof fn placed_last_is_the_last_of(history: [Event], name: Text) {
  claim was_placed_last(history, name)
    == (last_of(history, [:hold_placed(name), :hold_released(name)]) is some(last)
      and last.kind == :hold_placed(name))

  if not history.is_empty() {
    placed_last_is_the_last_of(history[..history.size - 1], name)
  }
}
