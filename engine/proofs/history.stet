part of model

// Why repeats may be dropped before or after sorting. Both work on each day by itself.

spec fn on_day(events: [Event], day: Date) -> List<Event> {
  events.filter(event => event.on == day)
}

pub proof fn by_date_has_the_events(events: [Event]) {
  claim is_permutation(by_date(events), events) and is_in_order(by_date(events))

  days = events.map(event => epoch_day(event.on))
  order.is_stable(days)
  prove range_list(0, days.size).map(at => events[at]) == events
}

pub proof fn history_has_the_events(file: File) {
  claim every event: Event { file.history().has(event) == file.events.has(event) }
  claim is_in_order(file.history())

  kept = without_repeats(file.events, file.events)
  by_date_has_the_events(kept)
}

// The last event goes in ahead of just those that are on later days.
proof fn one_more_by_date(events: [Event]) {
  require not events.is_empty()

  spec (sorted, event) = (by_date(events[..events.size - 1]), events[events.size - 1])
  spec at = place_of_last(events)
  claim by_date(events) == sorted[..at] + [event] + sorted[at..]
  claim every later in at..sorted.size { sorted[later].on != event.on }
}

spec fn place_of_last(events: [Event]) -> Int {
  require not events.is_empty()

  days = events.map(each => epoch_day(each.on))
  order.place_for(days, order.of(days[..days.size - 1]), days.size - 1)
}

proof fn sorting_keeps_each_day(events: [Event], day: Date) {
  claim on_day(by_date(events), day) == on_day(events, day)

  if events.is_empty() { return }
  (earlier, event) = (events[..events.size - 1], events[events.size - 1])
  (sorted, at) = (by_date(earlier), place_of_last(events))
  sorting_keeps_each_day(earlier, day)
  one_more_by_date(events)
  filter_join(sorted[..at], sorted[at..], each => each.on == day)
  filter_join(sorted[..at] + [event], sorted[at..], each => each.on == day)
  if event.on == day { filter_none(sorted[at..], each => each.on == day) }
}

proof fn days_make_the_history(a: [Event], b: [Event]) {
  require is_in_order(a), is_in_order(b), every day: Date { on_day(a, day) == on_day(b, day) }
  claim a == b

  if a.last() is some(last) { prove on_day(b, last.on).has(last) }
  if b.last() is some(last) { prove on_day(a, last.on).has(last) }
  if a.is_empty() or b.is_empty() { return }
  (a_rest, b_rest, last) = (a[..a.size - 1], b[..b.size - 1], a[a.size - 1])
  prove b[b.size - 1].on == last.on

  days_make_the_history(a_rest, b_rest)
}

proof fn only_its_day_undoes_it(events: [Event], event: Event) {
  claim is_undone(on_day(events, event.on), event) == is_undone(events, event)

  if events.is_empty() { return }
  earlier = events[..events.size - 1]
  only_its_day_undoes_it(earlier, event)
}

proof fn sorting_keeps_the_last_word(events: [Event], event: Event) {
  claim has_last_word(by_date(events), event) == has_last_word(events, event)

  by_date_has_the_events(events)
  sorting_keeps_each_day(events, event.on)
  only_its_day_undoes_it(events, event)
}

proof fn repeats_go_day_by_day(events: [Event], whole: [Event], day: Date) {
  claim on_day(without_repeats(events, whole), day) == without_repeats(on_day(events, day), whole)

  if events.is_empty() { return }
  (earlier, event) = (events[..events.size - 1], events[events.size - 1])
  repeats_go_day_by_day(earlier, whole, day)
  only_its_day_undoes_it(without_repeats(earlier, whole), event)
  prove events == earlier + [event]
}

proof fn dropping_repeats_keeps_order(events: [Event], whole: [Event]) {
  require is_in_order(events)
  claim is_in_order(without_repeats(events, whole))

  if not events.is_empty() {
    dropping_repeats_keeps_order(events[..events.size - 1], whole)
  }
}

pub proof fn sorting_may_come_first(file: File) {
  spec sorted = by_date(file.events)
  claim is_in_order(sorted) and file.history() == without_repeats(sorted, sorted)

  (events, kept) = (file.events, without_repeats(file.events, file.events))
  by_date_has_the_events(events)
  prove every event: Event { has_last_word(sorted, event) == has_last_word(events, event) } by {
    sorting_keeps_the_last_word(events, event)
  }

  dropping_repeats_keeps_order(sorted, events)
  prove every day: Date {
    on_day(by_date(kept), day) == on_day(without_repeats(sorted, events), day)
  } by {
    // Either way, a day has its own events as they were listed, less their repeats.
    sorting_keeps_each_day(kept, day)
    repeats_go_day_by_day(events, events, day)
    sorting_keeps_each_day(events, day)
    repeats_go_day_by_day(sorted, events, day)
  }

  days_make_the_history(by_date(kept), without_repeats(sorted, events))
}

pub proof fn all_count_without_repeats(events: [Event], whole: [Event]) {
  require every j in 0..events.size {
    every i in 0..j { events[i] != events[j] }
  }

  claim without_repeats(events, whole) == events

  if not events.is_empty() { all_count_without_repeats(events[..events.size - 1], whole) }
}

// A placing or a reopening that has the last word as the events were listed has it in the history.
pub proof fn the_last_word_counts(file: File, event: Event, undoing: Kind) {
  require file.events.has(event), has_last_word(file.events, event), undoes(undoing, event.kind)
  claim last_of(file.history(), [event.kind, undoing]) == event

  kept = without_repeats(file.events, file.events)
  last_word_is_not_left_undone(file.events, file.events, event)
  prove has_last_word(kept, event)
  sorting_keeps_the_last_word(kept, event)
  last_word_is_last(file.history(), event, undoing)
}

proof fn last_word_is_not_left_undone(events: [Event], whole: [Event], event: Event) {
  require has_last_word(whole, event), not is_undone(events, event)
  claim not is_undone(without_repeats(events, whole), event)

  if events.last() is some(last) and last != event {
    last_word_is_not_left_undone(events[..events.size - 1], whole, event)
  }
}

proof fn last_word_is_last(history: [Event], event: Event, undoing: Kind) {
  require is_in_order(history), history.has(event), has_last_word(history, event)
  require undoes(undoing, event.kind)
  claim last_of(history, [event.kind, undoing]) == event

  if history[history.size - 1] != event {
    last_word_is_last(history[..history.size - 1], event, undoing)
  }
}

proof fn nothing_undoes_it(events: [Event], event: Event) {
  require every each in events { each.on != event.on or not undoes(each.kind, event.kind) }
  claim not is_undone(events, event)

  if not events.is_empty() { nothing_undoes_it(events[..events.size - 1], event) }
}

pub proof fn repeats_are_dropped(events: [Event], whole: [Event], event: Event) {
  claim without_repeats(events, whole).count_of(event) == Int(events.has(event))
    or (event.kind is :hold_placed(_) | :reopened and has_last_word(whole, event))

  if events.is_empty() { return }
  earlier = events[..events.size - 1]
  repeats_are_dropped(earlier, whole, event)
  if event.kind is not (:hold_placed(_) | :reopened) {
    nothing_undoes_it(without_repeats(earlier, whole), event)
  }
}

// Only what follows an event's last listing can leave it undone.
proof fn earlier_listings_undo_nothing(earlier: [Event], events: [Event], event: Event) {
  claim is_undone(earlier + events, event)
    == (is_undone(events, event) or (not events.has(event) and is_undone(earlier, event)))

  if events.is_empty() { return }
  earlier_listings_undo_nothing(earlier, events[..events.size - 1], event)
}

proof fn second_listing_adds_nothing(events: [Event], size: Int) {
  require 0 <= size <= events.size
  decreases size
  claim without_repeats(events + events[..size], events) == without_repeats(events, events)

  if size == 0 { return }
  event = events[size - 1]
  second_listing_adds_nothing(events, size - 1)
  if has_last_word(events, event) { last_word_is_not_left_undone(events, events, event) }
}

pub proof fn twice_over_is_one_history(file: File) {
  claim File { ..file, events: file.events + file.events }.history() == file.history()

  (once, twice) = (file.events, file.events + file.events)
  prove every event: Event { has_last_word(twice, event) == has_last_word(once, event) } by {
    earlier_listings_undo_nothing(once, once, event)
  }

  second_listing_adds_nothing(once, once.size)
}

pub proof fn one_history_has_one_answer(policy: [Rule], a: File, b: File) {
  require a.class == b.class, a.history() == b.history()
  claim longest(policy, a) == longest(policy, b) and answer(policy, a) == answer(policy, b)

  if policy.last() is some(rule) {
    one_history_has_one_answer(policy[..policy.size - 1], a, b)
    prove ruling(rule, a) == ruling(rule, b)
  }
}

pub proof fn placed_last_is_the_last_of(history: [Event], name: Text) {
  claim was_placed_last(history, name)
    == (last_of(history, [:hold_placed(name), :hold_released(name)]) is some(last)
      and last.kind == :hold_placed(name))

  if not history.is_empty() {
    placed_last_is_the_last_of(history[..history.size - 1], name)
  }
}

pub proof fn reopened_last_is_not_closed(history: [Event]) {
  require first_contradiction(history) is none
  require last_of(history, [:reopened, :closed]) is some(last) and last.kind is :reopened
  claim not is_closed(history)

  prove last_of(history, [:reopened, :closed]) == last_of(history, [:closed, :reopened])

  closures_and_reopenings_alternate(history)
}
