part of model

// Why listing a stretch again changes no answer. Once they're sorted, the two histories differ only
// in that each day has a stretch twice running. Its second listing is all repeats, which settle
// nothing new, and it ends with the same events as the first.

// Whether two lists have the same events, and the same last one of any two kinds.
spec fn end_alike(a: [Event], b: [Event]) -> Bool {
  opaque
  (every event: Event { a.has(event) == b.has(event) }) and every x: Kind {
    every y: Kind { last_of(a, [x, y]) == last_of(b, [x, y]) }
  }
}

proof fn same_last(a: [Event], b: [Event], kinds: [Kind]) {
  require end_alike(a, b)
  claim last_of(a, kinds) == last_of(b, kinds)

  if last_of(a, kinds) is some(x) and last_of(b, kinds) is some(y) {
    last_of_fewer(a, kinds, [x.kind, y.kind])
    last_of_fewer(b, kinds, [x.kind, y.kind])
  }
}

// Whether two histories agree on all that their last events don't show.
spec fn settle_alike(a: [Event], b: [Event]) -> Bool {
  opaque
  first_contradiction(a) == first_contradiction(b)
    and (every name: Text { surplus(a, name) == surplus(b, name) })
    and if first_contradiction(a) is none { spans_on_hold(a) == spans_on_hold(b) }
}

// This is 0 unless a hold's events contradict each other.
spec fn surplus(history: [Event], name: Text) -> Int {
  unreleased(history, name) - Int(was_placed_last(history, name))
}

spec fn are_alike(a: [Event], b: [Event]) -> Bool {
  end_alike(a, b) and settle_alike(counted(a), counted(b))
}

proof fn counting_keeps_a_holds_last(events: [Event], name: Text) {
  claim was_placed_last(counted(events), name)
    == (last_of(events, series_of(:hold_placed(name))) is some(last)
      and last.kind == :hold_placed(name))
  claim last_placed(counted(events), name) == last_of(events, [:hold_placed(name)])?.on

  counting_keeps_the_last(events, series_of(:hold_placed(name)))
}

spec fn have_one_state(a: [Event], b: [Event]) -> Bool {
  (every event: Event { a.has(event) == b.has(event) })
    and last_of(a, [:closed, :reopened]) == last_of(b, [:closed, :reopened])
    and every name: Text {
      unreleased(a, name) == unreleased(b, name)
        and was_placed_last(a, name) == was_placed_last(b, name)
        and last_placed(a, name) == last_placed(b, name)
    }
}

proof fn alike_is_one_state(a: [Event], b: [Event]) {
  require are_alike(a, b)
  claim have_one_state(counted(a), counted(b))

  unfold settle_alike(counted(a), counted(b))
  same_last(a, b, [:closed, :reopened])
  counting_keeps_the_last(a, [:closed, :reopened])
  prove every name: Text {
    was_placed_last(counted(a), name) == was_placed_last(counted(b), name)
      and last_placed(counted(a), name) == last_placed(counted(b), name)
  } by {
    counting_keeps_a_holds_last(a, name)
    counting_keeps_a_holds_last(b, name)
  }
}

proof fn open_count_shows_a_hold(history: [Event]) {
  require first_contradiction(history) is none
  claim (open_count(history) > 0) == any name: Text { unreleased(history, name) > 0 }

  open_names_are_counted(history)
  if open_names(history).first() is some(name) { prove unreleased(history, name) > 0 }
}

proof fn one_more_settles_alike(a: [Event], b: [Event], event: Event) {
  require settle_alike(a, b), have_one_state(a, b)
  claim settle_alike(a + [event], b + [event])

  unfold settle_alike(a, b)
  prove conflict_with(a, event) == conflict_with(b, event)
  if first_contradiction(a) is none {
    open_count_shows_a_hold(a)
    open_count_shows_a_hold(b)
    prove spans_on_hold(a + [event]) == spans_on_hold(b + [event])
  }

  unfold settle_alike(a + [event], b + [event])
}

proof fn one_more_ends_alike(a: [Event], b: [Event], event: Event) {
  require end_alike(a, b)
  claim end_alike(a + [event], b + [event]) and is_ignored(a, event) == is_ignored(b, event)

  same_last(a, b, series_of(event.kind))
}

proof fn what_follows_keeps_them_alike(a: [Event], b: [Event], rest: [Event]) {
  require are_alike(a, b)
  claim are_alike(a + rest, b + rest)

  event = rest.last() else return
  most = rest[..rest.size - 1]
  what_follows_keeps_them_alike(a, b, most)
  alike_is_one_state(a + most, b + most)
  one_more_ends_alike(a + most, b + most, event)
  one_more_settles_alike(counted(a + most), counted(b + most), event)
}

// A repeat is no contradiction, and adds no day on hold.
proof fn a_repeat_settles_nothing(history: [Event], event: Event) {
  require is_in_order(history), history.has(event), not is_ignored(history, event)
  require every each in history { epoch_day(each.on) <= epoch_day(event.on) }
  claim settle_alike(history, history + [event])

  last_is_latest(history, series_of(event.kind))
  last_is_latest(history, [:closed, :reopened])
  if event.kind is :hold_placed(name) | :hold_released(name) {
    placed_last_is_the_last_of(history, name)
    prove was_placed_last(history, name) == (event.kind is :hold_released(_))
    prove history.has(Event { on: event.on, kind: :hold_released(name) })
  }

  if first_contradiction(history) is none {
    placings_and_releases_alternate(history)
    prove conflict_with(history, event) is none
    spans_reach_every_release(history)
    spans_have_the_days_on_hold(history, 0)
  }
}

proof fn repeats_settle_nothing(events: [Event], repeats: [Event], day: Int) {
  require is_in_order(events), every event in events { epoch_day(event.on) <= day }
  require every event in repeats { epoch_day(event.on) == day and events.has(event) }
  claim settle_alike(counted(events), counted(events + repeats))

  unfold settle_alike(counted(events), counted(events + repeats))
  event = repeats.last() else return
  most = repeats[..repeats.size - 1]
  history = counted(events + most)
  repeats_settle_nothing(events, most, day)
  if is_ignored(events + most, event) { return }
  counting_keeps_order(events + most)
  counting_keeps_the_last(events + most, series_of(event.kind))
  a_repeat_settles_nothing(history, event)
  unfold settle_alike(history, history + [event])
}

proof fn last_of_both(a: [Event], b: [Event], kinds: [Kind]) {
  claim last_of(a + b, kinds) == (last_of(b, kinds) else last_of(a, kinds))

  if not b.is_empty() { last_of_both(a, b[..b.size - 1], kinds) }
}

proof fn one_days_stretch_may_come_twice(before: [Event], stretch: [Event], day: Int) {
  require is_in_order(before), every event in before { epoch_day(event.on) <= day }
  require every event in stretch { epoch_day(event.on) == day }
  claim are_alike(before + stretch, before + stretch + stretch)

  repeats_settle_nothing(before + stretch, stretch, day)
  prove every x: Kind {
    every y: Kind {
      last_of(before + stretch, [x, y]) == last_of(before + stretch + stretch, [x, y])
    }
  } by {
    last_of_both(before, stretch, [x, y])
  }
}

// The events up to a day, sorted a day at a time.
spec fn through(events: [Event], day: Int) -> List<Event> {
  decreases day - before_calendar
  claim is_in_order(result) and every event in result { epoch_day(event.on) <= day }

  if day <= before_calendar { [] } else { through(events, day - 1) + on_day(events, day) }
}

proof fn through_keeps_each_day(events: [Event], last: Int, day: Int) {
  decreases last - before_calendar
  claim on_day(through(events, last), day) == if day <= last { on_day(events, day) } else { [] }

  if last <= before_calendar {
    if day <= last { filter_none(events, event => epoch_day(event.on) == day) }
    return
  }

  through_keeps_each_day(events, last - 1, day)
  filter_join(through(events, last - 1), on_day(events, last), event => epoch_day(event.on) == day)
}

proof fn sorting_goes_day_by_day(events: [Event], last: Int) {
  require last >= past_calendar
  claim by_date(events) == through(events, last)

  prove every event in events { epoch_day(event.on) <= last }

  by_date_has_the_events(events)
  prove every day: Int {
    on_day(by_date(events), day) == on_day(through(events, last), day)
  } by {
    sorting_keeps_each_day(events, day)
    through_keeps_each_day(events, last, day)
  }

  days_make_the_history(by_date(events), through(events, last))
}

proof fn days_join(a: [Event], b: [Event], day: Int) {
  claim on_day(a + b, day) == on_day(a, day) + on_day(b, day)
}

proof fn each_days_stretch_may_come_twice(
  before: [Event],
  stretch: [Event],
  after: [Event],
  day: Int,
) {
  decreases day - before_calendar

  spec (once, twice) = (before + stretch + after, before + stretch + stretch + after)
  claim are_alike(through(once, day), through(twice, day))

  if day <= before_calendar { return }

  each_days_stretch_may_come_twice(before, stretch, after, day - 1)
  (a, b) = (through(once, day - 1), through(twice, day - 1))
  (early, own, late) = (on_day(before, day), on_day(stretch, day), on_day(after, day))

  // The two stay alike up to this day's stretch, through its second listing, and after it.
  what_follows_keeps_them_alike(a, b, early)
  what_follows_keeps_them_alike(a + early, b + early, own)
  one_days_stretch_may_come_twice(b + early, own, day)
  what_follows_keeps_them_alike(a + early + own, b + early + own + own, late)
  days_join(before, stretch, day)
  days_join(before + stretch, stretch, day)
  days_join(before + stretch + stretch, after, day)
}

// Without a contradiction, the opening that counts comes before all else that a rule can see.
proof fn only_an_opening_may_move(events: [Event], kinds: [Kind]) {
  require first_contradiction(counted(events)) is none, kinds.all(kind => not is_hold(kind))

  spec opening = if kinds.has(:opened) { last_of(events, [:opened]) } else { none }
  claim last_of(counted(events), kinds)
    == (last_of(events, kinds.filter(kind => kind is not :opened)) else opening)

  if not events.is_empty() { only_an_opening_may_move(events[..events.size - 1], kinds) }
}

proof fn rules_see_alike(a: [Event], b: [Event], kinds: [Kind]) {
  require end_alike(a, b), kinds.all(kind => not is_hold(kind))
  require first_contradiction(counted(a)) is none, first_contradiction(counted(b)) is none
  claim last_of(counted(a), kinds) == last_of(counted(b), kinds)

  same_last(a, b, [:opened])
  only_an_opening_may_move(a, kinds)
  only_an_opening_may_move(b, kinds)
}

proof fn alike_has_one_ruling(rule: Rule, a: File, b: File) {
  require is_well_formed(rule), a.class == b.class, are_alike(by_date(a.events), by_date(b.events))
  require first_contradiction(a.history()) is none
  claim ruling(rule, a) == ruling(rule, b)

  (one, other) = (by_date(a.events), by_date(b.events))
  prove a.history() == counted(one) and b.history() == counted(other)
  unfold settle_alike(counted(one), counted(other))
  rules_see_alike(one, other, [:closed, :reopened])
  rules_see_alike(one, other, rule.only_if)
  rules_see_alike(one, other, rule.starts_on)
  rules_see_alike(one, other, stops_of(rule))
  rules_see_alike(one, other, rule.starts_on + stops_of(rule))
  rules_see_alike(one, other, rule.starts_on + rule.restarts_on)
  unfold ruling(rule, a)
  unfold ruling(rule, b)
}

proof fn alike_has_one_longest(policy: [Rule], a: File, b: File) {
  require policy.all(rule => is_well_formed(rule)), first_contradiction(a.history()) is none
  require a.class == b.class, are_alike(by_date(a.events), by_date(b.events))
  claim longest(policy, a) == longest(policy, b)

  rule = policy.last() else return
  alike_has_one_longest(policy[..policy.size - 1], a, b)
  alike_has_one_ruling(rule, a, b)
}

proof fn one_state_has_one_list_of_holds(a: [Event], b: [Event]) {
  require have_one_state(a, b)
  claim open_holds(a) == open_holds(b) and has_open_hold(a) == has_open_hold(b)

  open_holds_are_the_open_ones(a)
  open_holds_have_one_order(open_holds(a), b)
}

proof fn alike_has_one_answer(policy: [Rule], a: File, b: File) {
  require policy.all(rule => is_well_formed(rule))
  require a.class == b.class, are_alike(by_date(a.events), by_date(b.events))
  claim answer(policy, a) == answer(policy, b)

  alike_is_one_state(by_date(a.events), by_date(b.events))
  one_state_has_one_list_of_holds(a.history(), b.history())
  if first_contradiction(a.history()) is none { alike_has_one_longest(policy, a, b) }
}

pub proof fn a_stretch_may_come_twice(policy: [Rule], a: File, b: File, first: Int, end: Int) {
  require policy.all(rule => is_well_formed(rule)), 0 <= first <= end <= a.events.size
  require a.class == b.class, b.events == a.events[..end] + a.events[first..]
  claim answer(policy, a) == answer(policy, b)

  (before, stretch, after) = (a.events[..first], a.events[first..end], a.events[end..])
  each_days_stretch_may_come_twice(before, stretch, after, past_calendar)
  sorting_goes_day_by_day(a.events, past_calendar)  // Those days make up each sorted history.
  sorting_goes_day_by_day(b.events, past_calendar)
  alike_has_one_answer(policy, a, b)
}
