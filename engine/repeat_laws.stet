// The rules for repeats, stated about the calls that a user makes, as laws.stet does for the rest.

import time { Date }
import ./history { Event, Kind }
import ./laws
import ./model { File }
import ./order
import ./rules { Rule }
import ./schedule { Schedule }

// Any of an archive's files may have a stretch twice, and links may lead to them.
pub proof fn listing_a_stretch_again_changes_nothing(once: Schedule, twice: Schedule, file: Size) {
  require once.policy == twice.policy, once.archive.links == twice.archive.links
  require file < once.archive.size(), once.archive.size() == twice.archive.size()
  require every at, given in once.archive.files {
    has_stretch_twice(twice.archive.files[at], given)
  }

  claim if once.date(file) returns one and twice.date(file) returns other { one == other }
  claim if once.verdict(file) returns one and twice.verdict(file) returns other { one == other }

  prove every at, given in once.archive.files {
    model.answer(once.policy, given) == model.answer(once.policy, twice.archive.files[at])
  } by {
    stretch_changes_no_answer(once.policy, given, twice.archive.files[at])
  }

  prove once.own_answers() == twice.own_answers()
  prove once.finding(file) == twice.finding(file)
}

// The stretch may be empty, or the whole history. It's where two extracts overlap, if the older one
// stops at `end` and the newer begins at `first`.
spec fn has_stretch_twice(twice: File, once: File) -> Bool {
  twice.class == once.class and any end in 0..once.events.size + 1 {
    any first in 0..end + 1 { twice.events == once.events[..end] + once.events[first..] }
  }
}

proof fn stretch_changes_no_answer(policy: [Rule], once: File, twice: File) {
  require policy.all(rule => model.is_well_formed(rule)), has_stretch_twice(twice, once)
  claim model.answer(policy, once) == model.answer(policy, twice)

  prove every end in 0..once.events.size + 1 {
    every first in 0..end + 1 {
      if twice.events == once.events[..end] + once.events[first..] {
        model.answer(policy, once) == model.answer(policy, twice)
      }
    }
  } by {
    model.a_stretch_may_come_twice(policy, once, twice, first, end)
  }
}

// Whether no event contradicts those before it, with each listing taken for an event of its own.
spec fn is_sound(events: [Event]) -> Bool {
  event = events.last() else return true
  earlier = events[..events.size - 1]
  closures =
    earlier.count(each => each.kind is :closed) - earlier.count(each => each.kind is :reopened)
  is_sound(earlier) and match event.kind {
    :opened => earlier.all(each => model.is_hold(each.kind))
    :closed => closures <= 0
    :reopened => closures > 0
    :hold_placed(name) => model.unreleased(earlier, name) <= 0
    :hold_released(name) => model.unreleased(earlier, name) > 0
    :complaint | :other(_) => true
  }
}

// Nothing that could really have happened is lost, or taken for a contradiction.
pub proof fn in_a_sound_history_every_listing_counts(file: File) {
  require is_sound(model.by_date(file.events))
  claim file.history() == model.by_date(file.events)
  claim model.first_contradiction(file.history()) is none

  sound_events_all_count(model.by_date(file.events))
}

proof fn sound_events_all_count(events: [Event]) {
  require is_sound(events)
  claim model.counted(events) == events and model.first_contradiction(events) is none
  claim events.count(each => each.kind is :closed) - events.count(each => each.kind is :reopened)
    == Int(model.is_closed(events))

  if events.is_empty() { return }
  (earlier, event) = (events[..events.size - 1], events[events.size - 1])
  sound_events_all_count(earlier)
  model.placings_and_releases_alternate(earlier)
  if event.kind is :hold_placed(name) | :hold_released(name) {
    model.placed_last_is_the_last_of(earlier, name)
  }
}

// The rest of the model reads only this history.
pub proof fn with_no_repeats_every_event_counts(file: File) {
  require every j in 0..file.events.size {
    every i in 0..j { file.events[i] != file.events[j] }
  }

  claim file.history() == model.by_date(file.events) and is_permutation(file.history(), file.events)

  model.all_count_without_repeats(model.by_date(file.events))
  model.by_date_has_the_events(file.events)
}

// Only an opening, a placing or a release may count less often than it's listed.
pub proof fn every_event_counts(file: File, event: Event) {
  spec (listings, counts) = (file.events.count_of(event), file.history().count_of(event))
  claim min(listings, 1) <= counts <= listings
  claim if event.kind is :opened { counts <= 1 }
  claim counts == listings or event.kind is :opened | :hold_placed(_) | :hold_released(_)

  model.by_date_has_the_events(file.events)
  model.repeats_are_counted(model.by_date(file.events), event)
}

// Whether every event of this kind happened before the one that's listed at `at`.
spec fn all_precede(events: [Event], kind: Kind, at: Int) -> Bool {
  require 0 <= at < events.size

  every other, event in events {
    event.kind != kind or event.on < events[at].on or (event.on == events[at].on and other < at)
  }
}

proof fn sorting_keeps_it_last(events: [Event], at: Int, undoing: Kind, kinds: [Kind]) {
  require 0 <= at < events.size, all_precede(events, undoing, at)
  require kinds.has(events[at].kind), kinds.all(kind => kind == events[at].kind or kind == undoing)
  claim model.last_of(model.by_date(events), kinds) is some(last) and last.kind == events[at].kind

  days = events.map(event => time.epoch_day(event.on))
  order.is_stable(days)
  order.range_has_each_once(events.size, at)
  place = order.of(days).find(at) else return
  unfold model.by_date(events)
  nothing_later_undoes_it(model.by_date(events), place, kinds)
}

proof fn nothing_later_undoes_it(events: [Event], at: Int, kinds: [Kind]) {
  require 0 <= at < events.size, kinds.has(events[at].kind)
  require every later in at..events.size {
    events[later].kind == events[at].kind or not kinds.has(events[later].kind)
  }

  claim model.last_of(events, kinds) is some(last) and last.kind == events[at].kind

  if at < events.size - 1 {
    nothing_later_undoes_it(events[..events.size - 1], at, kinds)
  }
}

// This is about the events as they were listed, so it holds whichever of them are repeats.
pub proof fn a_hold_that_was_placed_last_keeps_its_file(
  schedule: Schedule,
  file: Size,
  hold: Text,
  at: Size,
  today: Date,
) {
  require file < schedule.archive.size()

  spec given = schedule.archive.files[file]

  require at < given.events.size, given.events[at].kind == :hold_placed(hold)
  require all_precede(given.events, :hold_released(hold), at)

  claim if schedule.date(file) returns date { date is none }
  claim if schedule.eligible(today) returns files { not files.has(file) }
  claim if schedule.verdict(file) returns verdict {
    match verdict {
      :held(holds) => holds.any(each => each.name == hold)
      :review(:contradiction(found), _) => found.holds.any(each => each.name == hold)
      else => false
    }
  }

  history = given.history()
  kinds = model.series_of(:hold_placed(hold))
  sorting_keeps_it_last(given.events, at, :hold_released(hold), kinds)
  model.counting_keeps_the_last(model.by_date(given.events), kinds)
  unfold given.history()
  model.placed_last_is_the_last_of(history, hold)
  model.open_holds_have_the_open_names(history)
  if model.first_contradiction(history) is none {
    model.placings_and_releases_alternate(history)
    prove model.has_open_hold(history) by { unfold model.has_open_hold(history) }
  }

  unfold model.answer(schedule.policy, given)
}

// This too is about the events as they were listed.
pub proof fn a_rule_on_closure_keeps_a_file_that_was_reopened_last(
  schedule: Schedule,
  file: Size,
  rule: Size,
  at: Size,
) {
  require file < schedule.archive.size(), rule < schedule.policy.size

  spec given = schedule.archive.files[file]

  require laws.applies(schedule.policy[rule], given), schedule.policy[rule].starts_on.has(:closed)
  require at < given.events.size, given.events[at].kind is :reopened
  require all_precede(given.events, :closed, at)

  claim schedule.date(file) is none

  sorting_keeps_it_last(given.events, at, :closed, [:closed, :reopened])
  model.counting_keeps_the_last(model.by_date(given.events), [:closed, :reopened])
  laws.the_latest_date_wins(schedule, file, rule)
}
