// The rules for repeats, stated about the calls that a user makes, as laws.stet does for the rest.

import time { Date }
import ./history { Event, Kind }
import ./laws
import ./model { File }
import ./schedule { Schedule }

// Any of an archive's files may be listed twice over, and links may lead to them.
pub proof fn listing_histories_twice_changes_nothing(once: Schedule, twice: Schedule, file: Size) {
  require once.policy == twice.policy, once.archive.links == twice.archive.links
  require file < once.archive.size(), once.archive.size() == twice.archive.size()
  require every at, given in once.archive.files {
    twice.archive.files[at] == given or twice.archive.files[at] == twice_over(given)
  }

  claim if once.date(file) returns one and twice.date(file) returns other { one == other }
  claim if once.verdict(file) returns one and twice.verdict(file) returns other { one == other }

  prove every at, given in once.archive.files {
    model.answer(once.policy, given) == model.answer(once.policy, twice.archive.files[at])
  } by {
    model.twice_over_is_one_history(given)
    model.one_history_has_one_answer(once.policy, given, twice_over(given))
  }

  prove once.own_answers() == twice.own_answers()
  prove once.finding(file) == twice.finding(file)
}

spec fn twice_over(file: File) -> File { File { ..file, events: file.events + file.events } }

// Whether no event contradicts those before it, with each listing taken for an event of its own.
spec fn is_sound(events: [Event]) -> Bool {
  event = events.last() else return true
  earlier = events[..events.size - 1]
  closures =
    earlier.count(each => each.kind is :closed) - earlier.count(each => each.kind is :reopened)
  is_sound(earlier) and match event.kind {
    :opened => earlier.all(each => model.is_hold(each.kind))
    :closed => closures <= 0
    :reopened => closures > 0
    :hold_placed(name) => model.unreleased(earlier, name) <= 0
    :hold_released(name) => model.unreleased(earlier, name) > 0
    :complaint | :other(_) => true
  }
}

// Nothing that could really have happened is lost, or taken for a contradiction.
pub proof fn in_a_sound_history_every_listing_counts(file: File) {
  require is_sound(model.by_date(file.events))
  claim file.history() == model.by_date(file.events)
  claim model.first_contradiction(file.history()) is none
}

// The rest of the model reads only this history, which is all that it was before repeats were
// ignored.
pub proof fn with_no_repeats_every_event_counts(file: File) {
  require every j in 0..file.events.size {
    every i in 0..j { file.events[i] != file.events[j] }
  }

  claim file.history() == model.by_date(file.events) and is_permutation(file.history(), file.events)

  model.all_count_without_repeats(file.events, file.events)
  model.by_date_has_the_events(file.events)
}

// The exception is only for a placing or a reopening that nothing undoes afterward.
pub proof fn an_event_counts_once(file: File, event: Event) {
  require file.events.has(event)
  claim file.history().count_of(event) == 1
    or (event.kind is :hold_placed(_) | :reopened and model.has_last_word(file.events, event))

  model.repeats_are_dropped(file.events, file.events, event)
  model.by_date_has_the_events(model.without_repeats(file.events, file.events))
}

// Whether every event of this kind happened before the one that's listed at `at`.
spec fn all_precede(events: [Event], kind: Kind, at: Int) -> Bool {
  require 0 <= at < events.size

  every other, event in events {
    event.kind != kind or event.on < events[at].on or (event.on == events[at].on and other < at)
  }
}

// Returns the latest event of that kind, which is the one that has the last word.
spec fn latest_like(events: [Event], first: Event) -> Event {
  claim result.kind == first.kind and first.on <= result.on
  claim result == first or events.has(result)
  claim every event in events { event.kind != first.kind or event.on <= result.on }

  event = events.last() else return first
  earlier = latest_like(events[..events.size - 1], first)
  if event.kind == first.kind and earlier.on < event.on { event } else { earlier }
}

proof fn is_last_in_history(file: File, at: Int, undoing: Kind) {
  require 0 <= at < file.events.size, all_precede(file.events, undoing, at)

  spec kind = file.events[at].kind

  require model.undoes(undoing, kind)

  claim model.last_of(file.history(), [kind, undoing]) is some(last) and last.kind == kind

  latest = latest_like(file.events, file.events[at])
  is_not_undone(file.events, at, latest, undoing)
  model.the_last_word_counts(file, latest, undoing)
}

proof fn is_not_undone(events: [Event], at: Int, latest: Event, undoing: Kind) {
  require 0 <= at < events.size, all_precede(events, undoing, at)
  require latest.kind == events[at].kind, events[at].on <= latest.on
  require model.undoes(undoing, latest.kind)
  claim not model.is_undone(events, latest)

  if at < events.size - 1 {
    is_not_undone(events[..events.size - 1], at, latest, undoing)
  }
}

// This is about the events as they were listed, so it holds whichever of them are repeats.
pub proof fn a_hold_that_was_placed_last_keeps_its_file(
  schedule: Schedule,
  file: Size,
  hold: Text,
  at: Size,
  today: Date,
) {
  require file < schedule.archive.size()

  spec given = schedule.archive.files[file]

  require at < given.events.size, given.events[at].kind == :hold_placed(hold)
  require all_precede(given.events, :hold_released(hold), at)

  claim if schedule.date(file) returns date { date is none }
  claim if schedule.eligible(today) returns files { not files.has(file) }
  claim if schedule.verdict(file) returns verdict {
    match verdict {
      :held(holds) => holds.any(each => each.name == hold)
      :review(:contradiction(found), _) => found.holds.any(each => each.name == hold)
      else => false
    }
  }

  history = given.history()
  is_last_in_history(given, at, :hold_released(hold))
  model.placed_last_is_the_last_of(history, hold)
  model.open_holds_have_the_open_names(history)
  if model.first_contradiction(history) is none {
    model.placings_and_releases_alternate(history)
    prove model.has_open_hold(history) by { unfold model.has_open_hold(history) }
  }

  unfold model.answer(schedule.policy, given)
}

// This too is about the events as they were listed.
pub proof fn a_rule_on_closure_keeps_a_file_that_was_reopened_last(
  schedule: Schedule,
  file: Size,
  rule: Size,
  at: Size,
) {
  require file < schedule.archive.size(), rule < schedule.policy.size

  spec given = schedule.archive.files[file]

  require laws.applies(schedule.policy[rule], given), schedule.policy[rule].starts_on.has(:closed)
  require at < given.events.size, given.events[at].kind is :reopened
  require all_precede(given.events, :closed, at)

  claim schedule.date(file) is none

  history = given.history()
  is_last_in_history(given, at, :closed)
  if model.first_contradiction(history) is none {
    model.reopened_last_is_not_closed(history)
    laws.a_rule_on_closure_keeps_an_open_file(schedule, file, rule)
  }
}
