// The rules that must always hold, stated about the calls that a user makes. They follow from each
// call's claim that it gives the model's answer, but they say what must never happen, so a mistake
// that the code and the model shared would show here.
//
// `archive.files` has each file as it was given to `add`, and `schedule.policy` has the rules that
// were given to `Schedule.new` or `compare`. Those accept only rules that are well formed. A law
// that counts events counts those in the file's `history`, since some repeats are ignored.
//
// A law says that its `claim` lines are true whenever its `require` lines are. Any lines after
// those are only its proof. Its terms are defined in this file or in model.stet.

part proofs/laws

import time { Date, epoch_day }
import ./archive { Archive }
import ./calendar
import ./history { Event, Kind }
import ./link_model
import ./model { File }
import ./order
import ./rules { Rule }
import ./schedule { Schedule }

spec fn file_in(schedule: Schedule, file: Size) -> File {
  require file < schedule.archive.size()

  schedule.archive.files[file]
}

pub proof fn date_and_verdict_agree(schedule: Schedule, file: Size) {
  require file < schedule.archive.size()
  claim if schedule.date(file) returns date and schedule.verdict(file) returns verdict {
    date == verdict.date()
  }
}

pub proof fn eligible_files_are_those_whose_date_has_come(
  schedule: Schedule,
  file: Size,
  today: Date,
) {
  require file < schedule.archive.size()
  claim if schedule.eligible(today) returns files and schedule.date(file) returns date {
    files.has(file) == (date is some(day) and day <= today)
  }
}

// A hold can be open in either of two ways, so each has a law. This is for one that was placed more
// often than released, even if a release came last. It's true whatever the rules are, and whatever
// became of the file's other holds.
pub proof fn an_open_hold_keeps_its_file(schedule: Schedule, file: Size, hold: Text, today: Date) {
  require file < schedule.archive.size()

  spec events = file_in(schedule, file).history()

  require events.count(event => event.kind == :hold_placed(hold))
    > events.count(event => event.kind == :hold_released(hold))

  claim if schedule.date(file) returns date { date is none }
  claim if schedule.verdict(file) returns verdict {
    verdict is :held(_) | :review(:contradiction(_), _)
  }

  claim if schedule.eligible(today) returns files { not files.has(file) }

  prove model.unreleased(events, hold) > 0
  count_range(events, event => event.kind == :hold_placed(hold))
  unfold model.has_open_hold(events)
}

// This one is for a hold whose latest event is a placing, even if it was released just as often. It
// goes by the events as they were listed, so it would also catch a model that ignored the wrong
// repeat.
pub proof fn a_hold_that_was_placed_last_keeps_its_file(
  schedule: Schedule,
  file: Size,
  hold: Text,
  at: Size,
  today: Date,
) {
  require file < schedule.archive.size()

  spec given = file_in(schedule, file)

  require at < given.events.size, given.events[at].kind == :hold_placed(hold)
  require all_precede(given.events, :hold_released(hold), at)

  claim if schedule.date(file) returns date { date is none }
  claim if schedule.eligible(today) returns files { not files.has(file) }
  claim if schedule.verdict(file) returns verdict {
    match verdict {
      :held(holds) => holds.any(each => each.name == hold)
      :review(:contradiction(found), _) => found.holds.any(each => each.name == hold)
      else => false
    }
  }

  history = given.history()
  kinds = model.series_of(:hold_placed(hold))
  sorting_keeps_it_last(given.events, at, :hold_released(hold), kinds)
  model.counting_keeps_the_last(model.by_date(given.events), kinds)
  unfold given.history()
  model.placed_last_is_the_last_of(history, hold)
  model.open_holds_have_the_open_names(history)
  if model.first_contradiction(history) is none {
    model.placings_and_releases_alternate(history)
    prove model.has_open_hold(history) by { unfold model.has_open_hold(history) }
  }

  unfold model.answer(schedule.policy, given)
}

// Whether every event of this kind happened before the one that's listed at `at`.
spec fn all_precede(events: [Event], kind: Kind, at: Int) -> Bool {
  require 0 <= at < events.size

  every other, event in events {
    event.kind != kind or event.on < events[at].on or (event.on == events[at].on and other < at)
  }
}

pub proof fn a_held_verdict_lists_just_the_open_holds(schedule: Schedule, file: Size) {
  require file < schedule.archive.size()

  spec given = file_in(schedule, file)
  claim if schedule.verdict(file) is :held(holds) {
    model.are_oldest_first(holds)
      and (every hold in holds { model.last_placed(given.history(), hold.name) == hold.since })
      and every name: Text {
        holds.any(hold => hold.name == name) == (model.unreleased(given.history(), name) > 0)
      }
  }

  history = given.history()
  unfold model.answer(schedule.policy, given)
  if model.first_contradiction(history) is none {
    model.open_holds_are_the_open_ones(history)
    model.open_holds_have_the_open_names(history)
    model.placings_and_releases_alternate(history)
  }
}

// Whatever the contradiction is, and wherever it comes in the history.
pub proof fn a_review_lists_just_the_open_holds(schedule: Schedule, file: Size) {
  require file < schedule.archive.size()

  spec given = file_in(schedule, file)
  claim if schedule.verdict(file) returns verdict and verdict is :review(:contradiction(found), _) {
    model.are_oldest_first(found.holds)
      and (every hold in found.holds {
        model.last_placed(given.history(), hold.name) == hold.since
      })
      and every name: Text {
        found.holds.any(hold => hold.name == name)
          == (model.unreleased(given.history(), name) > 0
            or model.was_placed_last(given.history(), name))
      }
  }

  history = given.history()
  prove if schedule.verdict(file) returns verdict and verdict is :review(:contradiction(found), _) {
    found.holds == model.open_holds(history)
  }

  model.open_holds_are_the_open_ones(history)
  model.open_holds_have_the_open_names(history)
}

// Makes the calls in the order that a user does, and returns whether the first file may go today.
// That depends on its own history alone, whatever files are added and packed after it.
pub fn later_files_never_change_whether_a_file_may_go(
  take archive: Archive,
  class: Str,
  events: [Event],
  later: [(Text, List<Event>)],
  policy: [Rule],
  today: Date,
) -> Bool {
  claim if succeeds and model.has_open_hold(File { class, events }.history()) { not result }
  claim if succeeds {
    result
      == (model.answer(policy, File { class, events }).day() is some(day)
        and day <= epoch_day(today))
  }

  file = archive.add(class, events)
  for (later_class, later_events) in later {
    invariant every link in archive.links { link.supporter < file }

    _ = archive.add(later_class, later_events) catch _ { continue }
  }

  proof {
    link_model.no_link_no_support(archive.links, file)
    unfold model.answer(policy, archive.files[file])
  }

  Schedule.new(archive, policy).eligible(today).has(file)
}

pub proof fn a_date_follows_every_release(schedule: Schedule, file: Size) {
  require file < schedule.archive.size()
  claim if schedule.date(file) is some(date) {
    every event in file_in(schedule, file).events {
      if event.kind is :hold_released(_) { event.on < date }
    }
  } by {
    model.day_follows_every_release(schedule.policy, file_in(schedule, file))
  }
}

// An event contradicts those before it, in order of date.
pub proof fn a_contradiction_goes_to_review(schedule: Schedule, file: Size, at: Size) {
  require file < schedule.archive.size()

  spec history = file_in(schedule, file).history()

  require at < history.size, model.conflict_with(history[..at], history[at]) is not none

  claim if schedule.verdict(file) returns verdict { verdict is :review(:contradiction(_), _) }
  claim if schedule.date(file) returns date { date is none }

  model.conflict_is_found(history, at)
}

spec fn applies(rule: Rule, file: File) -> Bool {
  rule.classes.has(file.class)
    and (rule.only_if.is_empty() or file.events.any(event => rule.only_if.has(event.kind)))
}

pub proof fn a_file_with_no_rule_gets_no_date(schedule: Schedule, file: Size) {
  require file < schedule.archive.size()
  require every rule in schedule.policy { not applies(rule, file_in(schedule, file)) }
  claim schedule.date(file) is none

  given = file_in(schedule, file)
  winner = model.winner(schedule.policy, given)
  if winner >= 0 {
    ruling_needs_the_rule_to_apply(schedule.policy[winner], given)
  }
}

// No file may go before every rule that applies to it has started and run out.
pub proof fn the_latest_date_wins(schedule: Schedule, file: Size, at: Size) {
  require file < schedule.archive.size(), at < schedule.policy.size

  spec (rule, given) = (schedule.policy[at], file_in(schedule, file))

  require applies(rule, given)

  claim if schedule.date(file) is some(date) {
    rule.keep is not :forever
      and model.start_of(rule, given.history()) is some(start)
      and model.period_end(rule.keep, start.on) < epoch_day(date)
      and model.ruling(rule, given) is :runs(term)
      and term.free_from() <= epoch_day(date)
  }

  prove model.winner(schedule.policy, given) < schedule.policy.size
  ruling_needs_the_rule_to_apply(rule, given)
}

// Whichever event a period runs from, none that could start or restart it is less than a whole
// period before the file's date.
pub proof fn a_whole_period_follows_each_start_and_restart(
  schedule: Schedule,
  file: Size,
  at: Size,
  event: Event,
) {
  require file < schedule.archive.size(), at < schedule.policy.size

  spec (rule, given) = (schedule.policy[at], file_in(schedule, file))

  require applies(rule, given), model.is_well_formed(rule), given.events.has(event)
  require rule.starts_on.has(event.kind) or rule.restarts_on.has(event.kind)

  claim if schedule.date(file) is some(date) {
    model.period_end(rule.keep, event.on) < epoch_day(date)
  }

  the_latest_date_wins(schedule, file, at)
  model.history_has_the_events(given)
  model.last_is_latest(given.history(), rule.starts_on + rule.restarts_on)
  if model.start_of(rule, given.history()) is some(start) {
    model.later_start_ends_no_sooner(rule, event.on, start.on)
  }
}

// Whatever else the rule starts on. A file is open if it was never closed, or was reopened after
// each closure. Only this law covers one that was never closed, but it trusts the model's
// `history`.
pub proof fn a_rule_on_closure_keeps_an_open_file(schedule: Schedule, file: Size, at: Size) {
  require file < schedule.archive.size(), at < schedule.policy.size

  spec (rule, given) = (schedule.policy[at], file_in(schedule, file))

  require applies(rule, given), rule.starts_on.has(:closed)
  require every position, event in given.history() {
    if event.kind is :closed {
      given.history()[position..].any(later => later.kind is :reopened)
    }
  }

  claim schedule.date(file) is none

  the_latest_date_wins(schedule, file, at)
  closed_file_has_a_last_closure(given.history())
}

// This one goes by the events as they were listed, so it would also catch a model that ignored a
// repeated reopening, or sorted it ahead of that day's closure.
pub proof fn a_rule_on_closure_keeps_a_file_that_was_reopened_last(
  schedule: Schedule,
  file: Size,
  rule: Size,
  at: Size,
) {
  require file < schedule.archive.size(), rule < schedule.policy.size

  spec given = file_in(schedule, file)

  require applies(schedule.policy[rule], given), schedule.policy[rule].starts_on.has(:closed)
  require at < given.events.size, given.events[at].kind is :reopened
  require all_precede(given.events, :closed, at)

  claim schedule.date(file) is none

  sorting_keeps_it_last(given.events, at, :closed, [:closed, :reopened])
  model.counting_keeps_the_last(model.by_date(given.events), [:closed, :reopened])
  the_latest_date_wins(schedule, file, rule)
}

// It never waits for what has happened, or blames a stop that a start has followed.
pub proof fn a_wait_says_what_keeps_its_file(schedule: Schedule, file: Size) {
  require file < schedule.archive.size()

  spec given = file_in(schedule, file)
  claim if schedule.verdict(file) returns verdict and verdict is :waiting(wait) {
    any rule in schedule.policy {
      rule.name == wait.rule
        and applies(rule, given)
        and is_true_of(wait.starts_on, wait.stopped_by, rule, given)
    }
  }

  unfold model.answer(schedule.policy, given)
  winner = model.winner(schedule.policy, given)
  if winner >= 0 and model.first_contradiction(given.history()) is none {
    waiting_ruling_is_true(schedule.policy[winner], given)
    ruling_needs_the_rule_to_apply(schedule.policy[winner], given)
  }
}

// Whether these are the events that the rule is waiting for, and the one that stopped its period.
spec fn is_true_of(awaited: [Kind], stopped_by: Event?, rule: Rule, file: File) -> Bool {
  if rule.starts_on.has(:closed) and not model.is_closed(file.history()) {
    return awaited == [:closed] and stopped_by is none
  }

  if not file.events.any(event => rule.starts_on.has(event.kind)) {
    return awaited == rule.starts_on and stopped_by is none
  }

  stopped_by is some(stop)
    and rule.stops_on.has(stop.kind)
    and model.last_of(file.history(), rule.starts_on + rule.stops_on) == stop
}

// A period that holds suspend has had just as many days with no hold as it would have had days.
// They're counted one at a time, from the history's events.
pub proof fn a_suspended_period_is_served_in_full(policy: [Rule], file: File, at: Size) {
  require at < policy.size, policy[at].is_suspended_by_holds, model.is_well_formed(policy[at])
  require model.answer(policy, file).day() is not none
  claim if model.ruling(policy[at], file) is :runs(term) {
    start = epoch_day(term.start.on)
    model.free_days(file.history(), start, term.free_from() - 1)
      == model.period_end(term.keep, term.start.on) - start
  }

  if model.ruling(policy[at], file) is :runs(term) {
    if term.keep is :months(count) { calendar.months_only_go_forward(term.start.on, count) }
    model.suspended_period_is_served(
      file,
      epoch_day(term.start.on),
      model.period_end(term.keep, term.start.on),
    )
  }
}

pub proof fn a_comparison_lists_just_the_moves(schedule: Schedule, proposal: [Rule], file: Size) {
  require file < schedule.archive.size()
  claim if schedule.compare(proposal) returns comparison
      and Schedule.new(schedule.archive, proposal) returns afresh {
    (current, proposed) = (schedule.date(file), afresh.date(file))
    comparison.moves.any(move => move.file == file) == (current != proposed)
      and comparison.moves.all(
        move => move.file != file or (move.current == current and move.proposed == proposed)
      )
  }
}

// The schedule that `compare` proposes is the one that `Schedule.new` would give, whichever classes
// it skipped.
pub proof fn a_proposed_schedule_is_a_new_one(
  schedule: Schedule,
  proposal: [Rule],
  file: Size,
  today: Date,
) {
  require file < schedule.archive.size()
  claim if schedule.compare(proposal) returns comparison
      and Schedule.new(schedule.archive, proposal) returns afresh {
    agree(comparison.proposed, afresh, file, today)
  }
}

spec fn agree(a: Schedule, b: Schedule, file: Size, today: Date) -> Bool {
  file < min(a.archive.size(), b.archive.size())
    and (if a.date(file) returns one and b.date(file) returns other { one == other })
    and (if a.eligible(today) returns one and b.eligible(today) returns other {
      one.has(file) == other.has(file)
    })
    and if a.verdict(file) returns one and b.verdict(file) returns other { one == other }
}
