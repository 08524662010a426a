// What a file's history and a policy mean, one file and one rule at a time. The engine is proved to
// give these answers. None of it runs, and it must never call the engine's code, or one slip would
// change both.
//
// This file has every term that the laws share, and its parts in proofs/ have only what the proofs
// need. Days are counted from 1970, as the standard library counts them.

part proofs/history, proofs/holds, proofs/model, proofs/stretches

import time { Date, epoch_day }
import ./calendar { months_after }
import ./history { Conflict, Contradiction, Event, Hold, Kind }
import ./order
import ./rules { Period, Rule }
import ./verdict { Verdict }

// A file as it was given to an archive.
pub spec data File { class: Text, events: List<Event> }

pub spec fn File.history(self) -> List<Event> {
  opaque

  claim result.size <= @events.size

  counted(by_date(@events))
}

// Those of one day stay as they were listed.
pub spec fn by_date(events: [Event]) -> List<Event> {
  opaque

  claim result.size == events.size

  order.of(events.map(event => epoch_day(event.on))).map(at => events[at])
}

// The listings that count, of those that are in order of date.
pub spec fn counted(events: [Event]) -> List<Event> {
  claim result.size <= events.size
  claim every event: Event { result.has(event) == events.has(event) }

  event = events.last() else return []
  earlier = events[..events.size - 1]
  if is_ignored(earlier, event) { counted(earlier) } else { counted(earlier) + [event] }
}

pub spec fn is_ignored(earlier: [Event], event: Event) -> Bool {
  last_of(earlier, series_of(event.kind)) == event
}

// An event is ignored if the previous one of these kinds is the same, on the same day.
pub spec fn series_of(kind: Kind) -> List<Kind> {
  match kind {
    :opened => [:opened]
    :hold_placed(name) | :hold_released(name) => [:hold_placed(name), :hold_released(name)]
    else => []
  }
}

// How many more times a hold was placed than it was released.
pub spec fn unreleased(events: [Event], name: [u8]) -> Int {
  events.count(event => event.kind is :hold_placed(each) and each == name)
    - events.count(event => event.kind is :hold_released(each) and each == name)
}

// The order of the events plays no part.
pub spec fn has_open_hold(events: [Event]) -> Bool {
  opaque
  any event in events {
    event.kind is :hold_placed(name) and unreleased(events, name) > 0
  }
}

pub spec fn is_hold(kind: Kind) -> Bool { kind is :hold_placed(_) | :hold_released(_) }

pub spec fn is_closed(events: [Event]) -> Bool {
  last_of(events, [:closed, :reopened]) is some(event) and event.kind is :closed
}

pub spec fn conflict_with(earlier: [Event], event: Event) -> Conflict? {
  // A closure or a reopening that follows its like on the same day leaves the file as it is.
  if last_of(earlier, [:closed, :reopened]) == event { return none }
  match event.kind {
    :opened if earlier.any(each => not is_hold(each.kind)) => :already_in_use
    :closed if is_closed(earlier) => :already_closed
    :reopened if not is_closed(earlier) => :not_closed
    :hold_placed(name) if unreleased(earlier, name) > 0 => :already_held
    :hold_released(name) if unreleased(earlier, name) <= 0 => :not_held
    else => none
  }
}

pub spec fn first_contradiction(history: [Event]) -> (Event, Conflict)? {
  event = history.last() else return none
  earlier = history[..history.size - 1]
  if first_contradiction(earlier) is some(first) { return first }
  (event, try conflict_with(earlier, event))
}

pub spec fn is_report_of(found: Contradiction, history: [Event]) -> Bool {
  first_contradiction(history) == (found.event, found.conflict)
    and found.holds == open_holds(history)
}

// The holds that were placed more often than released, or whose latest event is a placing. They're
// oldest first, and each dates from its latest placing.
pub spec fn open_holds(history: [Event]) -> List<Hold> {
  event = history.last() else return []
  earlier = open_holds(history[..history.size - 1])
  match event.kind {
    :hold_placed(name) =>
      with_hold(earlier.filter(hold => hold.name != name), Hold { name, since: event.on })
    :hold_released(name) if unreleased(history, name) <= 0 =>
      earlier.filter(hold => hold.name != name)
    else => earlier
  }
}

spec fn with_hold(holds: [Hold], added: Hold) -> List<Hold> {
  last = holds.last() else return [added]
  if comes_before(added, last) {
    with_hold(holds[..holds.size - 1], added) + [last]
  } else {
    holds + [added]
  }
}

// Holds of one day are in order of name.
pub spec fn comes_before(a: Hold, b: Hold) -> Bool {
  a.since < b.since or (a.since == b.since and a.name < b.name)
}

// Whether it's for the rules to decide.
pub spec fn File.is_clear(self) -> Bool {
  opaque
  first_contradiction(@history()) is none and not has_open_hold(@history())
}

// A run of days under at least one hold, including both ends.
pub spec data Span { first: Int, last: Int }

pub spec fn open_count(events: [Event]) -> Int {
  events.count(event => event.kind is :hold_placed(_))
    - events.count(event => event.kind is :hold_released(_))
}

pub spec fn spans_on_hold(history: [Event]) -> List<Span> {
  claim every span in result { span.last < past_calendar }

  event = history.last() else return []
  (earlier, day) = (history[..history.size - 1], epoch_day(event.on))
  spans = spans_on_hold(earlier)
  if event.kind is :hold_placed(_) {
    is_in_span = open_count(earlier) > 0 or (spans.last() is some(span) and span.last == day)
    return if is_in_span { spans } else { spans + [Span { first: day, last: day }] }
  }

  if event.kind is :hold_released(_) and spans.last() is some(span) {
    return spans[..spans.size - 1] + [Span { first: span.first, last: day }]
  }

  spans
}

pub const before_calendar = -719_529
pub const past_calendar = 2_932_897

pub spec fn last_day_on_hold(spans: [Span]) -> Int {
  claim result == before_calendar or any span in spans { span.last == result > before_calendar }

  span = spans.last() else return before_calendar
  max(last_day_on_hold(spans[..spans.size - 1]), span.last)
}

// The days on hold that are added to a period. A span counts from the day after the period's start,
// and only if it began by the period's end, as the earlier spans have moved that.
pub spec fn suspended_days(spans: [Span], start: Int, end: Int) -> Int {
  claim result >= 0

  span = spans.last() else return 0
  (earlier, first) =
    (suspended_days(spans[..spans.size - 1], start, end), max(span.first, start + 1))
  if first <= end + earlier { earlier + max(span.last + 1 - first, 0) } else { earlier }
}

// The latest event that's of one of these kinds.
pub spec fn last_of(history: [Event], kinds: [Kind]) -> Event? {
  claim if result is some(event) {
    kinds.has(event.kind) and history.has(event)
  } else {
    every event in history { not kinds.has(event.kind) }
  }

  event = history.last() else return none
  if kinds.has(event.kind) { event } else { last_of(history[..history.size - 1], kinds) }
}

pub spec fn stops_of(rule: Rule) -> List<Kind> {
  if rule.starts_on.has(:closed) { rule.stops_on + [Kind.reopened] } else { rule.stops_on }
}

// If a rule starts on closure, no other event will do until the file is closed.
pub spec fn triggers_of(rule: Rule) -> List<Kind> {
  if rule.starts_on.has(:closed) { [:closed] } else { rule.starts_on }
}

pub spec fn awaits_closure(rule: Rule, history: [Event]) -> Bool {
  rule.starts_on.has(:closed) and not is_closed(history)
}

// The event that a rule's period runs from, if it has started and hasn't been canceled since.
pub spec fn start_of(rule: Rule, history: [Event]) -> Event? {
  decisive = try last_of(history, rule.starts_on + stops_of(rule))
  if stops_of(rule).has(decisive.kind) { return none }
  last_of(history, rule.starts_on + rule.restarts_on)
}

// The latest stopping event, if the file has had one of the rule's starting events.
pub spec fn stop_of(rule: Rule, history: [Event]) -> Event? {
  if last_of(history, rule.starts_on) is none { none } else { last_of(history, stops_of(rule)) }
}

pub spec fn qualifies(rule: Rule, history: [Event]) -> Bool {
  rule.only_if.is_empty() or last_of(history, rule.only_if) is not none
}

// Whether a policy may have this rule, apart from the names in it.
pub spec fn is_well_formed(rule: Rule) -> Bool {
  not rule.classes.is_empty()
    and not rule.starts_on.is_empty()
    and kinds_in(rule).all(kind => not is_hold(kind))
    and (rule.starts_on + rule.restarts_on).all(kind => not stops_of(rule).has(kind))
    and is_in_range(rule.keep)
}

pub spec fn is_in_range(keep: Period) -> Bool {
  match keep {
    :days(count) => 0 <= count <= 3_652_425
    :months(count) => 0 <= count <= 120_000
    :years(count) => 0 <= count <= 10_000
    :forever => true
  }
}

pub spec fn kinds_in(rule: Rule) -> List<Kind> {
  rule.starts_on + rule.restarts_on + rule.stops_on + rule.only_if
}

// The period's last day, if no hold suspends it.
pub spec fn period_end(keep: Period, start: Date) -> Int {
  match keep {
    :days(count) => epoch_day(start) + count
    :months(count) => months_after(start, count)
    :years(count) => months_after(start, count * 12)
    :forever => past_calendar
  }
}

// A rule's period, as it runs for one file.
pub spec data Term { rule: Text, keep: Period, start: Event, suspended_days: Int }

pub spec fn Term.free_from(self) -> Int { period_end(@keep, @start.on) + @suspended_days + 1 }

// What one rule says of one file.
pub spec type Ruling = no_rule | runs(Term) | waiting(Text, List<Kind>, Event?) | permanent(Text)

pub spec fn ruling(rule: Rule, file: File) -> Ruling {
  opaque
  if not rule.classes.has(file.class) or not qualifies(rule, file.history()) { return :no_rule }
  if rule.keep is :forever { return :permanent(rule.name) }
  if awaits_closure(rule, file.history()) { return :waiting(rule.name, [:closed], none) }
  start = start_of(rule, file.history())
    else return :waiting(rule.name, rule.starts_on, stop_of(rule, file.history()))
  spans = spans_on_hold(file.history())
  days = suspended_days(spans, epoch_day(start.on), period_end(rule.keep, start.on))
  :runs(Term {
    rule: rule.name,
    keep: rule.keep,
    start,
    suspended_days: if rule.is_suspended_by_holds { days } else { 0 },
  })
}

// The longer that a ruling keeps its file, the greater this is.
pub spec fn Ruling.reach(self) -> Int {
  match self {
    :no_rule => before_calendar
    :runs(term) => term.free_from().clamp(before_calendar + 1, past_calendar)
    :waiting(_, _, _) => past_calendar + 1
    :permanent(_) => past_calendar + 2
  }
}

// The ruling of the first rule that keeps the file longest.
pub spec fn longest(policy: [Rule], file: File) -> Ruling {
  rule = policy.last() else return :no_rule
  (earlier, own) = (longest(policy[..policy.size - 1], file), ruling(rule, file))
  if own.reach() > earlier.reach() { own } else { earlier }
}

// All that's in a Verdict.
pub spec type Answer =
  | contradictory(Event, Conflict, List<Hold>)
  | held(List<Hold>)
  | no_rule
  | permanent(Text)
  | waiting(Text, List<Kind>, Event?)
  | past_calendar
  | dispose(Int, Term, Int?)  // The day, and the last day on hold if that's what set it.

pub spec fn answer(policy: [Rule], file: File) -> Answer {
  opaque
  if first_contradiction(file.history()) is some((event, conflict)) {
    return :contradictory(event, conflict, open_holds(file.history()))
  }

  if has_open_hold(file.history()) { return :held(open_holds(file.history())) }
  answer_from(longest(policy, file), last_day_on_hold(spans_on_hold(file.history())))
}

pub spec fn answers(policy: [Rule], files: [File]) -> List<Answer> {
  opaque

  claim result.size == files.size and every at, file in files { result[at] == answer(policy, file) }

  files.map(file => answer(policy, file))
}

pub spec fn answer_from(winner: Ruling, released: Int) -> Answer {
  match winner {
    :no_rule => :no_rule
    :permanent(rule) => :permanent(rule)
    :waiting(rule, starts_on, stop) => :waiting(rule, starts_on, stop)
    :runs(_) if max(winner.reach(), released + 1) >= past_calendar => :past_calendar
    :runs(term) if released >= winner.reach() => :dispose(released + 1, term, released)
    :runs(term) => :dispose(winner.reach(), term, none)
  }
}

// The first day on which the file may be destroyed.
pub spec fn Answer.day(self) -> Int? {
  if self is :dispose(day, _, _) { day } else { none }
}

pub spec fn day_of(date: Date?) -> Int? { epoch_day(try date) }

pub spec fn answer_for(found: Contradiction) -> Answer {
  :contradictory(found.event, found.conflict, found.holds)
}

// The own answer that a verdict has in it, unless links have taken its place.
pub spec fn answer_in(verdict: Verdict) -> Answer? {
  match verdict {
    :supporting(_) => none
    :review(:contradiction(found), _) => answer_for(found)
    :held(holds) => :held(holds)
    :review(:no_rule, _) => :no_rule
    :permanent(rule) => :permanent(rule)
    :waiting(wait) => :waiting(wait.rule, wait.starts_on, wait.stopped_by)
    :review(:past_calendar, _) => :past_calendar
    :dispose(it) => :dispose(
      epoch_day(it.on),
      Term { rule: it.rule, keep: it.keep, start: it.start, suspended_days: it.suspended_days },
      day_of(it.hold_released),
    )
  }
}

// The terms below play no part in an answer. The laws use them to say what's true of one.

// Whether the latest of a hold's events is a placing.
pub spec fn was_placed_last(history: [Event], name: Text) -> Bool {
  event = history.last() else return false
  event.kind == :hold_placed(name)
    or (event.kind != :hold_released(name) and was_placed_last(history[..history.size - 1], name))
}

// Whether a hold was placed more often than released, or its latest event is a placing.
pub spec fn is_held(history: [Event], name: Text) -> Bool {
  unreleased(history, name) > 0 or was_placed_last(history, name)
}

// The day of a hold's latest placing.
pub spec fn last_placed(history: [Event], name: Text) -> Date? {
  event = history.last() else return none
  if event.kind == :hold_placed(name) {
    event.on
  } else {
    last_placed(history[..history.size - 1], name)
  }
}

pub spec fn are_oldest_first(holds: [Hold]) -> Bool {
  every j in 0..holds.size {
    every i in 0..j { comes_before(holds[i], holds[j]) }
  }
}

// A hold covers the day of its placing and the day of its release.
pub spec fn is_on_hold(events: [Event], day: Int) -> Bool {
  events.count(event => event.kind is :hold_placed(_) and epoch_day(event.on) <= day)
    > events.count(event => event.kind is :hold_released(_) and epoch_day(event.on) < day)
}

// How many days had no hold, of those after `start` and through `end`.
pub spec fn free_days(events: [Event], start: Int, end: Int) -> Int {
  decreases end - start

  if end <= start {
    0
  } else {
    free_days(events, start, end - 1) + Int(not is_on_hold(events, end))
  }
}
