// The plain version, which the package has to match: one file and one rule at a time, with the
// standard library's calendar. It uses the package's types and none of its code, and must stay so.

import retention { Conflict, Contradiction, Disposal, Event, Hold, Kind, Rule, Verdict, Wait }
import time { Date }

pub fn verdict(policy: [Rule], class: Str, history: [Event]) -> Verdict {
  listed = history.sorted_by(event => event.on)
  var changes = List<Event>(), seen = List<Event>()
  for at, event in listed {
    is_change = not changes_nothing(listed[..at], event)
    if is_change { changes.push(event) }
    if is_change or event.kind is :closed | :reopened { seen.push(event) }
  }

  verdict_from(policy, class, changes, seen)
}

// The verdict if every listing counts, with no thought for repeats.
pub fn counting_all(policy: [Rule], class: Str, history: [Event]) -> Verdict {
  listed = history.sorted_by(event => event.on)
  verdict_from(policy, class, listed, listed)
}

// The `events` say whether the file is closed or held, and the rules' periods follow what's `seen`.
fn verdict_from(policy: [Rule], class: Str, events: [Event], seen: [Event]) -> Verdict {
  for at, event in events {
    if conflict_with(events[..at], event) is some(conflict) {
      return :review(
        :contradiction(Contradiction { event, conflict, holds: holds_in_review(events) }),
        none,
      )
    }
  }

  holds = holds_in(events)
  open = holds.filter_map(((hold, released)) => if released is none { hold } else { none })
  if not open.is_empty() {
    return :held(open.sorted_by(hold => (hold.since, hold.name[..])))
  }

  rules = policy.filter(rule => applies(rule, class, events))
  if rules.is_empty() { return :review(:no_rule, none) }
  if rules.first_where(rule => rule.keep is :forever) is some(rule) { return :permanent(rule.name) }

  var disposals = List<Disposal?>()
  for rule in rules {
    if rule.starts_on.has(:closed) and not is_closed(events) {
      return :waiting(Wait { rule: rule.name, starts_on: [:closed] })
    }

    start = start_of(rule, seen) else return :waiting(wait_under(rule, seen))
    disposals.push(disposal_under(rule, start, holds))
  }

  latest_of(disposals, holds.filter_map(((_, released)) => released).max())
}

// Whether it's a repeated opening, or a repeat whose opposite hasn't come since it was last listed.
fn changes_nothing(earlier: [Event], event: Event) -> Bool {
  at = earlier.find_last_where(each => each == event) else return false
  opposite: Kind = match event.kind {
    :opened => return true
    :closed => :reopened
    :reopened => :closed
    :hold_placed(name) => :hold_released(name)
    :hold_released(name) => :hold_placed(name)
    :complaint | :other(_) => return false
  }

  not earlier[at..].any(each => each.kind == opposite)
}

fn latest_of(disposals: [Disposal?], last_release: Date?) -> Verdict {
  var winner: Disposal? = none
  for each in disposals {
    disposal = each else return :review(:past_calendar, none)
    if winner is some(best) and best.on >= disposal.on { continue }
    winner = disposal
  }

  latest = winner else panic("at least one rule applies")
  if last_release is some(day) and day >= latest.on {
    on = day.plus_days(1) else return :review(:past_calendar, none)
    return :dispose(Disposal { ..latest, on, hold_released: day })
  }

  :dispose(latest)
}

fn conflict_with(earlier: [Event], event: Event) -> Conflict? {
  match event.kind {
    :opened if earlier.any(each => each.kind is not (:hold_placed(_) | :hold_released(_))) =>
      :already_in_use
    :closed if is_closed(earlier) => :already_closed
    :reopened if not is_closed(earlier) => :not_closed
    :hold_placed(name) if is_held(earlier, name) => :already_held
    :hold_released(name) if not is_held(earlier, name) => :not_held
    else => none
  }
}

fn is_closed(events: [Event]) -> Bool {
  events.count(event => event.kind is :closed) > events.count(event => event.kind is :reopened)
}

fn is_held(events: [Event], name: Str) -> Bool {
  placed = events.count(event => event.kind is :hold_placed(each) and each == name)
  placed > events.count(event => event.kind is :hold_released(each) and each == name)
}

// The open holds of a history that contradicts itself, each with the day of its latest placing.
fn holds_in_review(events: [Event]) -> List<Hold> {
  var open = List<Hold>()
  for at, event in events {
    :hold_placed(name) = event.kind else continue
    later = events[at + 1..]
    if later.any(each => each.kind == event.kind) { continue }
    is_latest = not later.any(each => each.kind == :hold_released(name))
    if is_held(events, name) or is_latest { open.push(Hold { name, since: event.on }) }
  }

  open.sorted_by(hold => (hold.since, hold.name[..]))
}

// Each hold in the order that they were placed, with the date of its release.
fn holds_in(events: [Event]) -> List<(Hold, Date?)> {
  var holds = List<(Hold, Date?)>()
  for at, event in events {
    :hold_placed(name) = event.kind else continue
    release = events[at..].first_where(later => later.kind is :hold_released(each) and each == name)
    holds.push((Hold { name, since: event.on }, release?.on))
  }

  holds
}

fn applies(rule: Rule, class: Str, events: [Event]) -> Bool {
  rule.classes.has(class)
    and (rule.only_if.is_empty() or events.any(event => rule.only_if.has(event.kind)))
}

fn start_of(rule: Rule, events: [Event]) -> Event? {
  var start: Event? = none
  for event in events {
    if rule.starts_on.has(event.kind) { start = event }
    if rule.restarts_on.has(event.kind) and start is not none { start = event }
    if rule.stops_on.has(event.kind) { start = none }
    if event.kind is :reopened and rule.starts_on.has(:closed) { start = none }
  }

  start
}

fn wait_under(rule: Rule, events: [Event]) -> Wait {
  wait = Wait { rule: rule.name, starts_on: rule.starts_on }
  if not events.any(event => rule.starts_on.has(event.kind)) { return wait }
  Wait { ..wait, stopped_by: events.last_where(event => rule.stops_on.has(event.kind)) }
}

// Returns none if the date is past the end of the calendar.
fn disposal_under(rule: Rule, start: Event, holds: [(Hold, Date?)]) -> Disposal? {
  end = try match rule.keep {
    :days(count) => start.on.plus_days(count)
    :months(count) => start.on.plus_months(count)
    :years(count) => start.on.plus_months(count * 12)
    :forever => panic("a file that's kept forever has no disposal")
  }

  var suspended_days = 0, counted_through: Int = start.on.day_number()
  for (hold, released) in holds {
    first = max(hold.since.day_number(), counted_through + 1)
    last = (released else panic("no hold is open")).day_number()
    if rule.is_suspended_by_holds and first <= last and first <= end.day_number() + suspended_days {
      suspended_days += last - first + 1
      counted_through = last
    }
  }

  on = try end.plus_days(suspended_days + 1)
  Disposal { on, rule: rule.name, keep: rule.keep, start, suspended_days, hold_released: none }
}
