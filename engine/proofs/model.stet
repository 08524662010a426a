part of model

pub spec fn is_in_order(history: [Event]) -> Bool {
  every j in 0..history.size {
    every i in 0..j { epoch_day(history[i].on) <= epoch_day(history[j].on) }
  }
}

pub proof fn conflict_is_found(history: [Event], at: Int) {
  require 0 <= at < history.size, conflict_with(history[..at], history[at]) is not none
  claim first_contradiction(history) is not none

  if at < history.size - 1 { conflict_is_found(history[..history.size - 1], at) }
}

pub proof fn first_contradiction_stays(history: [Event], size: Int) {
  require 0 <= size <= history.size, first_contradiction(history[..size]) is not none
  claim first_contradiction(history) == first_contradiction(history[..size])

  if size < history.size { first_contradiction_stays(history[..history.size - 1], size) }
}

// Returns the position of the rule that wins, or -1.
pub spec fn winner(policy: [Rule], file: File) -> Int {
  claim -1 <= result < policy.size
  claim longest(policy, file) == if result < 0 { :no_rule } else { ruling(policy[result], file) }
  claim every at, rule in policy {
    ruling(rule, file).reach() + Int(at < result) <= longest(policy, file).reach()
  }

  rule = policy.last() else return -1
  earlier = policy[..policy.size - 1]
  if ruling(rule, file).reach() > longest(earlier, file).reach() { return earlier.size }
  winner(earlier, file)
}

proof fn spans_reach_every_release(history: [Event]) {
  require is_in_order(history), first_contradiction(history) is none

  spec spans = spans_on_hold(history)
  claim every event in history {
    if event.kind is :hold_placed(_) { not spans.is_empty() }
  }

  claim every event in history {
    if event.kind is :hold_released(_) {
      not spans.is_empty() and epoch_day(event.on) <= spans[spans.size - 1].last
    }
  }

  if not history.is_empty() { spans_reach_every_release(history[..history.size - 1]) }
}

pub proof fn day_follows_every_release(policy: [Rule], file: File) {
  claim if answer(policy, file).day() is some(day) {
    every event in file.events {
      if event.kind is :hold_released(_) { epoch_day(event.on) < day }
    }
  } by {
    history_has_the_events(file)
    spans_reach_every_release(file.history())
  }
}

// A period's start, an event at a time.
pub proof fn one_more_event(rule: Rule, history: [Event]) {
  require not history.is_empty()

  spec (earlier, event) = (start_of(rule, history[..history.size - 1]), history[history.size - 1])
  spec begins =
    rule.starts_on.has(event.kind) or (earlier is not none and rule.restarts_on.has(event.kind))
  claim start_of(rule, history)
    == if stops_of(rule).has(event.kind) { none } else if begins { event } else { earlier }
}

pub proof fn same_rulings_have_one_longest(a: [Rule], b: [Rule], file: File) {
  require a.size == b.size, every at, rule in a { ruling(rule, file) == ruling(b[at], file) }
  claim longest(a, file) == longest(b, file)

  if not a.is_empty() {
    same_rulings_have_one_longest(a[..a.size - 1], b[..b.size - 1], file)
  }
}

pub proof fn last_is_latest(history: [Event], kinds: [Kind]) {
  require is_in_order(history)
  claim if last_of(history, kinds) is some(last) {
    every event in history {
      if kinds.has(event.kind) { epoch_day(event.on) <= epoch_day(last.on) }
    }
  }

  if not history.is_empty() { last_is_latest(history[..history.size - 1], kinds) }
}

pub proof fn later_start_ends_no_sooner(rule: Rule, earlier: Date, later: Date) {
  require is_well_formed(rule), earlier <= later
  claim period_end(rule.keep, earlier) <= period_end(rule.keep, later)
}

// What a machine's bit `triggered` says. It depends only on the last event of each kind.
pub spec fn is_triggered(rule: Rule, history: [Event]) -> Bool {
  if rule.starts_on.has(:closed) {
    is_closed(history)
  } else {
    last_of(history, rule.starts_on) is not none
  }
}

pub spec fn is_reset_by(rule: Rule, kind: Kind) -> Bool {
  rule.starts_on.has(:closed) and kind is :reopened
}

pub proof fn trigger_tells_waits_apart(rule: Rule, history: [Event]) {
  claim is_triggered(rule, history)
    == (not awaits_closure(rule, history) and last_of(history, rule.starts_on) is not none)
  claim if start_of(rule, history) is none {
    (stop_of(rule, history) is none) == (last_of(history, rule.starts_on) is none)
  } else {
    last_of(history, rule.starts_on) is not none
  }
}

pub proof fn stop_follows_every_start(rule: Rule, history: [Event]) {
  claim if is_triggered(rule, history) and start_of(rule, history) is none {
    last_of(history, stops_of(rule)) is some(stop)
      and rule.stops_on.has(stop.kind)
      and last_of(history, rule.starts_on + rule.stops_on) == stop
  }

  if history.is_empty() { return }
  stop_follows_every_start(rule, history[..history.size - 1])
  one_more_event(rule, history)
}

// Without a contradiction, the two tests of whether a hold is open agree.
pub proof fn placings_and_releases_alternate(history: [Event]) {
  require first_contradiction(history) is none
  claim every name: Text {
    unreleased(history, name) == Int(was_placed_last(history, name))
  }

  if history.is_empty() { return }
  earlier = history[..history.size - 1]
  placings_and_releases_alternate(earlier)
}

// Whether a hold is open, and was last placed on the day that it says.
pub spec fn is_open(history: [Event], hold: Hold) -> Bool {
  is_held(history, hold.name) and last_placed(history, hold.name) == hold.since
}

pub proof fn open_hold_was_placed(history: [Event], name: Text) {
  claim if is_held(history, name) { last_placed(history, name) is not none }

  if not history.is_empty() { open_hold_was_placed(history[..history.size - 1], name) }
}

proof fn with_hold_keeps_order(holds: [Hold], added: Hold) {
  require are_oldest_first(holds), not holds.has(added)
  claim are_oldest_first(with_hold(holds, added))
  claim every hold: Hold {
    with_hold(holds, added).has(hold) == (holds.has(hold) or hold == added)
  }

  if not holds.is_empty() { with_hold_keeps_order(holds[..holds.size - 1], added) }
}

pub proof fn open_holds_are_the_open_ones(history: [Event]) {
  claim are_oldest_first(open_holds(history))
  claim every hold: Hold { open_holds(history).has(hold) == is_open(history, hold) }

  if history.is_empty() { return }
  (earlier, event) = (history[..history.size - 1], history[history.size - 1])
  open_holds_are_the_open_ones(earlier)
  prove history == earlier + [event]
  if event.kind is :hold_placed(name) {
    with_hold_keeps_order(open_holds(earlier).filter(hold => hold.name != name), Hold {
      name,
      since: event.on,
    })
  }
}

pub proof fn open_holds_have_the_open_names(history: [Event]) {
  claim every name: Text {
    open_holds(history).any(hold => hold.name == name) == is_held(history, name)
  } by {
    open_holds_are_the_open_ones(history)
    open_hold_was_placed(history, name)
    if is_held(history, name) and last_placed(history, name) is some(since) {
      prove is_open(history, Hold { name, since })
    }
  }
}

pub proof fn open_holds_have_one_order(holds: [Hold], history: [Event]) {
  require are_oldest_first(holds)
  require every hold: Hold { holds.has(hold) == is_open(history, hold) }
  claim holds == open_holds(history)

  open_holds_are_the_open_ones(history)
  same_members_sorted(holds, open_holds(history), (a, b) => comes_before(a, b))
}
