// The package against the plain version, and against harms that are stated without either's method.

import random
import retention { Archive, Disposal, Event, Kind, Move, Rule, Schedule, Verdict }
import time { Date }
import ./awkward
import ./dates { date }
import ./plain
import ./plain_words

// Calls `inspect` on each of a few hundred files under a random policy.
fn each_verdict(seed: u64, inspect: fn([Rule], awkward.File, Verdict)) {
  var rng = random.new(seed)
  policy = awkward.policy(edit rng)
  files = awkward.files(edit rng, 300)
  archive = awkward.archive_of(edit rng, files)
  schedule = Schedule.new(archive, policy)
  for number, file in files { inspect(policy, file, schedule.verdict(number)) }
}

test "dates and reasons match the plain version" (seed: u64) {
  each_verdict(seed, (policy, file, verdict) => {
    expected = plain.verdict(policy, file.class, file.events)
    expect verdict == expected
    expect "{verdict}" == plain_words.reason(expected)
  })
}

test "long histories, with many events of each kind, match the plain version" (seed: u64) {
  var rng = random.new(seed)
  policy = awkward.policy(edit rng)
  files = List.filled_by(20, _ => awkward.busy_file(edit rng))
  archive = awkward.archive_of(edit rng, files)
  schedule = Schedule.new(archive, policy)
  for number, file in files {
    expect schedule.verdict(number) == plain.verdict(policy, file.class, file.events)
  }
}

test "muddled histories match the plain version" (seed: u64) {
  var rng = random.new(seed)
  policy = awkward.policy(edit rng)
  files = List.filled_by(100, _ => awkward.muddled_file(edit rng))
  archive = awkward.archive_of(edit rng, files)
  schedule = Schedule.new(archive, policy)
  for number, file in files {
    expect schedule.verdict(number) == plain.verdict(policy, file.class, file.events)
  }
}

test "the generated files reach every kind of verdict" {
  var seen = Set<Text>()
  for seed in 0..20 {
    each_verdict(u64(seed), (_, _, verdict) => {
      seen.add(match verdict {
        :dispose(it) =>
          "suspended {it.suspended_days > 0}, outlasted {it.hold_released is not none}"
        :held(_) => "held"
        :permanent(_) => "permanent"
        :waiting(wait) => "waiting, stopped {wait.stopped_by is not none}"
        :supporting(_) => panic("there are no links")
        :review(:contradiction(found), _) => "{found.conflict}"
        :review(problem, _) => "{problem}"
      })
    })
  }

  expect seen.size == 4 + 4 + 5 + 2
}

test "the eligible files are those whose date has come" (seed: u64) {
  var rng = random.new(seed)
  files = awkward.files(edit rng, 300)
  archive = awkward.archive_of(edit rng, files)
  schedule = Schedule.new(archive, awkward.policy(edit rng))
  today = date("2024-02-01")
  expected = List
    .filled_by(300, file => file)
    .filter(file => schedule.verdict(file).date() is some(day) and day <= today)
  expect schedule.eligible(today) == expected
}

test "a proposal moves just the files that the plain version dates differently" (seed: u64) {
  var rng = random.new(seed)
  policy = awkward.policy(edit rng)
  proposal = policy[1..] + awkward.policy(edit rng)[..1]
  files = awkward.files(edit rng, 300)
  var expected = List<Move>()
  for number, file in files {
    current = plain.verdict(policy, file.class, file.events).date()
    proposed = plain.verdict(proposal, file.class, file.events).date()
    if current != proposed { expected.push(Move { file: number, current, proposed }) }
  }

  archive = awkward.archive_of(edit rng, files)
  expect Schedule.new(archive, policy).compare(proposal).moves == expected
}

// A hold's placings and releases, less each that's the same as the one before it.
fn events_of_hold(listed: [Event], name: Str) -> List<Event> {
  var own = listed
    .filter(event => event.kind == :hold_placed(name) or event.kind == :hold_released(name))
    .sorted_by(event => event.on)
  own.dedup()
  own
}

// Which of two kinds a history has last.
fn latest(events: [Event], a: Kind, b: Kind) -> Kind? {
  events
    .filter(event => event.kind == a or event.kind == b)
    .sorted_by(event => event.on)
    .last()?.kind
}

fn is_on_hold(listed: [Event], day: Date) -> Bool {
  events = awkward.hold_names.flat_map(name => events_of_hold(listed, name))
  placed = events.count(event => event.kind is :hold_placed(_) and event.on <= day)
  placed > events.count(event => event.kind is :hold_released(_) and event.on < day)
}

test "no file is on hold on its date, or on any later day" (seed: u64) {
  each_verdict(seed, (_, file, verdict) => {
    if verdict.date() is some(day) {
      expect not is_on_hold(file.events, day)
      expect file.events.all(event => event.on < day or not is_on_hold(file.events, event.on))
    }
  })
}

fn is_open(listed: [Event], name: Str) -> Bool {
  (placed, released) = (Kind.hold_placed(name), Kind.hold_released(name))
  own = events_of_hold(listed, name)
  own.count(event => event.kind == placed) * 2 > own.size
    or latest(listed, placed, released) == placed
}

test "a reason names each open hold once, and no other, however muddled the history" (seed: u64) {
  var rng = random.new(seed)
  files = List.filled_by(100, _ => awkward.muddled_file(edit rng))
  archive = awkward.archive_of(edit rng, files)
  schedule = Schedule.new(archive, awkward.policy(edit rng))
  for number, file in files {
    reason = "{schedule.verdict(number)}"
    for name in awkward.hold_names {
      expect reason.count("\"{name}\" since ") == Int(is_open(file.events, name))
    }
  }
}

// Walks through a period a day at a time, and returns its last day.
fn served_through(disposal: Disposal, days: Int, events: [Event]) -> Date {
  var day = disposal.start.on, served = 0
  while served < days {
    day = day.plus_days(1) else panic("the period ends before its file's date")
    if not is_on_hold(events, day) { served += 1 }
  }

  day
}

test "a suspended period is served in full, on days with no hold" (seed: u64, days: u8) {
  var rng = random.new(seed)
  files = awkward.files(edit rng, 100)
  archive = awkward.archive_of(edit rng, files)
  rule = Rule { name: "Loans", classes: ["loan"], keep: :days(days), restarts_on: [:complaint] }
  schedule = Schedule.new(archive, [rule])
  for number, file in files {
    :dispose(disposal) = schedule.verdict(number) else continue
    end = served_through(disposal, days, file.events)
    expect disposal.on == max(end, disposal.hold_released else end).plus_days(1)
  }
}

test "no one rule would keep a file longer than the whole policy does" (seed: u64) {
  var rng = random.new(seed)
  policy = awkward.policy(edit rng)
  files = awkward.files(edit rng, 200)
  archive = awkward.archive_of(edit rng, files)
  whole = Schedule.new(archive, policy)
  for rule in policy {
    alone = Schedule.new(archive, [rule])
    for file in 0..archive.size() {
      day = whole.date(file) else continue
      expect alone.verdict(file) == :review(:no_rule, none)
        or (alone.date(file) is some(own) and own <= day)
    }
  }
}

fn is_closed(listed: [Event]) -> Bool { latest(listed, :closed, :reopened) == :closed }

fn on_closure_and_more(edit rng: random.Rng) -> Rule {
  var rule = Rule { name: "Loans", classes: awkward.classes, keep: :days(9) }
  for kind in [Kind.opened, Kind.complaint, Kind.other("repaid"), Kind.other("sold")] {
    match rng.below(4) {
      0 => rule.starts_on.insert(rng.below(2), kind)
      1 => rule.restarts_on.push(kind)
      2 => rule.stops_on.push(kind)
      else => {}
    }
  }

  rule
}

test "a rule that starts on closure keeps each open file, and names closure alone" (seed: u64) {
  var rng = random.new(seed)
  files = awkward.files(edit rng, 200)
  archive = awkward.archive_of(edit rng, files)
  schedule = Schedule.new(archive, [on_closure_and_more(edit rng)])
  for number, file in files {
    verdict = schedule.verdict(number)
    if is_closed(file.events) or verdict is :held(_) | :review(:contradiction(_), none) { continue }
    expect "{verdict}" == `Keep: rule "Loans" is waiting for closure to start its period.`
  }
}

test "a reason never has a file wait for something that has happened" (seed: u64) {
  each_verdict(seed, (_, file, verdict) => {
    if verdict is :waiting(wait) and "{verdict}".contains(" is waiting for ") {
      for kind in wait.starts_on {
        has_had = file.events.any(event => event.kind == kind)
        expect not if kind is :closed { is_closed(file.events) } else { has_had }
      }
    }
  })
}

// Each closure is also recorded as "shut", so that a rule can start on it without needing it.
test "needing closure changes no closed file's date, and brings none forward" (seed: u64) {
  var rng = random.new(seed), archive = Archive.new(awkward.classes, ["repaid", "sold", "shut"])
  files = awkward.files(edit rng, 200)
  for file in files {
    events = file.events.flat_map(event => {
      shut = Event { ..event, kind: :other("shut") }
      if event.kind is :closed { [event, shut].list() } else { [event].list() }
    })

    _ = archive.add(file.class, events)
  }

  strict = on_closure_and_more(edit rng)
  lax = Rule {
    ..strict,
    starts_on: strict.starts_on.map(kind => if kind is :closed { :other("shut") } else { kind }),
    stops_on: strict.stops_on + [Kind.reopened],
  }

  moves = Schedule.new(archive, [lax]).compare([strict]).moves
  expect moves.all(move => not is_closed(files[move.file].events) and not move.is_earlier())
}
