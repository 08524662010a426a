// The package against the plain version, and against harms that are stated without either's method.

import random
import retention { Archive, Disposal, Event, Kind, Rule, Schedule, Verdict }
import time { Date }
import ./awkward
import ./samples { Sample }

// Calls `inspect` on each of a few hundred files under a random policy.
fn each_verdict(seed: u64, inspect: fn(awkward.File, Verdict)) {
  given = Sample.from_seed(seed, 300, awkward.file)
  for number, verdict in given.verdicts() { inspect(given.files[number], verdict) }
}

test "dates, reasons and the eligible files match the plain version" (seed: u64) {
  given = Sample.from_seed(seed, 300, awkward.file)
  given.expect_plain(given.archive())
}

test "long histories, with many events of each kind, match the plain version" (seed: u64) {
  given = Sample.from_seed(seed, 20, awkward.busy_file)
  given.expect_plain(given.archive())
}

test "muddled histories match the plain version" (seed: u64) {
  given = Sample.from_seed(seed, 100, awkward.muddled_file)
  given.expect_plain(given.archive())
}

test "the generated files reach every kind of verdict" {
  var seen = Set<Text>()
  for seed in 0..20 {
    each_verdict(u64(seed), (_, verdict) => {
      seen.add(match verdict {
        :dispose(it) =>
          "suspended {it.suspended_days > 0}, outlasted {it.hold_released is not none}"
        :held(_) => "held"
        :permanent(_) => "permanent"
        :waiting(wait) => "waiting, stopped {wait.stopped_by is not none}"
        :supporting(_) => panic("there are no links")
        :review(:contradiction(found), _) => "{found.conflict}"
        :review(problem, _) => "{problem}"
      })
    })
  }

  expect seen.size == 4 + 4 + 5 + 2
}

test "a proposal moves just the files that the plain version dates differently" (seed: u64) {
  var rng = random.new(seed)
  given = Sample.draw(edit rng, 300, awkward.file)
  given.expect_plain(given.archive(), [given.policy[1..] + awkward.policy(edit rng)[..1]])
}

// A hold's placings and releases, less each that's the same as the one before it.
fn events_of_hold(listed: [Event], name: Str) -> List<Event> {
  var own = listed
    .filter(event => event.kind == :hold_placed(name) or event.kind == :hold_released(name))
    .sorted_by(event => event.on)
  own.dedup()
  own
}

// Which of two kinds a history has last.
fn latest(events: [Event], a: Kind, b: Kind) -> Kind? {
  events
    .filter(event => event.kind == a or event.kind == b)
    .sorted_by(event => event.on)
    .last()?.kind
}

fn is_on_hold(listed: [Event], day: Date) -> Bool {
  events = awkward.hold_names.flat_map(name => events_of_hold(listed, name))
  placed = events.count(event => event.kind is :hold_placed(_) and event.on <= day)
  placed > events.count(event => event.kind is :hold_released(_) and event.on < day)
}

test "no file is on hold on its date, or on any later day" (seed: u64) {
  each_verdict(seed, (file, verdict) => {
    if verdict.date() is some(day) {
      expect not is_on_hold(file.events, day)
      expect file.events.all(event => event.on < day or not is_on_hold(file.events, event.on))
    }
  })
}

fn is_open(listed: [Event], name: Str) -> Bool {
  (placed, released) = (Kind.hold_placed(name), Kind.hold_released(name))
  own = events_of_hold(listed, name)
  own.count(event => event.kind == placed) * 2 > own.size
    or latest(listed, placed, released) == placed
}

test "a reason names each open hold once, and no other, however muddled the history" (seed: u64) {
  given = Sample.from_seed(seed, 100, awkward.muddled_file)
  for number, verdict in given.verdicts() {
    (reason, events) = ("{verdict}", given.files[number].events)
    for name in awkward.hold_names {
      expect reason.count("\"{name}\" since ") == Int(is_open(events, name))
    }
  }
}

// Walks through a period a day at a time, and returns its last day.
fn served_through(disposal: Disposal, days: Int, events: [Event]) -> Date {
  var day = disposal.start.on, served = 0
  while served < days {
    day = day.plus_days(1) else panic("the period ends before its file's date")
    if not is_on_hold(events, day) { served += 1 }
  }

  day
}

test "a suspended period is served in full, on days with no hold" (seed: u64, days: u8) {
  rule = Rule { name: "Loans", classes: ["loan"], keep: :days(days), restarts_on: [:complaint] }
  given = Sample.from_seed(seed, 100, awkward.file).under([rule])
  for number, verdict in given.verdicts() {
    :dispose(disposal) = verdict else continue
    end = served_through(disposal, days, given.files[number].events)
    expect disposal.on == max(end, disposal.hold_released else end).plus_days(1)
  }
}

test "no one rule would keep a file longer than the whole policy does" (seed: u64) {
  given = Sample.from_seed(seed, 200, awkward.file)
  archive = given.archive()
  whole = Schedule.new(archive, given.policy)
  for rule in given.policy {
    alone = Schedule.new(archive, [rule])
    for file in 0..archive.size() {
      day = whole.date(file) else continue
      expect alone.verdict(file) == :review(:no_rule, none)
        or (alone.date(file) is some(own) and own <= day)
    }
  }
}

fn is_closed(listed: [Event]) -> Bool { latest(listed, :closed, :reopened) == :closed }

fn on_closure_and_more(edit rng: random.Rng) -> Rule {
  var rule = Rule { name: "Loans", classes: awkward.classes, keep: :days(9) }
  for kind in [Kind.opened, Kind.complaint, Kind.other("repaid"), Kind.other("sold")] {
    match rng.below(4) {
      0 => rule.starts_on.insert(rng.below(2), kind)
      1 => rule.restarts_on.push(kind)
      2 => rule.stops_on.push(kind)
      else => {}
    }
  }

  rule
}

test "a rule that starts on closure keeps each open file, and names closure alone" (seed: u64) {
  var rng = random.new(seed)
  given = Sample.draw(edit rng, 200, awkward.file).under([on_closure_and_more(edit rng)])
  for number, verdict in given.verdicts() {
    if is_closed(given.files[number].events) { continue }
    if verdict is :held(_) | :review(:contradiction(_), none) { continue }
    expect "{verdict}" == `Keep: rule "Loans" is waiting for closure to start its period.`
  }
}

test "a reason never has a file wait for something that has happened" (seed: u64) {
  each_verdict(seed, (file, verdict) => {
    if verdict is :waiting(wait) and "{verdict}".contains(" is waiting for ") {
      for kind in wait.starts_on {
        has_had = file.events.any(event => event.kind == kind)
        expect not if kind is :closed { is_closed(file.events) } else { has_had }
      }
    }
  })
}

// Each closure is also recorded as "shut", so that a rule can start on it without needing it.
test "needing closure changes no closed file's date, and brings none forward" (seed: u64) {
  var rng = random.new(seed), archive = Archive.new(awkward.classes, ["repaid", "sold", "shut"])
  files = awkward.files(edit rng, 200)
  for file in files {
    events = file.events.flat_map(event => {
      shut = Event { ..event, kind: :other("shut") }
      if event.kind is :closed { [event, shut].list() } else { [event].list() }
    })

    _ = archive.add(file.class, events)
  }

  strict = on_closure_and_more(edit rng)
  lax = Rule {
    ..strict,
    starts_on: strict.starts_on.map(kind => if kind is :closed { :other("shut") } else { kind }),
    stops_on: strict.stops_on + [Kind.reopened],
  }

  moves = Schedule.new(archive, [lax]).compare([strict]).moves
  expect moves.all(move => not is_closed(files[move.file].events) and not move.is_earlier())
}
