// Random policies and histories that are made to collide: short periods, events a few days apart,
// overlapping holds, and dates around leap days and the calendar's two ends.

import random { Rng }
import retention { Archive, Event, Kind, Period, Rule }
import time { Date }

pub data File { class: Text, events: List<Event> }

pub const classes: List<Text> = ["loan", "card", "deed"]
pub const hold_names: List<Text> = ["tax", "suit", "audit"]

// The unused names come first. With them, the used ones have the last codes that fit in a vector's
// table, or just miss it, or have codes that don't fit in a byte.
pub fn other_events(edit rng: Rng) -> List<Text> {
  List.filled_by(pick(edit rng, [0, 57, 58, 300]), n => "unused {n}") + ["repaid", "sold"]
}

const kinds: List<Kind> = [
  :opened,
  :closed,
  :reopened,
  :complaint,
  :other("repaid"),
  :other("sold"),
]

const eras: List<Text> = ["0000-01-01", "1900-01-20", "2000-02-20", "2023-12-20", "9999-11-10"]

pub fn archive_of(edit rng: Rng, files: [File]) -> Archive {
  var archive = Archive.new(classes, other_events(edit rng))
  for file in files { _ = archive.add(file.class, file.events) }
  archive
}

pub fn policy(edit rng: Rng) -> List<Rule> {
  var rules = List<Rule>()
  for n in 0..1 + rng.below(5) { rules.push(rule(edit rng, "rule {n}")) }
  rules
}

fn rule(edit rng: Rng, name: Str) -> Rule {
  starts_on: List<Kind> = match rng.below(10) {
    0..=4 => [:closed]
    5..=6 => [pick(edit rng, kinds[3..]), :closed]
    else => rng.sample(kinds, 1 + rng.below(2))
  }

  restarts_on = rng.sample(kinds, rng.below(3))
  stops_on = rng.sample(kinds, rng.below(2))
  can_start = kinds.filter(kind => kind is not :reopened or not starts_on.has(:closed))
  Rule {
    name,
    classes: rng.sample(classes, 1 + rng.below(3)),
    keep: period(edit rng),
    starts_on: starts_on.filter(kind => can_start.has(kind)),
    restarts_on: restarts_on.filter(kind => can_start.has(kind)),
    stops_on: stops_on.filter(kind => not starts_on.has(kind) and not restarts_on.has(kind)),
    only_if: if rng.chance(0.3) { rng.sample(kinds, 1 + rng.below(2)) } else { [] },
    is_suspended_by_holds: rng.chance(0.7),
  }
}

fn period(edit rng: Rng) -> Period {
  match rng.below(40) {
    0..=1 => :forever
    2 => :years(rng.below(10_001))
    3 => :days(rng.below(3_652_426))
    4..=7 => :years(rng.below(5))
    8..=17 => :months(rng.below(3))
    else => :days(rng.below(32))
  }
}

pub fn file(edit rng: Rng) -> File {
  File { class: pick(edit rng, classes), events: history(edit rng) }
}

pub fn files(edit rng: Rng, count: Size) -> List<File> {
  List.filled_by(count, _ => file(edit rng))
}

// Most links join near neighbors, so they make chains and circles. Some are repeats, or join a file
// to itself.
pub fn links(edit rng: Rng, file_count: Size) -> List<(Int, Int)> {
  reach = pick(edit rng, [1, 3, 3, file_count])
  List.filled_by(rng.below(pick(edit rng, [4, file_count, file_count * 2])), _ => {
    supporter = rng.below(file_count)
    (supporter, (supporter + rng.between(-reach, reach)).floor_mod(file_count))
  })
}

// A long history with no contradiction. Its days are listed in any order, and each has a few
// events.
pub fn busy_file(edit rng: Rng) -> File {
  var on = Date { year: 2023, month: 12, day: 1 }, days = List<List<Event>>(), is_closed = false
  for _ in 0..rng.between(5, 30) {
    on = on.plus_days(rng.between(1, 3)) else panic("it's far from the calendar's end")
    var events = List<Event>()
    for _ in 0..rng.between(1, 4) {
      var kind = pick(edit rng, kinds[2..])
      if kind is :reopened and not is_closed { kind = :closed }
      if kind is :closed | :reopened { is_closed = not is_closed }
      events.push(Event { on, kind })
    }

    days.push(events)
  }

  if rng.chance(0.5) { rng.shuffle(edit days) }
  File { class: pick(edit rng, classes), events: days.flatten() }
}

// A history with no contradiction, in which things often happen more than once in a day.
pub fn hectic_file(edit rng: Rng) -> File {
  var events = List<Event>(), day = 1
  if rng.chance(0.5) {
    events.push(Event { on: Date { year: 2024, month: 1, day }, kind: :opened })
  }

  pairs: List<(Kind, Kind)> = [(Kind.closed, Kind.reopened)].list()
    + hold_names[..rng.below(3)].map(name => (Kind.hold_placed(name), Kind.hold_released(name)))
  for _ in 0..rng.below(30) {
    if rng.chance(0.15) { day += 1 }
    (begins, ends) = pick(edit rng, pairs)
    has_begun = events.count(each => each.kind == begins) > events.count(each => each.kind == ends)
    kind = if rng.chance(0.4) {
      pick(edit rng, kinds[3..])
    } else if has_begun {
      ends
    } else {
      begins
    }

    events.push(Event { on: Date { year: 2024, month: 1, day }, kind })
  }

  File { class: pick(edit rng, classes), events }
}

// A history with no regard for sense, in which holds are placed and released at random. Most of
// these contradict themselves, many more than once.
pub fn muddled_file(edit rng: Rng) -> File {
  var events = List<Event>()
  for _ in 0..rng.below(if rng.chance(0.1) { 50 } else { 12 }) {
    name = pick(edit rng, hold_names)
    kind = pick(edit rng, [pick(edit rng, kinds), :hold_placed(name), :hold_released(name)])
    events.push(Event { on: Date { year: 2024, month: 1, day: rng.between(1, 9) }, kind })
  }

  File { class: pick(edit rng, classes), events }
}

// A history as it might be put together from a few extracts, which may overlap or stop partway
// through a day.
pub fn from_extracts(edit rng: Rng, file: File) -> File {
  var events = List<Event>(), covered = 0
  while covered < file.events.size {
    (first, end) = (rng.between(0, covered), rng.between(covered, file.events.size))
    events.extend(file.events[first..end])
    covered = end
  }

  end = rng.between(0, covered)
  File { ..file, events: events + file.events[rng.between(0, end)..end] }
}

// Most histories make sense and end with no open hold, so that they reach the lanes.
fn history(edit rng: Rng) -> List<Event> {
  var on = Date.parse(pick(edit rng, eras)) else panic("an era is a date")
  var events = List<Event>(), is_closed = false, holds = Set<Text>()
  if rng.chance(0.7) { events.push(Event { on, kind: :opened }) }
  for _ in 0..rng.below(if rng.chance(0.05) { 40 } else { 9 }) {
    on = later(edit rng, on)
    name = pick(edit rng, hold_names)
    kind: Kind = match rng.below(100) {
      0 => pick(edit rng, copy kinds + [:hold_placed(name), :hold_released(name)])
      1..=35 => if holds.has(name) { :hold_released(name) } else { :hold_placed(name) }
      36..=70 if not is_closed => :closed
      36..=45 => :reopened
      else => pick(edit rng, kinds[3..])
    }

    match kind {
      :closed | :reopened => is_closed = kind is :closed
      :hold_placed(_) => holds.add(name)
      :hold_released(_) => _ = holds.swap_remove(name)
      else => {}
    }

    events.push(Event { on, kind })
  }

  for name in holds {
    on = later(edit rng, on)
    if rng.chance(0.9) { events.push(Event { on, kind: :hold_released(name) }) }
  }

  if rng.chance(0.2) { rng.shuffle(edit events) }
  events
}

// A history that reaches the calendar's last day stays on it.
fn later(edit rng: Rng, on: Date) -> Date {
  on.plus_days(rng.below(12)) else Date { year: 9999, month: 12, day: 31 }
}

fn pick<T: Copy>(edit rng: Rng, items: [T]) -> T { rng.choice(items) else panic("there are items") }
