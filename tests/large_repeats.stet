// Runs built code on repeats at full size, in the shapes that would make a search slow.

import random
import retention { Archive, Event, Kind, Rule, Schedule, Verdict }
import time { Date }
import ../tests/large_bank

const million = 1_000_000

const loans = Rule { name: "Loans", classes: ["loan"], keep: :days(0), restarts_on: [:complaint] }

fn on(day: Int, take kind: Kind) -> Event { Event { on: Date.from_day_number(day), kind } }

fn verdict_of(events: [Event]) -> Verdict {
  var archive = Archive.new(["loan"])
  file = archive.add("loan", events)
  Schedule.new(archive, [loans]).verdict(file)
}

// Lists a closure and a million events once, then twice over, and then each twice running.
fn check_shape(shape: LogLine, event_at: fn(Int) -> Event, is_right: fn(Verdict) -> Bool) {
  once = [on(-1, :closed)].list() + List.filled_by(million, event_at)
  expected = verdict_of(once)
  if not is_right(expected) { panic("a long history has the wrong verdict") }

  for twice in [once.repeat(2), List.filled_by(once.size * 2, at => once[at / 2])] {
    start = Clock.monotonic()
    if verdict_of(twice) != expected { panic("repeats changed a verdict") }
    time = Clock.monotonic() - start
    Log.line("{shape}: {time.ms()} ms")
    if time > 10s { panic("repeats took too long") }
  }
}

// Each hold has `count` events in turn, which are a placing, a release, a placing and so on.
fn hold_event(at: Int, count: Int) -> Kind {
  name = "case {at / count}"
  if at % count % 2 == 0 { :hold_placed(name) } else { :hold_released(name) }
}

fn goes_on(verdict: Verdict, day: Int) -> Bool { verdict.date() == Date.from_day_number(day) }

fn has_holds(verdict: Verdict, count: Int) -> Bool {
  verdict is :held(holds) and holds.size == count
}

fn check_shapes() {
  check_shape("a complaint a day", at => on(at, :complaint), it => goes_on(it, million))
  check_shape(
    "the same, backward",
    at => on(million - 1 - at, :complaint),
    it => goes_on(it, million),
  )
  check_shape("one day's complaints", _ => on(0, :complaint), it => goes_on(it, 1))
  check_shape("one day's open holds", at => on(0, hold_event(at, 1)), it => has_holds(it, million))
  check_shape("one day's released holds", at => on(0, hold_event(at, 2)), it => goes_on(it, 1))
  check_shape(
    "holds that are placed again",
    at => on(0, hold_event(at, 5)),
    it => has_holds(it, million / 5),
  )
  check_shape("one hold, all day", at => on(0, hold_event(at, million)), it => goes_on(it, 1))
  check_shape(
    "reopened and closed, all day",
    at => on(0, if at % 2 == 0 { :reopened } else { :closed }),
    it => goes_on(it, 1),
  )
}

// These are on many shelves, and have every kind of verdict.
fn check_bank() {
  var rng = random.new(1), once = large_bank.empty_archive(), twice = large_bank.empty_archive()
  for _ in 0..300_000 {
    file = large_bank.file(edit rng)
    _ = once.add(file.class, file.events)
    _ = twice.add(file.class, file.events.repeat(2))
  }

  policy = large_bank.policy()
  (expected, found) = (Schedule.new(once, policy), Schedule.new(twice, policy))
  for file in 0..once.size() {
    if found.verdict(file) != expected.verdict(file) { panic("repeats changed a verdict") }
  }
}

fn main() {
  check_shapes()
  check_bank()
}
