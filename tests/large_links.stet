// Runs built code on links at full size, in the shapes that would make a search slow or deep.

import random
import retention { Archive, Event, Rule, Schedule, Support, Verdict }
import time { Date }
import ../tests/large_bank
import ../tests/plain_links

const million = 1_000_000

const loans = Rule { name: "Loans", classes: ["loan"], keep: :days(0) }
const longer = Rule { ..loans, keep: :days(1) }

// Each loan may go on the day after the one that it's given.
fn loans_closed(count: Size, day: fn(Int) -> Int) -> Archive {
  var archive = Archive.new(["loan"])
  for file in 0..count {
    _ = archive.add("loan", [Event { on: Date.from_day_number(day(file)), kind: :closed }])
  }

  archive
}

// Each file has a later date than the one before. `latest` gives the file whose date a file gets.
fn check_shape(shape: LogLine, link: fn(Int) -> (Int, Int), latest: fn(Int) -> Int) {
  var archive = loans_closed(million + 1, file => file)
  for at in 0..=million {
    (supporter, supported) = link(at)
    archive.link(supporter, supported)
  }

  start = Clock.monotonic()
  schedule = Schedule.new(archive, [loans])
  if schedule.compare([longer]).moves.size != archive.size() { panic("a file didn't move") }
  Log.line("{shape}: {(Clock.monotonic() - start).ms()} ms")

  for file in 0..archive.size() {
    (named, own) = (latest(file), schedule.own_verdict(file))
    on = Date.from_day_number(named + 1)
    linked = Verdict.supporting(Support { file: named, why: :dated(on) })
    if schedule.verdict(file) != (if named == file { own } else { linked }) {
      panic("a file has the wrong verdict")
    }

    if schedule.date(file) != on { panic("a file has the wrong date") }
  }
}

fn check_shapes() {
  check_shape("a chain up", at => (at, min(at + 1, million)), _ => million)
  check_shape("a chain down", at => (at, max(at - 1, 0)), file => file)
  check_shape("a circle up", at => (at, (at + 1) % (million + 1)), _ => million)
  check_shape("a circle down", at => ((at + 1) % (million + 1), at), _ => million)
  check_shape("a circle that leaps", at => (at, (at + 618_033) % (million + 1)), _ => million)
  check_shape("one supports all", at => (0, at), file => if file == 0 { million } else { file })
  check_shape("all support one", at => (at, million), _ => million)
}

// These files have every kind of verdict.
fn check_bank() {
  var rng = random.new(1), archive = large_bank.empty_archive()
  for _ in 0..300_000 {
    file = large_bank.file(edit rng)
    _ = archive.add(file.class, file.events)
  }

  // Links stay within groups of 50 files, or the plain version would take too long.
  links = List.filled_by(400_000, _ => {
    supporter = rng.below(archive.size())
    (supporter, supporter / 50 * 50 + rng.below(50))
  })

  for (supporter, supported) in links { archive.link(supporter, supported) }
  schedule = Schedule.new(archive, large_bank.policy())
  own = List.filled_by(archive.size(), file => schedule.own_verdict(file))
  for file, expected in plain_links.verdicts(own, links) {
    if schedule.verdict(file) != expected { panic("a verdict isn't the plain version's") }
  }
}

// The plain way here is to pass dates along every link until none moves.
fn check_ten_million() {
  var rng = random.new(2)
  var days = List.filled_by(10 * million, _ => rng.below(20_000))
  var archive = loans_closed(days.size, file => days[file])
  links = List.filled_by(5 * million, _ => (rng.below(days.size), rng.below(days.size)))
  for (supporter, supported) in links { archive.link(supporter, supported) }

  start = Clock.monotonic()
  schedule = Schedule.new(archive, [loans])
  eligible = schedule.eligible(Date.from_day_number(10_000))
  Log.line("ten million files: {(Clock.monotonic() - start).ms()} ms")

  while links.any(link => days[link.0] < days[link.1]) {
    for (supporter, supported) in links { days[supporter] = max(days[supporter], days[supported]) }
  }

  for file, day in days {
    if schedule.date(file) != Date.from_day_number(day + 1) { panic("a file has the wrong date") }
  }

  if eligible.size != days.count(day => day < 10_000) { panic("the wrong files are eligible") }
}

fn main() {
  check_shapes()
  check_bank()
  check_ten_million()
}
