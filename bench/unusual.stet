// Times inputs that are unlike a large bank's, so that tuning for that one can't make them slow.

import random { Rng }
import retention { Archive, Event, Kind, Rule, Schedule }
import time { Date }
import ../tests/awkward { File }
import ../tests/small_bank

const today = Date { year: 2027, month: 1, day: 9 }

// Does a whole run, and returns a number that depends on all of it.
fn run(take archive: Archive, files: [File], policy: [Rule], proposal: [Rule]) -> Int {
  var filled = archive
  for file in files { _ = filled.add(file.class, file.events) }
  schedule = Schedule.new(filled, policy)
  var total = schedule.eligible(today).size
  for file in 0..files.size { total += "{schedule.verdict(file)}".size }
  total + schedule.compare(proposal).moves.size
}

fn timed<E>(job: Str, work: fn() -> Int fails E) {
  start = Clock.monotonic()
  total = work()
  Console.print("{job}: {(Clock.monotonic() - start).ms()} ms ({total})")
}

fn small_archives() {
  var rng = random.new(1)
  files = List.filled_by(20_000, _ => small_bank.file(edit rng))
  timed("20,000 runs on five files", () => {
    var total = 0
    for _ in 0..20_000 {
      total += run(small_bank.empty_archive(), files[..5], small_bank.policy, small_bank.proposal)
    }

    total
  })

  var archive = small_bank.empty_archive()
  for file in files { _ = archive.add(file.class, file.events) }
  timed("100 schedules of 20,000 files", () => {
    var total = 0
    for _ in 0..100 {
      total += Schedule.new(archive, small_bank.policy).eligible(today).size
    }

    total
  })
}

// Thousands of classes, kinds and rules, with names that are very short or long and much alike, and
// dates from the whole calendar.
fn wide_archive() {
  classes = List.filled_by(5000, n => n.to_radix(36, 1))
  names = List.filled_by(3000, n => "{"very ".repeat(3)}{n} {"long ".repeat(9)}")
  var rng = random.new(2)
  policy = List.filled_by(classes.size, n => {
    kinds: List<Kind> = [:other(names[n % names.size])]
    Rule { name: "{n}", classes: [classes[n]], keep: :years(n % 30), restarts_on: kinds }
  })

  files = List.filled_by(500_000, _ => {
    var events = List.filled_by(4, _ => any_day(edit rng, :other(names[rng.below(names.size)])))
    events.push(any_day(edit rng, :closed))
    File { class: classes[rng.below(classes.size)], events }
  })

  timed(
    "500,000 files of 5,000 classes",
    () => run(Archive.new(classes, names), files, policy, policy[1..]),
  )
  Console.print("  {files.size} files")  // This keeps freeing them out of the time.
}

fn any_day(edit rng: Rng, take kind: Kind) -> Event {
  Event { on: Date { year: rng.below(10_000), month: rng.between(1, 12), day: 1 }, kind }
}

// Every file has two holds, and no other file has their names.
fn many_holds() {
  var rng = random.new(3)
  files = List.filled_by(500_000, n => {
    var events = [any_day(edit rng, :closed), any_day(edit rng, :hold_placed("first {n}"))].list()
    events.push(Event { on: events[1].on, kind: :hold_released("first {n}") })
    events.push(any_day(edit rng, :hold_placed("second {n}")))
    if n % 2 == 0 {
      events.push(Event { on: events[3].on, kind: :hold_released("second {n}") })
    }

    File { class: "loan", events }
  })

  timed(
    "500,000 files with holds",
    () => run(small_bank.empty_archive(), files, small_bank.policy, small_bank.proposal),
  )
  Console.print("  {files.size} files")
}

fn main() {
  small_archives()
  wide_archive()
  many_holds()
}
