// Compares built code with the plain version at full size. Tests run vector code a lane at a time
// and on one thread, so only this reaches the real instructions and the other cores.

import random
import retention { Archive, Event, Move, Rule, Schedule }
import time { Date }
import ../tests/awkward { File }
import ./small_bank
import ../tests/large_bank
import ../tests/plain
import ../tests/plain_words

data Mismatch { file: Int, found: Text, expected: Text }

const today = Date { year: 2027, month: 1, day: 9 }

// `next` gives the archive's files again, in order.
fn check(archive: Archive, policy: [Rule], proposal: [Rule], next: fn() -> File) {
  schedule = Schedule.new(archive, policy)
  comparison = schedule.compare(proposal)
  var eligible = List<Size>(), moves = List<Move>()
  for number in 0..archive.size() {
    file = next()
    current = check_file(schedule, policy, number, file)
    proposed = check_file(comparison.proposed, proposal, number, file)
    if current is some(day) and day <= today { eligible.push(number) }
    if current != proposed { moves.push(Move { file: number, current, proposed }) }
  }

  if schedule.eligible(today) != eligible { panic("the wrong files are eligible") }
  if comparison.moves != moves { panic("the wrong files move") }
}

// Returns the plain version's date.
fn check_file(schedule: Schedule, policy: [Rule], number: Size, file: File) -> Date? {
  (found, expected) = (schedule.verdict(number), plain.verdict(policy, file.class, file.events))
  reason = plain_words.reason(expected)
  if found != expected or "{found}" != reason or schedule.date(number) != expected.date() {
    fail Mismatch { file: number, found: "{found}", expected: reason }
  }

  expected.date()
}

fn check_bank() {
  var rng = random.new(1), archive = small_bank.empty_archive()
  for _ in 0..3_000_000 {
    file = small_bank.file(edit rng)
    _ = archive.add(file.class, file.events)
  }

  rng = random.new(1)
  check(archive, small_bank.policy, small_bank.proposal, () => small_bank.file(edit rng))
}

// This has many classes and long histories, and proposals that leave most classes alone.
fn check_large_bank() {
  var rng = random.new(3), archive = large_bank.empty_archive()
  files = List.filled_by(200_000, _ => large_bank.file(edit rng))
  for file in files { _ = archive.add(file.class, file.events) }
  policy = large_bank.policy()
  proposals = large_bank.proposals(policy)
  for proposal in [proposals[1], proposals[3], proposals[9]] {
    var at = 0
    check(archive, policy, proposal, () => {
      at += 1
      files[at - 1]
    })
  }
}

fn check_awkward_files() {
  var rng = random.new(2)
  for _ in 0..500 {
    var files = awkward.files(edit rng, 1000)
    for _ in 0..100 { files.push(awkward.muddled_file(edit rng)) }
    for at in 0..100 { files.push(awkward.from_extracts(edit rng, files[at])) }
    (policy, proposal) = (awkward.policy(edit rng), awkward.policy(edit rng))
    archive = awkward.archive_of(edit rng, files)
    files.reverse()
    check(archive, policy, proposal, () => files.pop() else panic("there's one for each file"))
  }
}

// One file is closed on each day of the calendar.
fn check_every_day() {
  days = Date { year: 0, month: 1, day: 1 }.through(Date { year: 9999, month: 12, day: 31 })
  var archive = small_bank.empty_archive(), at = 0
  for on in days { _ = archive.add("loan", [Event { on, kind: :closed }]) }
  short = Rule { name: "Short", classes: ["loan"], keep: :months(1) }
  check(archive, [short], [Rule { ..short, keep: :months(1201) }], () => {
    at += 1
    File { class: "loan", events: [Event { on: days[at - 1], kind: :closed }] }
  })
}

// One file has a million events, with 250,000 holds open at once. That's too long for the plain
// version, which takes quadratic time.
fn check_long_history() {
  closed = Date { year: 2000, month: 1, day: 1 }
  (placed, released) = (Date { ..closed, day: 11 }, Date { ..closed, day: 20 })
  var events: List<Event> = [Event { on: closed, kind: :closed }]
  for n in 0..250_000 {
    events.push(Event { on: placed, kind: :hold_placed("case {n}") })
    for back in [2 * n, 2 * n + 1] {
      events.push(Event { on: Date.from_day_number(closed.day_number() - back), kind: :complaint })
    }

    events.push(Event { on: released, kind: :hold_released("case {n}") })
  }

  var archive = small_bank.empty_archive()
  (clear, held) = (archive.add("loan", events), archive.add("loan", events[..events.size - 1]))
  again = Event { on: placed, kind: :closed }
  muddled = archive.add("loan", events[..events.size - 1] + [again])
  schedule = Schedule.new(archive, small_bank.policy)
  if schedule.date(clear) != Date.of(2006, 1, 12) { panic("the long history has the wrong date") }
  if schedule.verdict(held) is not :held([_]) { panic("the last of many holds was lost") }
  :review(:contradiction(found), none) = schedule.verdict(muddled) else panic("it was closed twice")
  if schedule.verdict(held) != :held(found.holds) { panic("a review has the wrong holds") }
}

fn main() {
  check_bank()
  check_large_bank()
  check_awkward_files()
  check_every_day()
  check_long_history()
}
