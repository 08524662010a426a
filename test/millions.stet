// Compares built code with the plain version at full size. Tests run vector code a lane at a time
// and on one thread, so only this reaches the real instructions and the other cores.

import random
import retention { Archive, Move, Rule, Schedule }
import time { Date }
import ../tests/awkward { File }
import ../tests/bank
import ../tests/plain

data Mismatch { file: Int, found: Text, expected: Text }

const today = Date { year: 2027, month: 1, day: 9 }

// `next` gives the archive's files again, in order.
fn check(archive: Archive, policy: [Rule], proposal: [Rule], next: fn() -> File) {
  schedule = Schedule.new(archive, policy)
  var eligible = List<Size>(), moves = List<Move>()
  for number in 0..archive.size() {
    file = next()
    (found, expected) = (schedule.verdict(number), plain.verdict(policy, file.class, file.events))
    if found != expected or schedule.date(number) != expected.date() {
      fail Mismatch { file: number, found: "{found}", expected: "{expected}" }
    }

    (current, proposed) = (expected.date(), plain.verdict(proposal, file.class, file.events).date())
    if current is some(day) and day <= today { eligible.push(number) }
    if current != proposed { moves.push(Move { file: number, current, proposed }) }
  }

  if schedule.eligible(today) != eligible { panic("the wrong files are eligible") }
  if schedule.compare(proposal).moves != moves { panic("the wrong files move") }
}

fn main() {
  var rng = random.new(1), archive = bank.empty_archive()
  for _ in 0..2_000_000 {
    file = bank.file(edit rng)
    _ = archive.add(file.class, file.events)
  }

  rng = random.new(1)
  check(archive, bank.policy, bank.proposal, () => bank.file(edit rng))

  for _ in 0..300 {
    var files = awkward.files(edit rng, 1000)
    (policy, proposal) = (awkward.policy(edit rng), awkward.policy(edit rng))
    mixed = awkward.archive_of(files)
    files.reverse()
    check(mixed, policy, proposal, () => files.pop() else panic("there's one for each file"))
  }
}
