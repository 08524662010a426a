// Archives with shelves of 64 files, so that a few hundred files cross many of their edges.

import random
import ../tests/awkward { File }
import ../tests/dates { date }
import ../tests/plain
import ./vocabulary { Vocabulary }

fn small_shelves(edit rng: random.Rng, files: [File]) -> Archive {
  var made =
    Archive.with_shelves(Vocabulary.new(awkward.classes, awkward.other_events(edit rng)), 6)
  for file in files { _ = made.add(file.class, file.events) }
  made
}

// Returns the plain version's dates.
fn expect_plain(schedule: Schedule, policy: [Rule], files: [File]) -> List<Date?> {
  expected = files.map(file => plain.verdict(policy, file.class, file.events))
  today = date("2024-02-01")
  var eligible = List<Size>()
  for file, each in expected {
    expect schedule.verdict(file) == each and schedule.date(file) == each.date()
    if each.date() is some(day) and day <= today { eligible.push(file) }
  }

  expect schedule.eligible(today) == eligible
  expected.map(each => each.date())
}

fn moves_between(current: [Date?], proposed: [Date?]) -> List<Move> {
  List
    .filled_by(current.size, file => Move {
      file,
      current: current[file],
      proposed: proposed[file],
    })
    .filter(move => move.current != move.proposed)
}

test "files on many shelves match the plain version" (seed: u64) {
  var rng = random.new(seed)
  files = awkward.files(edit rng, [255, 256, 257, 320, 600][rng.below(5)])
  (policy, proposal) = (awkward.policy(edit rng), awkward.policy(edit rng))
  shelved = small_shelves(edit rng, files)
  schedule = Schedule.new(shelved, policy)
  comparison = schedule.compare(proposal)
  current = expect_plain(schedule, policy, files)
  expect comparison.moves
    == moves_between(current, expect_plain(comparison.proposed, proposal, files))
}

test "rules and kinds whose numbers don't fit in an outcome still have their reasons" {
  var rng = random.new(1)
  files = awkward.files(edit rng, 100)
  others = List.filled_by(600, n => "spare {n}") + awkward.other_events(edit rng)
  var many = Archive.new(awkward.classes + ["spare"], others)
  for file in files { _ = many.add(file.class, file.events) }
  sold = Rule {
    name: "Sold",
    classes: awkward.classes,
    keep: :days(5),
    starts_on: [:other("sold")],
  }

  _ = expect_plain(Schedule.new(many, [sold]), [sold], files)

  unused = List.filled(1023, Rule { name: "Spare", classes: ["spare"], keep: :forever })
  policy = unused + [Rule { ..sold, only_if: [:other("sold")] }] + awkward.policy(edit rng)
  _ = expect_plain(Schedule.new(many, policy), policy, files)
}
