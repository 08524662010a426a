// Some files with their links and a policy, and the checks that hold for any of those.

import random { Rng }
import retention { Archive, Move, Rule, Schedule, Verdict }
import time { Date }
import ./awkward { File }
import ./dates { date }
import ./plain
import ./plain_links
import ./plain_words

pub data Sample {
  policy: List<Rule>,
  files: List<File>,
  links: List<(Int, Int)> = [],
  classes: List<Text> = awkward.classes,
  other_events: List<Text>,
}

// An awkward policy, and `count` files from `next`.
pub fn Sample.draw(edit rng: Rng, count: Size, next: fn(edit Rng) -> File) -> Sample {
  policy = awkward.policy(edit rng)
  files = List.filled_by(count, _ => next(edit rng))
  Sample { policy, files, other_events: awkward.other_events(edit rng) }
}

// The same, for a test that draws nothing else.
pub fn Sample.from_seed(seed: u64, count: Size, next: fn(edit Rng) -> File) -> Sample {
  var rng = random.new(seed)
  Sample.draw(edit rng, count, next)
}

pub fn Sample.archive(self) -> Archive { @added_to(Archive.new(@classes, @other_events)) }

pub fn Sample.added_to(self, take archive: Archive) -> Archive {
  for file in @files { _ = archive.add(file.class, file.events) }
  for (supporter, supported) in @links { archive.link(supporter, supported) }
  archive
}

pub fn Sample.under(self, policy: [Rule]) -> Sample { Sample { ..self, policy: copy policy } }

pub fn Sample.listed_twice_over(self) -> Sample {
  Sample { ..self, files: @files.map(file => File { ..file, events: file.events.repeat(2) }) }
}

// The package's verdict on each file.
pub fn Sample.verdicts(self) -> List<Verdict> {
  archive = @archive()
  schedule = Schedule.new(archive, @policy)
  List.filled_by(@files.size, file => schedule.verdict(file))
}

// Checks all that a schedule says against the plain version, and returns the plain version's dates.
fn Sample.expect_plain_answers(self, schedule: Schedule) -> List<Date?> {
  own = @files.map(file => plain.verdict(@policy, file.class, file.events))
  expected = plain_links.verdicts(own, @links)
  for file, verdict in expected {
    expect schedule.verdict(file) == verdict and schedule.own_verdict(file) == own[file]
    expect "{schedule.verdict(file)}" == plain_words.reason(verdict)
    expect schedule.date(file) == verdict.date()
  }

  dates = expected.map(verdict => verdict.date())
  for today in [date("2024-02-01"), date("9999-12-31")] {
    expect schedule.eligible(today)
      == List.filled_by(dates.size, file => file).filter(file => has_come(dates[file], today))
  }

  dates
}

fn has_come(on: Date?, today: Date) -> Bool { on is some(day) and day <= today }

// Checks an archive of these files against the plain version: under the policy, and then under each
// proposal, which is compared with the one before it.
pub fn Sample.expect_plain(self, archive: Archive, proposals: [List<Rule>] = []) {
  schedule = Schedule.new(archive, @policy)
  @expect_plain_moves(schedule, @expect_plain_answers(schedule), proposals)
}

fn Sample.expect_plain_moves(self, schedule: Schedule, dates: [Date?], proposals: [List<Rule>]) {
  proposal = proposals.first() else return
  comparison = schedule.compare(proposal)
  proposed = @under(proposal).expect_plain_answers(comparison.proposed)
  expect comparison.moves == moves_between(dates, proposed)
  @expect_plain_moves(comparison.proposed, proposed, proposals[1..])
}

fn moves_between(before: [Date?], after: [Date?]) -> List<Move> {
  List
    .filled_by(before.size, file => Move { file, current: before[file], proposed: after[file] })
    .filter(move => move.current != move.proposed)
}
