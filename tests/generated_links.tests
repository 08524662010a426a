// Random links, against the plain version and against harms that are stated without its method.

import random { Rng }
import retention { Rule, Schedule }
import ./awkward
import ./plain
import ./samples { Sample }

// Few awkward files have dates, so half of the samples take most of their files from those that do.
// Files are drawn with repeats, which makes ties.
fn sample(edit rng: Rng) -> Sample {
  var policy = awkward.policy(edit rng)
  if rng.chance(0.2) {
    policy.push(Rule { name: "Deeds", classes: ["deed"], keep: :forever })
  }

  var pool = awkward.files(edit rng, 60) + List.filled_by(5, _ => awkward.muddled_file(edit rng))
  if rng.chance(0.5) {
    pool = pool[..2]
      + pool.filter(file => plain.verdict(policy, file.class, file.events).date() is not none)
  }

  files = List.filled_by(rng.between(1, 150), _ => pool[rng.below(pool.size)])
  links = awkward.links(edit rng, files.size)
  Sample { policy, files, links, other_events: awkward.other_events(edit rng) }
}

test "linked files match the plain version, under a proposal and a proposal of that" (seed: u64) {
  var rng = random.new(seed)
  given = sample(edit rng)
  first = given.policy[1..] + awkward.policy(edit rng)[..1]
  second = given.policy + awkward.policy(edit rng)[..1]
  given.expect_plain(given.archive(), [first, second])
}

test "the samples reach every ending, both in review and out of it" {
  var rng = random.new(1), seen = Set<Text>()
  for _ in 0..40 {
    for verdict in sample(edit rng).verdicts() {
      if verdict is :supporting(support) | :review(_, some(support)) {
        seen.add("{verdict.name} {support.why.name}")
      }
    }
  }

  expect seen.size == 2 * 5
}

test "no file is eligible on a day when a file that it supports isn't" (seed: u64) {
  var rng = random.new(seed)
  given = sample(edit rng)
  archive = given.archive()
  schedule = Schedule.new(archive, given.policy)
  for (supporter, supported) in given.links {
    day = schedule.date(supporter) else continue
    eligible = schedule.eligible(day)
    expect eligible.has(supporter) and eligible.has(supported)
    if day.plus_days(-1) is some(eve) { expect not schedule.eligible(eve).has(supporter) }
  }
}

test "more links never give a file a date, or make one earlier" (seed: u64) {
  var rng = random.new(seed)
  more = sample(edit rng)
  fewer = Sample { ..more, links: more.links[..rng.between(0, more.links.size)] }
  before = fewer.verdicts()
  for file, verdict in more.verdicts() {
    if verdict.date() is some(day) { expect before[file].date() is some(sooner) and sooner <= day }
  }
}

test "the order of links doesn't matter, and nor do repeats" (seed: u64) {
  var rng = random.new(seed)
  given = sample(edit rng)
  var links = given.links + given.links[..given.links.size / 2]
  rng.shuffle(edit links)
  expect Sample { ..given, links }.verdicts() == given.verdicts()
}

// No link leads from the first files to the rest, so none of them supports one of those.
test "only the files that a file supports can change its answer" (seed: u64) {
  var rng = random.new(seed)
  given = sample(edit rng)
  count = rng.between(0, given.files.size)
  whole = Sample { ..given, links: given.links.filter(link => link.0 >= count or link.1 < count) }
  alone = Sample {
    ..whole,
    files: whole.files[..count],
    links: whole.links.filter(link => link.0 < count),
  }

  expect whole.verdicts()[..count] == alone.verdicts()
}
