// Archives with shelves of 64 files, so that a few hundred files cross many of their edges.

import random
import ../tests/awkward { File }
import ../tests/dates { date }
import ../tests/plain
import ./history { Kind }
import ./vocabulary { Vocabulary }

fn small_shelves(edit rng: random.Rng, files: [File]) -> Archive {
  var made =
    Archive.with_shelves(Vocabulary.new(awkward.classes, awkward.other_events(edit rng)), 6)
  for file in files { _ = made.add(file.class, file.events) }
  made
}

// Returns the plain version's dates.
fn expect_plain(schedule: Schedule, policy: [Rule], files: [File]) -> List<Date?> {
  expected = files.map(file => plain.verdict(policy, file.class, file.events))
  today = date("2024-02-01")
  var eligible = List<Size>()
  for file, each in expected {
    expect schedule.verdict(file) == each and schedule.date(file) == each.date()
    if each.date() is some(day) and day <= today { eligible.push(file) }
  }

  expect schedule.eligible(today) == eligible
  expected.map(each => each.date())
}

fn moves_between(current: [Date?], proposed: [Date?]) -> List<Move> {
  List
    .filled_by(current.size, file => Move {
      file,
      current: current[file],
      proposed: proposed[file],
    })
    .filter(move => move.current != move.proposed)
}

test "files on many shelves match the plain version" (seed: u64) {
  var rng = random.new(seed)
  files = awkward.files(edit rng, [255, 256, 257, 320, 600][rng.below(5)])
  (policy, proposal) = (awkward.policy(edit rng), awkward.policy(edit rng))
  shelved = small_shelves(edit rng, files)
  schedule = Schedule.new(shelved, policy)
  comparison = schedule.compare(proposal)
  current = expect_plain(schedule, policy, files)
  expect comparison.moves
    == moves_between(current, expect_plain(comparison.proposed, proposal, files))
}

test "a refused file leaves no trace on those before and after it" (seed: u64) {
  var rng = random.new(seed), accepted = List<File>()
  var shelved = Archive.with_shelves(Vocabulary.new(awkward.classes, ["repaid"]), 6)
  for file in awkward.files(edit rng, rng.below(600)) {
    _ = shelved.add(file.class, file.events) catch e {
      expect e == :event("sold")
      continue
    }

    accepted.push(file)
  }

  rule = Rule {
    name: "All",
    classes: awkward.classes,
    keep: :days(9),
    restarts_on: [:other("repaid")],
  }

  expect shelved.size() == accepted.size
  _ = expect_plain(Schedule.new(shelved, [rule]), [rule], accepted)
}

// Exchanges "repaid" and "sold", which leaves each of the rule's lists its size.
fn swap_own_kinds(edit rule: Rule) {
  rule.starts_on = rule.starts_on.map(swapped)
  rule.restarts_on = rule.restarts_on.map(swapped)
  rule.stops_on = rule.stops_on.map(swapped)
}

fn swapped(kind: Kind) -> Kind {
  :other(name) = kind else return kind
  :other(if name == "sold" { "repaid" } else { "sold" })
}

// Changes one thing about one rule, or adds, drops or moves a rule.
fn amended(edit rng: random.Rng, policy: [Rule]) -> List<Rule> {
  var rules = copy policy
  fresh = Rule { ..awkward.policy(edit rng)[0], name: "new" }
  if rules.is_empty() { return [fresh] }
  at = rng.below(rules.size)
  plain_rule = Rule { name: rules[at].name, classes: rules[at].classes, keep: rules[at].keep }
  match rng.below(16) {
    0 => rules.insert(at, fresh)
    1 => rules.remove(at)
    2 => rules.swap(at, 0)
    3 => rules[at].name = "renamed"
    4 => rules[at].classes = fresh.classes
    5 => rules[at].keep = fresh.keep
    6 => rules[at].only_if = [:other("sold")]
    7 => rules[at].is_suspended_by_holds = not rules[at].is_suspended_by_holds
    8 => rules[at].restarts_on = []
    9 => rules[at].stops_on = []
    10 => rules[at].starts_on.extend(rules[at].restarts_on.filter(kind => kind is not :closed))
    11 => swap_own_kinds(edit rules[at])
    12 => rules[at].only_if = rules[at].only_if.map(_ => Kind.complaint)
    13 => rules[at].restarts_on = rules[at].restarts_on.map(_ => rules[at].starts_on[0])
    14 if rules[at].starts_on.has(:closed) =>
      rules[at].stops_on = rules[at].stops_on.map(_ => Kind.reopened)
    else => rules[at] = plain_rule
  }

  rules
}

test "a small amendment, and an amendment of that, match the plain version" (seed: u64) {
  var rng = random.new(seed)
  files = awkward.files(edit rng, 150)
  policy = awkward.policy(edit rng)
  first = amended(edit rng, policy)
  second = amended(edit rng, if rng.chance(0.5) { first } else { policy })
  shelved = small_shelves(edit rng, files)
  schedule = Schedule.new(shelved, policy)
  once = schedule.compare(first)
  twice = once.proposed.compare(second)
  between = expect_plain(once.proposed, first, files)
  expect once.moves == moves_between(expect_plain(schedule, policy, files), between)
  expect twice.moves == moves_between(between, expect_plain(twice.proposed, second, files))
}

test "rules and kinds whose numbers don't fit in an outcome still have their reasons" {
  var rng = random.new(1)
  files = awkward.files(edit rng, 100)
  others = List.filled_by(600, n => "spare {n}") + awkward.other_events(edit rng)
  var many = Archive.new(awkward.classes + ["spare"], others)
  for file in files { _ = many.add(file.class, file.events) }
  sold = Rule {
    name: "Sold",
    classes: awkward.classes,
    keep: :days(5),
    starts_on: [:other("sold")],
  }

  _ = expect_plain(Schedule.new(many, [sold]), [sold], files)
  stopped = Rule { ..sold, starts_on: [:closed], stops_on: [:other("sold")] }
  _ = expect_plain(Schedule.new(many, [stopped]), [stopped], files)

  unused = List.filled(1023, Rule { name: "Spare", classes: ["spare"], keep: :forever })
  policy = unused + [Rule { ..sold, only_if: [:other("sold")] }] + awkward.policy(edit rng)
  _ = expect_plain(Schedule.new(many, policy), policy, files)
}
