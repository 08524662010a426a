// Archives with shelves of 64 files, so that a few hundred files cross many of their edges.

import random
import ../tests/awkward { File }
import ../tests/samples { Sample }
import ./history { Kind }
import ./vocabulary { Vocabulary }

fn small_shelves(given: Sample) -> Archive {
  given.added_to(Archive.with_shelves(Vocabulary.new(given.classes, given.other_events), 6))
}

test "files on many shelves match the plain version" (seed: u64) {
  var rng = random.new(seed)
  count = [255, 256, 257, 320, 600][rng.below(5)]
  given = Sample.draw(edit rng, count, awkward.file)
  given.expect_plain(small_shelves(given), [awkward.policy(edit rng)])
}

test "a refused file leaves no trace on those before and after it" (seed: u64) {
  var rng = random.new(seed), accepted = List<File>()
  var shelved = Archive.with_shelves(Vocabulary.new(awkward.classes, ["repaid"]), 6)
  for file in awkward.files(edit rng, rng.below(600)) {
    _ = shelved.add(file.class, file.events) catch e {
      expect e == :event("sold")
      continue
    }

    accepted.push(file)
  }

  rule = Rule {
    name: "All",
    classes: awkward.classes,
    keep: :days(9),
    restarts_on: [:other("repaid")],
  }

  expect shelved.size() == accepted.size
  Sample { policy: [rule], files: accepted, other_events: ["repaid"] }.expect_plain(shelved)
}

// Exchanges "repaid" and "sold", which leaves each of the rule's lists its size.
fn swap_own_kinds(edit rule: Rule) {
  rule.starts_on = rule.starts_on.map(swapped)
  rule.restarts_on = rule.restarts_on.map(swapped)
  rule.stops_on = rule.stops_on.map(swapped)
}

fn swapped(kind: Kind) -> Kind {
  :other(name) = kind else return kind
  :other(if name == "sold" { "repaid" } else { "sold" })
}

// Changes one thing about one rule, or adds, drops or moves a rule.
fn amended(edit rng: random.Rng, policy: [Rule]) -> List<Rule> {
  var rules = copy policy
  fresh = Rule { ..awkward.policy(edit rng)[0], name: "new" }
  if rules.is_empty() { return [fresh] }
  at = rng.below(rules.size)
  plain_rule = Rule { name: rules[at].name, classes: rules[at].classes, keep: rules[at].keep }
  match rng.below(16) {
    0 => rules.insert(at, fresh)
    1 => rules.remove(at)
    2 => rules.swap(at, 0)
    3 => rules[at].name = "renamed"
    4 => rules[at].classes = fresh.classes
    5 => rules[at].keep = fresh.keep
    6 => rules[at].only_if = [:other("sold")]
    7 => rules[at].is_suspended_by_holds = not rules[at].is_suspended_by_holds
    8 => rules[at].restarts_on = []
    9 => rules[at].stops_on = []
    10 => rules[at].starts_on.extend(rules[at].restarts_on.filter(kind => kind is not :closed))
    11 => swap_own_kinds(edit rules[at])
    12 => rules[at].only_if = rules[at].only_if.map(_ => Kind.complaint)
    13 => rules[at].restarts_on = rules[at].restarts_on.map(_ => rules[at].starts_on[0])
    14 if rules[at].starts_on.has(:closed) =>
      rules[at].stops_on = rules[at].stops_on.map(_ => Kind.reopened)
    else => rules[at] = plain_rule
  }

  rules
}

test "a small amendment, and an amendment of that, match the plain version" (seed: u64) {
  var rng = random.new(seed)
  given = Sample.draw(edit rng, 150, awkward.file)
  first = amended(edit rng, given.policy)
  second = amended(edit rng, if rng.chance(0.5) { first } else { given.policy })
  given.expect_plain(small_shelves(given), [first, second])
}

test "rules and kinds whose numbers don't fit in an outcome still have their reasons" {
  var rng = random.new(1)
  given = Sample.draw(edit rng, 100, awkward.file)
  others = List.filled_by(600, n => "spare {n}") + given.other_events
  many = given.added_to(Archive.new(given.classes + ["spare"], others))
  sold = Rule {
    name: "Sold",
    classes: awkward.classes,
    keep: :days(5),
    starts_on: [:other("sold")],
  }

  given.under([sold]).expect_plain(many)
  stopped = Rule { ..sold, starts_on: [:closed], stops_on: [:other("sold")] }
  given.under([stopped]).expect_plain(many)

  unused = List.filled(1023, Rule { name: "Spare", classes: ["spare"], keep: :forever })
  policy = unused + [Rule { ..sold, only_if: [:other("sold")] }] + given.policy
  given.under(policy).expect_plain(many)
}
