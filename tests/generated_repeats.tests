// Histories with repeats, against the plain version and against harms that are stated without its
// method.

import random { Rng }
import retention { Event, Kind, Rule, Verdict }
import ./awkward { File }
import ./dates { event }
import ./plain
import ./samples { Sample }

fn sample_with_repeats(edit rng: Rng) -> Sample {
  var given = Sample.draw(edit rng, 60, awkward.file)
  for _ in 0..30 { given.files.push(awkward.muddled_file(edit rng)) }
  for _ in 0..20 { given.files.push(awkward.hectic_file(edit rng)) }
  for _ in 0..2 { given.files.push(awkward.busy_file(edit rng)) }
  Sample { ..given, files: given.files.map(file => awkward.from_extracts(edit rng, file)) }
}

test "histories from extracts that overlap match the plain version" (seed: u64) {
  var rng = random.new(seed)
  given = sample_with_repeats(edit rng)
  given.expect_plain(given.archive())
}

test "every listing counts, in a history that doesn't contradict itself" (seed: u64) {
  given = Sample.from_seed(seed, 100, awkward.hectic_file)
  for number, verdict in given.verdicts() {
    file = given.files[number]
    expect verdict == plain.counting_all(given.policy, file.class, file.events)
    expect verdict is not :review(:contradiction(_), _)
  }
}

test "a history that's listed twice over gets the same verdict" (seed: u64) {
  var rng = random.new(seed)
  given = sample_with_repeats(edit rng)
  expect given.listed_twice_over().verdicts() == given.verdicts()
}

// The verdict on a loan with each of these histories.
fn verdicts(policy: [Rule], histories: [List<Event>]) -> List<Verdict> {
  files = histories.map(events => File { class: "loan", events })
  Sample { policy: copy policy, files, other_events: [] }.verdicts()
}

fn with_stretch_twice(events: [Event], first: Size, end: Size) -> List<Event> {
  events[..end].list() + events[first..]
}

test "any stretch may be listed again, straight after itself" (seed: u64) {
  var rng = random.new(seed)
  once = sample_with_repeats(edit rng)
  files = once.files.map(file => {
    end = rng.between(0, file.events.size)
    File { ..file, events: with_stretch_twice(file.events, rng.between(0, end), end) }
  })

  expect Sample { ..once, files }.verdicts() == once.verdicts()
}

test "any stretch of any four events on one day may be listed again, whatever came before them" {
  kinds: List<Kind> = [
    :opened,
    :closed,
    :reopened,
    :complaint,
    :hold_placed("a"),
    :hold_released("a"),
  ]
  before = each(kinds[..0], kinds[1..2], kinds[4..5]).map(kind => event("2019-06-30", kind))
  (start, stop) =
    each((Kind.closed, Kind.complaint), (Kind.reopened, Kind.closed), (Kind.complaint, Kind.opened))
  policy = [
    Rule {
      name: "Loans",
      classes: ["loan"],
      keep: :years(6),
      starts_on: [start],
      stops_on: [stop],
    },
  ]
  for choices in 0..6.pow(4) {
    events = before + List.filled_by(4, at => event("2020-01-01", kinds[choices / 6.pow(at) % 6]))
    var histories = List<List<Event>>()
    for end in before.size..=events.size {
      for first in before.size..=end { histories.push(with_stretch_twice(events, first, end)) }
    }

    expected = plain.verdict(policy, "loan", events)
    expect verdicts(policy, histories).all(verdict => verdict == expected)
  }
}

// Every history of up to six events, each of one of two kinds and on one of two days, in order of
// date. They all follow a closure.
fn short_histories(a: Kind, b: Kind) -> List<List<Event>> {
  var all = List<List<Event>>()
  for size in 0..=6 {
    for choices in 0..1 << size {
      for on_first_day in 0..=size {
        rest = List.filled_by(size, at => {
          day = if at < on_first_day { "2020-01-01" } else { "2020-01-02" }
          event(day, if (choices >> at) & 1 == 0 { a } else { b })
        })

        all.push([event("2019-06-30", :closed)].list() + rest)
      }
    }
  }

  all
}

const on_closure: List<Rule> = [Rule { name: "Loans", classes: ["loan"], keep: :years(6) }]

// A kind of event that keeps a file, and the one that undoes it.
fn each_opposites() -> (Kind, Kind) {
  each((Kind.hold_placed("a"), Kind.hold_released("a")), (Kind.reopened, Kind.closed))
}

test "a placing, release, closure or reopening that's listed twice running changes no verdict" {
  (keeps, frees) = each_opposites()
  for events in short_histories(keeps, frees) {
    var changes = copy events
    changes.dedup()
    expect verdicts(on_closure, [events])[0] == plain.counting_all(on_closure, "loan", changes)
  }
}

test "a file whose latest event is a placing or a reopening is kept, even if that's a repeat" {
  (keeps, frees) = each_opposites()
  for events in short_histories(keeps, frees) {
    if events.last() is some(last) and last.kind == keeps {
      found = verdicts(on_closure, [events])[0]
      expect found.date() is none
      expect keeps is :reopened or "{found}".contains("\"a\" since {last.on}")
    }
  }
}
