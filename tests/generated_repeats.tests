// Histories with repeats against the plain version, the ticket's words and the harms.

import random { Rng }
import retention { Archive, Event, Kind, Rule, Schedule, Verdict }
import ./awkward { File }
import ./dates { event }
import ./plain
import ./plain_words

fn files_with_repeats(edit rng: Rng) -> List<File> {
  var files = awkward.files(edit rng, 60)
  for _ in 0..30 { files.push(awkward.muddled_file(edit rng)) }
  for _ in 0..20 { files.push(awkward.hectic_file(edit rng)) }
  for _ in 0..2 { files.push(awkward.busy_file(edit rng)) }
  files.map(file => awkward.from_extracts(edit rng, file))
}

fn verdicts(archive: Archive, policy: [Rule]) -> List<Verdict> {
  schedule = Schedule.new(archive, policy)
  List.filled_by(archive.size(), file => schedule.verdict(file))
}

test "histories from extracts that overlap match the plain version" (seed: u64) {
  var rng = random.new(seed)
  (policy, files) = (awkward.policy(edit rng), files_with_repeats(edit rng))
  for number, verdict in verdicts(awkward.archive_of(edit rng, files), policy) {
    expected = plain.verdict(policy, files[number].class, files[number].events)
    expect verdict == expected and "{verdict}" == plain_words.reason(expected)
  }
}

test "every listing counts, in a history that doesn't contradict itself" (seed: u64) {
  var rng = random.new(seed)
  (policy, files) =
    (awkward.policy(edit rng), List.filled_by(100, _ => awkward.hectic_file(edit rng)))
  for number, verdict in verdicts(awkward.archive_of(edit rng, files), policy) {
    expect verdict == plain.counting_all(policy, files[number].class, files[number].events)
    expect verdict is not :review(:contradiction(_), _)
  }
}

test "a history that's listed twice over gets the same verdict" (seed: u64) {
  var rng = random.new(seed)
  (policy, once) = (awkward.policy(edit rng), files_with_repeats(edit rng))
  twice = once.map(file => File { ..file, events: file.events.repeat(2) })
  expect verdicts(awkward.archive_of(edit rng, twice), policy)
    == verdicts(awkward.archive_of(edit rng, once), policy)
}

fn with_stretch_twice(events: [Event], first: Size, end: Size) -> List<Event> {
  events[..end].list() + events[first..]
}

test "any stretch may be listed again, straight after itself" (seed: u64) {
  var rng = random.new(seed)
  (policy, once) = (awkward.policy(edit rng), files_with_repeats(edit rng))
  twice = once.map(file => {
    end = rng.between(0, file.events.size)
    File { ..file, events: with_stretch_twice(file.events, rng.between(0, end), end) }
  })

  expect verdicts(awkward.archive_of(edit rng, twice), policy)
    == verdicts(awkward.archive_of(edit rng, once), policy)
}

test "so may any stretch of any four events on one day, whatever came before them" {
  kinds: List<Kind> = [
    :opened,
    :closed,
    :reopened,
    :complaint,
    :hold_placed("a"),
    :hold_released("a"),
  ]
  before = each(kinds[..0], kinds[1..2], kinds[4..5]).map(kind => event("2019-06-30", kind))
  (start, stop) =
    each((Kind.closed, Kind.complaint), (Kind.reopened, Kind.closed), (Kind.complaint, Kind.opened))
  policy = [
    Rule {
      name: "Loans",
      classes: ["loan"],
      keep: :years(6),
      starts_on: [start],
      stops_on: [stop],
    },
  ]
  for choices in 0..6.pow(4) {
    events = before + List.filled_by(4, at => event("2020-01-01", kinds[choices / 6.pow(at) % 6]))
    var archive = Archive.new(["loan"])
    for end in before.size..=events.size {
      for first in before.size..=end {
        _ = archive.add("loan", with_stretch_twice(events, first, end))
      }
    }

    expected = plain.verdict(policy, "loan", events)
    expect verdicts(archive, policy).all(verdict => verdict == expected)
  }
}

// Every history of up to six events, each of one of two kinds and on one of two days, in order of
// date. They all follow a closure.
fn short_histories(a: Kind, b: Kind) -> List<List<Event>> {
  var all = List<List<Event>>()
  for size in 0..=6 {
    for choices in 0..1 << size {
      for on_first_day in 0..=size {
        rest = List.filled_by(size, at => {
          day = if at < on_first_day { "2020-01-01" } else { "2020-01-02" }
          event(day, if (choices >> at) & 1 == 0 { a } else { b })
        })

        all.push([event("2019-06-30", :closed)].list() + rest)
      }
    }
  }

  all
}

test "an event that's listed twice running counts once, and the last word keeps a file" {
  (keeps, frees) =
    each((Kind.hold_placed("a"), Kind.hold_released("a")), (Kind.reopened, Kind.closed))
  policy = [Rule { name: "Loans", classes: ["loan"], keep: :years(6) }]
  for events in short_histories(keeps, frees) {
    var archive = Archive.new(["loan"]), changes = copy events
    _ = archive.add("loan", events)
    changes.dedup()
    found = verdicts(archive, policy)[0]
    expect found == plain.counting_all(policy, "loan", changes)
    if events.last() is some(last) and last.kind == keeps {
      expect found.date() is none
      expect keeps is :reopened or "{found}".contains("\"a\" since {last.on}")
    }
  }
}
