# retention

A Stet package that replays millions of files' histories through retention rules. It gives each file
its earliest disposal date and a reason, and lists the files whose dates a proposed policy would move.

Add it to a program with `stet add PATH/TO/THIS/FOLDER records/retention`.

```stet
import records/retention { Archive, Event, Rule, Schedule }
import time { Date }

fn main() {
  var archive = Archive.new(classes: ["loan"])
  file = archive.add("loan", [
    Event { on: Date { year: 2019, month: 6, day: 30 }, kind: :closed },
    Event { on: Date { year: 2021, month: 11, day: 2 }, kind: :complaint },
  ])

  claims = Rule { name: "Claims", classes: ["loan"], keep: :years(6), restarts_on: [:complaint] }
  schedule = Schedule.new(archive, [claims])
  Console.print("{schedule.verdict(file)}")

  comparison = schedule.compare([Rule { ..claims, keep: :years(5) }])
  for move in comparison.moves { Console.print("{comparison.proposed.verdict(move.file)}") }
}
```
```text
May be destroyed from 2027-11-03: rule "Claims" keeps it for 6 years from a complaint on 2021-11-02.
May be destroyed from 2026-11-03: rule "Claims" keeps it for 5 years from a complaint on 2021-11-02.
```

demo/main.stet has more, with holds, a contradictory history and a link:

    stet build demo/main.stet -o tmp/demo && tmp/demo

## Calls
| Call | What it does |
|-|-|
| `Archive.new(classes, other_events)` | Declares the classes of file and your own kinds of event. Any other name in a file or a rule is refused, so a misspelling can't let a file go early. |
| `archive.add(class, events)` | Adds a file with its **whole** history, and returns its number, from 0. |
| `archive.link(supporter, supported)` | Keeps the first file for as long as the second. A number that the archive lacks is refused with an `UnknownFile`. |
| `Schedule.new(archive, rules)` | Replays every file. One archive can serve any number of policies. |
| `schedule.date(file)` | The first day on which the file may be destroyed, or none. |
| `schedule.verdict(file)` | `:dispose`, `:held`, `:permanent`, `:waiting`, `:supporting` or `:review`, with the details. It prints as the reason. |
| `schedule.own_verdict(file)` | The verdict that the file would have with no links. |
| `schedule.eligible(day)` | The files that may be destroyed on that day. |
| `schedule.compare(rules)` | The schedule under proposed rules, and each file whose date moves, appears or vanishes. |

A reason or a refusal is always one line, with each name in quotation marks. In a name, `"` and `\` get
a backslash, and a line break or another character that's unsafe to print is written like `\u{a}`. A
verdict's fields have the names as they were given.

An archive is a snapshot. It knows nothing of a hold that's placed after you add the file, so build
it afresh before you destroy anything.

## Events
An event is `:opened`, `:closed`, `:reopened`, `:complaint`, `:other("your name")`,
`:hold_placed("its name")` or `:hold_released("its name")`. List them in any order, except that those
of one day are taken to have happened as they're listed.

A file goes to review if it's opened when already in use, closed when already closed or reopened when
not closed, or if a hold is placed when already open or released when not open.

Its reason then goes on to list any open holds, as a held file's does, and they're in the `holds` of the
verdict's `Contradiction`. Such a history can be unclear, so here a hold is open if it was placed more
often than released, or if its latest event is a placing. The whole history counts, including what
follows the contradiction, and each hold dates from its latest placing.

## Repeats
An event is a repeat if one that's listed earlier for the same file has the same day and kind, and for a
hold or an event of your own, the same name. It needn't come straight after that one. Events on different
days are never repeats, so two closures a day apart go to review.

Every listing counts, in its place among that day's events. So a file that's closed, reopened and closed
on one day is closed. But a repeat is never a contradiction, so there are three exceptions:

- A repeated opening is ignored.
- A placing or a release is ignored if that hold's previous event is the same, on the same day. It's left
  out of a review's count of placings and releases too.
- If a file's previous closure or reopening was a closure on the same day, another closure just leaves it
  closed. The rules still see that closure in its later place. Likewise for a reopening after a reopening.

**Give each matter a hold name of its own.** Two holds that are placed on one day under one name count as
one, and a single release ends both.

You can put a history together from extracts that overlap, since listing any stretch again, straight after
itself, changes no date or reason. **Overlapping extracts must be listed oldest first.** A history can't
show whether a day's last listing really happened again, or came from an older extract that was listed
last, so it's believed. Nothing goes to review, and a file can go too soon or be kept for good:

| What happened that day | An older extract, listed last | The file is taken to be |
|-|-|-|
| A hold was placed, released and placed | Placed, released | Released, so it can go |
| Closed, reopened | Closed | Closed, so it can go |
| "resolved", a complaint | "resolved" | Resolved, so it can go |
| Reopened, closed | Reopened | Open, so it can go under a rule that starts on reopening and stops on closure |
| A hold was placed and released | Placed | On hold |

Each extract also needs all of the events in its stretch. One that leaves out a kind of event can change a
day's order in the same way, even if it's the newer one.

## Rules
| Field | Meaning | Default |
|-|-|-|
| `name` | What reasons call it | |
| `classes` | The classes of file that it covers | |
| `keep` | `:days(n)`, `:months(n)`, `:years(n)` or `:forever` | |
| `starts_on` | The period runs from the latest of these events | `[:closed]` |
| `restarts_on` | These start it over, if it has started | `[]` |
| `stops_on` | These cancel it until it's next started. So does reopening, if it starts on closure | `[]` |
| `only_if` | If there are any, the rule applies only to files that have had one | `[]` |
| `is_suspended_by_holds` | Whether days on hold are added to the period | `true` |

A file's own date is the day after its longest period ends, and never before the day after its last hold
is released. A period that would end on a missing day, such as February 30, ends with that month.

A rule that has closure in its `starts_on` keeps a file that was never closed, or has been reopened
since, and its reason names closure alone. Once the file is closed, any of its starting events counts.
A rule that doesn't start on closure may give a date to a file that's open or has been reopened, and the
reason won't mention that.

A rule whose period isn't running keeps the file. So one that starts on a complaint needs
`only_if: [:complaint]`, or it will keep every file that never had one. If the period had started, the
reason names the latest event that stopped it, unless the file is waiting for closure. That event is
the `stopped_by` of the verdict's `Wait`.

**Any starting event ends a stop.** If one rule starts on closure or "resolved", and stops on a complaint,
then closure ends the stop too. So a loan with a complaint before its closure gets a date, though that
complaint was never resolved, and so does one that's reopened and closed after a complaint. To keep a
loan until its complaint is resolved, use two rules:

```stet
policy = [
  Rule { name: "Loans", classes: ["loan"], keep: :years(6) },
  Rule {
    name: "Disputes",
    classes: ["loan"],
    keep: :years(6),
    starts_on: [:other("resolved")],
    stops_on: [:complaint],
    only_if: [:complaint],
  },
]
```

A loan that's closed on 2019-06-30 then reads as follows with the closure alone, with a complaint on
2019-06-01, and once that's "resolved" on 2020-01-06.

```text
May be destroyed from 2025-07-01: rule "Loans" keeps it for 6 years from closure on 2019-06-30.
Keep: rule "Disputes" is waiting for "resolved" to start its period.
May be destroyed from 2026-01-07: rule "Disputes" keeps it for 6 years from "resolved" on 2020-01-06.
```

`stops_on` doesn't count or pair events, since a history can't say which complaint a resolution
answers. One "resolved" answers every complaint before it. So record matters that can overlap as holds.

## Links
A file may support many others, and be supported by many. Support carries through, so if A supports B
and B supports C, then A supports C. Circles are allowed, and make files go together. The order of links
doesn't matter, and a repeated link, or one from a file to itself, changes nothing.

A file's own verdict and own date are what its history and the rules give it. Its date is the latest of
the own dates of itself and all the files that it supports, and it has none if any of those has none.
Being supported does nothing to a file, and events and days on hold don't pass along a link. `eligible`
and `compare` follow these dates.

If links take away a file's own date or make it later, its verdict is `:supporting(support)`. So a file
with a date may not be `:dispose`, and `verdict.date()` covers both. A file in review stays there, as
`:review(problem, support)`, whose support is none unless it supports another file. Every other file has
its own verdict.

```text
Keep: it supports file 7, which is on hold.
May be destroyed from 2031-01-01: it supports file 7, which is kept through 2030-12-31.
Review: no rule applies to it. It supports file 7, which is on hold.
```

`support.file` is the supported file whose own verdict is highest in this table. Among dates the latest
wins, and any tie goes to the lowest number.

| Its own verdict | `support.why` | Ending |
|-|-|-|
| Has an open hold, even in review | `:on_hold` | which is on hold |
| Any other review | `:in_review` | which is in review |
| Kept forever | `:permanent` | which is kept forever |
| Waiting | `:waiting` | which has no date yet |
| A date | `:dated(date)` | which is kept through the day before that date |

"Kept through" comes from the other file's own date. On a circle of links, a file in review keeps the
others too, so those words in its reason don't mean that the other file may go. Ask for that file's `date`.

## Speed
Adding a file checks its names and codes its events. Every 131,072 files are then packed on up to four
cores, so an occasional `add` takes a few milliseconds. Files of one class share a block, one in each of
16 lanes. Each rule becomes a machine of eight states, which takes one step for the whole block at a
time, and the blocks are shared among the cores. A comparison replays only the classes whose rules differ.

    stet build bench/main.stet -o tmp/bench && tmp/bench > /dev/null

These times are for 10 million files with 80 million events, 200 classes and 150 rules, on an EPYC with
AVX-512. The reasons are printed one at a time, and about half of their time is the printing.
Their times leave out the check for names that need escaping, which adds about a tenth.

| Job | One core | Four cores |
|-|-:|-:|
| Adding the files, once | 1,560 ms | 900 ms |
| Replaying the policy | 150 ms | 37 ms |
| Listing 6.8 million eligible files | 21 ms | 5 ms |
| Writing out every reason | 450 ms | 450 ms |
| Comparing ten proposals, which move 8.3 million dates | 690 ms | 190 ms |
| Writing out their new reasons | 390 ms | 390 ms |
| In all | 3.3 s | 2.0 s |

Memory peaks at 930 MB. Half of that is the largest proposal's list of moves, at 64 bytes each.

A lane keeps only the last event of each kind, so repeats take no room there. With every history listed
twice over, adding takes about twice as long and memory is about the same. One file with a million events,
each listed twice, takes up to 0.5 s.

The table's times are with no links. Only files that have links cost more, and each policy or proposal follows
all the links again, mostly on one core. With five million links between random files, the replay takes
about a second, each proposal 0.6 to 0.9 s, and memory peaks at 1.2 GB. `tmp/bench 10000000 5000000` times
that. A chain, a circle or a star of a million files takes from 0.05 to 0.5 s a policy. Linked files are
counted in 32 bits, so `Schedule.new` panics if there are more than four billion of them.

Each `Schedule.new` packs the files that were added since the last packing, which takes about a
millisecond for 25,000. `compare` doesn't, so use it to try many policies on a small archive.
bench/unusual.stet times small archives and odd ones.

If you declare 60 or more events of your own, each rule takes four bytes for each of them while it's
replayed. That's 12 MB for 10,000 rules and 300 events, but 1.6 GB for 20,000 of each.

## What's proved and what's tested
engine/model.stet says what a history and a policy mean, for one file and one rule at a time, and
engine/link_model.stet says what links mean. It's proved that `date`, `verdict`, `own_verdict`,
`eligible` and `compare` give that model's answers, from the events that `add` was given and the links
that `link` was.

The rules below are about a history as it's listed, less the openings, placings and releases that are
ignored. They can't tell that extracts were listed in the wrong order, or that two matters share a hold's
name. Either can let a file go.

engine/laws.stet proves these, for any archive, links and policy:

- If a file has a hold that was placed more often than it was released, it gets no date, no verdict to
  dispose of it and no place among the eligible files, whatever the rules and its other holds.
- A `:held` verdict lists just the open holds, oldest first, each with the day of its latest placing. So
  does a review for a contradiction, where a hold is also open if its latest event is a placing.
- A date falls after the release of each of the file's holds.
- The latest date wins. A file has a date only if each rule that applies to it has a period that has
  started, and that ends before that date.
- For each rule that applies, a file's date is at least a whole period after every event that's in the
  rule's `starts_on` or `restarts_on`.
- If a rule that applies to a file starts on closure, whatever else it starts on, the file gets no date
  if it was never closed or has been reopened since.
- A `:waiting` verdict names a rule that applies to the file, and gives the first of these that's true:
  - The rule starts on closure, and the file is open.
  - The file has had none of the rule's starting events.
  - An event stopped the period, and nothing has started it since. The verdict names the latest such event.
- If a file has a date, each period that holds suspend is served in full, on days with no hold.
- A history that contradicts itself goes to review and gets no date. Nor does a file that no rule
  applies to.
- `date` and `verdict` give the same date, and `eligible` lists exactly the files whose date has come.
- A comparison lists a file exactly when its date differs from the one that `Schedule.new` would give
  under the proposal, and has both dates. Its proposed schedule has the dates, verdicts and eligible
  files that `Schedule.new` would give.

engine/link_laws.stet proves these:

- No file is eligible on a day when a file that it supports isn't.
- A file's date is the latest of the own dates of itself and the files that it supports. It has none just
  when one of those has none.
- More links never give a file a date, or make one earlier.
- Under one policy, a file's verdict depends only on itself, the files that it supports and the links from
  those. The links' order and repeats don't matter.
- A file in review stays there with the same problem, and names a file just when it supports another. Any
  other file has its own verdict, unless its date isn't its own.
- When a verdict names a supported file, it's the one that comes highest in the table under Links, and
  `why` is true of that file's own verdict.

engine/repeat_laws.stet proves these:

- Listing any stretch of a history again, straight after itself, changes no file's date or verdict. That
  covers a whole history twice over, and extracts that overlap and are listed oldest first.
- If a history doesn't contradict itself when each listing is taken for an event of its own, then every
  listing counts, in order of date and then as listed, and no contradiction is found.
- In a history with no repeats, every event counts, in that order too.
- Each event counts at least once, and an opening only once. Apart from openings, placings and releases,
  each counts as often as it's listed.
- If a hold's latest event is a placing, repeat or not, its file gets no date and isn't eligible, and its
  verdict lists that hold.
- If the latest of a file's closures and reopenings is a reopening, repeat or not, and a rule that applies
  to it starts on closure, it gets no date.

Within a day, "latest" means listed last.

These are proved too:

- `eligible` and `compare` list files in order and once each.
- A move is earlier exactly when there's a day on which only the proposal would let its file go.
- `add` gives each file the next number, and leaves earlier files as they were.
- A file is refused only for a name that wasn't declared, and then takes no number. The refusal has
  such a name, from that file.
- A link is refused exactly when the archive lacks one of its numbers, and then changes nothing. The
  refusal has that number, or the supporter's if both are lacking.
- A policy is refused exactly when it has a bad rule. The refusal has the name of one, and a flaw
  that it really has.

The proofs stop here:
- They cover the calls that return. Indexes and sums are checked at run time, and asking about a file
  that the archive doesn't have panics.
- That following the links ends, and ends quickly, is only tested.
- The sentence that a verdict or a refusal prints as is only tested.
- That the model means what the spec does is for a reader to judge. That it agrees with the plain
  version is only tested.
- They take the standard library's claims as given, and that work on several cores has a plain loop's
  result. They're about the source, so the built vector code is only tested.

The tests compare the package with a plain version, in tests/plain.stet, plain_links.stet and
plain_words.stet, on worked examples and on generated histories and links. test/millions.sh and
millions_no_avx512.sh do so on the built vector code, for 3.8 million made-up files and a closure on every
day from the year 0 to 9999. test/large_links.sh checks chains, circles and stars of a million files, and ten
million files with five million links. test/large_repeats.sh checks histories of a million events that
are each listed twice.

To change what a rule or a link means, change the plain version and the model as well as the engine. The lemmas
are in engine/proofs/, and a first `stet prove` takes about four minutes on four cores.
