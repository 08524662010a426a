# retention

This Stet package tells a records unit which files it may destroy. You give it your retention rules and
each file's dated events, such as its closure, a complaint or a legal hold. It gives each file the first
day on which it may go, or none, with a reason that a clerk can read. It also lists the files whose dates
a change of rules would move. It handles ten million files in a few seconds.

Before you destroy anything, read [What can let a file go too soon](#what-can-let-a-file-go-too-soon).

## Finding the files that may go today
Add the package to your program with `stet add PATH/TO/THIS/FOLDER records/retention`. Put your files in
an archive, make a schedule from that and your rules, and ask the schedule which files are eligible.

```stet
import records/retention { Archive, Event, Rule, Schedule }
import time { Date }

fn main() {
  closure = Event { on: Date { year: 2019, month: 6, day: 30 }, kind: :closed }
  complaint = Event { on: Date { year: 2021, month: 11, day: 2 }, kind: :complaint }
  hold = Event { on: Date { year: 2024, month: 1, day: 8 }, kind: :hold_placed("Ortiz") }

  // Files are numbered from 0, as they're added.
  var archive = Archive.new(classes: ["loan"])
  _ = archive.add("loan", [closure])
  _ = archive.add("loan", [closure, complaint])
  _ = archive.add("loan", [closure, hold])

  loans = Rule { name: "Loans", classes: ["loan"], keep: :years(6), restarts_on: [:complaint] }
  schedule = Schedule.new(archive, [loans])

  today = Date { year: 2027, month: 1, day: 9 }
  Console.print("Files that may go on {today}: {schedule.eligible(today)}")
  for file in 0..archive.size() { Console.print("{file}: {schedule.verdict(file)}") }

  comparison = schedule.compare([Rule { ..loans, keep: :years(5) }])
  for move in comparison.moves {
    if comparison.proposed.date(move.file) is some(date) {
      Console.print("Under a five-year rule, file {move.file} could go from {date}.")
    }
  }
}
```
```text
Files that may go on 2027-01-09: [0]
0: May be destroyed from 2025-07-01: rule "Loans" keeps it for 6 years from closure on 2019-06-30.
1: May be destroyed from 2027-11-03: rule "Loans" keeps it for 6 years from a complaint on 2021-11-02.
2: On hold: "Ortiz" since 2024-01-08.
Under a five-year rule, file 0 could go from 2024-07-01.
Under a five-year rule, file 1 could go from 2026-11-03.
```

demo/main.stet is a longer example, with several rules, a contradictory history and a link:

    stet build demo/main.stet -o tmp/demo && tmp/demo

## Calls
| Call | What it does |
|-|-|
| `Archive.new(classes, other_events)` | Declares the classes of file and your own kinds of event. Any other name in a file or a rule is refused, so a misspelling can't let a file go early. |
| `archive.add(class, events)` | Adds a file with its whole history, and returns its number. |
| `archive.link(supporter, supported)` | Keeps the first file for as long as the second. A number that the archive lacks is refused with an `UnknownFile`. |
| `Schedule.new(archive, rules)` | Judges every file under a policy, which is a list of rules. One archive can serve any number of policies. |
| `schedule.eligible(day)` | Lists the files that may be destroyed on that day. |
| `schedule.date(file)` | Returns the first day on which the file may be destroyed, or none. |
| `schedule.verdict(file)` | Returns `:dispose`, `:held`, `:permanent`, `:waiting`, `:supporting` or `:review`, with the details. It prints as the reason. |
| `schedule.own_verdict(file)` | Returns the verdict that the file would have with no links. |
| `schedule.compare(rules)` | Returns the schedule under proposed rules, and each file whose date moves, appears or vanishes. |

A reason or a refusal is always one line, with each name in quotation marks. In a name, `"` and `\` get
a backslash, and a line break or another character that's unsafe to print is written like `\u{a}`. A
verdict's fields have the names as they were given.

## Events
An event is `:opened`, `:closed`, `:reopened`, `:complaint`, `:other("your name")`,
`:hold_placed("its name")` or `:hold_released("its name")`. You can list a file's events in any order,
except that those of one day are taken to have happened as they're listed. A file has no date while any of
its holds is open.

A history contradicts itself if the file is opened when already in use, closed when already closed or
reopened when not closed, or if a hold is placed when already open or released when not open. The file then
goes to review, which means that it gets no date and a person has to look at it.

Such a file's reason goes on to list any open holds, as a held file's does, and they're in the `holds` of
the verdict's `Contradiction`. Its history can be unclear, so here a hold is open if it was placed more
often than released, or if its latest event is a placing. The whole history counts, including what
follows the contradiction, and each hold dates from its latest placing.

## Rules
| Field | Meaning | Default |
|-|-|-|
| `name` | What reasons call it | |
| `classes` | The classes of file that it covers | |
| `keep` | `:days(n)`, `:months(n)`, `:years(n)` or `:forever` | |
| `starts_on` | The period runs from the latest of these events | `[:closed]` |
| `restarts_on` | These start it over, if it has started | `[]` |
| `stops_on` | These cancel it until it's next started. So does reopening, if it starts on closure | `[]` |
| `only_if` | If there are any, the rule applies only to files that have had one | `[]` |
| `is_suspended_by_holds` | Whether days on hold are added to the period | `true` |

Where several rules apply, the latest date wins. A file's own date is the day after its longest period
ends, so six years from 2020-03-15 let it go on 2026-03-16. It's never before the day after the file's last
hold is released. A period that would end on a missing day, such as February 30, ends with that month. A
file that no rule applies to goes to review.

A rule that has closure in its `starts_on` keeps a file that was never closed, or has been reopened
since, and its reason names closure alone. Once the file is closed, any of its starting events counts.

A rule whose period isn't running keeps the file. So one that starts on a complaint needs
`only_if: [:complaint]`, or it will keep every file that never had one. If the period had started, the
reason names the latest event that stopped it, unless the file is waiting for closure. That event is
the `stopped_by` of the verdict's `Wait`.

## Repeats
An event is a repeat if one that's listed earlier for the same file has the same day and kind, and for a
hold or an event of your own, the same name. It needn't come straight after that one. Events on different
days are never repeats, so two closures a day apart go to review.

Every listing counts, in its place among that day's events. So a file that's closed, reopened and closed
on one day is closed. But a repeat is never a contradiction, so there are three exceptions:

- A repeated opening is ignored.
- A placing or a release is ignored if that hold's previous event is the same, on the same day. It's left
  out of a review's count of placings and releases too.
- If a file's previous closure or reopening was a closure on the same day, another closure just leaves it
  closed. The rules still see that closure in its later place. The same goes for a reopening after a
  reopening.

Listing any stretch of a history again, straight after itself, changes no date or reason. So you can put a
history together from extracts that overlap, if you heed the warnings below.

## Links
A file may support many others, and be supported by many. Support carries through, so if A supports B
and B supports C, then A supports C. Circles are allowed, and make files go together. The order of links
doesn't matter, and a repeated link, or one from a file to itself, changes nothing.

A file's own verdict and own date are what its history and the rules give it. Its date is the latest of
the own dates of itself and all the files that it supports, and it has none if any of those has none.
Being supported does nothing to a file, and events and days on hold don't pass along a link. `eligible`
and `compare` follow these dates.

If links take away a file's own date or make it later, its verdict is `:supporting(support)`. So a file
with a date may not be `:dispose`, and `verdict.date()` covers both. A file in review stays there, as
`:review(problem, support)`, whose support is none unless it supports another file. Every other file has
its own verdict.

```text
Keep: it supports file 7, which is on hold.
May be destroyed from 2031-01-01: it supports file 7, which is kept through 2030-12-31.
Review: no rule applies to it. It supports file 7, which is on hold.
```

`support.file` is the supported file whose own verdict is highest in this table. Among dates the latest
wins, and any tie goes to the lowest number.

| Its own verdict | `support.why` | Ending |
|-|-|-|
| Has an open hold, even in review | `:on_hold` | which is on hold |
| Any other review | `:in_review` | which is in review |
| Kept forever | `:permanent` | which is kept forever |
| Waiting | `:waiting` | which has no date yet |
| A date | `:dated(date)` | which is kept through the day before that date |

## What can let a file go too soon
The package believes the histories and the rules that you give it, so it can't notice these mistakes.

**An archive is a snapshot.** It knows nothing of a hold that's placed after you add the file. So add each
file with its whole history, and build the archive afresh before you destroy anything.

**Each matter needs a hold name of its own.** Two holds that are placed on one day under one name count as
one, and a single release ends both.

**Overlapping extracts must be listed oldest first.** A history can't show whether a day's last listing
really happened again, or came from an older extract that was listed last, so it's believed. A file can then
go too soon or be kept for good:

| What happened that day | An older extract, listed last | The file is taken to be |
|-|-|-|
| A hold was placed, released and placed | Placed, released | Released, so it can go |
| Closed, reopened | Closed | Closed, so it can go |
| "resolved", a complaint | "resolved" | Resolved, so it can go |
| Reopened, closed | Reopened | Open, so it can go under a rule that starts on reopening and stops on closure |
| A hold was placed and released | Placed | On hold |

**Each extract needs all of the events in its stretch.** One that leaves out a kind of event can change a
day's order in the same way, even if it's the newer one.

**A rule that doesn't start on closure can let an open file go.** It may give a date to a file that was
never closed or has been reopened, and the reason won't mention that. A rule on closure prevents this only
if it applies to the file, so one whose `only_if` isn't met is no help.

**Any starting event ends a stop.** If one rule starts on closure or "resolved", and stops on a complaint,
then closure ends the stop too. So a loan with a complaint before its closure gets a date, though that
complaint was never resolved, and so does one that's reopened and closed after a complaint. To keep a
loan until its complaint is resolved, use two rules:

```stet
policy = [
  Rule { name: "Loans", classes: ["loan"], keep: :years(6) },
  Rule {
    name: "Disputes",
    classes: ["loan"],
    keep: :years(6),
    starts_on: [:other("resolved")],
    stops_on: [:complaint],
    only_if: [:complaint],
  },
]
```

A loan that's closed on 2019-06-30 then reads as follows with the closure alone, with a complaint on
2019-06-01, and once that's "resolved" on 2020-01-06.

```text
May be destroyed from 2025-07-01: rule "Loans" keeps it for 6 years from closure on 2019-06-30.
Keep: rule "Disputes" is waiting for "resolved" to start its period.
May be destroyed from 2026-01-07: rule "Disputes" keeps it for 6 years from "resolved" on 2020-01-06.
```

**One "resolved" answers every complaint before it.** `stops_on` doesn't count or pair events, since a
history can't say which complaint a resolution answers. So record matters that can overlap as holds.

**"Kept through" doesn't mean that the other file may go.** Those words come from that file's own date. On a
circle of links, a file in review keeps the others too, though its reason may say that one of them is kept
through a day that has passed. Ask for that file's `date`.

## What's proved and what's tested
These rules are proved for any archive, links and policy:

- **A file with an open hold is never eligible,** whatever became of its other holds, and its verdict lists
  that hold. A file's date also falls after the release of each of its holds.
- **The latest date wins.** A file has a date only if each rule that applies to it has started and run out
  by then. A period that holds suspend is served in full, on days with no hold.
- **A rule that starts on closure keeps a file** that was never closed, or has been reopened since.
- **A history that contradicts itself goes to review** and gets no date. A file that no rule applies to gets
  no date either.
- **No file is eligible on a day when a file that it supports isn't.**
- **`eligible` lists exactly the files whose date has come,** and a comparison lists exactly those whose
  date would move.
- **Listing any stretch of a history again, straight after itself, changes no date or verdict.**

The proofs stop here:

- They're about the rules as you wrote them, and each history as it's listed, less the repeats that are
  ignored. So they can't protect you from anything in the section above.
- They show that `date`, `verdict`, `own_verdict`, `eligible` and `compare` give the answers of a model,
  which is in engine/model.stet and engine/link_model.stet. Whether the model means what SPEC.md does is for
  a reader to judge.
- The sentence that a verdict or a refusal prints as is only tested.
- They cover the calls that return. Indexes and sums are checked at run time, and asking about a file that
  the archive doesn't have panics. That following the links ends, and ends quickly, is only tested.
- They take the standard library's claims as given, and that work on several cores has a plain loop's
  result. They're about the source, so the built vector code is only tested.

More is proved than the list above gives, and these files in engine/ have the exact statements:

| Where | What else it proves |
|-|-|
| laws.stet | A date is at least a whole period after each event that could start or restart it. A verdict lists just the open holds, and a waiting file is waiting for what its verdict says. A proposed schedule gives the same answers as a new one. |
| link_laws.stet | A file's date is the latest own date of itself and the files that it supports, and no other file affects its verdict. More links never bring a date forward. When a verdict names a supported file, it's the highest one, and what it says of that file is true. |
| repeat_laws.stet | Every event counts at least once. Every listing counts in a history that has no repeats, or that doesn't contradict itself as it's listed. |
| archive.stet and schedule.stet | A file, a link or a policy is refused exactly when it has a fault, and the refusal names one that it really has. Files are listed in order and once each. |

The tests compare the package with a plain version, which judges one file and one rule at a time and uses
nothing of the package but its types. That the two agree is only tested, on worked examples and on generated
histories and links. The scripts in test/ compare the built vector code with the plain version on 3.8 million
made-up files, and on a closure for every day from the year 0 to 9999. They also check chains, circles and
stars of a million files, ten million files with five million links, and histories of a million events that
are each listed twice.

## Speed
The package turns each rule into a small state machine, and runs that on sixteen files at a time, one in
each vector lane, on all cores. A comparison replays only the classes whose rules differ. Files are packed
for this after every 131,072, so an occasional `add` takes a few milliseconds.

    stet build bench/main.stet -o tmp/bench && tmp/bench > /dev/null

That times 10 million files with 80 million events, 200 classes, 150 rules and no links. These are the
medians of a few runs on 2027-01-09, on a shared Xeon with AVX-512. When its other users were busy, runs
took about twice as long. The times for reasons include printing them one at a time.

| Job | One core | Four cores |
|-|-:|-:|
| Adding the files, once | 1,740 ms | 1,080 ms |
| Replaying the policy | 205 ms | 61 ms |
| Listing 6.8 million eligible files | 50 ms | 14 ms |
| Writing out every reason | 560 ms | 630 ms |
| Comparing ten proposals, which move 8.3 million dates | 770 ms | 230 ms |
| Writing out their new reasons | 460 ms | 540 ms |
| In all | 3.8 s | 2.5 s |

Memory peaks at 950 MB. Half of that is the largest proposal's list of moves, at 64 bytes each. Other
inputs change the costs as follows, and bench/unusual.stet times some odd ones.

- With every history listed twice over, adding takes about twice as long and memory is about the same. One
  file with a million events, each listed twice, takes up to 0.5 s.
- Each policy or proposal follows all the links again, mostly on one core. With five million links between
  random files, the replay takes about a second, each proposal about 0.8 s, and memory peaks at 1.2 GB.
  `tmp/bench 10000000 5000000` times that. A chain, a circle or a star of a million files takes up to a
  second for each policy. `Schedule.new` panics if more than four billion files have links.
- Each `Schedule.new` packs the files that were added since the last packing, which takes about a
  millisecond for 20,000. `compare` doesn't, so use it to try many policies on a small archive.
- If you declare 60 or more events of your own, each rule takes four bytes for each of them while it's
  replayed. That's 12 MB for 10,000 rules and 300 events, but 1.6 GB for 20,000 of each.

## Changing the package
AGENTS.md says where things are in the source. NOTES.md has the rules that must always hold, and the finer
ones that this page leaves out.
