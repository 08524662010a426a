// Judges a few of a bank's files, and shows what a proposed change of rules would do to them.

import retention { Archive, Event, Kind, Rule, Schedule }
import time { Date }

const policy: List<Rule> = [
  Rule {
    name: "Claims",
    classes: ["account", "mortgage"],
    keep: :years(6),
    restarts_on: [:complaint],
  },
  Rule { name: "Deeds", classes: ["mortgage"], keep: :years(12), starts_on: [:other("repaid")] },
  Rule { name: "Guarantees", classes: ["guarantee"], keep: :years(3) },
]

// Claims would be kept a year less, and deeds three years more.
const proposal: List<Rule> = [
  Rule { ..policy[0], keep: :years(5) },
  Rule { ..policy[1], keep: :years(15) },
  policy[2],
]

data File { id: Text, class: Text, events: List<Event> }

const files: List<File> = [
  File {
    id: "A-1",
    class: "account",
    events: [on("2009-04-01", :opened), on("2019-06-30", :closed)],
  },
  File {
    id: "A-2",
    class: "account",
    events: [on("2019-06-30", :closed), on("2021-11-02", :complaint)],
  },
  File {
    id: "A-3",
    class: "account",
    events: [
      on("2020-02-29", :closed),
      on("2022-01-10", :hold_placed("tax inquiry")),
      on("2022-04-19", :hold_released("tax inquiry")),
    ],
  },
  File {
    id: "A-4",
    class: "account",
    events: [
      on("2012-08-15", :closed),
      on("2016-03-01", :hold_placed("Ortiz suit")),
      on("2022-01-10", :hold_placed("tax inquiry")),
      on("2022-04-19", :hold_released("tax inquiry")),
    ],
  },
  File {
    id: "A-5",
    class: "account",
    events: [on("2015-05-05", :closed), on("2017-07-07", :closed)],
  },
  File { id: "A-6", class: "account", events: [on("2021-09-01", :opened)] },
  File {
    id: "M-1",
    class: "mortgage",
    events: [on("2014-10-01", :other("repaid")), on("2014-12-01", :closed)],
  },
  File { id: "G-1", class: "guarantee", events: [on("2014-12-01", :closed)] },
]

// The first file of each pair supports the second, so it's kept for as long as that one is.
const links: List<(Text, Text)> = [("G-1", "M-1")]

fn number_of(id: Str) -> Int {
  files.find_where(file => file.id == id) else panic("the demo's links are between its files")
}

const today = date("2027-01-09")

fn date(text: Str) -> Date { Date.parse(text) else panic("the demo's dates are valid") }

fn on(day: Str, kind: Kind) -> Event { Event { on: date(day), kind } }

fn date_text(day: Date?) -> Text {
  if day is some(known) { "{known}" } else { "no date" }
}

fn main() {
  // The archive numbers files as they're added, so a file's number is its position in `files`.
  var archive = Archive.new(classes: ["account", "mortgage", "guarantee"], other_events: ["repaid"])
  for file in files { _ = archive.add(file.class, file.events) }
  for (supporter, supported) in links { archive.link(number_of(supporter), number_of(supported)) }

  schedule = Schedule.new(archive, policy)
  for number, file in files {
    Console.print("{number}  {file.id}  {schedule.verdict(number)}")
  }

  eligible = schedule.eligible(today).map(number => files[number].id)
  Console.print("\nMay be destroyed on {today}: {eligible.join(", ")}")

  Console.print("\nUnder the proposal:")
  for move in schedule.compare(proposal).moves {
    change = "{date_text(move.current)} becomes {date_text(move.proposed)}"
    Console.print(
      "{files[move.file].id}  {change}, {if move.is_earlier() { "earlier" } else { "later" }}"
    )
  }
}
