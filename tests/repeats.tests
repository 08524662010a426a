// Worked examples of events that are listed more than once.

import retention { Archive, Event, Kind, Move, Rule, Schedule }
import ./dates { date, event }
import ./plain

const claims = Rule {
  name: "Claims",
  classes: ["loan"],
  keep: :years(6),
  restarts_on: [:complaint],
}

// Both versions have to give each reason, and so does the history listed twice over.
fn reason_under(rule: Rule, events: [Event]) -> Text {
  var archive = Archive.new(["loan"], ["repaid", "resolved"])
  (once, twice) = (archive.add("loan", events), archive.add("loan", events.repeat(2)))
  schedule = Schedule.new(archive, [rule])
  verdict = schedule.verdict(once)
  expect verdict == plain.verdict([rule], "loan", events) and verdict == schedule.verdict(twice)
  expect schedule.date(once) == verdict.date()
  expect schedule.eligible(date("9999-12-31")).is_empty() == (verdict.date() is none)
  "{verdict}"
}

fn reason(events: [Event]) -> Text { reason_under(claims, events) }

fn all_on(day: Str, kinds: [Kind]) -> List<Event> { kinds.map(kind => event(day, kind)) }

const opened = event("2010-01-01", :opened)
const closed = event("2019-06-30", :closed)

const from_closure =
  `May be destroyed from 2025-07-01: rule "Claims" keeps it for 6 years from closure on 2019-06-30.`

const awaits_closure = `Keep: rule "Claims" is waiting for closure to start its period.`

const placed = Kind.hold_placed("Ortiz")
const released = Kind.hold_released("Ortiz")

test "a closure or an opening that's listed again is ignored" {
  expect reason([opened, closed, closed]) == from_closure
  expect reason([opened, closed, closed, closed]) == from_closure
  expect reason([opened, opened, closed]) == from_closure
}

test "two closures a day apart go to review" {
  next_day = event("2019-07-01", :closed)
  review = "Review: its history has closure on 2019-07-01, when the file was already closed."
  expect reason([closed, next_day]) == review
  expect reason([closed, closed, next_day]) == review
}

test "a whole extract may follow another" {
  extract = [
    opened,
    event("2020-02-29", :closed),
    event("2021-01-01", placed),
    event("2021-01-10", released),
  ]

  expect reason(extract.repeat(2))
    == `May be destroyed from 2026-03-11: rule "Claims" keeps it for 6 years `
      + "from closure on 2020-02-29, plus 10 days on hold."
}

test "a repeat needn't come straight after its first listing, even within a day" {
  events = all_on("2019-06-30", [:opened, :closed, :opened, :closed])
    + all_on("2021-11-02", [:complaint, :complaint])
  expect reason(events)
    == `May be destroyed from 2027-11-03: rule "Claims" keeps it for 6 years `
      + "from a complaint on 2021-11-02."
}

test "a hold's placing is a repeat only if its name is the same" {
  expect reason([closed].list() + all_on("2021-01-01", [placed, placed, :hold_placed("tax")]))
    == `On hold: "Ortiz" since 2021-01-01, "tax" since 2021-01-01.`
}

test "links, the eligible files and comparisons follow the new answers" {
  var archive = Archive.new(["loan"])
  supporter = archive.add("loan", [event("2015-03-01", :closed)])
  archive.link(supporter, archive.add("loan", [opened, closed, closed]))
  schedule = Schedule.new(archive, [claims])
  expect "{schedule.verdict(0)}"
    == "May be destroyed from 2025-07-01: it supports file 1, which is kept through 2025-06-30."
  expect schedule.eligible(date("2025-06-30")).is_empty()
  expect schedule.eligible(date("2025-07-01")) == [0, 1]

  (current, proposed) = (date("2025-07-01"), date("2026-07-01"))
  expect schedule.compare([Rule { ..claims, keep: :years(7) }]).moves
    == [Move { file: 0, current, proposed }, Move { file: 1, current, proposed }]
}

test "an undeclared name is refused, however often it's listed" {
  var archive = Archive.new(["loan"])
  expect archive.add("loan", all_on("2019-06-30", [:other("x"), :other("x")])) fails :event("x")
}

test "the first listing keeps its place among that day's events" {
  expect reason(all_on("2019-06-30", [:complaint, :closed, :complaint])) == from_closure
  expect reason(all_on("2019-06-30", [:closed, :reopened, :closed])) == awaits_closure
  expect reason(
    [event("2019-01-01", placed)].list() + all_on("2019-06-30", [released, placed, released])
  ) == `On hold: "Ortiz" since 2019-06-30.`
}

test "an event of the caller's own is a repeat only if its name is the same" {
  (repaid, resolved) = (Kind.other("repaid"), Kind.other("resolved"))
  rule = Rule { ..claims, starts_on: [repaid, resolved] }
  expect reason_under(rule, all_on("2019-06-30", [repaid, resolved, repaid]))
    == `May be destroyed from 2025-07-01: rule "Claims" keeps it for 6 years `
      + `from "resolved" on 2019-06-30.`
}

test "a hold whose latest event is a placing stays open, though that placing is a repeat" {
  again = all_on("2021-01-01", [placed, released, placed])
  expect reason([closed].list() + again) == `On hold: "Ortiz" since 2021-01-01.`
  expect reason(again + [closed, event("2019-07-01", :closed)])
    == "Review: its history has closure on 2019-07-01, when the file was already closed. "
      + `On hold: "Ortiz" since 2021-01-01.`
}

test "a file that was last reopened stays open, though that reopening is a repeat" {
  expect reason([closed].list() + all_on("2020-01-01", [:reopened, :closed, :reopened]))
    == awaits_closure
}

test "a repeated placing or reopening is ignored if it isn't the last word" {
  expect reason(all_on("2019-06-30", [:closed, placed, released, placed, released])) == from_closure

  again = all_on("2019-06-01", [placed, released, placed])
  expect reason(again + [event("2019-06-02", placed), event("2019-06-03", released), closed])
    == from_closure
  expect reason(again + [event("2019-06-03", released), closed])
    == `Review: its history has the release of hold "Ortiz" on 2019-06-03, when that hold wasn't open.`

  reopenings = all_on("2019-01-01", [:reopened, :closed, :reopened])
  expect reason(reopenings + [event("2018-01-01", :closed), event("2019-02-01", :reopened), closed])
    == from_closure
}
