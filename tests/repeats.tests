// Worked examples of events that are listed more than once.

import retention { Archive, Event, Kind, Move, Rule, Schedule }
import ./dates { date, event }
import ./examples

const claims = Rule {
  name: "Claims",
  classes: ["loan"],
  keep: :years(6),
  restarts_on: [:complaint],
}

const resolved = Kind.other("resolved")

const complaints = Rule {
  name: "Complaints",
  classes: ["loan"],
  keep: :years(6),
  starts_on: [:closed, resolved],
  stops_on: [:complaint],
}

fn reason(events: [Event]) -> Text { examples.reason([claims], events) }

fn all_on(day: Str, kinds: [Kind]) -> List<Event> { kinds.map(kind => event(day, kind)) }

const opened = event("2010-01-01", :opened)
const closed = event("2019-06-30", :closed)

const from_closure =
  `May be destroyed from 2025-07-01: rule "Claims" keeps it for 6 years from closure on 2019-06-30.`

const awaits_closure = `Keep: rule "Claims" is waiting for closure to start its period.`

const placed = Kind.hold_placed("Ortiz")
const released = Kind.hold_released("Ortiz")

test "a closure or an opening that's listed again is ignored" {
  expect reason([opened, closed, closed]) == from_closure
  expect reason([opened, closed, closed, closed]) == from_closure
  expect reason([opened, opened, closed]) == from_closure
}

test "two closures a day apart go to review" {
  next_day = event("2019-07-01", :closed)
  review = "Review: its history has closure on 2019-07-01, when the file was already closed."
  expect reason([closed, next_day]) == review
  expect reason([closed, closed, next_day]) == review
}

test "a whole extract may follow another" {
  extract = [
    opened,
    event("2020-02-29", :closed),
    event("2021-01-01", placed),
    event("2021-01-10", released),
  ]

  expect reason(extract.repeat(2))
    == `May be destroyed from 2026-03-11: rule "Claims" keeps it for 6 years `
      + "from closure on 2020-02-29, plus 10 days on hold."
}

test "a repeat needn't come straight after its first listing, even within a day" {
  events = all_on("2019-06-30", [:opened, :closed, :opened, :closed])
    + all_on("2021-11-02", [:complaint, :complaint])
  expect reason(events)
    == `May be destroyed from 2027-11-03: rule "Claims" keeps it for 6 years `
      + "from a complaint on 2021-11-02."
}

test "a hold's placing is a repeat only if its name is the same" {
  expect reason([closed].list() + all_on("2021-01-01", [placed, placed, :hold_placed("tax")]))
    == `On hold: "Ortiz" since 2021-01-01, "tax" since 2021-01-01.`
}

test "links, the eligible files and comparisons follow the new answers" {
  var archive = Archive.new(["loan"])
  supporter = archive.add("loan", [event("2015-03-01", :closed)])
  archive.link(supporter, archive.add("loan", [opened, closed, closed]))
  schedule = Schedule.new(archive, [claims])
  expect "{schedule.verdict(0)}"
    == "May be destroyed from 2025-07-01: it supports file 1, which is kept through 2025-06-30."
  expect schedule.eligible(date("2025-06-30")).is_empty()
  expect schedule.eligible(date("2025-07-01")) == [0, 1]

  (current, proposed) = (date("2025-07-01"), date("2026-07-01"))
  expect schedule.compare([Rule { ..claims, keep: :years(7) }]).moves
    == [Move { file: 0, current, proposed }, Move { file: 1, current, proposed }]
}

test "an undeclared name is refused, however often it's listed" {
  var archive = Archive.new(["loan"])
  expect archive.add("loan", all_on("2019-06-30", [:other("x"), :other("x")])) fails :event("x")
}

test "each listing has its place among that day's events" {
  expect reason(all_on("2019-06-30", [:complaint, :closed, :complaint]))
    == `May be destroyed from 2025-07-01: rule "Claims" keeps it for 6 years `
      + "from a complaint on 2019-06-30."
  expect reason(all_on("2019-06-30", [:closed, :reopened, :closed])) == from_closure
  expect reason(
    [event("2019-01-01", placed)].list() + all_on("2019-06-30", [released, placed, released])
  ) == awaits_closure
}

test "an event of the caller's own counts each time" {
  repaid = Kind.other("repaid")
  rule = Rule { ..claims, starts_on: [repaid, resolved] }
  expect examples.reason([rule], all_on("2019-06-30", [repaid, resolved, repaid]))
    == `May be destroyed from 2025-07-01: rule "Claims" keeps it for 6 years `
      + `from "repaid" on 2019-06-30.`
}

test "a hold whose latest event is a placing stays open, though that placing is a repeat" {
  again = all_on("2021-01-01", [placed, released, placed])
  expect reason([closed].list() + again) == `On hold: "Ortiz" since 2021-01-01.`
  expect reason(again + [closed, event("2019-07-01", :closed)])
    == "Review: its history has closure on 2019-07-01, when the file was already closed. "
      + `On hold: "Ortiz" since 2021-01-01.`
}

test "a file that was last reopened stays open, though that reopening is a repeat" {
  expect reason([closed].list() + all_on("2020-01-01", [:reopened, :closed, :reopened]))
    == awaits_closure
}

test "a repeated placing or reopening counts even if it isn't the last word" {
  expect reason(all_on("2019-06-30", [:closed, placed, released, placed, released])) == from_closure

  again = all_on("2019-06-01", [placed, released, placed])
  expect reason(again + [event("2019-06-02", placed), event("2019-06-03", released), closed])
    == `Review: its history has the placing of hold "Ortiz" on 2019-06-02, when that hold was `
      + `already open. On hold: "Ortiz" since 2019-06-02.`
  expect reason(again + [event("2019-06-03", released), closed]) == from_closure

  reopenings = all_on("2019-01-01", [:reopened, :closed, :reopened])
  expect reason(reopenings + [event("2018-01-01", :closed), event("2019-02-01", :reopened), closed])
    == "Review: its history has reopening on 2019-02-01, when the file wasn't closed."
}

// The reason under "Complaints", for a loan that has these events after its closure.
fn after_closure(events: [Event]) -> Text {
  examples.reason([complaints], [closed].list() + events)
}

fn on_closing_day(kinds: [Kind]) -> Text {
  examples.reason([complaints], all_on("2019-06-30", kinds))
}

fn stopped_on(day: Str) -> Text {
  `Keep: rule "Complaints" was stopped by a complaint on `
    + "{day}, and nothing has started it again."
}

const six_years = `rule "Complaints" keeps it for 6 years from `
const undisputed = "May be destroyed from 2025-07-01: {six_years}closure on 2019-06-30."

test "a second complaint in one day stops the period again" {
  disputed = all_on("2020-01-06", [:complaint, resolved, :complaint])
  expect after_closure(disputed) == stopped_on("2020-01-06")
  expect after_closure(disputed + [event("2020-01-06", resolved)])
    == "May be destroyed from 2026-01-07: {six_years}\"resolved\" on 2020-01-06."
}

test "a second complaint in one day keeps the files that support its own" {
  var archive = Archive.new(["loan"], ["resolved"])
  supporter = archive.add("loan", [event("2015-03-01", :closed)])
  disputed = [closed].list() + all_on("2020-01-06", [:complaint, resolved, :complaint])
  archive.link(supporter, archive.add("loan", disputed))
  schedule = Schedule.new(archive, [complaints])
  expect "{schedule.verdict(0)}" == "Keep: it supports file 1, which has no date yet."
  expect schedule.eligible(date("2027-01-09")).is_empty()

  proposed = date("2026-01-07")
  expect schedule.compare([Rule { ..complaints, restarts_on: [:complaint], stops_on: [] }]).moves
    == [Move { file: 0, current: none, proposed }, Move { file: 1, current: none, proposed }]
}

test "a hold that's placed again on the day of its release isn't forgotten" {
  again = all_on("2021-01-01", [placed, released, placed])
  expect after_closure(again) == `On hold: "Ortiz" since 2021-01-01.`
  expect after_closure(again + [event("2021-02-01", placed), event("2021-03-01", released)])
    == `Review: its history has the placing of hold "Ortiz" on 2021-02-01, when that hold was `
      + `already open. On hold: "Ortiz" since 2021-02-01.`
}

test "a file that's closed, reopened and closed on one day has its date" {
  expect on_closing_day([:closed, :reopened, :closed]) == undisputed
}

test "a hold that's placed or released twice in one day can end" {
  events = each(
    [event("2021-01-01", placed)].list() + all_on("2021-01-10", [released, placed, released]),
    all_on("2021-01-01", [placed, released, placed]) + [event("2021-01-10", released)],
    all_on("2021-01-01", [placed, placed]) + [event("2021-01-10", released)],
  )

  expect after_closure(events)
    == "May be destroyed from 2025-07-11: {six_years}closure on 2019-06-30, plus 10 days on hold."
}

test "a repeated opening is ignored, and no rule sees it" {
  expect on_closing_day([:opened, :closed, :opened]) == undisputed
  rule = Rule { ..complaints, stops_on: [:opened] }
  expect examples.reason([rule], all_on("2019-06-30", [:opened, :closed, :opened])) == undisputed
}

test "the rules see a repeated closure or reopening in its later place" {
  expect on_closing_day([:complaint, :closed, :complaint, :closed]) == undisputed
  expect on_closing_day([:complaint, :closed, :complaint]) == stopped_on("2019-06-30")
  expect on_closing_day([:closed, :complaint, :closed, :complaint]) == stopped_on("2019-06-30")

  rule = Rule { ..complaints, starts_on: [:reopened] }
  reopenings = all_on("2020-01-06", [:reopened, :complaint, :reopened])
  expect examples.reason([rule], [closed].list() + reopenings)
    == "May be destroyed from 2026-01-07: {six_years}reopening on 2020-01-06."
}

test "one reopening undoes a repeated closure, and one closure a repeated reopening" {
  expect reason([closed, closed, event("2020-01-06", :reopened)]) == awaits_closure
  expect reason(all_on("2019-06-30", [:closed, :reopened, :reopened, :closed])) == from_closure
}

test "a contradiction keeps its first place, and a review doesn't count ignored placings" {
  muddled = all_on("2020-01-06", [:hold_released("tax"), :closed, :reopened])
  holds = all_on("2021-01-01", [placed, placed]) + [event("2021-01-10", released)]
  expect after_closure(muddled + holds)
    == `Review: its history has the release of hold "tax" on 2020-01-06, when that hold wasn't open.`
  expect after_closure(all_on("2020-01-06", [:closed, :hold_released("tax"), :closed]))
    == "Review: its history has closure on 2020-01-06, when the file was already closed."
  expect on_closing_day([:closed, :opened, :closed])
    == "Review: its history has opening on 2019-06-30, when the file was already in use."
}

// README.md warns of each of these.
test "a day's last listing is believed, even if it came from an older extract" {
  stale = all_on("2021-01-01", [placed, released])
  expect after_closure(stale + [event("2021-01-01", placed)] + stale)
    == "May be destroyed from 2025-07-02: {six_years}closure on 2019-06-30, plus 1 day on hold."
  expect after_closure(stale + stale[..1]) == `On hold: "Ortiz" since 2021-01-01.`
  expect on_closing_day([:closed, :reopened, :closed]) == undisputed
  expect after_closure(all_on("2020-01-06", [resolved, :complaint, resolved]))
    == "May be destroyed from 2026-01-07: {six_years}\"resolved\" on 2020-01-06."

  rule = Rule { ..complaints, starts_on: [:reopened], stops_on: [:closed] }
  reopenings = all_on("2020-01-06", [:reopened, :closed, :reopened])
  expect examples.reason([rule], [closed].list() + reopenings)
    == "May be destroyed from 2026-01-07: {six_years}reopening on 2020-01-06."
}
