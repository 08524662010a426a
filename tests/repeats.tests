// Worked examples of events that are listed more than once, in the order of README.md's rules.

import retention { Archive, Event, Kind, Move, Rule, Schedule }
import ./awkward { File }
import ./dates { date, event }
import ./examples { archive_of }

const opened = event("2010-01-01", :opened)
const closed = event("2019-06-30", :closed)

const placed = Kind.hold_placed("Ortiz")
const released = Kind.hold_released("Ortiz")
const resolved = Kind.other("resolved")

// These differ only in what a complaint and its resolution do.
const loans = Rule { name: "Loans", classes: ["loan"], keep: :years(6) }
const restarting = Rule { ..loans, restarts_on: [:complaint] }
const stopping = Rule { ..loans, starts_on: [:closed, resolved], stops_on: [:complaint] }

fn reason_under(rule: Rule, events: [Event]) -> Text { examples.reason([rule], events) }

// The reason for a history with no complaint, which both of those rules have to give.
fn reason(events: [Event]) -> Text {
  expect reason_under(restarting, events) == reason_under(stopping, events)
  reason_under(restarting, events)
}

fn all_on(day: Str, kinds: [Kind]) -> List<Event> { kinds.map(kind => event(day, kind)) }

fn on_closing_day(kinds: [Kind]) -> List<Event> { all_on("2019-06-30", kinds) }

fn after_closure(events: [Event]) -> List<Event> { [closed].list() + events }

fn goes(on: Str, start: Str) -> Text {
  "May be destroyed from {on}: rule \"Loans\" keeps it for 6 years from {start}."
}

fn stopped_on(day: Str) -> Text {
  "Keep: rule \"Loans\" was stopped by a complaint on {day}, and nothing has started it again."
}

const from_closure = goes("2025-07-01", "closure on 2019-06-30")
const after_ten_days_on_hold = goes("2025-07-11", "closure on 2019-06-30, plus 10 days on hold")
const awaits_closure = `Keep: rule "Loans" is waiting for closure to start its period.`
const on_hold = `On hold: "Ortiz" since 2021-01-01.`

const closed_again =
  "Review: its history has closure on 2019-07-01, when the file was already closed."

// What a repeat is.

test "events on different days aren't repeats" {
  next_day = event("2019-07-01", :closed)
  expect reason([closed, next_day]) == closed_again
  expect reason([closed, closed, next_day]) == closed_again
}

test "holds with different names aren't repeats" {
  expect reason(after_closure(all_on("2021-01-01", [placed, placed, :hold_placed("tax")])))
    == `On hold: "Ortiz" since 2021-01-01, "tax" since 2021-01-01.`
}

test "a repeat needn't come straight after its first listing" {
  events = on_closing_day([:opened, :closed, :opened, :closed])
    + all_on("2021-11-02", [:complaint, :complaint])
  expect reason_under(restarting, events) == goes("2027-11-03", "a complaint on 2021-11-02")
}

// Every listing counts, in its place among that day's events.

const disputed_again = all_on("2020-01-06", [:complaint, resolved, :complaint])

test "a complaint counts each time that it's listed" {
  around_closure = on_closing_day([:complaint, :closed, :complaint])
  expect reason_under(restarting, around_closure) == goes("2025-07-01", "a complaint on 2019-06-30")
  expect reason_under(stopping, around_closure) == stopped_on("2019-06-30")
  expect reason_under(stopping, after_closure(disputed_again)) == stopped_on("2020-01-06")
}

test "an event of the caller's own counts each time that it's listed" {
  expect reason_under(stopping, after_closure(disputed_again + [event("2020-01-06", resolved)]))
    == goes("2026-01-07", `"resolved" on 2020-01-06`)

  repaid = Kind.other("repaid")
  rule = Rule { ..restarting, starts_on: [repaid, resolved] }
  expect reason_under(rule, on_closing_day([repaid, resolved, repaid]))
    == goes("2025-07-01", `"repaid" on 2019-06-30`)
}

test "a file that's closed, reopened and closed on one day is closed" {
  expect reason(on_closing_day([:closed, :reopened, :closed])) == from_closure
}

test "a file that's reopened, closed and reopened on one day is open" {
  reopenings = all_on("2020-01-01", [:reopened, :closed, :reopened])
  expect reason(after_closure(reopenings)) == awaits_closure
  expect reason(reopenings + [closed, event("2020-02-01", :reopened), event("2020-06-30", :closed)])
    == "Review: its history has reopening on 2020-02-01, when the file wasn't closed."
}

test "a hold that's placed, released and placed on one day is open until it's next released" {
  again = after_closure(all_on("2021-01-01", [placed, released, placed]))
  expect reason(again) == on_hold
  expect reason(again + [event("2019-07-01", :closed)]) == "{closed_again} {on_hold}"
  expect reason(again + [event("2021-02-01", placed), event("2021-03-01", released)])
    == `Review: its history has the placing of hold "Ortiz" on 2021-02-01, when that hold was `
      + `already open. On hold: "Ortiz" since 2021-02-01.`

  expect reason(again + [event("2021-01-10", released)]) == after_ten_days_on_hold
  expect reason(
    all_on("2019-06-01", [placed, released, placed]) + [event("2019-06-03", released), closed]
  ) == from_closure
}

test "a hold that's released, placed and released on one day has ended" {
  again = [event("2021-01-01", placed)].list() + all_on("2021-01-10", [released, placed, released])
  expect reason(again) == awaits_closure
  expect reason(after_closure(again)) == after_ten_days_on_hold
  expect reason(on_closing_day([:closed, placed, released, placed, released])) == from_closure
}

// A repeat is never a contradiction, so there are three exceptions.

test "a repeated opening is ignored, and no rule sees it" {
  expect reason([opened, opened, closed]) == from_closure

  around_closure = on_closing_day([:opened, :closed, :opened])
  expect reason(around_closure) == from_closure
  expect reason_under(Rule { ..stopping, stops_on: [:opened] }, around_closure) == from_closure
}

test "a placing that repeats its hold's previous event is ignored, even in a review's count" {
  hold = all_on("2021-01-01", [placed, placed]) + [event("2021-01-10", released)]
  expect reason(after_closure(hold)) == after_ten_days_on_hold

  muddled = all_on("2020-01-06", [:hold_released("tax"), :closed, :reopened])
  expect reason(after_closure(muddled + hold))
    == `Review: its history has the release of hold "tax" on 2020-01-06, when that hold wasn't open.`
}

test "a closure or a reopening that repeats the previous one leaves the file as it is" {
  expect reason([opened, closed, closed]) == from_closure
  expect reason([opened, closed, closed, closed]) == from_closure
  expect reason([closed, closed, event("2020-01-06", :reopened)]) == awaits_closure
  expect reason(on_closing_day([:closed, :reopened, :reopened, :closed])) == from_closure
}

test "the rules see a repeated closure or reopening in its later place" {
  expect reason_under(stopping, on_closing_day([:complaint, :closed, :complaint, :closed]))
    == from_closure
  expect reason_under(stopping, on_closing_day([:closed, :complaint, :closed, :complaint]))
    == stopped_on("2019-06-30")

  reopenings = after_closure(all_on("2020-01-06", [:reopened, :complaint, :reopened]))
  expect reason_under(Rule { ..stopping, starts_on: [:reopened] }, reopenings)
    == goes("2026-01-07", "reopening on 2020-01-06")
}

test "a contradiction keeps its place among repeats" {
  expect reason(after_closure(all_on("2020-01-06", [:closed, :hold_released("tax"), :closed])))
    == "Review: its history has closure on 2020-01-06, when the file was already closed."
  expect reason(on_closing_day([:closed, :opened, :closed]))
    == "Review: its history has opening on 2019-06-30, when the file was already in use."
}

// Extracts that overlap.

test "a whole extract may be listed again" {
  extract = [
    opened,
    event("2020-02-29", :closed),
    event("2021-01-01", placed),
    event("2021-01-10", released),
  ]

  expect reason(extract.repeat(2))
    == goes("2026-03-11", "closure on 2020-02-29, plus 10 days on hold")
}

// These are the rows of README.md's warning. Its other row is the file that's closed, reopened and
// closed, above.
test "a day's last listing is believed, even if it came from an older extract" {
  stale = all_on("2021-01-01", [placed, released])
  expect reason(after_closure(stale + [event("2021-01-01", placed)] + stale))
    == goes("2025-07-02", "closure on 2019-06-30, plus 1 day on hold")
  expect reason(after_closure(stale + stale[..1])) == on_hold

  resolutions = after_closure(all_on("2020-01-06", [resolved, :complaint, resolved]))
  expect reason_under(stopping, resolutions) == goes("2026-01-07", `"resolved" on 2020-01-06`)

  reopenings = after_closure(all_on("2020-01-06", [:reopened, :closed, :reopened]))
  expect reason_under(Rule { ..loans, starts_on: [:reopened], stops_on: [:closed] }, reopenings)
    == goes("2026-01-07", "reopening on 2020-01-06")
}

// The package's other calls.

// File 0 could go in 2021, but it supports a loan that has these events.
fn with_supporter(events: [Event]) -> Archive {
  supporter = File { class: "loan", events: [event("2015-03-01", :closed)] }
  archive_of([supporter, File { class: "loan", events: copy events }], [(0, 1)])
}

test "a file with a repeated closure passes its date along a link, and moves under a proposal" {
  archive = with_supporter([opened, closed, closed])
  schedule = Schedule.new(archive, [restarting])
  expect "{schedule.verdict(0)}"
    == "May be destroyed from 2025-07-01: it supports file 1, which is kept through 2025-06-30."
  expect schedule.eligible(date("2025-06-30")).is_empty()
  expect schedule.eligible(date("2025-07-01")) == [0, 1]

  (current, proposed) = (date("2025-07-01"), date("2026-07-01"))
  expect schedule.compare([Rule { ..restarting, keep: :years(7) }]).moves
    == [Move { file: 0, current, proposed }, Move { file: 1, current, proposed }]
}

test "a second complaint in one day keeps the files that support its own" {
  archive = with_supporter(after_closure(disputed_again))
  schedule = Schedule.new(archive, [stopping])
  expect "{schedule.verdict(0)}" == "Keep: it supports file 1, which has no date yet."
  expect schedule.eligible(date("2027-01-09")).is_empty()

  proposed = date("2026-01-07")
  expect schedule.compare([Rule { ..stopping, restarts_on: [:complaint], stops_on: [] }]).moves
    == [Move { file: 0, current: none, proposed }, Move { file: 1, current: none, proposed }]
}

test "an undeclared name is refused, however often it's listed" {
  var archive = Archive.new(["loan"])
  expect archive.add("loan", on_closing_day([:other("x"), :other("x")])) fails :event("x")
}
