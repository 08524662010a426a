// Worked examples of files that support others.

import retention { Kind, Move, Rule, Schedule, Support, UnknownFile }
import ./awkward { File }
import ./dates { date, event }
import ./examples { archive_of, reasons }

const loans = Rule { name: "Loans", classes: ["loan"], keep: :years(6) }
const guarantees = Rule { name: "Guarantees", classes: ["guarantee"], keep: :years(3) }
const deeds = Rule { name: "Deeds", classes: ["deed"], keep: :forever }
const policy: List<Rule> = [loans, guarantees, deeds]

const guarantee = File { class: "guarantee", events: [event("2015-03-01", :closed)] }
const loan = File { class: "loan", events: [event("2020-02-29", :closed)] }
const open_loan = File { class: "loan", events: [event("2010-01-01", :opened)] }
const deed = File { class: "deed", events: [] }
const memo = File { class: "memo", events: [] }

fn after(file: File, on: Str, kind: Kind) -> File {
  File { ..file, events: file.events + [event(on, kind)] }
}

const kept_with_loan =
  "May be destroyed from 2026-03-01: it supports file 1, which is kept through 2026-02-28."

test "a guarantee is kept for as long as its loan" {
  expect reasons(policy, [guarantee, loan], [(0, 1)])[0] == kept_with_loan

  archive = archive_of([guarantee, loan], [(0, 1)])
  schedule = Schedule.new(archive, policy)
  expect schedule.verdict(0) == :supporting(Support { file: 1, why: :dated(date("2026-03-01")) })
  expect schedule.own_verdict(0).date() == date("2018-03-02")
  expect schedule.eligible(date("2026-02-28")).is_empty()
  expect schedule.eligible(date("2026-03-01")) == [0, 1]
}

test "being supported does nothing to a file, and nor does supporting one that goes sooner" {
  expect reasons(policy, [guarantee, loan], [(1, 0)]) == reasons(policy, [guarantee, loan], [])
}

test "a hold on a loan keeps its guarantee" {
  held = after(loan, "2021-01-01", :hold_placed("Ortiz"))
  expect reasons(policy, [guarantee, held], [(0, 1)])[0]
    == "Keep: it supports file 1, which is on hold."
  expect Schedule.new(archive_of([guarantee, held], [(0, 1)]), policy).date(0) is none

  released = after(held, "2021-01-10", :hold_released("Ortiz"))
  expect reasons(policy, [guarantee, released], [(0, 1)])[0]
    == "May be destroyed from 2026-03-11: it supports file 1, which is kept through 2026-03-10."
}

test "a hold on a file does nothing to one that it supports" {
  rules = [Rule { ..loans, restarts_on: [:complaint] }]
  held = after(File { ..guarantee, class: "loan" }, "2016-01-01", :hold_placed("Ortiz"))
  supported = File { class: "loan", events: [event("2019-06-30", :closed)] }
  own = `May be destroyed from 2025-07-01: rule "Loans" keeps it for 6 years `
    + "from closure on 2019-06-30."
  expect reasons(rules, [held, supported], [(0, 1)]) == [`On hold: "Ortiz" since 2016-01-01.`, own]

  released = after(held, "2016-01-10", :hold_released("Ortiz"))
  expect reasons(rules, [released, supported], [(0, 1)]) == [
    "May be destroyed from 2025-07-01: it supports file 1, which is kept through 2025-06-30.",
    own,
  ]
}

test "support carries through" {
  waiting = "Keep: it supports file 2, which has no date yet."
  expect reasons(policy, [guarantee, guarantee, open_loan], [(0, 1), (1, 2)])[..2]
    == [waiting, waiting]
}

// The first file supports this many of the others.
fn reason_among_many(count: Size) -> Text {
  muddled = after(after(loan, "2020-03-01", :closed), "2021-01-01", :hold_placed("Ortiz"))
  reasons(
    policy,
    [guarantee, open_loan, deed, memo, muddled],
    List.filled_by(count, at => (0, at + 1)),
  )[0]
}

test reason_among_many {
  4 => "Keep: it supports file 4, which is on hold."
  3 => "Keep: it supports file 3, which is in review."
  2 => "Keep: it supports file 2, which is kept forever."
  1 => "Keep: it supports file 1, which has no date yet."
}

test "a tie goes to the lowest number, whichever kinds of review or hold they are" {
  twice = after(loan, "2020-03-01", :closed)
  too_late = File { class: "loan", events: [event("9999-01-01", :closed)] }
  reviews = [twice, too_late, memo]
  expect reasons(policy, [guarantee, reviews[each(0..3)], reviews[each(0..3)]], [(0, 2), (0, 1)])[0]
    == "Keep: it supports file 1, which is in review."

  holds = [loan, twice].map(file => after(file, "2021-01-01", :hold_placed("Ortiz")))
  expect reasons(policy, [guarantee, holds[each(0..2)], holds[each(0..2)]], [(0, 2), (0, 1)])[0]
    == "Keep: it supports file 1, which is on hold."
}

test "files on a circle go together, and one with the latest date keeps its own reason" {
  files = [guarantee, File { ..loan, events: [event("2020-02-28", :closed)] }, loan]
  circle = [(0, 2), (2, 1), (1, 0)]
  expect reasons(policy, files, circle) == [kept_with_loan] + reasons(policy, files, [])[1..]

  archive = archive_of(files, circle)
  expect Schedule.new(archive, policy).date(each(0..3)) == date("2026-03-01")
}

test "a file in review stays there, and says what it supports" {
  review = "Review: no rule applies to it. It supports file 1, which is kept through 2026-02-28."
  expect reasons(policy, [memo, loan], [(0, 1)])[0] == review
  expect Schedule.new(archive_of([memo, loan], [(0, 1)]), policy).date(0) is none
  expect reasons(policy, [memo, loan], [(0, 1), (1, 0)])
    == [review, "Keep: it supports file 0, which is in review."]
}

test "a file that has no date of its own, and isn't in review, has its own reason" {
  held = after(guarantee, "2016-01-01", :hold_placed("tax"))
  expect reasons(policy, [held, loan], [(0, 1)])[0] == `On hold: "tax" since 2016-01-01.`
  expect reasons(policy, [open_loan, deed, held], [(0, 1), (1, 2)])
    == reasons(policy, [open_loan, deed, held], [])
}

test "a supported file may have the calendar's first date or its last" {
  rules = [Rule { ..loans, keep: :days(0) }]
  closed = each("0000-01-01", "9999-12-30")
  archive = archive_of([memo, File { ..loan, events: [event(closed, :closed)] }], [(0, 1)])
  expect "{Schedule.new(archive, rules).verdict(0)}"
    == "Review: no rule applies to it. It supports file 1, which is kept through {closed}."
}

fn moves_under(proposal: [Rule]) -> List<Move> {
  Schedule.new(archive_of([guarantee, loan], [(0, 1)]), policy).compare(proposal).moves
}

test "a comparison lists a file that moves only through a link" {
  move = Move { file: 0, current: date("2026-03-01"), proposed: date("2027-03-01") }
  expect moves_under([Rule { ..loans, keep: :years(7) }, guarantees, deeds])
    == [move, Move { ..move, file: 1 }]
  expect moves_under([guarantees, deeds])
    == [Move { ..move, proposed: none }, Move { ..move, file: 1, proposed: none }]
}

test "a comparison lists a file whose own date moves only if its date does" {
  expect moves_under([loans, Rule { ..guarantees, keep: :years(10) }, deeds]).is_empty()

  archive = archive_of([guarantee, loan], [(0, 1)])
  schedule = Schedule.new(archive, policy)
  comparison = schedule.compare([loans, Rule { ..guarantees, keep: :years(12) }, deeds])
  expect comparison.moves
    == [Move { file: 0, current: date("2026-03-01"), proposed: date("2027-03-02") }]
  expect "{comparison.proposed.verdict(0)}"
    == `May be destroyed from 2027-03-02: rule "Guarantees" keeps it for 12 years from closure on `
      + "2015-03-01."
}

test "a link that's refused, or from a file to itself, changes nothing" {
  var archive = archive_of([memo, loan], [])
  expect archive.link(0, 2) fails UnknownFile { file: 2 }
  expect archive.link(3, 2) fails UnknownFile { file: 3 }
  archive.link(0, 0)
  archive.link(1, 1)
  schedule = Schedule.new(archive, policy)
  expect "{schedule.verdict(0)}" == "Review: no rule applies to it."
  expect schedule.date(1) == date("2026-03-01")
}
