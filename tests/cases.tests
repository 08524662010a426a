// Worked examples, with dates that were counted by hand.

import retention { Archive, BadRule, Event, Hold, Move, Period, Rule, Schedule, Wait }
import ./dates { date, event }
import ./examples { judge, reason }

const loans = Rule { name: "Loans", classes: ["loan"], keep: :years(6), restarts_on: [:complaint] }

// The disposal date, or else the reason that there's none.
fn outcome(policy: [Rule], events: [Event]) -> Text {
  verdict = judge(policy, events)
  if verdict.date() is some(day) { "{day}" } else { "{verdict}" }
}

fn after_closure(on: Str, keep: Period) -> Text {
  outcome([Rule { ..loans, keep }], [event(on, :closed)])
}

const too_late = "Review: its date would be after the year 9999."

test after_closure {
  "2020-03-15", :years(6)        => "2026-03-16"
  "2020-03-15", :days(0)         => "2020-03-16"
  "2020-02-01", :days(30)        => "2020-03-03"
  "2020-02-29", :years(1)        => "2021-03-01"
  "2020-02-29", :years(4)        => "2024-03-01"
  "2020-02-28", :years(4)        => "2024-02-29"
  "2096-02-29", :years(4)        => "2100-03-01"
  "2021-01-31", :months(1)       => "2021-03-01"
  "2021-12-31", :months(12)      => "2023-01-01"
  "0000-01-01", :days(0)         => "0000-01-02"
  "9998-12-30", :years(1)        => "9999-12-31"
  "9998-12-31", :years(1)        => too_late
  "9999-12-31", :years(10_000)   => too_late
  "9999-12-31", :days(3_652_425) => too_late
  "2020-03-15", :forever         => `Keep: rule "Loans" keeps it forever.`
}

// A file that was closed on 2020-01-10 and is kept for ten days, so through the 20th.
fn with_hold(placed: Str, released: Str, is_suspended_by_holds: Bool) -> Text {
  hold = [event(placed, :hold_placed("a")), event(released, :hold_released("a"))]
  rule = Rule { ..loans, keep: :days(10), is_suspended_by_holds }
  outcome([rule], [event("2020-01-10", :closed), hold[0], hold[1]])
}

test with_hold {
  "2020-01-01", "2020-01-10", true  => "2020-01-21"
  "2020-01-01", "2020-01-11", true  => "2020-01-22"
  "2020-01-12", "2020-01-14", true  => "2020-01-24"
  "2020-01-20", "2020-01-25", true  => "2020-01-27"
  "2020-01-21", "2020-01-25", true  => "2020-01-26"
  "2020-01-12", "2020-01-14", false => "2020-01-21"
  "2020-01-12", "2020-01-21", false => "2020-01-22"
  "2020-01-21", "9999-12-31", false => too_late
}

test "an open hold keeps a file, though another was released and its period is long over" {
  events = [
    event("1990-01-01", :closed),
    event("2020-01-01", :hold_placed("tax")),
    event("2020-02-01", :hold_placed("suit")),
    event("2020-03-01", :hold_released("suit")),
  ]

  expect outcome([loans], events) == `On hold: "tax" since 2020-01-01.`
}

test "a hold's name can't add a line that lets its file go" {
  name = "Ortiz\" since 2020-01-01.\nMay be destroyed from 1996-01-02"
  expect outcome([loans], [event("1990-01-01", :closed), event("2020-01-01", :hold_placed(name))])
    == `On hold: "Ortiz\" since 2020-01-01.\u{a}May be destroyed from 1996-01-02" since 2020-01-01.`
}

test "days under two holds count once" {
  events = [
    event("2020-03-15", :closed),
    event("2021-01-01", :hold_placed("tax")),
    event("2021-01-05", :hold_placed("suit")),
    event("2021-01-07", :hold_released("tax")),
    event("2021-01-10", :hold_released("suit")),
  ]

  expect reason([loans], events)
    == `May be destroyed from 2026-03-26: rule "Loans" keeps it `
      + "for 6 years from closure on 2020-03-15, plus 10 days on hold."
}

test "a hold that comes after the period has ended keeps its file through its release" {
  events = [
    event("2010-03-15", :closed),
    event("2020-01-01", :hold_placed("Ortiz")),
    event("2020-06-30", :hold_released("Ortiz")),
  ]

  expect reason([loans], events)
    == `May be destroyed from 2020-07-01: rule "Loans" keeps it for 6 years `
      + "from closure on 2010-03-15, and it was on hold through 2020-06-30."
}

test "holds of one day are listed by name, with capitals first" {
  events = ["tax", "audit", "Ortiz"].map(name => event("2021-01-01", :hold_placed(name)))
  expect reason([loans], events)
    == `On hold: "Ortiz" since 2021-01-01, "audit" since 2021-01-01, "tax" since 2021-01-01.`
}

test "a complaint restarts the period, in whatever order the events are listed" {
  events = [event("2022-05-01", :complaint), event("2010-03-15", :closed)]
  expect outcome([loans], events) == "2028-05-02"
}

test "a restart drops the old period, even if a leap day made that one a day longer" {
  rule = Rule { ..loans, keep: :years(1) }
  var events: List<Event> = [
    event("2020-01-01", :closed),
    event("2020-01-02", :hold_placed("a")),
    event("2020-06-30", :hold_released("a")),
  ]

  expect outcome([rule], events) == "2021-07-02"
  events.push(event("2020-06-30", :complaint))
  expect outcome([rule], events) == "2021-07-01"
}

test "a restart during a hold adds only the days on hold that follow it" {
  var events: List<Event> = [
    event("2019-06-30", :closed),
    event("2019-06-30", :hold_placed("Ortiz")),
    event("2021-06-30", :hold_released("Ortiz")),
  ]

  expect reason([loans], events)
    == `May be destroyed from 2027-07-02: rule "Loans" keeps it for 6 years `
      + "from closure on 2019-06-30, plus 731 days on hold."

  events.push(event("2020-06-30", :complaint))
  expect reason([loans], events)
    == `May be destroyed from 2027-07-01: rule "Loans" keeps it for 6 years `
      + "from a complaint on 2020-06-30, plus 365 days on hold."
}

test "events of one day happen in the order that they're listed" {
  (closed, reopened) = (event("2020-03-15", :closed), event("2020-03-15", :reopened))
  expect judge([loans], [closed, reopened]) is :waiting(_)
  expect judge([loans], [reopened, closed]) is :review(:contradiction(_), none)
}

test "the latest date wins, and the first rule that gives it is the reason" {
  policy = [
    loans,
    Rule { ..loans, name: "Tax", keep: :years(7) },
    Rule { ..loans, keep: :months(84) },
  ]
  expect judge(policy, [event("2020-03-15", :closed)]) is :dispose(disposal)
    and disposal.on == date("2027-03-16")
    and disposal.rule == "Tax"
}

test "a rule that's still waiting keeps a file that another would let go" {
  repaid = Rule { ..loans, name: "Repaid", starts_on: [:other("repaid")] }
  expect outcome([loans, repaid], [event("1990-01-01", :closed)])
    == `Keep: rule "Repaid" is waiting for "repaid" to start its period.`
}

const on_repayment = Rule {
  name: "Repaid",
  classes: ["loan"],
  keep: :years(6),
  starts_on: [:other("repaid")],
}

test "a hold outranks keeping forever, which outranks waiting, which outranks a date after 9999" {
  forever = Rule { name: "Deeds", classes: ["loan"], keep: :forever }
  (closed, placed) = (event("9999-01-01", :closed), event("2021-01-01", :hold_placed("Ortiz")))
  expect reason([loans], [closed]) == too_late
  expect reason([loans, on_repayment], [closed])
    == `Keep: rule "Repaid" is waiting for "repaid" to start its period.`
  expect reason([loans, on_repayment, forever], [closed]) == `Keep: rule "Deeds" keeps it forever.`
  expect reason([loans, on_repayment, forever], [closed, placed])
    == `On hold: "Ortiz" since 2021-01-01.`
}

test "a rule doesn't keep an open file until its only_if is met" {
  policy = [Rule { ..loans, only_if: [:complaint] }, on_repayment]
  var events: List<Event> = [event("2010-01-01", :opened), event("2015-01-01", :other("repaid"))]
  expect reason(policy, events)
    == `May be destroyed from 2021-01-02: rule "Repaid" keeps it for 6 years `
      + `from "repaid" on 2015-01-01.`

  events.push(event("2016-01-01", :complaint))
  expect reason(policy, events) == `Keep: rule "Loans" is waiting for closure to start its period.`
}

const accounts = Rule {
  name: "Accounts",
  classes: ["loan"],
  keep: :years(6),
  stops_on: [:complaint],
}

const cards = Rule { ..accounts, name: "Cards", starts_on: [:closed, :other("resolved")] }
const deeds = Rule { ..accounts, name: "Deeds", starts_on: [:other("repaid")] }

test "a card that's in use is kept, though its complaint was resolved long ago" {
  var events: List<Event> = [
    event("2010-01-01", :opened),
    event("2012-03-01", :complaint),
    event("2012-05-01", :other("resolved")),
  ]

  var archive = Archive.new(["loan"], ["resolved"])
  _ = archive.add("loan", events)
  expect Schedule.new(archive, [cards]).eligible(date("2027-01-09")).is_empty()
  expect outcome([cards], events)
    == `Keep: rule "Cards" is waiting for closure to start its period.`

  events.push(event("2020-02-29", :closed))
  expect reason([cards], events)
    == `May be destroyed from 2026-03-01: rule "Cards" keeps it for 6 years `
      + "from closure on 2020-02-29."
}

test "closure ends a stop like any other starting event, unless complaints have their own rule" {
  (complaint, closed) = (event("2019-06-01", :complaint), event("2019-06-30", :closed))
  resolved = event("2020-01-06", :other("resolved"))
  on_closure = Rule { ..loans, restarts_on: [] }
  on_either = Rule { ..on_closure, starts_on: [:closed, resolved.kind], stops_on: [:complaint] }
  expect outcome([on_either], [complaint, closed]) == "2025-07-01"

  disputes = Rule {
    ..on_either,
    name: "Disputes",
    starts_on: [resolved.kind],
    only_if: [:complaint],
  }

  policy = [on_closure, disputes]
  expect reason(policy, [complaint, closed])
    == `Keep: rule "Disputes" is waiting for "resolved" to start its period.`
  expect reason(policy, [complaint, closed, resolved])
    == `May be destroyed from 2026-01-07: rule "Disputes" keeps it for 6 years `
      + `from "resolved" on 2020-01-06.`
  expect reason(policy, [closed])
    == `May be destroyed from 2025-07-01: rule "Loans" keeps it for 6 years `
      + "from closure on 2019-06-30."
}

test "a loan that was reopened is kept, though it was then repaid" {
  rule = Rule { ..loans, starts_on: [:closed, :other("repaid")], restarts_on: [] }
  (closed, repaid) = (event("2015-03-01", :closed), event("2017-01-01", :other("repaid")))
  expect reason([rule], [closed, event("2016-01-01", :reopened), repaid])
    == `Keep: rule "Loans" is waiting for closure to start its period.`
  expect reason([rule], [closed, repaid])
    == `May be destroyed from 2023-01-02: rule "Loans" keeps it for 6 years `
      + `from "repaid" on 2017-01-01.`
}

test "an open file has a date only until a proposal makes its rule start on closure" {
  var archive = Archive.new(["loan"], ["repaid"])
  _ = archive.add("loan", [event("2010-01-01", :opened), event("2015-03-01", :other("repaid"))])
  proposal = Rule { ..deeds, starts_on: [:other("repaid"), :closed] }
  moves = Schedule.new(archive, [deeds]).compare([proposal]).moves
  expect moves == [Move { file: 0, current: date("2021-03-02"), proposed: none }]
  expect not moves[0].is_earlier()
}

test "a closed file's reason names the latest event that stopped its period, until it's reopened" {
  var events: List<Event> = [
    event("2015-03-01", :closed),
    event("2016-01-01", :complaint),
    event("2016-02-01", :complaint),
  ]

  expect reason([accounts], events)
    == `Keep: rule "Accounts" was stopped by a complaint on 2016-02-01, and nothing has started it `
      + "again."

  expect judge([accounts], events) is :waiting(wait) and wait.stopped_by == events[2]

  events.push(event("2017-01-01", :reopened))
  expect reason([accounts], events)
    == `Keep: rule "Accounts" is waiting for closure to start its period.`
}

test "only a period that had started is said to have been stopped" {
  complaint = event("2014-01-01", :complaint)
  expect reason([deeds], [complaint])
    == `Keep: rule "Deeds" is waiting for "repaid" to start its period.`
  expect reason([deeds], [complaint, event("2013-06-01", :other("repaid"))])
    == `Keep: rule "Deeds" was stopped by a complaint on 2014-01-01, and nothing has started it `
      + "again."
}

test "the first rule that's waiting is named, whether or not it was stopped" {
  events = [event("2015-03-01", :closed), event("2016-01-01", :complaint)]
  expect judge([loans, deeds, cards], events)
    == :waiting(Wait { rule: "Deeds", starts_on: deeds.starts_on })
  expect judge([loans, cards, deeds], events)
    == :waiting(Wait { rule: "Cards", starts_on: cards.starts_on, stopped_by: events[1] })
}

test "a file that no rule applies to goes to review" {
  closed = [event("1990-01-01", :closed)]
  expect judge([], closed) == :review(:no_rule, none)
  expect judge([Rule { ..loans, classes: ["card"] }], closed) == :review(:no_rule, none)
  expect judge([Rule { ..loans, only_if: [:complaint] }], closed) == :review(:no_rule, none)
}

test "a file with no events waits" { expect judge([loans], []) is :waiting(_) }

test "a contradiction goes to review" {
  expect outcome([loans], [event("1990-01-01", :closed), event("1991-01-01", :opened)])
    == "Review: its history has opening on 1991-01-01, when the file was already in use."
}

test "a review names the file's open hold, until that's released" {
  var events: List<Event> = [
    event("2015-02-28", :closed),
    event("2015-03-01", :closed),
    event("2016-01-01", :hold_placed("Ortiz")),
  ]

  review = "Review: its history has closure on 2015-03-01, when the file was already closed."
  expect reason([accounts], events) == review + ` On hold: "Ortiz" since 2016-01-01.`
  events.push(event("2017-01-01", :hold_released("Ortiz")))
  expect reason([accounts], events) == review
}

test "a misspelled release leaves its hold open" {
  events = [
    event("2016-01-01", :hold_placed("Ortiz")),
    event("2017-01-01", :hold_released("Oritz")),
  ]
  expect reason([accounts], events)
    == `Review: its history has the release of hold "Oritz" on 2017-01-01, when that hold wasn't `
      + `open. On hold: "Ortiz" since 2016-01-01.`
  expect judge([accounts], events) is :review(:contradiction(found), none)
    and found.holds == [Hold { name: "Ortiz", since: date("2016-01-01") }]
}

test "in review, a hold is open if it was placed more often than released, or placed last" {
  events = [
    event("2015-01-01", :hold_released("tax")),
    event("2016-06-01", :hold_placed("tax")),
    event("2016-01-01", :hold_placed("Ortiz")),
    event("2017-01-01", :hold_placed("Ortiz")),
    event("2018-01-01", :hold_released("Ortiz")),
  ]

  expect reason([accounts], events)
    == `Review: its history has the release of hold "tax" on 2015-01-01, when that hold wasn't `
      + `open. On hold: "tax" since 2016-06-01, "Ortiz" since 2017-01-01.`
}

test "a file is eligible from its date on, and not the day before" {
  var archive = Archive.new(["loan"])
  for on in ["2020-03-16", "2020-03-15", "2020-03-14"] {
    _ = archive.add("loan", [event(on, :closed)])
  }

  _ = archive.add("loan", [event("1990-01-01", :closed), event("2030-01-01", :hold_placed("a"))])
  schedule = Schedule.new(archive, [loans])
  expect schedule.eligible(date("2026-03-16")) == [1, 2]
  expect schedule.eligible(date("9999-12-31")) == [0, 1, 2]
}

test "an empty archive has nothing eligible" {
  archive = Archive.new(["loan"])
  expect Schedule.new(archive, [loans]).eligible(date("9999-12-31")).is_empty()
}

test "a proposal lists the dates that move, appear or vanish, and not a change of reason" {
  var archive = Archive.new(["loan", "card", "deed", "memo"])
  closed = event("2020-03-15", :closed)
  for class in ["loan", "card", "deed", "memo"] { _ = archive.add(class, [closed]) }
  _ = archive.add("loan", [closed, event("2021-01-01", :hold_placed("a"))])

  schedule = Schedule.new(archive, [Rule { ..loans, classes: ["loan", "card", "deed"] }])
  comparison = schedule.compare([
    Rule { name: "Shorter", classes: ["loan", "memo"], keep: :years(5) },
    Rule { name: "Renamed", classes: ["card"], keep: :months(72) },
    Rule { name: "Deeds", classes: ["deed"], keep: :forever },
  ])

  (five_years, six_years) = (date("2025-03-16"), date("2026-03-16"))
  expect comparison.moves == [
    Move { file: 0, current: six_years, proposed: five_years },
    Move { file: 2, current: six_years, proposed: none },
    Move { file: 3, current: none, proposed: five_years },
  ]

  expect comparison.moves.map(move => move.is_earlier()) == [true, false, true]
  expect not Move { file: 0, current: five_years, proposed: six_years }.is_earlier()
  expect comparison.proposed.verdict(2) == :permanent("Deeds")
}

// The two dates of a loan that was closed and later repaid, if a proposal moves it.
fn move_between(current: Rule, proposed: Rule) -> Text {
  var archive = Archive.new(["loan"], ["repaid"])
  _ = archive.add("loan", [event("2019-06-30", :closed), event("2021-11-02", :other("repaid"))])
  schedule = Schedule.new(archive, [current])
  comparison = schedule.compare([proposed])
  expect comparison.proposed.verdict(0) == Schedule.new(archive, [proposed]).verdict(0)
  [move] = comparison.moves else return "no move"
  "{move.current?.text() else "none"} to {move.proposed?.text() else "none"}"
}

test "a proposal that puts one event in place of another moves the date" {
  expect move_between(loans, Rule { ..loans, restarts_on: [:other("repaid")] })
    == "2025-07-01 to 2027-11-03"
  expect move_between(loans, Rule { ..loans, starts_on: [:other("repaid")] })
    == "2025-07-01 to 2027-11-03"

  stoppable = Rule { ..loans, stops_on: [:opened] }
  expect move_between(stoppable, Rule { ..loans, stops_on: [:other("repaid")] })
    == "2025-07-01 to none"

  narrow = Rule { ..loans, only_if: [:complaint] }
  expect move_between(narrow, Rule { ..loans, only_if: [:other("repaid")] }) == "none to 2025-07-01"
}

test "a bad rule is refused, in a policy or a proposal" {
  archive = Archive.new(["loan"])
  misspelled = Rule { ..loans, classes: ["lone"] }
  expect Schedule.new(archive, [misspelled]) fails BadRule { rule: "Loans", .. }
  expect Schedule.new(archive, [loans]).compare([misspelled]) fails BadRule { rule: "Loans", .. }
}

fn refusal_of_file(class: Str, events: [Event]) -> Text {
  var archive = Archive.new(["loan"], ["repaid"])
  _ = archive.add(class, events) catch e { return "{e}" }
  "not refused"
}

test "a file's refusal names its class, or else the first unknown event as they're listed" {
  (sold, lost) = (event("2021-01-01", :other("sold")), event("2020-01-01", :other("lost")))
  expect refusal_of_file("lone", [sold]) == `the archive has no class "lone"`
  expect refusal_of_file("loan", [sold, lost]) == `the archive has no event "sold"`
}

fn refusal_of_policy(policy: [Rule]) -> Text {
  archive = Archive.new(["loan"], ["repaid"])
  _ = Schedule.new(archive, policy) catch e { return "{e}" }
  "not refused"
}

test "a policy's refusal names its first bad rule, and a bad period before an unknown class" {
  policy = [
    Rule { name: "A", classes: ["lone"], keep: :years(-1) },
    Rule { name: "B", classes: [], keep: :years(6) },
  ]

  expect refusal_of_policy(policy)
    == `can't use the rule "A": its period is negative, or longer than the calendar's 10,000 years`
}
