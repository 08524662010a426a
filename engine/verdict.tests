import ../tests/dates { date, event }
import ../tests/plain_words
import ./history { Conflict }

fn disposal() -> Disposal {
  Disposal {
    on: date("2026-03-16"),
    rule: "Loans",
    keep: :years(6),
    start: event("2020-03-15", :closed),
    suspended_days: 0,
    hold_released: none,
  }
}

test "a date's reason has its rule, its period and the event that started it" {
  verdict = Verdict.dispose(disposal())
  expect verdict.date() == date("2026-03-16")
  expect "{verdict}"
    == `May be destroyed from 2026-03-16: rule "Loans" keeps it for 6 years `
      + "from closure on 2020-03-15."
}

test "a date's reason says what holds did to it" {
  held = Disposal {
    ..disposal(),
    keep: :months(1),
    start: event("2020-03-15", :other("repaid")),
    suspended_days: 40,
    hold_released: date("2026-03-15"),
  }

  expect "{Verdict.dispose(held)}"
    == `May be destroyed from 2026-03-16: rule "Loans" keeps it for 1 month from "repaid" on `
      + "2020-03-15, plus 40 days on hold, and it was on hold through 2026-03-15."
}

fn reason_without_date(verdict: Verdict) -> Text {
  expect verdict.date() is none
  "{verdict}"
}

fn hold(name: Str) -> Hold { Hold { name, since: date("2020-01-01") } }

test reason_without_date {
  :held([hold("a"), hold("b")]) => `On hold: "a" since 2020-01-01, "b" since 2020-01-01.`
  :permanent("Deeds")           => `Keep: rule "Deeds" keeps it forever.`
  :review(:no_rule, none)       => "Review: no rule applies to it."
  :review(:past_calendar, none) => "Review: its date would be after the year 9999."
}

test "a waiting file's reason says what it's waiting for" {
  verdict = Verdict.waiting(Wait { rule: "Loans", starts_on: [:closed, :complaint] })
  expect reason_without_date(verdict)
    == `Keep: rule "Loans" is waiting for closure or a complaint to start its period.`
}

fn reason_for_supporting(why: Keeping) -> Text {
  reason_without_date(:supporting(Support { file: 12_345, why }))
}

test reason_for_supporting {
  :on_hold   => "Keep: it supports file 12345, which is on hold."
  :in_review => "Keep: it supports file 12345, which is in review."
  :permanent => "Keep: it supports file 12345, which is kept forever."
  :waiting   => "Keep: it supports file 12345, which has no date yet."
}

test "a file takes the date of one that it supports, unless it's in review" {
  support = Support { file: 7, why: :dated(date("2031-01-01")) }
  verdict = Verdict.supporting(support)
  expect verdict.date() == date("2031-01-01")
  expect "{verdict}"
    == "May be destroyed from 2031-01-01: it supports file 7, which is kept through 2030-12-31."
  expect reason_without_date(:review(:no_rule, support))
    == "Review: no rule applies to it. It supports file 7, which is kept through 2030-12-31."
}

test "what a review supports comes after its holds" {
  closed = event("2020-01-01", :closed)
  found = Contradiction { event: closed, conflict: :already_closed, holds: [hold("a")] }
  expect reason_without_date(:review(:contradiction(found), Support { file: 7, why: :on_hold }))
    == "Review: its history has closure on 2020-01-01, when the file was already closed. "
      + `On hold: "a" since 2020-01-01. It supports file 7, which is on hold.`
}

fn complaint_about(kind: Kind, conflict: Conflict) -> Text {
  found = Contradiction { event: event("2020-01-01", kind), conflict }
  words = "{Verdict.review(:contradiction(found), none)}"
  words.trim_prefix("Review: its history has ").trim_suffix(".").replace(" on 2020-01-01", "")
}

test complaint_about {
  :opened, :already_in_use         => "opening, when the file was already in use"
  :closed, :already_closed         => "closure, when the file was already closed"
  :reopened, :not_closed           => "reopening, when the file wasn't closed"
  :hold_placed("a"), :already_held => `the placing of hold "a", when that hold was already open`
  :hold_released("a"), :not_held   => `the release of hold "a", when that hold wasn't open`
}

test "any verdict reads as it does in the plain wording" (verdict: Verdict) {
  expect "{verdict}" == plain_words.reason(verdict)
}
