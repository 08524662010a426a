// What may be done with a file, and why. A verdict prints as a sentence for a person to read.

import time { Date }
import ./digits { add_count, add_date }
import ./history { Contradiction, Event, Hold, Kind }
import ./quoting { add_quoted, quoted }
import ./rules { Period }

pub type Verdict =
  | dispose(Disposal)
  | held(List<Hold>)  // The open holds, oldest first.
  | permanent(Text)   // The rule's name.
  | waiting(Wait)
  | supporting(Support)        // Links have taken away its own date, or made it later.
  | review(Problem, Support?)  // It has a Support if it supports any other file.

pub data Disposal {
  on: Date,    // The first day on which the file may be destroyed.
  rule: Text,  // The rule whose period ends last.
  keep: Period,
  start: Event,          // The event that the period ran from.
  suspended_days: Int,   // The days under a hold that were added to it.
  hold_released: Date?,  // The last hold's release, if that came after the period ended.
}

// A rule whose period isn't running. If it starts on closure and the file is open, then the file is
// waiting for closure alone, whatever has started or stopped the period.
pub data Wait {
  rule: Text,
  starts_on: List<Kind>,      // The events that would start it.
  stopped_by: Event? = none,  // The latest stopping event, if the period had started.
}

pub type Problem = contradiction(Contradiction) | no_rule | past_calendar

// Of the other files that a file supports, the one that matters most, and why that one is kept.
pub data Support { file: Size, why: Keeping }

// A file's own verdict in brief. The one that matters most comes first.
pub type Keeping =
  | on_hold  // It has an open hold, even if it's in review.
  | in_review
  | permanent
  | waiting
  | dated(DisposalDate)

// The first day on which a file may be destroyed. It's kept through the day before, so there is
// one.
pub type DisposalDate = Date where it.year > 0 or it.month > 1 or it.day > 1

pub fn Verdict.date(self) -> Date? {
  match self {
    :dispose(disposal) => disposal.on
    :supporting(support) if support.why is :dated(on) => on
    else => none
  }
}

// A run writes millions of these, so each is written straight into one Text that seldom has to
// grow.
pub Verdict is Shown {
  fn text(self) -> Text {
    var out = ""
    out.reserve(usual_size)
    match self {
      :dispose(disposal) => add_disposal(edit out, disposal)
      :held(holds) => add_holds(edit out, holds)
      :permanent(rule) => add_permanent(edit out, rule)
      :waiting(wait) => add_wait(edit out, wait)
      :supporting(support) => add_supporting(edit out, support)
      :review(problem, support) => {
        add_problem(edit out, problem)
        if support is some(named) {
          out.add(". It supports ")
          add_support(edit out, named)
        }
      }
    }

    out.push('.')
    out
  }
}

const usual_size = 192

inline fn add_disposal(edit out: Text, disposal: Disposal) {
  out.add("May be destroyed from ")
  add_date(edit out, disposal.on)
  out.add(": rule ")
  add_quoted(edit out, disposal.rule)
  out.add(" keeps it ")
  add_period(edit out, disposal.keep)
  out.add(" from ")
  add_event(edit out, disposal.start)
  if disposal.suspended_days > 0 {
    out.add(", plus ")
    add_count(edit out, disposal.suspended_days, " day")
    out.add(" on hold")
  }

  if disposal.hold_released is some(day) {
    out.add(", and it was on hold through ")
    add_date(edit out, day)
  }
}

inline fn add_holds(edit out: Text, holds: [Hold]) {
  out.add("On hold: ")
  for at, hold in holds {
    if at > 0 { out.add(", ") }
    add_quoted(edit out, hold.name)
    out.add(" since ")
    add_date(edit out, hold.since)
  }
}

inline fn add_permanent(edit out: Text, rule: Str) {
  out.add("Keep: rule ")
  add_quoted(edit out, rule)
  out.add(" keeps it forever")
}

inline fn add_wait(edit out: Text, wait: Wait) {
  out.add("Keep: rule ")
  add_quoted(edit out, wait.rule)
  if wait.stopped_by is some(event) {
    out.add(" was stopped by ")
    add_event(edit out, event)
    out.add(", and nothing has started it again")
    return
  }

  out.add(" is waiting for ")
  for at, kind in wait.starts_on {
    if at > 0 { out.add(" or ") }
    add_kind(edit out, kind)
  }

  out.add(" to start its period")
}

inline fn add_supporting(edit out: Text, support: Support) {
  if support.why is :dated(on) {
    out.add("May be destroyed from ")
    add_date(edit out, on)
  } else {
    out.add("Keep")
  }

  out.add(": it supports ")
  add_support(edit out, support)
}

inline fn add_support(edit out: Text, support: Support) {
  out.add("file ")
  out.add_int(support.file)
  match support.why {
    :on_hold => out.add(", which is on hold")
    :in_review => out.add(", which is in review")
    :permanent => out.add(", which is kept forever")
    :waiting => out.add(", which has no date yet")
    :dated(on) => {
      out.add(", which is kept through ")
      add_date(edit out, on.plus_days(-1) else panic("it isn't the calendar's first day"))
    }
  }
}

inline fn add_problem(edit out: Text, problem: Problem) {
  out.add("Review: ")
  match problem {
    :no_rule => out.add("no rule applies to it")
    :past_calendar => out.add("its date would be after the year 9999")
    :contradiction(found) => {
      out.add("its history has ")
      add_event(edit out, found.event)
      out.add(match found.conflict {
        :already_in_use => ", when the file was already in use"
        :already_closed => ", when the file was already closed"
        :not_closed => ", when the file wasn't closed"
        :already_held => ", when that hold was already open"
        :not_held => ", when that hold wasn't open"
      })

      if not found.holds.is_empty() {
        out.add(". ")
        add_holds(edit out, found.holds)
      }
    }
  }
}

inline fn add_period(edit out: Text, period: Period) {
  if period is not :forever { out.add("for ") }
  match period {
    :days(count) => add_count(edit out, count, " day")
    :months(count) => add_count(edit out, count, " month")
    :years(count) => add_count(edit out, count, " year")
    :forever => out.add("forever")
  }
}

inline fn add_event(edit out: Text, event: Event) {
  add_kind(edit out, event.kind)
  out.add(" on ")
  add_date(edit out, event.on)
}

inline fn add_kind(edit out: Text, kind: Kind) {
  match kind {
    :opened => out.add("opening")
    :closed => out.add("closure")
    :reopened => out.add("reopening")
    :complaint => out.add("a complaint")
    :other(name) => add_quoted(edit out, name)
    :hold_placed(name) => out.add("the placing of hold {quoted(name)}")
    :hold_released(name) => out.add("the release of hold {quoted(name)}")
  }
}
