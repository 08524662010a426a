// The plain version's wording of a verdict. It uses none of the package's code, and must stay so.

import retention { Disposal, Event, Hold, Kind, Period, Problem, Support, Verdict }

pub fn reason(verdict: Verdict) -> Text {
  match verdict {
    :dispose(disposal) => "May be destroyed from {disposal.on}: {grounds(disposal)}."
    :held(holds) => "{holds_words(holds)}."
    :permanent(rule) => "Keep: rule {quoted(rule)} keeps it forever."
    :waiting(wait) if wait.stopped_by is some(stop) => {
      stopped = "rule {quoted(wait.rule)} was stopped by {event_words(stop)}"
      "Keep: {stopped}, and nothing has started it again."
    }
    :waiting(wait) => {
      events = wait.starts_on.map(kind_words).join(" or ")
      "Keep: rule {quoted(wait.rule)} is waiting for {events} to start its period."
    }
    :supporting(support) if support.why is :dated(on) =>
      "May be destroyed from {on}: it supports {support_words(support)}."
    :supporting(support) => "Keep: it supports {support_words(support)}."
    :review(problem, some(support)) =>
      "{review_words(problem)} It supports {support_words(support)}."
    :review(problem, none) => review_words(problem)
  }
}

fn review_words(problem: Problem) -> Text {
  if problem is :contradiction(found) and not found.holds.is_empty() {
    return "Review: {problem_words(problem)}. {holds_words(found.holds)}."
  }

  "Review: {problem_words(problem)}."
}

fn grounds(disposal: Disposal) -> Text {
  var words = "rule {quoted(disposal.rule)} keeps it {period_words(disposal.keep)}"
  words.add(" from {event_words(disposal.start)}")
  if disposal.suspended_days > 0 {
    words.add(", plus {disposal.suspended_days.with_noun("day", "days")} on hold")
  }

  if disposal.hold_released is some(day) { words.add(", and it was on hold through {day}") }
  words
}

fn support_words(support: Support) -> Text {
  ending = match support.why {
    :on_hold => "is on hold"
    :in_review => "is in review"
    :permanent => "is kept forever"
    :waiting => "has no date yet"
    :dated(on) => "is kept through {on.plus_days(-1) else panic("a date follows a period")}"
  }

  "file {support.file}, which {ending}"
}

fn problem_words(problem: Problem) -> Text {
  match problem {
    :no_rule => "no rule applies to it"
    :past_calendar => "its date would be after the year 9999"
    :contradiction(found) => {
      state = match found.conflict {
        :already_in_use => "the file was already in use"
        :already_closed => "the file was already closed"
        :not_closed => "the file wasn't closed"
        :already_held => "that hold was already open"
        :not_held => "that hold wasn't open"
      }

      "its history has {event_words(found.event)}, when {state}"
    }
  }
}

fn period_words(period: Period) -> Text {
  match period {
    :days(count) => "for {count.with_noun("day", "days")}"
    :months(count) => "for {count.with_noun("month", "months")}"
    :years(count) => "for {count.with_noun("year", "years")}"
    :forever => "forever"
  }
}

fn holds_words(holds: [Hold]) -> Text { "On hold: {holds.map(hold_words).join(", ")}" }

fn hold_words(hold: Hold) -> Text { "{quoted(hold.name)} since {hold.since}" }

fn event_words(event: Event) -> Text { "{kind_words(event.kind)} on {event.on}" }

fn kind_words(kind: Kind) -> Text {
  match kind {
    :opened => "opening"
    :closed => "closure"
    :reopened => "reopening"
    :complaint => "a complaint"
    :other(name) => quoted(name)
    :hold_placed(name) => "the placing of hold {quoted(name)}"
    :hold_released(name) => "the release of hold {quoted(name)}"
  }
}

fn quoted(name: Str) -> Text {
  var words = `"`
  for char in name.chars {
    match char {
      '"' => words.add(`\"`)
      '\\' => words.add(`\\`)
      _ if char.is_unsafe_to_print() => words.add(`\u{` + Int(char).to_radix(16, 1) + `}`)
      else => words.push_char(char)
    }
  }

  words + `"`
}
