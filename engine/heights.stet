// A file's height says how much it matters to those that support it. It has a type of its own,
// since it looks like a due stamp but can't stand for one: it doesn't say why a file is in review,
// and it puts a review with an open hold among the held files.

import ./calendar { Stamp }
import ./link_model
import ./model { Answer }
import ./outcome { past_calendar }
import ./verdict { Keeping }

pub type Height = distinct u32 where it < 1 << 22

// A file that has a date has that date's stamp for its height. These are above those, lowest first.
const waiting = Height(outcome.waiting)
const permanent = Height(outcome.permanent)
const in_review: Height = permanent + 1
internal const on_hold = Height(outcome.held)

internal spec fn is_height_for(height: Int, answer: Answer) -> Bool {
  match link_model.why(answer) {
    :dated(day) => 0 <= height < past_calendar and calendar.is_stamp_of(height, day)
    :waiting => height == Int(waiting)
    :permanent => height == Int(permanent)
    :in_review => height == Int(in_review)
    :on_hold => height == Int(on_hold)
  }
}

// For any file but one that's in review with an open hold.
internal inline fn Height.from_due(due: Stamp) -> Height {
  if outcome.is_review(due) { in_review } else { Height(due) }
}

// Whether a file that has a date would be kept longer if it supported one of this height.
internal inline fn Height.delays(self, due: Stamp) -> Bool {
  due < past_calendar and due < u32(self)
}

// The stamp of a supporter's date, or else one that's past the calendar and doesn't say why.
internal inline fn Height.passed_to(self, due: Stamp) -> Stamp { max(due, u32(self)) }

internal inline fn Height.keeping(self) -> Keeping {
  if self == on_hold { return :on_hold }
  if self == in_review { return :in_review }
  if self == permanent { return :permanent }
  if self == waiting { return :waiting }
  :dated(calendar.date_of_stamp(u32(self)))
}

internal proof fn heights_come_in_order(a: Int, for_a: Answer, b: Int, for_b: Answer) {
  claim if is_height_for(a, for_a) and is_height_for(b, for_b) {
    (a < b) == (link_model.height(for_a) < link_model.height(for_b))
      and (a == b) == (link_model.height(for_a) == link_model.height(for_b))
  }

  outcome.dates_come_in_order(calendar.date_at(a))
  outcome.dates_come_in_order(calendar.date_at(b))
}
