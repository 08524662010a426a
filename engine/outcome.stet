// What a replay found for each file of a shelf: its date, and all that its reason needs.

import time { Date, epoch_day }
import ./calendar { Stamp }
import ./history { Contradiction, Hold, Kind }
import ./model { Answer }
import ./rules { Rule }
import ./subset { Subset }
import ./vocabulary { code_of, no_event }

// A file's due stamp is the stamp of its date, or else one of these. They're later than any date.
internal const past_calendar: Stamp = calendar.stamp_of_day(calendar.last_day + 1)
internal const waiting: Stamp = past_calendar + 1
internal const permanent: Stamp = past_calendar + 2
internal const no_rule: Stamp = past_calendar + 3
internal const held: Stamp = past_calendar + 4
internal const contradictory: Stamp = past_calendar + 5

internal inline fn is_review(due: Stamp) -> Bool {
  due == past_calendar or due == no_rule or due == contradictory
}

// Files with no date all have the same one here.
internal inline fn date_stamp(due: Stamp) -> Stamp { min(due, past_calendar) }

// Why a file in a lane has its date. One that's permanent has only its rule. For one that's
// waiting, the event is the one that stopped its period, and its kind is `no_event` if there's
// none to name.
internal data Grounds {
  rule: u32,
  event_kind: u32,  // Its lane code.
  event_stamp: Stamp,
  suspended_days: u32 = 0,
  place: u16 = 0,              // Its outcome's position on the page, if it's listed there.
  is_outlasted: Bool = false,  // Whether a hold was released after the period had ended.
}

// Whether a stamp has an answer's date, or else says why it has none.
internal spec fn is_due_for(due: Stamp, answer: Answer) -> Bool {
  match answer {
    :dispose(day, _, _) => due < past_calendar and calendar.is_stamp_of(due, day)
    :past_calendar => due == past_calendar
    :waiting(_, _, _) => due == waiting
    :permanent(_) => due == permanent
    :no_rule => due == no_rule
    :held(_) => due == held
    :contradictory(_, _, _) => due == contradictory
  }
}

// Whether a stamp has this day, or else is past the calendar.
internal spec fn is_due_on(due: Stamp, day: Int?) -> Bool {
  if day is some(known) {
    due < past_calendar and calendar.is_stamp_of(due, known)
  } else {
    due >= past_calendar
  }
}

// Whether they lead to the rest of the answer. A file that was set aside has no grounds.
internal spec fn Grounds.explain(self, answer: Answer, policy: [Rule], kinds: [Kind]) -> Bool {
  own = policy.get(@rule)
  match answer {
    :dispose(day, term, released) => own is some(rule)
      and rule.name == term.rule
      and rule.keep == term.keep
      and @event_stamp == calendar.stamp_of(term.start.on)
      and kinds.get(code_of(@event_kind)) == term.start.kind
      and @suspended_days == term.suspended_days
      and if released is some(last) {
        @is_outlasted and last == day - 1 > model.before_calendar
      } else {
        not @is_outlasted
      }
    :waiting(name, starts_on, stop) => own is some(rule)
      and rule.name == name
      and if stop is some(event) {
        starts_on == rule.starts_on
          and @event_stamp == calendar.stamp_of(event.on)
          and kinds.get(code_of(@event_kind)) == event.kind
      } else {
        starts_on == model.triggers_of(rule) and @event_kind == no_event
      }
    :permanent(name) => own is some(rule) and rule.name == name
    :no_rule | :past_calendar => true
    :held(_) | :contradictory(_, _, _) => false
  }
}

// `head` has the date's stamp and then ten bits for the rule. `tail` has the event's stamp, nine
// bits for its kind and a 0. Or else it has a position in some list, and a 1.
internal data Outcome { head: u32, tail: u32 }

internal const brief_rules: u32 = 1024
internal const brief_kinds: u32 = 512

// Holds all the grounds, for a file whose date no hold has moved. It's made for a whole block at
// once, and then replaced by a listed one if the rule or the kind didn't fit.
internal inline fn Outcome.brief(
  due: Stamp,
  rule: u32,
  event_kind: u32,
  event_stamp: Stamp,
) -> Outcome {
  claim result.due() == due and not result.is_listed()
  claim if rule < brief_rules and event_kind < brief_kinds {
    result.grounds([]) == Grounds { rule, event_kind, event_stamp }
  }

  Outcome {
    head: (due << 10) | (rule % brief_rules),
    tail: (event_stamp << 10) | ((event_kind % brief_kinds) << 1),
  }
}

// Points to the file's grounds, or to its holds or its contradiction on its shelf.
internal inline fn Outcome.listed(due: Stamp, position: Size) -> Outcome {
  claim result.due() == due and result.is_listed() and result.position() == position

  Outcome { head: due << 10, tail: u32(position * 2 + 1) }
}

internal inline fn Outcome.due(self) -> Stamp { @head >> 10 }

internal inline fn Outcome.position(self) -> Size { @tail >> 1 }

internal inline fn Outcome.is_listed(self) -> Bool { @tail & 1 != 0 }

internal inline fn Outcome.grounds(self, listed: [Grounds]) -> Grounds {
  if @is_listed() { return listed[@position()] }
  Grounds {
    rule: @head % brief_rules,
    event_kind: (@tail >> 1) % brief_kinds,
    event_stamp: @tail >> 10,
  }
}

internal proof fn dates_come_in_order(today: Date) {
  claim every due: Stamp {
    (due <= calendar.stamp_of(today))
        == (due < past_calendar and calendar.day_at(due) <= epoch_day(today))
      or (due < past_calendar and not calendar.is_date(due))
  }
}

internal proof fn stamps_tell_days_apart(a: Stamp, a_day: Int?, b: Stamp, b_day: Int?) {
  require is_due_on(a, a_day), is_due_on(b, b_day)
  claim (date_stamp(a) == date_stamp(b)) == (a_day == b_day)
}

// The answers that a page should give, and the lists that its outcomes refer to.
internal spec data Goal {
  answers: List<Answer>,
  policy: List<Rule>,
  kinds: List<Kind>,
  holds: List<List<Hold>>,
  contradictions: List<Contradiction>,
}

// Whether it's the right outcome for this place on a page that has these grounds.
internal spec fn Outcome.meets(self, goal: Goal, place: Int, listed: [Grounds]) -> Bool {
  answer = goal.answers.get(place) else return false
  is_due_for(@due(), answer) and match answer {
    :held(holds) => goal.holds.get(@position()) == holds
    :contradictory(_, _, _) =>
      goal.contradictions.get(@position()) is some(found) and model.answer_for(found) == answer
    _ if @is_listed() =>
      listed.get(@position()) is some(own) and own.place == place and own.meet(goal)
    else => @grounds([]).explain(answer, goal.policy, goal.kinds)
  }
}

internal spec fn Grounds.meet(self, goal: Goal) -> Bool {
  goal.answers.get(@place) is some(answer) and @explain(answer, goal.policy, goal.kinds)
}

// The outcomes are in order of file.
internal data Page { outcomes: List<Outcome>, grounds: List<Grounds> = [], goal: ProofOnly<Goal> }

internal spec fn Page.is_right(self, place: Int) -> Bool {
  @outcomes.get(place) is some(found) and found.meets(@goal, place, @grounds)
}

// Whether it has the same goal as an earlier page, and has lost none of its right answers.
internal spec fn Page.improves_on(self, earlier: Page) -> Bool {
  @goal == earlier.goal
    and @grounds.all(each => each.meet(@goal))
    and every place in 0..earlier.outcomes.size {
      if earlier.is_right(place) { @is_right(place) }
    }
}

// Puts the grounds in order of file, as that's how callers read them.
internal fn Page.sort_grounds(edit self) {
  proved require @grounds.all(each => each.meet(@goal))
  claim @improves_on(old self)

  @grounds.sort_by_int(each => each.place)
  @grounds.shrink_to_fit()
  for at, each in @grounds {
    invariant every place, now in @outcomes {
      now.due() == (old @outcomes)[place].due()
        and if @grounds[..at].any(done => done.place == place) {
          now.is_listed() and now.position() < at and @grounds[now.position()].place == place
        } else {
          now == (old @outcomes)[place]
        }
    }

    @outcomes[each.place] = Outcome.listed(@outcomes[each.place].due(), at)
  }
}

// New outcomes for some of a shelf's files.
internal data Patch { covered: Subset, page: Page }
