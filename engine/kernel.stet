// Runs a class's machines over one block. Each `for k in 0..lanes` becomes vector instructions.

part proofs/kernel, proofs/lane

import time { epoch_day }
import ./block { EventRow, Row, SpanRow, has_entries, has_spans, is_lane_for, lanes }
import ./calendar { Day, Stamp, day_from_1970 }
import ./digest
import ./entry { Entry, stand_for }
import ./history { Event, Kind }
import ./machine { Machine, applies, running, sets_clock, small_table, step, triggered }
import ./model { File }
import ./outcome { Grounds }
import ./rules { Rule }
import ./vocabulary { Vocabulary, code_of, no_event }

// What a rule says of a file is one number, and the greatest wins. It's the first day on which the
// file may go, or else one of these. The last three are the days of the outcomes with those names.
const no_rule: Day = 0
const past_calendar: Day = calendar.last_day + 1
const waiting: Day = past_calendar + 1
const permanent: Day = waiting + 1

// The answer for each of a block's files, with the grounds of the first machine that keeps it
// longest.
internal data Findings {
  due: [Stamp; lanes],
  rule: Row,
  event_kind: Row,
  event_stamp: [Stamp; lanes],
  suspended_days: Row,
  is_outlasted: Row,
}

// One machine's state in each lane, with the event that last started or stopped it.
data Clocks { state: Row, kind: Row, stamp: [Stamp; lanes] }

internal inline fn replay(events: [EventRow], spans: [SpanRow], machines: [Machine]) -> Findings {
  claim every k in 0..lanes { result.are_for(k, events, spans, machines) }

  var latest: [Day; lanes] = [no_rule; lanes], rule: Row = [0; lanes]
  var event_kind: Row = [no_event; lanes]
  var event_stamp: [Stamp; lanes] = [0; lanes], suspended_days: Row = [0; lanes]
  for at, machine in machines {
    invariant every k in 0..lanes {
      longest_say(machines[..at], events, spans, k) == Say {
        due: latest[k],
        rule: rule[k],
        event_kind: event_kind[k],
        event_stamp: event_stamp[k],
        suspended_days: suspended_days[k],
      }
    }

    clocks = advance(machine, events)
    (due, suspended) = deadlines(machine, clocks, spans)
    for k in 0..lanes {
      wins = due[k] > latest[k]
      rule[k] = if wins { machine.rule } else { rule[k] }
      kind = if clocks.state[k] & triggered != 0 { clocks.kind[k] } else { no_event }
      event_kind[k] = if wins { kind } else { event_kind[k] }
      event_stamp[k] = if wins { clocks.stamp[k] } else { event_stamp[k] }
      suspended_days[k] = if wins { suspended[k] } else { suspended_days[k] }
      latest[k] = max(latest[k], due[k])
    }
  }

  // Whatever the rules say, a file can't go until the day after its last hold was released.
  var released: [Day; lanes] = [0; lanes]
  for at, span in spans {
    invariant every k in 0..lanes { released[k] == last_released(spans[..at], k) }

    for k in 0..lanes { released[k] = max(released[k], span.lasts[k]) }
  }

  var due: [Stamp; lanes] = [0; lanes], is_outlasted: Row = [0; lanes]
  for k in 0..lanes {
    stamp = calendar.stamp_of_day(max(latest[k], released[k] + 1))
    due[k] = if latest[k] == no_rule { outcome.no_rule } else { stamp }
    is_outlasted[k] = if latest[k] != no_rule and released[k] >= latest[k] { 1 } else { 0 }
  }

  Findings { due, rule, event_kind, event_stamp, suspended_days, is_outlasted }
}

// What one machine says of each file, and how many days on hold it added.
inline fn deadlines(machine: Machine, clocks: Clocks, spans: [SpanRow]) -> ([Day; lanes], Row) {
  claim every k in 0..lanes {
    result.0[k] == due_under(machine, clocks.lane(k), spans, k)
      and result.1[k] == suspension_under(machine, clocks.stamp[k], spans, k)
  }

  var due: [Day; lanes] = [permanent; lanes], suspended_days: Row = [0; lanes]
  if machine.length is some(length) {
    var end: Row = [0; lanes]
    for k in 0..lanes { end[k] = calendar.period_end(clocks.stamp[k], length) }
    if machine.is_suspended_by_holds and not spans.is_empty() {
      suspended_days = days_on_hold(clocks.stamp, end, spans)
    }

    for k in 0..lanes {
      day = min(end[k] + suspended_days[k] + 1, past_calendar)
      is_counting = clocks.state[k] & running != 0 and clocks.state[k] & triggered != 0
      due[k] = if is_counting { day } else { waiting }
    }
  }

  for k in 0..lanes {
    due[k] = if clocks.state[k] & applies != 0 { due[k] } else { no_rule }
  }

  (due, suspended_days)
}

inline fn advance(machine: Machine, events: [EventRow]) -> Clocks {
  claim every k in 0..lanes { result.lane(k) == clock_after(machine, events, k) }

  match machine.effects {
    // Every code fits. Its remainder is what lets the table be read by a shuffle.
    :small(bytes) => advance_by(machine, events, code => u32(bytes[Int(code % small_table)]))
    :large(words) => {
      effects = words[..]
      advance_by(machine, events, code => effects[Int(code)])
    }
  }
}

inline fn advance_by(machine: Machine, events: [EventRow], effect_of: fn(u32) -> u32) -> Clocks {
  proved require every code: u32 {
    if effect_of(code) returns effect { effect == machine.effects.of(code) }
  }

  claim every k in 0..lanes { result.lane(k) == clock_after(machine, events, k) }

  var state: Row = [machine.first_state; lanes]
  var kind: Row = [no_event; lanes]
  var stamp: [Stamp; lanes] = [0; lanes]
  for at, row in events {
    invariant every k in 0..lanes {
      clock_after(machine, events[..at], k)
        == Clock { state: state[k], kind: kind[k], stamp: stamp[k] }
    }

    var effect: Row = [0; lanes]
    for k in 0..lanes { effect[k] = effect_of(row.kinds[k]) }
    for k in 0..lanes {
      kind[k] = if sets_clock(state[k], effect[k]) { row.kinds[k] } else { kind[k] }
      stamp[k] = if sets_clock(state[k], effect[k]) { row.stamps[k] } else { stamp[k] }
      state[k] = step(state[k], effect[k])
    }
  }

  Clocks { state, kind, stamp }
}

// Counts the days on hold after each lane's period started. A span counts only if it began by the
// period's end, as the earlier spans have moved it.
inline fn days_on_hold(stamp: [Stamp; lanes], end: Row, spans: [SpanRow]) -> Row {
  claim every k in 0..lanes { result[k] == days_counted(spans, k, stamp[k], end[k]) }

  var first_counted: Row = [0; lanes], days: Row = [0; lanes]
  for k in 0..lanes { first_counted[k] = calendar.day_of_stamp(stamp[k]) + 1 }

  for at, span in spans {
    invariant every k in 0..lanes { days[k] == days_counted(spans[..at], k, stamp[k], end[k]) }

    for k in 0..lanes {
      first = max(span.firsts[k], first_counted[k])
      after = max(span.lasts[k] + 1, first)
      days[k] += if first <= end[k] + days[k] { after - first } else { 0 }
    }
  }

  days
}
