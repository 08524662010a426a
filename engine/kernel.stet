// Runs a class's machines over one block. Each `for k in 0..lanes` becomes vector instructions.

import cpu/simd
import ./block { EventRow, Row, SpanRow, lanes }
import ./calendar { Day, Length, Stamp }
import ./machine { Machine, applies, running, starts, state_bits }

// What a rule says of a file is one number, and the greatest wins. It's the first day on which the
// file may go, or else one of these.
internal const no_rule: Day = 0
internal const past_calendar: Day = calendar.last_day + 1
internal const waiting: Day = past_calendar + 1
internal const permanent: Day = waiting + 1

// The answers for a block's files. The rule is the first of those that keep the file longest.
internal data Outcomes {
  due: Row = [no_rule; lanes],
  rule: Row = [0; lanes],
  start: Row = [0; lanes],  // The position of the event that its period runs from.
  suspended_days: Row = [0; lanes],
  is_after_hold: Row = [0; lanes],  // 1 if the last hold outlasted that period.
}

// One machine's state in each lane, with the position and the stamp of the event that last started
// it.
data Clocks { state: Row, start: Row, stamp: [Stamp; lanes] }

internal simd fn replay(events: [EventRow], spans: [SpanRow], machines: [Machine]) -> Outcomes {
  simd.enable_gathers()

  var best = Outcomes {}
  for machine in machines {
    clocks = advance(machine, events)
    var due: Row = [permanent; lanes], suspended_days: Row = [0; lanes]
    if machine.length is some(length) {
      var end: Row = [0; lanes]
      for k in 0..lanes { end[k] = calendar.period_end(clocks.stamp[k], length) }
      if machine.is_suspended_by_holds and not spans.is_empty() {
        suspended_days = days_on_hold(clocks.stamp, end, spans)
      }

      for k in 0..lanes {
        day = min(end[k] + suspended_days[k] + 1, past_calendar)
        due[k] = if clocks.state[k] & running != 0 { day } else { waiting }
      }
    }

    for k in 0..lanes {
      wins = (clocks.state[k] & applies != 0) & (due[k] > best.due[k])
      best.due[k] = if wins { due[k] } else { best.due[k] }
      best.rule[k] = if wins { machine.rule } else { best.rule[k] }
      best.start[k] = if wins { clocks.start[k] } else { best.start[k] }
      best.suspended_days[k] = if wins { suspended_days[k] } else { best.suspended_days[k] }
    }
  }

  // Whatever the rules say, a file can't go until the day after its last hold was released.
  if spans.last() is some(span) {
    for k in 0..lanes {
      outlasts = (best.due[k] != no_rule) & (span.lasts[k] >= best.due[k])
      best.due[k] = if outlasts { span.lasts[k] + 1 } else { best.due[k] }
      best.is_after_hold[k] = if outlasts { 1 } else { 0 }
    }
  }

  best
}

inline fn advance(machine: Machine, events: [EventRow]) -> Clocks {
  steps = machine.steps[..]
  var state: Row = [machine.first_state; lanes], start: Row = [0; lanes]
  var stamp: [Stamp; lanes] = [0; lanes]
  for at, row in events {
    position = u32(at)
    var step: Row = [0; lanes]
    for k in 0..lanes {
      step[k] = steps[Int(row.kinds[k])] >> Int(state[k] & state_bits)
    }

    for k in 0..lanes {
      start[k] = if step[k] & starts != 0 { position } else { start[k] }
      stamp[k] = if step[k] & starts != 0 { row.stamps[k] } else { stamp[k] }
    }

    state = step
  }

  Clocks { state, start, stamp }
}

// Counts the days on hold after each lane's period started. A span counts only if it began by the
// period's end, as the earlier spans have moved it.
inline fn days_on_hold(stamp: [Stamp; lanes], end: Row, spans: [SpanRow]) -> Row {
  var first_counted: Row = [0; lanes], days: Row = [0; lanes]
  for k in 0..lanes {
    first_counted[k] = calendar.period_end(stamp[k], Length {}) + 1
  }

  for span in spans {
    for k in 0..lanes {
      first = max(span.firsts[k], first_counted[k])
      after = max(span.lasts[k] + 1, first)
      days[k] += if first <= end[k] + days[k] { after - first } else { 0 }
    }
  }

  days
}
