// Runs a class's machines over one block. Each `for k in 0..lanes` becomes vector instructions.

import cpu/simd
import ./block { EventRow, Row, SpanRow, lanes }
import ./calendar { Day, Length, Stamp }
import ./machine { Machine, applies, running, starts, state_bits }

// What a rule says of a file is one number, and the greatest wins. It's the first day on which the
// file may go, or else one of these.
internal const no_rule: Day = 0
internal const past_calendar: Day = calendar.last_day + 1
internal const waiting: Day = past_calendar + 1
internal const permanent: Day = waiting + 1

// The answer for each of a block's files, and the position of the first machine that keeps it
// longest.
internal data Outcomes { due: Row, winner: Row }

// What one machine says of each file. `start` is the position of the event that its period runs
// from.
internal data Findings { due: Row, start: Row, suspended_days: Row }

// One machine's state in each lane, with the position and the stamp of the event that last started
// it.
data Clocks { state: Row, start: Row, stamp: [Stamp; lanes] }

internal simd fn replay(events: [EventRow], spans: [SpanRow], machines: [Machine]) -> Outcomes {
  simd.enable_gathers()

  var due: Row = [no_rule; lanes], winner: Row = [0; lanes]
  for at, machine in machines {
    (found, position) = (run(machine, events, spans), u32(at))
    for k in 0..lanes {
      winner[k] = if found.due[k] > due[k] { position } else { winner[k] }
      due[k] = max(due[k], found.due[k])
    }
  }

  // Whatever the rules say, a file can't go until the day after its last hold was released.
  if spans.last() is some(span) {
    for k in 0..lanes {
      due[k] = if due[k] == no_rule { no_rule } else { max(due[k], span.lasts[k] + 1) }
    }
  }

  Outcomes { due, winner }
}

// Runs one machine again for the details of a reason, which would take longer to store for every
// file than the replay itself does.
internal simd fn explain(events: [EventRow], spans: [SpanRow], machine: Machine) -> Findings {
  simd.enable_gathers()

  run(machine, events, spans)
}

inline fn run(machine: Machine, events: [EventRow], spans: [SpanRow]) -> Findings {
  clocks = advance(machine, events)
  var due: Row = [permanent; lanes], suspended_days: Row = [0; lanes]
  if machine.length is some(length) {
    var end: Row = [0; lanes]
    for k in 0..lanes { end[k] = calendar.period_end(clocks.stamp[k], length) }
    if machine.is_suspended_by_holds and not spans.is_empty() {
      suspended_days = days_on_hold(clocks.stamp, end, spans)
    }

    for k in 0..lanes {
      day = min(end[k] + suspended_days[k] + 1, past_calendar)
      due[k] = if clocks.state[k] & running != 0 { day } else { waiting }
    }
  }

  for k in 0..lanes {
    due[k] = if clocks.state[k] & applies != 0 { due[k] } else { no_rule }
  }

  Findings { due, start: clocks.start, suspended_days }
}

inline fn advance(machine: Machine, events: [EventRow]) -> Clocks {
  steps = machine.steps[..]
  var state: Row = [machine.first_state; lanes], start: Row = [0; lanes]
  var stamp: [Stamp; lanes] = [0; lanes]
  for at, row in events {
    position = u32(at)
    var step: Row = [0; lanes]
    for k in 0..lanes {
      step[k] = steps[Int(row.kinds[k])] >> Int(state[k] & state_bits)
    }

    for k in 0..lanes {
      start[k] = if step[k] & starts != 0 { position } else { start[k] }
      stamp[k] = if step[k] & starts != 0 { row.stamps[k] } else { stamp[k] }
    }

    state = step
  }

  Clocks { state, start, stamp }
}

// Counts the days on hold after each lane's period started. A span counts only if it began by the
// period's end, as the earlier spans have moved it.
inline fn days_on_hold(stamp: [Stamp; lanes], end: Row, spans: [SpanRow]) -> Row {
  var first_counted: Row = [0; lanes], days: Row = [0; lanes]
  for k in 0..lanes {
    first_counted[k] = calendar.period_end(stamp[k], Length {}) + 1
  }

  for span in spans {
    for k in 0..lanes {
      first = max(span.firsts[k], first_counted[k])
      after = max(span.lasts[k] + 1, first)
      days[k] += if first <= end[k] + days[k] { after - first } else { 0 }
    }
  }

  days
}
