part of kernel

// What the kernel does in one lane, which depends on no other.

internal type Lane = Int where 0 <= it < lanes

spec data Clock { state: u32, kind: u32, stamp: Stamp }

spec fn Clocks.lane(self, k: Lane) -> Clock {
  Clock { state: @state[k], kind: @kind[k], stamp: @stamp[k] }
}

spec fn clock_after(machine: Machine, events: [EventRow], k: Lane) -> Clock {
  row = events.last() else return Clock { state: machine.first_state, kind: no_event, stamp: 0 }
  (clock, effect) =
    (clock_after(machine, events[..events.size - 1], k), machine.effects.of(row.kinds[k]))
  state = step(clock.state, effect)
  if sets_clock(clock.state, effect) {
    return Clock { state, kind: row.kinds[k], stamp: row.stamps[k] }
  }

  Clock { ..clock, state }
}

spec fn days_counted(spans: [SpanRow], k: Lane, start: Stamp, end: Int) -> Int {
  span = spans.last() else return 0
  days = days_counted(spans[..spans.size - 1], k, start, end)
  first = max(span.firsts[k], calendar.day_of_stamp(start) + 1)
  if first <= end + days { days + max(span.lasts[k] + 1 - first, 0) } else { days }
}

spec fn suspension_under(machine: Machine, start: Stamp, spans: [SpanRow], k: Lane) -> Int {
  length = machine.length else return 0
  if not machine.is_suspended_by_holds { return 0 }
  days_counted(spans, k, start, calendar.period_end(start, length))
}

spec fn due_under(machine: Machine, clock: Clock, spans: [SpanRow], k: Lane) -> Int {
  if clock.state & applies == 0 { return no_rule }
  length = machine.length else return permanent
  if clock.state & running == 0 or clock.state & triggered == 0 { return waiting }
  end = calendar.period_end(clock.stamp, length) + suspension_under(machine, clock.stamp, spans, k)
  min(end + 1, past_calendar)
}

spec data Say { due: Int, rule: u32, event_kind: u32, event_stamp: Stamp, suspended_days: Int }

spec fn say_of(machine: Machine, events: [EventRow], spans: [SpanRow], k: Lane) -> Say {
  clock = clock_after(machine, events, k)
  Say {
    due: due_under(machine, clock, spans, k),
    rule: machine.rule,
    event_kind: if clock.state & triggered != 0 { clock.kind } else { no_event },
    event_stamp: clock.stamp,
    suspended_days: suspension_under(machine, clock.stamp, spans, k),
  }
}

spec fn longest_say(machines: [Machine], events: [EventRow], spans: [SpanRow], k: Lane) -> Say {
  machine = machines.last() else return Say {
    due: no_rule,
    rule: 0,
    event_kind: no_event,
    event_stamp: 0,
    suspended_days: 0,
  }

  (earlier, own) = (
    longest_say(machines[..machines.size - 1], events, spans, k),
    say_of(machine, events, spans, k),
  )
  if own.due > earlier.due { own } else { earlier }
}

spec fn last_released(spans: [SpanRow], k: Lane) -> Int {
  span = spans.last() else return 0
  max(last_released(spans[..spans.size - 1], k), span.lasts[k])
}

internal spec fn Findings.are_for(
  self,
  k: Lane,
  events: [EventRow],
  spans: [SpanRow],
  machines: [Machine],
) -> Bool {
  opaque
  (say, released) = (longest_say(machines, events, spans, k), last_released(spans, k))
  day = max(say.due, released + 1)
  0 <= day <= calendar.last_day + 366
    and say == Say {
      due: say.due,
      rule: @rule[k],
      event_kind: @event_kind[k],
      event_stamp: @event_stamp[k],
      suspended_days: @suspended_days[k],
    }
    and @due[k]
      == (if say.due == no_rule { outcome.no_rule } else { calendar.stamp_of_day(u32(day)) })
    and (@is_outlasted[k] != 0) == (say.due != no_rule and released >= say.due)
}
