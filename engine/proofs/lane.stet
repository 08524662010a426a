part of kernel

// Why the findings for a lane are the model's answer for its file.

spec fn is_clock_of(clock: Clock, rule: Rule, events: [Event], known: Vocabulary) -> Bool {
  (clock.state & applies != 0) == model.qualifies(rule, events)
    and (clock.state & triggered != 0) == model.is_triggered(rule, events)
    and (clock.state & running != 0) == (model.start_of(rule, events) is not none)
    and if (model.start_of(rule, events) else model.last_of(events, model.stops_of(rule)))
        is some(event) {
          clock.stamp == calendar.stamp_of(event.on)
            and known.is_kind(code_of(clock.kind), event.kind)
        }
}

proof fn clock_follows_the_rule(
  own: Machine,
  rule: Rule,
  rows: [EventRow],
  k: Lane,
  entries: [Entry],
  events: [Event],
  known: Vocabulary,
) {
  require own.runs(rule, known),
    has_entries(rows, k, entries),
    stand_for(entries, events, known, [])
  decreases rows.size
  claim is_clock_of(clock_after(own, rows, k), rule, events, known)

  if rows.is_empty() { return }
  last = rows.size - 1
  prove rows[last].has_entry(k, entries.get(last))
  if entries.size <= last {
    clock_follows_the_rule(own, rule, rows[..last], k, entries, events, known)
  } else {
    clock_follows_the_rule(own, rule, rows[..last], k, entries[..last], events[..last], known)
    machine.steps_by_the_rule(
      own.effects,
      rule,
      known,
      clock_after(own, rows[..last], k).state,
      rows[last].kinds[k],
    )
    model.one_more_event(rule, events)
  }
}

proof fn spans_suspend(rows: [SpanRow], k: Lane, spans: [model.Span], start: Stamp, end: Int) {
  require has_spans(rows, k, spans), calendar.is_date(start)
  decreases rows.size
  claim days_counted(rows, k, start, day_from_1970(end))
    == model.suspended_days(spans, calendar.day_at(start), end)

  if rows.is_empty() { return }
  last = rows.size - 1
  spans_suspend(rows[..last], k, spans.first_items(last), start, end)
}

proof fn spans_end(rows: [SpanRow], k: Lane, spans: [model.Span]) {
  require has_spans(rows, k, spans)
  decreases rows.size
  claim max(last_released(rows, k), day_from_1970(model.before_calendar))
    == day_from_1970(model.last_day_on_hold(spans))

  if rows.is_empty() { return }
  last = rows.size - 1
  spans_end(rows[..last], k, spans.first_items(last))
}

// A lane of a block, with what it was packed from.
internal spec data Source {
  events: List<EventRow>,
  spans: List<SpanRow>,
  k: Lane,
  entries: List<Entry>,
  class: Int,
  file: File,
}

internal spec fn Source.is_packed(self, known: Vocabulary) -> Bool {
  has_entries(@events, @k, @entries)
    and is_lane_for(@file, @class, @entries, known)
    and has_spans(@spans, @k, model.spans_on_hold(@file.history()))
}

spec fn Say.is_ruling(self, ruling: model.Ruling, policy: [Rule], known: Vocabulary) -> Bool {
  if ruling is :no_rule { return @due == no_rule }
  rule = policy.get(@rule) else return false
  @due == day_from_1970(ruling.reach()) and match ruling {
    :runs(term) => rule.name == term.rule
      and rule.keep == term.keep
      and @event_stamp == calendar.stamp_of(term.start.on)
      and known.is_kind(code_of(@event_kind), term.start.kind)
      and @suspended_days == term.suspended_days
    :waiting(name, starts_on, stop) => rule.name == name
      and if stop is some(event) {
        starts_on == rule.starts_on
          and @event_stamp == calendar.stamp_of(event.on)
          and known.is_kind(code_of(@event_kind), event.kind)
      } else {
        starts_on == model.triggers_of(rule) and @event_kind == no_event
      }
    :permanent(name) => rule.name == name
    :no_rule => true
  }
}

proof fn digest_has_the_same_clock(rule: Rule, history: [Event]) {
  require machine.names_no_hold(rule)
  claim model.start_of(rule, digest.of(history)) == model.start_of(rule, history)
  claim model.qualifies(rule, digest.of(history)) == model.qualifies(rule, history)
  claim model.is_triggered(rule, digest.of(history)) == model.is_triggered(rule, history)
  claim model.last_of(digest.of(history), model.stops_of(rule))
    == model.last_of(history, model.stops_of(rule))

  // Each of them depends only on the last event of some kinds.
  digest.has_the_same_lasts(history, [:closed, :reopened])
  digest.has_the_same_lasts(history, rule.starts_on)  // Whether it ever started.
  digest.has_the_same_lasts(history, model.stops_of(rule))
  digest.has_the_same_lasts(history, rule.starts_on + model.stops_of(rule))  // Whether it runs.
}

proof fn period_ends_alike(length: calendar.Length, keep: rules.Period, start: time.Date) {
  require machine.is_length_of(length, keep)
  claim calendar.period_end(calendar.stamp_of(start), length)
    == day_from_1970(model.period_end(keep, start))
  claim model.period_end(keep, start) > model.before_calendar

  time.day_number_matches_epoch_day(start)
  calendar.months_only_go_forward(start, length.months)
}

proof fn say_is_the_ruling(own: Machine, policy: [Rule], source: Source, known: Vocabulary) {
  require source.is_packed(known), own.rule < policy.size, own.runs(policy[own.rule], known)
  require policy[own.rule].classes.has(source.file.class)

  spec (events, spans, k, file) = (source.events, source.spans, source.k, source.file)
  claim say_of(own, events, spans, k).is_ruling(model.ruling(policy[own.rule], file), policy, known)

  (rule, history) = (policy[own.rule], file.history())
  clock_follows_the_rule(own, rule, events, k, source.entries, digest.of(history), known)
  digest_has_the_same_clock(rule, history)
  unfold file.is_clear()
  model.trigger_tells_waits_apart(rule, history)
  if model.start_of(rule, history) is some(start) and own.length is some(length) {
    period_ends_alike(length, rule.keep, start.on)
    spans_suspend(
      spans,
      k,
      model.spans_on_hold(history),
      calendar.stamp_of(start.on),
      model.period_end(rule.keep, start.on),
    )
  }
}

proof fn longest_say_is_the_longest(
  machines: [Machine],
  policy: [Rule],
  source: Source,
  known: Vocabulary,
) {
  require source.is_packed(known), machine.all_run(machines, policy, known)
  require machines.all(each => policy[each.rule].classes.has(source.file.class))
  decreases machines.size

  spec own_rules = machines.map(each => policy[each.rule])
  claim longest_say(machines, source.events, source.spans, source.k)
    .is_ruling(model.longest(own_rules, source.file), policy, known)

  if machines.is_empty() { return }
  last = machines.size - 1
  longest_say_is_the_longest(machines[..last], policy, source, known)
  say_is_the_ruling(machines[last], policy, source, known)
}

internal spec fn Findings.give(
  self,
  k: Lane,
  answer: model.Answer,
  policy: [Rule],
  kinds: [Kind],
) -> Bool {
  outcome.is_due_for(@due[k], answer) and @grounds(k).explain(answer, policy, kinds)
}

spec fn Findings.grounds(self, k: Lane) -> Grounds {
  Grounds {
    rule: @rule[k],
    event_kind: @event_kind[k],
    event_stamp: @event_stamp[k],
    suspended_days: @suspended_days[k],
    is_outlasted: @is_outlasted[k] != 0,
  }
}

internal proof fn findings_are_the_answer(
  found: Findings,
  machines: [Machine],
  policy: [Rule],
  source: Source,
  known: Vocabulary,
) {
  spec (events, spans, k, class, file) =
    (source.events, source.spans, source.k, source.class, source.file)

  require source.is_packed(known), found.are_for(k, events, spans, machines)
  require machine.all_run(machines, policy, known)
  require machine.are_rules_for(machines.map(each => each.rule), policy, class, known)

  claim found.give(k, model.answer(policy, file), policy, known.kinds)

  positions = machines.map(each => each.rule)

  longest_say_is_the_longest(machines, policy, source, known)
  machine.class_rules_decide(positions, policy, class, known, file)
  prove positions.map(at => policy[at]) == machines.map(each => policy[each.rule])
  spans_end(spans, k, model.spans_on_hold(file.history()))
  (winner, released) =
    (model.longest(policy, file), model.last_day_on_hold(model.spans_on_hold(file.history())))
  prove model.answer(policy, file) == model.answer_from(winner, released)

  prove longest_say(machines, events, spans, k).is_ruling(winner, policy, known)
  prove model.before_calendar <= released < model.past_calendar
  unfold found.are_for(k, events, spans, machines)
}
