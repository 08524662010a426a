part of laws

proof fn closed_file_has_a_last_closure(history: [Event]) {
  claim if model.is_closed(history) {
    any at, event in history {
      event.kind is :closed and not history[at..].any(later => later.kind is :reopened)
    }
  }

  if not history.is_empty() { closed_file_has_a_last_closure(history[..history.size - 1]) }
}

proof fn ruling_needs_the_rule_to_apply(rule: Rule, file: File) {
  claim (model.ruling(rule, file) is not :no_rule) == applies(rule, file)

  model.history_has_the_events(file)
}

proof fn waiting_ruling_is_true(rule: Rule, file: File) {
  require model.first_contradiction(file.history()) is none
  claim if model.ruling(rule, file) is :waiting(name, awaited, stopped_by) {
    name == rule.name and is_true_of(awaited, stopped_by, rule, file)
  }

  history = file.history()
  model.history_has_the_events(file)
  model.stop_follows_every_start(rule, history)
}

proof fn sorting_keeps_it_last(events: [Event], at: Int, undoing: Kind, kinds: [Kind]) {
  require 0 <= at < events.size, all_precede(events, undoing, at)
  require kinds.has(events[at].kind), kinds.all(kind => kind == events[at].kind or kind == undoing)
  claim model.last_of(model.by_date(events), kinds) is some(last) and last.kind == events[at].kind

  days = events.map(event => time.epoch_day(event.on))
  order.is_stable(days)
  order.range_has_each_once(events.size, at)
  place = order.of(days).find(at) else return
  unfold model.by_date(events)
  nothing_later_undoes_it(model.by_date(events), place, kinds)
}

proof fn nothing_later_undoes_it(events: [Event], at: Int, kinds: [Kind]) {
  require 0 <= at < events.size, kinds.has(events[at].kind)
  require every later in at..events.size {
    events[later].kind == events[at].kind or not kinds.has(events[later].kind)
  }

  claim model.last_of(events, kinds) is some(last) and last.kind == events[at].kind

  if at < events.size - 1 {
    nothing_later_undoes_it(events[..events.size - 1], at, kinds)
  }
}
