part of model

// Why a suspended period has as many days without a hold as its rule asks for.

// The names of the open holds.
spec fn open_names(history: [Event]) -> List<Text> {
  event = history.last() else return []
  open = open_names(history[..history.size - 1])
  match event.kind {
    :hold_placed(name) => open + [name]
    :hold_released(name) => if open.find(name) is some(at) { open.without(at) } else { open }
    else => open
  }
}

proof fn open_names_are_counted(history: [Event]) {
  require first_contradiction(history) is none
  claim open_names(history).size == open_count(history)
  claim every name: Text {
    open_names(history).count_of(name) == unreleased(history, name)
  }

  if history.is_empty() { return }
  earlier = history[..history.size - 1]
  open_names_are_counted(earlier)
  prove history == earlier + [history[earlier.size]]
  cases history[earlier.size].kind
}

proof fn no_hold_is_left_open(history: [Event]) {
  require first_contradiction(history) is none, not has_open_hold(history)
  claim open_count(history) == 0

  open_names_are_counted(history)
  if open_names(history).first() is some(name) { prove unreleased(history, name) > 0 }
}

spec fn is_in_span(spans: [Span], day: Int) -> Bool {
  spans.any(span => span.first <= day <= span.last)
}

spec fn are_apart(spans: [Span]) -> Bool {
  every j, span in spans {
    span.first <= span.last and every i in 0..j { spans[i].last < span.first }
  }
}

proof fn spans_have_the_days_on_hold(history: [Event], day: Int) {
  require is_in_order(history), first_contradiction(history) is none

  spec spans = spans_on_hold(history)
  claim are_apart(spans)
    and open_count(history) >= 0
    and (open_count(history) == 0 or not spans.is_empty())
  claim every span in spans {
    history.last() is some(event) and span.last <= epoch_day(event.on)
  }

  claim is_on_hold(history, day)
    == (is_in_span(spans, day) or (open_count(history) > 0 and spans[spans.size - 1].first <= day))

  if history.is_empty() { return }
  (earlier, event) = (history[..history.size - 1], history[history.size - 1])
  spans_have_the_days_on_hold(earlier, day)
  open_names_are_counted(history)

  prove earlier.count(each => each.kind is :hold_released(_) and epoch_day(each.on) < day)
    <= earlier.count(each => each.kind is :hold_released(_))
}

spec fn days_in_spans(spans: [Span], start: Int, end: Int) -> Int {
  decreases end - start

  if end <= start {
    0
  } else {
    days_in_spans(spans, start, end - 1) + Int(is_in_span(spans, end))
  }
}

proof fn one_more_span(spans: [Span], start: Int, end: Int) {
  require not spans.is_empty(), are_apart(spans)
  decreases end - start

  spec span = spans[spans.size - 1]
  claim days_in_spans(spans, start, end)
    == days_in_spans(spans[..spans.size - 1], start, end)
      + max(min(span.last, end) + 1 - max(span.first, start + 1), 0)

  if end > start { one_more_span(spans, start, end - 1) }
}

proof fn suspension_makes_up_for_the_spans(spans: [Span], start: Int, end: Int, through: Int) {
  require are_apart(spans), start <= end

  spec moved_end = end + suspended_days(spans, start, end)

  require through == moved_end
    or (through > moved_end
      and spans.all(span => max(span.first, start + 1) <= moved_end or span.last <= start))

  claim days_in_spans(spans, start, through) == moved_end - end

  if spans.is_empty() {} else {
    one_more_span(spans, start, through)
    suspension_makes_up_for_the_spans(spans[..spans.size - 1], start, end, through)
  }
}

pub proof fn suspended_period_is_served(file: File, start: Int, end: Int) {
  require file.is_clear(), start <= end

  spec moved_end = end + suspended_days(spans_on_hold(file.history()), start, end)
  claim free_days(file.history(), start, moved_end) == end - start

  (history, spans) = (file.history(), spans_on_hold(file.history()))
  history_has_the_events(file)
  no_hold_is_left_open(history)
  spans_have_the_days_on_hold(history, start)
  prove every day in start..moved_end + 1 {
    is_on_hold(history, day) == is_in_span(spans, day)
  } by {
    spans_have_the_days_on_hold(history, day)
  }

  prove every day in start..moved_end + 1 {
    free_days(history, start, day) == day - start - days_in_spans(spans, start, day)
  }

  suspension_makes_up_for_the_spans(spans, start, end, moved_end)
}
