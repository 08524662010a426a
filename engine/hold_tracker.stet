// Follows the holds of one file after another, to find which are left open, or else which days were
// spent under one. A vocabulary is only ever passed here for the claims.

part proofs/hold_tracker

import time
import ./calendar { Stamp }
import ./entry { Entry, stand_for }
import ./history { Conflict, Event, Hold }
import ./matters { Matters }
import ./model { first_contradiction, has_open_hold }
import ./vocabulary { Vocabulary }

// A run of days under at least one hold, including both ends.
internal data Span { first: Stamp, last: Stamp }

// Each file's reading ends with `finish` or `set_aside`.
internal type HoldTracker {
  internal readonly matters: Matters,
  is_open: List<Bool>,  // For each matter. They're all false between files.
  open_count: Size = 0,
  placings: List<Entry> = [],  // The current file's.
  // Those of the finished files, and from `first_span` on, the current one's. A file's are in
  // order, and no two of them share a day. While a hold is open, the last has yet to get its end.
  internal readonly spans: List<Span> = [],
  first_span: Size = 0,
}
  claim @is_open.size == @matters.count and @first_span <= @spans.size

internal spec fn HoldTracker.names(self) -> List<Text> { @matters.names.items }

internal spec fn HoldTracker.finished_spans(self) -> List<Span> { @spans[..@first_span] }

internal spec fn HoldTracker.is_between_files(self) -> Bool {
  @placings.is_empty()
    and @open_count == 0
    and @first_span == @spans.size
    and every is_open in @is_open { not is_open }
}

// Whether it has all that these events of the current file leave.
internal spec fn HoldTracker.follows(self, events: [Event]) -> Bool {
  @has_spans_of(events) and @has_placings_of(events) and @can_close_all()
}

internal spec fn are_spans(spans: [Span], days: [model.Span]) -> Bool {
  spans.size == days.size and every at, span in spans {
    calendar.is_stamp_of(span.first, days[at].first)
      and calendar.is_stamp_of(span.last, days[at].last)
  }
}

internal fn HoldTracker.new(take matters: Matters) -> HoldTracker {
  from matters
  claim identical(result.matters, matters) and result.is_between_files()

  HoldTracker { is_open: List.filled(matters.count, false), matters }
}

// A file's earlier events, and the one that's being read.
internal type Next = ProofOnly<(List<Event>, Event)>

// An event that conflicts is left out.
internal inline fn HoldTracker.place(
  edit self,
  entry: Entry,
  next: Next,
  known: Vocabulary,
) -> Conflict? {
  proved require @follows(next.0)
  proved require entry.stands_for(next.1, known, @names()) and next.1.kind is :hold_placed(_)
  claim result == model.conflict_with(next.0, next.1)
  claim @follows(if result is none { next.0 + [next.1] } else { next.0 })
  claim @finished_spans() == (old self).finished_spans()

  if replace(edit @is_open[@matters.of(entry)], true) { return :already_held }
  on = entry.stamp()
  is_in_span = @open_count > 0 or (@spans[@first_span..].last() is some(span) and span.last == on)
  if not is_in_span { @spans.push(Span { first: on, last: on }) }
  @placings.push(entry)
  @open_count += 1
  none
}

internal inline fn HoldTracker.release(
  edit self,
  entry: Entry,
  next: Next,
  known: Vocabulary,
) -> Conflict? {
  proved require @follows(next.0)
  proved require entry.stands_for(next.1, known, @names()) and next.1.kind is :hold_released(_)
  claim result == model.conflict_with(next.0, next.1)
  claim @follows(if result is none { next.0 + [next.1] } else { next.0 })
  claim @finished_spans() == (old self).finished_spans()

  if not replace(edit @is_open[@matters.of(entry)], false) { return :not_held }
  @spans[@spans.size - 1].last = entry.stamp()
  @open_count -= 1
  none
}

internal inline fn HoldTracker.has_open(self, history: ProofOnly<List<Event>>) -> Bool {
  proved require @follows(history)
  claim result == has_open_hold(history) by { count_shows_open_hold(self, history) }

  @open_count > 0
}

// Ends a file that has no open hold, and returns how many spans it added.
internal inline fn HoldTracker.finish(edit self, history: ProofOnly<List<Event>>) -> Size {
  proved require @follows(history) and not has_open_hold(history)
  claim @is_between_files() and (old self).finished_spans().is_prefix_of(@spans)
  claim (old self).finished_spans().size + result == @spans.size
  claim are_spans(@spans[@spans.size - result..], model.spans_on_hold(history))

  proof count_shows_open_hold(self, history)
  added = @spans.size - @first_span
  @placings.clear()
  @first_span = @spans.size
  added
}

// Ends a file that gets no lane, and returns its open holds, oldest first. `rest` is what's left of
// its history, from its first contradiction on.
internal fn HoldTracker.set_aside(
  edit self,
  rest: [Entry],
  history: ProofOnly<List<Event>>,
  known: Vocabulary,
) -> List<Hold> {
  spec first = history.size - rest.size

  proved require first >= 0 and stand_for(rest, history[first..], known, @names())
  proved require @follows(history[..first]) and first_contradiction(history[..first]) is none
  claim result == model.open_holds(history)
  claim @is_between_files() and @spans == (old self).finished_spans()

  proof follows_the_holds(self, history[..first])
  if not rest.is_empty() { @read_past_contradiction(rest, history, known) }
  proof leaves_the_open_holds(self, history)
  open = @close_all()
  proof model.open_holds_have_one_order(open, history)
  @spans.truncate(@first_span)
  @open_count = 0
  open
}

// A hold may now have been placed any number of times more than it was released, or fewer.
fn HoldTracker.read_past_contradiction(
  edit self,
  rest: [Entry],
  history: ProofOnly<List<Event>>,
  known: Vocabulary,
) {
  spec first = history.size - rest.size

  proved require first >= 0 and stand_for(rest, history[first..], known, @names())
  proved require @has_holds_of(history[..first]) and @has_counts_of(history[..first], Map())
  proved require @can_close_all()
  claim @has_holds_of(history) and @can_close_all()

  var unreleased = Map<Size, Int>()  // For each matter that `rest` has had.
  for at, entry in rest {
    invariant @has_holds_of(history[..first + at]) and @can_close_all()
    invariant @has_counts_of(history[..first + at], unreleased)

    spec event = history[first + at]
    prove history[..first + at + 1] == history[..first + at] + [event]
    prove entry.stands_for(event, known, @names())
    if not entry.is_hold() { continue }
    matter = @matters.of(entry)
    before = unreleased.get(matter) else Int(@is_open[matter])
    after = if entry.is_placing() { before + 1 } else { before - 1 }
    unreleased[matter] = after
    @is_open[matter] = after > 0 or entry.is_placing()
    if entry.is_placing() { @placings.push(entry) }
  }
}

// Returns the holds that were open, oldest first.
fn HoldTracker.close_all(edit self) -> List<Hold> {
  proved require @can_close_all()
  claim @placings.is_empty() and every is_open in @is_open { not is_open }
  claim every hold: Hold { result.has(hold) == (old self).leaves_open(hold) }
  claim model.are_oldest_first(result)

  var open = List<Hold>()
  while @placings.pop() is some(entry) {
    invariant @can_close_all()
    invariant every hold: Hold {
      (open.has(hold) or @leaves_open(hold)) == (old self).leaves_open(hold)
    }

    invariant every j, hold in open {
      not @is_held(hold.name) and every i in 0..j { open[i].name != hold.name }
    }

    if replace(edit @is_open[@matters.of(entry)], false) {
      open.push(Hold {
        name: @matters.names.at(entry.code()),
        since: calendar.date_of_stamp(entry.stamp()),
      })
    }
  }

  spec unsorted = open
  open.sort_with((a, b) => (a.since, a.name[..]) < (b.since, b.name[..]))
  proof permutation_has_same_items(open, unsorted)
  open
}
