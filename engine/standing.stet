// What a file's events settle whatever the rules are: whether they contradict each other, which
// holds are open, and which days were spent under a hold.

part proofs/standing

import time
import ./calendar { Stamp }
import ./entry { Entry, stand_for }
import ./glance { glance_at }
import ./history { Conflict, Contradiction, Event, Hold }
import ./life { Life }
import ./matters { Matters }
import ./model { File, first_contradiction, has_open_hold }
import ./repeats { Mark }
import ./sorting
import ./texts { Texts }
import ./vocabulary { Vocabulary }

// A run of days under at least one hold, including both ends.
internal data Span { first: Stamp, last: Stamp }

// A clear file has its number of events apart from holds, and how many spans it added to the
// reader's.
internal type Standing = contradictory(Contradiction) | held(List<Hold>) | clear(Size, Size)

// Reads the histories in one draft, with no allocation for each.
internal type Reader {
  internal readonly known: read Vocabulary,
  internal readonly hold_names: read Texts,
  matters: Matters,
  is_open: List<Bool>,         // For each matter. They're all false between files.
  placings: List<Entry> = [],  // The current file's.
  marks: List<Mark?> = [],     // Scratch space, for finding repeats.
  // Those of the clear files so far. One file's are in order, and no two of them share a day.
  internal readonly spans: List<Span> = [],
}
  claim identical(@matters.names, @hold_names) and @is_open.size == @matters.count

internal spec fn Reader.is_between_files(self) -> Bool {
  @placings.is_empty() and every is_open in @is_open { not is_open }
}

internal spec fn are_spans(spans: [Span], days: [model.Span]) -> Bool {
  spans.size == days.size and every at, span in spans {
    calendar.is_stamp_of(span.first, days[at].first)
      and calendar.is_stamp_of(span.last, days[at].last)
  }
}

internal spec fn without_holds(events: [Event]) -> List<Event> {
  events.filter(event => not model.is_hold(event.kind))
}

// Whether a standing is this history's, with the entries and the spans that were left for it.
internal spec fn Reader.has_read(
  self,
  standing: Standing,
  history: [Event],
  entries: [Entry],
  first_span: Int,
) -> Bool {
  match standing {
    :contradictory(found) => model.is_report_of(found, history)
    :held(holds) => first_contradiction(history) is none
      and has_open_hold(history)
      and holds == model.open_holds(history)
    :clear(events, spans) => first_contradiction(history) is none
      and not has_open_hold(history)
      and events <= entries.size
      and stand_for(entries[..events], without_holds(history), @known, @hold_names.items)
      and 0 <= first_span
      and first_span + spans == @spans.size
      and are_spans(@spans[first_span..], model.spans_on_hold(history))
  }
}

internal fn Reader.new(known: Vocabulary, hold_names: Texts) -> Reader {
  from known, hold_names
  claim identical(result.known, known) and identical(result.hold_names, hold_names)
  claim result.is_between_files()

  matters = Matters.new(hold_names)
  Reader { known, hold_names, is_open: List.filled(matters.count, false), matters }
}

// Returns the first contradiction and the open holds, or if there are neither, the days on hold.
// A clear file's events are left at the front in order of date, without those that are ignored
// or are about holds.
internal inline fn Reader.standing_of(
  edit self,
  edit entries: [Entry],
  file: ProofOnly<File>,
) -> Standing {
  proved require @is_between_files() and stand_for(entries, file.events, @known, @hold_names.items)
  claim @has_read(result, file.history(), entries, old @spans.size)
  claim @is_between_files() and (old @spans).is_prefix_of(@spans)

  spec listed = model.by_date(file.events)
  proof sorting.by_date_is_the_models(entries, file, @known, @hold_names.items)
  var seen = glance_at(entries)
  if not seen.is_in_order {
    sorting.sort_by_date(edit entries)
    seen = glance_at(entries)
  }

  if seen.is_simple {
    proof glance.simple_history(entries, listed, @known, @hold_names.items)
    return :clear(entries.size, 0)
  }

  var size = entries.size
  proof if not seen.shares_a_day { model.all_count_without_repeats(listed) }
  if seen.shares_a_day { size = @drop_repeats(edit entries, proof_only(listed)) }
  @read_closely(edit entries[..size], proof_only(file.history()))
}

// Returns how many entries are left.
fn Reader.drop_repeats(edit self, edit entries: [Entry], listed: ProofOnly<List<Event>>) -> Size {
  proved require stand_for(entries, listed, @known, @hold_names.items)
  claim result <= entries.size
    and stand_for(entries[..result], model.counted(listed), @known, @hold_names.items)

  @marks.grow_to(1 + @is_open.size, none)
  repeats.drop(edit entries, edit @marks, @matters, listed, @known)
}

fn Reader.read_closely(
  edit self,
  edit entries: [Entry],
  history: ProofOnly<List<Event>>,
) -> Standing {
  proved require @is_between_files() and stand_for(entries, history, @known, @hold_names.items)
  claim @has_read(result, history, entries, old @spans.size)
  claim @is_between_files() and (old @spans).is_prefix_of(@spans)

  var life = Life {}, holds = Holds { first_span: @spans.size }, kept = 0
  proof starts_following(self, holds)
  for at in 0..entries.size {
    invariant 0 <= kept <= at
      and every later in at..entries.size { entries[later] == (old entries)[later] }
    invariant stand_for(entries[..kept], without_holds(history[..at]), @known, @hold_names.items)
    invariant first_contradiction(history[..at]) is none and life.is_after(history[..at], @known)
    invariant @follows(history[..at], holds) and @can_set_aside()
    invariant @has_placings_of(history[..at])
    invariant holds.first_span == old @spans.size and (old @spans).is_prefix_of(@spans)

    entry = entries[at]
    spec (earlier, event) = (history[..at], history[at])
    prove history[..at + 1] == earlier + [event]
    prove entry.stands_for(event, @known, @hold_names.items)
    proof if not entry.is_hold() { follows_other_event(self, earlier, event, holds) }
    conflict = if not entry.is_hold() {
      entries[kept] = entry
      kept += 1
      life.advance(entry)
    } else if entry.is_placing() {
      @place(entry, edit holds, proof_only((earlier, event)))
    } else {
      @release(entry, edit holds, proof_only((earlier, event)))
    }

    prove conflict == model.conflict_with(earlier, event)
    if conflict is some(found) {
      proof model.first_contradiction_stays(history, at + 1)
      proof follows_the_holds(self, earlier, holds)
      @read_past_contradiction(entries[at..], proof_only(history))
      proof leaves_the_open_holds(self, old entries, history)
      open = @set_aside(holds)
      proof model.open_holds_have_one_order(open, history)
      return :contradictory(Contradiction {
        event: entry.event(@known, @hold_names),
        conflict: found,
        holds: open,
      })
    }
  }

  prove history[..entries.size] == history
  proof count_shows_open_hold(self, old entries, history, holds)
  if holds.open > 0 {
    proof follows_the_holds(self, history, holds)
    proof leaves_the_open_holds(self, old entries, history)
    open = @set_aside(holds)
    proof model.open_holds_have_one_order(open, history)
    return :held(open)
  }

  @placings.clear()
  :clear(kept, @spans.size - holds.first_span)
}

// While a hold is open, the last span has yet to be given its end.
data Holds { first_span: Size, open: Size = 0 }

// A file's earlier events, and the one that's being read.
type Next = ProofOnly<(List<Event>, Event)>

inline fn Reader.place(edit self, entry: Entry, edit holds: Holds, next: Next) -> Conflict? {
  proved require @follows(next.0, holds) and @can_set_aside()
  proved require entry.stands_for(next.1, @known, @hold_names.items)
    and next.1.kind is :hold_placed(_)
  proved require @has_placings_of(next.0)
  claim @has_placings_of(if result is none { next.0 + [next.1] } else { next.0 })
  claim result == model.conflict_with(next.0, next.1)
  claim @can_set_aside()
    and @follows(if result is none { next.0 + [next.1] } else { next.0 }, holds)
  claim holds.first_span == old holds.first_span
    and @spans[..holds.first_span] == (old @spans)[..holds.first_span]

  if replace(edit @is_open[@matters.of(entry)], true) { return :already_held }
  on = entry.stamp()
  is_in_span =
    holds.open > 0 or (@spans[holds.first_span..].last() is some(span) and span.last == on)
  if not is_in_span { @spans.push(Span { first: on, last: on }) }
  @placings.push(entry)
  holds.open += 1
  none
}

inline fn Reader.release(edit self, entry: Entry, edit holds: Holds, next: Next) -> Conflict? {
  proved require @follows(next.0, holds) and @can_set_aside()
  proved require entry.stands_for(next.1, @known, @hold_names.items)
    and next.1.kind is :hold_released(_)
  claim result == model.conflict_with(next.0, next.1)
  claim @can_set_aside()
    and @follows(if result is none { next.0 + [next.1] } else { next.0 }, holds)
  claim holds.first_span == old holds.first_span
    and @spans[..holds.first_span] == (old @spans)[..holds.first_span]

  if not replace(edit @is_open[@matters.of(entry)], false) { return :not_held }
  @spans[@spans.size - 1].last = entry.stamp()
  holds.open -= 1
  none
}

// Follows the holds from a file's first contradiction to the end of its history. A hold may now
// have been placed any number of times more than it was released, or fewer.
fn Reader.read_past_contradiction(edit self, rest: [Entry], history: ProofOnly<List<Event>>) {
  spec first = history.size - rest.size

  proved require first >= 0 and stand_for(rest, history[first..], @known, @hold_names.items)
  proved require @has_holds_of(history[..first]) and @has_counts_of(history[..first], Map())
  proved require @can_set_aside()
  claim @has_holds_of(history) and @can_set_aside()

  var unreleased = Map<Size, Int>()  // For each matter that `rest` has had.
  for at, entry in rest {
    invariant @has_holds_of(history[..first + at]) and @can_set_aside()
    invariant @has_counts_of(history[..first + at], unreleased)

    spec event = history[first + at]
    prove history[..first + at + 1] == history[..first + at] + [event]
    prove entry.stands_for(event, @known, @hold_names.items)
    if not entry.is_hold() { continue }
    matter = @matters.of(entry)
    before = unreleased.get(matter) else Int(@is_open[matter])
    after = if entry.is_placing() { before + 1 } else { before - 1 }
    unreleased[matter] = after
    @is_open[matter] = after > 0 or entry.is_placing()
    if entry.is_placing() { @placings.push(entry) }
  }
}

// Forgets the current file, and returns its open holds, oldest first.
fn Reader.set_aside(edit self, holds: Holds) -> List<Hold> {
  proved require @can_set_aside()
  claim @is_between_files() and @spans == (old @spans).first_items(holds.first_span)
  claim every hold: Hold { result.has(hold) == (old self).leaves_open(hold) }
  claim model.are_oldest_first(result)

  var open = List<Hold>()
  while @placings.pop() is some(entry) {
    invariant @can_set_aside()
    invariant every hold: Hold {
      (open.has(hold) or @leaves_open(hold)) == (old self).leaves_open(hold)
    }

    invariant every j, hold in open {
      not @is_held(hold.name) and every i in 0..j { open[i].name != hold.name }
    }

    if replace(edit @is_open[@matters.of(entry)], false) {
      open.push(Hold {
        name: @hold_names.at(entry.code()),
        since: calendar.date_of_stamp(entry.stamp()),
      })
    }
  }

  @spans.truncate(holds.first_span)
  spec unsorted = open
  open.sort_with((a, b) => (a.since, a.name[..]) < (b.since, b.name[..]))
  proof permutation_has_same_items(open, unsorted)
  open
}
