// What a file's events settle whatever the rules are: whether they contradict each other, which
// holds are open, and which days were spent under a hold.

part proofs/standing

import time
import ./calendar { Stamp }
import ./entry { Entry, stand_for }
import ./history { Conflict, Contradiction, Event, Hold, Kind }
import ./model { File, first_contradiction, has_open_hold }
import ./repeats { Mark }
import ./sorting { is_by_date }
import ./texts { Texts }
import ./vocabulary { Vocabulary, built_in }

// A run of days under at least one hold, including both ends.
internal data Span { first: Stamp, last: Stamp }

// A clear file has its number of events apart from holds, and how many spans it added to the
// reader's.
internal type Standing = contradictory(Contradiction) | held(List<Hold>) | clear(Size, Size)

// Reads the histories in one draft, with no allocation for each.
internal type Reader {
  internal readonly known: read Vocabulary,
  internal readonly hold_names: read Texts,
  matters: List<Size>,         // For each of `hold_names`, a number that equal names share.
  is_open: List<Bool>,         // For each matter. They're all false between files.
  placings: List<Entry> = [],  // The current file's.
  marks: List<Mark?> = [],     // Scratch space, for finding repeats.
  // Those of the clear files so far. One file's are in order, and no two of them share a day.
  internal readonly spans: List<Span> = [],
}
  claim @matters.size == @hold_names.items.size and @matters.all(matter => matter < @is_open.size)
  claim every a, name in @hold_names.items {
    every b, other in @hold_names.items { (@matters[a] == @matters[b]) == (name == other) }
  }

internal spec fn Reader.is_between_files(self) -> Bool {
  @placings.is_empty() and every is_open in @is_open { not is_open }
}

internal spec fn are_spans(spans: [Span], days: [model.Span]) -> Bool {
  spans.size == days.size and every at, span in spans {
    calendar.is_stamp_of(span.first, days[at].first)
      and calendar.is_stamp_of(span.last, days[at].last)
  }
}

internal spec fn without_holds(events: [Event]) -> List<Event> {
  events.filter(event => not model.is_hold(event.kind))
}

// Whether a standing is this history's, with the entries and the spans that were left for it.
internal spec fn Reader.has_read(
  self,
  standing: Standing,
  history: [Event],
  entries: [Entry],
  first_span: Int,
) -> Bool {
  match standing {
    :contradictory(found) => model.is_report_of(found, history)
    :held(holds) => first_contradiction(history) is none
      and has_open_hold(history)
      and holds == model.open_holds(history)
    :clear(events, spans) => first_contradiction(history) is none
      and not has_open_hold(history)
      and events <= entries.size
      and stand_for(entries[..events], without_holds(history), @known, @hold_names.items)
      and 0 <= first_span
      and first_span + spans == @spans.size
      and are_spans(@spans[first_span..], model.spans_on_hold(history))
  }
}

internal fn Reader.new(known: Vocabulary, hold_names: Texts) -> Reader {
  from known, hold_names
  claim identical(result.known, known) and identical(result.hold_names, hold_names)
  claim result.is_between_files()

  var numbers = Map<Str, Size>(), matters = List<Size>()
  matters.reserve_exact(hold_names.size())
  for at in 0..hold_names.size() {
    invariant every number, entry in numbers.entry_list() { entry.value == number }
    invariant matters.size == at
      and every done, matter in matters { numbers.get(hold_names.items[done]) == matter }

    next = numbers.size
    matters.push(numbers.get_or_insert(hold_names.at(at), next))
  }

  Reader { known, hold_names, matters, is_open: List.filled(numbers.size, false) }
}

// Returns the first contradiction and the open holds, or if there are neither, the days on hold.
// A clear file's events are left at the front in order of date, without those that are ignored
// or are about holds.
internal inline fn Reader.standing_of(
  edit self,
  edit entries: [Entry],
  file: ProofOnly<File>,
) -> Standing {
  proved require @is_between_files() and stand_for(entries, file.events, @known, @hold_names.items)
  claim @has_read(result, file.history(), entries, old @spans.size)
  claim @is_between_files() and (old @spans).is_prefix_of(@spans)

  spec listed = model.by_date(file.events)
  proof sorting.by_date_is_the_models(entries, file, @known, @hold_names.items)
  var glance = glance_at(entries)
  if not glance.is_in_order {
    sorting.sort_by_date(edit entries)
    glance = glance_at(entries)
  }

  if glance.is_simple {
    proof simple_history(entries, listed, @known, @hold_names.items)
    return :clear(entries.size, 0)
  }

  var size = entries.size
  proof if not glance.shares_a_day { model.all_count_without_repeats(listed) }
  if glance.shares_a_day { size = @drop_repeats(edit entries, proof_only(listed)) }
  @read_closely(edit entries[..size], proof_only(file.history()))
}

// Returns how many entries are left.
fn Reader.drop_repeats(edit self, edit entries: [Entry], listed: ProofOnly<List<Event>>) -> Size {
  proved require stand_for(entries, listed, @known, @hold_names.items)
  claim result <= entries.size
    and stand_for(entries[..result], model.counted(listed), @known, @hold_names.items)

  @marks.grow_to(1 + @is_open.size, none)
  repeats.drop(edit entries, edit @marks, @matters, listed, @known, @hold_names)
}

// A simple history has no holds, and no contradiction even if each listing is an event of its own.
// One that's in order can have repeats only if an event shares a day with the one before it.
data Glance { is_in_order: Bool, shares_a_day: Bool, is_simple: Bool }

// This is all that most files need, and it takes no branch on an event.
inline fn glance_at(entries: [Entry]) -> Glance {
  claim if result.is_in_order { is_by_date(entries) }
  claim result.shares_a_day or are_days_apart(entries)
  claim if result.is_simple { is_simple(entries) }

  var previous = 0, least_gap = 1, all = Entry { bits: 0 }, life: u32 = 0
  for at, entry in entries {
    invariant if at > 0 { previous == entries[at - 1].stamp() }
    invariant all.is_hold() or every done in 0..at { not entries[done].is_hold() }
    invariant life == life_after(entries[..at])

    least_gap = min(least_gap, Int(entry.stamp()) - previous)
    all.bits |= entry.bits
    life = (life_steps[min(entry.code(), other_use)] >> life) & spoiled
    previous = entry.stamp()
  }

  Glance {
    is_in_order: least_gap >= 0,
    shares_a_day: least_gap <= 0,
    is_simple: not all.is_hold() and life != spoiled,
  }
}

fn Reader.read_closely(
  edit self,
  edit entries: [Entry],
  history: ProofOnly<List<Event>>,
) -> Standing {
  proved require @is_between_files() and stand_for(entries, history, @known, @hold_names.items)
  claim @has_read(result, history, entries, old @spans.size)
  claim @is_between_files() and (old @spans).is_prefix_of(@spans)

  var life = Life.unused, holds = Holds { first_span: @spans.size }, kept = 0
  var last_turn: Entry? = none  // The latest closure or reopening.
  proof starts_following(self, holds)
  for at in 0..entries.size {
    invariant 0 <= kept <= at
      and every later in at..entries.size { entries[later] == (old entries)[later] }
    invariant stand_for(entries[..kept], without_holds(history[..at]), @known, @hold_names.items)
    invariant first_contradiction(history[..at]) is none and is_life_after(life, history[..at])
    invariant @is_last_turn(last_turn, history[..at])
    invariant @follows(history[..at], holds) and @can_set_aside()
    invariant @has_placings_of(history[..at])
    invariant holds.first_span == old @spans.size and (old @spans).is_prefix_of(@spans)

    entry = entries[at]
    spec (earlier, event) = (history[..at], history[at])
    prove history[..at + 1] == earlier + [event]
    prove entry.stands_for(event, @known, @hold_names.items)
    proof if not entry.is_hold() { follows_other_event(self, earlier, event, holds) }
    conflict = if not entry.is_hold() {
      entries[kept] = entry
      kept += 1
      kind = built_in[min(entry.code(), other_use)]
      is_turn_again = kind is :closed | :reopened and replace(edit last_turn, entry) == entry
      if is_turn_again { none } else { advance(edit life, kind) }
    } else if entry.is_placing() {
      @place(entry, edit holds, proof_only((earlier, event)))
    } else {
      @release(entry, edit holds, proof_only((earlier, event)))
    }

    prove conflict == model.conflict_with(earlier, event)
    if conflict is some(found) {
      proof model.first_contradiction_stays(history, at + 1)
      proof follows_the_holds(self, earlier, holds)
      @read_past_contradiction(entries[at..], proof_only(history))
      proof leaves_the_open_holds(self, old entries, history)
      open = @set_aside(holds)
      proof model.open_holds_have_one_order(open, history)
      return :contradictory(Contradiction {
        event: entry.event(@known, @hold_names),
        conflict: found,
        holds: open,
      })
    }
  }

  prove history[..entries.size] == history
  proof count_shows_open_hold(self, old entries, history, holds)
  if holds.open > 0 {
    proof follows_the_holds(self, history, holds)
    proof leaves_the_open_holds(self, old entries, history)
    open = @set_aside(holds)
    proof model.open_holds_have_one_order(open, history)
    return :held(open)
  }

  @placings.clear()
  :clear(kept, @spans.size - holds.first_span)
}

// While a hold is open, the last span has yet to be given its end.
data Holds { first_span: Size, open: Size = 0 }

// A file's earlier events, and the one that's being read.
type Next = ProofOnly<(List<Event>, Event)>

inline fn Reader.place(edit self, entry: Entry, edit holds: Holds, next: Next) -> Conflict? {
  proved require @follows(next.0, holds) and @can_set_aside()
  proved require entry.stands_for(next.1, @known, @hold_names.items)
    and next.1.kind is :hold_placed(_)
  proved require @has_placings_of(next.0)
  claim @has_placings_of(if result is none { next.0 + [next.1] } else { next.0 })
  claim result == model.conflict_with(next.0, next.1)
  claim @can_set_aside()
    and @follows(if result is none { next.0 + [next.1] } else { next.0 }, holds)
  claim holds.first_span == old holds.first_span
    and @spans[..holds.first_span] == (old @spans)[..holds.first_span]

  if replace(edit @is_open[@matters[entry.code()]], true) { return :already_held }
  on = entry.stamp()
  is_in_span =
    holds.open > 0 or (@spans[holds.first_span..].last() is some(span) and span.last == on)
  if not is_in_span { @spans.push(Span { first: on, last: on }) }
  @placings.push(entry)
  holds.open += 1
  none
}

inline fn Reader.release(edit self, entry: Entry, edit holds: Holds, next: Next) -> Conflict? {
  proved require @follows(next.0, holds) and @can_set_aside()
  proved require entry.stands_for(next.1, @known, @hold_names.items)
    and next.1.kind is :hold_released(_)
  claim result == model.conflict_with(next.0, next.1)
  claim @can_set_aside()
    and @follows(if result is none { next.0 + [next.1] } else { next.0 }, holds)
  claim holds.first_span == old holds.first_span
    and @spans[..holds.first_span] == (old @spans)[..holds.first_span]

  if not replace(edit @is_open[@matters[entry.code()]], false) { return :not_held }
  @spans[@spans.size - 1].last = entry.stamp()
  holds.open -= 1
  none
}

// Follows the holds from a file's first contradiction to the end of its history. A hold may now
// have been placed any number of times more than it was released, or fewer.
fn Reader.read_past_contradiction(edit self, rest: [Entry], history: ProofOnly<List<Event>>) {
  spec first = history.size - rest.size

  proved require first >= 0 and stand_for(rest, history[first..], @known, @hold_names.items)
  proved require @has_holds_of(history[..first]) and @has_counts_of(history[..first], Map())
  proved require @can_set_aside()
  claim @has_holds_of(history) and @can_set_aside()

  var unreleased = Map<Size, Int>()  // For each matter that `rest` has had.
  for at, entry in rest {
    invariant @has_holds_of(history[..first + at]) and @can_set_aside()
    invariant @has_counts_of(history[..first + at], unreleased)

    spec event = history[first + at]
    prove history[..first + at + 1] == history[..first + at] + [event]
    prove entry.stands_for(event, @known, @hold_names.items)
    if not entry.is_hold() { continue }
    matter = @matters[entry.code()]
    before = unreleased.get(matter) else Int(@is_open[matter])
    after = if entry.is_placing() { before + 1 } else { before - 1 }
    unreleased[matter] = after
    @is_open[matter] = after > 0 or entry.is_placing()
    if entry.is_placing() { @placings.push(entry) }
  }
}

// Forgets the current file, and returns its open holds, oldest first.
fn Reader.set_aside(edit self, holds: Holds) -> List<Hold> {
  proved require @can_set_aside()
  claim @is_between_files() and @spans == (old @spans).first_items(holds.first_span)
  claim every hold: Hold { result.has(hold) == (old self).leaves_open(hold) }
  claim model.are_oldest_first(result)

  var open = List<Hold>()
  while @placings.pop() is some(entry) {
    invariant @can_set_aside()
    invariant every hold: Hold {
      (open.has(hold) or @leaves_open(hold)) == (old self).leaves_open(hold)
    }

    invariant every j, hold in open {
      not @is_held(hold.name) and every i in 0..j { open[i].name != hold.name }
    }

    if replace(edit @is_open[@matters[entry.code()]], false) {
      open.push(Hold {
        name: @hold_names.at(entry.code()),
        since: calendar.date_of_stamp(entry.stamp()),
      })
    }
  }

  @spans.truncate(holds.first_span)
  spec unsorted = open
  open.sort_with((a, b) => (a.since, a.name[..]) < (b.since, b.name[..]))
  proof permutation_has_same_items(open, unsorted)
  open
}

type Life = unused | open | closed

// Old files often have no record of their opening, so any event shows that a file is in use. Holds
// don't come here, since one on a customer can be older than the file.
inline fn advance(edit life: Life, kind: Kind) -> Conflict? {
  if kind is :opened and life != :unused { return :already_in_use }
  if kind is :closed and life == :closed { return :already_closed }
  if kind is :reopened and life != :closed { return :not_closed }
  stays_closed = life == :closed and kind is not :reopened
  life = if kind is :closed or stays_closed { :closed } else { :open }
  none
}

// The code of a complaint. The caller's own kinds come after it, and do the same to a file's life.
const other_use = 3

// `advance` as a table, with a word for each code up to `other_use`. A state is the shift that
// reaches its byte of the word, and that byte is the next state. No event leads out of `spoiled`.
const life_steps: [u32; 4] = [life_step(0), life_step(1), life_step(2), life_step(other_use)]
const spoiled: u32 = 24

fn life_step(code: Size) -> u32 {
  var word = spoiled << spoiled
  for before in Life.all {
    var life = before
    next = if advance(edit life, built_in[code]) is none { u32(Int(life) * 8) } else { spoiled }
    word |= next << (Int(before) * 8)
  }

  word
}
