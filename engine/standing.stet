// What a file's events settle whatever the rules are: whether they contradict each other, which
// holds are open, and which days were spent under a hold.

import hint
import ./calendar { Stamp }
import ./entry { Entry }
import ./history { Conflict, Contradiction, Event, Hold, Kind }
import ./texts { Texts }
import ./vocabulary { Vocabulary, built_in }

// A run of days under at least one hold, including both ends.
internal data Span { first: Stamp, last: Stamp }

// A clear file has its number of events apart from holds, and its spans. Those are in order, and no
// two share a day.
internal type Standing = contradictory(Contradiction) | held(List<Hold>) | clear(Size, List<Span>)

// Returns the first contradiction, or else the open holds, oldest first, or else the days on hold.
// A clear file's events are left at the front in order of date, without the holds.
internal inline fn standing_of(
  edit entries: [Entry],
  hold_names: Texts,
  known: Vocabulary,
) -> Standing {
  var glance = glance_at(entries)
  if not glance.is_in_order {
    sort_by_date(edit entries)
    glance = glance_at(entries)
  }

  if glance.is_simple { return :clear(entries.size, []) }
  read_closely(edit entries, hold_names, known)
}

// A simple history has no holds and no contradiction.
data Glance { is_in_order: Bool, is_simple: Bool }

// This is all that most files need, and it takes no branch on an event.
inline fn glance_at(entries: [Entry]) -> Glance {
  var previous: Stamp = 0, steps_back = 0, holds = 0, life: u32 = 0
  for entry in entries {
    steps_back |= Int(entry.stamp() < previous)
    holds |= Int(entry.is_hold())
    life = (life_steps[min(entry.code(), other_use)] >> life) & spoiled
    previous = entry.stamp()
  }

  Glance { is_in_order: steps_back == 0, is_simple: holds == 0 and life != spoiled }
}

// The events of one day stay as they were listed.
fn sort_by_date(edit entries: [Entry]) {
  if entries.size > 32 { return entries.sort_by_int(entry => entry.stamp()) }
  for next in 1..entries.size {
    entry = entries[next]
    var at = next
    while at > 0 and entries[at - 1].stamp() > entry.stamp() {
      entries[at] = entries[at - 1]
      at -= 1
    }

    entries[at] = entry
  }
}

fn read_closely(edit entries: [Entry], hold_names: Texts, known: Vocabulary) -> Standing {
  hint.no_inline()

  var life = Life.unused, holds = Holds {}, kept = 0
  for at in 0..entries.size {
    entry = entries[at]
    conflict = if not entry.is_hold() {
      entries[kept] = entry
      kept += 1
      advance(edit life, built_in[min(entry.code(), other_use)])
    } else if entry.is_placing() {
      holds.place(hold_names.at(entry.code()), entry.stamp())
    } else {
      holds.release(hold_names.at(entry.code()), entry.stamp())
    }

    if conflict is some(found) {
      event = event_of(entry, hold_names, known)
      return :contradictory(Contradiction { event, conflict: found })
    }
  }

  if holds.open.is_empty() { return :clear(kept, take holds.spans) }
  var open = holds.open.map((name, since) => Hold { name, since: calendar.date_of_stamp(since) })
  open.sort_by(hold => (hold.since, hold.name[..]))
  :held(open)
}

fn event_of(entry: Entry, hold_names: Texts, known: Vocabulary) -> Event {
  kind: Kind = if not entry.is_hold() {
    known.kinds[entry.code()]
  } else if entry.is_placing() {
    :hold_placed(hold_names.at(entry.code()))
  } else {
    :hold_released(hold_names.at(entry.code()))
  }

  Event { on: calendar.date_of_stamp(entry.stamp()), kind }
}

type Life = unused | open | closed

// Old files often have no record of their opening, so any event shows that a file is in use. Holds
// don't come here, since one on a customer can be older than the file.
inline fn advance(edit life: Life, kind: Kind) -> Conflict? {
  if kind is :opened and life != :unused { return :already_in_use }
  if kind is :closed and life == :closed { return :already_closed }
  if kind is :reopened and life != :closed { return :not_closed }
  stays_closed = life == :closed and kind is not :reopened
  life = if kind is :closed or stays_closed { :closed } else { :open }
  none
}

// The code of a complaint. The caller's own kinds come after it, and do the same to a file's life.
const other_use = 3

// `advance` as a table, with a word for each code up to `other_use`. A state is the shift that
// reaches its byte of the word, and that byte is the next state. No event leads out of `spoiled`.
const life_steps: [u32; 4] = [life_step(0), life_step(1), life_step(2), life_step(other_use)]
const spoiled: u32 = 24

fn life_step(code: Size) -> u32 {
  var word = spoiled << spoiled
  for before in Life.all {
    var life = before
    next = if advance(edit life, built_in[code]) is none { u32(Int(life) * 8) } else { spoiled }
    word |= next << (Int(before) * 8)
  }

  word
}

// While a hold is open, the last span has yet to be given its end.
type Holds { open: Map<Text, Stamp> = Map(), spans: List<Span> = [] }

fn Holds.place(edit self, name: Str, on: Stamp) -> Conflict? {
  if @open.has(name) { return :already_held }
  is_in_span = not @open.is_empty() or (@spans.last() is some(span) and span.last == on)
  if not is_in_span { @spans.push(Span { first: on, last: on }) }
  @open[name] = on
  none
}

fn Holds.release(edit self, name: Str, on: Stamp) -> Conflict? {
  if @open.swap_remove(name) is none { return :not_held }
  @spans[@spans.size - 1].last = on
  none
}
