// What a file's events settle whatever the rules are: whether they contradict each other, which
// holds are open, and which days were spent under a hold.

import ./calendar { Stamp }
import ./entry { Entry }
import ./history { Conflict, Contradiction, Event, Kind }
import ./texts { Texts }
import ./vocabulary { Vocabulary, built_in }

// A run of days under at least one hold, including both ends.
internal data Span { first: Stamp, last: Stamp }

// A clear file has its number of events apart from holds, and how many spans it added to the
// reader's. A held one has the entries that placed its open holds.
internal type Standing = contradictory(Contradiction) | held(List<Entry>) | clear(Size, Size)

// Reads the histories in one draft, with no allocation for each.
internal type Reader {
  known: read Vocabulary,
  hold_names: read Texts,
  matters: List<Size>,         // For each of `hold_names`, a number that equal names share.
  is_open: List<Bool>,         // For each matter. They're all false between files.
  placings: List<Entry> = [],  // The current file's.
  // Those of the clear files so far. One file's are in order, and no two of them share a day.
  internal readonly spans: List<Span> = [],
}

internal fn Reader.new(known: Vocabulary, hold_names: Texts) -> Reader {
  from known, hold_names

  var numbers = Map<Str, Size>()
  matters = List.filled_by(hold_names.size(), at => {
    next = numbers.size
    Size(numbers.get_or_insert(hold_names.at(at), next))
  })

  Reader { known, hold_names, matters, is_open: List.filled(numbers.size, false) }
}

// Returns the first contradiction, or else the open holds, oldest first, or else the days on hold.
// A clear file's events are left at the front in order of date, without the holds.
internal inline fn Reader.standing_of(edit self, edit entries: [Entry]) -> Standing {
  var glance = glance_at(entries)
  if not glance.is_in_order {
    sort_by_date(edit entries)
    glance = glance_at(entries)
  }

  if glance.is_simple { :clear(entries.size, 0) } else { @read_closely(edit entries) }
}

// A simple history has no holds and no contradiction.
data Glance { is_in_order: Bool, is_simple: Bool }

// This is all that most files need, and it takes no branch on an event.
inline fn glance_at(entries: [Entry]) -> Glance {
  var previous = 0, gaps = 0, all = Entry { bits: 0 }, life: u32 = 0
  for entry in entries {
    gaps |= Int(entry.stamp()) - previous  // This stays negative once any gap is.
    all.bits |= entry.bits
    life = (life_steps[min(entry.code(), other_use)] >> life) & spoiled
    previous = entry.stamp()
  }

  Glance { is_in_order: gaps >= 0, is_simple: not all.is_hold() and life != spoiled }
}

// The events of one day stay as they were listed.
fn sort_by_date(edit entries: [Entry]) {
  if entries.size > 32 { return entries.sort_by_int(entry => entry.stamp()) }
  for next in 1..entries.size {
    entry = entries[next]
    var at = next
    while at > 0 and entries[at - 1].stamp() > entry.stamp() {
      entries[at] = entries[at - 1]
      at -= 1
    }

    entries[at] = entry
  }
}

fn Reader.read_closely(edit self, edit entries: [Entry]) -> Standing {
  var life = Life.unused, holds = Holds { first_span: @spans.size }, kept = 0
  for at in 0..entries.size {
    entry = entries[at]
    conflict = if not entry.is_hold() {
      entries[kept] = entry
      kept += 1
      advance(edit life, built_in[min(entry.code(), other_use)])
    } else if entry.is_placing() {
      @place(entry, edit holds)
    } else {
      @release(entry, edit holds)
    }

    if conflict is some(found) {
      _ = @set_aside(holds)
      return :contradictory(Contradiction { event: @event_of(entry), conflict: found })
    }
  }

  if holds.open > 0 { return :held(@set_aside(holds)) }
  @placings.clear()
  :clear(kept, @spans.size - holds.first_span)
}

// While a hold is open, the last span has yet to be given its end.
data Holds { first_span: Size, open: Size = 0 }

inline fn Reader.place(edit self, entry: Entry, edit holds: Holds) -> Conflict? {
  if replace(edit @is_open[@matters[entry.code()]], true) { return :already_held }
  on = entry.stamp()
  is_in_span =
    holds.open > 0 or (@spans[holds.first_span..].last() is some(span) and span.last == on)
  if not is_in_span { @spans.push(Span { first: on, last: on }) }
  @placings.push(entry)
  holds.open += 1
  none
}

inline fn Reader.release(edit self, entry: Entry, edit holds: Holds) -> Conflict? {
  if not replace(edit @is_open[@matters[entry.code()]], false) { return :not_held }
  @spans[@spans.size - 1].last = entry.stamp()
  holds.open -= 1
  none
}

// Forgets the current file, and returns the placings of its open holds, oldest first.
fn Reader.set_aside(edit self, holds: Holds) -> List<Entry> {
  var open = List<Entry>()
  while @placings.pop() is some(entry) {
    if replace(edit @is_open[@matters[entry.code()]], false) { open.push(entry) }
  }

  @spans.truncate(holds.first_span)
  open.sort_with((a, b) => {
    (a.stamp(), @hold_names.at(a.code())) < (b.stamp(), @hold_names.at(b.code()))
  })

  open
}

fn Reader.event_of(self, entry: Entry) -> Event {
  kind: Kind = if not entry.is_hold() {
    @known.kinds[entry.code()]
  } else if entry.is_placing() {
    :hold_placed(@hold_names.at(entry.code()))
  } else {
    :hold_released(@hold_names.at(entry.code()))
  }

  Event { on: calendar.date_of_stamp(entry.stamp()), kind }
}

type Life = unused | open | closed

// Old files often have no record of their opening, so any event shows that a file is in use. Holds
// don't come here, since one on a customer can be older than the file.
inline fn advance(edit life: Life, kind: Kind) -> Conflict? {
  if kind is :opened and life != :unused { return :already_in_use }
  if kind is :closed and life == :closed { return :already_closed }
  if kind is :reopened and life != :closed { return :not_closed }
  stays_closed = life == :closed and kind is not :reopened
  life = if kind is :closed or stays_closed { :closed } else { :open }
  none
}

// The code of a complaint. The caller's own kinds come after it, and do the same to a file's life.
const other_use = 3

// `advance` as a table, with a word for each code up to `other_use`. A state is the shift that
// reaches its byte of the word, and that byte is the next state. No event leads out of `spoiled`.
const life_steps: [u32; 4] = [life_step(0), life_step(1), life_step(2), life_step(other_use)]
const spoiled: u32 = 24

fn life_step(code: Size) -> u32 {
  var word = spoiled << spoiled
  for before in Life.all {
    var life = before
    next = if advance(edit life, built_in[code]) is none { u32(Int(life) * 8) } else { spoiled }
    word |= next << (Int(before) * 8)
  }

  word
}
