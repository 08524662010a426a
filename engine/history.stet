// A file's dated events, and what they settle whatever the rules are: whether they contradict each
// other, which holds are open, and which days were spent under a hold.

import time { Date }

pub type Kind =
  | opened
  | closed
  | reopened
  | complaint
  | other(Text)        // One of the caller's own, such as "repaid".
  | hold_placed(Text)  // The text names the hold, and only a release with that name ends it.
  | hold_released(Text)

pub data Event { on: Date, kind: Kind }

pub data Hold { name: Text, since: Date }

// Why an event can't follow the ones before it.
pub type Conflict = already_in_use | already_closed | not_closed | already_held | not_held

pub data Contradiction { event: Event, conflict: Conflict }

// A run of days under at least one hold, including both ends.
internal data Span { first: Date, last: Date }

// The spans of a clear file are in order, and no two share a day.
internal type Standing = contradictory(Contradiction) | held(List<Hold>) | clear(List<Span>)

// How many more times a hold was placed than it was released. The order of the events plays no
// part.
internal spec fn unreleased(events: [Event], name: Text) -> Int {
  events.count(event => event.kind == :hold_placed(name))
    - events.count(event => event.kind == :hold_released(name))
}

// Returns the first contradiction, or else the open holds, oldest first, or else the days on hold.
// The events have to be in order of date.
internal fn standing_of(events: [Event]) -> Standing {
  claim if result is :clear(_) {
    every name: Text { unreleased(events, name) == 0 }
  }

  var life = Life.unused, holds = Holds {}
  for at, event in events {
    invariant every name: Text { unreleased(events[..at], name) == Int(holds.open.has(name)) }

    conflict = match event.kind {
      :hold_placed(name) => holds.place(name, event.on)
      :hold_released(name) => holds.release(name, event.on)
      else => advance(edit life, event.kind)
    }

    if conflict is some(found) {
      return :contradictory(Contradiction { event, conflict: found })
    }
  }

  if holds.open.is_empty() { return :clear(take holds.spans) }
  var open = holds.open.map((name, since) => Hold { name, since })
  open.sort_by(hold => (hold.since, hold.name[..]))
  :held(open)
}

type Life = unused | open | closed

// Old files often have no record of their opening, so any event shows that a file is in use. Holds
// don't come here, since one on a customer can be older than the file.
fn advance(edit life: Life, kind: Kind) -> Conflict? {
  if kind is :opened and life != :unused { return :already_in_use }
  if kind is :closed and life == :closed { return :already_closed }
  if kind is :reopened and life != :closed { return :not_closed }
  stays_closed = life == :closed and kind is not :reopened
  life = if kind is :closed or stays_closed { :closed } else { :open }
  none
}

// While a hold is open, the last span has yet to be given its end.
type Holds { open: Map<Text, Date> = Map(), spans: List<Span> = [] }

fn Holds.place(edit self, name: Str, on: Date) -> Conflict? {
  if @open.has(name) { return :already_held }
  is_in_span = not @open.is_empty() or (@spans.last() is some(span) and span.last == on)
  if not is_in_span { @spans.push(Span { first: on, last: on }) }
  @open[name] = on
  none
}

fn Holds.release(edit self, name: Str, on: Date) -> Conflict? {
  if @open.swap_remove(name) is none { return :not_held }
  @spans[@spans.size - 1].last = on
  none
}
