// A first look at a history, which finds those that need no closer reading.

part proofs/glance

import ./entry { Entry, stand_for }
import ./history { Event, Kind }
import ./life { Stage }
import ./model { first_contradiction, has_open_hold }
import ./sorting { is_by_date }
import ./vocabulary { Vocabulary, broad_code, broad_kinds }

// A simple history has no holds, and no contradiction even if each listing is an event of its own.
// One that's in order can have repeats only if an event shares a day with the one before it.
internal data Glance { is_in_order: Bool, shares_a_day: Bool, is_simple: Bool }

// This is all that most files need, and it takes no branch on an event.
internal inline fn glance_at(entries: [Entry]) -> Glance {
  claim if result.is_in_order { is_by_date(entries) }
  claim result.shares_a_day or are_days_apart(entries)
  claim if result.is_simple { is_simple(entries) }

  var previous = 0, least_gap = 1, all = Entry { bits: 0 }, state: u32 = 0
  for at, entry in entries {
    invariant if at > 0 { previous == entries[at - 1].stamp() }
    invariant all.is_hold() or every done in 0..at { not entries[done].is_hold() }
    invariant state == state_after(entries[..at])

    least_gap = min(least_gap, Int(entry.stamp()) - previous)
    all.bits |= entry.bits
    state = (steps[broad_code(entry.code())] >> state) & spoiled
    previous = entry.stamp()
  }

  Glance {
    is_in_order: least_gap >= 0,
    shares_a_day: least_gap <= 0,
    is_simple: not all.is_hold() and state != spoiled,
  }
}

// `life.next_stage` as a table, with a word for each of `broad_kinds`. A state is the shift that
// reaches its byte of the word, and that byte is the next state. No event leads out of `spoiled`.
const steps: List<u32> = broad_kinds.map(step_for)
const spoiled: u32 = 24

fn step_for(kind: Kind) -> u32 {
  var word = spoiled << spoiled
  for before in Stage.all {
    var stage = before
    conflict = life.next_stage(edit stage, kind)
    next = if conflict is none { u32(Int(stage) * 8) } else { spoiled }
    word |= next << (Int(before) * 8)
  }

  word
}
