// What a file's events settle whatever the rules are: whether they contradict each other, which
// holds are open, and which days were spent under a hold.
//
// This takes a history through the steps, and each of those has a module of its own.

import ./entry { Entry, stand_for }
import ./glance { glance_at }
import ./history { Contradiction, Event, Hold }
import ./hold_tracker { HoldTracker, are_spans }
import ./life { Life }
import ./matters { Matters }
import ./model { File, first_contradiction, has_open_hold }
import ./repeats { Sighting }
import ./sorting
import ./texts { Texts }
import ./vocabulary { Vocabulary }

// A clear file has its number of events apart from holds, and how many spans it added to the
// tracker's.
internal type Standing = contradictory(Contradiction) | held(List<Hold>) | clear(Size, Size)

// Reads the histories in one draft, with no allocation for each.
internal type Reader {
  internal readonly known: read Vocabulary,
  internal readonly holds: HoldTracker,
  sightings: List<Sighting?> = [],  // Scratch space, for finding repeats.
}

internal spec fn without_holds(events: [Event]) -> List<Event> {
  events.filter(event => not model.is_hold(event.kind))
}

// Whether a standing is this history's, with the entries and the spans that were left for it.
internal spec fn Reader.has_read(
  self,
  standing: Standing,
  history: [Event],
  entries: [Entry],
  first_span: Int,
) -> Bool {
  match standing {
    :contradictory(found) => model.is_report_of(found, history)
    :held(holds) => first_contradiction(history) is none
      and has_open_hold(history)
      and holds == model.open_holds(history)
    :clear(events, spans) => first_contradiction(history) is none
      and not has_open_hold(history)
      and events <= entries.size
      and stand_for(entries[..events], without_holds(history), @known, @holds.names())
      and 0 <= first_span
      and first_span + spans == @holds.spans.size
      and are_spans(@holds.spans[first_span..], model.spans_on_hold(history))
  }
}

internal fn Reader.new(known: Vocabulary, hold_names: Texts) -> Reader {
  from known, hold_names
  claim identical(result.known, known) and identical(result.holds.matters.names, hold_names)
  claim result.holds.is_between_files()

  Reader { known, holds: HoldTracker.new(Matters.new(hold_names)) }
}

// Returns the first contradiction and the open holds, or if there are neither, the days on hold.
// A clear file's events are left at the front in order of date, without those that are ignored
// or are about holds.
internal inline fn Reader.standing_of(
  edit self,
  edit entries: [Entry],
  file: ProofOnly<File>,
) -> Standing {
  proved require @holds.is_between_files()
  proved require stand_for(entries, file.events, @known, @holds.names())
  claim @has_read(result, file.history(), entries, old @holds.spans.size)
  claim @holds.is_between_files() and (old @holds.spans).is_prefix_of(@holds.spans)

  spec listed = model.by_date(file.events)
  proof sorting.by_date_is_the_models(entries, file, @known, @holds.names())
  var seen = glance_at(entries)
  if not seen.is_in_order {
    sorting.sort_by_date(edit entries)
    seen = glance_at(entries)
  }

  if seen.is_simple {
    proof glance.simple_history(entries, listed, @known, @holds.names())
    return :clear(entries.size, 0)
  }

  var size = entries.size
  proof if not seen.shares_a_day { model.all_count_without_repeats(listed) }
  if seen.shares_a_day { size = @drop_repeats(edit entries, proof_only(listed)) }
  @read_closely(edit entries[..size], proof_only(file.history()))
}

// Returns how many entries are left.
fn Reader.drop_repeats(edit self, edit entries: [Entry], listed: ProofOnly<List<Event>>) -> Size {
  proved require stand_for(entries, listed, @known, @holds.names())
  claim result <= entries.size
    and stand_for(entries[..result], model.counted(listed), @known, @holds.names())

  @sightings.grow_to(1 + @holds.matters.count, none)
  repeats.drop(edit entries, edit @sightings, @holds.matters, listed, @known)
}

fn Reader.read_closely(
  edit self,
  edit entries: [Entry],
  history: ProofOnly<List<Event>>,
) -> Standing {
  proved require @holds.is_between_files() and stand_for(entries, history, @known, @holds.names())
  claim @has_read(result, history, entries, old @holds.spans.size)
  claim @holds.is_between_files() and (old @holds.spans).is_prefix_of(@holds.spans)

  var life = Life {}, kept = 0
  proof @holds.starts_following()
  for at in 0..entries.size {
    invariant 0 <= kept <= at
      and every later in at..entries.size { entries[later] == (old entries)[later] }
    invariant stand_for(entries[..kept], without_holds(history[..at]), @known, @holds.names())
    invariant first_contradiction(history[..at]) is none and life.is_after(history[..at], @known)
    invariant @holds.follows(history[..at]) and @holds.finished_spans() == old @holds.spans

    entry = entries[at]
    spec (earlier, event) = (history[..at], history[at])
    prove history[..at + 1] == earlier + [event]
    prove entry.stands_for(event, @known, @holds.names())
    proof if not entry.is_hold() { @holds.follows_other_event(earlier, event) }
    conflict = if not entry.is_hold() {
      entries[kept] = entry
      kept += 1
      life.advance(entry)
    } else if entry.is_placing() {
      @holds.place(entry, proof_only((earlier, event)), @known)
    } else {
      @holds.release(entry, proof_only((earlier, event)), @known)
    }

    prove conflict == model.conflict_with(earlier, event)
    if conflict is some(found) {
      proof model.first_contradiction_stays(history, at + 1)
      return :contradictory(Contradiction {
        event: entry.event(@known, @holds.matters.names),
        conflict: found,
        holds: @holds.set_aside(entries[at..], history, @known),
      })
    }
  }

  prove history[..entries.size] == history
  if @holds.has_open(history) { return :held(@holds.set_aside([], history, @known)) }
  :clear(kept, @holds.finish(history))
}
