// Whether a file is open or closed, and which events contradict that. Holds don't come here, since
// one on a customer can be older than the file.

import ./entry { Entry }
import ./history { Conflict, Event, Kind }
import ./model
import ./vocabulary { Vocabulary, broad_code, broad_kinds }

internal type Stage = unused | open | closed

// The conflict in an event, if each listing is taken for an event of its own. Old files often have
// no record of their opening, so any event shows that a file is in use.
internal inline fn next_stage(edit stage: Stage, kind: Kind) -> Conflict? {
  if kind is :opened and stage != :unused { return :already_in_use }
  if kind is :closed and stage == :closed { return :already_closed }
  if kind is :reopened and stage != :closed { return :not_closed }
  stays_closed = stage == :closed and kind is not :reopened
  stage = if kind is :closed or stays_closed { :closed } else { :open }
  none
}

internal spec fn is_stage_after(stage: Stage, events: [Event]) -> Bool {
  (stage is :unused) == events.all(event => model.is_hold(event.kind))
    and (stage is :closed) == model.is_closed(events)
}

// `last_turn` is the latest closure or reopening.
internal data Life { stage: Stage = :unused, last_turn: Entry? = none }

internal spec fn Life.is_after(self, events: [Event], known: Vocabulary) -> Bool {
  is_stage_after(@stage, events)
    and if model.last_of(events, [:closed, :reopened]) is some(turn) {
      @last_turn is some(entry) and entry.stands_for(turn, known, [])
    } else {
      @last_turn is none
    }
}

// Takes the next event of a history that repeats.stet has been through.
internal inline fn Life.advance(edit self, entry: Entry) -> Conflict? {
  kind = broad_kinds[broad_code(entry.code())]
  if kind is :closed | :reopened {
    // This is the third of the exceptions that repeats.stet lists. A closure or a reopening that
    // repeats the previous one leaves the file as it is.
    if @last_turn == entry { return none }
    @last_turn = entry
  }

  next_stage(edit @stage, kind)
}
