// The rules for repeats, stated about the calls that a user makes, as laws.stet does for the rest.

part proofs/repeat_laws

import ./history { Event }
import ./model { File }
import ./rules { Rule }
import ./schedule { Schedule }

// Any of an archive's files may have a stretch twice, and links may lead to them.
pub proof fn listing_a_stretch_again_changes_nothing(once: Schedule, twice: Schedule, file: Size) {
  require once.policy == twice.policy, once.archive.links == twice.archive.links
  require file < once.archive.size(), once.archive.size() == twice.archive.size()
  require every at, given in once.archive.files {
    has_stretch_twice(twice.archive.files[at], given)
  }

  claim if once.date(file) returns one and twice.date(file) returns other { one == other }
  claim if once.verdict(file) returns one and twice.verdict(file) returns other { one == other }

  prove every at, given in once.archive.files {
    model.answer(once.policy, given) == model.answer(once.policy, twice.archive.files[at])
  } by {
    stretch_changes_no_answer(once.policy, given, twice.archive.files[at])
  }

  prove once.own_answers() == twice.own_answers()
  prove once.finding(file) == twice.finding(file)
}

// The stretch may be empty, or the whole history. It's where two extracts overlap, if the older one
// stops at `end` and the newer begins at `first`.
spec fn has_stretch_twice(twice: File, once: File) -> Bool {
  twice.class == once.class and any end in 0..once.events.size + 1 {
    any first in 0..end + 1 { twice.events == once.events[..end] + once.events[first..] }
  }
}

// Whether no event contradicts those before it, with each listing taken for an event of its own.
spec fn is_sound(events: [Event]) -> Bool {
  event = events.last() else return true
  earlier = events[..events.size - 1]
  closures =
    earlier.count(each => each.kind is :closed) - earlier.count(each => each.kind is :reopened)
  is_sound(earlier) and match event.kind {
    :opened => earlier.all(each => model.is_hold(each.kind))
    :closed => closures <= 0
    :reopened => closures > 0
    :hold_placed(name) => model.unreleased(earlier, name) <= 0
    :hold_released(name) => model.unreleased(earlier, name) > 0
    :complaint | :other(_) => true
  }
}

// Nothing that could really have happened is lost, or taken for a contradiction.
pub proof fn in_a_sound_history_every_listing_counts(file: File) {
  require is_sound(model.by_date(file.events))
  claim file.history() == model.by_date(file.events)
  claim model.first_contradiction(file.history()) is none

  sound_events_all_count(model.by_date(file.events))
}

// The rest of the model reads only this history.
pub proof fn with_no_repeats_every_event_counts(file: File) {
  require every j in 0..file.events.size {
    every i in 0..j { file.events[i] != file.events[j] }
  }

  claim file.history() == model.by_date(file.events) and is_permutation(file.history(), file.events)

  model.all_count_without_repeats(model.by_date(file.events))
  model.by_date_has_the_events(file.events)
}

// Only an opening, a placing or a release may count less often than it's listed.
pub proof fn every_event_counts(file: File, event: Event) {
  spec (listings, counts) = (file.events.count_of(event), file.history().count_of(event))
  claim min(listings, 1) <= counts <= listings
  claim if event.kind is :opened { counts <= 1 }
  claim counts == listings or event.kind is :opened | :hold_placed(_) | :hold_released(_)

  model.by_date_has_the_events(file.events)
  model.repeats_are_counted(model.by_date(file.events), event)
}
