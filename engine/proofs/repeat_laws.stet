part of repeat_laws

proof fn stretch_changes_no_answer(policy: [Rule], once: File, twice: File) {
  require policy.all(rule => model.is_well_formed(rule)), has_stretch_twice(twice, once)
  claim model.answer(policy, once) == model.answer(policy, twice)

  prove every end in 0..once.events.size + 1 {
    every first in 0..end + 1 {
      if twice.events == once.events[..end] + once.events[first..] {
        model.answer(policy, once) == model.answer(policy, twice)
      }
    }
  } by {
    model.a_stretch_may_come_twice(policy, once, twice, first, end)
  }
}

proof fn sound_events_all_count(events: [Event]) {
  require is_sound(events)
  claim model.counted(events) == events and model.first_contradiction(events) is none
  claim events.count(each => each.kind is :closed) - events.count(each => each.kind is :reopened)
    == Int(model.is_closed(events))

  if events.is_empty() { return }
  (earlier, event) = (events[..events.size - 1], events[events.size - 1])
  sound_events_all_count(earlier)
  model.placings_and_releases_alternate(earlier)
  if event.kind is :hold_placed(name) | :hold_released(name) {
    model.placed_last_is_the_last_of(earlier, name)
  }
}
