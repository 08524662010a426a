part of sorting

internal proof fn by_date_is_the_models(
  entries: [Entry],
  file: File,
  known: Vocabulary,
  names: [Text],
) {
  require stand_for(entries, file.events, known, names)
  claim stand_for(by_date(entries), model.by_date(file.events), known, names)
  claim if is_by_date(entries) { by_date(entries) == entries }

  (stamps, days) = (stamps_in(entries), file.events.map(event => epoch_day(event.on)))

  order.depends_only_on_comparisons(stamps, days)
  if is_by_date(entries) { order.keeps_sorted_keys(stamps) }
}

proof fn stable_sort_is_by_date(sorted: [Entry], entries: [Entry]) {
  require sorted.sorted((a, b) => a.stamp() < b.stamp())
  require keeps_ties(sorted, entries, (a, b) => a.stamp() < b.stamp())
  claim sorted == by_date(entries)

  positions = order.of(stamps_in(entries))
  order.is_stable(stamps_in(entries))
  prove every at in 0..entries.size { positions.count_of(at) == 1 } by {
    order.range_has_each_once(entries.size, at)
  }

  keeps_ties_by_indexes(by_date(entries), entries, positions, (a, b) => a.stamp() < b.stamp())
  stable_sorts_agree(sorted, by_date(entries), entries, (a, b) => a.stamp() < b.stamp())
}

proof fn insertion_is_by_date(entries: [Entry], at: Int) {
  require 0 <= at < entries.size

  spec (earlier, last) = (by_date(entries[..entries.size - 1]), entries[entries.size - 1])

  require at == 0 or earlier[at - 1].stamp() <= last.stamp()
  require every moved in at..earlier.size { earlier[moved].stamp() > last.stamp() }

  claim by_date(entries) == earlier[..at] + [last] + earlier[at..]

  stamps = stamps_in(entries)
  prove stamps[..earlier.size] == stamps_in(entries[..earlier.size])
}
