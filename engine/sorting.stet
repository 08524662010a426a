// Puts a history in order of date.

part proofs/sorting

import time { epoch_day }
import ./entry { Entry, stand_for }
import ./model { File }
import ./order
import ./vocabulary { Vocabulary }

spec fn stamps_in(entries: [Entry]) -> List<Int> { entries.map(entry => Int(entry.stamp())) }

internal spec fn by_date(entries: [Entry]) -> List<Entry> {
  order.of(stamps_in(entries)).map(at => entries[at])
}

internal spec fn is_by_date(entries: [Entry]) -> Bool {
  every at in 1..entries.size { entries[at - 1].stamp() <= entries[at].stamp() }
}

// The events of one day stay as they were listed.
internal fn sort_by_date(edit entries: [Entry]) {
  claim entries == by_date(old entries)

  if entries.size > 32 {
    entries.sort_by_int(entry => entry.stamp())
    proof stable_sort_is_by_date(entries, old entries)
    return
  }

  for next in 1..entries.size {
    invariant entries.is_empty()
      or (next <= entries.size and entries[..next] == by_date((old entries)[..next]))
    invariant every later in next..entries.size { entries[later] == (old entries)[later] }

    entry = entries[next]
    var at = next
    while at > 0 and entries[at - 1].stamp() > entry.stamp() {
      entries[at] = entries[at - 1]
      at -= 1
    }

    proof insertion_is_by_date((old entries)[..next + 1], at)
    entries[at] = entry
  }
}
