// Replays a shelf's blocks, and writes their answers back in order of file.

import masks
import cpu/simd
import ./block { EventRow, Row, Run, lanes }
import ./kernel { Findings }
import ./machine { Machine }
import ./outcome { Grounds, Outcome, Page, Patch, brief_kinds, brief_rules }
import ./shelf { Shelf }
import ./subset { Subset }

// `machines` has a list for each class.
internal fn page_for(files: Shelf, machines: [List<Machine>]) -> Page {
  var page = Page { outcomes: List.filled(files.size, Outcome { head: 0, tail: 0 }) }
  for at, each in files.held { page.outcomes[each.file] = Outcome.listed(outcome.held, at) }
  for at, each in files.contradictory {
    page.outcomes[each.file] = Outcome.listed(outcome.contradictory, at)
  }

  replay_runs(files, files.runs, machines, none, edit page)
  page
}

// Replays only the classes that are marked as changed.
internal fn patch_for(files: Shelf, machines: [List<Machine>], is_changed: [Bool]) -> Patch {
  runs = files.runs.filter(run => is_changed[run.class])
  var mask = List.filled(files.size.ceil_div(64), u64(0))
  for run in runs {
    for each in files.blocks_in(run) {
      for file in each.files[..each.file_count] { mask[file / 64] |= u64(1) << (file % 64) }
    }
  }

  covered = Subset.of(mask)
  var page = Page { outcomes: List.filled(covered.size, Outcome { head: 0, tail: 0 }) }
  replay_runs(files, runs, machines, covered, edit page)
  Patch { covered, page }
}

// With a subset, the page has outcomes only for the files in it.
simd fn replay_runs(
  files: Shelf,
  runs: [Run],
  machines: [List<Machine>],
  subset: read Subset?,
  edit page: Page,
) {
  simd.enable_gathers()

  var rows = List<EventRow>()
  for run in runs {
    var cursor = run.first_events, span_row = run.first_span_row
    for each in files.blocks_in(run) {
      rows.grow_to(each.events.rows, EventRow {})
      files.events.unpack(each.events, edit cursor, edit rows[..each.events.rows])
      spans = files.span_rows[span_row..span_row + each.span_rows]
      span_row += each.span_rows
      found = kernel.replay(rows[..each.events.rows], spans, machines[run.class])
      var places = copy each.files
      if subset is some(covered) {
        for edit place in places[..each.file_count] { place = u16(covered.rank(place)) }
      }

      record(found, places[..each.file_count], edit page)
    }
  }

  page.sort_grounds()
}

inline fn record(found: Findings, places: [u16], edit page: Page) {
  require places.size <= lanes

  var heads: Row = [0; lanes], tails: Row = [0; lanes]
  for k in 0..lanes {
    brief = Outcome.brief(found.due[k], found.rule[k], found.start_kind[k], found.start[k])
    (heads[k], tails[k]) = (brief.head, brief.tail)
  }

  for k, place in places {
    page.outcomes[place] = Outcome { head: heads[k], tail: tails[k] }
  }

  too_long = masks.bitmask_x16(k => {
    (found.rule[k] >= brief_rules)
      | (found.start_kind[k] >= brief_kinds)
      | ((found.suspended_days[k] | found.is_outlasted[k]) != 0)
  })

  var rest = u64(too_long) & ((u64(1) << places.size) - 1)
  while rest != 0 {
    k = masks.first_set_bit(rest)
    page.outcomes[places[k]] = Outcome.listed(found.due[k], page.grounds.size)
    page.grounds.push(Grounds {
      place: places[k],
      rule: found.rule[k],
      start_kind: found.start_kind[k],
      start: found.start[k],
      suspended_days: found.suspended_days[k],
      is_outlasted: found.is_outlasted[k] != 0,
    })

    rest = masks.clear_first_set_bit(rest)
  }
}
