// Replays a shelf's blocks, and writes their answers back in order of file.

import masks
import cpu/simd
import ./block { Block, EventRow, Row, Run, lanes }
import ./kernel { Findings }
import ./machine { Machine }
import ./outcome { Grounds, Outcome, Page, brief_kinds, brief_rules }
import ./shelf { Shelf }

// `machines` has a list for each class.
internal fn page_for(files: Shelf, machines: [List<Machine>]) -> Page {
  var page = Page { outcomes: List.filled(files.size, Outcome { head: 0, tail: 0 }) }
  for at, each in files.held { page.outcomes[each.file] = Outcome.listed(outcome.held, at) }
  for at, each in files.contradictory {
    page.outcomes[each.file] = Outcome.listed(outcome.contradictory, at)
  }

  var rows = List<EventRow>()
  for run in files.runs {
    replay_run(files, run, machines[run.class], edit rows, edit page)
  }

  page
}

// `rows` is scratch space.
simd fn replay_run(
  files: Shelf,
  run: Run,
  machines: [Machine],
  edit rows: List<EventRow>,
  edit page: Page,
) {
  simd.enable_gathers()

  var cursor = run.first_events, span_row = run.first_span_row
  for each in files.blocks[run.first_block..run.first_block + run.block_count] {
    rows.grow_to(each.events.rows, EventRow {})
    files.events.unpack(each.events, edit cursor, edit rows[..each.events.rows])
    spans = files.span_rows[span_row..span_row + each.span_rows]
    record(kernel.replay(rows[..each.events.rows], spans, machines), each, edit page)
    span_row += each.span_rows
  }
}

inline fn record(found: Findings, files: Block, edit page: Page) {
  var heads: Row = [0; lanes], tails: Row = [0; lanes]
  for k in 0..lanes {
    brief = Outcome.brief(found.due[k], found.rule[k], found.start_kind[k], found.start[k])
    (heads[k], tails[k]) = (brief.head, brief.tail)
  }

  for k in 0..Int(files.file_count) {
    page.outcomes[files.files[k]] = Outcome { head: heads[k], tail: tails[k] }
  }

  too_long = masks.bitmask_x16(k => {
    (found.rule[k] >= brief_rules)
      | (found.start_kind[k] >= brief_kinds)
      | ((found.suspended_days[k] | found.is_outlasted[k]) != 0)
  })

  var rest = u64(too_long) & ((u64(1) << files.file_count) - 1)
  while rest != 0 {
    k = masks.first_set_bit(rest)
    page.outcomes[files.files[k]] = Outcome.listed(found.due[k], page.grounds.size)
    page.grounds.push(Grounds {
      rule: found.rule[k],
      start_kind: found.start_kind[k],
      start: found.start[k],
      suspended_days: found.suspended_days[k],
      is_outlasted: found.is_outlasted[k] != 0,
    })

    rest = masks.clear_first_set_bit(rest)
  }
}
