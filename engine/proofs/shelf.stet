part of shelf

spec fn Clear.has_dates(self, all_spans: [Span]) -> Bool {
  @first_span + @span_count <= all_spans.size
    and every at in @first_span..@first_span + @span_count {
      calendar.is_date(all_spans[at].first) and calendar.is_date(all_spans[at].last)
    }
}

spec fn Clear.days(self, all_spans: [Span]) -> List<model.Span> {
  require @first_span + @span_count <= all_spans.size

  all_spans[@first_span..@first_span + @span_count].map(span => {
    model.Span { first: calendar.day_at(span.first), last: calendar.day_at(span.last) }
  })
}

// Whether it points to its own file's entries and spans.
spec fn Clear.is_ready(
  self,
  given: [File],
  entries: [Entry],
  all_spans: [Span],
  known: Vocabulary,
) -> Bool {
  file = given.get(@file) else return false
  @start + @size <= entries.size
    and is_lane_for(file, @group / 2, entries[@start..@start + @size], known)
    and @group % 2 == Int(@span_count > 0)
    and @first_span + @span_count <= all_spans.size
    and hold_tracker.are_spans(
      all_spans[@first_span..@first_span + @span_count],
      spans_on_hold(file.history()),
    )
}

spec fn lists_clear_files(clear: [Clear], given: [File], end: Int) -> Bool {
  every position in 0..min(end, given.size) {
    if given[position].is_clear() { clear.any(each => each.file == position) }
  }
}

proof fn is_still_coded(files: Draft, entries: [Entry], position: Int, known: Vocabulary) {
  require files.is_coded_by(known),
    0 <= position < files.files.size,
    entries.size == files.entries.size
  require every at in files.end_before(position)..entries.size { entries[at] == files.entries[at] }

  spec (drafted, given) = (files.files[position], files.given[position])
  claim files.end_before(position) <= drafted.start and drafted.start + drafted.size <= entries.size
  claim known.is_class(drafted.class, given.class)
  claim entry.stand_for(
    entries[drafted.start..drafted.start + drafted.size],
    given.events,
    known,
    files.hold_names.items,
  )
}

spec fn is_longest_first(clear: [Clear]) -> Bool {
  every j in 0..clear.size {
    every i in 0..j {
      clear[i].group != clear[j].group or clear[i].size >= clear[j].size
    }
  }
}

spec fn is_group(clear: [Clear]) -> Bool {
  not clear.is_empty()
    and clear.all(each => each.group == clear[0].group)
    and is_longest_first(clear)
}

proof fn groups_share_out(clear: [Clear]) {
  require is_longest_first(clear)
  decreases clear.size

  spec groups = clear.chunks_by(each => each.group)
  claim every group in groups { is_group(group) and group.all(each => clear.has(each)) }
  claim every each in clear { groups.any(group => group.has(each)) }

  if not clear.is_empty() {
    rest = clear[groups[0].size..]
    groups_share_out(rest)
    prove groups == [clear[..groups[0].size]] + rest.chunks_by(each => each.group)
  }
}

// Whether it still has all the blocks and rows of an earlier shelf.
spec fn Shelf.extends(self, earlier: Shelf) -> Bool {
  earlier.blocks.is_prefix_of(@blocks)
    and earlier.span_rows.is_prefix_of(@span_rows)
    and earlier.given == @given
    and every extent: event_store.Extent {
      if earlier.events.has(extent) { @events.has(extent) }
    }
}

proof fn run_stays(earlier: Shelf, later: Shelf, run: Run, known: Vocabulary) {
  require later.extends(earlier), earlier.has_run(run, known)
  claim later.has_run(run, known)
}

proof fn block_has_members(
  made: Block,
  members: [Clear],
  entries: [Entry],
  all_spans: [Span],
  rows: [SpanRow],
  given: [File],
  known: Vocabulary,
) {
  require is_group(members), members.size == made.file_count <= lanes
  require made.events.stored.histories.size == lanes
  require every lane, member in members {
    member.is_ready(given, entries, all_spans, known)
      and made.files[lane] == member.file
      and made.events.stored.histories[lane] == entries[member.start..member.start + member.size]
      and has_spans(rows, lane, member.days(all_spans))
  }

  claim made.is_of(given, members[0].group / 2, rows, known)

  prove every member in members {
    member.days(all_spans) == spans_on_hold(given[member.file].history())
  }
}
