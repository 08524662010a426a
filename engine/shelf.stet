// A shelf is a range of an archive's files, packed for replay. It's the unit of work for a core,
// and is small enough for its outcomes to stay in that core's cache.
//
// A file that's on hold or contradicts itself is set aside and gets no lane, so no rule can give it
// a date.

part proofs/shelf

import ./block { Block, Run, SpanRow, has_spans, is_lane_for, lanes }
import ./calendar
import ./digest
import ./draft { Draft }
import ./entry { Entry }
import ./event_store { Cursor, EventStore }
import ./history { Contradiction, Hold }
import ./hold_tracker { Span }
import ./model { File, first_contradiction, spans_on_hold }
import ./standing { Reader }
import ./vocabulary { Vocabulary }

internal data Held { file: u16, holds: List<Hold> }
internal data Contradictory { file: u16, found: Contradiction }

internal type Shelf {
  internal readonly size: Size,
  internal readonly runs: List<Run> = [],
  internal readonly blocks: List<Block> = [],
  internal readonly events: EventStore = EventStore.new(0),
  internal readonly span_rows: List<SpanRow> = [],
  internal readonly held: List<Held> = [],
  internal readonly contradictory: List<Contradictory> = [],
  internal readonly given: ProofOnly<List<File>>,
}

// Whether each file is in a lane or is set aside, as its history says that it should be.
internal spec fn Shelf.is_packed(self, known: Vocabulary) -> Bool {
  opaque

  claim if result { @size == @given.size }

  @size == @given.size
    and sets_aside(@held, @contradictory, @given, @size)
    and @runs.all(run => @has_run(run, known))
    and every position, file in @given {
      if file.is_clear() { @has_lane(position) }
    }
}

internal spec fn Shelf.has_lane(self, file: Int) -> Bool {
  any run in @runs { is_in_run(@blocks, run, file) }
}

internal spec fn is_in_run(blocks: [Block], run: Run, file: Int) -> Bool {
  any at in run.first_block..min(run.first_block + run.block_count, blocks.size) {
    blocks[at].has(file)
  }
}

// Whether a run's blocks have their files, in rows that follow each other.
internal spec fn Shelf.has_run(self, run: Run, known: Vocabulary) -> Bool {
  run.first_block + run.block_count <= @blocks.size
    and every at in run.first_block..run.first_block + run.block_count {
      @has_block(@blocks[at], run.class, known)
        and is_next(@blocks, run, at, @blocks[at].events.stored.start, @blocks[at].first_span_row)
    }
}

internal spec fn Shelf.has_block(self, block: Block, class: Int, known: Vocabulary) -> Bool {
  end = block.first_span_row + block.span_rows
  @events.has(block.events)
    and end <= @span_rows.size
    and block.is_of(@given, class, @span_rows[block.first_span_row..end], known)
}

// Whether these rows are the ones that come after those of a run's blocks before `at`.
internal spec fn is_next(
  blocks: [Block],
  run: Run,
  at: Int,
  events: Cursor,
  span_row: Int,
) -> Bool {
  if at == run.first_block {
    return events == run.first_events and span_row == run.first_span_row
  }

  before = blocks.get(at - 1) else return false
  events == before.events.stored.end and span_row == before.first_span_row + before.span_rows
}

// Whether these are just the files before `end` that are on hold, and that contradict themselves.
internal spec fn sets_aside(
  held: [Held],
  contradictory: [Contradictory],
  given: [File],
  end: Int,
) -> Bool {
  held.all(
    each => given.get(each.file) is some(file)
      and first_contradiction(file.history()) is none
      and not file.is_clear()
      and each.holds == model.open_holds(file.history())
  )
    and contradictory.all(
      each => given.get(each.file) is some(file) and model.is_report_of(each.found, file.history())
    )
    and every position in 0..min(end, given.size) {
      given[position].is_clear()
        or held.any(each => each.file == position)
        or contradictory.any(each => each.file == position)
    }
}

internal inline fn Shelf.blocks_in(self, run: Run) -> [Block] {
  from self

  @blocks[run.first_block..run.first_block + run.block_count]
}

// Callers mostly go through the files in order, so this fetches what the next two in `held` will
// need.
internal fn Shelf.prefetch_holds_after(self, at: Size) {
  if @held.get(at + 2) is some(later) { later.holds.prefetch(0) }
  if @held.get(at + 1) is some(next) {
    for hold in next.holds.first_items(4) { hold.name.bytes.prefetch(0) }
  }
}

// A file that gets a lane, with its parts of the draft's entries and of the reader's spans.
data Clear { file: u16, span_count: u32, first_span: Size, start: Size, size: Size, group: Size }

// Packs a draft's files, and leaves it empty.
internal fn Shelf.pack(edit files: Draft, known: Vocabulary) -> Shelf {
  proved require files.is_coded_by(known)
  claim result.given == old files.given and result.is_packed(known) and files.is_empty()

  var shelf = Shelf { size: files.files.size, given: files.given }
  var reader = Reader.new(known, files.hold_names)
  var clear = List<Clear>(), last_seen = List.filled(known.kinds.size, Size(0))
  var longest = 0, event_count = 0
  clear.reserve(shelf.size)
  for position, drafted in files.files {
    // Each file so far is either set aside or ready for a lane.
    invariant reader.holds.is_between_files()
      and sets_aside(shelf.held, shelf.contradictory, files.given, position)
    invariant clear.all(
      each => each.is_ready(files.given, files.entries, reader.holds.spans, known)
    )
    invariant clear.all(each => each.start + each.size <= (old files).end_before(position))
    invariant lists_clear_files(clear, files.given, position)

    (file, start) = (u16(position), drafted.start)
    spec given = files.given[position]
    proof is_still_coded(old files, files.entries, position, known)
    proof unfold given.is_clear()
    edit entries = files.entries[start..start + drafted.size]
    match take reader.standing_of(edit entries, proof_only(files.given[position])) {
      :clear(events, spans) => {
        spec kept = standing.without_holds(given.history())
        size = digest.shorten(edit entries[..events], edit last_seen, proof_only(kept), known)

        // Files with spans are kept apart, so that the other blocks have no rows for them.
        group = drafted.class * 2 + Int(spans > 0)
        first_span = reader.holds.spans.size - spans
        clear.push(Clear { file, span_count: u32(spans), first_span, start, size, group })
        longest = max(longest, size)
        event_count += size
      }
      :held(holds) => shelf.held.push(Held { file, holds })
      :contradictory(found) => shelf.contradictory.push(Contradictory { file, found })
    }
  }

  sort_into_groups(edit clear, known.class_count() * 2, longest)
  shelf.events = EventStore.new(event_count)
  shelf.add_runs(clear, files.entries, reader.holds.spans, known)

  shelf.blocks.shrink_to_fit()
  shelf.span_rows.shrink_to_fit()
  shelf.held.shrink_to_fit()
  files.clear()
  shelf
}

// Within a group, the longest histories come first.
inline fn sort_into_groups(edit clear: [Clear], groups: Size, longest: Size) {
  require groups * (longest + 1) <= Int.max_value()  // So every key fits.
  proved require clear.all(each => each.group < groups)
  claim is_permutation(clear, old clear) and is_longest_first(clear)

  clear.sort_by_int(each => each.group * (longest + 1) + longest - each.size)
}

fn Shelf.add_runs(
  edit self,
  clear: [Clear],
  entries: [Entry],
  all_spans: [Span],
  known: Vocabulary,
) {
  proved require @runs.is_empty() and is_longest_first(clear)
  proved require clear.all(each => each.is_ready(@given, entries, all_spans, known))
  claim @runs.all(run => @has_run(run, known)) and clear.all(each => @has_lane(each.file))

  groups = clear.chunks_by(each => each.group)
  proof groups_share_out(clear)
  for at, group in groups {
    invariant @runs.size == at and every done, run in @runs {
      @has_run(run, known) and groups[done].all(each => is_in_run(@blocks, run, each.file))
    }

    spec before = self
    @add_run(group, entries, all_spans, known)
    prove every run in before.runs { @has_run(run, known) } by {
      run_stays(before, self, run, known)
    }
  }
}

fn Shelf.add_run(
  edit self,
  group: [Clear],
  entries: [Entry],
  all_spans: [Span],
  known: Vocabulary,
) {
  proved require is_group(group)
    and group.all(each => each.is_ready(@given, entries, all_spans, known))
  claim @extends(old self) and @runs.size == old @runs.size + 1 and (old @runs).is_prefix_of(@runs)
  claim @has_run(@runs[@runs.size - 1], known)
  claim group.all(each => is_in_run(@blocks, @runs[@runs.size - 1], each.file))

  run = Run {
    class: group[0].group / 2,
    first_block: @blocks.size,
    block_count: group.size.ceil_div(lanes),
    first_events: @events.end,
    first_span_row: @span_rows.size,
  }

  for number in 0..run.block_count {
    invariant @extends(old self) and @blocks.size == run.first_block + number
    invariant @has_run(Run { ..run, block_count: number }, known)  // The blocks so far make a run.
    invariant is_next(@blocks, run, @blocks.size, @events.end, @span_rows.size)

    first = number * lanes
    members = group[first..].first_items(lanes)

    // A block's histories are scattered over the draft, so the next block's are fetched meanwhile.
    for member in group[first + members.size..].first_items(lanes) {
      entries.prefetch(member.start)
      entries.prefetch(member.start + member.size - 1)
    }

    @add_block(members, entries, all_spans, known)
  }

  @runs.push(run)
}

inline fn Shelf.add_block(
  edit self,
  members: [Clear],
  entries: [Entry],
  all_spans: [Span],
  known: Vocabulary,
) {
  proved require is_group(members) and members.size <= lanes
  proved require members.all(each => each.is_ready(@given, entries, all_spans, known))
  claim @extends(old self) and @blocks.size == old @blocks.size + 1
  claim @blocks.last() is some(added)
    and @has_block(added, members[0].group / 2, known)
    and members.all(each => added.has(each.file))
    and added.events.stored.start == old @events.end
    and added.events.stored.end == @events.end
    and added.first_span_row == old @span_rows.size
    and added.first_span_row + added.span_rows == @span_rows.size

  var positions = [u16(0); lanes]
  var starts: [Size; lanes] = [0; lanes]
  var sizes: [Size; lanes] = [0; lanes]
  for lane, member in members {
    (positions[lane], starts[lane], sizes[lane]) = (member.file, member.start, member.size)
  }

  events = @events.add(entries, starts, sizes)
  span_rows = if members[0].span_count == 0 { 0 } else { @add_spans(members, all_spans) }
  made = Block {
    files: positions,
    file_count: u8(members.size),
    events,
    span_rows: u32(span_rows),
    first_span_row: proof_only(old @span_rows.size),
  }

  proof block_has_members(
    made,
    members,
    entries,
    all_spans,
    @span_rows[old @span_rows.size..],
    @given,
    known,
  )
  @blocks.push(made)
}

// Returns how many rows they took.
fn Shelf.add_spans(edit self, members: [Clear], all_spans: [Span]) -> Size {
  proved require members.size <= lanes and members.all(each => each.has_dates(all_spans))
  claim (old @span_rows).is_prefix_of(@span_rows)
    and result == @span_rows.size - old @span_rows.size
  claim every lane, member in members {
    has_spans(@span_rows[old @span_rows.size..], lane, member.days(all_spans))
  }

  first = @span_rows.size
  for lane, member in members {
    invariant (old @span_rows).is_prefix_of(@span_rows)
    invariant every k in 0..lanes {
      has_spans(@span_rows[first..], k, if k < lane { members[k].days(all_spans) } else { [] })
    }

    spans = all_spans[member.first_span..member.first_span + member.span_count]
    @span_rows.grow_to(first + spans.size, SpanRow {})
    spec grown = @span_rows
    for at, span in spans {
      invariant @span_rows.size == grown.size and (old @span_rows).is_prefix_of(@span_rows)
      invariant every i in first..grown.size {
        every k in 0..lanes {
          if k == lane and i < first + at {
            @span_rows[i].has_span(k, member.days(all_spans)[i - first])
          } else {
            @span_rows[i].firsts[k] == grown[i].firsts[k]
              and @span_rows[i].lasts[k] == grown[i].lasts[k]
          }
        }
      }

      edit row = @span_rows[first + at]
      row.firsts[lane] = calendar.day_of_stamp(span.first)
      row.lasts[lane] = calendar.day_of_stamp(span.last)
    }
  }

  @span_rows.size - first
}
