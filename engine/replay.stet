// Replays a shelf's blocks, and writes their answers back in order of file.

part proofs/replay

import masks
import cpu/simd
import ./bitmap { is_set }
import ./block { Block, EventRow, Row, Run, SpanRow, has_entries, lanes }
import ./kernel { Findings, Source }
import ./machine { Machine, are_compiled }
import ./model { File }
import ./outcome { Goal, Grounds, Outcome, Page, Patch, brief_kinds, brief_rules }
import ./rules { Rule }
import ./shelf { Shelf, is_in_run, is_next }
import ./subset { Subset }
import ./vocabulary { Vocabulary }

internal spec fn goal_for(files: Shelf, wanted: [File], policy: [Rule], known: Vocabulary) -> Goal {
  Goal {
    answers: wanted.map(file => model.answer(policy, file)),
    policy,
    kinds: known.kinds,
    holds: files.held.map(each => each.holds),
    contradictions: files.contradictory.map(each => each.found),
  }
}

// Whether a page has the model's answer for each of a shelf's files.
internal spec fn is_page_for(page: Page, files: Shelf, policy: [Rule], known: Vocabulary) -> Bool {
  opaque
  page.goal == goal_for(files, files.given, policy, known)
    and every file in 0..files.given.size { page.is_right(file) }
}

// Whether a patch has the model's answer for just the files with lanes whose classes have changed.
internal spec fn is_patch_for(
  patch: Patch,
  files: Shelf,
  policy: [Rule],
  is_changed: [Bool],
  known: Vocabulary,
) -> Bool {
  opaque
  words = patch.covered.words
  patch.page.goal == goal_for(files, members_of(words, files.given), policy, known)
    and files.given.size <= words.size * 64
    and (every file in 0..words.size * 64 {
      if is_set(words, file) { file < files.given.size }
    })
    and every file, given in files.given {
      if is_set(words, file) {
        given.is_clear() and patch.page.is_right(bitmap.rank(words, file))
      } else {
        not given.is_clear()
          or any class, changed in is_changed { not changed and known.is_class(class, given.class) }
      }
    }
}

// `machines` has a list for each class. The policy and the vocabulary are only for the claims.
internal fn page_for(
  files: Shelf,
  machines: [List<Machine>],
  policy: [Rule],
  known: Vocabulary,
) -> Page {
  proved require files.is_packed(known) and are_compiled(machines, policy, known)
  claim is_page_for(result, files, policy, known)

  var page = Page {
    outcomes: List.filled(files.size, Outcome { head: 0, tail: 0 }),
    goal: proof_only(goal_for(files, files.given, policy, known)),
  }

  proof answers_of_files_set_aside(files, policy, known)
  for at, each in files.held {
    invariant files.held[..at].all(done => page.is_right(done.file))

    page.outcomes[each.file] = Outcome.listed(outcome.held, at)
  }

  for at, each in files.contradictory {
    invariant files.held.all(done => page.is_right(done.file))
    invariant files.contradictory[..at].all(done => page.is_right(done.file))

    page.outcomes[each.file] = Outcome.listed(outcome.contradictory, at)
  }

  replay_runs(files, files.runs, machines, none, edit page, known)
  page
}

// Replays only the classes that are marked as changed.
internal fn patch_for(
  files: Shelf,
  machines: [List<Machine>],
  is_changed: [Bool],
  policy: [Rule],
  known: Vocabulary,
) -> Patch {
  proved require files.is_packed(known) and are_compiled(machines, policy, known)
  proved require is_changed.size == machines.size
  claim is_patch_for(result, files, policy, is_changed, known)

  proof runs_have_clear_files(files, known)
  runs = files.runs.filter(run => is_changed[run.class])
  covered = Subset.of(mask_of(files, runs))
  var page = Page {
    outcomes: List.filled(covered.size, Outcome { head: 0, tail: 0 }),
    goal: proof_only(goal_for(files, members_of(covered.words, files.given), policy, known)),
  }

  prove every file in 0..covered.words.size * 64 {
    if is_set(covered.words, file) { file < files.given.size }
  }

  proof members_have_their_ranks(covered.words, files.given)
  replay_runs(files, runs, machines, covered, edit page, known)
  patch = Patch { covered, page }
  patch
}

// A bit for each of the shelf's files, which is set if it's in one of these runs.
inline fn mask_of(files: Shelf, runs: [Run]) -> List<u64> {
  claim files.size <= result.size * 64
  claim every file: Size {
    is_set(result, file) == runs.any(run => is_in_run(files.blocks, run, file))
  }

  var mask = List.filled(files.size.ceil_div(64), u64(0))
  for run in runs {
    spec before = mask
    for number, each in files.blocks_in(run) {
      invariant every file: Size {
        is_set(mask, file)
          == (is_set(before, file)
            or is_in_run(files.blocks, Run { ..run, block_count: number }, file))
      }

      add_files(edit mask, each)
    }
  }

  mask
}

inline fn add_files(edit mask: [u64], added: Block) {
  claim every file: Size {
    is_set(mask, file) == (is_set(old mask, file) or added.has(file))
  }

  for file in added.files[..added.file_count] { mask[file / 64] |= u64(1) << (file % 64) }
}

// With a subset, the page has outcomes only for the files in it.
simd fn replay_runs(
  files: Shelf,
  runs: [Run],
  machines: [List<Machine>],
  subset: read Subset?,
  edit page: Page,
  known: Vocabulary,
) {
  proved require runs.all(run => files.has_run(run, known)) and page.grounds.is_empty()
  proved require are_compiled(machines, page.goal.policy, known) and page.goal.kinds == known.kinds
  proved require every file, given in files.given {
    if runs.any(run => is_in_run(files.blocks, run, file)) {
      page.goal.answers.get(place_of(file, subset)) == model.answer(page.goal.policy, given)
    }
  }

  claim page.improves_on(old page)
  claim runs.all(run => has_answered(page, files.blocks, run, subset))

  simd.enable_gathers()

  var rows = List<EventRow>()
  for run in runs {
    spec before = page
    var cursor = run.first_events, span_row = run.first_span_row
    for number, each in files.blocks_in(run) {
      invariant page.improves_on(before)
        and is_next(files.blocks, run, run.first_block + number, cursor, span_row)
      invariant has_answered(page, files.blocks, Run { ..run, block_count: number }, subset)

      rows.grow_to(each.events.rows, EventRow {})
      files.events.unpack(each.events, edit cursor, edit rows[..each.events.rows])
      spans = files.span_rows[span_row..span_row + each.span_rows]
      span_row += each.span_rows
      found = kernel.replay(rows[..each.events.rows], spans, machines[run.class])
      places = places_of(each, subset)
      proof block_is_answered(
        found,
        each,
        rows[..each.events.rows],
        spans,
        files.given,
        run.class,
        machines,
        page.goal.policy,
        known,
      )
      record(found, places[..each.file_count], edit page)
    }
  }

  page.sort_grounds()
}

inline fn places_of(members: Block, subset: read Subset?) -> [u16; lanes] {
  claim every k in 0..min(members.file_count, lanes) {
    result[k] == place_of(members.files[k], subset)
  }

  var places = copy members.files
  if subset is some(covered) {
    for edit place in places[..members.file_count] { place = u16(covered.rank(place)) }
  }

  places
}

inline fn record(found: Findings, places: [u16], edit page: Page) {
  require places.size <= lanes
  proved require page.grounds.all(each => each.meet(page.goal))
  proved require every k, place in places {
    page.goal.answers.get(place) is some(answer)
      and found.give(k, answer, page.goal.policy, page.goal.kinds)
  }

  claim page.improves_on(old page) and places.all(place => page.is_right(place))

  var heads: Row = [0; lanes], tails: Row = [0; lanes]
  for k in 0..lanes {
    // The two rows have the halves of each lane's brief outcome.
    invariant every done in 0..k {
      Outcome { head: heads[done], tail: tails[done] } == brief_in(found, done)
    }

    brief = Outcome.brief(found.due[k], found.rule[k], found.event_kind[k], found.event_stamp[k])
    (heads[k], tails[k]) = (brief.head, brief.tail)
  }

  for k, place in places {
    invariant every at, now in page.outcomes {
      if places[..k].has(u16.wrap(at)) and at < 1 << 16 {
        any done in 0..k { places[done] == at and now == brief_in(found, done) }
      } else {
        now == (old page.outcomes)[at]
      }
    }

    page.outcomes[place] = Outcome { head: heads[k], tail: tails[k] }
  }

  too_long = masks.bitmask_x16(k => {
    (found.rule[k] >= brief_rules)
      | (found.event_kind[k] >= brief_kinds)
      | ((found.suspended_days[k] | found.is_outlasted[k]) != 0)
  })

  var rest = u64(too_long) & ((u64(1) << places.size) - 1)
  prove every k in 0..64 {
    has_bit(rest, k) == (k < places.size and not fits_briefly(found, k))
  }

  prove every k, place in places {
    if fits_briefly(found, k) { brief_in(found, k).meets(page.goal, place, page.grounds) }
  }

  while rest != 0 {
    invariant page.grounds.all(each => each.meet(page.goal))
    invariant every place in 0..page.outcomes.size {
      if (old page).is_right(place) or places.any(each => each == place) {
        page.is_right(place) or any k, each in places { each == place and has_bit(rest, k) }
      }
    }

    k = masks.first_set_bit(rest)
    page.outcomes[places[k]] = Outcome.listed(found.due[k], page.grounds.size)
    page.grounds.push(Grounds {
      place: places[k],
      rule: found.rule[k],
      event_kind: found.event_kind[k],
      event_stamp: found.event_stamp[k],
      suspended_days: found.suspended_days[k],
      is_outlasted: found.is_outlasted[k] != 0,
    })

    rest = masks.clear_first_set_bit(rest)
  }
}
