part of replay

// The files whose bits are set.
internal spec fn members_of(words: [u64], given: [File]) -> List<File> {
  bitmap.members(words).map(file => given.get(file) else File { class: "", events: [] })
}

internal proof fn members_have_their_ranks(words: [u64], given: [File]) {
  claim every file, each in given {
    if is_set(words, file) {
      members_of(words, given).get(bitmap.rank(words, file)) == each
    }
  }
}

spec fn place_of(file: Int, subset: read Subset?) -> Int {
  if subset is some(covered) { bitmap.rank(covered.words, file) } else { file }
}

spec fn has_answered(page: Page, blocks: [Block], run: Run, subset: read Subset?) -> Bool {
  every file: u16 {
    if is_in_run(blocks, run, file) { page.is_right(place_of(file, subset)) }
  }
}

proof fn answers_of_files_set_aside(files: Shelf, policy: [Rule], known: Vocabulary) {
  require files.is_packed(known)
  claim files.held.all(
    each => files.given.get(each.file) is some(file)
      and model.answer(policy, file) == :held(each.holds)
  )
  claim files.contradictory.all(each => {
    files.given.get(each.file) is some(file)
      and model.answer(policy, file) == model.answer_for(each.found)
  })
}

proof fn runs_have_clear_files(files: Shelf, known: Vocabulary) {
  require files.is_packed(known)
  claim files.runs.all(run => files.has_run(run, known))
  claim every file, given in files.given {
    if given.is_clear() { files.has_lane(file) }
  }

  claim every run in files.runs {
    every file: Size {
      if is_in_run(files.blocks, run, file) {
        files.given.get(file) is some(given)
          and given.is_clear()
          and known.is_class(run.class, given.class)
      }
    }
  }
}

proof fn block_is_answered(
  found: Findings,
  members: Block,
  events: [EventRow],
  spans: [SpanRow],
  given: [File],
  class: Size,
  machines: [List<Machine>],
  policy: [Rule],
  known: Vocabulary,
) {
  spec histories = members.events.stored.histories

  require members.is_of(given, class, spans, known),
    are_compiled(machines, policy, known),
    class < machines.size
  require every k, history in histories { has_entries(events, k, history) }
  require every k in 0..lanes { found.are_for(k, events, spans, machines[class]) }

  claim members.file_count <= lanes
  claim every k in 0..min(members.file_count, lanes) {
    given.get(members.files[k]) is some(file)
      and found.give(k, model.answer(policy, file), policy, known.kinds)
  } by {
    source = Source {
      events,
      spans,
      k,
      entries: histories[k],
      class,
      file: given[members.files[k]],
    }

    kernel.findings_are_the_answer(found, machines[class], policy, source, known)
  }
}

spec fn brief_in(found: Findings, k: kernel.Lane) -> Outcome {
  Outcome.brief(found.due[k], found.rule[k], found.event_kind[k], found.event_stamp[k])
}

spec fn fits_briefly(found: Findings, k: kernel.Lane) -> Bool {
  found.rule[k] < brief_rules
    and found.event_kind[k] < brief_kinds
    and found.suspended_days[k] == 0
    and found.is_outlasted[k] == 0
}
