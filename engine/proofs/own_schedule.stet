part of own_schedule

spec fn Base.is_replay_of(self, archive: Archive) -> Bool {
  @pages.size == archive.shelves.size + @last_shelves.size
    and archive.files.size <= @pages.size << archive.shelf_bits
    and @lists_rules(archive.known)
    and every number, page in @pages {
      files = shelf_at(archive.shelves, @last_shelves, number)
      files.given == share(archive.files, archive.shelf_bits, number)
        and files.is_packed(archive.known)
        and replay.is_page_for(page, files, @policy, archive.known)
    }
}

spec fn Base.lists_rules(self, known: Vocabulary) -> Bool {
  opaque
  every class, positions in @rules_by_class {
    machine.are_rules_for(positions, @policy, class, known)
  }
}

// Whether a patch has the proposal's answer for each file that it covers, and the others have the
// same answer under both policies.
spec fn amends(
  patch: Patch,
  files: Shelf,
  proposal: [Rule],
  current: [Rule],
  known: Vocabulary,
) -> Bool {
  opaque
  words = patch.covered.words
  patch.page.goal == replay.goal_for(files, replay.members_of(words, files.given), proposal, known)
    and files.given.size <= words.size * 64
    and (every file in 0..words.size * 64 {
      if is_set(words, file) { file < files.given.size }
    })
    and every file, given in files.given {
      if is_set(words, file) {
        patch.page.is_right(bitmap.rank(words, file))
      } else {
        model.answer(proposal, given) == model.answer(current, given)
      }
    }
}

spec fn Base.has_same_terms(self, class: Int, machines: [Machine], policy: [Rule]) -> Bool {
  own = @rules_by_class.get(class) else return false
  own.size == machines.size and every at, each in machines {
    @policy.get(own[at]) is some(rule)
      and policy.get(each.rule) is some(other)
      and Rule { ..rule, classes: other.classes } == other
  }
}

proof fn same_terms_give_the_same_answer(
  base: Base,
  class: Int,
  machines: [Machine],
  policy: [Rule],
  known: Vocabulary,
  file: model.File,
) {
  spec positions = machines.map(each => each.rule)

  require base.lists_rules(known), machine.are_rules_for(positions, policy, class, known)
  require base.has_same_terms(class, machines, policy), known.is_class(class, file.class)

  claim model.answer(policy, file) == model.answer(base.policy, file)

  own = base.rules_by_class[class]
  machine.class_rules_decide(own, base.policy, class, known, file)
  (current, proposed) = (own.map(at => base.policy[at]), positions.map(at => policy[at]))

  model.same_rulings_have_one_longest(current, proposed, file)
}

proof fn patch_amends(
  patch: Patch,
  files: Shelf,
  policy: [Rule],
  machines: [List<Machine>],
  is_changed: [Bool],
  base: Base,
  known: Vocabulary,
) {
  require replay.is_patch_for(patch, files, policy, is_changed, known), base.lists_rules(known)
  require machine.are_compiled(machines, policy, known), is_changed.size == machines.size
  require every class, changed in is_changed {
    changed or base.has_same_terms(class, machines[class], policy)
  }

  claim amends(patch, files, policy, base.policy, known)

  prove every file in files.given {
    every class, changed in is_changed {
      if not changed and known.is_class(class, file.class) {
        model.answer(policy, file) == model.answer(base.policy, file)
      }
    }
  } by {
    same_terms_give_the_same_answer(base, class, machines[class], policy, known, file)
  }
}

spec fn Found.gives(self, answer: Answer, files: Shelf, known: Vocabulary) -> Bool {
  outcome.is_due_for(@outcome.due(), answer) and match answer {
    :held(holds) => files.held.get(@outcome.position())?.holds == holds
    :contradictory(_, _, _) => files.contradictory.get(@outcome.position()) is some(each)
      and model.answer_for(each.found) == answer
    _ if @outcome.is_listed() =>
      @grounds.get(@outcome.position()) is some(own) and own.explain(answer, @policy, known.kinds)
    else => @outcome.grounds([]).explain(answer, @policy, known.kinds)
  }
}

spec fn OwnSchedule.is_patched(self, number: Int, position: Int) -> Bool {
  @patches.get(number) is some(patch) and is_set(patch.covered.words, position)
}

proof fn file_is_on_its_shelf(schedule: OwnSchedule, number: Size, position: Size) {
  spec (bits, files) = (schedule.archive.shelf_bits, schedule.archive.files)

  require position < 1 << bits

  claim ((number << bits) + position < files.size)
    == (number < schedule.base.pages.size and position < schedule.shelf(number).given.size)
  claim if files.get((number << bits) + position) is some(file) {
    schedule.shelf(number).given[position] == file
  }
}

proof fn outcome_is_found(schedule: OwnSchedule, number: Size, position: Size) {
  spec (file, known) = ((number << schedule.archive.shelf_bits) + position, schedule.archive.known)

  require position < 1 << schedule.archive.shelf_bits, file < schedule.archive.files.size

  claim number < schedule.base.pages.size
  claim if schedule.patches.get(number) is some(patch) { position < patch.covered.words.size * 64 }
  claim if schedule.is_patched(number, position) {
    page = schedule.patches[number].page
    page.outcomes.get(bitmap.rank(schedule.patches[number].covered.words, position)) is some(own)
      and Found { outcome: own, grounds: page.grounds, policy: schedule.proposal }.gives(
        schedule.answer(file),
        schedule.shelf(number),
        known,
      )
  } else {
    page = schedule.base.pages[number]
    page.outcomes.get(position) is some(own)
      and Found { outcome: own, grounds: page.grounds, policy: schedule.base.policy }.gives(
        schedule.answer(file),
        schedule.shelf(number),
        known,
      )
  }

  file_is_on_its_shelf(schedule, number, position)
  files = schedule.shelf(number)
  unfold replay.is_page_for(schedule.base.pages[number], files, schedule.base.policy, known)
  if schedule.patches.get(number) is some(patch) {
    unfold amends(patch, files, schedule.proposal, schedule.base.policy, known)
    replay.members_have_their_ranks(patch.covered.words, files.given)
  }
}

internal spec fn have_one_base(current: OwnSchedule, proposed: OwnSchedule) -> Bool {
  identical(current.archive, proposed.archive) and identical(current.base, proposed.base)
}

internal spec fn has_moved(current: OwnSchedule, proposed: OwnSchedule, file: Int) -> Bool {
  given = current.archive.files.get(file) else return false
  model.answer(current.policy, given).day() != model.answer(proposed.policy, given).day()
}

proof fn unpatched_file_has_the_base_answer(schedule: OwnSchedule, number: Size, position: Size) {
  spec file = (number << schedule.archive.shelf_bits) + position

  require position < 1 << schedule.archive.shelf_bits

  claim if schedule.is_patched(number, position) { file < schedule.archive.files.size }
  claim if not schedule.is_patched(number, position)
      and schedule.archive.files.get(file) is some(given) {
    model.answer(schedule.policy, given) == model.answer(schedule.base.policy, given)
  }
}

proof fn only_patched_files_move(
  current: OwnSchedule,
  proposed: OwnSchedule,
  word: Size,
  patched: u64,
) {
  require have_one_base(current, proposed), word * 64 < current.archive.files.size

  spec (number, first) = (current.archive.locate(word * 64).0, current.archive.locate(word * 64).1)

  require every bit in 0..64 {
    has_bit(patched, bit)
      == (current.is_patched(number, first + bit) or proposed.is_patched(number, first + bit))
  }

  claim first + 64 <= 1 << current.archive.shelf_bits
  claim every bit in 0..64 {
    if has_bit(patched, bit) {
      word * 64 + bit < current.archive.files.size
    } else {
      not has_moved(current, proposed, word * 64 + bit)
    }
  } by {
    unpatched_file_has_the_base_answer(current, number, first + bit)
    unpatched_file_has_the_base_answer(proposed, number, first + bit)
  }
}
