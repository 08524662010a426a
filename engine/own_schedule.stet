// The result of replaying an archive under a policy, with each file judged alone: its own date or
// none, and the reason.

part proofs/own_schedule

import masks
import parallel
import time { epoch_day }
import ./archive { Archive, share }
import ./bitmap { is_set }
import ./calendar
import ./heights { Height, is_height_for }
import ./history { Event, Kind }
import ./link_model
import ./machine { Machine, is_refusal_of }
import ./model { Answer }
import ./outcome { Grounds, Outcome, Page, Patch }
import ./replay
import ./rules { BadRule, Rule }
import ./shelf { Shelf }
import ./verdict { Disposal, Verdict, Wait }
import ./vocabulary { Vocabulary, from_lane_code, no_event }

// It borrows its archive. Verdicts are put together only when they're asked for, since they hold
// text.
//
// A proposal's schedule shares the base of the one that it was compared with. It has patches for
// the classes whose rules differ from the base's, and their outcomes name the rules in `proposal`.
internal type OwnSchedule {
  internal readonly archive: read Archive,
  base: Frozen<Base>,
  proposal: List<Rule> = [],
  patches: List<Patch> = [],                        // For each shelf, or else empty.
  internal readonly policy: ProofOnly<List<Rule>>,  // The one that it was made for.
}
  claim @base.is_replay_of(@archive)
  claim if @patches.is_empty() {
    @policy == @base.policy or @base.pages.is_empty()
  } else {
    @policy == @proposal and @patches.size == @base.pages.size
  }
  claim every number, patch in @patches {
    amends(
      patch,
      shelf_at(@archive.shelves, @base.last_shelves, number),
      @proposal,
      @base.policy,
      @archive.known,
    )
  }

// What the model says of a file, from the history that it was added with and this policy alone.
internal spec fn OwnSchedule.answer(self, file: Int) -> Answer {
  require 0 <= file < @archive.files.size

  model.answer(@policy, @archive.files[file])
}

// A replay of the whole archive.
data Base {
  last_shelves: List<Shelf>,  // These follow the archive's own.
  policy: List<Rule>,
  rules_by_class: List<List<u32>>,  // Their positions in the policy.
  pages: List<Page>,                // For each shelf.
}

// Replays every file's history through the policy's rules, on all cores.
internal fn OwnSchedule.new(archive: Archive, policy: [Rule]) -> OwnSchedule fails BadRule {
  from archive
  claim succeeds == archive.accepts(policy)
  claim if fails refusal { is_refusal_of(refusal, policy, archive.known) }
  claim if succeeds {
    identical(result.archive, archive) and result.policy == policy
  }

  machines = machine.compile(policy, archive.known)
  last_shelves = archive.last_shelves()
  pages = parallel.filled_by(archive.shelves.size + last_shelves.size, number => {
    replay.page_for(
      shelf_at(archive.shelves, last_shelves, number),
      machines,
      policy,
      archive.known,
    )
  })

  rules_by_class = machines.map(list => list.map(each => each.rule))
  OwnSchedule {
    archive,
    base: Frozen.of(Base { last_shelves, policy: copy policy, rules_by_class, pages }),
    policy: proof_only(policy),
  }
}

// The schedule under another policy. Only the classes whose rules differ are replayed.
internal fn OwnSchedule.under(self, policy: [Rule]) -> OwnSchedule fails BadRule {
  from self
  claim succeeds == @archive.accepts(policy)
  claim if fails refusal { is_refusal_of(refusal, policy, @archive.known) }
  claim if succeeds { have_one_base(self, result) and result.policy == policy }

  machines = machine.compile(policy, @archive.known)
  is_changed =
    List.filled_by(machines.size, class => not @base.has_rules(class, machines[class], policy))
  patches = parallel.filled_by(@base.pages.size, number => {
    replay.patch_for(@shelf(number), machines, is_changed, policy, @archive.known)
  })

  prove every number, patch in patches {
    amends(patch, @shelf(number), policy, @base.policy, @archive.known)
  } by {
    patch_amends(patch, @shelf(number), policy, machines, is_changed, @base, @archive.known)
  }

  OwnSchedule {
    archive: @archive,
    base: @base,
    proposal: copy policy,
    patches,
    policy: proof_only(policy),
  }
}

// Whether a class has the rules that these machines were compiled from, in the same order.
fn Base.has_rules(self, class: Size, machines: [Machine], policy: [Rule]) -> Bool {
  claim if result { @has_same_terms(class, machines, policy) }

  own = @rules_by_class[class]
  if own.size != machines.size { return false }
  for at, each in machines {
    if not @policy[own[at]].has_same_terms(policy[each.rule]) { return false }
  }

  true
}

fn shelf_at(first: [Shelf], last: [Shelf], number: Size) -> read Shelf {
  from first, last

  if number < first.size { first[number] } else { last[number - first.size] }
}

fn OwnSchedule.shelf(self, number: Size) -> read Shelf {
  from self

  shelf_at(@archive.shelves, @base.last_shelves, number)
}

// A file's outcome, with the lists that it refers to.
data Found { outcome: Outcome, grounds: [Grounds], policy: [Rule] }

inline fn OwnSchedule.find(self, number: Size, position: Size) -> Found {
  from self
  spec file = (number << @archive.shelf_bits) + position
  claim if position < 1 << @archive.shelf_bits and file < @archive.size() {
    result.gives(@answer(file), @shelf(number), @archive.known)
  } by {
    outcome_is_found(self, number, position)
  }

  if @patches.get(number) is some(patch) and patch.covered.has(position) {
    page = patch.page
    return Found {
      outcome: page.outcomes[patch.covered.rank(position)],
      grounds: page.grounds,
      policy: @proposal,
    }
  }

  page = @base.pages[number]
  Found { outcome: page.outcomes[position], grounds: page.grounds, policy: @base.policy }
}

internal inline fn OwnSchedule.outcome(self, file: Size) -> Outcome {
  require file < @archive.size()
  claim never panics
  claim outcome.is_due_for(result.due(), @answer(file))

  (number, position) = @archive.locate(file)
  proof outcome_is_found(self, number, position)
  proof if @patches.get(number) is some(patch) {
    bitmap.rank_in_word(patch.covered.words, position / 64, position % 64)
  }

  @find(number, position).outcome
}

internal inline fn OwnSchedule.height(self, file: Size) -> Height {
  require file < @archive.size()
  claim is_height_for(Int(result), @answer(file))

  (number, position) = @archive.locate(file)
  found = @find(number, position).outcome
  if found.due() == outcome.contradictory {
    holds = @shelf(number).contradictory[found.position()].found.holds
    if not holds.is_empty() { return heights.on_hold }
  }

  Height.from_due(found.due())
}

// This is inline, and takes each text from where it's stored, so that the compiler can leave out
// the copies for a caller that only prints it.
internal inline fn OwnSchedule.verdict(self, file: Size) -> Verdict {
  require file < @archive.size()
  claim link_model.finding_in(result) == :own(@answer(file))

  (number, position) = @archive.locate(file)
  found = @find(number, position)
  due = found.outcome.due()
  if due >= outcome.past_calendar { return @verdict_without_date(number, found) }
  grounds = found.outcome.grounds(found.grounds)
  (on, rule) = (calendar.date_of_stamp(due), found.policy[grounds.rule])
  proof time.date_round_trip_from_day(epoch_day(on) - 1)
  :dispose(Disposal {
    on,
    rule: rule.name,
    keep: rule.keep,
    start: @event_in(grounds),
    suspended_days: grounds.suspended_days,
    hold_released: if grounds.is_outlasted { on.plus_days(-1) } else { none },
  })
}

inline fn OwnSchedule.event_in(self, grounds: Grounds) -> Event {
  Event {
    on: calendar.date_of_stamp(grounds.event_stamp),
    kind: @archive.known.kinds[from_lane_code(grounds.event_kind)],
  }
}

inline fn OwnSchedule.verdict_without_date(self, number: Size, found: Found) -> Verdict {
  due = found.outcome.due()
  if due == outcome.waiting or due == outcome.permanent {
    grounds = found.outcome.grounds(found.grounds)
    rule = found.policy[grounds.rule]
    if due == outcome.permanent { return :permanent(rule.name) }
    return :waiting(@wait_under(rule, grounds))
  }

  if due == outcome.no_rule { return :review(:no_rule, none) }
  if due == outcome.past_calendar { return :review(:past_calendar, none) }
  (files, at) = (@shelf(number), found.outcome.position())
  if due == outcome.held {
    files.prefetch_holds_after(at)
    return :held(files.held[at].holds)
  }

  :review(:contradiction(files.contradictory[at].found), none)
}

// Each branch names a whole stored list. One that was chosen or built first would have to be
// copied.
inline fn OwnSchedule.wait_under(self, rule: Rule, grounds: Grounds) -> Wait {
  if grounds.event_kind != no_event {
    return Wait { rule: rule.name, starts_on: rule.starts_on, stopped_by: @event_in(grounds) }
  }

  if rule.starts_on.has(:closed) { return Wait { rule: rule.name, starts_on: closure_alone } }
  Wait { rule: rule.name, starts_on: rule.starts_on }
}

const closure_alone: List<Kind> = [:closed]

// A bit for each of 64 files, which is set if its dates differ. The schedules have one base, so
// only a file that's in a patch can move.
internal inline fn moved_in(current: OwnSchedule, proposed: OwnSchedule, word: Size) -> u64 {
  proved require have_one_base(current, proposed) and word * 64 < current.archive.size()
  claim every bit in 0..64 {
    has_bit(result, bit) == has_moved(current, proposed, word * 64 + bit)
  }

  (number, first) = current.archive.locate(word * 64)
  var rest = current.patched(number, first / 64) | proposed.patched(number, first / 64)
  proof only_patched_files_move(current, proposed, word, rest)
  var moved: u64 = 0
  while rest != 0 {
    invariant every bit in 0..64 {
      if has_bit(rest, bit) {
        word * 64 + bit < current.archive.size() and not has_bit(moved, bit)
      } else {
        has_bit(moved, bit) == has_moved(current, proposed, word * 64 + bit)
      }
    }

    bit = masks.first_set_bit(rest)
    (before, after) = (current.find(number, first + bit), proposed.find(number, first + bit))
    proof {
      file = word * 64 + bit
      outcome.stamps_tell_days_apart(
        before.outcome.due(),
        current.answer(file).day(),
        after.outcome.due(),
        proposed.answer(file).day(),
      )
    }

    differs = outcome.date_stamp(before.outcome.due()) != outcome.date_stamp(after.outcome.due())
    moved |= u64(differs) << bit
    rest = masks.clear_first_set_bit(rest)
  }

  moved
}

inline fn OwnSchedule.patched(self, number: Size, word: Size) -> u64 {
  claim every bit in 0..64 { has_bit(result, bit) == @is_patched(number, word * 64 + bit) }

  if @patches.get(number) is some(patch) { patch.covered.words[word] } else { 0 }
}
