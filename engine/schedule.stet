// The result of replaying an archive under a policy: a date or none for each file, and its reason.

part proofs/schedule

import masks
import parallel
import time { Date, epoch_day }
import ./archive { Archive, share }
import ./bitmap { is_set }
import ./calendar
import ./history { Event, Kind }
import ./machine { Machine, is_refusal_of }
import ./model { Answer }
import ./outcome { Grounds, Outcome, Page, Patch }
import ./replay
import ./rules { BadRule, Rule }
import ./selection { files_where, map_set_bits }
import ./shelf { Shelf }
import ./verdict { Disposal, Verdict, Wait }
import ./vocabulary { Vocabulary }

// It borrows its archive. Verdicts are put together only when they're asked for, since they hold
// text.
//
// A proposal's schedule shares the base of the one that it was compared with. It has patches for
// the classes whose rules differ from the base's, and their outcomes name the rules in `proposal`.
pub type Schedule {
  internal readonly archive: read Archive,
  base: Frozen<Base>,
  proposal: List<Rule> = [],
  patches: List<Patch> = [],                        // For each shelf, or else empty.
  internal readonly policy: ProofOnly<List<Rule>>,  // The one that it was made for.
}
  claim @base.is_replay_of(@archive)
  claim if @patches.is_empty() {
    @policy == @base.policy or @base.pages.is_empty()
  } else {
    @policy == @proposal and @patches.size == @base.pages.size
  }
  claim every number, patch in @patches {
    amends(
      patch,
      shelf_at(@archive.shelves, @base.last_shelves, number),
      @proposal,
      @base.policy,
      @archive.known,
    )
  }

// What the model says of a file, from the history that it was added with and this policy alone.
internal spec fn Schedule.answer(self, file: Int) -> Answer {
  require 0 <= file < @archive.files.size

  model.answer(@policy, @archive.files[file])
}

// A replay of the whole archive.
data Base {
  last_shelves: List<Shelf>,  // These follow the archive's own.
  policy: List<Rule>,
  rules_by_class: List<List<u32>>,  // Their positions in the policy.
  pages: List<Page>,                // For each shelf.
}

// Replays every file's history through the policy's rules, on all cores.
pub fn Schedule.new(archive: Archive, policy: [Rule]) -> Schedule fails BadRule {
  from archive
  claim succeeds == archive.accepts(policy)
  claim if fails refusal { is_refusal_of(refusal, policy, archive.known) }
  claim if succeeds {
    identical(result.archive, archive) and result.policy == policy
  }

  machines = machine.compile(policy, archive.known)
  last_shelves = archive.last_shelves()
  pages = parallel.filled_by(archive.shelves.size + last_shelves.size, number => {
    replay.page_for(
      shelf_at(archive.shelves, last_shelves, number),
      machines,
      policy,
      archive.known,
    )
  })

  rules_by_class = machines.map(list => list.map(each => each.rule))
  Schedule {
    archive,
    base: Frozen.of(Base { last_shelves, policy: copy policy, rules_by_class, pages }),
    policy: proof_only(policy),
  }
}

// The schedule under another policy. Only the classes whose rules differ are replayed.
fn Schedule.under(self, policy: [Rule]) -> Schedule fails BadRule {
  from self
  claim succeeds == @archive.accepts(policy)
  claim if fails refusal { is_refusal_of(refusal, policy, @archive.known) }
  claim if succeeds {
    identical(result.archive, @archive)
      and identical(result.base, @base)
      and result.policy == policy
  }

  machines = machine.compile(policy, @archive.known)
  is_changed =
    List.filled_by(machines.size, class => not @base.has_rules(class, machines[class], policy))
  patches = parallel.filled_by(@base.pages.size, number => {
    replay.patch_for(@shelf(number), machines, is_changed, policy, @archive.known)
  })

  prove every number, patch in patches {
    amends(patch, @shelf(number), policy, @base.policy, @archive.known)
  } by {
    patch_amends(patch, @shelf(number), policy, machines, is_changed, @base, @archive.known)
  }

  Schedule {
    archive: @archive,
    base: @base,
    proposal: copy policy,
    patches,
    policy: proof_only(policy),
  }
}

// Whether a class has the rules that these machines were compiled from, in the same order.
fn Base.has_rules(self, class: Size, machines: [Machine], policy: [Rule]) -> Bool {
  claim if result { @has_same_terms(class, machines, policy) }

  own = @rules_by_class[class]
  if own.size != machines.size { return false }
  for at, each in machines {
    if not @policy[own[at]].has_same_terms(policy[each.rule]) { return false }
  }

  true
}

fn shelf_at(first: [Shelf], last: [Shelf], number: Size) -> read Shelf {
  from first, last

  if number < first.size { first[number] } else { last[number - first.size] }
}

fn Schedule.shelf(self, number: Size) -> read Shelf {
  from self

  shelf_at(@archive.shelves, @base.last_shelves, number)
}

// A file's outcome, with the lists that it refers to.
data Found { outcome: Outcome, grounds: [Grounds], policy: [Rule] }

inline fn Schedule.find(self, number: Size, position: Size) -> Found {
  from self
  spec file = (number << @archive.shelf_bits) + position
  claim if position < 1 << @archive.shelf_bits and file < @archive.size() {
    result.gives(@answer(file), @shelf(number), @archive.known)
  } by {
    outcome_is_found(self, number, position)
  }

  if @patches.get(number) is some(patch) and patch.covered.has(position) {
    page = patch.page
    return Found {
      outcome: page.outcomes[patch.covered.rank(position)],
      grounds: page.grounds,
      policy: @proposal,
    }
  }

  page = @base.pages[number]
  Found { outcome: page.outcomes[position], grounds: page.grounds, policy: @base.policy }
}

inline fn Schedule.outcome(self, file: Size) -> Outcome {
  require file < @archive.size()
  claim never panics
  claim outcome.is_due_for(result.due(), @answer(file))

  (number, position) = @archive.locate(file)
  proof outcome_is_found(self, number, position)
  proof if @patches.get(number) is some(patch) {
    bitmap.rank_in_word(patch.covered.words, position / 64, position % 64)
  }

  @find(number, position).outcome
}

inline fn date_in(found: Outcome) -> Date? {
  if found.due() < outcome.past_calendar { calendar.date_of_stamp(found.due()) } else { none }
}

// The first day on which a file may be destroyed, if it has one.
pub fn Schedule.date(self, file: Size) -> Date? {
  require file < @archive.size()
  claim model.day_of(result) == @answer(file).day()

  date_in(@outcome(file))
}

// The numbers of the files that may be destroyed on this day, in order.
pub fn Schedule.eligible(self, on: Date) -> List<Size> {
  // It lists just the files whose dates have come, and each of them once.
  claim every file in result { file < @archive.size() }
  claim every file in 0..@archive.size() {
    result.has(file) == (@answer(file).day() is some(day) and day <= epoch_day(on))
  }

  claim every j in 0..result.size {
    every i in 0..j { result[i] < result[j] }
  }

  proof outcome.dates_come_in_order(on)
  today = calendar.stamp_of(on)

  files_where(@archive.size(), file => @outcome(file).due() <= today)
}

// What may be done with a file. It prints as the reason.
//
// This is inline, and takes each text from where it's stored, so that the compiler can leave out
// the copies for a caller that only prints it.
pub inline fn Schedule.verdict(self, file: Size) -> Verdict {
  require file < @archive.size()
  claim model.answer_in(result) == @answer(file)

  (number, position) = @archive.locate(file)
  found = @find(number, position)
  due = found.outcome.due()
  if due >= outcome.past_calendar { return @verdict_without_date(number, found) }
  grounds = found.outcome.grounds(found.grounds)
  (on, rule) = (calendar.date_of_stamp(due), found.policy[grounds.rule])
  proof time.date_round_trip_from_day(epoch_day(on) - 1)
  :dispose(Disposal {
    on,
    rule: rule.name,
    keep: rule.keep,
    start: @event_in(grounds),
    suspended_days: grounds.suspended_days,
    hold_released: if grounds.is_outlasted { on.plus_days(-1) } else { none },
  })
}

inline fn Schedule.event_in(self, grounds: Grounds) -> Event {
  Event {
    on: calendar.date_of_stamp(grounds.event_stamp),
    kind: @archive.known.kinds[grounds.event_kind - 1],
  }
}

inline fn Schedule.verdict_without_date(self, number: Size, found: Found) -> Verdict {
  due = found.outcome.due()
  if due == outcome.waiting or due == outcome.permanent {
    grounds = found.outcome.grounds(found.grounds)
    rule = found.policy[grounds.rule]
    if due == outcome.permanent { return :permanent(rule.name) }
    return :waiting(@wait_under(rule, grounds))
  }

  if due == outcome.no_rule { return :review(:no_rule) }
  if due == outcome.past_calendar { return :review(:past_calendar) }
  (files, at) = (@shelf(number), found.outcome.position())
  if due == outcome.held {
    files.prefetch_holds_after(at)
    return :held(files.held[at].holds)
  }

  :review(:contradiction(files.contradictory[at].found))
}

// Each branch names a whole stored list. One that was chosen or built first would have to be
// copied.
inline fn Schedule.wait_under(self, rule: Rule, grounds: Grounds) -> Wait {
  if grounds.event_kind != 0 {
    return Wait { rule: rule.name, starts_on: rule.starts_on, stopped_by: @event_in(grounds) }
  }

  if rule.starts_on.has(:closed) { return Wait { rule: rule.name, starts_on: closure_alone } }
  Wait { rule: rule.name, starts_on: rule.starts_on }
}

const closure_alone: List<Kind> = [:closed]

// A file whose date a proposed policy would change. It has no date on a side that's none.
pub data Move { file: Size, current: Date?, proposed: Date? }

// Whether the file could go sooner, which includes getting a date when it had none.
pub fn Move.is_earlier(self) -> Bool {
  claim result == any day: Date { has_come(@proposed, day) and not has_come(@current, day) }

  proposed = @proposed else return false
  current = @current else return true
  proposed < current
}

spec fn has_come(date: Date?, today: Date) -> Bool { date is some(day) and day <= today }

// The moves are in order of file. The proposed schedule has the reasons for their new dates.
pub data Comparison { proposed: Schedule, moves: List<Move> }

// Replays the same archive under a proposed policy, and finds the files whose dates would move.
pub fn Schedule.compare(self, policy: [Rule]) -> Comparison fails BadRule {
  from self
  claim succeeds == @archive.accepts(policy)
  claim if fails refusal { is_refusal_of(refusal, policy, @archive.known) }
  claim if succeeds {
    identical(result.proposed.archive, @archive) and result.proposed.policy == policy
  }

  // It lists just the files whose dates differ, with those dates, and each of them once.
  claim if succeeds {
    every move in result.moves {
      move.file < @archive.size()
        and model.day_of(move.current) == @answer(move.file).day()
        and model.day_of(move.proposed) == result.proposed.answer(move.file).day()
        and move.current != move.proposed
    }
  }

  claim if succeeds {
    every file in 0..@archive.size() {
      if @answer(file).day() != result.proposed.answer(file).day() {
        any move in result.moves { move.file == file }
      }
    }
  }

  claim if succeeds {
    every j in 0..result.moves.size {
      every i in 0..j { result.moves[i].file < result.moves[j].file }
    }
  }

  proposed = @under(policy)
  moved = parallel.filled_by(@archive.size().ceil_div(64), word => moved_in(self, proposed, word))
  prove every file in 0..moved.size * 64 { is_set(moved, file) == has_moved(self, proposed, file) }
  proof bitmap.members_are_complete(moved)
  moves = map_set_bits(moved, Move { file: 0, current: none, proposed: none }, file => {
    Move { file, current: date_in(@outcome(file)), proposed: date_in(proposed.outcome(file)) }
  })

  Comparison { proposed, moves }
}

// A bit for each of 64 files, which is set if its dates differ. The schedules have one base, so
// only a file that's in a patch can move.
inline fn moved_in(current: Schedule, proposed: Schedule, word: Size) -> u64 {
  proved require have_one_base(current, proposed) and word * 64 < current.archive.size()
  claim every bit in 0..64 {
    has_bit(result, bit) == has_moved(current, proposed, word * 64 + bit)
  }

  (number, first) = current.archive.locate(word * 64)
  var rest = current.patched(number, first / 64) | proposed.patched(number, first / 64)
  proof only_patched_files_move(current, proposed, word, rest)
  var moved: u64 = 0
  while rest != 0 {
    invariant every bit in 0..64 {
      if has_bit(rest, bit) {
        word * 64 + bit < current.archive.size() and not has_bit(moved, bit)
      } else {
        has_bit(moved, bit) == has_moved(current, proposed, word * 64 + bit)
      }
    }

    bit = masks.first_set_bit(rest)
    (before, after) = (current.find(number, first + bit), proposed.find(number, first + bit))
    proof {
      file = word * 64 + bit
      outcome.stamps_tell_days_apart(
        before.outcome,
        current.answer(file),
        after.outcome,
        proposed.answer(file),
      )
    }

    moved |= u64(before.outcome.date_stamp() != after.outcome.date_stamp()) << bit
    rest = masks.clear_first_set_bit(rest)
  }

  moved
}

inline fn Schedule.patched(self, number: Size, word: Size) -> u64 {
  claim every bit in 0..64 { has_bit(result, bit) == @is_patched(number, word * 64 + bit) }

  if @patches.get(number) is some(patch) { patch.covered.words[word] } else { 0 }
}
