// The result of replaying an archive under a policy: a date or none for each file, and its reason.
// Each file is judged alone, and is then kept for as long as the files that it supports.

part proofs/schedule

import parallel
import time { Date, epoch_day }
import ./archive { Archive }
import ./bitmap { is_set }
import ./calendar { Stamp }
import ./heights { Height, heights_come_in_order, is_height_for }
import ./link_model { Finding }
import ./machine { is_refusal_of }
import ./model { Answer }
import ./network {
  Candidate, Network, height_at, height_in, candidate_for, no_candidate, node_at, node_in,
}
import ./outcome
import ./own_schedule { OwnSchedule }
import ./rules { BadRule, Rule }
import ./selection { files_where, map_set_bits }
import ./verdict { Support, Verdict }

// It borrows its archive. A proposal's schedule shares the network of the one that it was compared
// with.
pub type Schedule {
  internal readonly archive: read Archive,
  internal readonly policy: ProofOnly<List<Rule>>,  // The one that it was made for.
  own: OwnSchedule,
  network: Frozen<Network>,
  highest: List<Candidate>,  // For each node, the highest of the others that it supports.
}
  claim identical(@own.archive, @archive) and @own.policy == @policy
  claim @policy.all(rule => model.is_well_formed(rule))
  claim is_network_of(@network, @archive) and @highest.size == @network.files.size
  claim every node, file in @network.files {
    is_candidate_for(@highest[node], file, model.answers(@policy, @archive.files), @network)
  }

// What the model says of each file, from the history that it was added with and this policy alone.
internal spec fn Schedule.own_answers(self) -> List<Answer> {
  model.answers(@policy, @archive.files)
}

// What the model then makes of a file's links.
internal spec fn Schedule.finding(self, file: Int) -> Finding {
  require 0 <= file < @archive.files.size

  link_model.finding(@own_answers(), @archive.links, file)
}

// Replays every file's history through the policy's rules, on all cores.
pub fn Schedule.new(archive: Archive, policy: [Rule]) -> Schedule fails BadRule {
  from archive
  claim succeeds == archive.accepts(policy)
  claim if fails refusal { is_refusal_of(refusal, policy, archive.known) }
  claim if succeeds {
    identical(result.archive, archive) and result.policy == policy
  }

  own = OwnSchedule.new(archive, policy)
  Schedule.of(own, Frozen.of(Network.new(archive.links, archive.size())))
}

fn Schedule.of(take own: OwnSchedule, take network: Frozen<Network>) -> Schedule {
  proved require is_network_of(network, own.archive) and own.archive.accepts(own.policy)
  claim identical(result.own, own) and identical(result.network, network)

  prove every rule in own.policy { model.is_well_formed(rule) } by {
    unfold machine.is_usable(rule, own.archive.known)
  }

  heights = parallel.map(network.files, file => own.height(file))
  highest = network.highest_supported(heights)
  spec answers = model.answers(own.policy, own.archive.files)
  prove are_heights_for(heights, answers, network)
  prove every node, file in network.files {
    is_candidate_for(highest[node], file, answers, network)
  } by {
    highest_candidate_is_for_the_highest_file(highest[node], node, heights, own, network)
  }

  Schedule { archive: own.archive, policy: own.policy, own, network, highest }
}

inline fn Schedule.highest_for(self, file: Size) -> Candidate? {
  claim result != no_candidate
    and is_candidate_for(result else no_candidate, file, @own_answers(), @network)

  candidate = @highest[try @network.node_of(file)]
  if candidate == no_candidate { none } else { candidate }
}

// The stamp of a file's date, or else one that's past the calendar.
inline fn Schedule.due(self, file: Size) -> Stamp {
  require file < @archive.size()
  claim outcome.is_due_on(result, @finding(file).day())

  own = @own.outcome(file).due()
  height = height_in(@highest_for(file) else return own)
  proof stamps_decide(self, file, own, height)
  height.passed_to(own)
}

inline fn date_at(due: Stamp) -> Date? {
  if due < outcome.past_calendar { calendar.date_of_stamp(due) } else { none }
}

// The first day on which a file may be destroyed, if it has one.
pub fn Schedule.date(self, file: Size) -> Date? {
  require file < @archive.size()
  claim model.day_of(result) == @finding(file).day()

  date_at(@due(file))
}

// The numbers of the files that may be destroyed on this day, in order.
pub fn Schedule.eligible(self, on: Date) -> List<Size> {
  // It lists just the files whose dates have come, and each of them once.
  claim every file in result { file < @archive.size() }
  claim every file in 0..@archive.size() {
    result.has(file) == (@finding(file).day() is some(day) and day <= epoch_day(on))
  }

  claim every j in 0..result.size {
    every i in 0..j { result[i] < result[j] }
  }

  proof outcome.dates_come_in_order(on)
  today = calendar.stamp_of(on)

  files_where(@archive.size(), file => @due(file) <= today)
}

// What may be done with a file. It prints as the reason.
pub inline fn Schedule.verdict(self, file: Size) -> Verdict {
  require file < @archive.size()
  claim link_model.finding_in(result) == @finding(file)

  support = @support_in_reason(file) else return @own.verdict(file)
  match @own.verdict(file) {
    :review(problem, _) => :review(problem, support)
    else => :supporting(support)
  }
}

// The verdict that a file would have if it had no links.
pub inline fn Schedule.own_verdict(self, file: Size) -> Verdict {
  require file < @archive.size()
  claim link_model.finding_in(result) == :own(@own_answers()[file])

  @own.verdict(file)
}

// A reason names a supported file if that changes its date, or if it's in review.
inline fn Schedule.support_in_reason(self, file: Size) -> Support? {
  require file < @archive.size()

  spec answer = @own_answers()[file]
  claim @finding(file)
    == if result is some(support) {
      why = link_model.why_in(support.why)
      if link_model.is_review(answer) {
        :review(answer, support.file, why)
      } else {
        :supporting(support.file, why)
      }
    } else {
      :own(answer)
    }

  candidate = try @highest_for(file)
  (own, height) = (@own.outcome(file).due(), height_in(candidate))
  proof stamps_decide(self, file, own, height)
  if not height.delays(own) and not outcome.is_review(own) { return none }
  Support { file: @network.files[node_in(candidate)], why: height.keeping() }
}

// A file whose date a proposed policy would change. It has no date on a side that's none.
pub data Move { file: Size, current: Date?, proposed: Date? }

// Whether the file could go sooner, which includes getting a date when it had none.
pub fn Move.is_earlier(self) -> Bool {
  claim result == any day: Date { has_come(@proposed, day) and not has_come(@current, day) }

  proposed = @proposed else return false
  current = @current else return true
  proposed < current
}

spec fn has_come(date: Date?, today: Date) -> Bool { date is some(day) and day <= today }

// The moves are in order of file. The proposed schedule has the reasons for their new dates.
pub data Comparison { proposed: Schedule, moves: List<Move> }

// Replays the same archive under a proposed policy, and finds the files whose dates would move.
pub fn Schedule.compare(self, policy: [Rule]) -> Comparison fails BadRule {
  from self
  claim succeeds == @archive.accepts(policy)
  claim if fails refusal { is_refusal_of(refusal, policy, @archive.known) }
  claim if succeeds {
    identical(result.proposed.archive, @archive) and result.proposed.policy == policy
  }

  // It lists just the files whose dates differ, with those dates, and each of them once.
  claim if succeeds {
    every move in result.moves {
      move.file < @archive.size()
        and model.day_of(move.current) == @finding(move.file).day()
        and model.day_of(move.proposed) == result.proposed.finding(move.file).day()
        and move.current != move.proposed
    }
  }

  claim if succeeds {
    every file in 0..@archive.size() {
      if @finding(file).day() != result.proposed.finding(file).day() {
        any move in result.moves { move.file == file }
      }
    }
  }

  claim if succeeds {
    every j in 0..result.moves.size {
      every i in 0..j { result.moves[i].file < result.moves[j].file }
    }
  }

  proposed = Schedule.of(@own.under(policy), @network)
  moved = parallel.filled_by(@archive.size().ceil_div(64), word => moved_in(self, proposed, word))
  prove every file in 0..moved.size * 64 { is_set(moved, file) == has_moved(self, proposed, file) }
  proof bitmap.members_are_complete(moved)
  moves = map_set_bits(moved, Move { file: 0, current: none, proposed: none }, file => {
    Move { file, current: date_at(@due(file)), proposed: date_at(proposed.due(file)) }
  })

  Comparison { proposed, moves }
}

// A bit for each of 64 files, which is set if its dates differ. A link can move a file whose rules
// haven't changed, or keep one still whose rules have.
inline fn moved_in(current: Schedule, proposed: Schedule, word: Size) -> u64 {
  proved require own_schedule.have_one_base(current.own, proposed.own)
  proved require identical(current.network, proposed.network) and word * 64 < current.archive.size()
  claim every bit in 0..64 {
    has_bit(result, bit) == has_moved(current, proposed, word * 64 + bit)
  }

  if not current.network.has_any_in(word) {
    prove every file in word * 64..word * 64 + 64 {
      has_moved(current, proposed, file) == own_schedule.has_moved(current.own, proposed.own, file)
    } by {
      file_without_links_moves_alone(current, proposed, file)
    }

    return own_schedule.moved_in(current.own, proposed.own, word)
  }

  var moved: u64 = 0
  for bit in 0..min(64, current.archive.size() - word * 64) {
    invariant every each in 0..64 {
      has_bit(moved, each) == (each < bit and has_moved(current, proposed, word * 64 + each))
    }

    moved |= u64(differ_on(current, proposed, word * 64 + bit)) << bit
  }

  moved
}

inline fn differ_on(current: Schedule, proposed: Schedule, file: Size) -> Bool {
  claim result == has_moved(current, proposed, file)

  (before, after) = (current.due(file), proposed.due(file))
  outcome.date_stamp(before) != outcome.date_stamp(after)
}
