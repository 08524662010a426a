// The result of replaying an archive under a policy: a date or none for each file, and its reason.

import parallel
import time { Date, epoch_day }
import ./archive { Archive }
import ./bitmap { is_set }
import ./calendar
import ./machine { is_refusal_of }
import ./model { Answer }
import ./outcome { Outcome }
import ./own_schedule { OwnSchedule, has_moved, moved_in }
import ./rules { BadRule, Rule }
import ./selection { files_where, map_set_bits }
import ./verdict { Verdict }

// It borrows its archive.
pub type Schedule {
  internal readonly archive: read Archive,
  internal readonly policy: ProofOnly<List<Rule>>,  // The one that it was made for.
  own: OwnSchedule,
}
  claim identical(@own.archive, @archive) and @own.policy == @policy

// What the model says of a file, from the history that it was added with and this policy alone.
internal spec fn Schedule.answer(self, file: Int) -> Answer {
  require 0 <= file < @archive.files.size

  model.answer(@policy, @archive.files[file])
}

// Replays every file's history through the policy's rules, on all cores.
pub fn Schedule.new(archive: Archive, policy: [Rule]) -> Schedule fails BadRule {
  from archive
  claim succeeds == archive.accepts(policy)
  claim if fails refusal { is_refusal_of(refusal, policy, archive.known) }
  claim if succeeds {
    identical(result.archive, archive) and result.policy == policy
  }

  Schedule.of(OwnSchedule.new(archive, policy))
}

fn Schedule.of(take own: OwnSchedule) -> Schedule {
  Schedule { archive: own.archive, policy: own.policy, own }
}

inline fn date_in(found: Outcome) -> Date? {
  if found.due() < outcome.past_calendar { calendar.date_of_stamp(found.due()) } else { none }
}

// The first day on which a file may be destroyed, if it has one.
pub fn Schedule.date(self, file: Size) -> Date? {
  require file < @archive.size()
  claim model.day_of(result) == @answer(file).day()

  date_in(@own.outcome(file))
}

// The numbers of the files that may be destroyed on this day, in order.
pub fn Schedule.eligible(self, on: Date) -> List<Size> {
  // It lists just the files whose dates have come, and each of them once.
  claim every file in result { file < @archive.size() }
  claim every file in 0..@archive.size() {
    result.has(file) == (@answer(file).day() is some(day) and day <= epoch_day(on))
  }

  claim every j in 0..result.size {
    every i in 0..j { result[i] < result[j] }
  }

  proof outcome.dates_come_in_order(on)
  today = calendar.stamp_of(on)

  files_where(@archive.size(), file => @own.outcome(file).due() <= today)
}

// What may be done with a file. It prints as the reason.
pub inline fn Schedule.verdict(self, file: Size) -> Verdict {
  require file < @archive.size()
  claim model.answer_in(result) == @answer(file)

  @own.verdict(file)
}

// A file whose date a proposed policy would change. It has no date on a side that's none.
pub data Move { file: Size, current: Date?, proposed: Date? }

// Whether the file could go sooner, which includes getting a date when it had none.
pub fn Move.is_earlier(self) -> Bool {
  claim result == any day: Date { has_come(@proposed, day) and not has_come(@current, day) }

  proposed = @proposed else return false
  current = @current else return true
  proposed < current
}

spec fn has_come(date: Date?, today: Date) -> Bool { date is some(day) and day <= today }

// The moves are in order of file. The proposed schedule has the reasons for their new dates.
pub data Comparison { proposed: Schedule, moves: List<Move> }

// Replays the same archive under a proposed policy, and finds the files whose dates would move.
pub fn Schedule.compare(self, policy: [Rule]) -> Comparison fails BadRule {
  from self
  claim succeeds == @archive.accepts(policy)
  claim if fails refusal { is_refusal_of(refusal, policy, @archive.known) }
  claim if succeeds {
    identical(result.proposed.archive, @archive) and result.proposed.policy == policy
  }

  // It lists just the files whose dates differ, with those dates, and each of them once.
  claim if succeeds {
    every move in result.moves {
      move.file < @archive.size()
        and model.day_of(move.current) == @answer(move.file).day()
        and model.day_of(move.proposed) == result.proposed.answer(move.file).day()
        and move.current != move.proposed
    }
  }

  claim if succeeds {
    every file in 0..@archive.size() {
      if @answer(file).day() != result.proposed.answer(file).day() {
        any move in result.moves { move.file == file }
      }
    }
  }

  claim if succeeds {
    every j in 0..result.moves.size {
      every i in 0..j { result.moves[i].file < result.moves[j].file }
    }
  }

  proposed = Schedule.of(@own.under(policy))
  moved =
    parallel.filled_by(@archive.size().ceil_div(64), word => moved_in(@own, proposed.own, word))
  prove every file in 0..moved.size * 64 {
    is_set(moved, file) == has_moved(@own, proposed.own, file)
  }

  proof bitmap.members_are_complete(moved)
  moves = map_set_bits(moved, Move { file: 0, current: none, proposed: none }, file => {
    Move {
      file,
      current: date_in(@own.outcome(file)),
      proposed: date_in(proposed.own.outcome(file)),
    }
  })

  Comparison { proposed, moves }
}
