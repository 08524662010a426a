// The result of replaying an archive under a policy: a date or none for each file, and its reason.

import parallel
import time { Date }
import ./archive { Archive }
import ./block { lanes }
import ./calendar
import ./kernel { Outcomes }
import ./machine { Machine }
import ./rules { BadRule, Rule }
import ./selection { files_where }
import ./verdict { Disposal, Verdict, Wait }

// It borrows its archive. Verdicts are put together only when they're asked for, since they hold
// text.
pub type Schedule {
  archive: read Archive,
  policy: List<Rule>,
  machines: List<List<Machine>>,  // For each class.
  outcomes: List<Outcomes>,       // For each block.
}

// Replays every file's history through the policy's rules, on all cores.
pub fn Schedule.new(archive: Archive, policy: [Rule]) -> Schedule fails BadRule {
  from archive
  claim if succeeds { identical(result.archive, archive) }

  machines = machine.compile(policy, archive.known)
  outcomes = parallel.map(archive.blocks, block => {
    kernel.replay(archive.events_in(block), archive.spans_in(block), machines[block.shape.class])
  })

  Schedule { archive, policy: copy policy, machines, outcomes }
}

// The first day on which a file may be destroyed, if it has one.
pub fn Schedule.date(self, file: Size) -> Date? {
  require file < @archive.size()
  claim if result is not none { @archive.has_lane(file) }

  due = @due(file)
  if due == undated { none } else { calendar.date_of_day(due) }
}

// The numbers of the files that may be destroyed on this day, in order.
pub fn Schedule.eligible(self, on: Date) -> List<Size> {
  claim every file in result { @archive.has_lane(file) }

  today = calendar.day_of(on)
  files_where(@archive.size(), file => @due(file) <= today)
}

// This is later than any date, so a file that has it is never eligible.
const undated = kernel.past_calendar

fn Schedule.due(self, file: Size) -> u32 {
  :slot(slot) = @archive.places[file] else return undated
  due = @outcomes[slot / lanes].due[slot % lanes]
  if due == kernel.no_rule { undated } else { min(due, undated) }
}

// What may be done with a file. It prints as the reason.
pub fn Schedule.verdict(self, file: Size) -> Verdict {
  require file < @archive.size()
  claim if result is :dispose(_) { @archive.has_lane(file) }

  match @archive.places[file] {
    :slot(slot) => @verdict_in(slot)
    :held(at) => :held(@archive.open_holds[at])
    :contradictory(at) => :review(:contradiction(@archive.contradictions[at]))
  }
}

fn Schedule.verdict_in(self, slot: Size) -> Verdict {
  (block, lane) = (@archive.blocks[slot / lanes], slot % lanes)
  outcomes = @outcomes[slot / lanes]
  due = outcomes.due[lane]
  if due == kernel.no_rule { return :review(:no_rule) }
  if due == kernel.past_calendar { return :review(:past_calendar) }

  winner = @machines[block.shape.class][outcomes.winner[lane]]
  rule = @policy[winner.rule]
  if due == kernel.permanent { return :permanent(rule.name) }
  if due == kernel.waiting {
    return :waiting(Wait { rule: rule.name, starts_on: rule.starts_on })
  }

  found = kernel.explain(@archive.events_in(block), @archive.spans_in(block), winner)
  :dispose(Disposal {
    on: calendar.date_of_day(due),
    rule: rule.name,
    keep: rule.keep,
    start: @archive.event(slot, found.start[lane]),
    suspended_days: found.suspended_days[lane],
    hold_released: if found.due[lane] < due { calendar.date_of_day(due - 1) } else { none },
  })
}

// A file whose date a proposed policy would change. It has no date on a side that's none.
pub data Move { file: Size, current: Date?, proposed: Date? }

// Whether the file could go sooner, which includes getting a date when it had none.
pub fn Move.is_earlier(self) -> Bool {
  proposed = @proposed else return false
  current = @current else return true
  proposed < current
}

// The moves are in order of file. The proposed schedule has the reasons for their new dates.
pub data Comparison { proposed: Schedule, moves: List<Move> }

// Replays the same archive under a proposed policy, and finds the files whose dates would move.
pub fn Schedule.compare(self, policy: [Rule]) -> Comparison fails BadRule {
  from self
  claim if succeeds {
    every move in result.moves {
      move.current == @date(move.file)
        and move.proposed == result.proposed.date(move.file)
        and move.current != move.proposed
    }
  }

  claim if succeeds {
    every file in 0..@archive.size() {
      if @date(file) != result.proposed.date(file) {
        any move in result.moves { move.file == file }
      }
    }
  }

  proposed = Schedule.new(@archive, policy)
  moved = files_where(@archive.size(), file => @due(file) != proposed.due(file))
  moves =
    parallel.map(moved, file => Move { file, current: @date(file), proposed: proposed.date(file) })

  Comparison { proposed, moves }
}
