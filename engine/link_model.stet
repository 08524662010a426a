// What links mean, given each file's own answer. The engine is proved to give these findings. None
// of it runs, and it must never call the engine's code, or one slip would change both.

part proofs/link_model

import time { epoch_day }
import ./links { Link }
import ./model { Answer, past_calendar }
import ./verdict { Keeping, Verdict }

pub spec data Steps { count: Int }

pub spec fn leads_within(links: [Link], file: Int, other: Int, steps: Int) -> Bool {
  decreases steps

  if file == other { return true }
  if steps <= 0 { return false }
  any link in links {
    link.supporter == file and leads_within(links, link.supported, other, steps - 1)
  }
}

// Whether they're one file, or a chain of links leads from the first to the second.
pub spec fn leads_to(links: [Link], file: Int, other: Int) -> Bool {
  opaque
  any steps: Steps { leads_within(links, file, other, steps.count) }
}

pub spec fn supports(links: [Link], file: Int, other: Int) -> Bool {
  file != other and leads_to(links, file, other)
}

// Whether `others` has each link from a file, and from the files that it supports.
pub spec fn are_kept_from(file: Int, links: [Link], others: [Link]) -> Bool {
  every link in links {
    if leads_to(links, file, link.supporter) { others.has(link) }
  }
}

pub spec fn is_review(own: Answer) -> Bool {
  own is :contradictory(_, _, _) | :no_rule | :past_calendar
}

// All that's in a Keeping.
pub spec type Why = on_hold | in_review | permanent | waiting | dated(Int)

pub spec fn why(own: Answer) -> Why {
  match own {
    :held(_) => :on_hold
    :contradictory(_, _, holds) if not holds.is_empty() => :on_hold
    :contradictory(_, _, _) | :no_rule | :past_calendar => :in_review
    :permanent(_) => :permanent
    :waiting(_, _, _) => :waiting
    :dispose(day, _, _) => :dated(day)
  }
}

// The more that a file matters to those that support it, the greater this is.
pub spec fn height(own: Answer) -> Int {
  match why(own) {
    :on_hold => past_calendar + 3
    :in_review => past_calendar + 2
    :permanent => past_calendar + 1
    :waiting => past_calendar
    :dated(day) => day
  }
}

// The highest of the other files that a file supports, and the first of them if there's a tie.
pub spec fn highest(own: [Answer], links: [Link], file: Int) -> Int? {
  claim if result is some(best) {
    is_highest(best, own, links, file)
  } else {
    every other in 0..own.size { not supports(links, file, other) }
  }

  last = own.last() else return none
  earlier = highest(own[..own.size - 1], links, file)
  if not supports(links, file, own.size - 1) { return earlier }
  if earlier is some(best) and height(own[best]) >= height(last) { best } else { own.size - 1 }
}

pub spec fn is_highest(best: Int, own: [Answer], links: [Link], file: Int) -> Bool {
  0 <= best < own.size and supports(links, file, best) and every other in 0..own.size {
    if supports(links, file, other) { height(own[other]) + Int(other < best) <= height(own[best]) }
  }
}

// All that's in a Verdict. The numbers are of the files that it names.
pub spec type Finding = own(Answer) | supporting(Int, Why) | review(Answer, Int, Why)

pub spec fn finding(own: [Answer], links: [Link], file: Int) -> Finding {
  require 0 <= file < own.size

  named = highest(own, links, file) else return :own(own[file])
  if is_review(own[file]) { return :review(own[file], named, why(own[named])) }
  if own[file].day() is some(day) and day < height(own[named]) {
    return :supporting(named, why(own[named]))
  }

  :own(own[file])
}

// The first day on which the file may be destroyed.
pub spec fn Finding.day(self) -> Int? {
  match self {
    :own(answer) => answer.day()
    :supporting(_, :dated(day)) => day
    :supporting(_, _) | :review(_, _, _) => none
  }
}

pub spec fn why_in(keeping: Keeping) -> Why {
  match keeping {
    :on_hold => :on_hold
    :in_review => :in_review
    :permanent => :permanent
    :waiting => :waiting
    :dated(on) => :dated(epoch_day(on))
  }
}

pub spec fn finding_in(verdict: Verdict) -> Finding? {
  match verdict {
    :supporting(support) => :supporting(support.file, why_in(support.why))
    :review(_, some(support)) =>
      :review(try model.answer_in(verdict), support.file, why_in(support.why))
    else => :own(try model.answer_in(verdict))
  }
}
