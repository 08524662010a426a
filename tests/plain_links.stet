// The plain version of links, which searches afresh from each file. It uses the package's types and
// none of its code, and must stay so.

import retention { Keeping, Support, Verdict }
import time { Date }

// Takes each file's own verdict, and pairs of a supporter and the file that it supports.
pub fn verdicts(own: [Verdict], links: [(Int, Int)]) -> List<Verdict> {
  var direct = List.filled(own.size, List<Int>())
  for (supporter, supported) in links { direct[supporter].push(supported) }
  List.filled_by(own.size, file => verdict(own, file, others_supported(direct, file)))
}

// They're in order of number.
fn others_supported(direct: [List<Int>], file: Int) -> List<Int> {
  var found = Set.of([file]), pending: List<Int> = [file]
  while pending.pop() is some(next) {
    for other in direct[next] {
      if not found.has(other) { pending.push(other) }
      found.add(other)
    }
  }

  found.keys().filter(other => other != file).sorted()
}

fn verdict(own: [Verdict], file: Int, others: [Int]) -> Verdict {
  support = highest(own, others) else return own[file]
  if own[file] is :review(problem, _) { return :review(problem, support) }
  date = latest(others.map(other => own[other].date()) + [own[file].date()])
  if date == own[file].date() { own[file] } else { :supporting(support) }
}

fn latest(dates: [Date?]) -> Date? {
  if dates.has(none) { none } else { dates.filter_map(date => date).max() }
}

fn highest(own: [Verdict], others: [Int]) -> Support? {
  var table: List<Keeping> = [:on_hold, :in_review, :permanent, :waiting]
  if others.filter_map(other => own[other].date()).max() is some(last) { table.push(:dated(last)) }
  for why in table {
    if others.first_where(other => keeping(own[other]) == why) is some(file) {
      return Support { file, why }
    }
  }

  none
}

fn keeping(own: Verdict) -> Keeping {
  match own {
    :held(_) => :on_hold
    :review(:contradiction(found), _) if not found.holds.is_empty() => :on_hold
    :review(_, _) => :in_review
    :permanent(_) => :permanent
    :waiting(_) => :waiting
    :dispose(disposal) => :dated(disposal.on)
    :supporting(_) => panic("a file's own verdict owes nothing to links")
  }
}
