// Times a large bank's whole run. The reasons go to standard output, and the times to standard
// error. An argument sets the number of files, and a second the number of links.

import random
import retention { Archive, Schedule }
import time { Date }
import ../tests/large_bank

const batch_size = 1000
const today = Date { year: 2027, month: 1, day: 9 }

type Times { total: Duration = 0s }

fn Times.report(edit self, job: LogLine, time: Duration, count: Int, things: LogLine) {
  @total += time
  Log.line("{job}: {time.ms()} ms for {count} {things}")
}

// The files are made a batch at a time, as if they were being read, and that isn't timed.
fn add_files(count: Int, edit times: Times) -> Archive {
  var rng = random.new(1), archive = large_bank.empty_archive(), adding = 0s, events = 0
  while archive.size() < count {
    batch = List.filled_by(min(batch_size, count - archive.size()), _ => large_bank.file(edit rng))
    start = Clock.monotonic()
    for file in batch { _ = archive.add(file.class, file.events) }
    adding += Clock.monotonic() - start

    // This is the batch's last use, so it comes after the clock, or freeing it would be timed.
    events += batch.sum(file => file.events.size)
  }

  times.report("add", adding, events, "events")
  archive
}

// Each joins two files that are chosen at random, which is the worst case for the caches.
fn add_links(count: Int, edit archive: Archive, edit times: Times) {
  var rng = random.new(2)
  start = Clock.monotonic()
  for _ in 0..count {
    archive.link(rng.below(archive.size()), rng.below(archive.size()))
  }

  times.report("link", Clock.monotonic() - start, count, "links")
}

fn main() {
  count = Env.args().first()?.to_int() else 10_000_000
  policy = large_bank.policy()
  var times = Times {}
  var archive = add_files(count, edit times)
  if Env.args().get(1)?.to_int() is some(links) { add_links(links, edit archive, edit times) }

  var start = Clock.monotonic()
  schedule = Schedule.new(archive, policy)
  times.report("replay", Clock.monotonic() - start, policy.size, "rules")

  start = Clock.monotonic()
  eligible = schedule.eligible(today).size
  times.report("eligible", Clock.monotonic() - start, eligible, "files")

  start = Clock.monotonic()
  for file in 0..count { Console.print("{schedule.verdict(file)}") }
  times.report("reasons", Clock.monotonic() - start, count, "files")

  var comparing = 0s, explaining = 0s, moves = 0
  for proposal in large_bank.proposals(policy) {
    start = Clock.monotonic()
    comparison = schedule.compare(proposal)
    compared = Clock.monotonic()
    for move in comparison.moves { Console.print("{comparison.proposed.verdict(move.file)}") }
    comparing += compared - start
    explaining += Clock.monotonic() - compared
    moves += comparison.moves.size
  }

  times.report("compare", comparing, 10, "proposals")
  times.report("new reasons", explaining, moves, "moves")
  Log.line("in all: {times.total.ms()} ms")
}
