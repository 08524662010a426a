// Times the package on five million made-up files, beside the plain version.

import random
import retention { Schedule }
import time { Date }
import ../tests/bank
import ../tests/plain

const file_count = 5_000_000
const batch_size = 1000
const today = Date { year: 2027, month: 1, day: 9 }

fn report(job: Str, time: Duration, result: Str) {
  each = F64(time.micros()) * 1000.0 / F64(file_count)
  Console.print(
    "{job.pad_end(10)} {"{time.ms()}".pad_start(6)} ms {each.to_fixed(1).pad_start(7)} ns a file   {result}"
  )
}

fn main() {
  // The files are made a batch at a time, as if they were being read, and that isn't timed.
  var rng = random.new(1), archive = bank.empty_archive()
  var adding = 0s, plainly = 0s, events = 0, plain_eligible = 0
  for _ in 0..file_count / batch_size {
    batch = List.filled_by(batch_size, _ => bank.file(edit rng))
    events += batch.sum(file => file.events.size)
    start = Clock.monotonic()
    for file in batch { _ = archive.add(file.class, file.events) }
    added = Clock.monotonic()
    plain_eligible += batch.count(file => {
      plain.verdict(bank.policy, file.class, file.events).date() is some(day) and day <= today
    })

    adding += added - start
    plainly += Clock.monotonic() - added
  }

  report("plain", plainly, "{plain_eligible.with_commas()} eligible")
  report("add", adding, "{events.with_commas()} events")

  var start = Clock.monotonic()
  schedule = Schedule.new(archive, bank.policy)
  report("replay", Clock.monotonic() - start, "{bank.policy.size} rules")

  start = Clock.monotonic()
  eligible = schedule.eligible(today)
  report("eligible", Clock.monotonic() - start, "{eligible.size.with_commas()} eligible")

  start = Clock.monotonic()
  comparison = schedule.compare(bank.proposal)
  report("compare", Clock.monotonic() - start, "{comparison.moves.size.with_commas()} moves")

  start = Clock.monotonic()
  var bytes = 0
  for file in 0..file_count { bytes += "{schedule.verdict(file)}".size }
  report("reasons", Clock.monotonic() - start, "{bytes.with_commas()} bytes")
}
