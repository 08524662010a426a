// A made-up small bank, with four classes, four rules and short histories. It's for jobs that
// large_bank.stet would make too slow: the plain version can judge millions of these files, and
// bench/unusual.stet can set up thousands of these archives.

import random { Rng }
import retention { Archive, Event, Kind, Rule }
import time { Date }
import ./awkward { File }

const classes: List<Text> = ["account", "loan", "card", "mortgage"]

pub const policy: List<Rule> = [
  Rule { name: "Money laundering", classes, keep: :years(5) },
  Rule { name: "Claims", classes, keep: :years(6), restarts_on: [:complaint] },
  Rule {
    name: "Complaints",
    classes,
    keep: :years(3),
    starts_on: [:complaint],
    only_if: [:complaint],
    is_suspended_by_holds: false,
  },
  Rule { name: "Deeds", classes: ["mortgage"], keep: :years(12), starts_on: [:other("repaid")] },
]

pub const proposal: List<Rule> = policy[..3] + [Rule { ..policy[3], keep: :years(15) }]

pub fn empty_archive() -> Archive { Archive.new(classes, ["repaid", "reviewed"]) }

pub fn file(edit rng: Rng) -> File {
  class = classes[rng.below(classes.size)]
  var kinds: List<Kind> = [:opened]
  while rng.chance(0.6) { kinds.push(:other("reviewed")) }
  if rng.chance(0.85) {
    if class == "loan" or class == "mortgage" { kinds.push(:other("repaid")) }
    kinds.push(:closed)
    while rng.chance(0.05) { kinds.extend([:reopened, :closed]) }
  }

  while rng.chance(0.1) { kinds.push(:complaint) }
  while rng.chance(0.06) {
    name = "case {rng.below(5000)}"
    kinds.push(:hold_placed(name))
    if rng.chance(0.7) { kinds.push(:hold_released(name)) }
  }

  if rng.chance(0.002) { kinds.push(:opened) }

  var day = 7000 + rng.below(10_000), events = List<Event>()
  for kind in take kinds {
    events.push(Event { on: Date.from_day_number(day), kind })
    day += rng.below(900)
  }

  File { class, events }
}
