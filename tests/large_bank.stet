// A made-up large bank, for timing a whole run: 200 classes of which a dozen hold most files, 40
// kinds of event of its own, 3,000 legal matters, 150 rules and ten proposals. The plain
// version is slow under so many rules, so most of the files that it judges are small_bank.stet's.

import random { Rng }
import retention { Archive, Event, Kind, Period, Rule }
import time { Date }
import ./awkward { File }

const products: List<Text> = words(
  "account,loan,card,mortgage,savings,overdraft,pension,insurance,safe deposit,trade finance,"
    + "lease,brokerage,trust,payroll,merchant,guarantee,foreign exchange,bond,custody,estate"
)

const markets: List<Text> = words(
  "retail,business,private,corporate,student,offshore,charity,public sector,agricultural,staff"
)

pub const classes: List<Text> =
  List.filled_by(200, n => "{markets[n / products.size]} {products[n % products.size]}")

const common_classes = 12

pub const own_events: List<Text> = words(
  "reviewed,repaid,statement sent,address changed,payment missed,limit raised,identity checked,"
    + "renewed,fee waived,card replaced,dormant,reactivated,written off,sold,transferred,audit,"
    + "default notice,settled,matured,claim paid,fraud reported,suspicious activity report,"
    + "customer died,probate granted,power of attorney,rate changed,valuation,charge released,"
    + "tax certificate issued,subject access request,ombudsman referral,refund,merged,frozen,"
    + "unfrozen,guarantor added,guarantor released,terms accepted,consent withdrawn,scanned"
)

const parties: List<Text> = words("Ortiz v. Bank,tax inquiry,Re Hale,regulator's review,FCA,Okafor")
const matters: List<Text> = List.filled_by(3000, n => "{parties[n % parties.size]} {1000 + n}")

fn words(list: Str) -> List<Text> { list.split(',').map(word => "{word}") }

pub fn empty_archive() -> Archive { Archive.new(classes, own_events) }

pub fn file(edit rng: Rng) -> File {
  class = classes[rng.below(if rng.chance(0.85) { common_classes } else { classes.size })]
  var events = life(edit rng)
  if rng.chance(0.1) { add_holds(edit rng, edit events) }
  if rng.chance(0.005) {
    events.push(Event { on: events[events.size - 1].on, kind: :opened })
  }

  if rng.chance(0.2) { rng.shuffle(edit events) }
  File { class, events }
}

// The events from a file's opening on, in order, apart from holds.
fn life(edit rng: Rng) -> List<Event> {
  count = match rng.below(100) {
    0 => rng.between(50, 500)
    1..=12 => rng.between(7, 15)
    else => rng.between(2, 6)
  }

  closed_at = if rng.chance(0.85) { max(count - 1 - rng.below(2), 1) } else { count }
  var day = 7000 + rng.below(10_000), events = List<Event>()
  for at in 0..count {
    kind: Kind = if at == 0 {
      :opened
    } else if at == closed_at {
      :closed
    } else if at > closed_at and rng.chance(0.05) {
      :reopened
    } else if rng.chance(0.06) {
      :complaint
    } else {
      own_event(edit rng)
    }

    events.push(Event { on: Date.from_day_number(day), kind })
    day += 1 + rng.below(6000 / count)
  }

  events
}

// The first kinds in the list are the commonest.
fn own_event(edit rng: Rng) -> Kind {
  :other(own_events[rng.below(1 + rng.below(own_events.size))])
}

// Adds one to four holds. In one file of three, the first is never released.
fn add_holds(edit rng: Rng, edit events: List<Event>) {
  (first_day, first_matter) = (events[0].on.day_number() + rng.below(3000), rng.below(matters.size))
  stays_held = rng.chance(1.0 / 3.0)
  for n in 0..rng.between(1, 4) {
    name = matters[(first_matter + n * 617) % matters.size]
    placed = first_day + rng.below(900)
    events.push(Event { on: Date.from_day_number(placed), kind: :hold_placed(name) })
    if stays_held and (n == 0 or rng.chance(0.3)) { continue }
    released = Date.from_day_number(placed + 1 + rng.below(900))
    events.push(Event { on: released, kind: :hold_released(name) })
  }

  events.sort_by(event => event.on)
}

// Every class has the first two rules, and one to six of the others.
pub fn policy() -> List<Rule> {
  var rng = random.new(7)
  var rules: List<Rule> = [
    Rule { name: "Money laundering", classes, keep: :years(5) },
    Rule { name: "Claims", classes, keep: :years(6), restarts_on: [:complaint] },
  ]

  for n in 2..150 { rules.push(special_rule(edit rng, n)) }
  var next = 0
  for class in classes {
    for _ in 0..rng.between(1, 6) {
      rules[2 + next % 148].classes.push(class)
      next += 1
    }
  }

  rules
}

fn special_rule(edit rng: Rng, number: Int) -> Rule {
  keep: Period = match rng.below(10) {
    0 => :days(rng.between(90, 4000))
    1..=2 => :months(rng.between(6, 150))
    else => :years(rng.between(2, 12))
  }

  rule = Rule { name: "Records schedule {number}", classes: [], keep }
  kind = own_event(edit rng)
  match rng.below(20) {
    0 => Rule { ..rule, keep: :forever, only_if: [kind] }
    1..=6 => Rule { ..rule, starts_on: [kind], only_if: [kind] }
    7..=8 => Rule { ..rule, starts_on: [:closed, kind], is_suspended_by_holds: false }
    9..=10 => Rule { ..rule, starts_on: [:complaint], only_if: [:complaint], stops_on: [:reopened] }
    11..=14 => Rule { ..rule, restarts_on: [:complaint, kind] }
    else => rule
  }
}

// Nine that each change one to three rules, and one that changes most of them.
pub fn proposals(current: [Rule]) -> List<List<Rule>> {
  var rng = random.new(8), made = List<List<Rule>>()
  for _ in 0..9 {
    var proposal = copy current
    for _ in 0..rng.between(1, 3) { lengthen(edit proposal[rng.below(proposal.size)]) }
    made.push(proposal)
  }

  var sweeping = copy current
  for edit rule in sweeping {
    if rng.chance(0.8) { lengthen(edit rule) }
  }

  made.push(sweeping)
  made
}

fn lengthen(edit rule: Rule) {
  rule.keep = match rule.keep {
    :days(count) => :days(count + 365)
    :months(count) => :months(count + 18)
    :years(count) => :years(count + 2)
    :forever => :years(30)
  }
}
