// Compiles rules into state machines that a vector lane can run with one lookup and one shift.
//
// A machine has four states, made of the bits `applies` and `running`. For each kind of event it
// has a word of four bytes, one for each state, and a state's number is the shift that reaches its
// byte. That byte holds the next state, and the bit `starts` if the period now runs from this
// event.

import ./calendar { Days, Length, Months }
import ./history { Kind }
import ./rules { BadRule, Flaw, Period, Rule }
import ./vocabulary { UnknownName, Vocabulary }

internal const starts: u32 = 1
internal const applies: u32 = 8
internal const running: u32 = 16
internal const state_bits: u32 = applies | running

internal data Machine {
  rule: u32,  // Its position in the policy.
  first_state: u32,
  steps: Frozen<List<u32>>,  // The word for each lane code. The rule's classes all share it.
  length: Length?,           // This is none for a rule that keeps a file forever.
  is_suspended_by_holds: Bool,
}

// Returns the machines for each class, in the policy's order.
internal fn compile(policy: [Rule], known: Vocabulary) -> List<List<Machine>> fails BadRule {
  var by_class = List.filled(known.class_count(), List<Machine>())
  for position, rule in policy {
    {
      machine = machine_for(rule, position, known)
      for class in rule.classes { by_class[known.class_code(class)].push(machine) }
    } catch e {
      flaw: Flaw = match e {
        Flaw(found) => found
        UnknownName(name) => :unknown(name)
      }

      fail BadRule { rule: rule.name, flaw }
    }
  }

  by_class
}

fn machine_for(rule: Rule, position: Size, known: Vocabulary) -> Machine {
  // An empty list could be meant as "all of them", and the rule would then keep nothing.
  if rule.classes.is_empty() { fail Flaw.no_classes }
  if rule.starts_on.is_empty() { fail Flaw.no_start }
  for kind in rule.starts_on + rule.restarts_on + rule.stops_on + rule.only_if {
    if known.kind_code(kind) is none { fail Flaw.names_a_hold }
  }

  if (rule.starts_on + rule.restarts_on).any(kind => stops(rule, kind)) {
    fail Flaw.starts_and_stops
  }

  Machine {
    rule: u32(position),
    first_state: if rule.only_if.is_empty() { applies } else { 0 },
    steps: Frozen.of([no_change] + known.kinds.map(kind => word_for(rule, kind))),
    length: length_of(rule.keep),
    is_suspended_by_holds: rule.is_suspended_by_holds,
  }
}

fn stops(rule: Rule, kind: Kind) -> Bool {
  rule.stops_on.has(kind) or (kind is :reopened and rule.starts_on.has(:closed))
}

// The word for a lane that has no event.
const no_change: u32 = (applies << applies) | (running << running) | (state_bits << state_bits)

fn word_for(rule: Rule, kind: Kind) -> u32 {
  var word: u32 = 0
  for state in [0, applies, running, applies | running] {
    var next = state
    if rule.only_if.has(kind) { next |= applies }
    if stops(rule, kind) { next &= ~running }
    restarts = rule.restarts_on.has(kind) and state & running != 0
    if rule.starts_on.has(kind) or restarts { next |= running | starts }
    word |= next << state
  }

  word
}

fn length_of(period: Period) -> Length? {
  match period {
    :days(count) => Length { days: Days.of(count) else fail Flaw.period_out_of_range }
    :months(count) => Length { months: Months.of(count) else fail Flaw.period_out_of_range }
    :years(count) if 0 <= count <= 10_000 => Length { months: u32(count * 12) }
    :years(_) => fail Flaw.period_out_of_range
    :forever => none
  }
}
