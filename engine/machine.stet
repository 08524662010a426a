// Compiles rules into state machines that a vector lane can run with one lookup and a few bit
// operations.
//
// A machine has four states, made of the bits `applies` and `running`. For each kind of event it
// has a byte, with a bit for each thing that the event does.

import ./calendar { Days, Length, Months }
import ./history { Kind }
import ./rules { BadRule, Flaw, Period, Rule }
import ./vocabulary { UnknownName, Vocabulary }

// What an event does.
const starts: u32 = 1
const restarts: u32 = 2
const stops: u32 = 4
const qualifies: u32 = 8

// A state's bits line up with those above, so that `step` needs few shifts.
internal const running: u32 = restarts
internal const applies: u32 = qualifies

// A table of this size fits in a vector, and is read many times faster than one in memory.
internal const small_table = 64

// What each lane code does. A large table is shared by the rule's classes.
internal type Effects = small([u8; small_table]) | large(Frozen<List<u32>>)

internal data Machine {
  rule: u32,  // Its position in the policy.
  first_state: u32,
  effects: Effects,
  length: Length?,  // This is none for a rule that keeps a file forever.
  is_suspended_by_holds: Bool,
}

// The state after an event.
internal inline fn step(state: u32, effect: u32) -> u32 {
  (state | (effect & qualifies) | ((effect & starts) << 1)) & ~((effect & stops) >> 1)
}

// Whether the period now runs from this event.
internal inline fn begins(state: u32, effect: u32) -> Bool {
  effect & (starts | (state & running)) != 0
}

// Returns the machines for each class, in the policy's order.
internal fn compile(policy: [Rule], known: Vocabulary) -> List<List<Machine>> fails BadRule {
  var by_class = List.filled(known.class_count(), List<Machine>())
  for position, rule in policy {
    {
      machine = machine_for(rule, position, known)
      for class in rule.classes { by_class[known.class_code(class)].push(machine) }
    } catch e {
      flaw: Flaw = match e {
        Flaw(found) => found
        UnknownName(name) => :unknown(name)
      }

      fail BadRule { rule: rule.name, flaw }
    }
  }

  by_class
}

fn machine_for(rule: Rule, position: Size, known: Vocabulary) -> Machine {
  // An empty list could be meant as "all of them", and the rule would then keep nothing.
  if rule.classes.is_empty() { fail Flaw.no_classes }
  if rule.starts_on.is_empty() { fail Flaw.no_start }
  effects = effects_for(rule, known)
  if (rule.starts_on + rule.restarts_on).any(kind => is_stopped_by(rule, kind)) {
    fail Flaw.starts_and_stops
  }

  Machine {
    rule: u32(position),
    first_state: if rule.only_if.is_empty() { applies } else { 0 },
    effects,
    length: length_of(rule.keep),
    is_suspended_by_holds: rule.is_suspended_by_holds,
  }
}

fn is_stopped_by(rule: Rule, kind: Kind) -> Bool {
  rule.stops_on.has(kind) or (kind is :reopened and rule.starts_on.has(:closed))
}

fn effects_for(rule: Rule, known: Vocabulary) -> Effects {
  var effects = List.filled(max(known.kinds.size + 1, small_table), u32(0))
  mark(edit effects, rule.starts_on, starts, known)
  mark(edit effects, rule.restarts_on, restarts, known)
  mark(edit effects, rule.stops_on, stops, known)
  mark(edit effects, rule.only_if, qualifies, known)
  if is_stopped_by(rule, :reopened) { mark(edit effects, [:reopened], stops, known) }
  if effects.size > small_table { return :large(Frozen.of(effects)) }
  var bytes = [u8(0); small_table]
  for code in 0..small_table { bytes[code] = u8(effects[code]) }
  :small(bytes)
}

fn mark(edit effects: [u32], kinds: [Kind], effect: u32, known: Vocabulary) {
  for kind in kinds {
    effects[1 + (known.kind_code(kind) else fail Flaw.names_a_hold)] |= effect
  }
}

fn length_of(period: Period) -> Length? {
  match period {
    :days(count) => Length { days: Days.of(count) else fail Flaw.period_out_of_range }
    :months(count) => Length { months: Months.of(count) else fail Flaw.period_out_of_range }
    :years(count) if 0 <= count <= 10_000 => Length { months: u32(count * 12) }
    :years(_) => fail Flaw.period_out_of_range
    :forever => none
  }
}
