// Compiles rules into state machines that a vector lane can run with one lookup and a few bit
// operations.
//
// A machine's state is made of the bits `applies`, `running` and `triggered`. For each kind of
// event it has a byte, with a bit for each thing that the event does.

part proofs/machine

import ./calendar { Days, Length, Months }
import ./history { Kind }
import ./model { is_hold, stops_of }
import ./rules { BadRule, Flaw, Period, Rule }
import ./vocabulary { UnknownName, Vocabulary, code_of, lane_code_of, no_event, to_lane_code }

// What an event does.
const starts: u32 = 1
const restarts: u32 = 2
const stops: u32 = 4
const qualifies: u32 = 8
const triggers: u32 = 16
const resets: u32 = 32

// A state's bits line up with those above, so that `step` needs few shifts.
internal const running: u32 = restarts
internal const applies: u32 = qualifies

// Under a rule that starts on closure, this is set while the file is closed. Under any other, it's
// set once the file has had a starting event. Without it, a period gives no date and has no stop to
// name.
internal const triggered: u32 = triggers

// A table of this size fits in a vector, and is read many times faster than one in memory.
internal const small_table = 64

// What each lane code does. A large table is shared by the rule's classes.
internal type Effects = small([u8; small_table]) | large(Frozen<List<u32>>)

internal data Machine {
  rule: u32,  // Its position in the policy.
  first_state: u32,
  effects: Effects,
  length: Length?,  // This is none for a rule that keeps a file forever.
  is_suspended_by_holds: Bool,
}

internal spec fn Effects.of(self, code: u32) -> u32 {
  match self {
    :small(bytes) => bytes[code % small_table]
    :large(words) => words.get(code) else 0
  }
}

// Whether it's the machine for this rule.
internal spec fn Machine.runs(self, rule: Rule, known: Vocabulary) -> Bool {
  opaque
  are_effects_of(@effects, rule, known)
    and @first_state == (if rule.only_if.is_empty() { applies } else { 0 })
    and is_length_of(@length, rule.keep)
    and @is_suspended_by_holds == rule.is_suspended_by_holds
}

internal spec fn is_usable(rule: Rule, known: Vocabulary) -> Bool {
  opaque
  model.is_well_formed(rule)
    and rule.classes.all(name => known.has_class(name))
    and model.kinds_in(rule).all(kind => known.has_kind(kind))
}

// Whether a refusal names one of the policy's rules, and something that's wrong with that rule.
internal spec fn is_refusal_of(refusal: BadRule, policy: [Rule], known: Vocabulary) -> Bool {
  opaque
  any rule in policy {
    rule.name == refusal.rule and has_flaw(rule, refusal.flaw, known)
  }
}

spec fn has_flaw(rule: Rule, flaw: Flaw, known: Vocabulary) -> Bool {
  match flaw {
    :no_classes => rule.classes.is_empty()
    :no_start => rule.starts_on.is_empty()
    :period_out_of_range => not model.is_in_range(rule.keep)
    :names_a_hold => model.kinds_in(rule).any(kind => is_hold(kind))
    :starts_and_stops => (rule.starts_on + rule.restarts_on).any(kind => stops_of(rule).has(kind))
    :unknown(name) => known.lacks(name, rule.classes, model.kinds_in(rule))
  }
}

internal spec fn covers(rule: Rule, class: Int, known: Vocabulary) -> Bool {
  any name in rule.classes { known.is_class(class, name) }
}

// Whether these are the positions of just the rules that cover a class, in order. One that lists
// the class twice is there twice.
internal spec fn are_rules_for(
  positions: [u32],
  policy: [Rule],
  class: Int,
  known: Vocabulary,
) -> Bool {
  positions.all(at => at < policy.size and covers(policy[at], class, known))
    and (every at, rule in policy {
      if covers(rule, class, known) { positions.any(each => each == at) }
    })
    and every j in 0..positions.size {
      every i in 0..j { positions[i] <= positions[j] }
    }
}

internal spec fn are_compiled(
  by_class: [List<Machine>],
  policy: [Rule],
  known: Vocabulary,
) -> Bool {
  by_class.size == known.class_count() and every class, machines in by_class {
    are_rules_for(machines.map(each => each.rule), policy, class, known)
      and all_run(machines, policy, known)
  }
}

internal spec fn all_run(machines: [Machine], policy: [Rule], known: Vocabulary) -> Bool {
  machines.all(each => each.rule < policy.size and each.runs(policy[each.rule], known))
}

// The state after an event.
internal inline fn step(state: u32, effect: u32) -> u32 {
  gained = (effect & (qualifies | triggers)) | ((effect & starts) << 1)
  (state | gained) & ~((effect & (stops | resets)) >> 1)
}

// Whether the period now runs from this event, or is stopped by it.
internal inline fn sets_clock(state: u32, effect: u32) -> Bool {
  effect & (starts | stops | (state & running)) != 0
}

// Returns the machines for each class, in the policy's order.
internal fn compile(policy: [Rule], known: Vocabulary) -> List<List<Machine>> fails BadRule {
  claim succeeds == policy.all(rule => is_usable(rule, known))
  claim if succeeds { are_compiled(result, policy, known) }
  claim if fails refusal { is_refusal_of(refusal, policy, known) }

  var by_class = List.filled(known.class_count(), List<Machine>())
  for position, rule in policy {
    invariant are_compiled(by_class, policy[..position], known)
    invariant policy[..position].all(each => is_usable(each, known))

    proof unfold is_usable(rule, known)
    {
      machine = machine_for(rule, position, known)
      spec before = by_class
      add_to_classes(edit by_class, machine, rule.classes, known)
      proof one_more_rule(before, by_class, policy[..position + 1], machine, known)
    } catch e {
      flaw: Flaw = match e {
        Flaw(found) => found
        UnknownName(name) => :unknown(name)
      }

      fail BadRule { rule: rule.name, flaw }
    }
  }

  by_class
}

fn add_to_classes(
  edit by_class: [List<Machine>],
  machine: Machine,
  classes: [Text],
  known: Vocabulary,
) {
  claim succeeds == classes.all(name => known.has_class(name))
  claim if fails unknown { known.lacks(unknown, classes, []) }
  claim if succeeds { is_added(old by_class, by_class, machine, classes, known) }

  for class in classes { by_class[known.class_code(class)].push(machine) }
}

fn machine_for(rule: Rule, position: Size, known: Vocabulary) -> Machine {
  claim succeeds == (model.is_well_formed(rule) and have_codes(model.kinds_in(rule), known))
  claim if succeeds { result.rule == position and result.runs(rule, known) }
  claim if fails Flaw(flaw) { has_flaw(rule, flaw, known) }
  claim if fails UnknownName(name) { has_flaw(rule, :unknown(name), known) }

  // An empty list could be meant as "all of them", and the rule would then keep nothing.
  if rule.classes.is_empty() { fail Flaw.no_classes }
  if rule.starts_on.is_empty() { fail Flaw.no_start }
  effects = effects_for(rule, known)
  if (rule.starts_on + rule.restarts_on).any(kind => is_stopped_by(rule, kind)) {
    fail Flaw.starts_and_stops
  }

  Machine {
    rule: u32(position),
    first_state: if rule.only_if.is_empty() { applies } else { 0 },
    effects,
    length: length_of(rule.keep),
    is_suspended_by_holds: rule.is_suspended_by_holds,
  }
}

fn is_stopped_by(rule: Rule, kind: Kind) -> Bool {
  rule.stops_on.has(kind) or (kind is :reopened and rule.starts_on.has(:closed))
}

fn effects_for(rule: Rule, known: Vocabulary) -> Effects {
  claim succeeds == have_codes(model.kinds_in(rule), known)
  claim if succeeds { are_effects_of(result, rule, known) }
  claim if fails Flaw(flaw) { has_flaw(rule, flaw, known) }
  claim if fails UnknownName(name) { has_flaw(rule, :unknown(name), known) }

  var effects = List.filled(max(known.lane_code_count(), small_table), u32(0))
  add_effect(edit effects, rule.starts_on, starts, known)
  add_effect(edit effects, rule.restarts_on, restarts, known)
  add_effect(edit effects, rule.stops_on, stops, known)
  add_effect(edit effects, rule.only_if, qualifies, known)
  if rule.starts_on.has(:closed) {
    add_effect(edit effects, [:closed], triggers, known)
    add_effect(edit effects, [:reopened], stops | resets, known)
  } else {
    add_effect(edit effects, rule.starts_on, triggers, known)
  }

  prove every code, kind in known.kinds { effects[lane_code_of(code)] == effect_of(rule, kind) }
  if effects.size > small_table { return :large(Frozen.of(effects)) }
  var bytes = [u8(0); small_table]
  for code in 0..small_table { bytes[code] = u8(effects[code]) }
  :small(bytes)
}

fn add_effect(edit effects: [u32], kinds: [Kind], effect: u32, known: Vocabulary) {
  proved require effects.size >= lane_code_of(known.kinds.size)
  claim succeeds == have_codes(kinds, known)
  claim if succeeds { has_added_effect(old effects, effects, kinds, effect, known) }
  claim if fails Flaw(flaw) { flaw is :names_a_hold and kinds.any(kind => is_hold(kind)) }
  claim if fails UnknownName(name) { known.lacks(name, [], kinds) }

  for at, kind in kinds {
    code = known.kind_code(kind) else fail Flaw.names_a_hold
    proof one_more_kind(old effects, effects, kinds[..at + 1], code, effect, known)
    effects[to_lane_code(code)] |= effect
  }
}

fn length_of(period: Period) -> Length? {
  claim if succeeds { is_length_of(result, period) }

  match period {
    :days(count) => Length { days: Days.of(count) else fail Flaw.period_out_of_range }
    :months(count) => Length { months: Months.of(count) else fail Flaw.period_out_of_range }
    :years(count) if 0 <= count <= 10_000 => Length { months: u32(count * 12) }
    :years(_) => fail Flaw.period_out_of_range
    :forever => none
  }
}
