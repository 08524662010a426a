part of machine

spec fn effect_of(rule: Rule, kind: Kind) -> u32 {
  (if rule.starts_on.has(kind) { starts } else { 0 })
    | (if rule.restarts_on.has(kind) { restarts } else { 0 })
    | (if stops_of(rule).has(kind) { stops } else { 0 })
    | (if rule.only_if.has(kind) { qualifies } else { 0 })
    | (if model.triggers_of(rule).has(kind) { triggers } else { 0 })
    | (if model.is_reset_by(rule, kind) { resets } else { 0 })
}

internal spec fn names_no_hold(rule: Rule) -> Bool {
  model.kinds_in(rule).all(kind => not is_hold(kind))
}

spec fn have_codes(kinds: [Kind], known: Vocabulary) -> Bool {
  kinds.all(kind => known.has_kind(kind) and not is_hold(kind))
}

internal spec fn are_effects_of(effects: Effects, rule: Rule, known: Vocabulary) -> Bool {
  names_no_hold(rule) and effects.of(no_event) == 0 and every code, kind in known.kinds {
    if u32.of(lane_code_of(code)) is some(lane_code) {
      effects.of(lane_code) == effect_of(rule, kind)
    }
  }
}

internal spec fn is_length_of(length: Length?, period: Period) -> Bool {
  own = length else return period is :forever
  match period {
    :days(count) => own.days == count and own.months == 0
    :months(count) => own.days == 0 and own.months == count
    :years(count) => own.days == 0 and own.months == count * 12
    :forever => false
  }
}

spec fn has_added_effect(
  before: [u32],
  after: [u32],
  kinds: [Kind],
  effect: u32,
  known: Vocabulary,
) -> Bool {
  after.size == before.size and every at, was in before {
    after[at]
      == if known.kinds.get(code_of(at)) is some(kind) and kinds.has(kind) {
        was | effect
      } else {
        was
      }
  }
}

proof fn one_more_kind(
  before: [u32],
  after: [u32],
  kinds: [Kind],
  code: Int,
  effect: u32,
  known: Vocabulary,
) {
  require kinds.size > 0, has_added_effect(before, after, kinds[..kinds.size - 1], effect, known)
  require known.is_kind(code, kinds[kinds.size - 1]), lane_code_of(code) < after.size
  claim has_added_effect(
    before,
    after.with_item_at(lane_code_of(code), after[lane_code_of(code)] | effect),
    kinds,
    effect,
    known,
  )

  prove (before[lane_code_of(code)] | effect) | effect == before[lane_code_of(code)] | effect
}

spec fn is_added(
  before: [List<Machine>],
  after: [List<Machine>],
  machine: Machine,
  classes: [Text],
  known: Vocabulary,
) -> Bool {
  after.size == before.size and every class, was in before {
    was.is_prefix_of(after[class])
      and (after[class].size > was.size) == classes.any(name => known.is_class(class, name))
      and every at in was.size..after[class].size { identical(after[class][at], machine) }
  }
}

proof fn one_more_rule(
  before: [List<Machine>],
  after: [List<Machine>],
  policy: [Rule],
  machine: Machine,
  known: Vocabulary,
) {
  require machine.rule == policy.size - 1, machine.runs(policy[machine.rule], known)
  require are_compiled(before, policy[..machine.rule], known)
  require is_added(before, after, machine, policy[machine.rule].classes, known)
  claim are_compiled(after, policy, known)

  prove every class, machines in after {
    are_rules_for(machines.map(each => each.rule), policy, class, known)
  } by {
    (earlier, later) = (before[class].map(each => each.rule), machines.map(each => each.rule))
    prove earlier.is_prefix_of(later)
      and are_rules_for(earlier, policy[..machine.rule], class, known)
    prove if covers(policy[machine.rule], class, known) { later[earlier.size] == machine.rule }
  }
}

// What `step` and `sets_clock` do with an event's effect, in the rule's own terms.
internal proof fn steps_by_the_rule(
  effects: Effects,
  rule: Rule,
  known: Vocabulary,
  state: u32,
  code: u32,
) {
  require are_effects_of(effects, rule, known), 0 <= code_of(code) < known.kinds.size

  spec (kind, effect, was_running) =
    (known.kinds[code_of(code)], effects.of(code), state & running != 0)
  claim sets_clock(state, effect)
    == (rule.starts_on.has(kind)
      or stops_of(rule).has(kind)
      or (was_running and rule.restarts_on.has(kind)))
  claim (step(state, effect) & applies != 0) == (state & applies != 0 or rule.only_if.has(kind))
  claim (step(state, effect) & running != 0)
    == ((was_running or rule.starts_on.has(kind)) and not stops_of(rule).has(kind))
  claim (step(state, effect) & triggered != 0)
    == ((state & triggered != 0 or model.triggers_of(rule).has(kind))
      and not model.is_reset_by(rule, kind))

  prove effect == effect_of(rule, kind)
}

// A class's rules give a file of that class the ruling that the whole policy does.
internal proof fn class_rules_decide(
  positions: [u32],
  policy: [Rule],
  class: Int,
  known: Vocabulary,
  file: model.File,
) {
  require are_rules_for(positions, policy, class, known), known.is_class(class, file.class)

  spec rules = positions.map(at => policy[at])
  claim model.longest(rules, file) == model.longest(policy, file)
}
