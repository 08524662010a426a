const loans = Rule { name: "Loans", classes: ["loan"], keep: :years(6) }

fn known() -> Vocabulary { Vocabulary.new(["loan", "card"], ["repaid"]) }

// Whether the rule applies after these events, and the position of the one that its period runs
// from.
fn run(rule: Rule, kinds: [Kind]) -> (Bool, Int?) {
  machine = machine_for(rule, 0, known())
  :small(effects) = machine.effects else panic("there are few kinds")
  var state = machine.first_state, start = 0
  for position, kind in kinds {
    code = known().kind_code(kind) else panic("it isn't a hold")
    effect = u32(effects[to_lane_code(code)])
    if sets_clock(state, effect) { start = position }
    state = step(state, effect)
  }

  (state & applies != 0, if state & running != 0 and state & triggered != 0 { start } else { none })
}

test "closure starts a period, and reopening cancels it" {
  expect run(loans, [:opened]) == (true, none)
  expect run(loans, [:opened, :closed, :complaint]) == (true, 1)
  expect run(loans, [:closed, :reopened]) == (true, none)
  expect run(loans, [:closed, :reopened, :closed]) == (true, 2)
}

test "a complaint restarts only a period that has started" {
  rule = Rule { ..loans, restarts_on: [:complaint] }
  expect run(rule, [:complaint]) == (true, none)
  expect run(rule, [:closed, :complaint, :complaint]) == (true, 2)
  expect run(rule, [:closed, :reopened, :complaint]) == (true, none)
}

test "a rule can start and stop on the caller's own events" {
  rule = Rule { ..loans, starts_on: [:other("repaid")], stops_on: [:complaint] }
  expect run(rule, [:closed, :other("repaid"), :reopened]) == (true, 1)
  expect run(rule, [:other("repaid"), :complaint]) == (true, none)
}

test "a rule that starts on closure has no period while its file is open" {
  repaid = Kind.other("repaid")
  rule = Rule { ..loans, starts_on: [:closed, repaid] }
  expect run(rule, [repaid]) == (true, none)
  expect run(rule, [repaid, :closed]) == (true, 1)
  expect run(rule, [:closed, repaid]) == (true, 1)
  expect run(rule, [:closed, :reopened, repaid]) == (true, none)
}

test "a period runs even before its rule comes to apply" {
  rule = Rule { ..loans, only_if: [:complaint] }
  expect run(rule, [:closed]) == (false, 0)
  expect run(rule, [:closed, :complaint]) == (true, 0)
}

test "each class gets its own rules, in order" {
  both = Rule { ..loans, classes: ["card", "loan"] }
  machines = compile([loans, both], known())
  expect machines[0].map(machine => machine.rule) == [0, 1]
  expect machines[1].map(machine => machine.rule) == [1]
}

fn flaw_in(rule: Rule) -> Flaw? {
  _ = compile([loans, rule], known()) catch e { return e.flaw }
  none
}

test flaw_in {
  Rule { ..loans, keep: :days(0) }                => none
  Rule { ..loans, keep: :years(10_000) }          => none
  Rule { ..loans, keep: :years(10_001) }          => :period_out_of_range
  Rule { ..loans, keep: :years(Int.max_value()) } => :period_out_of_range
  Rule { ..loans, keep: :months(120_001) }        => :period_out_of_range
  Rule { ..loans, keep: :days(-1) }               => :period_out_of_range
  Rule { ..loans, classes: [] }                   => :no_classes
  Rule { ..loans, starts_on: [] }                 => :no_start
  Rule { ..loans, classes: ["lone"] }             => :unknown(:class("lone"))
  Rule { ..loans, only_if: [:other("x")] }        => :unknown(:event("x"))
  Rule { ..loans, stops_on: [:hold_placed("a")] } => :names_a_hold
  Rule { ..loans, stops_on: [:closed] }           => :starts_and_stops
  Rule { ..loans, restarts_on: [:reopened] }      => :starts_and_stops
}

fn why(flaw: Flaw) -> Text {
  "{BadRule { rule: "Loans", flaw }}".trim_prefix(`can't use the rule "Loans": `)
}

test why {
  :no_classes              => "it has no classes"
  :no_start                => "nothing starts its period"
  :period_out_of_range     => "its period is negative, or longer than the calendar's 10,000 years"
  :names_a_hold            => "it lists a hold among its events, but holds apply to every rule"
  :starts_and_stops        => "the same event both starts and stops its period"
  :unknown(:class("lone")) => `the archive has no class "lone"`
}

test "a refusal names the rule" {
  refusal = BadRule { rule: "Loans", flaw: :unknown(:event("repayed")) }
  expect "{refusal}" == `can't use the rule "Loans": the archive has no event "repayed"`
}
