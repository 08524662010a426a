import ../tests/dates { date }

test "a proposal replays only the classes whose rules differ" {
  closed = [Event { on: date("2020-01-01"), kind: :closed }]
  var two = Archive.new(["loan", "card"])
  for class in ["loan", "card", "loan"] { _ = two.add(class, closed) }
  both = Rule { name: "Both", classes: ["loan", "card"], keep: :years(1) }
  schedule = OwnSchedule.new(two, [both])
  proposal = [
    Rule { ..both, classes: ["card"], keep: :years(2) },
    Rule { ..both, classes: ["loan"] },
  ]
  expect schedule.under(proposal).patches[0].covered.words == [0b010]
}
