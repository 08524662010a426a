// Retention rules as the caller writes them, and the ways in which one can be refused.

import ./history { Kind }
import ./quoting { quoted }
import ./vocabulary { UnknownName }

// Months and years follow the calendar. If the last month is too short, the period ends with it.
pub type Period = days(Int) | months(Int) | years(Int) | forever

pub data Rule {
  name: Text,
  classes: List<Text>,
  keep: Period,
  // The period runs from the latest of these events. If closure is one, the file has to be closed.
  starts_on: List<Kind> = [:closed],
  // These start it over, but only if it has started.
  restarts_on: List<Kind> = [],
  // These cancel it until it's next started. Reopening also cancels one that starts on closure.
  stops_on: List<Kind> = [],
  // If there are any of these, the rule applies only to a file that has had one.
  only_if: List<Kind> = [],
  // Whether days under a hold are left out of the period. An open hold keeps a file either way.
  is_suspended_by_holds: Bool = true,
}

// Whether two rules give the same dates and reasons for a class that both cover. Every field is
// named, so that a new one can't be forgotten.
internal fn Rule.has_same_terms(self, other: Rule) -> Bool {
  claim result == identical(Rule { ..self, classes: other.classes }, other)

  Rule {
    name,
    classes: _,
    keep,
    starts_on,
    restarts_on,
    stops_on,
    only_if,
    is_suspended_by_holds,
  } = other

  name == @name
    and keep == @keep
    and is_suspended_by_holds == @is_suspended_by_holds
    and starts_on == @starts_on
    and restarts_on == @restarts_on
    and stops_on == @stops_on
    and only_if == @only_if
}

pub data BadRule { rule: Text, flaw: Flaw }

pub type Flaw =
  | no_classes
  | no_start
  | period_out_of_range
  | names_a_hold
  | starts_and_stops
  | unknown(UnknownName)

BadRule is Shown {
  fn text(self) -> Text {
    why = match @flaw {
      :no_classes => "it has no classes"
      :no_start => "nothing starts its period"
      :period_out_of_range => "its period is negative, or longer than the calendar's 10,000 years"
      :names_a_hold => "it lists a hold among its events, but holds apply to every rule"
      :starts_and_stops => "the same event both starts and stops its period"
      :unknown(name) => "{name}"
    }

    "can't use the rule {quoted(@rule)}: {why}"
  }
}
