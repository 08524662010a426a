// Runs worked examples. Each gets the same checks, besides the answer that its test expects.

import retention { Archive, Event, Rule, Verdict }
import ./awkward { File }
import ./samples { Sample }

fn example(policy: [Rule], files: [File], links: [(Int, Int)]) -> Sample {
  Sample {
    policy: copy policy,
    files: copy files,
    links: copy links,
    classes: ["loan", "card", "guarantee", "deed", "memo"],
    other_events: ["repaid", "resolved"],
  }
}

pub fn archive_of(files: [File], links: [(Int, Int)]) -> Archive {
  example([], files, links).archive()
}

// The plain version has to give the same answers, whether the policy is current or proposed. So do
// the same histories when they're listed twice over.
fn verdicts(policy: [Rule], files: [File], links: [(Int, Int)]) -> List<Verdict> {
  given = example(policy, files, links)
  given.expect_plain(given.archive())
  given.under([]).expect_plain(given.archive(), [given.policy])
  found = given.verdicts()
  expect given.listed_twice_over().verdicts() == found
  found
}

pub fn reasons(policy: [Rule], files: [File], links: [(Int, Int)]) -> List<Text> {
  verdicts(policy, files, links).map(each => "{each}")
}

// The verdict on a loan that has these events and no links.
pub fn judge(policy: [Rule], events: [Event]) -> Verdict {
  verdicts(policy, [File { class: "loan", events: copy events }], [])[0]
}

pub fn reason(policy: [Rule], events: [Event]) -> Text { "{judge(policy, events)}" }
