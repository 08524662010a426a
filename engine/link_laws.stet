// The rules for links, stated about the calls that a user makes, as laws.stet does for the rest.
//
// `archive.links` has each link that was accepted, apart from those from a file to itself.

part proofs/link_laws

import time { Date }
import ./link_model { are_kept_from, leads_to, supports }
import ./links { Link }
import ./model
import ./schedule { Schedule }
import ./verdict { Keeping, Verdict }

// The first case doesn't rely on what the model means by support.
pub proof fn no_file_goes_before_one_that_it_supports(
  schedule: Schedule,
  file: Size,
  other: Size,
  today: Date,
) {
  spec links = schedule.archive.links

  require file < schedule.archive.size(), other < schedule.archive.size()
  require links.has(Link { supporter: file, supported: other }) or supports(links, file, other)

  claim if schedule.eligible(today) returns files and files.has(file) { files.has(other) }

  if not supports(links, file, other) {
    link_model.a_link_leads(links, Link { supporter: file, supported: other })
  }

  day_is_no_sooner(schedule, file, other)  // So the other file has a date of its own.
  source = source_of_day(schedule, other)
  link_model.support_carries_through(links, file, other, source)

  // The other file's date is that of one which this file supports too.
  day_is_no_sooner(schedule, file, source)
}

// A file leads to itself too, so it never has a date without one of its own, or an earlier one.
pub proof fn a_date_follows_every_own_date(schedule: Schedule, file: Size, other: Size) {
  require file < schedule.archive.size(), other < schedule.archive.size()
  require other == file or supports(schedule.archive.links, file, other)
  claim if schedule.date(file) returns date and schedule.own_verdict(other) returns own {
    is_no_sooner(date, own.date())
  }

  day_is_no_sooner(schedule, file, other)
}

// So no file is kept for longer than it has to be.
pub proof fn a_date_is_some_own_date(schedule: Schedule, file: Size) {
  require file < schedule.archive.size()

  spec source = source_of_day(schedule, file)
  claim source == file or supports(schedule.archive.links, file, source)
  claim if schedule.date(file) returns date and schedule.own_verdict(source) returns own {
    date == own.date()
  }
}

// The file whose own date, or lack of one, a file gets.
spec fn source_of_day(schedule: Schedule, file: Size) -> Int {
  require file < schedule.archive.size()
  claim 0 <= result < schedule.archive.size()
      and leads_to(schedule.archive.links, file, result) by {
    link_model.leads_to_itself(schedule.archive.links, file)
  }

  claim schedule.finding(file).day() == schedule.own_answers()[result].day()

  if schedule.finding(file) is :supporting(named, _) { named } else { file }
}

spec fn is_no_sooner(date: Date?, other: Date?) -> Bool {
  date is none or (date is some(day) and other is some(other_day) and other_day <= day)
}

pub proof fn more_links_never_bring_a_date_forward(fewer: Schedule, more: Schedule, file: Size) {
  require fewer.policy == more.policy, fewer.archive.files == more.archive.files
  require fewer.archive.links.all(link => more.archive.links.has(link))
  require file < fewer.archive.size()

  claim if fewer.date(file) returns before and more.date(file) returns after {
    is_no_sooner(after, before)
  }

  source = source_of_day(fewer, file)
  link_model.kept_links_lead_as_far(file, source, fewer.archive.links, more.archive.links)
  day_is_no_sooner(more, file, source)
}

// The archives may differ in any other files and links, and in the order and repeats of these.
pub proof fn only_supported_files_matter(a: Schedule, b: Schedule, file: Size) {
  spec (a_links, b_links) = (a.archive.links, b.archive.links)

  require a.policy == b.policy, file < min(a.archive.size(), b.archive.size())
  require are_kept_from(file, a_links, b_links), are_kept_from(file, b_links, a_links)
  require every other in 0..max(a.archive.size(), b.archive.size()) {
    if other == file or supports(a_links, file, other) {
      a.archive.files.get(other) == b.archive.files.get(other)
    }
  }

  claim if a.verdict(file) returns one and b.verdict(file) returns other { one == other }

  prove every other in 0..max(a.archive.size(), b.archive.size()) {
    supports(a_links, file, other) == supports(b_links, file, other)
  } by {
    if supports(a_links, file, other) {
      link_model.kept_links_lead_as_far(file, other, a_links, b_links)
    }

    // The same holds the other way round.
    if supports(b_links, file, other) {
      link_model.kept_links_lead_as_far(file, other, b_links, a_links)
    }
  }

  prove link_model.highest(a.own_answers(), a_links, file)
    == link_model.highest(b.own_answers(), b_links, file)
  prove a.finding(file) == b.finding(file)
}

// A review keeps its problem, and names a file if it supports any. Any other verdict is the file's
// own, unless its date isn't.
pub proof fn links_change_only_a_review_or_a_date(schedule: Schedule, file: Size) {
  require file < schedule.archive.size()
  claim if schedule.verdict(file) returns verdict and schedule.own_verdict(file) returns own {
    if own is :review(problem, _) {
      verdict is :review(same, support)
        and same == problem
        and (support is none) == every other in 0..schedule.archive.size() {
          not supports(schedule.archive.links, file, other)
        }
    } else if verdict.date() == own.date() {
      verdict == own
    } else {
      verdict is :supporting(_)
    }
  }
}

pub proof fn a_reason_is_true_of_the_file_that_it_names(schedule: Schedule, file: Size) {
  require file < schedule.archive.size()
  claim if schedule.verdict(file) returns verdict
      and verdict is :supporting(support) | :review(_, some(support)) {
    link_model.is_highest(support.file, schedule.own_answers(), schedule.archive.links, file)
      and if schedule.own_verdict(support.file) returns own { is_true_of(support.why, own) }
  }
}

spec fn is_true_of(why: Keeping, own: Verdict) -> Bool {
  has_hold =
    own is :held(_) or (own is :review(:contradiction(found), _) and not found.holds.is_empty())
  match why {
    :on_hold => has_hold
    :in_review => own is :review(_, _) and not has_hold
    :permanent => own is :permanent(_)
    :waiting => own is :waiting(_)
    :dated(on) => own is :dispose(disposal) and disposal.on == on
  }
}
