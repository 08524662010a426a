# Notes

## Open questions about the spec
SPEC.md doesn't settle these, so the answers stand until the owner decides.

- **Is a period's last day a day on which the file may go?** No. Six years from 2020-03-15 run through
  2026-03-15, and the file may go on the 16th. A hold likewise covers the day of its release.
- **Does a hold suspend the period, or only forbid destruction while it lasts?** Each rule chooses,
  and it suspends unless the rule says otherwise.
- **What becomes of a file that no rule applies to?** It goes to review.
- **Does a complaint restart a period that has already run out?** Yes, since the file still exists.
- **Can a restart bring a date forward?** By a few days at most, and only if a hold had suspended the
  old period. A restart drops that period, and the new one is served in full, but its months may be
  shorter or lack a leap day. A file that's closed on 2019-06-30, held from then through 2021-06-30 and
  kept for six years may go on 2027-07-02, or on 2027-07-01 after a complaint on 2020-06-30. The
  alternative is to keep the later of the two dates.
- **Do events that stop a period pair up with those that start it again?** No. If a complaint stops it
  and "resolved" starts it, then two complaints and one "resolved" give a date. The alternative is to
  name each matter, as holds do.
- **Is an event that's recorded twice a contradiction?** A second opening, closure, placing or release
  is, even on the same day.

## Rules that must always hold
1. A file with any open hold is never eligible, even when another hold has been released.
2. No file may go before every rule that applies to it has run out. The latest date wins.
3. A file whose history contradicts itself goes to review, and gets no date.
4. A file that no rule applies to never gets a date.
5. Dates and reasons match the plain version exactly, whatever other files are in the archive.
6. A proposed policy's report lists every file whose date would move, and no other.
7. A rule that starts on closure never lets a file go that isn't closed, whatever else it starts on.
8. The reason for a file with an open hold always names that hold, even in review.

## Other rules
- If more than one verdict fits a file, it gets the first of these: review for a contradiction, on hold,
  kept forever, waiting, review for a date after 9999, and a date.
- Of rules that give the same answer, the reason names the first in the policy.
- Only a history's first contradiction is reported.
- A history needn't have an opening. If it has one, only holds may come before it.
- Events count whatever their dates, so a hold that's dated in the future already keeps its file.
- A hold suspends a period only for days after the period's start, and only if it began by the period's end.
- A day under several holds is added once.
- A rule is refused if it has no classes or nothing to start it, if its period is negative or over
  10,000 years, if it lists a hold among its events, or if one event both starts and stops it.
