# Notes

## Open questions about the spec
SPEC.md doesn't settle these. Each has the answer that keeps a file longer, until the owner decides.

- **Is a period's last day a day on which the file may go?** No. Six years from 2020-03-15 run through
  2026-03-15, and the file may go on the 16th. A hold likewise covers the day of its release.
- **Does a hold suspend the period, or only forbid destruction while it lasts?** Each rule chooses,
  and it suspends unless the rule says otherwise.
- **What becomes of a file that no rule applies to?** It goes to review.
- **Does a complaint restart a period that has already run out?** Yes, since the file still exists.
- **Is an event that's recorded twice a contradiction?** A second opening, closure, placing or release
  is, even on the same day.

## Rules that must always hold
1. A file with any open hold is never eligible, even when another hold has been released.
2. No file may go before every rule that applies to it has run out. The latest date wins.
3. A file whose history contradicts itself goes to review, and gets no date.
4. A file that no rule applies to never gets a date.
5. Dates and reasons match the plain version exactly, whatever other files are in the archive.
6. A proposed policy's report lists every file whose date would move, and no other.
