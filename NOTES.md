# Notes

## Open questions about the spec
None.

## Rules that must always hold
1. A file with any open hold is never eligible, even when another hold has been released.
2. No file may go before every rule that applies to it has run out. The latest date wins.
3. A file whose history contradicts itself goes to review, and gets no date. A repeat is no contradiction.
4. A file that no rule applies to goes to review, and never gets a date.
5. Dates and reasons match the plain version exactly. Of the other files in the archive, only those that
   a file supports can change its answer.
6. A proposed policy's report lists every file whose date would move, even if only through a link, and no
   other.
7. A rule that starts on closure never lets a file go that isn't closed, whatever else it starts on.
8. The reason for a file with an open hold always names that hold, even in review.
9. No file is eligible on a day when a file that it supports isn't, however many links lie between them.
10. A link never gives a file a date, or makes one earlier.
11. Listing any stretch of a history again, straight after itself, changes no date or reason. That covers
    a whole history twice over, and overlapping extracts that are listed oldest first.
12. A history that doesn't contradict itself as it's listed gets the date and reason that counting every
    listing gives. So does one with no repeats.

## Other rules
- If more than one verdict fits a file, its own is the first of these: review for a contradiction, on
  hold, kept forever, waiting, review for a date after 9999, and a date.
- Of rules that give the same answer, the reason names the first in the policy. All waiting rules count
  as giving the same answer, whether they wait for closure, have never started or were stopped.
- A rule whose `only_if` isn't met says nothing of a file, so it doesn't keep an open one either.
- A file may not go on its period's last day. Six years from 2020-03-15 run through 2026-03-15, and the
  file may go on the 16th. A hold likewise covers the day of its release.
- A restarting event restarts a period that has already run out, since the file still exists.
- A restart drops the old period, and the new one is served in full. If a hold had suspended the old
  one, that can bring the date forward by a few days, since the new months may be shorter or lack a leap
  day. A file that's closed on 2019-06-30, held from then through 2021-06-30 and kept for six years may
  go on 2027-07-02, or on 2027-07-01 after a complaint on 2020-06-30.
- Only a history's first contradiction is reported.
- A history needn't have an opening. If it has one, only holds may come before it.
- Events count whatever their dates, so a hold that's dated in the future already keeps its file.
- A hold suspends a period unless the rule says otherwise. It does so only for days after the period's
  start, and only if it began by the period's end.
- A day under several holds is added once.
- A rule is refused if it has no classes or nothing to start it, if its period is negative or over
  10,000 years, if it lists a hold among its events, or if one event both starts and stops it.
- A file on a circle of links never names itself. If it's in review, it names the highest of the others.
- A link from a file to itself is refused like any other if the archive lacks that number. So is a link
  with a negative number.
- A reason or a refusal writes a file's number without commas.
