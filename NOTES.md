# Notes

## Open questions about the spec
None.

## Rules that must always hold
1. A file with any open hold is never eligible, even when another hold has been released. Its reason always
   names that hold, even in review.
2. No file may go before every rule that applies to it has run out, so the latest date wins.
3. A rule that starts on closure never lets a file go that isn't closed, whatever else it starts on.
4. A file goes to review, and gets no date, if its history contradicts itself or no rule applies to it.
5. No file is eligible on a day when a file that it supports isn't, however many links lie between them.
6. Of the other files in the archive, only those that a file supports can change its answer. They never
   give it a date, or make one earlier.
7. A proposed policy's report lists every file whose date would move, even if only through a link, and no
   other.
8. A repeat is no contradiction. Listing any stretch of a history again, straight after itself, changes no
   date or reason.
9. A history that has no repeats, or that doesn't contradict itself as it's listed, gets the date and reason
   that counting every listing gives.
10. Dates and reasons match the plain version exactly.

## Other rules
- If more than one verdict fits a file, its own is the first of these: review for a contradiction, on
  hold, kept forever, waiting, review for a date after 9999, and a date.
- Of rules that give the same answer, the reason names the first in the policy. All waiting rules count
  as giving the same answer, whether they wait for closure, have never started or were stopped.
- A restart drops the old period, even one that has run out, and the new one is served in full. If a hold
  had suspended the old one, that can bring the date forward by a few days, since the new months may be
  shorter or lack a leap day.
- A hold covers the days of its placing and its release. It suspends a period only for days after the
  period's start, and only if it began by the period's end. A day under several holds is added once.
- Open holds that were placed on one day are listed by the bytes of their names, so "Ortiz" comes before
  "audit".
- Events count whatever their dates, so a hold that's dated in the future already keeps its file.
- A history needn't have an opening. If it has one, only holds may come before it.
- Only a history's first contradiction is reported.
- A file on a circle of links never names itself. If it's in review, it names the highest of the others.
- A rule is refused if it has no classes or nothing to start it, if its period is negative or over
  10,000 years, if it lists a hold among its events, or if one event both starts and stops it.
- A refusal names one fault. For a file, that's its class, or else the first undeclared event as they're
  listed. For a policy, it's a flaw of the first bad rule, and an undeclared class only if there's no other.
- A link is refused if the archive lacks one of its numbers, even if that's negative or both are the same.
- A reason or a refusal writes a file's number without commas.
