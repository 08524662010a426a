# Reviews

## 2027-01-09, of 185eaa0
**No bug found.** Every answer was the one that README.md and NOTES.md give. But some of those answers
could hurt, and they're listed below.

### What was tried
- A separate program added the package with `stet add`, and was built three ways: as usual, without
  AVX-512, and with `--dev`. Its dates, reasons, eligible files and moves were compared with those of a new
  model in Python, for 1.6 million random files under four policies each. None differed.
- Those had repeats, overlapping extracts, shuffled histories, ties, circles of links, the years 0 and 9999,
  odd and nearly equal names, up to 700 kinds of event and over 1,024 rules, refused files among good ones,
  and comparisons of comparisons. Archives had up to 300,000 files, with sizes on each side of a packing.
- Every history of up to six events of six kinds, on one day or two, also matched, under four rules.
- A million holds on one file, 20,000 classes in a rule, and ladders, two-way chains and a clique with
  millions of links each took under 1.5 s. The benchmark took 2.0 s, as README.md says.
- README.md's example prints what it says, also as a release. Reading a schedule after its archive has
  changed doesn't compile.

### For the owner to decide
Each of these was seen. Unless it says otherwise, the rule keeps a file for six years from closure, and the
file was closed on 2019-06-30. The first five let a file go.

1. **An older extract that's listed last can free a held file.** NOTES.md doesn't mention this one.
   "Ortiz" is placed, released and placed on 2021-01-01, which reads `On hold: "Ortiz" since 2021-01-01.`
   Follow that with an extract that was taken earlier that day, and has just the placing and the release.
   It adds only repeats, but the file now reads `May be destroyed from 2025-07-02`, and is eligible. With
   the older extract first, it stays on hold. Likewise a file that's reopened, closed and reopened on
   2020-01-01 gets the date 2026-01-02. The ticket asks for these dates, so this isn't called a bug, but
   the exception that's meant to keep such files depends on the extracts' order. Should a day like this
   go to review?
2. **A second complaint in one day is lost.** A rule starts on "resolved" and stops on a complaint. A
   complaint, "resolved" and another complaint on 2020-01-01 read `May be destroyed from 2026-01-02`. With
   the second complaint a day later, the file is kept. In the short histories above, a lost stop was the
   only way that ignoring repeats freed a consistent history sooner than counting them would.
3. **Two holds with one name, placed on one day, end with one release.** "Ortiz" is placed twice on
   2021-01-01 and released on 2021-01-10. It reads `May be destroyed from 2025-07-11`. With the placings a
   day apart, it goes to review. The ticket asks for this, so each matter needs a name of its own.
4. **One "resolved" answers every complaint.** Under the rule in 2, complaints on 2020-01-01 and 2020-01-02
   and one "resolved" on 2020-02-01 read `May be destroyed from 2026-02-02`.
5. **A rule that doesn't start on closure frees a file that's in use.** A rule starts on "repaid". A file
   that's repaid on 2015-01-01, closed on 2016-01-01 and reopened on 2026-01-01 reads
   `May be destroyed from 2021-01-02`, with no word of the reopening.
6. **Some files are kept for good, with an untrue reason and no review.** So no clerk is asked to look.
   - Closed, reopened and closed on 2019-06-30 reads `is waiting for closure`.
   - "Ortiz", open since 2020, is released, placed and released on 2021-01-01. It reads `On hold`.
   - "Ortiz" is placed and released on 2021-01-01, and a second extract repeats just the placing. It reads
     `On hold`, where the ticket asks for 2025-07-02. This is the first open question in NOTES.md.

## 2027-01-09, of 89bb1a2
**No bug found.** This review looked where the one above didn't, and adds five cases for the owner.

### What was tried
- A separate caller matched a new Python model on nearly 300,000 random files, in a plain build, a release,
  JavaScript and Wasm. That took in the wording of each refused file, link and rule, names that need
  escaping, and archives that were copied, or grown between schedules.
- Its answers were the same on 1, 2, 3, 7 and 64 threads, with six callers of one archive at once, in an
  isolated task and in one past its deadline. Valgrind found nothing on 11,000 files. ARM wasn't tried, as
  the toolchain here couldn't build for it.
- With the repeats taken out, those files got the same answers as at bef447e, before the ticket on repeats.
  Listing each history twice, or each event twice, changed nothing.
- The benchmark and ten odd archives took about the same time and memory as at bef447e. They included a
  million classes, 100,000 kinds of event, five million names of holds and 300 million events out of order.
  The slowest took 15 s, for a file that was held a million separate times, under 501 rules.
- Node 22 crashes on the Wasm build unless it's given `--no-turbo-fast-api-calls`. So it does on a program
  that only reads its input, without this package.

### For the owner to decide
Each of these was seen, and follows README.md and NOTES.md. Unless it says otherwise, the rule keeps a file
for six years from closure, and the file was closed on 2019-06-30. The first four let a file go.

1. **Closure cancels a complaint that was never resolved.** A rule starts on closure or "resolved", and
   stops on a complaint. With a complaint on 2019-07-01, the file is kept until that's resolved. With one on
   2019-06-01, it reads `May be destroyed from 2025-07-01`, with no word of the complaint. Reopening and
   closing the file also clears the later one. Should closure start a period while a stop stands?
2. **A hold that was reported as open can be forgotten.** "Ortiz" is placed, released and placed on
   2021-01-01, which reads `On hold`. Add a placing on 2021-02-01 and a release on 2021-03-01, and it reads
   `May be destroyed from 2025-07-31`, after three placings and two releases. Before the ticket on repeats,
   it went to review and named the hold. Now it's the consistent history, without the February placing,
   that goes to review.
3. **An overlap can swap two events that each happened once.** A rule starts on "resolved" and stops on a
   complaint. "resolved" and then a complaint on 2020-01-01 keep the file. If an extract that has only the
   complaint is listed before those, it reads `May be destroyed from 2026-01-02`, as in case 2 above. The
   ticket asks for this, but listing extracts oldest first doesn't help if the older one lacks a kind of event.
4. **The exception that's meant to keep a file can free it.** A rule keeps a file for a year from
   reopening, and stops on closure. A file that was closed in 2010, and reopened and closed on 2020-01-01, is
   kept. Repeat that reopening, and it reads `May be destroyed from 2021-01-02`. The ticket would keep it.
5. **A reason can give a day for a file that has none.** Files 0 and 1 support each other, and file 0 is in
   review. Its reason ends `It supports file 1, which is kept through 2025-06-30.` That comes from file 1's
   own date, but file 1 reads `Keep: it supports file 0, which is in review.` A clerk who reads only the
   first could take file 1 to be free.
