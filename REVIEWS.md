# Reviews

## 2027-01-07, at ca4154f
Three bugs were found. None is in the arithmetic, or in how a correction is applied.

### What was tried
- 1,000 generated neighborhoods with corrections, against a separate minute-by-minute model. They had
  uneven readings, moved meters, gaps, solar, cars, a leap day, and clocks that change at midnight or by
  half an hour. Labels, scores, loadings, reverse energy, shares of data, room, advice and the counts of
  replaced and left-out corrections all agreed.
- Odd headers, names, numbers and ways to write a time, and the limits of readings and options.
- Files that were empty, cut short, joined, given twice, linked or piped, and the program's own output.
- 35 million rows with 117,000 corrections and a plan, which took 20 seconds.

Unless it says otherwise, each case below has meter `a` on `T1`, which is rated 10 kVA.

### Bugs, worst first
**1. An empty file is taken in silence, so lost input passes for a clean result.**
- Input: `m.csv` has the usual header and `a,2026-07-13T18:00,60,5`. `y.csv` should have 12 kWh at 18:00
  and at 19:00 on the 14th, a confirmed overload, but its export failed and left 0 bytes. Run
  `tmp/main m.csv y.csv -c c.csv -r r.csv`.
- Right answer: exit 2, naming `y.csv`. README.md says that each file has a header, and that a mistake
  in the input exits with 2. A corrections file "may have no rows", but still has the columns.
- What it did: exit 0 with no warning, and `T1` is `none` with 0.0% missing.
- An empty `--corrections` file, or a pipe whose writer failed, passes in the same way. So does a file
  that ends after `meter,start,minutes`. A corrections file with one row and no header loses that row,
  warning only of "columns" such as `"60"`, though one with two rows is refused.

**2. One misdated reading makes a plan take minutes.**
- Input: 1,000 transformers of 25 kVA with one meter each, which reads 5 kWh in each hour of 2026-07-14.
  Add `m0,1970-01-01T00:00,60,1`, as from a meter whose clock was reset. Run with
  `--sizes s.csv --csv plan`, where the one size is `50,01-01,50`.
- Right answer: the plan within seconds. There are only 24,001 rows, and NOTES.md allows 1970. The plan
  takes 0.02 seconds without that row, and the league alone takes 0.3 with it.
- What it did: it took 186 seconds, or 167 with the row as a correction. Nothing names the row.

**3. Rows that disagree pass as an exact repeat.** This is minor, as no figure comes out wrong.
- Input: `a,2026-07-14T19:00,60,15,,` and `a,2026-07-14T19:00,60,18,3,` among the corrections. Readings
  files do the same.
- Right answer: exit 2 for an overlap. The imports and exports differ, and the ticket, README.md and
  NOTES.md all say that any overlap but an exact repeat stops the run.
- What it did: exit 0, with `ignoring 1 repeated reading`. It does the same for two rows of over an hour
  that differ only in being `actual` and `estimated`.

### For the owner to decide
These follow the written rules or look deliberate, but each could mislead a planner.
- **A second `-r` or `--sizes` drops the first in silence,** though `--corrections` adds up. With
  `T1,05-01,10` in one ratings file and `T1,11-01,15` in a second, two July hours at 12 kW are `none`.
- **A file that's cut inside its last number is accepted.** A correction of 15 kWh that's cut to `1`
  cleared a confirmed overload. Only the missing end of line could show it.
- **An estimated correction replaces an `actual` reading of over an hour.** A day's actual 300 kWh,
  which is 125% all day, became an estimated 30 and `none`, with only `replaced 1 reading`.
- **An estimated correction of a measured reading is left out even if it's higher,** as with 30 kWh for
  12. It gets a warning. This is the open question in NOTES.md, and the ticket would apply it.
- **Measured hours can't replace an estimated day.** 24 actual hourly corrections that showed an overload
  were all left out, with warnings, and `T1` stayed `none`.
- **One stray reading lifts the plan's refusal.** Readings from 18:00 to 20:00 with
  `--cars 1 --charging 23:00-07:00` are refused. With a late reading from a year before, the advice is
  `keep`, though nothing was measured in the charging hours. Missing data does show 100.0%.
- **The edges of the intervals can hide or stretch an overload.** A measured 12 kW from 18:05 to 20:05 is
  `none`, though `--interval 5m` confirms it. 17.45 kW from 18:05 to 19:55 is confirmed for 2.00 hours.
- **One unfilled quarter-hour can hide an overload.** 20 kW from 18:00 to 21:45, with 19:45 missing and no
  similar day, is `none` at 200%.

## 2027-01-07, a second review, at c8b4e4c
This looked where the review above didn't, and doesn't repeat what that found. No code has changed since.
Three more bugs were found. The first is a wrong answer in a rare setting, and the other two are minor.

### What was tried
- 600 generated neighborhoods whose readings, gaps and moves fall on odd seconds, in ten zones. Among them
  were ones that skip a day, change by two hours, or have moved by part of an hour. The filled energy and
  the shares of estimated and missing data all matched a separate model. The report, `-t` and the three
  sheets agreed with each other, and shuffling every file's rows changed nothing.
- 6,000 damaged connections, ratings and sizes files, with no panic. Other encodings and line endings,
  stray quotes, doubled columns, placeholder dates, odd options and names, and output that can't be written.
- Large inputs of other shapes: 200,000 transformers, 200,000 meters on one, a rating or a connection for
  each day, 499 sizes, monthly readings, and 1.75 million corrections that were all left out. None took over
  16 seconds. Gaps cost the most: 1.75 million rows took 0.6 seconds, or 7 with a gap after each.

Unless it says otherwise, each case below has meter `a` on `T1`, which is rated 10 kVA.

### Bugs, worst first
**1. An estimate on another transformer can clear a measured overload, and turn an order into `keep`.** It
takes a zone whose clocks have moved by part of an interval. In the two below, the default `15m` is safe.
- Input: `a,2026-07-14T18:00,60,12,,` and `a,2026-07-14T19:00,60,12,,`, and the one size `15,01-01,15`. Run
  with `-z Asia/Singapore --interval 1h --sizes s.csv --csv plan`, and `T1` is `confirmed`, with the advice
  `15 kVA`. Then add `b,1970-01-01T12:00,60,0,,estimated`, where `b` is on `T2`, which is also 10 kVA.
- Right answer: the same overload and advice. By rules 5 and 9 in NOTES.md, a measured overload is reported
  whatever the estimates say, and an estimate never adds room or makes the advised size smaller.
- What it did: `T1` is `none`, with a room of 0 in place of none, and both advices are `keep`. There's no
  warning. Its intervals now start on the half hour, which NOTES.md's "first day's midnight" allows.
- An `actual` row does the same. In `Australia/Lord_Howe` it takes no misdated row, as one of 2026-04-01 will do.

**2. A name that a spreadsheet reads as a date isn't marked in CSV output.**
- Input: those two readings, with the transformer named `MAR12` or `DEC-01`, and any of the three sheets.
- Right answer: `'MAR12`. NOTES.md says that a name gets a `'` if a spreadsheet would change it as it would 3-4.
- What it did: it wrote `MAR12`, though `3-4` became `'3-4`. No spreadsheet was at hand to open it in, but
  `stet doc csv.Writer.for_people` says that MAR12 is read as a date.

**3. A period that's shorter than `--sustain` can get a plan.**
- Input: `a,2026-07-14T18:10,50,1,,` and `a,2026-07-14T19:00,50,1,,`, with `--sizes s.csv --cars 1`.
- Right answer: exit 2, by NOTES.md: "A period that's shorter than `--sustain` has no plan". This one is 100
  minutes. The plan's ticket counted whole intervals, though, so it may be the note that's wrong.
- What it did: exit 0, and `keep`. The same 100 minutes from 18:00 are refused.

### For the owner to decide
These follow the written rules or look deliberate, but each could mislead a planner.
- **The plan is for the homes that a transformer had, and not those that it has now.** `a` drew 20 kW all of
  one day on `T1`, and then moved to `T2`, also 10 kVA, for a quiet day. The advice is `25 kVA` for `T1`,
  which now has no homes, and `keep` for `T2`. Both show 0.0% missing.
- **Without `-z`, charging hours are in UTC, even if every reading has an offset.** Take a day at `-05:00`
  with 8 kW from 19:00 to 21:00, and 1 kW otherwise. With `--cars 1 --charging 17:00-23:00` it's `keep`, but
  `25 kVA` with `-z America/Chicago`. Only the report's heading names the zone, and the plan's sheet doesn't.
- **Blank readings at the end of the period don't count as missing.** A day of readings and then a day of
  rows with a blank `import_kwh` is `none` with 0.0% missing, and no warning.
- **Two measured hours confirm all the estimated ones that they touch.** Two hours at 10.1 kW and then an
  estimated day at 20 kW is confirmed for 26.00 hours, with 0.00 suspected. Estimates give 2,400 of its
  score of 2,402.
- **Losing more data can confirm an overload.** One home exports 12 kW from 11:00 to 14:00 while its
  neighbor draws 5, which is `none`. A gap of four hours in the neighbor's readings makes that `suspected`,
  and one of five makes it `confirmed`.
- **A placeholder such as 9999 passes as measured, and spreads.** One hour of 9999 kWh filled the next
  day's gap, between hours of 11 kW, for a confirmed score of 99,920. Elsewhere the plan said `keep` at a peak
  loading of 100,062%. Neither had a warning.
- **A meter that's refitted at another house brings its old habits.** A gap on its first day on `T2` was
  filled from its last day on `T1`, which gave `T2` a suspected overload.
- **A lost row of ratings can't be noticed.** With only `T1,11-01,15`, two July hours at 12 kW are `none`.
- **An ignored column can change the answer, with only its warning.** Under the heading `Quality`, estimates
  count as measured and confirm an overload. In a `note` column, ditto marks (`"`) on two rows make one cell
  of all that's between them. That lost a reading, and a confirmed overload with it.
