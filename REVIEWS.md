# Reviews

## 2027-01-07, at ca4154f
Three bugs were found. None is in the arithmetic, or in how a correction is applied.

### What was tried
- 1,000 generated neighborhoods with corrections, against a separate minute-by-minute model. They had
  uneven readings, moved meters, gaps, solar, cars, a leap day, and clocks that change at midnight or by
  half an hour. Labels, scores, loadings, reverse energy, shares of data, room, advice and the counts of
  replaced and left-out corrections all agreed.
- Odd headers, names, numbers and ways to write a time, and the limits of readings and options.
- Files that were empty, cut short, joined, given twice, linked or piped, and the program's own output.
- 35 million rows with 117,000 corrections and a plan, which took 20 seconds.

Unless it says otherwise, each case below has meter `a` on `T1`, which is rated 10 kVA.

### Bugs, worst first
**1. An empty file is taken in silence, so lost input passes for a clean result.**
- Input: `m.csv` has the usual header and `a,2026-07-13T18:00,60,5`. `y.csv` should have 12 kWh at 18:00
  and at 19:00 on the 14th, a confirmed overload, but its export failed and left 0 bytes. Run
  `tmp/main m.csv y.csv -c c.csv -r r.csv`.
- Right answer: exit 2, naming `y.csv`. README.md says that each file has a header, and that a mistake
  in the input exits with 2. A corrections file "may have no rows", but still has the columns.
- What it did: exit 0 with no warning, and `T1` is `none` with 0.0% missing.
- An empty `--corrections` file, or a pipe whose writer failed, passes in the same way. So does a file
  that ends after `meter,start,minutes`. A corrections file with one row and no header loses that row,
  warning only of "columns" such as `"60"`, though one with two rows is refused.

**2. One misdated reading makes a plan take minutes.**
- Input: 1,000 transformers of 25 kVA with one meter each, which reads 5 kWh in each hour of 2026-07-14.
  Add `m0,1970-01-01T00:00,60,1`, as from a meter whose clock was reset. Run with
  `--sizes s.csv --csv plan`, where the one size is `50,01-01,50`.
- Right answer: the plan within seconds. There are only 24,001 rows, and NOTES.md allows 1970. The plan
  takes 0.02 seconds without that row, and the league alone takes 0.3 with it.
- What it did: it took 186 seconds, or 167 with the row as a correction. Nothing names the row.

**3. Rows that disagree pass as an exact repeat.** This is minor, as no figure comes out wrong.
- Input: `a,2026-07-14T19:00,60,15,,` and `a,2026-07-14T19:00,60,18,3,` among the corrections. Readings
  files do the same.
- Right answer: exit 2 for an overlap. The imports and exports differ, and the ticket, README.md and
  NOTES.md all say that any overlap but an exact repeat stops the run.
- What it did: exit 0, with `ignoring 1 repeated reading`. It does the same for two rows of over an hour
  that differ only in being `actual` and `estimated`.

### For the owner to decide
These follow the written rules or look deliberate, but each could mislead a planner.
- **A second `-r` or `--sizes` drops the first in silence,** though `--corrections` adds up. With
  `T1,05-01,10` in one ratings file and `T1,11-01,15` in a second, two July hours at 12 kW are `none`.
- **A file that's cut inside its last number is accepted.** A correction of 15 kWh that's cut to `1`
  cleared a confirmed overload. Only the missing end of line could show it.
- **An estimated correction replaces an `actual` reading of over an hour.** A day's actual 300 kWh,
  which is 125% all day, became an estimated 30 and `none`, with only `replaced 1 reading`.
- **An estimated correction of a measured reading is left out even if it's higher,** as with 30 kWh for
  12. It gets a warning. This is the open question in NOTES.md, and the ticket would apply it.
- **Measured hours can't replace an estimated day.** 24 actual hourly corrections that showed an overload
  were all left out, with warnings, and `T1` stayed `none`.
- **One stray reading lifts the plan's refusal.** Readings from 18:00 to 20:00 with
  `--cars 1 --charging 23:00-07:00` are refused. With a late reading from a year before, the advice is
  `keep`, though nothing was measured in the charging hours. Missing data does show 100.0%.
- **The edges of the intervals can hide or stretch an overload.** A measured 12 kW from 18:05 to 20:05 is
  `none`, though `--interval 5m` confirms it. 17.45 kW from 18:05 to 19:55 is confirmed for 2.00 hours.
- **One unfilled quarter-hour can hide an overload.** 20 kW from 18:00 to 21:45, with 19:45 missing and no
  similar day, is `none` at 200%.
