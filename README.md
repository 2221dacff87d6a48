# Transformer Loading League

Adds household smart meter readings up to the transformers that supply them, ranks those under
sustained overload, and shows who shares each peak.

    stet build
    tmp/main sample/readings.csv -c sample/connections.csv -r sample/ratings.csv -z America/Chicago

That prints the league for two made-up days, an account of the energy, and the peak of each ranked
transformer's worst overload. Here's part of it:

                                         Total  Suspected     Peak  Reverse  Reverse  Estimated  Missing
    Rank  Transformer  Overload   Score  hours      hours  loading  peak kW    hours       data     data
       1  T-ELM        confirmed  154.8   3.00       0.00   157.9%     2.02    12.00       0.0%     0.0%
       2  T-OAK        suspected   98.2   3.00       3.00   140.1%     0.00     0.00       2.5%     0.0%
       -  T-ASH        none           -      -          -    76.6%    11.48    22.00       0.0%     5.0%

    T-OAK: suspected overload from 2026-07-15 19:00 for 3.00 hours, score 98.2
    Peak of 21.01 kW at 2026-07-15 19:00, 140.1% of 15 kVA
      Meter    kW  Share  Data
      oak-3  9.38  44.6%  estimated
      oak-5  9.33  44.4%  measured
      oak-7  2.31  11.0%  measured

## Reading the league
- An **overload** is an unbroken stretch above the season's rating, in either direction, that lasts
  for `--sustain` or longer. It's **confirmed** if the measured readings alone stay above the rating
  for that long, and otherwise **suspected**. A transformer is confirmed if any of its overloads is.
- **Score** is percent above the rating times hours, over all the overloads: 20% over for 3 hours
  scores 60. **Total hours** is how long they lasted, and includes the **suspected hours**.
- **Peak loading** is the highest interval against its rating, whether or not it was sustained.
- **Reverse** flow is when the homes together export more than they draw.
- **Estimated** and **missing** are shares of the time that the meters were connected. Missing time
  adds no load, so a transformer with a lot of it may be worse than it looks.

| Option | Default | What it does |
|-|-|-|
| `-z`, `--zone NAME` | `UTC` | The local time zone, for dates, seasons and similar days |
| `--interval TIME` | `15m` | The intervals that readings are aligned to. It has to divide an hour |
| `--sustain TIME` | `2h` | How long an overload has to last |
| `--max-gap TIME` | `4h` | The longest gap to fill. `0s` fills none |
| `--power-factor N` | `1` | The homes' kW per kVA |
| `-t`, `--transformer NAME` | | Shows one transformer, with the shares of every overload's peak |
| `--csv league` | | Prints a row for each transformer |
| `--csv peaks` | | Prints a row for each meter in each overload's peak |

It exits with 0 whether or not there are overloads, and with 2 for a mistake in the input.

## The input
Each file is CSV with a header, and its rows may be in any order. Times are ISO 8601, such as
`2026-07-14T18:30-05:00`. One with no offset is local, and a bare date is the start of that day.

**Readings,** in one file or several: `meter,start,minutes,import_kwh,export_kwh,quality`. The last
two columns are optional. `export_kwh` is what the home sent back, and `quality` is `actual` or
`estimated`. A reading's energy is spread evenly over its minutes.

**Connections:** `meter,transformer,from,until`. `until` is the first moment at which the meter is
no longer connected, so a meter that moves has the same date in both rows. A blank is open-ended.

**Ratings:** `transformer,season_start,kva`. A season starts on a day such as `05-01`, and lasts
until that transformer's next one. A single row covers the whole year.

A gap between two of a meter's readings is filled with the mean of what it measured at the same
clock time on up to four similar days. Those are the nearest within two weeks, with weekdays for a
weekday and weekends for a weekend. A gap with no such day stays missing.

The readings are held in memory. A year of quarter-hours from 1,000 meters (35 million rows) took
30 seconds and 1.2 GB.

## What's proved, and what's tested
Proved, about the calculation:
- Aligning readings preserves their net energy exactly. An interval gets the part of a reading that
  matches its share of the time, to within a milliwatt-minute.
- An interval's load is the sum of what the homes used in that same interval. The peak is the
  interval that's highest against its rating, and the homes' shares add up to it.
- Given each interval's load and rating, and the number of intervals that counts as sustained, every
  sustained overload is found once, and nothing shorter or milder is. It's confirmed just when the
  measured load alone shows it.
- An accepted meter is never on two transformers at once, and never has two readings for one moment.
- A gap's estimate is marked as estimated, lies in a short gap, and overlaps no reading.
- The ranking loses no transformer, and puts none above one with a higher score.

Checked on every run: the transformers' energy equals the readings', plus the filled gaps, less what
had no transformer.

Only tested: reading the files, time zones, choosing a reading's transformer and a day's rating,
which gaps get filled and with what, the scores, reverse flow, the shares of estimated and missing
data, the code that joins the proved steps, and all that's printed. Besides examples, the whole
program is compared with a slow model on generated neighborhoods, and is run on a year of readings.
