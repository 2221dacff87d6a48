# Transformer Loading League

This program is for the planners at an electric utility, who have to decide which neighborhood
transformers to replace. Electric cars are straining those transformers, and they have no meters of
their own. The homes that they supply do have smart meters, so the program adds up what those homes
used at the same time.

It prints a league, which ranks the transformers by how far and how long they were overloaded, and
shows which homes share each peak. It can also plan what size each transformer should be, and how many
more cars it has room for.

## The files that you need
You need three CSV files, each with a header. The folder sample/ has an example of each.

The **readings** say what each meter recorded, and there may be several files of them. `import_kwh` is
what the home drew in the minutes from `start`, and `export_kwh` is what it sent back. `quality` is
`actual` or `estimated`. The last two columns are optional.

    meter,start,minutes,import_kwh,export_kwh,quality
    elm-12,2026-07-14 00:00,60,0.594,0.000,actual

The **connections** say which transformer supplied each meter, and when. `until` is the first moment at
which the meter is no longer connected, so a meter that moves has the same date in both rows. A blank
is open-ended, and the `until` column is optional.

    meter,transformer,from,until
    oak-7,T-ASH,2016-05-01,2026-07-15
    oak-7,T-OAK,2026-07-15,

The **ratings** say what each transformer can carry. A season starts on a month and a day, and lasts
until that transformer's next one. A single row covers the whole year.

    transformer,season_start,kva
    T-ELM,05-01,15
    T-ELM,11-01,19.5

A plan also needs a file of the sizes that are in stock, and corrected readings can come in a file of
their own. Both are described below.

## Running the league
From the top of this project, build the program and run it on the sample. `-c` names the connections,
`-r` names the ratings, and `-z` is the time zone that the homes are in.

    stet build
    tmp/main sample/readings.csv -c sample/connections.csv -r sample/ratings.csv -z America/Chicago

That prints the league for two made-up days, an account of the energy, and the peak of each ranked
transformer's worst overload. Here's part of it:

                                         Total  Suspected     Peak  Reverse  Reverse  Estimated  Missing
    Rank  Transformer  Overload   Score  hours      hours  loading  peak kW    hours       data     data
       1  T-ELM        confirmed  154.8   3.00       0.00   157.9%     2.02    12.00       0.0%     0.0%
       2  T-OAK        suspected   98.2   3.00       3.00   140.1%     0.00     0.00       2.5%     0.0%
       -  T-ASH        none           -      -          -    76.6%    11.48    22.00       0.0%     5.0%

    T-OAK: suspected overload from 2026-07-15 19:00 for 3.00 hours, score 98.2
    Peak of 21.01 kW at 2026-07-15 19:00, 140.1% of 15 kVA
      Meter    kW  Share  Data
      oak-3  9.38  44.6%  estimated
      oak-5  9.33  44.4%  measured
      oak-7  2.31  11.0%  measured

These options change what counts as an overload, and what is printed.

| Option | Default | What it does |
|-|-|-|
| `-z`, `--zone NAME` | `UTC` | The local time zone, for dates, seasons and similar days |
| `--interval TIME` | `15m` | The intervals that readings are aligned to. It has to divide an hour |
| `--sustain TIME` | `2h` | How long an overload has to last |
| `--max-gap TIME` | `4h` | The longest gap to fill. `0s` fills none |
| `--power-factor N` | `1` | The homes' kW per kVA |
| `--corrections FILE` | | Applies corrected and late readings, as described below |
| `-t`, `--transformer NAME` | | Shows one transformer, with the shares of every overload's peak |
| `--csv league` | | Prints a row for each transformer |
| `--csv peaks` | | Prints a row for each meter in each overload's peak |

It exits with 0 whether or not there are overloads, with 2 for a mistake in the input, and with 3 if
its output couldn't be written.

## Reading the league
- **Above the rating** means more than one watt above the season's rating times the power factor.
  Scores and loadings are measured from the rating itself, with no margin.
- An **overload** is an unbroken stretch above the rating, in either direction, that lasts for
  `--sustain` or longer. It's **confirmed** if, for that long without a break, the measured load and
  the load with estimates are both above the rating in the same direction. Any other is
  **suspected**. A transformer is confirmed if any of its overloads is.
- **Estimates** may raise a load that was measured above the rating, but never lower it. Such an
  interval is judged on its measured load if that's further from zero, and every other on its load
  with estimates. Overloads, scores, peaks and loadings all follow the load that's judged.
- At a peak that's judged on its measured load, each home's share is just what it measured, and one
  with any estimate in that interval is labeled **estimate left out**. The account of the energy and
  the reverse flow figures include every estimate.
- **Score** is percent above the rating times hours, over all the overloads: 20% over for 3 hours
  scores 60. **Total hours** is how long they lasted, and includes the **suspected hours**.
- **Peak loading** is the highest interval against its rating, whether or not it was sustained.
- **Reverse** flow is when the homes together export over one watt more than they draw.
- **Estimated data** is the meters' estimated time on the transformer, as a share of their measured
  and estimated time on it. With no data it's 0.0.
- **Missing data** is a share of the time that the meters were connected.

## Limits that could mislead a planner
- **Missing time adds no load.** So one unfilled interval can hide an overload, a silent neighbor can
  confirm an export that it would have offset, and a plan can overstate the room. Blank rows at the
  ends of the period don't count as missing.
- **A confirmed overload may be mostly estimated.** The measured readings only have to show it for
  `--sustain`, and all its hours and its score then count as confirmed.
- **Loads are judged in whole intervals.** One that starts or ends partway through an interval can count
  as a little shorter or longer than it was, so one that lasts for just `--sustain` can be missed.
- **The plan is for the period's own days and homes.** It misses a harder season that the readings leave
  out, and it's for the homes that a transformer had then, even if they've since moved.
- **The charging hours may not be the ones that you meant.** Without `-z` they're in UTC, even if every
  reading has an offset. A stray reading can stretch the period, and so lift the refusal of charging
  hours that were never measured.
- **Some bad input passes as good.** That goes for a placeholder such as 9999, a file that's cut inside
  its last number, ditto marks (`"`) that swallow the rows between them, and a lost row of ratings.
- **Some estimates stay wrong.** Measured hours can't correct an estimated day, since each correction has
  to match one reading. A moved meter's gaps are filled from what it measured at its old home.

## Planning sizes and room for cars
`--sizes` adds a plan, from a file of the sizes that are in stock. Its columns are
`size,season_start,kva`, where `size` is the nameplate kVA, and a size's rows are its ratings.

    tmp/main sample/readings.csv -c sample/connections.csv -r sample/ratings.csv -z America/Chicago \
      --sizes sample/sizes.csv --cars 1 --charging 18:00-07:00

The plan follows the league's table, and `-t` shows that transformer's row of it:

    Plan for 1 more car on each transformer, charging at 7.2 kW, 18:00-07:00
                                  Room             Room     Peak  Measured  Estimated  Missing
    Rank  Transformer  Overload    now  Advice    after  loading  advice         data     data
       1  T-ELM        confirmed     -  37.5 kVA      2    82.4%  37.5 kVA       0.0%     0.0%
       2  T-OAK        suspected     -  37.5 kVA      2    75.3%  25 kVA         2.5%     0.0%
       -  T-ASH        none          0  25 kVA        2    67.5%  25 kVA         0.0%     5.0%

    To do           Transformers  Resting on estimates
    Order 25 kVA               1                     0
    Order 37.5 kVA             2                     1
    Split                      0                     0
    In all                     3                     1

- An **added car** draws its full power, as measured load, in each interval that overlaps the period
  and starts in the charging hours. Overloads are then found as above, and a suspected one counts.
- **Room** is how many cars can be added, one at a time, before the next would bring an overload. It
  stops at 99, and is blank if there's an overload with no cars added. **Room now** is on the present
  ratings, and **room after** on the advised ones.
- The **advice** is `keep` if the room now is `--cars` or more. Otherwise it's the smallest size that
  would have that room, or `split` if none would. It's `no data` if the league says so.
- **Peak loading** is on the advised ratings, with no cars or with `--cars`, whichever is higher. It
  can be over 100%, as a peak that isn't sustained is no overload.
- **Measured advice** is from the measured load and the cars alone. Advice that differs from it
  **rests on estimates**.

| Option | Default | What it does |
|-|-|-|
| `--sizes FILE` | | Turns the plan on. The other four need it |
| `--cars N` | `0` | How many more cars each transformer should have room for, up to 99 |
| `--charger KW` | `7.2` | What each car draws, from 1 to 1,000, to three decimal places |
| `--charging 23:00-07:00` | all day | The cars' hours by the local clock, not including the second time |
| `--csv plan` | | Prints a row for each transformer |

The plan is refused if the period has no unbroken run of charging as long as `--sustain`, since any
number of cars would seem to fit. It's also refused if the period has a silence, as described below.

## How the input is read
Each file is CSV with a header. A file whose header is missing, or lacks a required column, stops the
run even if it has no rows. A heading matches its column whatever its capitals, and two headings for
one column stop the run.

Rows may be in any order. Times are ISO 8601, such as `2026-07-14T18:30-05:00`. One with no offset is
local, and a bare date is the start of that day.

`-c`, `-r`, `--sizes` and `--corrections` may each be given more than once, and its files are read as
one. A connection, rating or size that exactly repeats another counts once, with no warning. Any other
clash stops the run, within a file or between files.

A reading's energy is spread evenly over its minutes. One of more than an hour counts as estimated,
since when its energy was used is a guess.

A gap between two of a meter's readings is filled with the mean of what it measured at the same
clock time on up to four similar days. Those are the nearest within two weeks, with weekdays for a
weekday and weekends for a weekend. A gap with no such day stays missing.

The **period** runs from the first reading of any meter to the last. Each of its intervals has to start
at a whole multiple of `--interval` past the hour, by the local clock. If the zone's clocks move so that
one wouldn't, the run exits with 2. Those of `Australia/Lord_Howe` move by half an hour, so a period in
which they do can't have `--interval 1h`, but can have `30m`.

A **silence** is more than 1,000 days of 24 hours, within the period, in which no meter has a reading,
once corrections are applied. It may mean that a reading is misdated. With `--sizes`, a silence exits
with 2. Without it, each gets a warning, and every reading still counts. Both messages name the meter
and start of a reading on each edge of the silence.

The readings are held in memory. A year of quarter-hours from 1,000 meters (35 million rows) took
30 seconds and 1.2 GB. A plan adds about a quarter to the time, and a correction for every row about
doubles both.

## Corrected and late readings
`--corrections FILE` takes the rows that the meter data system sends afterward. The file has the
columns, limits and refusals of a readings file, and may have no rows. A row with a blank `import_kwh`
changes nothing.

- A correction **replaces** the reading with the same meter, minutes and start, however that moment is
  written. Its import, export and quality all take the place of the old ones. One warning, such as
  `replaced 2 readings`, counts those whose net energy changed, or that went from estimated to measured.
- One that overlaps none of its meter's readings is **late,** and is added, even if its meter is new or
  it lengthens the period.
- One that overlaps a reading without matching it is **left out.** So is an estimated correction of a
  measured reading, since it could hide a measured overload. Each gets a warning with its meter, its
  start and the reason, and the run goes on.

Gaps, the league, the peaks, the account of the energy and the plan all follow the corrected readings.
Among the corrections, an exact repeat counts once and any other overlap stops the run. So does an
overlap among the readings files, even if it has a correction.

## What's proved, and what's tested
The program makes three promises, and each is proved for every input that it accepts:

1. **A peak always comes from simultaneous demand,** and never from adding each home's separate maximum.
   Its load and its shares are all from one interval.
2. **Realigning intervals preserves every watt-hour.** A transformer's intervals add up to exactly the
   net energy of its homes' readings and filled gaps.
3. **An overload that appears only with estimated readings is labeled as suspected.** So is a transformer
   whose overloads all do.

The proofs start from the rows once they're parsed, and end at the league and the plan, before they're
rounded and printed. So for these promises too, reading the files and printing the results are only
tested. The proofs are about runs that finish, and don't rule out a crash. Their rules for loads,
peaks, overloads and cars are about whole intervals.

In full, these things are proved:
- **Readings.** A row's net energy goes to its own meter and time. It counts as measured unless it's
  marked as estimated or is for over an hour. No meter has two readings for one moment.
- **Corrections.** Each is either applied to its own meter or left out for a true reason: it overlaps a
  reading without matching it, or it would put an estimate in place of a measured reading. A correction
  and the reading that it replaces never both count, and no other reading is added, changed or lost. A
  reading counts as replaced just when it changed.
- **Connections.** None is lost or invented, and a meter is never on two transformers at once. A
  transformer gets what its meters recorded while they were on it, once, and still marked as measured
  or estimated. Anything else that it gets is an estimate in a short gap, and overlaps no reading.
- **Aligning** a transformer's readings preserves their net energy exactly. A reading is cut in
  proportion to time, to within a milliwatt-minute at each cut.
- **Intervals.** Every interval of the period starts at a whole multiple of `--interval` past the hour,
  by the zone's offset at that moment.
- **Silences.** The period runs from the first reading to the last. Each silence in it is found, with a
  reading on each edge, and nothing shorter is. No plan is made over one.
- **Ratings.** A date gets the rating of the season that's in force. The margin is exactly one watt.
- **Loads.** An interval's load is the sum of what the homes used in that same interval, and its
  measured load is that sum without the estimates. It's judged on the measured load just when that's
  above the rating and further from zero.
- **Peaks.** A peak is the first interval whose judged load is highest against its rating, in its
  overload or overall. Each share is what that home used then, or just what it measured if the peak
  is judged that way, and the shares add up to the peak.
- **Overloads.** Every stretch of intervals whose judged load is above the rating for `--sustain` is
  reported once, and nothing shorter or milder is. One that the measured readings alone show is
  always reported, whatever the estimates say. An overload is confirmed just when, for that long,
  it's there in the same direction both with the estimates and without them. A transformer's row in
  the league table and the league sheet says "suspected" just when it has overloads and all of them
  are.
- **Ranking.** An overload's score is its depth times its duration. Each transformer with meters is
  listed once, and never above one with a higher total. NOTES.md says how finely scores are rounded.
- **Reverse flow.** Its time, energy and peak come from just the intervals with a net export of more
  than a watt, counting the estimates.
- **Cars** add exactly their power to each interval that overlaps the period and starts in their
  hours, and to no other. No plan is made unless they charge for `--sustain` without a break.
- **Room.** No number of cars up to the room brings an overload, and one more does, unless the room is
  99. It's blank just when there's an overload with no cars.
- **Advice.** On the advised ratings, no number of cars from none to `--cars` brings an overload.
  Unless the advice is `keep`, some such number does on the present ratings and on each smaller size,
  or on every size for `split`. Each transformer with a reading gets advice, from its own homes.
- **Measured advice** follows the same rule, on the load that it's given. Over the same period and on
  the same ratings, that load never has less room than the load with estimates, so the advice never
  asks for less than the measured advice. That this load has no estimates in it is only tested.

Every run checks that each transformer's energy equals what its own meters recorded while they were
on it, plus its filled gaps. It also checks that all of it, with what had no transformer, accounts for
all the readings. A plan checks that each transformer's intervals line up with the cars'.

These things are only tested:
- Parsing the files and options, that valid rows aren't refused, and passing them on to the
  calculation. That includes that every file is read and has its header checked, and that the answer
  is the same however the rows are spread over files or the headings are capitalized.
- Time zones, and which day an interval is in.
- That each transformer's intervals are among the period's, that `--interval` is refused only where it
  has to be, and that a transformer's overloads don't depend on meters that were never on it.
- Which short gaps get filled, from which days, and with how much. That includes that a similar day
  was measured at the gap's own clock times, and that the plan fills the gaps as the league does.
- That the margin is enough to keep rounding from inventing an overload or a reverse flow.
- The shares of estimated and missing data, each home's Data label, and the count of meters.
- The order of ties and of a peak's shares, and which overload the report shows as the worst.
- The warnings, including one for each silence and each correction that's left out, and the total of
  replaced readings.
- That added cars change neither the league, the peaks nor the account.
- Gathering each size's ratings, the plan's peak loading and totals, and that a plan with enough
  charging and no silence isn't refused.
- Totaling the hours, rounding and printing, including the label that's printed for each overload.

Besides examples, the report, `-t` and the sheets are compared with a slow model on generated
neighborhoods. Those vary the interval, power factor, `--sustain` and `--max-gap`, run through both
changes of the clocks, and move or cut off meters in the middle of a reading. The model works in
steps of five minutes, so other times are only tested by examples and for keeping their energy.
Other tests delete every estimate, and expect each confirmed overload to remain and none to grow.
They expect a stray reading to change no other transformer's estimated data, a home with fixed
habits to be estimated exactly as the clocks change, and equal overloads to tie. One gives a plan's
cars a meter of their own, and expects the league to bear out the advice. Scripts run a year of
readings, and take each sum past 64 bits.
