# Notes

## Open questions about the spec
None.

## Rules that must always hold
1. A peak is what the homes drew at the same time, never the sum of their separate maximums. Its
   shares come from one interval, and add up to it.
2. Realigning intervals neither loses nor invents a watt-hour.
3. A reading counts once, toward the transformer that its meter was connected to at the time.
   Energy that has no transformer is reported.
4. An overload is confirmed only if it's there both with the estimates and without them. Any other
   is labeled as suspected, however the headings are capitalized.
5. Every sustained overload is reported, and nothing shorter or milder is. One that the measured
   readings alone show is always reported, whatever the estimates say.
6. An estimate fills only a short gap, comes only from measured readings, and never replaces one.
   An estimated correction never replaces a measured reading.
7. A transformer never ranks below one whose overloads come to less in depth and duration.
8. The league bears out the advice. On the advised ratings, no number of cars from none to `--cars`
   brings an overload. Unless the advice is `keep`, some such number does on the present ratings, and
   on each smaller size that was passed over.
9. An estimate never adds room on the same ratings, or makes the advised size smaller.
10. Added cars never change the league, the peaks or the account of the energy.
11. A correction and the reading that it replaces never both count.
12. Every correction is either applied or reported.
13. Without `--corrections`, every answer is from the readings files just as they are.
14. Every file that's named is read, or the run stops and names it.
15. In a run that finishes, a transformer's overloads don't depend on meters that were never on it.

## Other rules
- Two hours is sustained, four hours or less is a short gap, and the power factor is 1, unless an
  option says otherwise. Reverse flow overloads a transformer at the same rating as demand.
- The score is depth times duration, so 10% over for ten hours ranks level with 50% for two.
- A connected meter that has no reading for part of the period counts as missing, even before its own
  first reading or after its last.
- Any reading ends a silence, even one that's estimated or has no transformer. A blank row doesn't.
- Where several meters have a reading on the edge of a silence, the first by name is given. A refusal
  names every silence, and `--interval` too if that's also refused.
- A reading of more than an hour counts as estimated, since when its energy was used is a guess.
- A blank `import_kwh` is a gap, and is refused if the row has an export. A blank `export_kwh` is 0.
- A reading is 0 to 100,000 kWh with at most six decimal places, lasts up to 366 days, and starts in
  the years 1970 to 2099. A rating is 1 to 100,000 kVA. Anything else is refused.
- Two readings are an exact repeat if meter, time and net energy agree, and both count as measured or
  both as estimated. It counts once, with a warning. Any other overlap of a meter's readings stops the run.
- A connection, rating or size repeats another if its values are the same, however its times and
  numbers are written. Any other overlap of a meter's connections stops the run, even on one transformer.
- Repeats among the corrections are counted in the same warning as those among the readings.
- A correction with a blank `import_kwh` and an export is refused, as a reading is.
- Each correction is judged alone, so two half hours don't replace the hour that they cover.
- An estimated correction may be a late reading, or replace any reading that counts as estimated,
  which includes an `actual` one of more than an hour.
- Late readings get no warning, and are enough for a run whose readings files have no rows.
- A local time that happens twice or never, as the clocks change, is refused unless it has an offset.
- A reading that spans a change of transformer is split in proportion to time.
- A meter's energy while it has no transformer, and an unknown column, each get a warning.
- A transformer with meters in the period needs a rating. One with no meters then isn't listed.
- One interval that isn't above the rating ends an overload, even if that's for lack of data.
- A load within the one-watt margin is no overload, though its loading may show as over 100%.
- The margin is applied to the aligned load, which may be off by a few milliwatt-minutes for each
  reading that doesn't divide evenly. So such a load at exactly one watt over can fall either way.
- An overload may join intervals that are over only with estimates to ones that are over only
  without them.
- The flow may change direction within a confirmed overload. The measured load and the load with
  estimates have to agree in each interval, but an hour of demand that runs straight into an hour of
  export counts as two hours.
- If the measured load and the load with estimates are equally far from zero, the latter is judged.
- `estimate left out` takes the place of `incomplete`, for a home that has missing time as well.
- Missing data doesn't change an overload's label, though a silent home might have offset it.
- `--sustain` is rounded up to whole intervals, and intervals count from the first day's midnight.
- `--interval` is also refused if the clocks move by part of one between that midnight and the first
  reading, or so that the last day starts partway through the last interval.
- A similar day has to be measured for the whole of the gap. The earlier of two equally near days
  comes first. A gap belongs to the day on which it starts, and holidays are ordinary days.
- Each interval of a gap is matched by the clock time at which it starts. A day whose clocks skip
  one of those times isn't similar, and where they repeat one, the first is used.
- Suspected overloads score as confirmed ones do. Ties, and transformers with no overload, are
  ordered by peak loading and then by name. Those with no data come last.
- The earliest of equal peaks is shown. A home that offsets a peak has a negative share.
- A steady reading that doesn't divide evenly may peak after its first interval.
- Scores, loadings and the shares of estimated and missing data are rounded up, so a trace shows.
- Scores are compared before they're rounded for showing, to a millionth of the rating for one
  second. Each interval's part is rounded down to a billionth of that.
- In CSV output, a name gets a leading `'` if a spreadsheet would run it as a formula or change it as
  a number, as it would 007, 3-4 or a number of twelve digits. Names such as `MAR12` aren't marked.
- Control characters in a name are replaced in the report and in warnings, and kept in CSV output.
- A size has a rating's limits, and `37.5` and `37.50` are one size. `--sizes` is refused if its files
  have no sizes between them, but one of them may have just a header.
- `--cars`, `--charger`, `--charging` and `--csv plan` are refused without `--sizes`, even at their
  defaults.
- A plan that can't be made is refused even if it isn't printed, as with `--csv league`.
- Advice rests on the period's own days alone, so a plan from winter readings may order a size that
  would be overloaded in summer.
- Charging hours are `HH:MM-HH:MM`, with midnight as `00:00`. An hour that the clocks repeat is
  charged in twice, and one that they skip isn't made up.
- Cars charge through the whole period, even when the transformer has no readings or no meters.
- The power factor applies to cars as it does to homes.
- Room ends at the first number of cars that brings an overload, even if more cars would soak up an
  export and clear it.
- The plan counts its charging in whole intervals. A period whose intervals come to less than
  `--sustain` has no plan, and the refusal names `--charging` even if that wasn't given.
- A transformer whose data is all estimated gets advice, and its `measured_advice` is for the cars
  alone.
