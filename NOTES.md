# Notes

## Open questions about the spec
None.

## Rules that must always hold
1. A peak is what the homes drew at the same time, never the sum of their separate maximums. Its
   shares come from one interval, and add up to it.
2. Realigning intervals neither loses nor invents a watt-hour.
3. A reading counts once, toward the transformer that its meter was connected to at the time.
   Energy that has no transformer is reported.
4. An overload is confirmed only if it's there both with the estimates and without them. Any other
   is labeled as suspected, however the headings are capitalized.
5. Every sustained overload is reported, and nothing shorter or milder is. One that the measured
   readings alone show is always reported, whatever the estimates say.
6. An estimate fills only a short gap, comes only from measured readings, and never replaces one.
   An estimated correction never replaces a measured reading.
7. A transformer never ranks below one whose overloads come to less in depth and duration.
8. The league bears out the advice. On the advised ratings, no number of cars from none to `--cars`
   brings an overload. Unless the advice is `keep`, some such number does on the present ratings, and
   on each smaller size that was passed over.
9. An estimate never adds room on the same ratings, or makes the advised size smaller.
10. Added cars never change the league, the peaks or the account of the energy.
11. A correction and the reading that it replaces never both count.
12. Every correction is either applied or reported.
13. Every file that's named is read, or the run stops and names it.
14. In a run that finishes, a transformer's overloads don't depend on meters that were never on it.

## Other rules
These are the ones that neither SPEC.md nor README.md gives.

### Input
- A reading is 0 to 100,000 kWh with at most six decimal places, lasts up to 366 days, and starts in
  the years 1970 to 2099. A rating or a size is 1 to 100,000 kVA. Anything else is refused.
- A blank `import_kwh` is a gap, and is refused if the row has an export. A blank `export_kwh` is 0.
- A local time that happens twice or never, as the clocks change, is refused unless it has an offset.
- Rows repeat if their values are the same, however they're written, so `37.5` and `37.50` are one size.
  For readings and corrections, those values are the meter, the time, the net energy and whether it
  counts as estimated. Their repeats count once, and share one warning. Any other overlap of a meter's
  readings or connections stops the run, even on one transformer.
- An estimated correction may be a late reading, or replace any reading that counts as estimated,
  which includes an `actual` one of more than an hour.
- Late readings get no warning, and are enough for a run whose readings files have no rows.
- A reading that spans a change of transformer is split in proportion to time.
- A meter's energy while it has no transformer, and an unknown column, each get a warning.
- A transformer with meters in the period needs a rating. One with no meters then isn't listed.

### The period and its gaps
- Intervals count from the first day's midnight. So `--interval` is also refused if the clocks move by
  part of one between then and the first reading, or so that the last day starts partway through the
  last interval.
- Any reading ends a silence, even one that's estimated or has no transformer, but a blank row doesn't.
  Of several meters on its edge, the first by name is given. A refusal names every silence, and
  `--interval` too if that's also refused.
- A connected meter that has no reading for part of the period counts as missing, even before its own
  first reading or after its last.
- A similar day has to be measured for the whole of the gap. The earlier of two equally near days
  comes first. A gap belongs to the day on which it starts, and holidays are ordinary days.
- Each interval of a gap is matched by the clock time at which it starts. A day whose clocks skip
  one of those times isn't similar, and where they repeat one, the first is used.

### Overloads and ranks
- `--sustain` is rounded up to whole intervals, for overloads and for the plan's charging. A period with
  fewer than that has no plan, and the refusal names `--charging` even if that wasn't given.
- A load within the one-watt margin may show a loading of over 100%. The margin is applied to the
  aligned load, which may be off by a few milliwatt-minutes for each reading that doesn't divide
  evenly, so such a load at exactly one watt over can fall either way.
- An overload may join intervals that are over only with estimates to ones that are over only without
  them. Its flow may change direction even if it's confirmed, so an hour of demand that runs straight
  into an hour of export counts as two hours.
- A steady reading that doesn't divide evenly may peak after its first interval.
- Suspected overloads score as confirmed ones do. Ties, and transformers with no overload, are
  ordered by peak loading and then by name. Those with no data come last.
- Scores are compared to a millionth of the rating for one second, and each interval's part is rounded
  down to a billionth of that. For showing, scores, loadings and the shares of estimated and missing
  data are rounded up, so a trace shows.

### The plan
- The plan's options are refused without `--sizes` even at their defaults, and a plan that can't be made
  is refused even if it isn't printed, as with `--csv league`.
- `--sizes` is refused if its files have no sizes between them, but one of them may have just a header.
- Charging hours are `HH:MM-HH:MM`, with midnight as `00:00`. An hour that the clocks repeat is
  charged in twice, and one that they skip isn't made up.
- Cars charge even while the transformer has no readings or no meters, and the power factor applies to
  them as it does to homes.
- A transformer whose data is all estimated gets advice, and its measured advice is for the cars alone.

### Output
- A home that offsets a peak has a negative share. `estimate left out` takes the place of `incomplete`,
  for a home that has missing time as well.
- In CSV output, a name gets a leading `'` if a spreadsheet would run it as a formula or change it as
  a number, as it would 007, 3-4 or a number of twelve digits. Names such as `MAR12` aren't marked.
- Control characters in a name are replaced in the report and in warnings, and kept in CSV output.
