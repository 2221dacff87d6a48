# Notes

## Open questions about the spec
- **What is "sustained"?** Taken as two hours above the rating without a break. `--sustain` changes it.
- **What is a "short" gap?** Taken as four hours or less. `--max-gap` changes it.
- **How do depth and duration combine?** They're multiplied: percent above the rating, times hours.
  That isn't a thermal model, and it ranks 10% for ten hours level with 50% for two.
- **May an estimate clear an overload?** It may. If the measured homes exceed the rating while a
  home with a gap was probably exporting enough to offset them, no overload is reported.
- **Does reverse flow overload a transformer?** Taken as yes, at the same rating.
- **Meters give kWh, and ratings are in kVA.** The power factor is taken as 1, which is the least
  that the loading can be. `--power-factor` changes it.

## Rules that must always hold
1. A peak is what the homes drew at the same time, never the sum of their separate maximums, and
   the homes' shares add up to it.
2. Realigning intervals neither loses nor invents a watt-hour.
3. A reading counts once, toward the transformer that its meter was connected to at the time.
   Energy that has no transformer is reported.
4. An overload that appears only with estimated readings is labeled as suspected.
5. Every sustained overload is reported, and nothing shorter or milder is.
6. An estimate fills only a short gap, comes only from measured readings, and never replaces one.
7. A transformer never ranks below one whose overloads come to less in depth and duration.
