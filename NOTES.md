# Notes

## Open questions about the spec
None.

## Rules that must always hold
1. The variant counts at each marker total exactly twice the population.
2. A variant that a line has lost never returns.
3. A marker's reads total the coverage, and never show a variant that the line lacks.
4. Thresholds come from separate neutral trials, and never from the trials being judged.
5. With no advantage, the chance that an experiment flags any marker is at most the rate that was
   asked for, on average over the neutral trials that set its threshold. That's for each design and
   number of replicates by itself. A threshold has no safety margin, so one run's may give a higher
   rate or a lower one.
6. A target never counts as detected in a trial where its reads didn't rise.
7. Any replicates that are called needed reached the power that was asked for, and a plan reached it
   for every target. No other design costs less than the plan at its needed replicates, or at the
   minimum if that's more. The nearest needn't have reached it, and is only ever shown as "No plan".
8. The chosen experiment, whether it's a plan or the nearest, never costs more than the budget and
   never has fewer lines than the minimum.
9. The recheck shares no trial with those that made the choice, and never changes the choice.
10. The same inputs and seed give the same report, on any number of cores. A design's results are
    exactly what it gets alone, whatever other sizes, generations, coverages, prices, budget or
    minimum are given.

## Other rules that a user would notice

### The files
- Rows may come in any order, and markers may share a position but not a name.
- Every chromosome that has a marker needs a rate that starts at or before its first one.
- Rates that put over a billion centimorgans between a chromosome's markers are refused.

### The options
- The seed is 1 unless it's given.
- Counts go up to a billion. Memory and time run out well before that.
- A list of sizes, generations or coverages is sorted, and its repeats are dropped. No number in one
  may start with 0, so that 1,000 is refused.
- `--favor` adds up when it's repeated, as the three lists do. For any other option, the last value
  counts.
- An advantage may be 0 but not negative, and a dominance is from 0 to 1. Favoring a marker at which
  all founders agree is refused.
- Too few neutral trials for the false alarm rate are refused: 5% needs 19.
- A price or a budget goes by its value, so 1e3 and 0.1000000 are accepted.
- If a design costs over a trillion and the budget is also too small, the refusal is for the first.
- A run that's refused gives no warning about X.

### The results
- A line with an odd number of flies has one more female than males.
- Scores are rounded to two places, and one that equals the threshold isn't flagged.
- The replicates needed go by the measured rate, and not by its interval. They have no safety
  margin, so they vary with the seed. A number that reached the power while a larger one fell short
  can't be a plan, but it can be the nearest.
- Start, End, Fixed and Lost are about variant 1, and are true values and not estimates from reads.
  They're over all the lines that were bred, so they don't change with the replicates in a CSV row.
- A variant that a line never had counts as lost. The count of neutral markers that lost a variant
  leaves out those at which all founders agree.
- Linked means on the chromosome of a variant whose advantage is above 0, at any distance. The
  nearest such variant is the marker's neighbor.
- A linked marker is carried along if, with the most replicates, it's flagged in a larger share of
  trials than `--false-alarms`. That makes no allowance for chance in the measured rate.
- Carried markers tie only if the same number of trials flagged them, whatever percent is shown.
- In sentences and headings, replicates, generations and reads have their thousands grouped, as in
  "500 or 1,000 reads". Flies, costs, tables and the CSV don't.
