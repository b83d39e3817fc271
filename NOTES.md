# Notes

## Open questions about the spec
None.

## Rules that must always hold
1. The variant counts at each marker total exactly twice the population.
2. A variant that a line has lost never returns.
3. Thresholds come from separate neutral trials, and never from the trials being judged.
4. With no advantage, the chance that an experiment flags any marker is at most the rate that I
   asked for, on average over the neutral trials that set its threshold. That's for each design and
   number of replicates by itself. One run's threshold may give a higher rate or a lower one.
5. The number of replicates that I'm told to use reached the detection rate that I asked for. The
   nearest experiment needn't have, and is only ever shown as "No plan".
6. The same inputs and seed give the same report.
7. Nothing that I'm told to run costs more than my budget, whether it's a plan or the nearest.
8. A plan reached my power for every target, and no other design costs less at its needed
   replicates, or at my minimum if that's more.
9. A design's results are exactly what it gets alone, whatever other sizes, generations, coverages,
   prices, budget or minimum I give.
10. The recheck shares no trial with those that made the choice, and never changes the choice.
11. I'm never told to run fewer lines than my minimum, whether it's a plan or the nearest.
12. A target never counts as detected in a trial where its reads didn't rise.

## Other rules that a user would notice
- Founders aren't mixed before the experiment starts: a founding fly has two founders' whole sets of
  chromosomes. A marker on another chromosome that moves because of that isn't "carried along".
- An X that's only in the rates brings no warning, and nor does a run that's refused.
- A marker has just two variants, written 0 and 1.
- A threshold is for all the given markers together. To plan a test of a single candidate, give only
  that marker.
- A threshold has no safety margin, so the false alarm rate holds on average (rule 4), and not for
  every run.
- A variant that a line never had counts as lost.
- A line with an odd number of flies has one more female than males.
- Start, End, Fixed and Lost are about variant 1, and are true values and not estimates from reads.
  They're over all the lines that were bred, so they don't change with the replicates in a CSV row.
- A score that equals the threshold isn't flagged. Scores are rounded to two places.
- The replicates needed go by the measured rate, and not by its interval. They have no safety
  margin, so they vary with the seed. A number that reached the power doesn't count if a larger one
  fell short. Such a number can't be a plan, but it can be the nearest.
- Linked means on the chromosome of a variant whose advantage is above 0, at any distance. The
  nearest such variant is the marker's neighbor.
- A linked marker is carried along if, with the most replicates, it's flagged in a larger share of
  trials than `--false-alarms`. That makes no allowance for chance in the measured rate.
- Carried markers tie only if the same number of trials flagged them, whatever percent is shown.
- The count of neutral markers that lost a variant leaves out those at which all founders agree.
  Favoring such a marker is refused.
- An advantage may be 0 but not negative, and a dominance is from 0 to 1.
- Too few neutral trials for the false alarm rate are refused: 5% needs 19.
- Rows may come in any order, and markers may share a position but not a name. Every chromosome that
  has a marker needs a rate that starts at or before its first one.
- Rates that put over a billion centimorgans between a chromosome's markers are refused.
- A design's results don't depend on the number of cores. The seed is 1 unless it's given.
- A list of sizes, generations or coverages is sorted, and its repeats are dropped. No number in one
  may start with 0, so that 1,000 is refused.
- A price or a budget goes by its value, so 1e3 and 0.1000000 are accepted.
- In sentences and headings, replicates, generations and reads have their thousands grouped, as in
  "500 or 1,000 reads". Flies, costs, tables and the CSV don't.
- A cost is rounded up once, for the whole experiment, so two lines may cost less than twice one.
- If a design costs over a trillion and the budget is also too small, the refusal is for the first.
- A `--min-replicates` above `--replicates` is refused, even if `--replicates` was left at 10.
- A budget that doesn't buy the minimum of any design is refused, even if it buys one line.
- `--min-replicates 1` changes no answer, but like any other minimum it's refused without a price.
- Only `--favor` and the three lists add up when they're repeated. For any other option, the last
  value counts.
- Counts on the command line go up to a billion. Memory and time run out well before that.
