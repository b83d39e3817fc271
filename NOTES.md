# Notes

## Open questions about the spec
- **Are the founders mixed before the experiment starts?** They aren't: a founding fly has two
  founders' whole sets of chromosomes. With two founders, 1,000 flies, 10 generations, 10 lines and
  an advantage of 0.5, a marker on another chromosome is flagged in 83.5% of trials, and isn't
  listed as carried along. Drawing each chromosome from its own founder would remove that effect.
- **Should "carried along" allow for chance in the measured rate?** It doesn't. With only two
  markers, side by side, and an advantage of 0.001, the neutral one was listed for 14 seeds in 200.
  A test against the marker's own controls would be stricter, and would list fewer with few trials.
- **Should the replicates needed have a safety margin?** They go by the measured rate, so they vary
  with the seed. For the example's 300 flies and 20 generations, 24 seeds in 30 gave 6, and the rest
  gave 7. Going by the interval's low end would ask for more lines.
- **Is a variant lost if its line never had it?** It counts as lost. For one founder in 200 and 50
  flies, 61% of lines miss it when they're founded. That could be a column of its own.
- **Should the X chromosome be modeled?** Males have one copy, so its counts wouldn't total twice
  the population. Every chromosome is treated as an autosome.
- **Is the chance threshold for one marker or for the whole genome?** It's for all the given markers
  together, since the researcher won't know beforehand which one is favored. To plan a test of a
  single candidate, give only that marker.
- **Should the false alarm rate hold for nearly every run, and not just on average?** It holds on
  average (rule 4), as is usual for a simulated threshold. A safety margin would raise the
  thresholds, and with them the replicates needed.
- **Can a marker have more than two variants?** It has two, written 0 and 1, as most SNPs do.

## Rules that must always hold
1. The variant counts at each marker total exactly twice the population.
2. A variant that a line has lost never returns.
3. Thresholds come from separate neutral trials, and never from the trials being judged.
4. With no advantage, the chance that an experiment flags any marker is at most the rate that I
   asked for, on average over the neutral trials that set its threshold. That's for each design and
   number of replicates by itself. One run's threshold may give a higher rate or a lower one.
5. The number of replicates that I'm told to use reached the detection rate that I asked for.
6. The same inputs and seed give the same report.

## Other rules that a user would notice
- A line with an odd number of flies has one more female than males.
- Start, End, Fixed and Lost are about variant 1, and are true values and not estimates from reads.
  They're over all the lines that were bred, so they don't change with the replicates in a CSV row.
- A marker is flagged for a change in either direction. A score that equals the threshold isn't
  flagged. Scores are rounded to two places.
- The replicates needed go by the measured rate, and not by its interval. A number that reached the
  power doesn't count if a larger one fell short.
- Linked means on the chromosome of a variant whose advantage is above 0, at any distance. The
  nearest such variant is the marker's neighbor.
- A linked marker is carried along if, with the most replicates, it's flagged in a larger share of
  trials than `--false-alarms`. The report lists the ten most often flagged.
- The count of neutral markers that lost a variant leaves out those at which all founders agree.
  Favoring such a marker is refused.
- An advantage may be 0 but not negative, and a dominance is from 0 to 1.
- Too few neutral trials for the false alarm rate are refused: 5% needs 19.
- Rows may come in any order, and markers may share a position but not a name. Every chromosome that
  has a marker needs a rate that starts at or before its first one.
- Rates that put over a billion centimorgans between a chromosome's markers are refused.
- A design's results don't depend on which other sizes or generations were asked for, or on the
  number of cores. The seed is 1 unless it's given.
- Only `--favor` adds up when it's repeated. For any other option, the last value counts.
- Counts on the command line go up to a billion. Memory and time run out well before that.
