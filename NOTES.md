# Notes

## Open questions about the spec
- **Should the X chromosome be modeled?** Males have one copy, so its counts wouldn't total twice
  the population. Every chromosome is treated as an autosome.
- **Is the chance threshold for one marker or for the whole genome?** It's for all the given markers
  together, since the researcher won't know beforehand which one is favored. To plan a test of a
  single candidate, give only that marker.
- **Can a marker have more than two variants?** It has two, written 0 and 1, as most SNPs do.

## Rules that must always hold
1. The variant counts at each marker total exactly twice the population.
2. A variant that a line has lost never returns.
3. Thresholds come from separate neutral trials, and never from the trials being judged.
4. With no advantage, an experiment flags a marker no more often than the rate that I asked for.
5. The number of replicates that I'm told to use reached the detection rate that I asked for.
6. The same inputs and seed give the same report.
