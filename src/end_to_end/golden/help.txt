usage: drift [options] FOUNDERS CROSSOVERS
Simulates a breeding experiment, and reports how many replicate lines it needs to tell a favored
variant from chance. Each design is a size, a number of generations and a coverage.
Repeats of --population, --generations or --coverage add up, as if they were one list.
Deep coverage takes no longer than 100 reads do, and its reads keep their true chances.

A variant whose advantage is above 0 is only detected if its score is above the threshold and its
reads rose. Thresholds, controls and all other markers count a change in either direction.
The ten markers listed as carried along are the most often flagged. Ties go to the smaller cM.

A chromosome named X or chrX, in any letter case, is bred as an autosome. A marker on it brings a
warning in the report, or on standard error with --csv.

Any price asks for a plan: the cheapest design, at its replicates needed, that's within the
budget and detects every variant whose advantage is above 0. If there's none, the nearest is
shown: what the budget buys that best detects the least detected of them. Ties go to the cheaper,
and then to fewer generations, replicates, flies and reads. The choice is rechecked with the next
seed, which never changes it. The CSV has no recheck, and ends with coverage, cost and plan.

A price is from 0 to a million, with up to six decimal places, and is 0 if it's left out. An
experiment costs replicates x (flies x generations x fly + 2 x (pool + coverage x read)), rounded
up to two places, and none may cost over a trillion. A budget is from 0 to a trillion, with up to
two places. It needs a price, and has to buy at least one line.

With --min-replicates, the plan and the nearest have at least that many lines, and a design that
needs fewer is priced at that many. It needs a price too. It can't be above --replicates, and a
budget has to buy that many lines of some design.

An example of a plan:
drift founders.csv crossovers.csv --favor adh=0.1 --population 100,300 --generations 20,40 \
--coverage 20,80,320 --fly-cost 0.01 --pool-cost 20 --read-cost 1.5 --budget 5000

Arguments:
  FOUNDERS              CSV of marker,chromosome,position and a 0 or 1 for each founder
  CROSSOVERS            CSV of chromosome,start,cm_per_mb
  --favor MARKER=S      give variant 1 at a marker an advantage, as S or S:DOMINANCE (can be repeated)
  --population N,...    flies in each line, or several sizes to compare (required) (can be repeated)
  --generations N,...   generations to breed, or several numbers to compare (required) (can be repeated)
  --replicates N        try every number of lines up to this (1 to 1000000000) (10 by default)
  --coverage N,...      reads at each marker, or several depths (80 by default) (can be repeated)
  --trials N            trials to judge with the advantages, and again without (1 to 1000000000) (200 by default)
  --neutral-trials N    separate neutral trials that set the thresholds (1 to 1000000000) (400 by default)
  --false-alarms SHARE  the share of neutral experiments that may flag any marker (0.050000 by default)
  --power SHARE         the share of experiments that should detect a favored variant (0.800000 by default)
  --fly-cost PRICE      the price of one fly for one generation
  --pool-cost PRICE     the price of preparing one pool
  --read-cost PRICE     the price of one read per marker in one pool
  --budget COST         the most that a plan may cost (no limit by default)
  --min-replicates N    the fewest lines that a plan may have (1 by default) (1 to 1000000000)
  --male-crossovers     let males recombine too, as fruit flies don't
  --seed N              the same seed gives the same report (1 by default)
  --csv                 print every marker's results as CSV, in place of the report
  -h, --help
