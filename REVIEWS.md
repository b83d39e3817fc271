# Reviews

## 2027-01-08, at 5d627d4

One bug, which is about speed. I found no wrong answer and no panic. Times are on four cores.

### What I tried
- The 16 given cases and the README's two examples, which all match.
- 1,500 random requests for a plan, against a separate planner with exact fractions. They had
  minimums, ties, prices of 0, budgets within a cent of a cost, and the extreme seeds. All 221
  plans, 985 nearests and 294 refusals agreed, in the report and the CSV. Each chosen design had the
  results that it gets alone, and each recheck had the next seed's rates.
- A separate simulation, with linkage, dominance, an odd fly, and males with and without crossovers.
  Over 20,000 trials, its detections, false alarms, frequencies and losses agreed to half a point.
- Files with a BOM, CRLF, quotes, blank rows and odd names, and files that were doubled, cut short,
  linked or piped. The program's own CSV as its input, a full disk, and odd values for the options.
- With few trials: a million markers, a million flies, 205 founders, 2,000 chromosomes, 1,000
  favored variants, and a minimum of 4,000 lines.
- Seven slips in a copy, to see where the proofs stop: another coverage's scores in the counts, and
  in the thresholds; judged trials that ignore the seed; lines that repeat; a recheck with no
  advantages; a wrong Cost in the summary; and refusing every minimum above 1. The proofs passed
  with all seven in, and the tests caught each.

### Bugs
**1. Deep coverage takes minutes where seconds would do.** The input is a panel of 5,000 markers,
and pools of 1,000 flies that are read 5,000 times, or 2.5 times for each chromosome:

    awk 'BEGIN { print "marker,chromosome,position,a,b,c,d"
      for (i = 0; i < 5000; i++) print "m" i ",2," i*9000 ",1,0," i%2 "," int(i/2)%2 }' >tmp/panel.csv
    tmp/main tmp/panel.csv example/crossovers.csv --favor m10=0.1 --population 1000 \
      --generations 20 --coverage 5000

- Right: about as long as with `--coverage 80`, which takes 16 s. The lines are the same, and so is
  the number of read counts. A small C program drew that many exact counts (80 million, each of
  5,000 reads) in 8 s on one core.
- Seen: 172 s. On another 5,000 markers, with 300 flies, comparing `--coverage 500,1000,2000` took
  111 s, against 7 s at 80 reads. The README's "Time grows with" doesn't name coverage.

### For the owner to decide
The first six are how README.md or NOTES.md says the program works, but they could hurt a user.

1. **Should a target count as detected when it falls?** Take two founders, the rows
   `strong,2,1000000,1,0` and `weak,2,1100000,0,1`, and the example's rates. With `--favor
   strong=0.3 --favor weak=0.01 --population 300 --generations 40 --pool-cost 20`, the plan is one
   line, and `weak` is detected and rechecked at 100%. But it fell from 50% to 2%, which only a
   later table shows. The lab would conclude that it's harmful.
2. **Should a plan have a safety margin, or a warning when its recheck falls short?** On the example
   I ran `--favor c2m14=0.1 --population 200,300 --generations 20,25,30,35,40 --coverage 40,60,80
   --fly-cost 0.01 --pool-cost 20 --read-cost 0.5` with seeds 1 to 20. The plans cost from 440 to
   600, and with 3,000 trials their rates were from 75% to 84%. Seed 6's is the weakest: it says
   "Plan:" with 80.0% detected and 75.5% rechecked.
3. **Should a nearest be named when nothing is detected?** On the example, `--favor c2m14=0.001
   --population 100 --generations 10 --pool-cost 20` names 7 lines, at seven times the cost of one,
   for a single detection in 200 trials.
4. **Should very few neutral trials bring a warning?** On the example with the 19 that are allowed,
   ten seeds gave from 0.6% to 15.3% false alarms, under a summary that says "with 5% false alarms".
5. **Should `2,500` be refused, as `1,000` is?** `--population 2,500` compares 2 flies with 500, and
   made a plan for 500. The report itself writes 1500 reads as "1,500 reads".
6. **Should chromosomes named 2L and 2R bring a warning?** Those are the usual names for a fly's
   arms. They assort independently, so a marker just across the centromere is called unlinked.
7. **Should a rate hold however far the markers go?** A rates file that's cut off within its last
   chromosome is accepted. With the example's first seven lines, `--favor c3m28=0.1 --population 300
   --generations 40` has 6 markers carried along, and with the whole file it has 15.
8. **The README's guide to memory leaves out the flies.** It gives about 6 GB for a million markers
   and 10 replicates. With just one replicate, they took 0.8 GB with 100 flies, and over 8 GB with
   4,000.
9. **May a seed's numbers change so that bug 1 can be fixed?** The last two tickets asked for the
   answers to stay as they were, and the given cases have exact outputs.

The two open questions in NOTES.md behave as it says. Each is a refusal that names the option, so
neither can mislead.

## 2027-01-08, a second look, at ce92556

I found no new bug. The code hasn't changed, so bug 1 and the nine points above still stand.

### What I tried
- 1,146 random pairs of files, with shuffled rows, shared positions, rates of 0 and odd names. The
  roles, neighbors and centimorgans agreed with an exact map. The replicates needed, rates,
  intervals, losses and markers carried along agreed with what I worked out from the CSV.
- Hitchhiking at each of 131 markers against two-locus theory, with the favored variant and a
  chromosome's start on each side of the 64th and 128th. Frequencies agreed to 0.4 of a point.
- Lines of 2, 3 and 5 flies with a recessive advantage of 1000, against a separate simulation. Over
  400,000 trials, detections and losses agreed to about 0.2 of a point.
- Whether the recheck could reuse a line: 12 seeds, most of them neighbors, with 30,000 trials of 10
  lines each, never gave two lines the same seed.
- Options before and between the files, odd paths, a closed output, and signals during a run.
- A map of 960,000 rates, 100 numbers of generations, a million small trials, and a CSV of 4 million
  rows, each in under 15 s. The README's three-minute run took 84 s.

### For the owner to decide
Points 10 to 15 are gaps that README.md or NOTES.md names, and that could hurt a user.

10. **Should the flies that are paid for differ from the flies that breed?** The README advises a
    cautious size, since real lines drift as if they were smaller. But that size is priced too. On
    the example, `--favor c2m14=0.1 --population 200 --generations 20 --fly-cost 0.01 --pool-cost
    20` plans 8 lines for 640. If those stand for cages of 1,000, the real bill is 1,920.
11. **Should a chromosome named X bring a warning?** Take one marker on X, with variant 1 in one of
    eight founders, and `--favor g=0.1:0 --population 200 --generations 20`. The answer is "over
    10", and 10 lines detect it 24% of the time. In a separate simulation, where a male has one X
    and gets the whole advantage from it, 8 lines were enough, and 10 gave 90%.
12. **Should the founders be mixed first?** A plan can rest on their not being. Take two founders,
    the rows `g,2,1000,1,0` and `far,3,1000,1,0`, and the example's rates. With `--favor g=1 --favor
    far=0.000001 --population 1000 --generations 10 --pool-cost 20`, a plan of 3 lines detects `far`
    84.5% of the time, all of it owed to `g` on another chromosome.
13. **Should "Lost" leave out lines that never had the variant?** With it in one of 205 founders,
    `--favor g=1000000:1 --population 100 --generations 1` shows 37.1% lost. That's the share of
    lines that were founded without it, which a lab could avoid by using every founder.
14. **Should a repeated list option add up, or be refused?** On the example, with `--favor c2m14=0.1
    --generations 20 --pool-cost 20`, `--population 300 --population 100` drops 300 with no warning
    and says "No plan". `--population 300,100` finds one.
15. **Which ten markers should be listed as carried along, when many tie?** Today it's the first ten
    by chromosome and position. On bug 1's panel, with `--favor m500=0.2 --favor m4500=0.2
    --population 300 --generations 40`, 1,535 tie at 100%. The ten shown are at the chromosome's
    tip, about 14 cM from `m500`. None is a neighbor of `m4500`, which has 852 of the ties.
16. **The README's guide to memory leaves out the founders too** (see 8). A million markers, with 20
    flies and one replicate, took 0.8 GB with 8 founders, and 11 GB with 205, from a 430 MB file.
17. **Should an interval have a decimal place, as its rate does?** With more trials, rounding can
    leave the rate outside it. On the example, `--favor c2m14=0.1 --favor c3m40=0.001 --population
    300 --generations 40 --trials 2000` shows "99.9% (100-100)" and "0.1% (0-0)" for 5 lines.
