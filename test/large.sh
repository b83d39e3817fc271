#!/bin/sh
# Runs the built program, $PROGRAM, on many markers and founders, and then on many flies.
set -eu

# 20,000 markers and 200 founders. A quarter of the founders, at random, have variant 1 at each.
awk 'BEGIN {
  srand(1)
  printf "marker,chromosome,position"
  for (founder = 0; founder < 200; founder++) printf ",line%d", founder
  for (marker = 0; marker < 20000; marker++) {
    printf "\nm%d,%d,%d", marker, 2 + marker % 2, 2500 * marker
    for (founder = 0; founder < 200; founder++) printf ",%d", (rand() < 0.25)
  }
  print ""
}' > founders.csv
printf 'chromosome,start,cm_per_mb\n2,0,2\n3,0,2\n' > crossovers.csv

# Checks that column $2 is from $3 to $4 in the last row of marker $1.
expect_between() {
  awk -F, -v marker="$1" -v column="$2" -v low="$3" -v high="$4" '
    NR == 1 { for (i = 1; i <= NF; i++) if ($i == column) at = i }
    $5 == marker { value = $at }
    END {
      if (value == "" || value < low || value > high) { print column " of " marker " is " value; exit 1 }
    }
  ' out.csv
}

"$PROGRAM" founders.csv crossovers.csv --favor m100=0.5 --population 500 --generations 30 \
  --replicates 3 --trials 8 --neutral-trials 19 --csv > out.csv
test "$(wc -l < out.csv)" -eq 60001
expect_between m100 flagged 1 1
expect_between m100 end 0.95 1

# Drawn one by one, the most reads that are allowed would take days.
"$PROGRAM" founders.csv crossovers.csv --favor m100=0.5 --population 500 --generations 30 \
  --coverage 1000000000 --replicates 3 --trials 8 --neutral-trials 19 --csv > out.csv
expect_between m100 flagged 1 1

# One read can't detect anything, so the plan has to pay for 80, at the highest prices.
"$PROGRAM" founders.csv crossovers.csv --favor m100=0.5 --population 500 --generations 30 \
  --coverage 1,80 --replicates 3 --trials 8 --neutral-trials 19 --budget 1000000000000 \
  --fly-cost 1000000 --pool-cost 1000000 --read-cost 1000000 > report
grep -qx 'Plan: 1 replicate of 500 flies, 30 generations, 80 reads, costing 15162000000.00' report ||
  { head -n 12 report; exit 1; }

# One line would do, but the minimum asks for all three.
"$PROGRAM" founders.csv crossovers.csv --favor m100=0.5 --population 500 --generations 30 \
  --replicates 3 --trials 8 --neutral-trials 19 --fly-cost 1000000 --min-replicates 3 > report
grep -qx 'Plan: 3 replicates of 500 flies, 30 generations, 80 reads, costing 45000000000.00' report ||
  { head -n 12 report; exit 1; }

# So many flies hardly drift. From a half, an advantage of 1 gives 0.5833 and then 0.6601.
printf 'marker,chromosome,position,A,B\ngene,2,1000,1,0\nother,3,1000,0,1\n' > founders.csv
"$PROGRAM" founders.csv crossovers.csv --favor gene=1 --population 1000000 --generations 2 \
  --replicates 1 --trials 1 --neutral-trials 1 --false-alarms 0.5 --csv > out.csv
expect_between gene end 0.657 0.663
