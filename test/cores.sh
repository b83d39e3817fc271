#!/bin/sh
# Checks that the built program, $PROGRAM, prints the same bytes on any number of cores.
set -eu

awk 'BEGIN {
  print "marker,chromosome,position,A,B,C,D"
  for (m = 0; m < 150; m++) {
    printf "m%d,%d,%d,1,0,%d,%d\n", m, 2 + m % 2, 300000 * m, m % 3 == 0, m % 5 == 0
  }
}' > founders.csv
printf 'chromosome,start,cm_per_mb\n2,0,2\n3,0,2\n' > crossovers.csv

# Takes a number of cores, a list of coverages, and any more options.
# The trials outnumber the parts that they're split into, and don't divide evenly among them.
study() {
  cores=$1
  coverages=$2
  shift 2
  STET_CORES=$cores "$PROGRAM" founders.csv crossovers.csv --favor m7=0.4 --favor m140=0.2 \
    --population 21,40 --generations 4,10 --replicates 3 --coverage "$coverages" --trials 101 \
    --neutral-trials 119 "$@"
}

plan() {
  study "$1" 10,30 --fly-cost 0.05 --read-cost 1
}

study 1 30 > report
study 1 30 --csv > table
test "$(wc -l < table)" -eq 1801
plan 1 > advice
grep -q Rechecked advice

for cores in 1 2 3 8; do
  study "$cores" 30 > again
  cmp report again || { echo "the report differs on $cores cores"; exit 1; }
  study "$cores" 30 --csv > again
  cmp table again || { echo "the CSV differs on $cores cores"; exit 1; }
  plan "$cores" > again
  cmp advice again || { echo "the plan differs on $cores cores"; exit 1; }
done
