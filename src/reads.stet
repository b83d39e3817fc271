// Pooled sequencing, and the test that compares a marker's reads before and after breeding.
import random { Rng }
import ./amount { Amount }
import ./binomial { draw_binomial }
import ./line { Census }
import ./population { Count }

// Up to this coverage, each read is drawn by itself. Changing that would change a seed's numbers.
const most_single_reads = 100

// A Cochran-Mantel-Haenszel statistic. It's exact to its last place, so a report shows the very
// threshold that was used.
pub type Score = Decimal(2) where it >= 0

// Draws `coverage` reads at each marker, and returns how many of them show variant 1. Each read is
// of a random haplotype.
pub fn sequence(census: Census, coverage: Amount, edit rng: Rng) -> List<Int> {
  claim result.size == census.counts.size

  // The rest of the reads show variant 0, so the two always total the coverage.
  claim every ones in result { 0 <= ones <= coverage }

  // A variant that the line has lost isn't in its reads either.
  claim every marker, count in census.counts {
    (count.ones != 0 or result[marker] == 0) and (count.zeros != 0 or result[marker] == coverage)
  }

  if coverage <= most_single_reads {
    census.counts.map(count => read_singly(count, coverage, edit rng))
  } else {
    census.counts.map(count => read_at_once(count, coverage, edit rng))
  }
}

fn read_singly(count: Count, coverage: Amount, edit rng: Rng) -> Int {
  require count.ones >= 0

  var ones = 0
  for _ in 0..coverage {
    haplotype = rng.below(count.zeros + count.ones)

    // This adds 1 if `haplotype < count.ones`. The loop can be most of a run's time, and taking the
    // sign is faster than comparing.
    ones -= (haplotype - count.ones) >> 63
  }

  ones
}

// Draws a marker's reads of variant 1, with the same chances as if they were drawn one by one.
fn read_at_once(count: Count, coverage: Amount, edit rng: Rng) -> Int {
  require count.zeros + count.ones > 0

  rarer = min(count.zeros, count.ones)
  rarer_reads = if rarer == 0 {
    0
  } else {
    draw_binomial(coverage, F64(rarer) / F64(count.zeros + count.ones), edit rng)
  }

  if count.ones == rarer { rarer_reads } else { coverage - rarer_reads }
}

// What some replicate lines together say about one marker. Each line is a 2 by 2 table of variant
// against generation, and these are the sums that the Cochran-Mantel-Haenszel test takes of them.
// Keep both as floats: with an Int here, the loop that scores every marker isn't vectorized.
pub data Evidence { excess: F64 = 0.0, variance: F64 = 0.0 }

// Adds a line that had this many reads of variant 1 before and after breeding.
pub fn Evidence.add(edit self, before: Int, after: Int, coverage: Amount) {
  require 0 <= before <= coverage, 0 <= after <= coverage

  // Both samples have the same number of reads, which simplifies the usual formulas.
  (ones, total) = (before + after, 2 * coverage)
  @excess += F64(after - before) / 2.0
  @variance += F64(ones * (total - ones)) / F64(4 * (total - 1))
}

// The score is high when the lines moved the same way, and 0 if no line showed both variants.
pub fn Evidence.score(self) -> Score {
  if @variance == 0.0 { return 0 }
  hundredths = (100.0 * @excess * @excess / @variance).round().to_int()
    else panic("a score is at most the number of reads that were drawn")
  Score.units(hundredths)
}
