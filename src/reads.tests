import ./samples { binomial_chances, fits_chance, numbers_used }

type Reads = Int where 0 <= it <= 12

fn score_of(lines: [(Int, Int)], coverage: Amount) -> Score {
  var evidence = Evidence {}
  for (before, after) in lines { evidence.add(before, after, coverage) }
  evidence.score()
}

test "reads never show a variant that the line doesn't have" {
  var rng = random.new(1)
  census = Census { counts: [Count { zeros: 4, ones: 0 }, Count { zeros: 0, ones: 4 }] }
  coverage = each(1, 100, 101, 500, 1_000_000_000)
  expect sequence(census, coverage, edit rng) == [0, coverage]
}

test "reads are binomial" {
  var rng = random.new(1)
  census = Census { counts: List.filled(20_000, Count { zeros: 3, ones: 1 }) }
  reads = sequence(census, 3, edit rng)
  for ones, in_64 in [27.0, 27.0, 9.0, 1.0] {
    expect fits_chance(reads.count(seen => seen == ones), reads.size, in_64 / 64.0)
  }
}

test "deep reads are binomial, for rare variants too" {
  // These are on both sides of each change of method: 100 reads, and 10 reads of the rarer variant.
  (coverage, rare, common) = each(
    (100, 1, 9),
    (101, 1, 1),
    (101, 1, 9),
    (101, 1, 10),
    (101, 1, 1999),
    (320, 1, 3),
    (5000, 1, 1999),
    (5000, 3, 1997),
    (5000, 4, 1996),
    (5000, 12, 1988),
    (5000, 500, 1500),
    (1_000_000_000, 1, 1_999_999_999),
    (1_000_000_000, 21, 1_999_999_979),
    (1_000_000_000, 1, 1),
  )
  draws = 50_000
  is_one_rare = each(true, false)
  count = if is_one_rare {
    Count { zeros: common, ones: rare }
  } else {
    Count { zeros: rare, ones: common }
  }

  (fewest, chances) = binomial_chances(coverage, F64(rare) / F64(rare + common))
  var rng = random.new(1 + Int(is_one_rare)), times = List.filled(chances.size, 0)
  for ones in sequence(Census { counts: List.filled(draws, count) }, coverage, edit rng) {
    times[(if is_one_rare { ones } else { coverage - ones }) - fewest] += 1
  }

  // Unlikely numbers of reads are taken together, in smaller groups toward the tails.
  var seen = 0, expected = 0.0, passed = 0.0
  for at, chance in chances {
    (seen, expected, passed) = (seen + times[at], expected + chance, passed + chance)
    if expected < max(0.001, min(passed, 1.0 - passed) / 5.0) { continue }
    expect fits_chance(seen, draws, expected)
    (seen, expected) = (0, 0.0)
  }

  expect fits_chance(seen, draws, expected)
}

test "up to 100 reads, a seed gives the reads that it would one by one" (seed: Int) {
  coverage = each(1, 80, 100)
  var rng = random.new(seed), singly = random.new(seed)
  counts = [1, 0, 7, 4].map(ones => Count { zeros: 7 - ones, ones })
  expect sequence(Census { counts }, coverage, edit rng) == counts.map(count => {
    List.filled_by(coverage, _ => singly.below(7)).count(haplotype => haplotype < count.ones)
  })
}

// How many random numbers it takes, on average, to draw the reads of a marker with this count.
fn numbers_per_marker(count: Count, coverage: Amount) -> Int {
  markers = 20
  var rng = random.new(1)
  _ = sequence(Census { counts: List.filled(markers, count) }, coverage, edit rng)
  numbers_used(rng, seed: 1) / markers
}

test "5,000 reads are no more work than 80" {
  count = Count { zeros: 1500, ones: 500 }
  expect numbers_per_marker(count, 5000) <= numbers_per_marker(count, 80)
}

// A line has up to twice a billion haplotypes.
type Copies = Int where 0 <= it <= 2_000_000_000

test "no coverage is more work than 100 reads, however rare a variant is" (
  coverage: Amount,
  zeros: Copies,
  ones: Copies,
) {
  if zeros + ones == 0 { return }
  expect numbers_per_marker(Count { zeros, ones }, coverage) <= 100
}

test "lines that agree add up, and lines that disagree cancel out" {
  expect score_of([(10, 30)], 50) == 16.50
  expect score_of([(10, 30), (10, 30)], 50) == 33.00
  expect score_of([(30, 10), (30, 10)], 50) == 33.00
  expect score_of([(10, 30), (30, 10)], 50) == 0
}

test "a marker that shows only one variant scores 0" { expect score_of([(0, 0), (9, 9)], 9) == 0 }

test "the highest coverage doesn't overflow" {
  expect score_of([(0, 1_000_000_000)], 1_000_000_000) == 1_999_999_999
}

test "the score matches the textbook's formula" (lines: List<(Reads, Reads)>) {
  var excess = 0.0, variance = 0.0
  for (before, after) in lines {
    (a, b, c, d) = (F64(after), F64(12 - after), F64(before), F64(12 - before))
    n = a + b + c + d
    excess += a - (a + b) * (a + c) / n
    variance += (a + b) * (c + d) * (a + c) * (b + d) / (n * n * (n - 1.0))
  }

  expected = if variance == 0.0 { 0.0 } else { excess * excess / variance }
  score = score_of(lines.map(((before, after)) => (Int(before), Int(after))), 12)
  expect (F64(score.units) / 100.0 - expected).abs() < 0.00501
}
