import ./haplotype { Variant }
import ./samples { fits_chance, genome_of, stock_of }

type SmallPopulation = Int where 2 <= it <= 9

fn Population.haplotypes(self) -> List<Haplotype> {
  @flies.flat_map(fly => [fly.maternal, fly.paternal])
}

fn Population.frequency(self, marker: Size) -> F64 {
  F64(@counts()[marker].ones) / F64(2 * @flies.size)
}

test "counts match a plain tally, and a lost variant stays lost" (
  size: SmallPopulation,
  seed: u8,
  has_male_crossovers: Bool,
) {
  var rng = random.new(seed)
  markers = 1 + rng.below(140)
  stock = Stock {
    genome: genome_of(List.filled_by(markers, at => (if at < 70 { "2" } else { "3" }, F64(at)))),
    founders: List.filled_by(
      3,
      _ => Haplotype.of(List.filled_by(markers, _ => Variant(rng.below(2)))),
    ),
    has_male_crossovers,
  }

  var line = Population.found(stock, size, edit rng)
  for _ in 0..8 {
    before = line.counts()
    line.breed(stock, [Favored { marker: 0, advantage: 1.0, dominance: 0.5 }], edit rng)
    haplotypes = line.haplotypes()
    expect haplotypes.size == 2 * size
    for marker, count in line.counts() {
      expect count.zeros == haplotypes.count(haplotype => haplotype.variant_at(marker) == 0)
      expect count.ones == haplotypes.count(haplotype => haplotype.variant_at(marker) == 1)
      if before[marker].zeros == 0 { expect count.zeros == 0 }
      if before[marker].ones == 0 { expect count.ones == 0 }
    }
  }
}

test "each founder has an equal share of a new line" {
  var rng = random.new(1)
  line = Population.found(stock_of([("2", 0.0)], ["1", "0", "0", "0"]), 10_000, edit rng)
  expect fits_chance(line.counts()[0].ones, 20_000, 0.25)
}

test "the last of many founders has its share too" {
  founders = List.filled_by(300, at => if at == 299 { "1" } else { "0" })
  var rng = random.new(1)
  line = Population.found(stock_of([("2", 0.0)], founders), 30_000, edit rng)
  expect fits_chance(line.counts()[0].ones, 60_000, 1.0 / 300.0)
}

test "every fly can be a parent, and the odd one out is a mother" {
  // Each fly is the only one with variant 1 at the marker that has its number.
  stock = stock_of([("2", 0.0), ("2", 1.0), ("2", 2.0)], ["100", "010", "001"])
  flies = stock.founders.map(founder => Fly { maternal: founder, paternal: founder })
  var rng = random.new(1), children = List<Fly>()
  for _ in 0..1000 {
    var line = Population { markers: 3, flies: copy flies, spare: copy flies }
    line.breed(stock, [], edit rng)
    children.extend(line.flies)
  }

  expect children.all(child => child.paternal == stock.founders[1])
  for mother in [0, 2] {
    expect fits_chance(children.count(child => child.maternal == stock.founders[mother]), 3000, 0.5)
  }
}

test "drift removes diversity as theory says" {
  stock = stock_of([("2", 0.0)], ["0", "1"])
  var rng = random.new(1), total = 0.0
  for _ in 0..2000 {
    var line = Population.found(stock, 10, edit rng)
    for _ in 0..10 { line.breed(stock, [], edit rng) }
    total += 2.0 * line.frequency(0) * (1.0 - line.frequency(0))
  }

  // Wright's recurrence for two sexes: `within` is the chance that a fly's two haplotypes differ at
  // the marker, and `between` is that for haplotypes from two flies.
  var within = 0.5, between = 0.5
  for _ in 0..10 { (within, between) = (between, 0.9 * between + 0.05 * within) }
  expected = (18.0 * between + within) / 20.0
  expect (total / 2000.0 - expected).abs() < 0.016  // This is four standard errors.
}

test "a neutral variant takes over as often as its starting frequency" {
  stock = stock_of([("2", 0.0)], ["1", "0", "0", "0"])
  var rng = random.new(1), takeovers = 0
  for _ in 0..2000 {
    var line = Population.found(stock, 5, edit rng)
    while 0.0 < line.frequency(0) < 1.0 { line.breed(stock, [], edit rng) }
    if line.frequency(0) == 1.0 { takeovers += 1 }
  }

  expect fits_chance(takeovers, 2000, 0.25)
}

test "a favored variant rises as theory says, and carries only a linked marker along" {
  dominance = each(0.0, 0.5, 1.0)
  stock = stock_of([("2", 0.0), ("2", 0.0), ("3", 0.0)], ["110", "111", "000", "001"])
  var rng = random.new(1)
  var line = Population.found(stock, 20_000, edit rng), p = line.frequency(0)
  for _ in 0..3 {
    line.breed(stock, [Favored { marker: 0, advantage: 0.6, dominance }], edit rng)
    (both, one) = (p * p * 1.6, p * (1.0 - p) * (1.0 + 0.6 * dominance))
    p = (both + one) / (both + 2.0 * one + (1.0 - p) * (1.0 - p))
  }

  expect (line.frequency(0) - p).abs() < 0.017
  expect line.frequency(1) == line.frequency(0)
  expect (line.frequency(2) - 0.5).abs() < 0.02
}

test "advantages at several markers multiply" {
  fly = Fly { maternal: Haplotype.of([1, 1, 0]), paternal: Haplotype.of([1, 0, 0]) }
  favored = List.filled_by(3, marker => Favored { marker, advantage: 1.0, dominance: 0.5 })
  expect fly.fitness(favored) == 3.0
}

test "every favored marker counts toward fitness, wherever it is" {
  fly = Fly {
    maternal: Haplotype.of(List.filled_by(200, at => Variant(at is 5 | 70 | 199))),
    paternal: Haplotype.of(List.filled_by(200, at => Variant(at is 0 | 70 | 130))),
  }

  favored = [(199, 1.0), (64, 9.0), (70, 2.0), (130, 8.0)].map(((marker, advantage)) => {
    Favored { marker, advantage, dominance: 0.5 }
  })

  expect fly.fitness(favored) == 1.5 * 3.0 * 5.0
}

test "fathers have crossovers only when asked" {
  has_male_crossovers = each(false, true)
  stock = Stock { ..stock_of([("2", 0.0), ("2", 1000.0)], ["00", "11"]), has_male_crossovers }
  var rng = random.new(1)
  var line = Population.found(stock, 10_000, edit rng)
  line.breed(stock, [], edit rng)

  // Half of the parents have both haplotypes, and half of those ones' gametes are mixed.
  eggs = line.flies.count(fly => fly.maternal.variant_at(0) != fly.maternal.variant_at(1))
  sperm = line.flies.count(fly => fly.paternal.variant_at(0) != fly.paternal.variant_at(1))
  expect fits_chance(eggs, 10_000, 0.25)
  expect fits_chance(sperm, 10_000, if has_male_crossovers { 0.25 } else { 0.0 })
}
