import ./samples { fits_chance, numbers_used }

test "dominance is the share of the advantage that one copy gives" {
  favored = Favored { marker: 0, advantage: 0.5, dominance: 0.25 }
  expect [0, 1, 2].map(copies => favored.fitness(copies)) == [1.0, 1.125, 1.5]
}

test "parents are drawn in proportion to their fitness" {
  candidates = Candidates([1.0, 4.0, 2.0, 1.0])
  var rng = random.new(1), draws = [0; 4]
  for _ in 0..20_000 { draws[candidates.draw(edit rng)] += 1 }
  for at, chance in [0.125, 0.5, 0.25, 0.125] { expect fits_chance(draws[at], 20_000, chance) }
}

// How many random numbers it takes, on average, to draw a parent.
fn numbers_per_draw(candidates: Candidates) -> Int {
  draws = 20
  var rng = random.new(1)
  for _ in 0..draws { _ = candidates.draw(edit rng) }
  numbers_used(rng, seed: 1) / draws
}

test "one resistant fly among thousands is found quickly" {
  var fitnesses = List.filled(5000, 1.0)
  fitnesses[1234] = 1e6
  expect numbers_per_draw(Candidates(fitnesses)) < 100
}

// A fitness as a power of ten, up to the largest that `--favor` accepts.
type Magnitude = Int where 0 <= it <= 308

test "a draw is quick, however far apart the fitnesses are" (
  common: Magnitude,
  rare: List<Magnitude>,
) {
  magnitudes = List.filled(2000, common) + rare
  expect numbers_per_draw(Candidates(magnitudes.map(power => 10.0.powi(power)))) < 100
}

test "parents are drawn in proportion when a few are far fitter than the rest" {
  // At the larger scale, the fitnesses add up to more than an F64 can hold.
  scale = each(1.0, 1e305)
  var fitnesses = List.filled(1003, scale)
  for (at, fitness) in [(0, 500.0), (400, 1500.0), (1002, 1000.0)] { fitnesses[at] *= fitness }
  candidates = Candidates(fitnesses)
  var rng = random.new(1), draws = List.filled(1003, 0)
  for _ in 0..10_000 { draws[candidates.draw(edit rng)] += 1 }
  for (at, chance) in [(0, 0.125), (400, 0.375), (1002, 0.25)] {
    expect fits_chance(draws[at], 10_000, chance)
  }

  expect fits_chance(draws[1..400].sum(), 10_000, 399.0 / 4000.0)
}

test "the targets are the variants with an advantage, in the order given" {
  favored = [(4, 0.1), (2, 0.0), (1, 1e-300)].map(((marker, advantage)) => Favored {
    marker,
    advantage,
    dominance: 0.5,
  })

  expect targets_among(favored) == [4, 1]
}
