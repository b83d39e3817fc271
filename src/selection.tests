import ./samples { fits_chance }

test "dominance is the share of the advantage that one copy gives" {
  favored = Favored { marker: 0, advantage: 0.5, dominance: 0.25 }
  expect [0, 1, 2].map(copies => favored.fitness(copies)) == [1.0, 1.125, 1.5]
}

test "parents are drawn in proportion to their fitness" {
  candidates = Candidates([1.0, 4.0, 2.0, 1.0])
  var rng = random.new(1), draws = [0; 4]
  for _ in 0..20_000 { draws[candidates.draw(edit rng)] += 1 }
  for at, chance in [0.125, 0.5, 0.25, 0.125] { expect fits_chance(draws[at], 20_000, chance) }
}

// How many random numbers it takes, on average, to draw a parent.
fn numbers_per_draw(candidates: Candidates) -> Int {
  draws = 20
  var rng = random.new(1), replayed = random.new(1), numbers = 0
  for _ in 0..draws { _ = candidates.draw(edit rng) }
  first_unused = rng.next()
  while replayed.next() != first_unused { numbers += 1 }
  numbers / draws
}

test "one resistant fly among thousands is found quickly" {
  var fitnesses = List.filled(5000, 1.0)
  fitnesses[1234] = 1e6
  expect numbers_per_draw(Candidates(fitnesses)) < 100
}
