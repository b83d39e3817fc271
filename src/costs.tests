const free = Prices { fly: 0, pool: 0, read: 0 }
const smallest = Experiment { population: 2, generations: 1, coverage: 1, replicates: 1 }
const billion = 1_000_000_000

test "each price counts as often as it's paid" {
  experiment = Experiment { population: 120, generations: 10, coverage: 60, replicates: 3 }
  expect free.cost_of(experiment) == 0
  expect Prices { ..free, fly: 0.05 }.cost_of(experiment) == 180
  expect Prices { ..free, pool: 20 }.cost_of(experiment) == 120
  expect Prices { ..free, read: 1.5 }.cost_of(experiment) == 540
  expect Prices { fly: 0.05, pool: 20, read: 1.5 }.cost_of(experiment) == 840
}

test "a cost is rounded up once, for all of the lines" {
  prices = Prices { ..free, fly: 0.000001 }
  expect prices.cost_of(smallest) == 0.01
  expect prices.cost_of(Experiment { ..smallest, replicates: 5000 }) == 0.01
  expect prices.cost_of(Experiment { ..smallest, replicates: 5001 }) == 0.02
}

test "a trillion is a cost, and anything more isn't" {
  prices = Prices { ..free, pool: 1_000_000 }
  experiment = Experiment { ..smallest, replicates: 500_000 }
  expect prices.cost_of(experiment) == 1_000_000_000_000
  expect Prices { ..prices, fly: 0.000001 }.cost_of(experiment) is none
}

test "the largest experiment is priced without overflow" {
  largest = Experiment {
    population: billion,
    generations: billion,
    coverage: billion,
    replicates: billion,
  }

  expect free.cost_of(largest) == 0
  expect Prices { fly: 1_000_000, pool: 1_000_000, read: 1_000_000 }.cost_of(largest) is none
}

expect smallest.description() == "1 replicate of 2 flies, 1 generation, 1 read"
