// What an experiment costs.
import ./amount { Amount }

pub type Money = Decimal(2)

pub type Price = Decimal(6) where 0 <= it <= 1_000_000, "has to be from 0 to a million"
pub type Cost = Money where 0 <= it <= 1_000_000_000_000, "has to be from 0 to a trillion"

// A Price's units in one of a Cost's.
const millionths_per_cent = 10_000

pub data Prices {
  fly: Price,   // for one fly for one generation
  pool: Price,  // for preparing one pool
  read: Price,  // for one read per marker in one pool
}

// One design, with a number of replicate lines.
pub data Experiment {
  population: Amount,
  generations: Amount,
  coverage: Amount,
  replicates: Amount,
}

pub fn Experiment.description(self) -> Text {
  var text = "{@replicates.with_noun("replicate", "replicates")} of {@population} flies, "
  text += "{@generations.with_noun("generation", "generations")}, "
  text + @coverage.with_noun("read", "reads")
}

// Returns none if it's over a trillion.
pub fn Prices.cost_of(self, experiment: Experiment) -> Cost? {
  claim never panics
  claim (result is none) == (@millionths(experiment) > 1_000_000_000_000 * 1_000_000)
  claim if result is some(cost) { @charges(experiment, cost) }

  // Each line is sequenced as two pools, at the start and at the end.
  breeding = i128(experiment.population * experiment.generations) * @fly.units
  sequencing = 2 * (i128(experiment.coverage) * @read.units + @pool.units)

  // A line that's too dear for an Int is over a trillion, and its replicates could overflow an
  // i128.
  line = try Int.of(breeding + sequencing)
  total = i128(line) * experiment.replicates
  cents = try Int.of((total + millionths_per_cent - 1) / millionths_per_cent)
  Cost.of(Money.units(cents))
}

// Whether `cost` is the exact cost, rounded up to two places.
pub spec fn Prices.charges(self, experiment: Experiment, cost: Cost) -> Bool {
  (cost.units - 1) * 10_000 < @millionths(experiment) <= cost.units * 10_000
}

pub spec fn Prices.millionths(self, experiment: Experiment) -> Int {
  experiment.replicates * (
    experiment.population * experiment.generations * @fly.units
      + 2 * (@pool.units + experiment.coverage * @read.units)
  )
}
