// Natural selection: how a fly's variants set its chance of being a parent.
import random { Rng }

// A marker at which variant 1 has an advantage.
pub data Favored { marker: Size, advantage: F64, dominance: F64 }

// The fitness of a fly with this many copies of the variant, relative to one with none.
pub fn Favored.fitness(self, copies: Int) -> F64 {
  require 0 <= copies <= 2

  match copies {
    0 => 1.0
    1 => 1.0 + @dominance * @advantage
    else => 1.0 + @advantage
  }
}

// A target is a variant that an experiment sets out to detect, and that can carry others along.
pub fn Favored.is_target(self) -> Bool { @advantage > 0.0 }

// Returns the targets' markers.
pub fn targets_among(favored: [Favored]) -> List<Size> {
  claim every marker: Size {
    result.has(marker)
      == favored.any(variant => variant.marker == marker and variant.advantage > 0.0)
  }

  favored.filter(variant => variant.is_target()).map(variant => variant.marker)
}

// Rejection is the fastest way to draw a parent when fitnesses are close, and then it takes little
// more than one try. If a few flies are far fitter than the rest, it could take one for each fly.
const most_rejections = 32

// The flies of one sex, from which parents are drawn.
pub type Candidates {
  fitnesses: List<F64>,
  best: F64,
  // The running totals of the fitnesses, in units of `best` so that they can't overflow.
  totals: List<F64>,
}

pub fn Candidates.new(take fitnesses: List<F64>) -> Candidates {
  require fitnesses.all(fitness => fitness > 0.0 and fitness.is_finite())

  best = fitnesses.max_by(fitness => fitness) else panic("a population has flies of both sexes")
  var totals = fitnesses.map(fitness => fitness / best)
  for at in 1..totals.size { totals[at] += totals[at - 1] }
  Candidates { fitnesses, best, totals }
}

// Returns a candidate's index, with a chance in proportion to its fitness. Rejection and a search
// of the totals both give those chances, so changing from one to the other adds no bias.
pub fn Candidates.draw(self, edit rng: Rng) -> Int {
  for _ in 0..most_rejections {
    at = rng.below(@fitnesses.size)
    if @fitnesses[at] == @best or rng.float() * @best < @fitnesses[at] { return at }
  }

  point = rng.float() * @totals[@totals.size - 1]
  @totals.partition_point(total => total < point)
}
