// Natural selection: how a fly's variants set its chance of being a parent.
import random { Rng }

// A marker at which variant 1 has an advantage.
pub data Favored { marker: Size, advantage: F64, dominance: F64 }

// The fitness of a fly with this many copies of the variant, relative to one with none.
pub fn Favored.fitness(self, copies: Int) -> F64 {
  require 0 <= copies <= 2

  match copies {
    0 => 1.0
    1 => 1.0 + @dominance * @advantage
    else => 1.0 + @advantage
  }
}

// The flies of one sex, from which parents are drawn.
pub type Candidates { fitnesses: List<F64>, best: F64 }

pub fn Candidates.new(take fitnesses: List<F64>) -> Candidates {
  require fitnesses.all(fitness => fitness > 0.0 and fitness.is_finite())

  best = fitnesses.max_by(fitness => fitness) else panic("a population has flies of both sexes")
  Candidates { fitnesses, best }
}

// Returns a candidate's index, with a chance in proportion to its fitness. Fitnesses are usually
// close, so rejection takes little more than one try.
pub fn Candidates.draw(self, edit rng: Rng) -> Int {
  loop {
    at = rng.below(@fitnesses.size)
    if @fitnesses[at] == @best or rng.float() * @best < @fitnesses[at] { return at }
  }
}
