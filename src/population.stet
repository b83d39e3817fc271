// One line's flies, and how each generation is bred from the last.
import random { Rng }
import ./genome { Genome }
import ./haplotype { Haplotype, bit_of, markers_per_word, words_for }
import ./selection { Candidates, Favored }

pub type PopulationSize = Int where 2 <= it <= 1_000_000_000

pub data Fly { maternal: Haplotype, paternal: Haplotype }

// What every line of an experiment has in common.
pub data Stock { genome: Genome, founders: List<Haplotype>, has_male_crossovers: Bool }

pub fn Stock.founders_differ(self, marker: Size) -> Bool {
  @founders.any(founder => founder.variant_at(marker) != @founders[0].variant_at(marker))
}

// How many copies of each variant a line has at one marker.
pub data Count { zeros: Int, ones: Int }

// Flies at even indexes are female, and those at odd ones are male.
pub type Population {
  pub readonly markers: Size,
  pub readonly flies: List<Fly>,
  // The generation before, whose memory is reused for the next one.
  spare: List<Fly>,
}
  claim @spare.size == @flies.size
  claim every fly in @flies { fly.has_words(words_for(@markers)) }
  claim every fly in @spare { fly.has_words(words_for(@markers)) }

spec fn Fly.has_words(self, words: Int) -> Bool {
  @maternal.words.size == words and @paternal.words.size == words
}

pub spec fn Fly.carries(self, marker: Int, variant: Int) -> Bool {
  @maternal.carries(marker, variant) or @paternal.carries(marker, variant)
}

// Whether no fly has this variant at this marker.
pub spec fn lacking(flies: [Fly], marker: Int, variant: Int) -> Bool {
  every fly in flies { not fly.carries(marker, variant) }
}

// Starts a line, with each of its haplotypes drawn from the founders at random.
pub fn Population.found(stock: Stock, size: PopulationSize, edit rng: Rng) -> Population {
  require every founder in stock.founders {
    founder.words.size == words_for(stock.genome.markers.size)
  }

  claim result.flies.size == size and result.markers == stock.genome.markers.size

  var flies = List<Fly>()
  for _ in 0..size {
    maternal = stock.founders[rng.below(stock.founders.size)]
    paternal = stock.founders[rng.below(stock.founders.size)]
    flies.push(Fly { maternal, paternal })
  }

  Population { markers: stock.genome.markers.size, spare: flies, flies }
}

fn Fly.fitness(self, favored: [Favored]) -> F64 {
  var fitness = 1.0
  for variant in favored {
    copies = @maternal.variant_at(variant.marker) + @paternal.variant_at(variant.marker)
    fitness *= variant.fitness(copies)
  }

  fitness
}

// Replaces the flies with their offspring. Each has a mother and a father of its own drawing.
pub fn Population.breed(edit self, stock: Stock, favored: [Favored], edit rng: Rng) {
  require stock.genome.markers.size == @markers
  claim @flies.size == (old self).flies.size and @markers == (old self).markers

  // A lost variant never returns.
  claim every marker: Int, variant: Int {
    if lacking(old @flies, marker, variant) { lacking(@flies, marker, variant) }
  }

  mothers = Candidates(List.filled_by((@flies.size + 1) / 2, at => @flies[2 * at].fitness(favored)))
  fathers = Candidates(List.filled_by(@flies.size / 2, at => @flies[2 * at + 1].fitness(favored)))
  var mask = List.filled(words_for(@markers), u64(0))
  for at, edit child in @spare {
    invariant every marker: Int, variant: Int {
      if lacking(@flies, marker, variant) { lacking(@spare[..at], marker, variant) }
    }

    mother = @flies[2 * mothers.draw(edit rng)]
    stock.genome.draw_meiosis(true, edit mask, edit rng)
    child.maternal.recombine(mother.maternal, mother.paternal, mask)

    father = @flies[2 * fathers.draw(edit rng) + 1]
    stock.genome.draw_meiosis(stock.has_male_crossovers, edit mask, edit rng)
    child.paternal.recombine(father.maternal, father.paternal, mask)
  }

  swap(edit @flies, edit @spare)
}

// The number of the line's haplotypes that have this variant at this marker.
pub spec fn copies_in(flies: [Fly], marker: Int, variant: Int) -> Int {
  flies.sum(
    fly => Int(fly.maternal.carries(marker, variant)) + Int(fly.paternal.carries(marker, variant))
  )
}

// Counts the variants at each marker.
pub fn Population.counts(self) -> List<Count> {
  claim result.size == @markers
  claim every marker, count in result {
    count.zeros == copies_in(@flies, marker, 0) and count.ones == copies_in(@flies, marker, 1)
  }

  claim every count in result { count.zeros + count.ones == 2 * @flies.size }

  ones = List.filled_by(words_for(@markers), word => ones_in_word(@flies, word))
  List.filled_by(@markers, marker => {
    count = ones[marker / markers_per_word][marker % markers_per_word]
    Count { zeros: 2 * @flies.size - count, ones: count }
  })
}

// Counts variant 1 at all of one word's markers at once.
simd fn ones_in_word(flies: [Fly], word: Size) -> [Int; 64] {
  claim every bit in 0..64 {
    result[bit] == copies_in(flies, 64 * word + bit, 1)
      and 2 * flies.size - result[bit] == copies_in(flies, 64 * word + bit, 0)
  }

  var ones = [0; 64]
  for fly in flies {
    maternal = fly.maternal.words[word]
    paternal = fly.paternal.words[word]
    for bit in 0..64 { ones[bit] += bit_of(maternal, bit) + bit_of(paternal, bit) }
  }

  ones
}
