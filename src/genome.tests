import ./haplotype { Haplotype, words_for }
import ./samples { fits_chance, genome_of }

const meioses = 20_000

fn count_meioses(genome: Genome, has_crossovers: Bool, matches: fn(Haplotype) -> Bool) -> Int {
  var rng = random.new(1), count = 0
  var mask = Haplotype { words: List.filled(words_for(genome.markers.size), u64(0)) }
  for _ in 0..meioses {
    genome.draw_meiosis(has_crossovers, edit mask.words, edit rng)
    if matches(mask) { count += 1 }
  }

  count
}

fn recombinants(genome: Genome, has_crossovers: Bool, first: Size, second: Size) -> Int {
  count_meioses(genome, has_crossovers, mask => mask.variant_at(first) != mask.variant_at(second))
}

// One chromosome with a marker every half a centimorgan, which fills several words.
fn dense_genome() -> Genome { genome_of(List.filled_by(201, at => ("2", F64(at) / 2.0))) }

test "each haplotype is passed on half of the time" {
  marker = each(0, 64, 200)
  seconds = count_meioses(dense_genome(), each(false, true), mask => mask.variant_at(marker) == 1)
  expect fits_chance(seconds, meioses, 0.5)
}

test "markers recombine as Haldane's map function says" {
  (first, second, chance) = each(
    (63, 64, 0.004975),   // 0.5 cM, across the edge of a word
    (0, 20, 0.090635),    // 10 cM
    (50, 150, 0.316060),  // 50 cM
    (0, 200, 0.432332),   // 100 cM
  )
  expect fits_chance(recombinants(dense_genome(), true, first, second), meioses, chance)
}

test "a gap recombines the same with no markers inside it, however long it is" {
  (centimorgans, chance) = each((0.0, 0.0), (50.0, 0.316060), (1e300, 0.5))
  genome = genome_of([("2", 0.0), ("2", centimorgans), ("2", centimorgans)])
  expect fits_chance(recombinants(genome, true, 0, 1), meioses, chance)
  expect recombinants(genome, true, 1, 2) == 0
}

test "a chromosome is passed on whole without crossovers" {
  expect recombinants(dense_genome(), false, 0, 200) == 0
}

test "chromosomes assort independently" {
  genome = genome_of([("2", 0.0), ("2", 1.0), ("3", 0.0)])
  expect fits_chance(recombinants(genome, each(false, true), 1, 2), meioses, 0.5)
}
