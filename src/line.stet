// One replicate line, from its founding to its last generation.
import random { Rng }
import ./population { Count, Population, PopulationSize, Stock, lacking }
import ./selection { Favored }

// A line's true counts at each marker, in one generation.
pub data Census { counts: List<Count> }

// Whether every variant that's missing from `earlier` is missing from `later` too.
pub spec fn keeps_losses(earlier: Census, later: Census) -> Bool {
  earlier.counts.size == later.counts.size and every marker, count in earlier.counts {
    (count.zeros != 0 or later.counts[marker].zeros == 0)
      and (count.ones != 0 or later.counts[marker].ones == 0)
  }
}

// Breeds a new line, and returns a census of each of these generations. The founding flies are
// generation 0.
pub fn breed_line(
  stock: Stock,
  favored: [Favored],
  size: PopulationSize,
  generations: [Int],
  edit rng: Rng,
) -> List<Census> {
  require generations.is_sorted(), generations.all(generation => generation >= 0)
  claim result.size == generations.size
  claim every census in result { census.counts.size == stock.genome.markers.size }

  // The variant counts at each marker total exactly twice the population.
  claim every census in result {
    every count in census.counts {
      count.zeros >= 0 and count.ones >= 0 and count.zeros + count.ones == 2 * size
    }
  }

  // A lost variant never returns.
  claim every later in 0..result.size {
    every earlier in 0..later { keeps_losses(result[earlier], result[later]) }
  }

  // The line is founded and bred with the stock and the advantages that it was given.
  claim before Population.found(founding, _, _) { identical(founding, stock) }
  claim before Population.breed(_, bred, selected, _) {
    identical(bred, stock) and identical(selected, favored)
  }

  var line = Population.found(stock, size, edit rng), age = 0, censuses = List<Census>()
  for generation in generations {
    invariant every census in censuses { losses_hold(census, line) }

    while age < generation {
      invariant every census in censuses { losses_hold(census, line) }

      line.breed(stock, favored, edit rng)
      age += 1
    }

    censuses.push(Census { counts: line.counts() })
  }

  censuses
}

// Whether the line still lacks every variant that was missing from this census.
spec fn losses_hold(census: Census, line: Population) -> Bool {
  every marker, count in census.counts {
    (count.zeros != 0 or lacking(line.flies, marker, 0))
      and (count.ones != 0 or lacking(line.flies, marker, 1))
  }
}
