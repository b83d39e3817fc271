// The markers' places on their chromosomes, and where a gamete switches between its parent's two
// haplotypes.
import random { Rng }
import ./haplotype { markers_per_word }

pub data Marker {
  name: Text,
  chromosome: Text,
  position: Int,      // in base pairs
  centimorgans: F64,  // from the first marker on its chromosome
}

pub fn Marker.is_on_x(self) -> Bool {
  @chromosome.equals_no_case_ascii("X") or @chromosome.equals_no_case_ascii("chrX")
}

pub type Genome {
  // Each chromosome's markers are together, and in order of position.
  pub readonly markers: List<Marker>,
  // The index of each chromosome's first marker.
  chromosome_starts: List<Int>,
  // For each marker, the sum of `switch_hazard` over all the gaps before it.
  hazards: List<F64>,
}

pub fn Genome.new(take markers: List<Marker>) -> Genome {
  var chromosome_starts = List<Int>(), hazards = List<F64>(), total = 0.0
  for at, marker in markers {
    if at > 0 and markers[at - 1].chromosome == marker.chromosome {
      total += switch_hazard(marker.centimorgans - markers[at - 1].centimorgans)
    } else {
      chromosome_starts.push(at)
    }

    hazards.push(total)
  }

  Genome { markers, chromosome_starts, hazards }
}

// A gamete switches haplotypes in a gap if it has an odd number of crossovers there, which has the
// chance that Haldane's map function gives. This returns -ln(1 - chance), which adds up over gaps.
fn switch_hazard(centimorgans: F64) -> F64 {
  require centimorgans >= 0.0

  chance = (1.0 - (-2.0 * centimorgans / 100.0).exp()) / 2.0
  -(-chance).log1p()
}

// Draws one meiosis, and sets a marker's bit in `mask` if the gamete copies the parent's second
// haplotype there. Chromosomes assort independently even without crossovers.
pub fn Genome.draw_meiosis(self, has_crossovers: Bool, edit mask: [u64], edit rng: Rng) {
  mask.fill(0)
  for start in @chromosome_starts { switch_at(edit mask, start, rng.next() >> 63) }
  if has_crossovers { @draw_crossovers(edit mask, edit rng) }

  // A switch has only been marked as far as the end of its word, so carry it into the later ones.
  var carry: u64 = 0
  for edit word in mask {
    word ^= carry
    carry = 0 -% (word >> 63)
  }
}

// This jumps from one switch to the next, so it doesn't draw a number for every gap.
fn Genome.draw_crossovers(self, edit mask: [u64], edit rng: Rng) {
  total = @hazards.last() else return
  var passed = 0.0
  while passed < total {
    next_switch = passed - (1.0 - rng.float()).ln()
    if next_switch >= total { break }
    marker = @hazards.partition_point(hazard => hazard <= next_switch)
    switch_at(edit mask, marker, 1)
    passed = @hazards[marker]
  }
}

// If `switches` is 1, flips the bits from this marker to the end of its word.
fn switch_at(edit mask: [u64], marker: Int, switches: u64) {
  mask[marker / markers_per_word] ^= (0 -% switches) <<% (marker % markers_per_word)
}
