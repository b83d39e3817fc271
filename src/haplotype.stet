// A haplotype is one set of chromosomes, as an egg or a sperm carries. It holds a bit for each
// marker, which is the variant that's there.

pub const markers_per_word = 64

pub type Variant = Int where 0 <= it <= 1
pub data Haplotype { words: List<u64> }

pub fn words_for(markers: Size) -> Size { (markers + markers_per_word - 1) / markers_per_word }

pub fn Haplotype.of(variants: [Variant]) -> Haplotype {
  claim result.words.size == words_for(variants.size)

  var words = List.filled(words_for(variants.size), u64(0))
  for marker, variant in variants {
    words[marker / markers_per_word] |= u64(variant) << (marker % markers_per_word)
  }

  Haplotype { words }
}

pub inline fn bit_of(word: u64, bit: Int) -> Variant {
  require 0 <= bit < markers_per_word

  Int((word >> bit) & 1)
}

pub fn Haplotype.variant_at(self, marker: Size) -> Variant {
  bit_of(@words[marker / markers_per_word], marker % markers_per_word)
}

// Whether this haplotype has this variant at this marker.
pub spec fn Haplotype.carries(self, marker: Int, variant: Int) -> Bool {
  0 <= marker < 64 * @words.size and bit_of(@words[marker / 64], marker % 64) == variant
}

inline fn blend(first: u64, second: u64, mask: u64) -> u64 {
  claim every bit in 0..64 {
    bit_of(result, bit) == bit_of(if bit_of(mask, bit) == 1 { second } else { first }, bit)
  }

  (first & ~mask) | (second & mask)
}

// Overwrites this haplotype with a mosaic of two others. It copies `second` at the markers whose
// bit is set in `mask`, and `first` at the rest.
pub simd fn Haplotype.recombine(edit self, first: Haplotype, second: Haplotype, mask: [u64]) {
  require first.words.size == @words.size, second.words.size == @words.size
  require mask.size == @words.size
  claim @words.size == (old self).words.size
  claim every marker: Int, variant: Int {
    if @carries(marker, variant) {
      first.carries(marker, variant) or second.carries(marker, variant)
    }
  }

  for at in 0..mask.size {
    @words[at] = blend(first.words[at], second.words[at], mask[at])
  }
}
