// Helpers that several modules' tests share.
import ./genome { Genome, Marker }
import ./haplotype { Haplotype, Variant }
import ./population { Stock }

// Makes a genome from each marker's chromosome and centimorgans. The markers are m0, m1 and so on.
pub fn genome_of(places: [(Str, F64)]) -> Genome {
  Genome(List.filled_by(places.size, at => Marker {
    name: "m{at}",
    chromosome: places[at].0,
    position: at + 1,
    centimorgans: places[at].1,
  }))
}

// Whether `hits` out of `tries` is within four standard errors of this chance.
pub fn fits_chance(hits: Int, tries: Int, chance: F64) -> Bool {
  (F64(hits) / F64(tries) - chance).abs() <= 4.0 * (chance * (1.0 - chance) / F64(tries)).sqrt()
}

// Makes a stock from each founder's variants, such as "0110".
pub fn stock_of(places: [(Str, F64)], founders: [Str]) -> Stock {
  Stock {
    genome: genome_of(places),
    founders: founders.map(founder => Haplotype.of(founder.bytes.map(b => Variant(b - '0')))),
    has_male_crossovers: false,
  }
}
