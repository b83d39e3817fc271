// What a set of trials breeds and sequences.
import ./amount { Amount }
import ./population { PopulationSize, Stock }
import ./selection { Favored }

// A design is one size, one number of generations and one coverage. A study covers all the designs
// of one size, since they can share their lines.
pub data Study {
  stock: Stock,
  favored: List<Favored>,
  population: PopulationSize,
  // The generations at which the experiment might end, in rising order. A stage is an index here.
  generations: List<Amount>,
  // The most lines to try. Each trial is also scored with every smaller number.
  replicates: Amount,
  // The numbers of reads with which the same lines might be sequenced. A depth is an index here.
  coverages: List<Amount>,
  seed: Int,
}

// One of a study's designs.
pub data DesignId { stage: Size, depth: Size }

// Lists the designs by their generations, and then by their coverage.
pub fn Study.designs(self) -> List<DesignId> {
  var designs = List<DesignId>()
  for stage in 0..@generations.size {
    for depth in 0..@coverages.size { designs.push(DesignId { stage, depth }) }
  }

  designs
}
