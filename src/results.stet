// What a run found, and the figures that the report and the CSV work out from its totals.
import ./amount { Amount }
import ./findings { Finding, Flags, Method, Tally }
import ./neighbors { Role, role_of }
import ./plan { Choice, Goal }
import ./population { Stock }
import ./selection { Favored }

pub data Results {
  stock: Stock,
  favored: List<Favored>,
  coverages: List<Amount>,
  seed: Int,
  method: Method,
  findings: List<Finding>,
  // This is none if no prices were given.
  advice: Advice? = none,
}

// `rechecked` is what the chosen experiment flagged when it was tried afresh. The CSV has none.
pub data Advice { goal: Goal, choice: Choice, rechecked: Flags? }

// What became of variant 1 at one marker, over every line that was bred for a design.
pub data Shares {
  // These are its mean frequencies.
  start: F64,
  end: F64,
  // These are shares of the lines.
  fixed: F64,
  lost: F64,
  lost_in_controls: F64,
}

// Each marker's role.
pub fn Results.roles(self) -> List<Role> {
  List.filled_by(
    @stock.genome.markers.size,
    marker => role_of(marker, @stock.genome.markers, @favored),
  )
}

// The replicates needed for each favored variant, in the order of `favored`.
pub fn Results.replicates_needed(self, finding: Finding) -> List<Int?> {
  claim result.size == @favored.size

  // Each comes from the variant's own detections, in the trials that had the advantages.
  claim every at, variant in @favored {
    finding.selection.needs(variant.marker, @method, result[at])
  }

  @favored.map(variant => finding.selection.replicates_needed(variant.marker, @method))
}

// Turns a total over one purpose's judged trials into a mean. For a count of trials, that's a
// share.
pub fn Results.per_trial(self, total: Int) -> F64 { ratio(total, @method.judged_trials) }

// How many of these markers a trial flagged, on average.
pub fn Results.flagged_per_trial(self, flags: Flags, markers: [Size]) -> F64 {
  @per_trial(markers.sum(marker => flags.by_marker[marker]))
}

pub fn Results.shares(self, finding: Finding, marker: Size) -> Shares {
  lines = @lines_bred(finding.selection)
  haplotypes = 2 * finding.population * lines
  fate = finding.selection.fates[marker]
  Shares {
    start: ratio(fate.ones_at_start, haplotypes),
    end: ratio(fate.ones_at_end, haplotypes),
    fixed: ratio(fate.fixed, lines),
    lost: ratio(fate.lost, lines),
    lost_in_controls: ratio(finding.control.fates[marker].lost, lines),
  }
}

// At how many of these markers a line lost either variant, on average.
pub fn Results.losses_per_line(self, tally: Tally, markers: [Size]) -> F64 {
  ratio(
    markers.sum(marker => tally.fates[marker].lost + tally.fates[marker].fixed),
    @lines_bred(tally),
  )
}

// The number of lines that a tally's fates add up.
fn Results.lines_bred(self, tally: Tally) -> Int { @method.judged_trials * tally.flags.most() }

fn ratio(part: Int, total: Int) -> F64 { F64(part) / F64(total) }
