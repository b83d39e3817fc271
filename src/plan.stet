// Chooses the experiment that a lab should pay for.
import ./costs { Cost, Prices }
import ./selection { Favored }
import ./study { Finding, Method }
import ./trial { Amount }

// What a plan has to do.
pub data Goal {
  // The markers that it has to detect, in the order of `--favor`.
  targets: List<Size> where not it.is_empty(),
  prices: Prices,
}

pub fn targets_among(favored: [Favored]) -> List<Size> {
  favored.filter(variant => variant.advantage > 0.0).map(variant => variant.marker)
}

pub fn Goal.cost(self, finding: Finding, replicates: Amount) -> Cost {
  @prices.cost_of(finding.experiment(replicates))
    else panic("a design that costs over a trillion was refused")
}

// Returns the largest of the targets' replicates needed, or none if any needs more than were tried.
pub fn Goal.replicates_needed(self, finding: Finding, method: Method) -> Amount? {
  var most = 1
  for target in @targets {
    most = max(most, try finding.selection.replicates_needed(target, method))
  }

  most
}
