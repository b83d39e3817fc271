// Chooses the experiment that a lab should pay for.
import ./costs { Cost, Experiment, Prices }
import ./selection { Favored }
import ./study { Finding, Flags, Method }
import ./trial { Amount }

// What a plan has to do.
pub data Goal {
  // The markers that it has to detect, in the order of `--favor`.
  targets: List<Size> where not it.is_empty(),
  prices: Prices,
  budget: Cost? = none,
}

// An experiment that was tried, and its cost. `finding` is an index into the findings.
pub data Offer { finding: Size, experiment: Experiment, cost: Cost }

// The CSV shows these names.
pub type Verdict =
  | plan     // is the cheapest that has its design's replicates needed
  | nearest  // is the best that the budget buys, when that's no plan

pub data Choice { verdict: Verdict, offer: Offer }

pub fn targets_among(favored: [Favored]) -> List<Size> {
  favored.filter(variant => variant.advantage > 0.0).map(variant => variant.marker)
}

pub fn Goal.cost(self, finding: Finding, replicates: Amount) -> Cost {
  @prices.cost_of(finding.experiment(replicates))
    else panic("a design that costs over a trillion was refused")
}

// Returns the largest of the targets' replicates needed, or none if any needs more than were tried.
pub fn Goal.replicates_needed(self, finding: Finding, method: Method) -> Amount? {
  var most = 1
  for target in @targets {
    most = max(most, try finding.selection.replicates_needed(target, method))
  }

  most
}

pub fn Goal.affords(self, cost: Cost) -> Bool { @budget is not some(budget) or cost <= budget }

// The budget has to buy one line of some design.
pub fn Goal.choose(self, findings: [Finding], method: Method) -> Choice {
  if @cheapest(findings, method) is some(offer) { return Choice { verdict: :plan, offer } }
  offer = @nearest(findings) else panic("a budget that buys no line was refused")
  Choice { verdict: :nearest, offer }
}

fn Goal.cheapest(self, findings: [Finding], method: Method) -> Offer? {
  var best: Offer? = none
  for at, finding in findings {
    replicates = @replicates_needed(finding, method) else continue
    offer = @offer(findings, at, replicates)
    if not @affords(offer.cost) { continue }
    if best is not some(earlier) or offer.rank() < earlier.rank() { best = offer }
  }

  best
}

fn Goal.nearest(self, findings: [Finding]) -> Offer? {
  var best: Offer? = none, most_detections = 0
  for at, finding in findings {
    for lines, flags in finding.selection.flags {
      offer = @offer(findings, at, lines + 1)
      if not @affords(offer.cost) { continue }
      detections = @fewest_detections(flags)
      is_better = best is not some(earlier)
        or detections > most_detections
        or (detections == most_detections and offer.rank() < earlier.rank())
      if is_better { (best, most_detections) = (offer, detections) }
    }
  }

  best
}

// How many trials detected the least detected target.
fn Goal.fewest_detections(self, flags: Flags) -> Int {
  @targets.map(target => flags.by_marker[target]).min() else panic("a goal has a target")
}

fn Goal.offer(self, findings: [Finding], at: Size, replicates: Amount) -> Offer {
  Offer {
    finding: at,
    experiment: findings[at].experiment(replicates),
    cost: @cost(findings[at], replicates),
  }
}

// Of two offers that do as well, the one with the lower rank is chosen.
fn Offer.rank(self) -> (Cost, Int, Int, Int, Int) {
  Experiment { population, generations, coverage, replicates } = @experiment
  (@cost, generations, replicates, population, coverage)
}
