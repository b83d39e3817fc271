// Chooses the experiment that a lab should pay for.
import ./amount { Amount }
import ./costs { Cost, Experiment, Prices }
import ./findings { Finding, Flags, Method }

// What a plan has to do.
pub data Goal {
  // The markers that it has to detect, in the order of `--favor`.
  targets: List<Size> where not it.is_empty(),
  prices: Prices,
  budget: Cost? = none,
  min_replicates: Amount = 1,
}

// An experiment that was tried, and its cost. `finding` is an index into the findings.
pub data Offer { finding: Size, experiment: Experiment, cost: Cost }

// The CSV shows these names.
pub type Verdict =
  | plan     // is the cheapest that has its design's replicates needed, and the minimum
  | nearest  // is the best that the budget buys, when that's no plan

pub data Choice { verdict: Verdict, offer: Offer }

pub fn Goal.cost(self, finding: Finding, replicates: Amount) -> Cost {
  @prices.cost_of(finding.experiment(replicates))
    else panic("a design that costs over a trillion was refused")
}

// Returns the largest of the minimum and the targets' replicates needed, or none if any target
// needs more than were tried.
pub fn Goal.replicates_needed(self, finding: Finding, method: Method) -> Amount? {
  require @min_replicates <= finding.selection.flags.most()
  claim if result is some(needed) { @works(finding, needed, method) }
  claim every replicates: Amount {
    @works(finding, replicates, method)
      == (result is some(needed) and needed <= replicates <= finding.selection.flags.most())
  }

  var most = Int(@min_replicates)
  for target in @targets {
    most = max(most, try finding.selection.replicates_needed(target, method))
  }

  most
}

pub fn Goal.affords(self, cost: Cost) -> Bool { @budget is not some(budget) or cost <= budget }

// The minimum has to have been tried, and the budget has to buy that many lines of some design.
pub fn Goal.choose(self, findings: [Finding], method: Method) -> Choice {
  claim @is_within_budget(result.offer, findings)
  claim @is_cheapest_that_works(result, findings, method)
  claim result.offer.experiment.replicates >= @min_replicates

  if @cheapest(findings, method) is some(offer) { return Choice { verdict: :plan, offer } }
  offer = @nearest(findings) else panic("a budget that buys too few lines was refused")
  Choice { verdict: :nearest, offer }
}

fn Goal.cheapest(self, findings: [Finding], method: Method) -> Offer? {
  claim if result is some(offer) { @could_be_plan(offer, findings, method) }
  claim every finding in findings { @has_nothing_cheaper(finding, method, result) }

  var best: Offer? = none
  for at, finding in findings {
    // The best so far could be the plan, and no earlier design has anything cheaper.
    invariant if best is some(so_far) { @could_be_plan(so_far, findings, method) }
    invariant every earlier in findings[..at] { @has_nothing_cheaper(earlier, method, best) }

    replicates = @replicates_needed(finding, method) else continue
    offer = @offer(findings, at, replicates)
    if not @affords(offer.cost) { continue }
    if best is not some(earlier) or offer.rank() < earlier.rank() { best = offer }
  }

  best
}

fn Goal.nearest(self, findings: [Finding]) -> Offer? {
  claim if result is some(offer) { @is_within_budget(offer, findings) }
  claim if result is some(offer) { offer.experiment.replicates >= @min_replicates }

  var best: Offer? = none, most_detections = 0
  for at, finding in findings {
    flags = finding.selection.flags
    for replicates in @min_replicates..=flags.most() {
      offer = @offer(findings, at, replicates)
      if not @affords(offer.cost) { continue }
      detections = @fewest_detections(flags.at(replicates))
      is_better = best is not some(earlier)
        or detections > most_detections
        or (detections == most_detections and offer.rank() < earlier.rank())
      if is_better { (best, most_detections) = (offer, detections) }
    }
  }

  best
}

// How many trials detected the least detected target.
fn Goal.fewest_detections(self, flags: Flags) -> Int {
  @targets.map(target => flags.by_marker[target]).min() else panic("a goal has a target")
}

fn Goal.offer(self, findings: [Finding], at: Size, replicates: Amount) -> Offer {
  Offer {
    finding: at,
    experiment: findings[at].experiment(replicates),
    cost: @cost(findings[at], replicates),
  }
}

// Of two offers that do as well, the one with the lower rank is chosen.
fn Offer.rank(self) -> (Cost, Int, Int, Int, Int) {
  Experiment { population, generations, coverage, replicates } = @experiment
  (@cost, generations, replicates, population, coverage)
}

// Whether the offer is for a design that was tried, at its true cost, and the budget covers that.
pub spec fn Goal.is_within_budget(self, offer: Offer, findings: [Finding]) -> Bool {
  offer.finding < findings.size
    and offer.experiment == findings[offer.finding].experiment(offer.experiment.replicates)
    and @prices.charges(offer.experiment, offer.cost)
    and if @budget is some(budget) { offer.cost <= budget }
}

// A plan works. If the budget covers any experiment that works, there's a plan that costs no more.
pub spec fn Goal.is_cheapest_that_works(
  self,
  choice: Choice,
  findings: [Finding],
  method: Method,
) -> Bool {
  match choice.verdict {
    :plan => @could_be_plan(choice.offer, findings, method)
      and every finding in findings { @has_nothing_cheaper(finding, method, choice.offer) }
    :nearest => every finding in findings { @has_nothing_cheaper(finding, method, none) }
  }
}

spec fn Goal.could_be_plan(self, offer: Offer, findings: [Finding], method: Method) -> Bool {
  @is_within_budget(offer, findings)
    and @works(findings[offer.finding], offer.experiment.replicates, method)
}

// Whether no number of this design's lines works, is within the budget and costs less than `best`.
spec fn Goal.has_nothing_cheaper(self, finding: Finding, method: Method, best: Offer?) -> Bool {
  every replicates: Amount {
    every cost: Cost {
      if @works(finding, replicates, method)
          and @prices.charges(finding.experiment(replicates), cost) {
        (@budget is some(budget) and cost > budget) or (best is some(offer) and offer.cost <= cost)
      }
    }
  }
}

// Whether this many lines meet the minimum, and every target reached the power with them and with
// any more that were tried.
spec fn Goal.works(self, finding: Finding, replicates: Int, method: Method) -> Bool {
  flags = finding.selection.flags
  @min_replicates <= replicates <= flags.most() and every target in @targets {
    every more in replicates..=flags.most() { flags.at(more).has_power(target, method) }
  }
}
