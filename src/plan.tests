import ./by_replicates { ByReplicates }
import ./costs { Price }
import ./findings { Tally }

// A target is detected often enough in 3 trials of these 4.
const method = Method { calibration_trials: 19, judged_trials: 4, false_alarms: 0.05, power: 0.75 }
const free = Goal { targets: [2, 0], prices: Prices { fly: 0, pool: 0, read: 0 } }

// `detections` has the counts of markers 0 and 2 for each number of lines. Marker 1 is never found.
fn finding(design: (Amount, Amount, Amount), detections: [(Int, Int)]) -> Finding {
  flags = detections.map(((first, last)) => Flags { by_marker: [first, 0, last] })
  Finding {
    population: design.0,
    generations: design.1,
    coverage: design.2,
    thresholds: ByReplicates.filled_by(flags.size, _ => 0),
    selection: Tally { fates: [], flags: ByReplicates { values: flags } },
    control: Tally { fates: [], flags: ByReplicates {} },
  }
}

fn chosen(goal: Goal, findings: [Finding]) -> (Verdict, Int, Int) {
  choice = goal.choose(findings, method)
  (choice.verdict, choice.offer.finding, choice.offer.experiment.replicates)
}

test "ties go to fewer generations, then replicates, then flies, then reads" {
  (one, two) = ([(4, 4), (4, 4)], [(4, 0), (4, 4)])
  expect chosen(free, [finding((2, 9, 1), one), finding((9, 8, 9), two)]) == (:plan, 1, 2)
  expect chosen(free, [finding((2, 8, 1), two), finding((9, 8, 9), one)]) == (:plan, 1, 1)
  expect chosen(free, [finding((9, 8, 1), one), finding((2, 8, 9), one)]) == (:plan, 1, 1)
  expect chosen(free, [finding((2, 8, 9), one), finding((2, 8, 1), one)]) == (:plan, 1, 1)
}

test "costs that round to the same figure are a tie" {
  goal = Goal { ..free, prices: Prices { ..free.prices, fly: 0.000001 } }
  expect chosen(goal, [finding((2, 9, 1), [(4, 4)]), finding((900, 8, 1), [(4, 4)])])
    == (:plan, 1, 1)
}

test "a lucky number of lines is no plan, but it can be the nearest" {
  expect chosen(free, [finding((2, 1, 1), [(1, 1), (4, 4), (4, 2)])]) == (:nearest, 0, 2)
}

test "the minimum can make another design the cheapest" {
  // A line of the first costs 100, and one is enough. The second needs three, at 40 each.
  findings = [
    finding((100, 1, 1), [(4, 4), (4, 4), (4, 4)]),
    finding((40, 1, 1), [(0, 0), (2, 2), (4, 4)]),
  ]
  goal = Goal { ..free, prices: Prices { ..free.prices, fly: 1 } }
  expect chosen(goal, findings) == (:plan, 0, 1)
  expect chosen(Goal { ..goal, min_replicates: 2 }, findings) == (:plan, 1, 3)

  // The budget would cover what the first design needs, but not its minimum.
  expect chosen(Goal { ..goal, min_replicates: 2, budget: 119 }, findings) == (:nearest, 1, 2)
}

test "a minimum that was only lucky is no plan" {
  goal = Goal { ..free, min_replicates: 2 }
  expect chosen(goal, [finding((2, 1, 1), [(4, 4), (4, 4), (4, 2), (3, 3)])]) == (:plan, 0, 4)
  expect chosen(goal, [finding((2, 1, 1), [(4, 4), (3, 3), (4, 2)])]) == (:nearest, 0, 2)
}

type Few = Int where 0 <= it <= 4

// Goes through the owner's rules the slow way. Its prices are in quarters of a cent.
fn plain_choice(
  findings: [Finding],
  quarters: [Few; 3],
  budget: Int,
  minimum: Int,
) -> (Verdict, Int, Int) {
  var plans = List<(Int, Int, Int, Int, Int, Int)>()
  var others = List<(Int, Int, Int, Int, Int, Int, Int)>()
  for at, tried in findings {
    (flies, generations, reads) = (tried.population, tried.generations, tried.coverage)
    weakest = tried.selection.flags.values.map(flags => min(flags.by_marker[0], flags.by_marker[2]))
    for lines in minimum..=weakest.size {
      line = flies * generations * quarters[0] + 2 * (quarters[1] + reads * quarters[2])
      cents = (lines * line).ceil_div(4)
      if cents > budget { continue }
      others.push((-weakest[lines - 1], cents, generations, lines, flies, reads, at))
      if weakest[lines - 1..].all(found => found >= 3)
          and (lines == minimum or weakest[lines - 2] < 3) {
        plans.push((cents, generations, lines, flies, reads, at))
      }
    }
  }

  if plans.min() is some(best) { return (:plan, best.5, best.2) }
  best = others.min() else panic("the budget buys the minimum")
  (:nearest, best.6, best.3)
}

test "the choice is a plain model's" (counts: [[(Few, Few); 3]; 8], quarters: [Few; 3]) {
  findings = List.filled_by(8, at => {
    design: (Amount, Amount, Amount) = (2 + at / 4 * 2, 1 + at / 2 % 2, 1 + at % 2)
    finding(design, counts[at].map(((first, last)) => (Int(first), Int(last))))
  })

  prices = Prices {
    fly: Price.units(2500 * quarters[0]),
    pool: Price.units(2500 * quarters[1]),
    read: Price.units(2500 * quarters[2]),
  }

  for minimum in 1..=3 {
    goal = Goal { ..free, prices, min_replicates: minimum }

    // These run from the cheapest experiment that's allowed to more than any costs.
    lowest = (minimum * 2 * quarters.sum()).ceil_div(4)
    for cents in lowest..=43 {
      expect chosen(Goal { ..goal, budget: Cost.units(cents) }, findings)
        == plain_choice(findings, quarters, cents, minimum)
    }

    expect chosen(goal, findings) == plain_choice(findings, quarters, 43, minimum)
  }
}
